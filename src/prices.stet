// Puts a price on each free night, so that the search can weigh a bed against cash.
//
// Suppose that guests paid for their nights, and that the budget were paid for every free bed. Then
// each guest has a cheapest choice, whatever the others do. And since they can't use more beds than
// there are, they need at least the sum of those choices, less the worth of the beds. That's true
// at any prices, and good ones make it nearly exact.
import ./selection { Candidate, Choice, Merit, Run, Selection }
import ./workshop { Count, Yen }

// Pricing this many nights or runs takes about as long as one of the search's steps.
const work_per_step = 3

pub type Prices {
  // The sum of the prices of the nights before each one.
  before: List<Yen>,
  pub readonly worth_of_beds: Yen,
  // How many nights and runs have been priced.
  work: Count,
}

// What a choice comes to at these prices. Less is better, and `short_beds` only breaks ties.
pub data Cost { yen: Int, short_beds: Int }

pub Cost is Ordered

fn Cost.plus(self, other: Cost) -> Cost {
  Cost { yen: @yen + other.yen, short_beds: @short_beds + other.short_beds }
}

// A night's price is what it would save the first of these guests who finds it full. So they should
// be in order of their hotels' prices, with the dearest first.
pub fn Prices.new(selection: Selection, guests: [Size]) -> Prices {
  beds = selection.totals.beds_left
  var wanted = List.filled(beds.size, 0), before = List.filled(beds.size + 1, Yen(0))
  for at in guests {
    lodging = selection.candidates[at].lodging else continue
    for night in lodging.stay.first_night..lodging.stay.end_night {
      if wanted[night] == beds[night] { before[night + 1] = lodging.hotel_per_night }
      wanted[night] += 1
    }
  }

  var worth_of_beds: Yen = 0
  for night, count in beds {
    worth_of_beds += before[night + 1] * count
    before[night + 1] += before[night]
  }

  Prices { before, worth_of_beds, work: beds.size + work_per_step * guests.size }
}

pub fn Prices.steps(self) -> Count { 1 + @work / work_per_step }

// Whether this night has too few beds for the guests who could use it.
pub fn Prices.is_scarce(self, night: Size) -> Bool { @before[night + 1] > @before[night] }

pub fn Prices.cost(self, candidate: Candidate, choice: Choice) -> Cost {
  :bed(run) = choice else return Cost { yen: candidate.cash, short_beds: 0 }
  Cost {
    yen: @yen(candidate, run.first_night, run.end_night),
    short_beds: Int(candidate.is_short(run)),
  }
}

fn Prices.yen(self, candidate: Candidate, first_night: Size, end_night: Size) -> Int {
  candidate.cash_with(end_night - first_night) + (@before[end_night] - @before[first_night])
}

// The way to bring this candidate that costs the least.
pub fn Prices.cheapest(edit self, candidate: Candidate, beds_left: [Count]) -> Choice {
  var best = Choice.cash, least = @cost(candidate, :cash)
  stay = candidate.lodging?.stay else return best
  @work += stay.night_count()

  // Of the free runs that end with each night, these are where the longest and the cheapest begin.
  var longest = stay.first_night, cheapest = stay.first_night
  for night in stay.first_night..stay.end_night {
    end_night = night + 1
    if beds_left[night] == 0 {
      longest = end_night
      cheapest = end_night
      continue
    }

    // This night adds the same to every run, unless a bed is worth more than its guest needs.
    rivals = if candidate.cash_with(end_night - cheapest) == 0 { cheapest } else { night }
    @work += night - rivals
    for rival in rivals..end_night {
      if @yen(candidate, rival, end_night) < @yen(candidate, cheapest, end_night) {
        cheapest = rival
      }
    }

    for first_night in [cheapest, longest] {
      choice = Choice.bed(Run { first_night, end_night })
      cost = @cost(candidate, choice)
      if cost <= least { (best, least) = (choice, cost) }
    }
  }

  best
}

// How good a selection could be if a whole party joined it, given a choice for the first of them.
pub type Outlook {
  pub readonly prices: Prices,
  pub readonly cheapest: Choice,
  first: Candidate,
  merit_at_no_cost: Merit,
  // The least that the others cost, less the worth of the beds.
  others: Cost,
  // The party's cost if there were beds for all, which says more if the prices are too high.
  with_longest_runs: Cost,
}

pub fn Outlook.new(selection: Selection, party: [Size]) -> Outlook {
  var prices = Prices(selection, party)
  var others = Cost { yen: -prices.worth_of_beds, short_beds: 0 }
  for at in party[1..] {
    other = selection.candidates[at]
    choice = prices.cheapest(other, selection.totals.beds_left)
    others = others.plus(prices.cost(other, choice))
  }

  first = selection.candidates[party[0]]
  cheapest = prices.cheapest(first, selection.totals.beds_left)
  cash = party.sum(at => selection.candidates[at].cash_with_longest_run())
  Outlook {
    prices,
    cheapest,
    first,
    merit_at_no_cost: selection.merit_with(party),
    others,
    with_longest_runs: Cost { yen: cash, short_beds: 0 },
  }
}

// Returns false only if this choice can't lead to a better merit. Giving beds to earlier rows
// doesn't count as better here, since there are too many ways to split beds that tie on all else.
pub fn Outlook.could_beat(self, merit: Merit, choice: Choice) -> Bool {
  least = max(@others.plus(@prices.cost(@first, choice)), @with_longest_runs)
  var hope = Merit { ..@merit_at_no_cost, guest_earliness: merit.guest_earliness }
  hope.cash_left -= least.yen
  hope.wholeness -= least.short_beds
  hope.cash_left >= 0 and hope > merit
}
