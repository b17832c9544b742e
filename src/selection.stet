// The problem that the search works on, reduced to numbers: whom to bring, and who gets a bed.
import ./workshop { Count, Priority, Yen }

// A bed for the nights at `first_night..end_night` of `Resources.beds`, and the cash that its guest
// would still need.
pub data Lodging { first_night: Size, end_night: Size, cash: Yen } where first_night < end_night

// `cash` is what they need without a bed, which is more than they need with one.
pub data Candidate { priority: Priority, is_student: Bool, cash: Yen, lodging: Lodging? }

pub data Resources { cash: Yen, beds: List<Count>, student_places: Count }

pub type Choice = wait | cash | bed

// How good a selection is. More is better, and each field only breaks ties in those above it.
pub data Merit {
  places_filled: Int,
  priority: Int,
  people: Int,
  cash_left: Int,
  // The sum of the chosen candidates' positions, negated, so that a tie goes to the earlier one.
  earliness: Int,
}

pub Merit is Ordered

// A choice for each candidate, with running totals that make a change cheap to try.
pub type Selection {
  pub readonly candidates: List<Candidate>,
  pub readonly choices: List<Choice>,
  pub readonly cash_left: Yen,
  pub readonly student_places: Count,
  pub readonly students: Int = 0,
  beds_left: List<Count>,
  priority: Int = 0,
  people: Int = 0,
  earliness: Int = 0,
}

pub fn Lodging.night_count(self) -> Size { @end_night - @first_night }

pub fn Candidate.least_cash(self) -> Yen { @lodging?.cash else @cash }

// Everyone begins by waiting.
pub fn Selection.new(candidates: [Candidate], resources: Resources) -> Selection {
  Selection {
    candidates,
    choices: List.filled(candidates.size, Choice.wait),
    cash_left: resources.cash,
    student_places: resources.student_places,
    beds_left: resources.beds,
  }
}

pub fn Selection.merit(self) -> Merit {
  Merit {
    places_filled: min(@students, @student_places),
    priority: @priority,
    people: @people,
    cash_left: @cash_left,
    earliness: @earliness,
  }
}

// Whether what's left is enough for this choice, for a candidate who's waiting.
pub fn Selection.can_afford(self, at: Size, choice: Choice) -> Bool {
  match choice {
    :wait => true
    :cash => @candidates[at].cash <= @cash_left
    :bed => @candidates[at].lodging is some(lodging)
      and lodging.cash <= @cash_left
      and not @beds_left[lodging.first_night..lodging.end_night].has(0)
  }
}

// Replaces a candidate's choice with one that can be afforded.
pub fn Selection.choose(edit self, at: Size, choice: Choice) {
  @tally(at, -1)
  @choices[at] = choice
  @tally(at, 1)
}

// Replaces a candidate's choice with the cheapest way to bring them, if any can be afforded.
pub fn Selection.bring(edit self, at: Size, may_have_bed: Bool = true) {
  @choose(at, :wait)
  if may_have_bed and @can_afford(at, :bed) {
    @choose(at, :bed)
  } else if @can_afford(at, :cash) {
    @choose(at, :cash)
  }
}

// Saves cash by moving those who are coming into spare beds, and then brings everyone else who can
// be afforded, in this order.
pub fn Selection.fill(edit self, order: [Size]) {
  for at in order {
    if @choices[at] is :cash { @bring(at) }
  }

  for at in order {
    if @choices[at] is :wait { @bring(at) }
  }
}

// Adds a candidate's choice to the totals if `sign` is 1, and takes it out of them if it's -1.
fn Selection.tally(edit self, at: Size, sign: Int) {
  candidate = @candidates[at]
  match @choices[at] {
    :wait => return
    :cash => @cash_left -= sign * candidate.cash
    :bed => {
      lodging = candidate.lodging else panic("a bed was chosen for someone who can't use one")
      @cash_left -= sign * lodging.cash
      for night in lodging.first_night..lodging.end_night { @beds_left[night] -= sign }
    }
  }

  if candidate.is_student { @students += sign }
  @priority += sign * candidate.priority
  @people += sign
  @earliness -= sign * at
}
