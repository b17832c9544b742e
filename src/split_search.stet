// A round in which a bed may be for any run of nights. That's too many choices to try for everyone,
// so it first picks a party to bring, and only looks for nights if the party could beat the best.
part of search

fn Round.try_split_beds(edit self, edit selection: Selection) {
  proved require @can_decide(@group, selection)
  claim only_looked(self, selection, old self, old selection)

  // A better party is probably much like the one that was chosen, so that sets the prices.
  var chosen = List<Size>()
  for index, at in @group {
    if @best_choices[index] is not :wait { chosen.push(at) }
  }

  var prices = Prices(selection, by_hotel_price(chosen, selection.candidates))
  members = by_value(@group, selection.candidates, candidate => {
    choice = prices.cheapest(candidate, selection.totals.beds_left)
    prices.cost(candidate, choice).yen
  })

  if not @spend(prices.steps()) { return }
  var party = List<Size>()
  @gather(edit selection, edit party, Sums { cost: -prices.worth_of_beds }, members)
}

// Tries this party, and those that add some of the undecided to it.
fn Round.gather(
  edit self,
  edit selection: Selection,
  edit party: List<Size>,
  sums: Sums,
  undecided: [Member],
) {
  proved require @can_decide(party, selection) and are_distinct(undecided)
  proved require every member in undecided {
    @is_undecided(member.at, selection) and not party.has(member.at)
  }

  claim party == old party
  claim only_looked(self, selection, old self, old selection)

  for index, next in undecided {
    invariant party == old party
    invariant only_looked(self, selection, old self, old selection)

    if not @spend(1) { return }
    if not could_match(selection, sums, undecided[index..], @best_merit) { return }
    with_next = sums.plus(next.own)
    if with_next.cost > selection.totals.cash_left { continue }
    party.push(next.at)
    @gather(edit selection, edit party, with_next, undecided[index + 1..])
    _ = party.pop()
  }

  if not @spend(1) or not could_match(selection, sums, [], @best_merit) { return }
  @steps_reserved = max(@steps_left - @steps_per_party, 0)
  @lodge(edit selection, by_hotel_price(party, selection.candidates))
  @steps_reserved = 0
}

fn by_hotel_price(party: [Size], candidates: [Candidate]) -> List<Size> {
  claim every at in result { party.has(at) }
  claim if has_no_repeats(party) { has_no_repeats(result) }

  party.sorted_by(at => (-(candidates[at].lodging?.hotel_per_night else 0), at))
}

// Tries the ways to bring all of this party, who are waiting before and after the call.
fn Round.lodge(edit self, edit selection: Selection, party: [Size]) {
  proved require @can_decide(party, selection)
  claim only_looked(self, selection, old self, old selection)

  next = party.first() else return @keep_if_best(selection)
  outlook = Outlook(selection, party)
  if not @spend(outlook.prices.steps()) { return }

  // If the cheapest choice has no hope of beating the best, nor has any other.
  @lodge_with(edit selection, party, outlook.cheapest, outlook)
  if not outlook.could_beat(@best_merit, outlook.cheapest) { return }

  if outlook.cheapest != :cash { @lodge_with(edit selection, party, :cash, outlook) }

  // Nothing is gained by a bed that stops short of a night with room for the whole party.
  stay = selection.candidates[next].lodging?.stay else return
  for first_night in stay.first_night..stay.end_night {
    invariant only_looked(self, selection, old self, old selection)

    if first_night > stay.first_night and not outlook.prices.is_scarce(first_night - 1) { continue }
    for last_night in first_night..stay.end_night {
      if not @spend(1) { return }
      if selection.totals.beds_left[last_night] == 0 { break }
      end_night = last_night + 1
      if end_night < stay.end_night and not outlook.prices.is_scarce(end_night) { continue }
      choice = Choice.bed(Run { first_night, end_night })
      if choice != outlook.cheapest { @lodge_with(edit selection, party, choice, outlook) }
    }
  }
}

// The same, with this choice for the first of them.
fn Round.lodge_with(
  edit self,
  edit selection: Selection,
  party: [Size],
  choice: Choice,
  outlook: Outlook,
) {
  proved require party.size > 0 and @can_decide(party, selection)
  claim only_looked(self, selection, old self, old selection)

  if not outlook.could_beat(@best_merit, choice) or not selection.can_afford(party[0], choice) {
    return
  }

  selection.choose(party[0], choice)
  @lodge(edit selection, party[1..])
  selection.choose(party[0], :wait)
}
