// The problem that the search works on, reduced to numbers: whom to bring, and who gets a bed.
part selection_lemmas

import ./workshop { Count, Priority, Yen }

// A bed for the nights at `first_night..end_night` of `Resources.beds`, and the cash that its guest
// would still need.
pub data Lodging { first_night: Size, end_night: Size, cash: Yen } where first_night < end_night

// `cash` is what they need without a bed, which is more than they need with one.
pub data Candidate { row: Size, priority: Priority, is_student: Bool, cash: Yen, lodging: Lodging? }

pub data Resources { cash: Yen, beds: List<Count>, student_places: Count }

pub type Choice = wait | cash | bed

// How good a selection is. More is better, and each field only breaks ties in those above it.
pub data Merit {
  places_filled: Int,
  priority: Int,
  people: Int,
  cash_left: Int,
  // The sum of the chosen candidates' rows, negated, so that a tie goes to the earlier one.
  earliness: Int,
  // The same for those who have a bed.
  guest_earliness: Int,
}

pub Merit is Ordered

// A choice for each candidate, with running totals that make a change cheap to try.
pub type Selection {
  pub readonly candidates: List<Candidate>,
  pub readonly resources: Resources,
  pub readonly choices: List<Choice>,
  pub readonly totals: Totals,
}
  claim is_feasible(@candidates, @choices, @resources)
  claim @totals.cash_left == cash_after(@candidates, @choices, @resources)
  claim @totals.beds_left.size == @resources.beds.size and every night, beds in @totals.beds_left {
    beds == beds_after(@candidates, @choices, @resources, night)
  }
  claim every method { is_same_problem(self, old self) }

pub type Totals {
  pub readonly cash_left: Yen,
  pub readonly students: Int = 0,
  beds_left: List<Count>,
  priority: Int = 0,
  people: Int = 0,
  earliness: Int = 0,
  guest_earliness: Int = 0,
}

// Every bed is for nights that the resources list, and never adds to the cash that its guest needs.
pub spec fn is_well_posed(candidates: [Candidate], resources: Resources) -> Bool {
  every candidate in candidates {
    if candidate.lodging is some(lodging) {
      lodging.end_night <= resources.beds.size and lodging.cash <= candidate.cash
    }
  }
}

pub spec fn is_same_problem(a: Selection, b: Selection) -> Bool {
  a.candidates == b.candidates and a.resources == b.resources
}

pub spec fn cash_used(candidate: Candidate, choice: Choice) -> Int {
  match choice {
    :wait => 0
    :cash => candidate.cash
    :bed => candidate.lodging?.cash else 0
  }
}

pub spec fn beds_used(candidate: Candidate, choice: Choice, night: Int) -> Int {
  lodging = candidate.lodging else return 0
  if choice is :bed and lodging.first_night <= night < lodging.end_night { 1 } else { 0 }
}

// What's left after these choices, which are for the first candidates or for all of them.
pub spec fn cash_after(candidates: [Candidate], choices: [Choice], resources: Resources) -> Int {
  claim result <= resources.cash

  if choices.size == 0 or choices.size > candidates.size { return resources.cash }
  last = choices.size - 1
  cash_after(candidates, choices[..last], resources) - cash_used(candidates[last], choices[last])
}

pub spec fn beds_after(
  candidates: [Candidate],
  choices: [Choice],
  resources: Resources,
  night: Int,
) -> Int {
  if choices.size == 0 or choices.size > candidates.size { return resources.beds.get(night) else 0 }
  last = choices.size - 1
  beds_after(candidates, choices[..last], resources, night)
    - beds_used(candidates[last], choices[last], night)
}

// There's enough cash and there are enough beds for all of these choices together.
pub spec fn is_feasible(candidates: [Candidate], choices: [Choice], resources: Resources) -> Bool {
  is_well_posed(candidates, resources)
    and choices.size == candidates.size
    and (every at, choice in choices {
      if choice is :bed { candidates[at].lodging is not none }
    })
    and cash_after(candidates, choices, resources) >= 0
    and every night in 0..resources.beds.size {
      beds_after(candidates, choices, resources, night) >= 0
    }
}

// What's left after these choices couldn't bring anyone who's waiting, with a bed or without, and
// has no bed for anyone who was chosen without one.
pub spec fn is_full(candidates: [Candidate], choices: [Choice], resources: Resources) -> Bool {
  cash_left = cash_after(candidates, choices, resources)
  choices.size == candidates.size and every at, candidate in candidates {
    (choices[at] is not :wait or candidate.cash > cash_left)
      and (choices[at] is :bed
        or candidate.lodging is not some(lodging)
        or (choices[at] is :wait and lodging.cash > cash_left)
        or any night in lodging.first_night..lodging.end_night {
          beds_after(candidates, choices, resources, night) == 0
        })
  }
}

// What's left is enough for this choice too.
pub spec fn Selection.has_enough_for(self, at: Int, choice: Choice) -> Bool {
  candidate = @candidates.get(at) else return false
  (choice is not :bed or candidate.lodging is not none)
    and cash_used(candidate, choice) <= @totals.cash_left
    and every night, beds in @totals.beds_left { beds_used(candidate, choice, night) <= beds }
}

spec fn Selection.could_bring(self, at: Int) -> Bool {
  @choices.get(at) == Choice.wait and (@has_enough_for(at, :cash) or @has_enough_for(at, :bed))
}

spec fn Selection.could_lodge(self, at: Int) -> Bool {
  @choices.get(at) == Choice.cash
    and @candidates.get(at)?.lodging is some(lodging)
    and every night, beds in @totals.beds_left {
      beds > 0 or not (lodging.first_night <= night < lodging.end_night)
    }
}

pub fn Lodging.night_count(self) -> Size { @end_night - @first_night }

pub fn Candidate.least_cash(self) -> Yen { @lodging?.cash else @cash }

// Everyone begins by waiting.
pub fn Selection.new(candidates: [Candidate], resources: Resources) -> Selection {
  proved require is_well_posed(candidates, resources)
  claim result.candidates == candidates and result.resources == resources

  choices = List.filled(candidates.size, Choice.wait)
  Selection {
    candidates,
    resources,
    choices,
    totals: Totals { cash_left: resources.cash, beds_left: resources.beds },
  }
}

pub fn Selection.merit(self) -> Merit {
  Merit {
    places_filled: min(@totals.students, @resources.student_places),
    priority: @totals.priority,
    people: @totals.people,
    cash_left: @totals.cash_left,
    earliness: @totals.earliness,
    guest_earliness: @totals.guest_earliness,
  }
}

// Whether what's left is enough for this choice, for a candidate who's waiting.
pub fn Selection.can_afford(self, at: Size, choice: Choice) -> Bool {
  claim if at < @candidates.size { result == @has_enough_for(at, choice) }

  match choice {
    :wait => true
    :cash => @candidates[at].cash <= @totals.cash_left
    :bed => @candidates[at].lodging is some(lodging)
      and lodging.cash <= @totals.cash_left
      and not @totals.beds_left[lodging.first_night..lodging.end_night].has(0)
  }
}

// Replaces a candidate's choice with one that can be afforded.
pub fn Selection.choose(edit self, at: Size, choice: Choice) {
  proved require at < @choices.size
  proved require choice is :wait or (@choices[at] is :wait and @has_enough_for(at, choice))

  // It never overdraws the cash or a night's beds. That the scores can't overflow is only tested.
  claim never panics except [Totals.score]
  claim @choices == (old @choices).with_item_at(at, choice)
  claim @totals.cash_left
    == old @totals.cash_left
      + cash_used(@candidates[at], (old @choices)[at])
      - cash_used(@candidates[at], choice)
  claim every night, beds in @totals.beds_left {
    beds
      == (old @totals.beds_left)[night]
        + beds_used(@candidates[at], (old @choices)[at], night)
        - beds_used(@candidates[at], choice, night)
  }

  @totals.tally(@candidates[at], @choices[at], -1)
  proof one_choice_changes(@candidates, @choices, @resources, at, choice)
  @choices[at] = choice
  @totals.tally(@candidates[at], choice, 1)
}

// Replaces a candidate's choice with the cheapest way to bring them, if any can be afforded.
pub fn Selection.bring(edit self, at: Size, may_have_bed: Bool = true) {
  proved require at < @choices.size
  claim @choices == (old @choices).with_item_at(at, @choices[at])
  claim if may_have_bed { not @could_bring(at) and not @could_lodge(at) }
  claim if (old @choices)[at] is not :bed {
    every night, beds in @totals.beds_left { beds <= (old @totals.beds_left)[night] }
  }

  claim if (old @choices)[at] is :wait { @totals.cash_left <= old @totals.cash_left }

  @choose(at, :wait)
  if may_have_bed and @can_afford(at, :bed) {
    @choose(at, :bed)
  } else if @can_afford(at, :cash) {
    @choose(at, :cash)
  }
}

// Saves cash by moving those who are coming into spare beds, and then brings everyone else who can
// be afforded, in this order.
pub fn Selection.fill(edit self, order: [Size]) {
  proved require every at in order { at < @choices.size }
  claim if every at: Size { order.has(at) == (at < @candidates.size) } {
    is_full(@candidates, @choices, @resources)
  }

  for done, at in order {
    invariant every each in order[..done] { not @could_lodge(each) }

    if @choices[at] is :cash { @bring(at) }
  }

  for done, at in order {
    invariant every each in order { not @could_lodge(each) }
    invariant every each in order[..done] { not @could_bring(each) }

    if @choices[at] is :wait { @bring(at) }
  }
}

// Adds a candidate's choice to the totals if `sign` is 1, and takes it out of them if it's -1.
fn Totals.tally(edit self, candidate: Candidate, choice: Choice, sign: Int) {
  proved require sign == 1 or sign == -1
  proved require if candidate.lodging is some(lodging) { lodging.end_night <= @beds_left.size }
  claim choice is not :bed or candidate.lodging is not none
  claim @cash_left == old @cash_left - sign * cash_used(candidate, choice)
  claim @beds_left.size == old @beds_left.size and every night, beds in @beds_left {
    beds == (old @beds_left)[night] - sign * beds_used(candidate, choice, night)
  }

  match choice {
    :wait => return
    :cash => @cash_left -= sign * candidate.cash
    :bed => {
      lodging = candidate.lodging else panic("a bed was chosen for someone who can't use one")
      @cash_left -= sign * lodging.cash
      for night in lodging.first_night..lodging.end_night { @beds_left[night] -= sign }
    }
  }

  @score(candidate, choice, sign)
}

fn Totals.score(edit self, candidate: Candidate, choice: Choice, sign: Int) {
  if candidate.is_student { @students += sign }
  @priority += sign * candidate.priority
  @people += sign
  @earliness -= sign * candidate.row
  if choice is :bed { @guest_earliness -= sign * candidate.row }
}
