// The problem that the search works on, as numbers: whom to bring, and who gets which nights.
part selection_lemmas

import ./workshop { Count, Priority, Yen }

// The nights at `first_night..end_night` of `Resources.beds`.
pub data Run { first_night: Size, end_night: Size } where first_night < end_night

// A bed may be for any run within `stay`, and each of its nights saves `hotel_per_night`.
pub data Lodging { stay: Run, longest_open_run: Run, hotel_per_night: Yen }

// `cash` is what they need without a bed, which is more than they need with one.
pub data Candidate { row: Size, priority: Priority, is_student: Bool, cash: Yen, lodging: Lodging? }

// Two nights in a row of `beds` are two dates in a row, unless no candidate can use the first.
pub data Resources { cash: Yen, beds: List<Count>, student_places: Count }

pub type Choice = wait | cash | bed(Run)

// How good a selection is. More is better, and each field only breaks ties in those above it.
pub data Merit {
  places_filled: Int,
  priority: Int,
  people: Int,
  cash_left: Int,
  // The number of beds that are shorter than their guest's longest open run, negated.
  wholeness: Int,
  // The sum of the chosen candidates' rows, negated, so that a tie goes to the earlier one.
  earliness: Int,
  // The same for those who have a bed.
  guest_earliness: Int,
}

pub Merit is Ordered

// A choice for each candidate, with running totals that make a change cheap to try.
pub type Selection {
  pub readonly candidates: List<Candidate>,
  pub readonly resources: Resources,
  pub readonly choices: List<Choice>,
  pub readonly totals: Totals,
}
  claim is_feasible(@candidates, @choices, @resources)
  claim @totals.cash_left == cash_after(@candidates, @choices, @resources)
  claim @totals.beds_left.size == @resources.beds.size and every night, beds in @totals.beds_left {
    beds == beds_after(@candidates, @choices, @resources, night)
  }
  claim every method { is_same_problem(self, old self) }

pub type Totals {
  pub readonly cash_left: Yen,
  pub readonly students: Int = 0,
  pub readonly beds_left: List<Count>,
  pub readonly priority: Int = 0,
  people: Int = 0,
  wholeness: Int = 0,
  earliness: Int = 0,
  guest_earliness: Int = 0,
}

// Every bed is for nights that the resources list.
pub spec fn is_well_posed(candidates: [Candidate], resources: Resources) -> Bool {
  every candidate in candidates {
    if candidate.lodging is some(lodging) { lodging.stay.end_night <= resources.beds.size }
  }
}

pub spec fn is_same_problem(a: Selection, b: Selection) -> Bool {
  a.candidates == b.candidates and a.resources == b.resources
}

pub spec fn cash_used(candidate: Candidate, choice: Choice) -> Int {
  match choice {
    :wait => 0
    :cash => candidate.cash
    :bed(run) => cash_beside(candidate, run)
  }
}

pub spec fn cash_beside(candidate: Candidate, run: Run) -> Int {
  saved = (candidate.lodging?.hotel_per_night else 0) * (run.end_night - run.first_night)
  max(candidate.cash - saved, 0)
}

pub spec fn is_part_of(run: Run, whole: Run) -> Bool {
  whole.first_night <= run.first_night and run.end_night <= whole.end_night
}

pub spec fn may_use(candidate: Candidate, run: Run) -> Bool {
  candidate.lodging is some(lodging) and is_part_of(run, lodging.stay)
}

pub spec fn beds_used(choice: Choice, night: Int) -> Int {
  if choice is :bed(run) and run.first_night <= night < run.end_night { 1 } else { 0 }
}

// What's left after these choices, which are for the first candidates or for all of them.
pub spec fn cash_after(candidates: [Candidate], choices: [Choice], resources: Resources) -> Int {
  claim result <= resources.cash

  if choices.size == 0 or choices.size > candidates.size { return resources.cash }
  last = choices.size - 1
  cash_after(candidates, choices[..last], resources) - cash_used(candidates[last], choices[last])
}

pub spec fn beds_after(
  candidates: [Candidate],
  choices: [Choice],
  resources: Resources,
  night: Int,
) -> Int {
  if choices.size == 0 or choices.size > candidates.size { return resources.beds.get(night) else 0 }
  last = choices.size - 1
  beds_after(candidates, choices[..last], resources, night) - beds_used(choices[last], night)
}

// There's enough cash and there are enough beds for all of these choices together.
pub spec fn is_feasible(candidates: [Candidate], choices: [Choice], resources: Resources) -> Bool {
  is_well_posed(candidates, resources)
    and choices.size == candidates.size
    and (every at, choice in choices {
      if choice is :bed(run) { may_use(candidates[at], run) }
    })
    and cash_after(candidates, choices, resources) >= 0
    and every night in 0..resources.beds.size {
      beds_after(candidates, choices, resources, night) >= 0
    }
}

// What's left after these choices couldn't bring anyone who's waiting, with a bed or without, and
// has no night for anyone who was chosen without a bed.
pub spec fn is_full(candidates: [Candidate], choices: [Choice], resources: Resources) -> Bool {
  cash_left = cash_after(candidates, choices, resources)
  choices.size == candidates.size and every at, candidate in candidates {
    (choices[at] is not :wait or candidate.cash > cash_left) and every run: Run {
      if may_use(candidate, run) and is_free_after(candidates, choices, resources, run) {
        choices[at] is :bed(_) or (choices[at] is :wait and cash_beside(candidate, run) > cash_left)
      }
    }
  }
}

pub spec fn is_free_after(
  candidates: [Candidate],
  choices: [Choice],
  resources: Resources,
  run: Run,
) -> Bool {
  every night in run.first_night..run.end_night {
    beds_after(candidates, choices, resources, night) > 0
  }
}

spec fn is_free(run: Run, beds_left: [Count]) -> Bool {
  every night, beds in beds_left { beds > 0 or not (run.first_night <= night < run.end_night) }
}

// What's left is enough for this choice too.
pub spec fn Selection.has_enough_for(self, at: Int, choice: Choice) -> Bool {
  candidate = @candidates.get(at) else return false
  (choice is not :bed(run) or may_use(candidate, run))
    and cash_used(candidate, choice) <= @totals.cash_left
    and every night, beds in @totals.beds_left { beds_used(choice, night) <= beds }
}

spec fn Selection.could_bring(self, at: Int) -> Bool {
  candidate = @candidates.get(at) else return false
  @choices.get(at) == Choice.wait
    and (candidate.cash <= @totals.cash_left or any run: Run {
      may_use(candidate, run)
        and is_free(run, @totals.beds_left)
        and cash_beside(candidate, run) <= @totals.cash_left
    })
}

spec fn Selection.could_lodge(self, at: Int) -> Bool {
  candidate = @candidates.get(at) else return false
  @choices.get(at) == Choice.cash
    and any run: Run { may_use(candidate, run) and is_free(run, @totals.beds_left) }
}

pub fn Run.night_count(self) -> Size { @end_night - @first_night }

fn Run.is_within(self, other: Run) -> Bool {
  other.first_night <= @first_night and @end_night <= other.end_night
}

// What they'd still need with a bed for this many nights.
pub fn Candidate.cash_with(self, night_count: Size) -> Yen {
  saved = i128(@lodging?.hotel_per_night else 0) * night_count
  if saved < @cash { @cash - Int(saved) } else { 0 }
}

pub fn Candidate.longest_open_run(self) -> Run? { @lodging?.longest_open_run }

pub fn Candidate.is_short(self, bed: Run) -> Bool {
  @longest_open_run() is some(longest) and bed.night_count() < longest.night_count()
}

pub fn Candidate.cash_with_longest_run(self) -> Yen {
  @cash_with(@longest_open_run()?.night_count() else 0)
}

// Everyone begins by waiting.
pub fn Selection.new(candidates: [Candidate], resources: Resources) -> Selection {
  proved require is_well_posed(candidates, resources)
  claim result.candidates == candidates and result.resources == resources

  choices = List.filled(candidates.size, Choice.wait)
  Selection {
    candidates,
    resources,
    choices,
    totals: Totals { cash_left: resources.cash, beds_left: resources.beds },
  }
}

pub fn Selection.merit(self) -> Merit {
  Merit {
    places_filled: min(@totals.students, @resources.student_places),
    priority: @totals.priority,
    people: @totals.people,
    cash_left: @totals.cash_left,
    wholeness: @totals.wholeness,
    earliness: @totals.earliness,
    guest_earliness: @totals.guest_earliness,
  }
}

// The merit if these candidates, who are waiting, came too, and needed neither cash nor a bed.
pub fn Selection.merit_with(self, party: [Size]) -> Merit {
  students = @totals.students + party.count(at => @candidates[at].is_student)
  Merit {
    ..@merit(),
    places_filled: min(students, @resources.student_places),
    priority: @totals.priority + party.sum(at => @candidates[at].priority),
    people: @totals.people + party.size,
    earliness: @totals.earliness - party.sum(at => @candidates[at].row),
  }
}

// Whether what's left is enough for this choice, for a candidate who's waiting.
pub fn Selection.can_afford(self, at: Size, choice: Choice) -> Bool {
  claim if at < @candidates.size { result == @has_enough_for(at, choice) }

  match choice {
    :wait => true
    :cash => @candidates[at].cash <= @totals.cash_left
    :bed(run) => @candidates[at].lodging is some(lodging)
      and run.is_within(lodging.stay)
      and @candidates[at].cash_with(run.night_count()) <= @totals.cash_left
      and not @totals.beds_left[run.first_night..run.end_night].has(0)
  }
}

// Replaces a candidate's choice with one that can be afforded.
pub fn Selection.choose(edit self, at: Size, choice: Choice) {
  proved require at < @choices.size
  proved require choice is :wait or (@choices[at] is :wait and @has_enough_for(at, choice))

  // It never overdraws the cash or a night's beds. That the scores can't overflow is only tested.
  claim never panics except [Totals.score]
  claim @choices == (old @choices).with_item_at(at, choice)
  claim @totals.cash_left
    == old @totals.cash_left
      + cash_used(@candidates[at], (old @choices)[at])
      - cash_used(@candidates[at], choice)
  claim every night, beds in @totals.beds_left {
    beds
      == (old @totals.beds_left)[night]
        + beds_used((old @choices)[at], night)
        - beds_used(choice, night)
  }

  @totals.tally(@candidates[at], @choices[at], -1)
  proof one_choice_changes(@candidates, @choices, @resources, at, choice)
  @choices[at] = choice
  @totals.tally(@candidates[at], choice, 1)
}

// Replaces a candidate's choice with this bed, or else with cash alone, if either can be afforded.
pub fn Selection.bring(edit self, at: Size, bed: Run?) {
  proved require at < @choices.size
  claim @choices == (old @choices).with_item_at(at, @choices[at])

  @choose(at, :wait)
  if bed is some(run) and @can_afford(at, :bed(run)) {
    @choose(at, :bed(run))
  } else if @can_afford(at, :cash) {
    @choose(at, :cash)
  }
}

// Brings a candidate, if they can be afforded, with the longest bed that keeps their nights.
fn Selection.bring_on_free_nights(edit self, at: Size) {
  proved require at < @choices.size
  claim @choices == (old @choices).with_item_at(at, @choices[at])
  claim not @could_bring(at) and not @could_lodge(at)
  claim every night, beds in @totals.beds_left { beds <= (old @totals.beds_left)[night] }
  claim if (old @choices)[at] is :wait { @totals.cash_left <= old @totals.cash_left }

  stay = @candidates[at].lodging?.stay else return @bring(at, none)
  if @choices[at] is :bed(held) {
    @bring(at, widened(held, stay, @totals.beds_left))
  } else {
    @bring(at, longest_free_run(stay, @totals.beds_left))
  }
}

fn longest_free_run(stay: Run, beds_left: [Count]) -> Run? {
  claim if result is some(run) { is_part_of(run, stay) and is_free(run, beds_left) }
  claim every other: Run {
    if is_part_of(other, stay) and is_free(other, beds_left) { is_as_long(result, other) }
  }

  var longest: Run? = none, first_night = stay.first_night
  for night in stay.first_night..stay.end_night {
    invariant first_night == stay.first_night or beds_left.get(first_night - 1) == 0

    if beds_left[night] == 0 {
      first_night = night + 1
    } else if night - first_night >= (longest?.night_count() else 0) {
      longest = Run { first_night, end_night: night + 1 }
    }
  }

  longest
}

spec fn is_as_long(bed: Run?, other: Run) -> Bool {
  bed is some(run) and run.end_night - run.first_night >= other.end_night - other.first_night
}

// The run, with all the free nights of the stay that adjoin it.
fn widened(run: Run, stay: Run, beds_left: [Count]) -> Run {
  var first_night = run.first_night, end_night = run.end_night
  while first_night > stay.first_night and beds_left[first_night - 1] > 0 { first_night -= 1 }
  while end_night < stay.end_night and beds_left[end_night] > 0 { end_night += 1 }
  Run { first_night, end_night }
}

// Saves cash by giving spare nights to those who are coming, and then brings everyone else who can
// be afforded, in this order.
pub fn Selection.fill(edit self, order: [Size]) {
  proved require every at in order { at < @choices.size }
  claim if every at: Size { order.has(at) == (at < @candidates.size) } {
    is_full(@candidates, @choices, @resources)
  }

  for done, at in order {
    invariant every each in order[..done] { not @could_lodge(each) }

    if @choices[at] is not :wait { @bring_on_free_nights(at) }
  }

  for done, at in order {
    invariant every each in order { not @could_lodge(each) }
    invariant every each in order[..done] { not @could_bring(each) }

    if @choices[at] is :wait { @bring_on_free_nights(at) }
  }
}

// Adds a candidate's choice to the totals if `sign` is 1, and takes it out of them if it's -1.
fn Totals.tally(edit self, candidate: Candidate, choice: Choice, sign: Int) {
  proved require sign == 1 or sign == -1
  proved require if choice is :bed(run) { run.end_night <= @beds_left.size }
  claim @cash_left == old @cash_left - sign * cash_used(candidate, choice)
  claim @beds_left.size == old @beds_left.size and every night, beds in @beds_left {
    beds == (old @beds_left)[night] - sign * beds_used(choice, night)
  }

  match choice {
    :wait => return
    :cash => @cash_left -= sign * candidate.cash
    :bed(run) => {
      @cash_left -= sign * candidate.cash_with(run.night_count())
      for night in run.first_night..run.end_night { @beds_left[night] -= sign }
    }
  }

  @score(candidate, choice, sign)
}

fn Totals.score(edit self, candidate: Candidate, choice: Choice, sign: Int) {
  if candidate.is_student { @students += sign }
  @priority += sign * candidate.priority
  @people += sign
  @earliness -= sign * candidate.row
  if choice is :bed(_) { @guest_earliness -= sign * candidate.row }
  if choice is :bed(run) and candidate.is_short(run) { @wholeness -= sign }
}
