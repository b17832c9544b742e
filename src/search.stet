// Improves a selection for as long as its steps last.
//
// Each round picks a small group of candidates, and finds the best choices for them while everyone
// else's stay fixed. When rounds stop helping, the groups grow. If a round ever finishes with
// everyone in its group, no better selection exists.
import random { Rng }
import ./greedy
import ./selection {
  Candidate, Choice, Merit, Resources, Selection, has_enough_for_the_rest, is_feasible, is_full,
  is_same_problem, is_well_posed,
}
import ./workshop { Count }

const first_group_size = 6

// The seed is fixed, so that the same input always gives the same offers.
const seed = 1

// A step is one partial selection that was looked at.
pub data Effort { steps: Count, is_best: Bool }

pub fn search(
  candidates: [Candidate],
  resources: Resources,
  max_steps: Count,
) -> (List<Choice>, Effort) {
  proved require is_well_posed(candidates, resources)
  claim is_feasible(candidates, result.0, resources)
  claim is_full(candidates, result.0, resources)

  var selection = greedy.best_start(candidates, resources)
  ranking = greedy.by_priority_per_yen(candidates, candidate => candidate.cash)

  var rng = random.new(seed), steps_left: Count = max_steps, is_best = false
  var group_size = min(first_group_size, candidates.size), idle_rounds = 0
  while steps_left > 0 and not is_best {
    before = selection.merit()
    group = pick_group(ranking, before.people, group_size, edit rng)
    is_finished = improve(edit selection, group, edit steps_left)
    is_best = is_finished and group.size == candidates.size

    idle_rounds = if selection.merit() > before { 0 } else { idle_rounds + 1 }
    if idle_rounds >= patience(candidates.size, group_size) {
      group_size = min(group_size + 1, candidates.size)
      idle_rounds = 0
    }
  }

  // The last rounds may have freed enough for someone who wasn't in their groups.
  selection.fill(ranking)
  (selection.choices, Effort { steps: max_steps - steps_left, is_best })
}

// About how many rounds it takes for every two candidates to have shared a group.
fn patience(candidate_count: Size, group_size: Size) -> Int {
  (candidate_count / (group_size + 1) + 1).pow(2)
}

// Picks candidates from a stretch of the ranking around the cutoff. The closest calls are there, so
// a short stretch is as likely as one that's twice as long, up to the whole ranking.
fn pick_group(ranking: [Size], cutoff: Size, size: Size, edit rng: Rng) -> List<Size> {
  claim has_no_repeats(result) and every at in result { ranking.has(at) }

  var doublings = 0
  while (size << doublings) < ranking.size { doublings += 1 }
  reach = size << rng.below(doublings + 1)
  stretch = ranking[max(cutoff - reach, 0)..min(cutoff + reach, ranking.size)]

  var group = List<Size>()
  while group.size < size { group.push_unique(stretch[rng.below(stretch.size)]) }
  group
}

spec fn has_no_repeats(group: [Size]) -> Bool {
  every index, at in group {
    every earlier in 0..index { group[earlier] != at }
  }
}

// A branch-and-bound search of one group's choices.
type Round {
  group: List<Size>,
  best_choices: List<Choice>,
  best_merit: Merit,
  // The selection in which those choices were found, which shows that they can be afforded.
  best: ProofOnly<Selection>,
  steps_left: Count,
  is_cut_short: Bool = false,
}

// The round's best choices come from a selection that only differs from this one within the group.
spec fn Round.is_about(self, selection: Selection) -> Bool {
  is_same_problem(@best, selection)
    and @best_choices.size == @group.size
    and (every index, at in @group {
      at < selection.choices.size and @best_choices[index] == @best.choices[at]
    })
    and every at: Size {
      at >= selection.choices.size or @group.has(at) or selection.choices[at] == @best.choices[at]
    }
}

// Gives a group the best choices that can be found for it. Returns false if the steps ran out.
fn improve(edit selection: Selection, take group: List<Size>, edit steps_left: Count) -> Bool {
  proved require has_no_repeats(group) and every at in group { at < selection.choices.size }
  claim is_same_problem(selection, old selection)

  group.sort_with((a, b) => is_better_value(selection.candidates[a], selection.candidates[b]))
  var round = Round {
    group,
    best_choices: group.map(at => selection.choices[at]),
    best_merit: selection.merit(),
    best: proof_only(selection),
    steps_left,
  }

  for at in group { selection.choose(at, :wait) }

  round.explore(edit selection, group)
  for index, at in group {
    invariant every other, each in group {
      selection.choices[each] == if other < index { round.best_choices[other] } else { Choice.wait }
    }

    proof has_enough_for_the_rest(selection, round.best, at)
    selection.choose(at, round.best_choices[index])
  }

  steps_left = round.steps_left
  not round.is_cut_short
}

// Compares priority per yen exactly, since `priority_ceiling` is only right in this order.
fn is_better_value(a: Candidate, b: Candidate) -> Bool {
  if b.least_cash() == 0 { return false }
  a.least_cash() == 0 or i128(a.priority) * b.least_cash() > i128(b.priority) * a.least_cash()
}

// Tries the choices for the undecided candidates, who are waiting before and after the call.
fn Round.explore(edit self, edit selection: Selection, undecided: [Size]) {
  proved require @is_about(selection) and has_no_repeats(undecided)
  proved require every at in undecided { @group.has(at) and selection.choices[at] is :wait }
  claim is_same_problem(selection, old selection) and selection.choices == old selection.choices
  claim @group == old @group and @is_about(selection)

  if @steps_left == 0 {
    @is_cut_short = true
    return
  }

  @steps_left -= 1
  if selection.merit() > @best_merit {
    @best_merit = selection.merit()
    @best = proof_only(selection)
    @best_choices = @group.map(at => selection.choices[at])
  }

  next = undecided.first() else return
  if not could_match(selection, undecided, @best_merit) { return }
  with_bed = selection.candidates[next].whole_bed().map(run => Choice.bed(run))
  for option in [with_bed, some(Choice.cash), some(Choice.wait)] {
    invariant is_same_problem(selection, old selection)
      and selection.choices == old selection.choices
    invariant @group == old @group and @is_about(selection)

    choice = option else continue
    if not selection.can_afford(next, choice) { continue }
    selection.choose(next, choice)
    @explore(edit selection, undecided[1..])
    selection.choose(next, :wait)
  }
}

// Returns false only if no choices for the undecided candidates can reach this merit.
fn could_match(selection: Selection, undecided: [Size], merit: Merit) -> Bool {
  students = selection.totals.students + undecided.count(at => selection.candidates[at].is_student)
  places_filled = min(students, selection.resources.student_places)
  (places_filled, priority_ceiling(selection, undecided)) >= (merit.places_filled, merit.priority)
}

// The total priority if there were beds for all, and the last person could be brought in part.
fn priority_ceiling(selection: Selection, undecided: [Size]) -> Int {
  var priority = selection.merit().priority, cash = selection.totals.cash_left
  for at in undecided {
    candidate = selection.candidates[at]
    if candidate.least_cash() > cash {
      part = candidate.priority.mul_div(cash, candidate.least_cash(), :floor)
        else panic("a part of a priority fits")
      return priority + part
    }

    cash -= candidate.least_cash()
    priority += candidate.priority
  }

  priority
}
