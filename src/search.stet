// Improves a selection for as long as its steps last.
//
// Each round picks a small group of candidates, and finds the best choices for them while everyone
// else's stay fixed. When rounds stop helping, the groups grow. If a round ever finishes with
// everyone in its group, no better selection exists.
//
// It makes two passes. The first only gives people their longest open run, which is quick, and
// keeps long runs free for those who need them. The second starts from there, and may give any run.
part split_search

import random { Rng }
import ./ceiling { Member, Sums, are_distinct, by_value, could_match, has_no_repeats }
import ./greedy
import ./prices { Outlook, Prices }
import ./selection {
  Candidate, Choice, Merit, Resources, Run, Selection, has_enough_for_the_rest, is_feasible,
  is_full, is_same_problem, is_well_posed,
}
import ./workshop { Count }

const first_group_size = 6

// The second pass gives up on a party's nights after this many steps, so that no party stalls it.
// The limit doubles whenever it's all that keeps the search from finishing.
const first_steps_per_party = 1_000

// The seed is fixed, so that the same input always gives the same offers.
const seed = 1

// A step lets each pass look at one partial selection, or do about as much work in pricing nights.
pub data Effort { steps: Count, is_best: Bool }

type Pass = longest_runs | split_beds

pub fn search(
  candidates: [Candidate],
  resources: Resources,
  max_steps: Count,
) -> (List<Choice>, Effort) {
  proved require is_well_posed(candidates, resources)
  claim is_feasible(candidates, result.0, resources)
  claim is_full(candidates, result.0, resources)

  var selection = greedy.best_start(candidates, resources)
  ranking = greedy.by_priority_per_yen(candidates, candidate => candidate.cash)
  first = run_pass(edit selection, :longest_runs, ranking, max_steps)
  second = run_pass(edit selection, :split_beds, ranking, max_steps)

  // The last rounds may have freed enough for someone who wasn't in their groups.
  selection.fill(ranking)
  (selection.choices, Effort { steps: max(first.steps, second.steps), is_best: second.is_best })
}

fn run_pass(edit selection: Selection, pass: Pass, ranking: [Size], max_steps: Count) -> Effort {
  proved require every at in ranking { at < selection.candidates.size }
  claim is_same_problem(selection, old selection)

  var rng = random.new(seed), steps_left: Count = max_steps, is_best = false
  var group_size = min(first_group_size, ranking.size), idle_rounds = 0
  var steps_per_party: Count = first_steps_per_party
  while steps_left > 0 and not is_best {
    before = selection.merit()
    group = pick_group(ranking, before.people, group_size, edit rng)
    is_finished = improve(edit selection, group, pass, steps_per_party, edit steps_left)
    is_best = is_finished and group.size == ranking.size

    idle_rounds = if selection.merit() > before { 0 } else { idle_rounds + 1 }
    if idle_rounds >= patience(ranking.size, group_size) {
      if group_size == ranking.size { steps_per_party *= 2 }
      group_size = min(group_size + 1, ranking.size)
      idle_rounds = 0
    }
  }

  Effort { steps: max_steps - steps_left, is_best }
}

// About how many rounds it takes for every two candidates to have shared a group.
fn patience(candidate_count: Size, group_size: Size) -> Int {
  (candidate_count / (group_size + 1) + 1).pow(2)
}

// Picks candidates from a stretch of the ranking around the cutoff. The closest calls are there, so
// a short stretch is as likely as one that's twice as long, up to the whole ranking.
fn pick_group(ranking: [Size], cutoff: Size, size: Size, edit rng: Rng) -> List<Size> {
  claim has_no_repeats(result) and every at in result { ranking.has(at) }

  var doublings = 0
  while (size << doublings) < ranking.size { doublings += 1 }
  reach = size << rng.below(doublings + 1)
  stretch = ranking[max(cutoff - reach, 0)..min(cutoff + reach, ranking.size)]

  var group = List<Size>()
  while group.size < size { group.push_unique(stretch[rng.below(stretch.size)]) }
  group
}

// A branch-and-bound search of one group's choices.
type Round {
  group: List<Size>,
  best_choices: List<Choice>,
  best_merit: Merit,
  // The selection in which those choices were found, which shows that they can be afforded.
  best: ProofOnly<Selection>,
  steps_left: Count,
  steps_per_party: Count,
  // The steps that the party being lodged has to leave for the rest of the search.
  steps_reserved: Count = 0,
  is_cut_short: Bool = false,
}

// The round's best choices come from a selection that only differs from this one within the group.
spec fn Round.is_about(self, selection: Selection) -> Bool {
  is_same_problem(@best, selection)
    and @best_choices.size == @group.size
    and (every index, at in @group {
      at < selection.choices.size and @best_choices[index] == @best.choices[at]
    })
    and every at: Size {
      at >= selection.choices.size or @group.has(at) or selection.choices[at] == @best.choices[at]
    }
}

// These are different members of the group, and none of them has been chosen yet.
spec fn Round.can_decide(self, party: [Size], selection: Selection) -> Bool {
  @is_about(selection)
    and has_no_repeats(party)
    and every at in party { @is_undecided(at, selection) }
}

spec fn Round.is_undecided(self, at: Size, selection: Selection) -> Bool {
  @group.has(at) and selection.choices.get(at) == Choice.wait
}

// The round may have found better choices, but it has left the selection as it was.
spec fn only_looked(round: Round, selection: Selection, earlier: Round, before: Selection) -> Bool {
  is_same_problem(selection, before)
    and selection.choices == before.choices
    and round.group == earlier.group
    and round.is_about(selection)
}

// Gives a group the best choices that can be found for it. Returns false if it was cut short.
fn improve(
  edit selection: Selection,
  group: [Size],
  pass: Pass,
  steps_per_party: Count,
  edit steps_left: Count,
) -> Bool {
  proved require has_no_repeats(group) and every at in group { at < selection.choices.size }
  claim is_same_problem(selection, old selection)

  var round = Round {
    group,
    best_choices: group.map(at => selection.choices[at]),
    best_merit: selection.merit(),
    best: proof_only(selection),
    steps_left,
    steps_per_party,
  }

  for at in group { selection.choose(at, :wait) }

  match pass {
    :longest_runs => round.try_longest_runs(edit selection)
    :split_beds => round.try_split_beds(edit selection)
  }

  for index, at in group {
    proof has_enough_for_the_rest(selection, round.best, at)
    selection.choose(at, round.best_choices[index])
  }

  steps_left = round.steps_left
  not round.is_cut_short
}

// Takes these steps, or those that are left. Returns false if there are none.
fn Round.spend(edit self, steps: Count) -> Bool {
  if @steps_left <= @steps_reserved {
    @is_cut_short = true
    return false
  }

  @steps_left -= min(steps, @steps_left)
  true
}

fn Round.keep_if_best(edit self, selection: Selection) {
  proved require @is_about(selection)
  claim @group == old @group and @is_about(selection)

  if selection.merit() > @best_merit {
    @best_merit = selection.merit()
    @best = proof_only(selection)
    @best_choices = @group.map(at => selection.choices[at])
  }
}

fn Round.try_longest_runs(edit self, edit selection: Selection) {
  proved require @can_decide(@group, selection)
  claim only_looked(self, selection, old self, old selection)

  members = by_value(@group, selection.candidates, candidate => candidate.cash_with_longest_run())
  @explore(edit selection, members)
}

// Tries the choices for the undecided candidates, who are waiting before and after the call.
fn Round.explore(edit self, edit selection: Selection, undecided: [Member]) {
  proved require @is_about(selection) and are_distinct(undecided)
  proved require every member in undecided { @is_undecided(member.at, selection) }
  claim only_looked(self, selection, old self, old selection)

  if not @spend(1) { return }
  @keep_if_best(selection)

  next = undecided.first()?.at else return
  if not could_match(selection, Sums {}, undecided, @best_merit) { return }
  with_bed = selection.candidates[next].longest_open_run().map(run => Choice.bed(run))
  for option in [with_bed, some(Choice.cash), some(Choice.wait)] {
    invariant only_looked(self, selection, old self, old selection)

    choice = option else continue
    if not selection.can_afford(next, choice) { continue }
    selection.choose(next, choice)
    @explore(edit selection, undecided[1..])
    selection.choose(next, :wait)
  }
}
