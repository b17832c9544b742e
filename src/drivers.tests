// Runs the library's calls on drawn workshops, and compares what they give with the model.
import random { Rng }
import ./generators { later_applicants, later_workshop, random_applicants, random_workshop }
import ./model {
  a_repeat_would_change, award_of, expect_rules, invitations, obstacles_to, possible_invitations,
  rounded_awards, score, with_raises,
}
import ./obstacles { BrokenPromises }
import ./plan { Plan }
import ./plan_file
import ./support
import ./workshop { Applicant, Count, Workshop }

// No way to invite people scores higher.
pub fn expect_best(before: Plan, outcome: support.Outcome) {
  expect outcome.effort.is_best
  expect score(before, invitations(before, outcome.plan))
    == possible_invitations(before).map(way => score(before, way)).max()
}

pub fn expect_rules_and_best(before: Plan, outcome: support.Outcome) {
  expect_rules(before, outcome.plan)
  expect_best(before, outcome)
}

pub fn play(seed: u32, size: Int, steps: Count, check: fn(Plan, support.Outcome)) {
  var rng = random.new(seed)
  workshop = random_workshop(edit rng, size)
  applicants = random_applicants(edit rng, size)
  play_with(edit rng, workshop, applicants, steps, check)
}

// Allocates a workshop, and then has up to three people decline at once, three times over. As in
// the command, the plan goes through its file each time. Calls `check` after each allocation.
pub fn play_with(
  edit rng: Rng,
  workshop: Workshop,
  applicants: [Applicant],
  steps: Count,
  check: fn(Plan, support.Outcome),
) {
  var outcome = support.allocate(workshop, applicants, steps)
  check(Plan(workshop, applicants), outcome)

  for _ in 0..3 {
    leavers = List.filled_by(1 + rng.below(3), _ => rng.below(applicants.size))
    var before = copy outcome.plan
    for leaver in leavers { before.withdraw(leaver) }
    saved = plan_file.decode(plan_file.encode(outcome.plan))
    outcome = support.decline(saved, leavers.map(leaver => applicants[leaver].name), steps)
    check(before, outcome)
  }
}

// Tries four updates of a drawn workshop, with declines in between, and the plan going through its
// file. Checks the refusals, and that a repeat changes nothing. Calls `check` after each update
// that's accepted, and returns how many were.
pub fn play_updates(seed: u32, size: Int, steps: Count, check: fn(Plan, support.Outcome)) -> Int {
  var rng = random.new(seed), accepted = 0
  first = Workshop { ..random_workshop(edit rng, size), hold_top_ups: rng.chance(0.5) }
  var plan = support.allocate(first, random_applicants(edit rng, size), steps).plan
  for _ in 0..4 {
    if rng.chance(0.3) {
      plan = support.decline(plan, ["{rng.below(size)}"], steps).plan
    }

    workshop = later_workshop(edit rng, plan.workshop)
    rows = later_applicants(edit rng, plan)
    expected = obstacles_to(plan, workshop, rows)
    outcome = support.update(plan, workshop, rows, steps) catch BrokenPromises(broken) {
      expect broken.obstacles == expected and not expected.is_empty()
      continue
    }

    expect expected.is_empty()
    before = with_raises(plan, workshop, rows)
    check(before, outcome)

    saved = plan_file.encode(outcome.plan)
    plan = plan_file.decode(saved)
    expect plan.workshop == workshop
    expect plan.entries.map(entry => entry.applicant)
      == before.entries.map(entry => entry.applicant)
    expect plan_file.encode(support.update(plan, workshop, rows, 1_000).plan) == saved
    accepted += 1
  }

  accepted
}

// Runs a command on the earlier plan's offers, and compares it with the same at a unit of 1.
pub fn run_rounded(earlier: Plan, workshop: Workshop, command: fn(Workshop) -> Plan) -> Plan {
  exact = command(Workshop { ..workshop, cash_unit: 1 })
  var expected = exact.entries.map(award_of)
  if not workshop.hold_top_ups {
    expected = rounded_awards(exact, earlier, workshop.cash_unit)
    if a_repeat_would_change(exact, expected) {
      before_top_ups = command(Workshop { ..workshop, cash_unit: 1, hold_top_ups: true })
      expected = rounded_awards(exact, before_top_ups, workshop.cash_unit)
    }
  }

  plan = command(workshop)
  expect plan.entries.map(award_of) == expected
  plan
}

// The student places that a finished search fills, and its total priority.
pub fn strength(workshop: Workshop, applicants: [Applicant]) -> (Int, Int) {
  outcome = support.allocate(workshop, applicants)
  expect outcome.effort.is_best
  before = Plan(workshop, applicants)
  found = score(before, invitations(before, outcome.plan))
  (found.0, found.1)
}

pub fn students_invited(workshop: Workshop, applicants: [Applicant], steps: Count) -> Int {
  entries = support.allocate(workshop, applicants, steps).plan.entries
  entries.count(entry => entry.applicant.is_student and award_of(entry) is not none)
}

// If the efforts differed, some other number of steps could make the offers differ too.
pub fn expect_same_offers(a: support.Outcome, b: support.Outcome) {
  expect a.plan.entries == b.plan.entries and a.effort == b.effort
}
