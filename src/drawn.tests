// Tests of the library on drawn workshops. The right answers come from model.tests and
// solvers.tests, the workshops from generators.tests, and drivers.tests makes the calls.
import random
import ./drivers {
  expect_best, expect_rules_and_best, expect_same_offers, play, play_updates, play_with,
  run_rounded, strength, students_invited,
}
import ./generators {
  crowded_workshop, later_applicants, later_workshop, random_applicants, random_workshop,
  scattered_applicants, with_other_empty_nights, with_random_unit,
}
import ./model {
  beds_by_day, expect_rules, last_day, least_awards, needed, obstacles_to, raised_award, unfunded,
  with_raises,
}
import ./offer { Offer }
import ./plan { Plan }
import ./samples { march, person, stay, workshop_with }
import ./solvers { best_priority, least_cash_for }
import ./support
import ./workshop { Count, Workshop, Yen }

// The best offers

test "a small workshop gets the best offers that exist" {
  for seed in u32(0)..400 { play(seed, 1 + seed % 9, 100_000, expect_rules_and_best) }
}

test "with top-ups on hold, the best offers are made, and none of them grows" {
  for seed in u32(0)..200 {
    var rng = random.new(seed)
    size = 1 + seed % 8
    workshop = Workshop { ..random_workshop(edit rng, size), hold_top_ups: true }
    applicants = random_applicants(edit rng, size)
    play_with(edit rng, workshop, applicants, 100_000, expect_rules_and_best)
  }
}

test "among applicants who are nearly alike, ties favor earlier rows" {
  for seed in u32(0)..150 {
    var rng = random.new(seed)
    workshop = workshop_with(10 * rng.below(10), [rng.below(3), 1], student_places: rng.below(3))
    applicants = List.filled_by(
      8,
      number => person(
        "{number}",
        10 + 10 * rng.below(2),
        hotel: 5 * rng.below(2),
        priority: 1 + rng.below(2),
        is_student: rng.chance(0.3),
      ),
    )
    play_with(edit rng, workshop, applicants, 100_000, expect_rules_and_best)
  }
}

test "a crowded guesthouse is split in the best way" {
  for seed in u32(0)..400 {
    var rng = random.new(seed)
    (workshop, applicants) = crowded_workshop(edit rng, 2 + seed % 4)
    play_with(edit rng, workshop, applicants, 100_000, expect_rules_and_best)
  }
}

test "when many sets cost the same, the lowest sum of rows wins" {
  for seed in u32(0)..150 {
    var rng = random.new(seed)
    applicants = List.filled_by(14, number => {
      cost = if rng.chance(0.5) { 0 } else { 1 + rng.below(9) }
      person("{number}", cost, priority: cost)
    })

    play_with(edit rng, workshop_with(10 + rng.below(10)), applicants, 100_000, expect_best)
  }
}

test "one more bed never fills fewer places, or as many with a lower priority" {
  for seed in u32(0)..300 {
    var rng = random.new(seed)
    (workshop, applicants) = crowded_workshop(edit rng, 2 + seed % 9)
    without = strength(workshop, applicants)
    for day in 1..last_day {
      var larger = copy workshop
      larger.beds[march(day)] = beds_by_day(workshop)[day] + 1
      expect strength(larger, applicants) >= without
    }
  }
}

test "with 100 applicants, a short search is within half a percent of the best" {
  var rng = random.new(each(0..10))
  applicants = List.filled_by(
    100,
    number => person(
      "{number}",
      10_000 + rng.below(250_000),
      hotel: 6_000 + rng.below(8_000),
      priority: 1 + rng.below(100),
      departs: 6,
    ),
  )
  outcome = support.allocate(workshop_with(3_000_000, [12, 12, 12, 12, 12]), applicants, 200_000)
  found = outcome.plan.entries
    .filter(entry => entry.status is :offered(_))
    .sum(entry => entry.applicant.priority)
  best = best_priority(applicants, 3_000_000, 12)
  expect best * 995 <= found * 1000 <= best * 1000
}

// The rules, whether or not the search finishes

test "the rules hold however early the search stops" (seed: u32, size: u8, steps: u8) {
  play(seed, 1 + size % 40, steps, (before, outcome) => {
    expect_rules(before, outcome.plan)
    expect outcome.effort.steps <= steps
  })
}

test "whatever offers are held, a decline grows their beds by the rules" {
  for seed in u32(0)..1_000 {
    var rng = random.new(seed)
    workshop = Workshop { ..random_workshop(edit rng, 8), budget: 100 }
    var plan = Plan(workshop, random_applicants(edit rng, 8))
    for at, entry in copy plan.entries {
      awards = least_awards(entry.applicant, workshop)
      award = awards[rng.below(awards.size)]
      bed = if award.from < award.to { some(stay(award.from, award.to)) } else { none }
      offer = Offer { cash: award.cash + rng.below(2), bed }
      if plan.refusal(at, offer) is none { plan.make_offer(at, offer) }
    }

    after = support.decline(plan, ["0"], 1_000).plan
    plan.withdraw(0)
    expect_rules(plan, after)
  }
}

test "beds on a night when nobody stays change no offer, however few steps are given" {
  for seed in u32(0)..400 {
    var rng = random.new(seed)
    size = 2 + seed % 20
    steps = rng.below(1 << rng.below(14))
    everyone = scattered_applicants(edit rng, size)
    early = everyone[..1 + rng.below(size)]
    beds = List.filled_by(31, _ => Count(rng.below(4)))
    workshop = with_random_unit(edit rng, workshop_with(rng.below(8 * size), beds, rng.below(3)))

    first = support.allocate(workshop, early, steps)
    other = support.allocate(with_other_empty_nights(edit rng, workshop, early), early, steps)
    expect_same_offers(first, other)

    names = [early[rng.below(early.size)].name]
    expect_same_offers(
      support.decline(first.plan, names, steps),
      support.decline(other.plan, names, steps),
    )

    later = with_other_empty_nights(edit rng, workshop, everyone)
    expect_same_offers(
      support.update(first.plan, workshop, everyone, steps),
      support.update(other.plan, later, everyone, steps),
    )
  }
}

// Student places

test "no reserved place is empty that cash alone could fill" (seed: u32, steps: u8) {
  var rng = random.new(seed)
  workshop = random_workshop(edit rng, 12)
  applicants = random_applicants(edit rng, 20)
  needs = applicants.filter(each => each.is_student).map(needed).filter(need => need > 0).sorted()
  filled = students_invited(workshop, applicants, steps)
  expect filled >= min(workshop.student_places, needs.size)
    or needs[..filled + 1].sum() > workshop.budget
}

test "a budget that's just enough for the cheapest students fills their places" (seed: u32) {
  var rng = random.new(seed)
  dearest = each(4, 40)
  students = List.filled_by(20, number => {
    travel = 1 + rng.below(dearest)
    person(
      "{number}",
      travel,
      hotel: rng.below(2),
      minimum: travel,
      priority: rng.below(9),
      is_student: true,
      departs: 6,
    )
  })

  places = rng.below(students.size + 1)
  budget = students.map(needed).sorted()[..places].sum()
  workshop = workshop_with(budget, List.filled(5, rng.below(3)), places)
  expect students_invited(workshop, students, 0) >= places
}

test "on shared dates, every place is filled that cash and beds could fill" (seed: u32, steps: u8) {
  var rng = random.new(seed)
  applicants = List.filled_by(60, number => {
    travel = 10_000 * (1 + rng.below(25))
    person(
      "{number}",
      travel,
      hotel: 4_000 * rng.below(4),
      minimum: if rng.chance(0.3) { some(Yen(1 + rng.below(travel))) } else { none },
      priority: rng.below(100),
      is_student: number % 2 == 0,
      departs: 6,
    )
  })

  affordable = 1 + rng.below(30)
  beds = rng.below(15)
  budget = least_cash_for(affordable, applicants.filter(each => each.is_student), beds)
  workshop = workshop_with(budget, List.filled(5, beds), affordable + rng.below(3))
  expect students_invited(workshop, applicants, steps) >= affordable
}

// Updates

test "an update is refused for just its obstacles, or else makes the best offers that are left" {
  var accepted = 0
  for seed in u32(0)..500 {
    accepted += play_updates(seed, 1 + seed % 7, 100_000, expect_rules_and_best)
  }

  // Of the 2,000, plenty go each way.
  expect 500 < accepted < 1_700
}

test "an update keeps the rules however early the search stops" (seed: u32, size: u8, steps: u8) {
  _ = play_updates(seed, 1 + size % 40, steps, (before, outcome) => {
    expect_rules(before, outcome.plan)
    expect outcome.effort.steps <= steps
  })
}

// Rounding

test "allocate and decline round by the rules, and the unit changes no invitation or night" {
  for seed in u32(0)..500 {
    var rng = random.new(seed)
    size = 1 + seed % 12
    steps = rng.below(2) * 1_000
    workshop = with_random_unit(edit rng, random_workshop(edit rng, size))
    rows = random_applicants(edit rng, size)
    first =
      run_rounded(Plan(workshop, rows), workshop, each => support.allocate(each, rows, steps).plan)

    names = ["{rng.below(size)}"]
    second = run_rounded(first, workshop, each => {
      support.decline(with_raises(first, each, rows), names, steps).plan
    })

    expect support.decline(second, names).plan.entries == second.entries
  }
}

test "updates that change the unit round by the rules, and a repeat changes nothing" {
  for seed in u32(0)..1_000 {
    var rng = random.new(seed)
    size = 1 + seed % 7
    steps = rng.below(2) * 1_000
    first = with_random_unit(edit rng, random_workshop(edit rng, size))
    var plan = support.allocate(first, random_applicants(edit rng, size), steps).plan
    for _ in 0..4 {
      var workshop = with_random_unit(edit rng, later_workshop(edit rng, plan.workshop))
      var rows = later_applicants(edit rng, plan)

      // Rounding is hardest when there are raises, and the budget only just covers them.
      if rng.chance(0.5) {
        for edit row in rows {
          row.travel_cost += rng.below(10)
          row.stated_minimum = max(unfunded(row) - rng.below(15), needed(row))
        }

        workshop.budget = plan.entries.sum(entry => raised_award(entry, rows)?.cash else 0)
      }

      if not obstacles_to(plan, workshop, rows).is_empty() { continue }
      plan = run_rounded(plan, workshop, each => support.update(plan, each, rows, steps).plan)
      expect support.update(plan, workshop, rows).plan.entries == plan.entries
    }
  }
}
