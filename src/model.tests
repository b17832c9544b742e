// Compares the library with slow, plain versions of the rules, which call none of its helpers.
import random
import ./drivers {
  expect_best, expect_rules_and_best, expect_same_offers, play, play_updates, play_with,
  run_rounded, strength, students_invited,
}
import ./generators {
  crowded_workshop, later_applicants, later_workshop, random_applicants, random_workshop,
  scattered_applicants, with_other_empty_nights, with_random_unit,
}
import ./obstacles { Obstacle }
import ./offer { Offer }
import ./plan { Entry, Plan }
import ./samples { march, person, stay, workshop_with }
import ./solvers { best_priority, least_cash_for }
import ./support
import ./workshop { Applicant, Count, Workshop, Yen }

pub const last_day = 6
pub const top_priority = 5

// An offer in days of March. With no bed, `from` and `to` are equal.
pub data Award { cash: Int, from: Int = 0, to: Int = 0 }

pub data Invitation { row: Size, award: Award }

// Reserved places filled, total priority and people, and then cash, short beds and rows, negated.
pub type Score = (Int, Int, Int, Int, Int, Int)

fn costs(applicant: Applicant) -> Int {
  nights = applicant.stay.departs.day - applicant.stay.arrives.day
  applicant.travel_cost + applicant.hotel_per_night * nights
}

pub fn unfunded(applicant: Applicant) -> Int { max(costs(applicant) - applicant.own_funding, 0) }

pub fn needed(applicant: Applicant) -> Int { applicant.stated_minimum else unfunded(applicant) }

pub fn award_of(entry: Entry) -> Award? {
  :offered(offer) = entry.status else return none
  bed = offer.bed else return Award { cash: offer.cash }
  Award { cash: offer.cash, from: bed.arrives.day, to: bed.departs.day }
}

// Indexed by the day of March.
pub fn beds_by_day(workshop: Workshop) -> List<Int> {
  List.filled_by(last_day + 1, day => if day == 0 {
    0
  } else {
    workshop.beds.get(march(day)) else 0
  })
}

fn worth(award: Award, applicant: Applicant) -> Int {
  award.cash + applicant.hotel_per_night * (award.to - award.from)
}

fn least_award(applicant: Applicant, from: Int, to: Int) -> Award {
  Award { cash: max(needed(applicant) - applicant.hotel_per_night * (to - from), 0), from, to }
}

// The least that brings this applicant, with cash alone and then with each open run of nights.
fn least_awards(applicant: Applicant, workshop: Workshop) -> List<Award> {
  beds = beds_by_day(workshop)
  var awards: List<Award> = [least_award(applicant, 0, 0)]
  if applicant.hotel_per_night == 0 { return awards }
  for from in Int(applicant.stay.arrives.day)..applicant.stay.departs.day {
    for to in from + 1..=applicant.stay.departs.day {
      if not beds[from..to].has(0) { awards.push(least_award(applicant, from, to)) }
    }
  }

  awards
}

fn is_shortened(award: Award, applicant: Applicant, workshop: Workshop) -> Bool {
  least_awards(applicant, workshop).any(other => 0 < award.to - award.from < other.to - other.from)
}

fn has_nights_of(award: Award, held: Award) -> Bool {
  held.from == held.to or (award.from <= held.from and held.to <= award.to)
}

fn fits(awards: [Award], workshop: Workshop) -> Bool {
  for day, beds in beds_by_day(workshop) {
    if awards.count(award => award.from <= day < award.to) > beds { return false }
  }

  awards.sum(award => award.cash) <= workshop.budget
}

pub fn score(before: Plan, invited: [Invitation]) -> Score {
  students = before.entries.count(
    entry => entry.applicant.is_student and award_of(entry) is not none
  ) + invited.count(each => before.entries[each.row].applicant.is_student)
  (
    min(students, before.workshop.student_places),
    invited.sum(each => before.entries[each.row].applicant.priority),
    invited.size,
    -invited.sum(each => each.award.cash),
    -invited.count(
      each => is_shortened(each.award, before.entries[each.row].applicant, before.workshop)
    ),
    -invited.sum(each => each.row),
  )
}

// Every way to invite those who are waiting that the cash and the beds allow.
pub fn possible_invitations(before: Plan) -> List<List<Invitation>> {
  held = before.entries.filter_map(award_of)
  var ways: List<List<Invitation>> = [[]]
  for row, entry in before.entries {
    if entry.status is not :waiting { continue }
    awards = least_awards(entry.applicant, before.workshop)
    ways += ways
      .flat_map(way => awards.map(award => way + [Invitation { row, award }]))
      .filter(way => fits(held + way.map(each => each.award), before.workshop))
  }

  ways
}

// The new offers, without their top-ups.
pub fn invitations(before: Plan, after: Plan) -> List<Invitation> {
  var invited = List<Invitation>()
  for row, least in without_top_ups(before, after) {
    if before.entries[row].status is :waiting and least is some(award) {
      invited.push(Invitation { row, award })
    }
  }

  invited
}

// Each row's offer before any top-up: the one that was held, or the least that brings its holder.
fn without_top_ups(before: Plan, after: Plan) -> List<Award?> {
  List.filled_by(after.entries.size, at => {
    if award_of(before.entries[at]) is some(held) { return some(held) }
    award = try award_of(after.entries[at])
    least_award(after.entries[at].applicant, award.from, award.to)
  })
}

// Hands the spare nights to those who hold offers, from the highest priority down.
fn with_spare_beds(before: Plan, take awards: List<Award?>) -> List<Award?> {
  for priority in reverse 0..=top_priority {
    for at, entry in before.entries {
      held = awards[at] else continue
      if entry.applicant.priority != priority { continue }
      var best = held
      for least in least_awards(entry.applicant, before.workshop) {
        grown = Award { ..least, cash: held.cash }
        if grown.to - grown.from <= best.to - best.from or not has_nights_of(grown, held) {
          continue
        }

        if grown.cash > 0 and worth(grown, entry.applicant) > unfunded(entry.applicant) { continue }
        awards[at] = grown
        if fits(awards.filter_map(award => award), before.workshop) { best = grown }
      }

      awards[at] = best
    }
  }

  awards
}

// Everyone has the bed that the rules give them, and their share of the cash to within a yen.
fn expect_top_ups(before: Plan, after: Plan) {
  awards = with_spare_beds(before, without_top_ups(before, after))
  needs = List.filled_by(awards.size, at => {
    applicant = before.entries[at].applicant
    if awards[at] is some(award) {
      max(unfunded(applicant) - worth(award, applicant), 0)
    } else {
      0
    }
  })

  committed = awards.sum(award => award?.cash else 0)
  shared = min(before.workshop.budget - committed, needs.sum())
  expect after.entries.filter_map(award_of).sum(award => award.cash) == committed + shared
  for at, entry in after.entries {
    expected = awards[at] else continue
    expect award_of(entry) is some(award)
      and (award.from, award.to) == (expected.from, expected.to)
      and ((award.cash - expected.cash) * needs.sum() - shared * needs[at]).abs()
        < max(needs.sum(), 1)
  }
}

// The rules of NOTES.md. In `before`, the declines are recorded but nothing is reallocated.
pub fn expect_rules(before: Plan, after: Plan) {
  awards = after.entries.filter_map(award_of)
  expect fits(awards, before.workshop)
  is_on_hold = before.workshop.hold_top_ups
  if is_on_hold {
    expect after.entries.map(award_of) == without_top_ups(before, after)
  } else {
    expect_top_ups(before, after)
  }

  is_spent = awards.sum(award => award.cash) == before.workshop.budget
  committed = without_top_ups(before, after).filter_map(award => award)

  for at, entry in after.entries {
    applicant = entry.applicant
    expect (entry.status is :declined) == (before.entries[at].status is :declined)
    if entry.status is :self_funded { expect needed(applicant) == 0 }
    if entry.status is :waiting {
      for least in least_awards(applicant, before.workshop) {
        expect not fits(committed + [least], before.workshop)
      }
    }

    if award_of(entry) is some(award) {
      value = worth(award, applicant)
      expect 0 < needed(applicant) <= value <= costs(applicant)
      expect award.cash == 0 or value <= unfunded(applicant)
      expect is_on_hold or is_spent or value >= unfunded(applicant)
    }

    if award_of(before.entries[at]) is some(held) {
      expect award_of(entry) is some(now) and now.cash >= held.cash and has_nights_of(now, held)
    }
  }
}

test "a small workshop gets the best offers that exist" {
  for seed in u32(0)..400 { play(seed, 1 + seed % 9, 100_000, expect_rules_and_best) }
}

test "with top-ups on hold, the best offers are made, and none of them grows" {
  for seed in u32(0)..200 {
    var rng = random.new(seed)
    size = 1 + seed % 8
    workshop = Workshop { ..random_workshop(edit rng, size), hold_top_ups: true }
    applicants = random_applicants(edit rng, size)
    play_with(edit rng, workshop, applicants, 100_000, expect_rules_and_best)
  }
}

test "among applicants who are nearly alike, ties favor earlier rows" {
  for seed in u32(0)..150 {
    var rng = random.new(seed)
    workshop = workshop_with(10 * rng.below(10), [rng.below(3), 1], student_places: rng.below(3))
    applicants = List.filled_by(
      8,
      number => person(
        "{number}",
        10 + 10 * rng.below(2),
        hotel: 5 * rng.below(2),
        priority: 1 + rng.below(2),
        is_student: rng.chance(0.3),
      ),
    )
    play_with(edit rng, workshop, applicants, 100_000, expect_rules_and_best)
  }
}

test "a crowded guesthouse is split in the best way" {
  for seed in u32(0)..400 {
    var rng = random.new(seed)
    (workshop, applicants) = crowded_workshop(edit rng, 2 + seed % 4)
    play_with(edit rng, workshop, applicants, 100_000, expect_rules_and_best)
  }
}

test "one more bed never fills fewer places, or as many with a lower priority" {
  for seed in u32(0)..300 {
    var rng = random.new(seed)
    (workshop, applicants) = crowded_workshop(edit rng, 2 + seed % 9)
    without = strength(workshop, applicants)
    for day in 1..last_day {
      var larger = copy workshop
      larger.beds[march(day)] = beds_by_day(workshop)[day] + 1
      expect strength(larger, applicants) >= without
    }
  }
}

test "when many sets cost the same, the lowest sum of rows wins" {
  for seed in u32(0)..150 {
    var rng = random.new(seed)
    applicants = List.filled_by(14, number => {
      cost = if rng.chance(0.5) { 0 } else { 1 + rng.below(9) }
      person("{number}", cost, priority: cost)
    })

    play_with(edit rng, workshop_with(10 + rng.below(10)), applicants, 100_000, expect_best)
  }
}

test "the rules hold however early the search stops" (seed: u32, size: u8, steps: u8) {
  play(seed, 1 + size % 40, steps, (before, outcome) => {
    expect_rules(before, outcome.plan)
    expect outcome.effort.steps <= steps
  })
}

test "whatever offers are held, a decline grows their beds by the rules" {
  for seed in u32(0)..1_000 {
    var rng = random.new(seed)
    workshop = Workshop { ..random_workshop(edit rng, 8), budget: 100 }
    var plan = Plan(workshop, random_applicants(edit rng, 8))
    for at, entry in copy plan.entries {
      awards = least_awards(entry.applicant, workshop)
      award = awards[rng.below(awards.size)]
      bed = if award.from < award.to { some(stay(award.from, award.to)) } else { none }
      offer = Offer { cash: award.cash + rng.below(2), bed }
      if plan.refusal(at, offer) is none { plan.make_offer(at, offer) }
    }

    after = support.decline(plan, ["0"], 1_000).plan
    plan.withdraw(0)
    expect_rules(plan, after)
  }
}

fn row_for(entry: Entry, rows: [Applicant]) -> Applicant? {
  rows.first_where(row => row.name == entry.applicant.name)
}

fn raised_award(entry: Entry, rows: [Applicant]) -> Award? {
  var award = try award_of(entry)
  row = row_for(entry, rows) else return award
  while worth(award, row) < needed(row) { award.cash += 1 }
  award
}

pub fn obstacles_to(plan: Plan, workshop: Workshop, rows: [Applicant]) -> List<Obstacle> {
  var found = List<Obstacle>()
  for entry in plan.entries {
    name = entry.applicant.name
    row = row_for(entry, rows) else {
      if entry.status is not :declined { found.push(:person(name, :missing)) }
      continue
    }

    award = award_of(entry) else continue
    var unpaid = unfunded(row), is_outside = false
    for day in award.from..award.to {
      is_there = row.stay.arrives.day <= day < row.stay.departs.day
      if is_there { unpaid -= row.hotel_per_night } else { is_outside = true }
    }

    if is_outside { found.push(:person(name, :bed_outside_stay)) }
    if award.cash > max(unpaid, 0) { found.push(:person(name, :already_covered)) }
    if needed(row) == 0 { found.push(:person(name, :needs_nothing)) }
  }

  awards = plan.entries.filter_map(entry => raised_award(entry, rows))
  for day, beds in beds_by_day(workshop) {
    guests = awards.count(award => award.from <= day < award.to)
    if guests > beds { found.push(:night(march(day), guests, beds)) }
  }

  cash = awards.sum(award => award.cash)
  if cash > workshop.budget { found.push(:budget(cash)) }
  found
}

// The plan with its new figures and its raises, before anything is shared out.
pub fn with_raises(plan: Plan, workshop: Workshop, rows: [Applicant]) -> Plan {
  known = plan.entries.map(entry => row_for(entry, rows) else entry.applicant)
  var raised = Plan(workshop, known + rows.filter(row => not known.has(row)))
  for at, entry in plan.entries {
    if entry.status is :declined { raised.withdraw(at) }
    if entry.status is :offered(held) and raised_award(entry, rows) is some(award) {
      raised.make_offer(at, Offer { ..held, cash: award.cash })
    }
  }

  raised
}

test "an update is refused for just its obstacles, or else makes the best offers that are left" {
  var accepted = 0
  for seed in u32(0)..500 {
    accepted += play_updates(seed, 1 + seed % 7, 100_000, expect_rules_and_best)
  }

  // Of the 2,000, plenty go each way.
  expect 500 < accepted < 1_700
}

test "an update keeps the rules however early the search stops" (seed: u32, size: u8, steps: u8) {
  _ = play_updates(seed, 1 + size % 40, steps, (before, outcome) => {
    expect_rules(before, outcome.plan)
    expect outcome.effort.steps <= steps
  })
}

// Takes each award down a yen at a time to a multiple, its floor or its holder's minimum, and then
// goes through everyone in rounds until nobody rises.
pub fn rounded_awards(exact: Plan, floors: Plan, unit: Int) -> List<Award?> {
  var awards = exact.entries.map(award_of)
  for at, entry in exact.entries {
    var award = awards[at] else continue
    floor = if floors.entries.get(at) is some(was) { award_of(was)?.cash else 0 } else { 0 }
    while award.cash % unit != 0
        and award.cash > floor
        and worth(award, entry.applicant) > needed(entry.applicant) {
      award.cash -= 1
    }

    awards[at] = award
  }

  loop {
    next = after_a_round(exact, awards, unit)
    if next == awards { return awards }
    awards = next
  }
}

fn after_a_round(plan: Plan, take awards: List<Award?>, unit: Int) -> List<Award?> {
  for priority in reverse 0..=top_priority {
    for at, entry in plan.entries {
      held = awards[at] else continue
      risen = Award { ..held, cash: (held.cash / unit + 1) * unit }
      left = plan.workshop.budget - awards.sum(award => award?.cash else 0)
      if entry.applicant.priority == priority
          and risen.cash - held.cash <= left
          and worth(risen, entry.applicant) <= unfunded(entry.applicant) {
        awards[at] = risen
      }
    }
  }

  awards
}

pub fn a_repeat_would_change(plan: Plan, awards: List<Award?>) -> Bool {
  held = awards.filter_map(award => award)
  with_spare_beds(plan, awards) != awards or plan.entries.any(entry => {
    entry.status is :waiting
      and least_awards(entry.applicant, plan.workshop).any(new => fits(held + [new], plan.workshop))
  })
}

test "allocate and decline round by the rules, and the unit changes no invitation or night" {
  for seed in u32(0)..500 {
    var rng = random.new(seed)
    size = 1 + seed % 12
    steps = rng.below(2) * 1_000
    workshop = with_random_unit(edit rng, random_workshop(edit rng, size))
    rows = random_applicants(edit rng, size)
    first =
      run_rounded(Plan(workshop, rows), workshop, each => support.allocate(each, rows, steps).plan)

    names = ["{rng.below(size)}"]
    second = run_rounded(first, workshop, each => {
      support.decline(with_raises(first, each, rows), names, steps).plan
    })

    expect support.decline(second, names).plan.entries == second.entries
  }
}

test "updates that change the unit round by the rules, and a repeat changes nothing" {
  for seed in u32(0)..1_000 {
    var rng = random.new(seed)
    size = 1 + seed % 7
    steps = rng.below(2) * 1_000
    first = with_random_unit(edit rng, random_workshop(edit rng, size))
    var plan = support.allocate(first, random_applicants(edit rng, size), steps).plan
    for _ in 0..4 {
      var workshop = with_random_unit(edit rng, later_workshop(edit rng, plan.workshop))
      var rows = later_applicants(edit rng, plan)

      // Rounding is hardest when there are raises, and the budget only just covers them.
      if rng.chance(0.5) {
        for edit row in rows {
          row.travel_cost += rng.below(10)
          row.stated_minimum = max(unfunded(row) - rng.below(15), needed(row))
        }

        workshop.budget = plan.entries.sum(entry => raised_award(entry, rows)?.cash else 0)
      }

      if not obstacles_to(plan, workshop, rows).is_empty() { continue }
      plan = run_rounded(plan, workshop, each => support.update(plan, each, rows, steps).plan)
      expect support.update(plan, workshop, rows).plan.entries == plan.entries
    }
  }
}

test "beds on a night when nobody stays change no offer, however few steps are given" {
  for seed in u32(0)..400 {
    var rng = random.new(seed)
    size = 2 + seed % 20
    steps = rng.below(1 << rng.below(14))
    everyone = scattered_applicants(edit rng, size)
    early = everyone[..1 + rng.below(size)]
    beds = List.filled_by(31, _ => Count(rng.below(4)))
    workshop = with_random_unit(edit rng, workshop_with(rng.below(8 * size), beds, rng.below(3)))

    first = support.allocate(workshop, early, steps)
    other = support.allocate(with_other_empty_nights(edit rng, workshop, early), early, steps)
    expect_same_offers(first, other)

    names = [early[rng.below(early.size)].name]
    expect_same_offers(
      support.decline(first.plan, names, steps),
      support.decline(other.plan, names, steps),
    )

    later = with_other_empty_nights(edit rng, workshop, everyone)
    expect_same_offers(
      support.update(first.plan, workshop, everyone, steps),
      support.update(other.plan, later, everyone, steps),
    )
  }
}

test "no reserved place is empty that cash alone could fill" (seed: u32, steps: u8) {
  var rng = random.new(seed)
  workshop = random_workshop(edit rng, 12)
  applicants = random_applicants(edit rng, 20)
  needs = applicants.filter(each => each.is_student).map(needed).filter(need => need > 0).sorted()
  filled = students_invited(workshop, applicants, steps)
  expect filled >= min(workshop.student_places, needs.size)
    or needs[..filled + 1].sum() > workshop.budget
}

test "a budget that's just enough for the cheapest students fills their places" (seed: u32) {
  var rng = random.new(seed)
  dearest = each(4, 40)
  students = List.filled_by(20, number => {
    travel = 1 + rng.below(dearest)
    person(
      "{number}",
      travel,
      hotel: rng.below(2),
      minimum: travel,
      priority: rng.below(9),
      is_student: true,
      departs: 6,
    )
  })

  places = rng.below(students.size + 1)
  budget = students.map(needed).sorted()[..places].sum()
  workshop = workshop_with(budget, List.filled(5, rng.below(3)), places)
  expect students_invited(workshop, students, 0) >= places
}

test "on shared dates, every place is filled that cash and beds could fill" (seed: u32, steps: u8) {
  var rng = random.new(seed)
  applicants = List.filled_by(60, number => {
    travel = 10_000 * (1 + rng.below(25))
    person(
      "{number}",
      travel,
      hotel: 4_000 * rng.below(4),
      minimum: if rng.chance(0.3) { some(Yen(1 + rng.below(travel))) } else { none },
      priority: rng.below(100),
      is_student: number % 2 == 0,
      departs: 6,
    )
  })

  affordable = 1 + rng.below(30)
  beds = rng.below(15)
  budget = least_cash_for(affordable, applicants.filter(each => each.is_student), beds)
  workshop = workshop_with(budget, List.filled(5, beds), affordable + rng.below(3))
  expect students_invited(workshop, applicants, steps) >= affordable
}

test "with 100 applicants, a short search is within half a percent of the best" {
  var rng = random.new(each(0..10))
  applicants = List.filled_by(
    100,
    number => person(
      "{number}",
      10_000 + rng.below(250_000),
      hotel: 6_000 + rng.below(8_000),
      priority: 1 + rng.below(100),
      departs: 6,
    ),
  )
  outcome = support.allocate(workshop_with(3_000_000, [12, 12, 12, 12, 12]), applicants, 200_000)
  found = outcome.plan.entries
    .filter(entry => entry.status is :offered(_))
    .sum(entry => entry.applicant.priority)
  best = best_priority(applicants, 3_000_000, 12)
  expect best * 995 <= found * 1000 <= best * 1000
}
