import ./plan_file
import ./report
import ./samples {
  from_the_7th, march, modest, offered, on_hold, person, stay, visitor, workshop_with,
}
import ./support { allocate, decline, update }
import ./workshop { Applicant, Count, Workshop }

fn in_units(budget: Yen, cash_unit: CashUnit = 1_000) -> Workshop { Workshop { budget, cash_unit } }

fn trio() -> List<Applicant> { [modest("A"), modest("B"), modest("C", priority: 60)] }

fn expect_cash(plan: Plan, amounts: [Yen], left: Yen) {
  expect plan.entries.map(entry => entry.cash()) == amounts
  expect plan.cash_left == left
}

test "what rounding frees goes to the highest priority, and then to the earlier row" {
  expect_cash(allocate(in_units(160_500), trio()).plan, [53_000, 53_000, 54_000], 500)
  equals = ["A", "B", "C"].map(name => modest(name))
  expect_cash(allocate(in_units(160_500), equals).plan, [54_000, 53_000, 53_000], 500)
  expect_cash(allocate(in_units(160_500, 10_000), trio()).plan, [50_000, 50_000, 60_000], 500)
}

test "a unit of 1, or none, rounds nothing" {
  workshop = each(in_units(160_500, 1), workshop_with(160_500))
  expect_cash(allocate(workshop, trio()).plan, [53_500, 53_500, 53_500], 0)
}

test "a saved plan keeps its unit for a decline" {
  saved = plan_file.decode(plan_file.encode(allocate(in_units(160_500), trio()).plan))
  plan = decline(saved, ["A"]).plan
  expect_cash(plan, [0, 80_000, 80_000], 500)
  expect report.describe_changes(saved, plan).count("¥80,000") == 2
}

test "no offer is rounded up past its holder's costs, and an update may drop the unit" {
  rows = [modest("A", travel: 50_640)]
  plan = allocate(in_units(100_000), rows).plan
  expect_cash(plan, [86_000], 14_000)
  expect top_up.out_of_pocket(plan.entries[0]) == 640
  expect_cash(update(plan, workshop_with(100_000), rows).plan, [86_640], 13_360)
}

test "the rounds go on until no offer can rise" {
  rows =
    ["A", "B", "C"].map(name => Applicant { ..modest(name), own_funding: 35_100 }) + [modest("D")]
  expect_cash(allocate(workshop_with(234_830), rows).plan, [50_810, 50_810, 50_810, 82_400], 0)
  expect_cash(allocate(in_units(234_830), rows).plan, [50_000, 50_000, 50_000, 84_000], 830)
}

test "there are no rounds until the hold is lifted" {
  held = allocate(on_hold(in_units(160_500)), trio()).plan
  expect_cash(held, [50_000, 50_000, 50_000], 10_500)
  expect_cash(update(held, in_units(160_500), trio()).plan, [53_000, 53_000, 54_000], 500)
}

test "an update may bring in a unit" {
  first = allocate(workshop_with(150_000), trio()).plan
  expect_cash(update(first, in_units(160_500), trio()).plan, [53_000, 53_000, 54_000], 500)
}

test "neither a new offer nor a raise is rounded below its holder's minimum" {
  (workshop, cash, left) = each(
    (in_units(50_640), 50_640, 0),
    (in_units(50_999), 50_640, 359),
    (in_units(51_000), 51_000, 0),
    (on_hold(in_units(60_000)), 50_640, 9_360),
  )
  rows = [visitor("A", minimum: 50_640)]
  expect_cash(allocate(workshop, rows).plan, [cash], left)
  first = allocate(in_units(50_000), [modest("A")]).plan
  expect_cash(update(first, workshop, rows).plan, [cash], left)
}

test "an offer that's held is never rounded down, but may rise to its next multiple" {
  first = allocate(workshop_with(160_500), trio()).plan
  expect_cash(update(first, in_units(160_999), trio()).plan, [53_500, 53_500, 53_500], 499)
  expect_cash(update(first, in_units(161_600), trio()).plan, [54_000, 53_500, 54_000], 100)
}

test "an offer that can't rise doesn't stop a later one that can" {
  rows = [modest("A", priority: 60), visitor("B", minimum: 50_640)]
  expect_cash(allocate(in_units(101_100), rows).plan, [50_000, 51_000], 100)
}

test "a bed with no cash takes part in the rounds" {
  workshop = Workshop { ..from_the_7th(1_000, [2, 2, 2, 2]), cash_unit: 1_000 }
  rows = ["A", "B"].map(name => visitor(name, minimum: 10_000))
  expect_cash(allocate(workshop, rows).plan, [1_000, 0], 0)
}

// Adds one bed on each of these days of March, and checks that a repeat changes nothing.
fn update_with_beds(first: Plan, budget: Yen, days: [Int], rows: [Applicant]) -> Plan {
  workshop = Workshop { ..in_units(budget), beds: Map.of(days, day => (march(day), Count(1))) }
  plan = update(first, workshop, rows).plan
  expect update(plan, workshop, rows).plan.entries == plan.entries
  plan
}

test "a raise is rounded down once spare nights cover part of the minimum" {
  (held, cash) = each((50_000, 60_000), (60_200, 60_200))
  first = allocate(workshop_with(held), [modest("A")]).plan
  plan = update_with_beds(first, 60_600, [7], [visitor("A", 70_000, minimum: 60_600)])
  expect plan.entries[0].status == offered(cash, stay(7, 8))
}

test "a raise isn't rounded down if a repeat would then grow the bed" {
  first = allocate(in_units(50_000), [modest("A")]).plan
  plan = update_with_beds(first, 60_600, [7, 8, 9], [visitor("A", 51_000, minimum: 60_600)])
  expect plan.entries[0].status == offered(60_600, stay(7, 9))
}

test "a raise isn't rounded down if a repeat would then invite someone" {
  first = allocate(in_units(50_000), [modest("A")]).plan
  rows = [visitor("A", 70_000, minimum: 60_600), person("B", 500)]
  expect_cash(update_with_beds(first, 60_600, [7], rows), [60_600, 0], 0)
}

test "a next multiple that's too large for an Int is out of reach" {
  most = Int.max_value()
  rows = [person("A", most - 1, minimum: 1)]
  expect_cash(allocate(in_units(most, most), rows).plan, [1], most - 1)
  expect_cash(allocate(in_units(most, most - 2), rows).plan, [most - 2], 2)
}
