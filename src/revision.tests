import ./plan { Status }
import ./plan_file
import ./report
import ./samples { from_the_7th, offered, on_hold, person, statuses, stay, visitor, workshop_with }
import ./support { allocate, decline, update }

fn a_and_b() -> List<Applicant> { [visitor("A"), visitor("B", priority: 40)] }

// A has ¥86,000, and B waits.
fn first_plan() -> Plan { allocate(workshop_with(100_000), a_and_b()).plan }

test "a late applicant follows the others, and competes for what's free" {
  (priority, b, late) =
    each((90, Status.waiting, offered(86_000)), (40, offered(86_000), Status.waiting))
  rows = (a_and_b() + [visitor("L", priority: priority)]).reversed()
  plan = update(first_plan(), workshop_with(172_000), rows).plan
  expect plan.entries.map(entry => entry.applicant.name) == ["A", "B", "L"]
  expect statuses(plan) == [offered(86_000), b, late]
}

test "a raise comes before any new offer, and has to fit in the budget" {
  rows = [visitor("A", travel: 70_000), visitor("B", priority: each(40, 99))]
  plan = update(first_plan(), workshop_with(180_000), rows).plan
  expect statuses(plan) == [offered(106_000), Status.waiting] and plan.cash_left == 74_000
  expect statuses(update(first_plan(), workshop_with(192_000), rows).plan)
    == [offered(106_000), offered(86_000)]
  expect update(first_plan(), workshop_with(105_999), rows) fails BrokenPromises {
    obstacles: [:budget(106_000)],
  }
}

test "with top-ups on hold, a raise stops at the new minimum" {
  rows = [visitor("A", travel: 70_000, minimum: 90_000), visitor("B")]
  expect statuses(update(first_plan(), on_hold(workshop_with(100_000)), rows).plan)
    == [offered(90_000), Status.waiting]
}

fn plan_with_new_beds() -> Plan {
  first = allocate(workshop_with(140_000), a_and_b()).plan
  update(first, from_the_7th(140_000, [1, 1, 1, 1]), a_and_b()).plan
}

test "new beds bring someone who was waiting" {
  plan = plan_with_new_beds()
  expect statuses(plan) == [offered(86_000), offered(50_000, stay(7, 11))]
  expect plan.cash_left == 4_000
}

test "a refusal gives every obstacle" {
  var rows = a_and_b()
  rows[0].own_funding = 10_000
  expect update(
    plan_with_new_beds(),
    from_the_7th(140_000, [1, 1, 0, 1]),
    rows,
  ) fails BrokenPromises {
    obstacles: [:person("A", :already_covered), :night(Date { day: 9, .. }, 1, 0)],
  }
}

test "a guest can't leave early, need nothing or be left out" {
  plan = plan_with_new_beds()
  a = visitor("A")
  expect update(plan, plan.workshop, [a, visitor("B", departs: 10)]) fails BrokenPromises {
    obstacles: [:person("B", :bed_outside_stay)],
  }

  expect update(plan, plan.workshop, [a, visitor("B", minimum: 0)]) fails BrokenPromises {
    obstacles: [:person("B", :needs_nothing)],
  }

  expect update(plan, plan.workshop, [a]) fails BrokenPromises {
    obstacles: [:person("B", :missing)],
  }
}

test "whoever declined stays declined, and whoever lost their funding may get an offer" {
  funded = Applicant { ..visitor("S"), own_funding: 86_000 }
  first = decline(allocate(workshop_with(100_000), [visitor("A"), funded]).plan, ["A"]).plan
  unfunded = Applicant { ..funded, own_funding: 30_000 }
  plan = update(first, first.workshop, [visitor("ａ", priority: 99), unfunded]).plan
  expect statuses(plan) == [Status.declined, offered(56_000)] and plan.cash_left == 44_000
  expect plan.entries[0].applicant == visitor("A", priority: 99)
  expect report.describe(plan).contains("Declined: A\n")

  without_a = update(first, first.workshop, [unfunded]).plan
  expect report.describe(without_a) == report.describe(plan)
  expect without_a.entries[0] == first.entries[0]
}

test "someone who finds their own funding leaves the waiting list" {
  rows = [visitor("A"), visitor("B", minimum: 0), visitor("L", minimum: 0)]
  expect statuses(update(first_plan(), workshop_with(500_000), rows).plan)
    == [offered(86_000), Status.self_funded, Status.self_funded]
}

test "a mistake is reported by its row in the file, and not in the plan" {
  row = each(
    visitor("ｂ"),
    visitor(" "),
    visitor("A", minimum: 86_001),
    visitor("A", hotel: Int.max_value()),
  )
  rows = [visitor("B"), row]
  expect update(first_plan(), workshop_with(0), rows) fails Mistake { position: 2, .. }
}

test "huge saved figures of someone who declined and is left out don't stop an update" {
  huge = Int.max_value() - 10
  workshop = workshop_with(huge)
  first = decline(allocate(workshop, [person("A", huge)]).plan, ["A"]).plan
  plan = plan_file.decode(plan_file.encode(update(first, workshop, [person("B", huge)]).plan))
  expect statuses(plan) == [Status.declined, offered(huge)]
  expect update(plan, workshop, [person("B", huge)]).plan.entries == plan.entries
}

test "saved figures are only cleared when they're too large to add up with the applications" {
  // With B's ¥100, and a priority of 1 each, the first of these just fits.
  (travel, is_kept) = each((Int.max_value() - 102, true), (Int.max_value() - 101, false))
  first = decline(allocate(workshop_with(0), [person("A", travel)]).plan, ["A"]).plan
  plan = update(first, first.workshop, [person("B", 100)]).plan
  expect plan.entries[0].applicant
    == if is_kept { person("A", travel) } else { person("A", 0, priority: 0) }
}
