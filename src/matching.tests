import ./samples { person, workshop_with }

test "rows are matched by names as they're read, however they're sorted" {
  plan = Plan(workshop_with(0), ["Ann Lee", "Bo", "Chen"].map(name => person(name, 1)))
  rows = ["Zed", "Chen", "ａｎｎ\u{3000}lee", "Dev"].map(name => person(name, 2))
  expect people(plan, rows).map(found => found.application) == [some(rows[2]), none, some(rows[1])]
  expect newcomers(plan, rows) == [rows[0], rows[3]]
}
