import ./samples { march, person, stay, workshop_with }

// Aiko holds all that she needs: ¥100, and the nights of the 1st and the 2nd.
fn sample_plan() -> Plan {
  var plan = Plan(workshop_with(100, [1, 1]), [person("Aiko", 100, hotel: 10)])
  plan.make_offer(0, Offer { cash: 100, bed: stay(1, 3) })
  plan
}

fn obstacles_to(plan: Plan, workshop: Workshop, applicants: [Applicant]) -> List<Obstacle> {
  find_all(plan, workshop, matching.people(plan, applicants))
}

fn expect_conflicts(now: Applicant, expected: [Conflict]) {
  plan = sample_plan()
  expect obstacles_to(plan, plan.workshop, [now])
    == expected.map(conflict => Obstacle.person("Aiko", conflict))
}

test "a holder may need less than they hold, so long as they need something" {
  expect_conflicts(person("Aiko", 100, hotel: 10, minimum: 1), [])
  expect_conflicts(person("Aiko", 100, hotel: 10, minimum: 0), [:needs_nothing])
}

test "not a yen of their cash may pay for what's covered" {
  expect_conflicts(person("Aiko", 100, hotel: each(0, 10, 99)), [])
  expect_conflicts(person("Aiko", 99, hotel: 10), [:already_covered])
  expect_conflicts(person("Aiko", 100, hotel: 10, funding: 1), [:already_covered])
}

test "a bed outside the stay doesn't make the cash for the fare an obstacle too" {
  (arrives, departs) = each((1, 2), (2, 4), (3, 3), (8, 10))
  now = person("Aiko", 100, hotel: 10, arrives: arrives, departs: departs)
  expect_conflicts(now, [:bed_outside_stay])
}

test "a holder is given every reason that applies" {
  expect_conflicts(person("Aiko", 0, departs: 2), [
    :bed_outside_stay,
    :already_covered,
    :needs_nothing,
  ])
}

test "only those who have declined may be left out" {
  var plan = Plan(workshop_with(0), [person("Aiko", 1), person("Bo", 1), person("Chen", 0)])
  plan.withdraw(1)
  expect obstacles_to(plan, plan.workshop, [])
    == [Obstacle.person("Aiko", :missing), Obstacle.person("Chen", :missing)]
}

test "a missing holder still needs their bed and their cash" {
  expect obstacles_to(sample_plan(), workshop_with(99, [0]), []) == [
    Obstacle.person("Aiko", :missing),
    Obstacle.night(march(1), 1, 0),
    Obstacle.night(march(2), 1, 0),
    Obstacle.budget(100),
  ]
}

test "the least budget includes the raises, beside the beds that are held" {
  dearer = [person("Aiko", 130, hotel: 10, departs: 4)]
  beds: List<Count> = [1, 1, 1]
  expect obstacles_to(sample_plan(), workshop_with(139, beds), dearer) == [Obstacle.budget(140)]
  expect obstacles_to(sample_plan(), workshop_with(140, beds), dearer).is_empty()
}

test "the least budget is given even if no budget could be that large" {
  huge = 5_000_000_000_000_000_000
  var plan = Plan(workshop_with(huge + 1), [person("Aiko", huge), person("Bo", 1)])
  plan.make_offer(0, Offer { cash: huge })
  plan.make_offer(1, Offer { cash: 1 })
  expect obstacles_to(plan, plan.workshop, [person("Bo", huge)])[1].text()
    == "the offers need a budget of at least ¥10,000,000,000,000,000,000"
}

test "a name can't add a line to an obstacle's text" {
  expect Obstacle.person("Ann\nLee\u{200e}", :needs_nothing).text()
    == `"Ann Lee" has an offer, but their minimum is now 0`
}
