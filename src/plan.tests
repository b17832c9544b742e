import ./samples { march, person, stay, workshop_with }

fn sample_plan() -> Plan {
  Plan(workshop_with(150, [1, 1, 1]), [
    person("Aiko", 100, hotel: 10, minimum: 50),
    person("Bo", 100, hotel: 10, minimum: 50, arrives: 2, departs: 4),
    person("Chen", 100, minimum: 0),
  ])
}

test "the budget can be spent to the last yen, and no further" {
  var plan = sample_plan()
  plan.make_offer(0, Offer { cash: 90 })
  expect plan.make_offer(1, Offer { cash: 61 }) fails :over_budget
  plan.make_offer(1, Offer { cash: 60 })
  expect plan.cash_left == 0
}

test "a bed has one guest a night, and can change hands on the day of a departure" {
  var plan = sample_plan()
  plan.make_offer(0, Offer { cash: 30, bed: stay(1, 3) })
  expect plan.make_offer(1, Offer { cash: 30, bed: stay(2, 4) }) fails :no_bed
  plan.make_offer(1, Offer { cash: 40, bed: stay(3, 4) })
  expect [1, 2, 3, 4].map(day => plan.guests_on(march(day))) == [1, 1, 1, 0]
}

test "an offer that's too small or too large is refused" {
  var plan = sample_plan()
  expect plan.make_offer(0, Offer { cash: each(49, 121) }) fails :unsuitable
}

test "a bed of no nights is refused" {
  var plan = sample_plan()
  day = each(1, 2, 3)
  expect plan.make_offer(0, Offer { cash: 50, bed: stay(day, day) }) fails :unsuitable
}

test "an offer can grow, but can't lose cash or nights" {
  var plan = sample_plan()
  plan.make_offer(0, Offer { cash: 50 })
  expect plan.make_offer(0, Offer { cash: 49, bed: stay(1, 3) }) fails :smaller
  plan.make_offer(0, Offer { cash: 50, bed: stay(1, 3) })
  expect plan.make_offer(0, Offer { cash: 100 }) fails :smaller
  expect plan.make_offer(0, Offer { cash: 100, bed: stay(1, 2) }) fails :smaller
  plan.make_offer(0, Offer { cash: 100, bed: stay(1, 3) })
  expect plan.cash_left == 50
}

test "a bed can grow into free nights, but can't move" {
  var plan = sample_plan()
  plan.make_offer(0, Offer { cash: 40, bed: stay(2, 3) })
  plan.make_offer(1, Offer { cash: 40, bed: stay(3, 4) })
  expect plan.make_offer(0, Offer { cash: 40, bed: stay(1, 2) }) fails :smaller
  expect plan.make_offer(1, Offer { cash: 40, bed: stay(2, 4) }) fails :no_bed
  plan.make_offer(0, Offer { cash: 40, bed: stay(1, 3) })
}

test "withdrawing frees the cash and the bed" {
  var plan = sample_plan()
  plan.make_offer(0, Offer { cash: 100, bed: stay(1, 3) })
  plan.withdraw(0)
  plan.make_offer(1, Offer { cash: 100, bed: stay(2, 4) })
  expect plan.cash_left == 50
}

test "no offer goes to someone who declined, or who needs none" {
  var plan = sample_plan()
  plan.withdraw(0)
  expect plan.make_offer(each(0, 2), Offer { cash: 50 }) fails :not_asking
}
