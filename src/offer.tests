import ./samples { person, stay }

test "cash alone has to reach the minimum, and stop at the gap" {
  aiko = person("Aiko", 100, hotel: 10, funding: 30, minimum: 60)
  expect [59, 60, 90, 91].filter(cash => Offer { cash }.suits(aiko)) == [60, 90]
}

test "a bed takes the place of cash, at the price of the hotel" {
  aiko = person("Aiko", 100, hotel: 10, funding: 30, minimum: 60)
  expect least_offer(aiko, stay(2, 3)) == Offer { cash: 50, bed: stay(2, 3) }
  expect [39, 40, 70, 71].filter(cash => Offer { cash, bed: stay(1, 3) }.suits(aiko)) == [40, 70]
}

test "a bed that's worth more than the gap comes with no cash" {
  aiko = person("Aiko", 100, hotel: 10, funding: 115)
  expect [0, 1].filter(cash => Offer { cash, bed: stay(1, 3) }.suits(aiko)) == [0]
}

test "a bed is only for nights of the stay" {
  aiko = person("Aiko", 100, hotel: 10, arrives: 2, departs: 4)
  expect not least_offer(aiko, each(stay(1, 3), stay(3, 5))).suits(aiko)
}
