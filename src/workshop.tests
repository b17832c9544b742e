import ./samples { march, person, stay, workshop_with }

test "a stay has the night of its arrival, and not that of its departure" {
  expect [1, 2, 3, 4].filter(day => stay(2, 4).has(march(day))) == [2, 3]
  expect stay(2, 4).night_count() == 2
  expect stay(2, 2).night_count() == 0
}

test "the minimum is the whole gap unless another is stated" {
  expect person("Aiko", 50_000, hotel: 8_000, funding: 20_000).costs() == 66_000
  expect person("Aiko", 50_000, hotel: 8_000, funding: 20_000).minimum() == 46_000
  expect person("Aiko", 50_000, minimum: 30_000).minimum() == 30_000
  expect person("Aiko", 50_000, funding: 90_000).minimum() == 0
}

test "a bed is for the longest run of open nights in the stay" {
  guest = person("Aiko", 0, hotel: 8_000, arrives: 2, departs: 7)
  expect workshop_with(0, [1, 1, 1, 1, 1, 1, 1]).bed_for(guest) == stay(2, 7)
  expect workshop_with(0, [0, 0, 1, 1]).bed_for(guest) == stay(3, 5)
  expect workshop_with(0, [1, 1, 0, 1, 1, 1]).bed_for(guest) == stay(4, 7)
  expect workshop_with(0, [1, 1, 1, 0, 1, 1]).bed_for(guest) == stay(2, 4)
  expect workshop_with(0, [1]).bed_for(guest) is none
}

test "the nights may be listed in any order" {
  workshop = Workshop { budget: 0, beds: Map.of_pairs([(march(2), 1), (march(1), 1)]) }
  expect workshop.bed_for(person("Aiko", 0, hotel: 8_000)) == stay(1, 3)
}

test "no bed goes to a day tripper, or to someone who lodges for nothing" {
  expect workshop_with(0, [1, 1]).bed_for(person("Aiko", 500, hotel: 8_000, departs: 1)) is none
  expect workshop_with(0, [1, 1]).bed_for(person("Aiko", 500)) is none
}
