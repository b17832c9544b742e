import ./samples { march, person, stay, workshop_with }

test "the longest run of open nights in the stay is found, and the earliest of two" {
  guest = person("Aiko", 0, hotel: 8_000, arrives: 2, departs: 7)
  expect longest_open_run(workshop_with(0, [1, 1, 1, 1, 1, 1, 1]), guest) == stay(2, 7)
  expect longest_open_run(workshop_with(0, [0, 0, 1, 1]), guest) == stay(3, 5)
  expect longest_open_run(workshop_with(0, [1, 1, 0, 1, 1, 1]), guest) == stay(4, 7)
  expect longest_open_run(workshop_with(0, [1, 1, 1, 0, 1, 1]), guest) == stay(2, 4)
  expect longest_open_run(workshop_with(0, [1]), guest) is none
}

test "the nights may be listed in any order" {
  workshop = Workshop { budget: 0, beds: Map.of_pairs([(march(2), 1), (march(1), 1)]) }
  expect longest_open_run(workshop, person("Aiko", 0, hotel: 8_000)) == stay(1, 3)
}

test "no bed goes to a day tripper, or to someone who lodges for nothing" {
  expect longest_open_run(workshop_with(0, [1, 1]), person("Aiko", 500, hotel: 8_000, departs: 1))
    is none
  expect longest_open_run(workshop_with(0, [1, 1]), person("Aiko", 500)) is none
}
