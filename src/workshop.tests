import ./samples { march, person, stay }

test "a stay has the night of its arrival, and not that of its departure" {
  expect [1, 2, 3, 4].filter(day => stay(2, 4).has(march(day))) == [2, 3]
  expect stay(2, 4).night_count() == 2
  expect stay(2, 2).night_count() == 0
}

test "the minimum is the whole gap unless another is stated" {
  expect person("Aiko", 50_000, hotel: 8_000, funding: 20_000).costs() == 66_000
  expect person("Aiko", 50_000, hotel: 8_000, funding: 20_000).minimum() == 46_000
  expect person("Aiko", 50_000, minimum: 30_000).minimum() == 30_000
  expect person("Aiko", 50_000, funding: 90_000).minimum() == 0
}
