import ./samples { person }

test "every applicant needs a name of their own" {
  check_applicants([])
  check_applicants([person("Aiko", 1), person("愛子", 1)])
  expect check_applicants([person(" ", 1)]) fails Mistake { problem: :blank_name, .. }
  expect check_applicants([person("Aiko", 1), person("aiko ", 1)]) fails Mistake {
    position: 2,
    problem: :repeated_name,
    ..,
  }
}

test "a name that can't be seen is blank" {
  expect check_applicants([person("\u{200b}", 1)]) fails Mistake { problem: :blank_name, .. }
}

test "a space or an accent makes another person" {
  names = ["Li Na", "Lina", "Rene", "René", "佐藤 愛子", "佐藤愛子"]
  check_applicants(names.map(name => person(name, 1)))
}

test "an accent counts even where capitals drop it" {
  names = ["Ali Çelik", "Ali Celik", "Νίκος Παπάς", "Νίκος ΠΑΠΑΣ"]
  check_applicants(names.map(name => person(name, 1)))
}

test "a minimum may be the whole gap, and no more" {
  check_applicants([person("Aiko", 100, hotel: 10, funding: 30, minimum: 90)])
  expect check_applicants([
    person("Aiko", 100, hotel: 10, funding: 30, minimum: 91),
  ]) fails Mistake { problem: :minimum_too_high, .. }
}

test "figures that can't be added up are refused" {
  half = Int.max_value() / 2 + 1
  check_applicants([person("Aiko", half)])
  expect check_applicants([person("Aiko", half), person("Bo", half)]) fails Mistake {
    position: 2,
    problem: :too_large,
    ..,
  }

  expect check_applicants([
    person("Aiko", 1, priority: half),
    person("Bo", 1, priority: half),
  ]) fails Mistake { position: 2, problem: :too_large, .. }
  expect check_applicants([person("Aiko", 0, hotel: half)]) fails Mistake {
    problem: :too_large,
    ..,
  }
}
