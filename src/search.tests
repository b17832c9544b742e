import ./samples { bed, candidate, in_rows, nights }

// The greedy start takes the first of these, and then can't afford either of the others.
fn greedy_trap() -> List<Candidate> { [candidate(7, 60), candidate(5, 50), candidate(5, 50)] }

fn only_cash(cash: Int) -> Resources { Resources { cash, beds: [], student_places: 0 } }

test "the search finds what the greedy start misses" {
  (choices, effort) = search(greedy_trap(), only_cash(100), 100)
  expect choices == [Choice.wait, Choice.cash, Choice.cash]
  expect effort.is_best and effort.steps < 100
}

test "a search that's cut short keeps its start, and doesn't call it the best" {
  steps = each(0..4)
  (choices, effort) = search(greedy_trap(), only_cash(100), steps)
  expect choices == [Choice.cash, Choice.wait, Choice.wait]
  expect effort == Effort { steps, is_best: false }
}

test "two short stays share the bed that one long stay would fill" {
  candidates = [
    candidate(9, 100, nights(0, 4, hotel: 25)),
    candidate(5, 50, nights(0, 2, hotel: 25)),
    candidate(5, 50, nights(2, 4, hotel: 25)),
  ]
  (choices, _) =
    search(candidates, Resources { cash: 0, beds: [1, 1, 1, 1], student_places: 0 }, 100)
  expect choices == [Choice.wait, bed(0, 2), bed(2, 4)]
}

test "a tie goes to the earlier candidates" {
  (choices, _) = search(in_rows(List.filled(10, candidate(5, 50))), only_cash(120), 10_000)
  expect choices == List.filled(2, Choice.cash) + List.filled(8, Choice.wait)
}

test "a tie for a bed goes to the earlier candidate" {
  twin = candidate(5, 60, nights(0, 1, hotel: 20))

  // The greedy start takes one of these, so it's the search that has to choose between the twins.
  others = List.filled(each(1..16), candidate(9, 61))
  resources = Resources { cash: 100, beds: [1], student_places: 0 }
  (choices, _) = search(in_rows(others + [twin, twin]), resources, 100_000)
  expect choices == List.filled(others.size, Choice.wait) + [bed(0, 1), Choice.cash]
}

test "with no candidates there's nothing to improve" {
  (choices, effort) = search([], only_cash(100), 100)
  expect choices.is_empty() and effort.is_best
}
