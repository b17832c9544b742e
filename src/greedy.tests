import ./samples { bed, candidate, nights }
import ./selection { Choice }

test "two modest requests beat one large one" {
  candidates = [candidate(9, 100), candidate(5, 50), candidate(5, 50)]
  start = best_start(candidates, Resources { cash: 100, beds: [], student_places: 0 })
  expect start.choices == [Choice.wait, Choice.cash, Choice.cash]
}

test "the bed goes where it saves the most, and not to the highest priority" {
  candidates = [
    candidate(9, 20, nights(0, 1, hotel: 5)),
    candidate(1, 100, nights(0, 1, hotel: 70)),
  ]
  start = best_start(candidates, Resources { cash: 50, beds: [1], student_places: 0 })
  expect start.choices == [Choice.cash, bed(0, 1)]
}

test "cheaper students are taken if that fills more reserved places" {
  candidates = [
    candidate(90, 80, is_student: true),
    candidate(1, 50, is_student: true),
    candidate(1, 50, is_student: true),
  ]
  start = best_start(candidates, Resources { cash: 100, beds: [], student_places: 2 })
  expect start.choices == [Choice.wait, Choice.cash, Choice.cash]
}

test "a place that no student can take doesn't hold money back" {
  candidates = [candidate(9, 101, is_student: true), candidate(1, 100)]
  start = best_start(candidates, Resources { cash: 100, beds: [], student_places: 2 })
  expect start.choices == [Choice.wait, Choice.cash]
}
