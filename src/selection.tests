import ./samples { bed, candidate, nights, run }

fn empty_selection(student_places: Count = 0) -> Selection {
  candidates = [
    candidate(5, 60, nights(0, 2, hotel: 20)),
    candidate(1, 70, nights(1, 2, hotel: 20), is_student: true),
  ]
  Selection(candidates, Resources { cash: 90, beds: [1, 1], student_places })
}

test "a choice uses up cash and beds until it's undone" {
  var selection = empty_selection()
  selection.choose(0, bed(0, 2))
  expect selection.totals.cash_left == 70
  expect selection.can_afford(1, :cash) and not selection.can_afford(1, bed(1, 2))
  selection.choose(0, :wait)
  expect selection.can_afford(1, bed(1, 2))
  expect selection.merit() == empty_selection().merit()
}

test "a student beats a higher priority only while a place is reserved" {
  places = each(0, 1)
  var professor = empty_selection(places), student = empty_selection(places)
  professor.bring(0, run(0, 2))
  student.bring(1, run(1, 2))
  expect (student.merit() > professor.merit()) == (places == 1)
}

test "filling spends the cash that a spare bed saves" {
  var selection = empty_selection()
  selection.choose(0, each(Choice.cash, bed(0, 1), bed(1, 2)))
  selection.fill([1, 0])
  expect selection.choices == [bed(0, 2), Choice.cash]
}
