const candidates: List<Candidate> = [
  Candidate {
    priority: 5,
    is_student: false,
    cash: 60,
    lodging: Lodging { first_night: 0, end_night: 2, cash: 20 },
  },
  Candidate {
    priority: 1,
    is_student: true,
    cash: 70,
    lodging: Lodging { first_night: 1, end_night: 2, cash: 50 },
  },
]

fn empty_selection(student_places: Count = 0) -> Selection {
  Selection(candidates, Resources { cash: 90, beds: [1, 1], student_places })
}

test "a choice uses up cash and beds until it's undone" {
  var selection = empty_selection()
  selection.choose(0, :bed)
  expect selection.cash_left == 70
  expect selection.can_afford(1, :cash) and not selection.can_afford(1, :bed)
  selection.choose(0, :wait)
  expect selection.can_afford(1, :bed)
  expect selection.merit() == empty_selection().merit()
}

test "a student beats a higher priority only while a place is reserved" {
  places = each(0, 1)
  var professor = empty_selection(places), student = empty_selection(places)
  professor.bring(0)
  student.bring(1)
  expect (student.merit() > professor.merit()) == (places == 1)
}

test "filling spends the cash that a spare bed saves" {
  var selection = empty_selection()
  selection.choose(0, :cash)
  selection.fill([1, 0])
  expect selection.choices == [Choice.bed, Choice.cash]
}
