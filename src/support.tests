import ./offer { Offer }
import ./plan { Status }
import ./samples { person, stay, workshop_with }
import ./workshop { Stay, Yen }

fn statuses(outcome: Outcome) -> List<Status> { outcome.plan.entries.map(entry => entry.status) }

fn offered(cash: Yen, bed: Stay? = none) -> Status { :offered(Offer { cash, bed }) }

test "nobody is offered half an airfare" {
  outcome = allocate(workshop_with(100), [person("Aiko", 101, priority: 9), person("Bo", 40)])
  expect statuses(outcome) == [Status.waiting, offered(40)]
  expect outcome.plan.cash_left == 60
}

test "a bed brings someone whom cash alone couldn't" {
  outcome = allocate(workshop_with(110, [0, 1, 1]), [person("Aiko", 100, hotel: 10, departs: 4)])
  expect statuses(outcome) == [offered(110, stay(2, 4))]
}

test "a reserved place goes to a student, ahead of a higher priority" {
  applicants = [person("Aiko", 100, priority: 9), person("Bo", 100, is_student: true)]
  expect statuses(allocate(workshop_with(100), applicants)) == [offered(100), Status.waiting]
  expect statuses(allocate(workshop_with(100, student_places: 1), applicants))
    == [Status.waiting, offered(100)]
}

test "the waiting list is in order of priority, and leaves out those who need nothing" {
  outcome = allocate(workshop_with(0), [
    person("Aiko", 10, priority: 2),
    person("Bo", 10, priority: 5),
    person("Chen", 10, funding: 10),
    person("Dev", 10, priority: 2),
  ])
  expect waiting_list(outcome.plan).map(applicant => applicant.name) == ["Bo", "Aiko", "Dev"]
}

test "leftovers top up the offers, but only after everyone who can be brought has been" {
  applicants = [
    person("Aiko", 100, minimum: 40, priority: 9),
    person("Bo", 80, funding: 10, minimum: 50),
  ]
  expect statuses(allocate(workshop_with(89), applicants)) == [offered(89), Status.waiting]
  expect statuses(allocate(workshop_with(90), applicants)) == [offered(40), offered(50)]
  expect statuses(allocate(workshop_with(130), applicants)) == [offered(70), offered(60)]
  expect statuses(allocate(workshop_with(999), applicants)) == [offered(100), offered(70)]
}
