import time { Date }
import ./plan { Status }
import ./report
import ./samples {
  from_the_7th, march, offered, on_hold, person, statuses, stay, visitor, workshop_with,
}
import ./workshop { Stay, Yen }

test "nobody is offered half an airfare" {
  outcome = allocate(workshop_with(100), [person("Aiko", 101, priority: 9), person("Bo", 40)])
  expect statuses(outcome.plan) == [Status.waiting, offered(40)]
  expect outcome.plan.cash_left == 60
}

test "a bed brings someone whom cash alone couldn't" {
  outcome = allocate(workshop_with(110, [0, 1, 1]), [person("Aiko", 100, hotel: 10, departs: 4)])
  expect statuses(outcome.plan) == [offered(110, stay(2, 4))]
}

test "a night with one bed doesn't keep people out of the beds on the other nights" {
  applicants = List.filled_by(10, n => person("{n}", 50_000, hotel: 9_000, departs: 5))
  steps = each(0, default_steps)
  plan = allocate(workshop_with(590_000, [each(0, 1), 10, 10, 10]), applicants, steps).plan
  expect waiting_list(plan).is_empty()
}

test "a reserved place goes to a student, ahead of a higher priority" {
  applicants = [person("Aiko", 100, priority: 9), person("Bo", 100, is_student: true)]
  expect statuses(allocate(workshop_with(100), applicants).plan) == [offered(100), Status.waiting]
  expect statuses(allocate(workshop_with(100, student_places: 1), applicants).plan)
    == [Status.waiting, offered(100)]
}

test "reserved places are filled when that takes the right beds for the right students" {
  // Five far students and five near ones in beds, and five near ones in hotels, use every yen.
  far = List.filled_by(15, n => person("far {n}", 150_000, hotel: 20_000, is_student: true))
  near = List.filled_by(10, n => person("near {n}", 50_000, hotel: 15_000, is_student: true))
  others = List.filled_by(10, n => person("other {n}", 20_000, hotel: 20_000, priority: 9))
  workshop = workshop_with(1_400_000, [10, 10], student_places: 15)
  expect allocate(workshop, far + near + others).plan.student_offer_count() == 15
}

test "beds that save next to nothing don't cost a reserved place that cash alone could fill" {
  guest = person("", 0, hotel: 5, minimum: 3, priority: 9, is_student: true, departs: 5)
  guests = ["Aiko", "Bo"].map(name => Applicant { ..guest, name })
  locals = ["Chen", "Dev", "Eve"].map(name => person(name, 1, is_student: true))
  workshop = workshop_with(3, [1, 1, 1, 1], student_places: 3)
  expect statuses(allocate(workshop, guests + locals, max_steps: 0).plan)
    == [offered(0, stay(1, 5)), Status.waiting, offered(1), offered(1), offered(1)]
}

test "a tie goes to the lowest sum of row numbers, counting rows that aren't waiting" {
  // Rows 2 and 3 tie with rows 1 and 5 on all else. Row 4 needs nothing.
  applicants = [40, 45, 55, 0, 60].map(cost => person("{cost}", cost, priority: cost))
  expect statuses(allocate(workshop_with(100), applicants).plan)
    == [Status.waiting, offered(45), offered(55), Status.self_funded, Status.waiting]
}

test "the waiting list is in order of priority, and leaves out those who need nothing" {
  outcome = allocate(workshop_with(0), [
    person("Aiko", 10, priority: 2),
    person("Bo", 10, priority: 5),
    person("Chen", 10, funding: 10),
    person("Dev", 10, priority: 2),
  ])
  expect waiting_list(outcome.plan).map(applicant => applicant.name) == ["Bo", "Aiko", "Dev"]
}

test "leftovers top up the offers, but only after everyone who can be brought has been" {
  applicants = [
    person("Aiko", 100, minimum: 40, priority: 9),
    person("Bo", 80, funding: 10, minimum: 50),
  ]
  expect statuses(allocate(workshop_with(89), applicants).plan) == [offered(89), Status.waiting]
  expect statuses(allocate(workshop_with(90), applicants).plan) == [offered(40), offered(50)]
  expect statuses(allocate(workshop_with(130), applicants).plan) == [offered(70), offered(60)]
  expect statuses(allocate(workshop_with(999), applicants).plan) == [offered(100), offered(70)]
}

test "a declined offer goes to the waiting list before it tops anyone up" {
  first = allocate(workshop_with(100), [
    person("Aiko", 60, priority: 9),
    person("Bo", 100, minimum: 40, priority: 9),
    person("Chen", 50),
  ])
  expect statuses(first.plan) == [offered(60), offered(40), Status.waiting]
  expect statuses(decline(first.plan, [" AIKO"]).plan)
    == [Status.declined, offered(50), offered(50)]
}

test "a top-up isn't taken back, even to bring one more person" {
  first = allocate(workshop_with(100), [
    person("Aiko", 30, priority: 9),
    person("Bo", 100, minimum: 40, priority: 9),
    person("Chen", 50),
  ])
  expect statuses(first.plan) == [offered(30), offered(70), Status.waiting]
  expect statuses(decline(first.plan, ["Aiko"]).plan)
    == [Status.declined, offered(100), Status.waiting]
}

test "two declines together can bring someone whom they wouldn't one at a time" {
  first = allocate(workshop_with(100), [
    person("Aiko", 30, priority: 9),
    person("Bo", 30, priority: 9),
    person("Chen", 100, minimum: 40, priority: 9),
    person("Dev", 60),
  ])
  expect statuses(decline(first.plan, ["Aiko", "Bo"]).plan)[2..] == [offered(40), offered(60)]
  expect statuses(decline(decline(first.plan, ["Aiko"]).plan, ["Bo"]).plan)[2..]
    == [offered(100), Status.waiting]
}

test "a freed bed is added to a cash offer, but for no night that the cash pays for" {
  (bo_cash, bed) = each((100, some(stay(1, 3))), (101, some(stay(1, 2))), (111, none))
  first = allocate(workshop_with(bo_cash, [1, 1]), [
    person("Aiko", 0, hotel: 90),
    person("Bo", 100, hotel: 10, minimum: bo_cash),
  ])
  expect statuses(first.plan) == [offered(0, stay(1, 3)), offered(bo_cash)]
  expect statuses(decline(first.plan, ["Aiko"]).plan)[1] == offered(bo_cash, bed)
}

test "one person has the only bed on the first night, and nine more come for the rest" {
  applicants = List.filled_by(10, n => visitor("{n}"))
  outcome = allocate(from_the_7th(590_000, [1, 10, 10, 10]), applicants)
  expect statuses(outcome.plan)
    == [offered(50_000, stay(7, 11))] + List.filled(9, offered(59_000, stay(8, 11)))
  expect outcome.plan.cash_left == 9_000 and outcome.effort.is_best
}

test "for the same cash, one bed is shortened and not two" {
  (budget, second) = each((118_000, offered(68_000, stay(8, 10))), (117_999, Status.waiting))
  expect statuses(allocate(from_the_7th(budget, [1, 2, 2, 1]), [visitor("A"), visitor("B")]).plan)
    == [offered(50_000, stay(7, 11)), second]
}

// A and B both want the only bed on the 8th.
fn overlapping(budget: Yen, minimum_of_b: Yen?) -> Outcome {
  allocate(from_the_7th(budget, [1, 1, 1, 1]), [
    visitor("A", hotel: 12_000, departs: 9),
    visitor("B", minimum: minimum_of_b, arrives: 8),
  ])
}

test "a bed doesn't grow into a night that its guest's cash pays for" {
  first = overlapping(109_000, none)
  expect statuses(first.plan) == [offered(50_000, stay(7, 9)), offered(59_000, stay(9, 11))]
  second = decline(first.plan, ["A"])
  expect statuses(second.plan) == [Status.declined, offered(59_000, stay(9, 11))]
  expect second.plan.cash_left == 50_000
}

test "a bed grows into a freed night before its guest's cash is topped up" {
  first = overlapping(92_000, 60_000)
  expect statuses(first.plan) == [offered(50_000, stay(7, 9)), offered(42_000, stay(9, 11))]
  second = decline(first.plan, ["A"])
  expect statuses(second.plan) == [Status.declined, offered(50_000, stay(8, 11))]
  expect second.plan.cash_left == 42_000
  expect report.describe_changes(first.plan, second.plan)
    .contains("¥50,000  2027-03-08 to 2027-03-11")
}

test "nights that a decline frees bring someone who stays for longer" {
  first = allocate(from_the_7th(100_000, [1, 1, 1, 1]), [
    visitor("A", departs: 9),
    visitor("B", arrives: 9),
    visitor("C", travel: 30_000, priority: 10),
  ])
  held = offered(50_000, stay(9, 11))
  expect statuses(first.plan) == [offered(50_000, stay(7, 9)), held, Status.waiting]
  second = decline(first.plan, ["A"])
  expect statuses(second.plan) == [Status.declined, held, offered(48_000, stay(7, 9))]
  expect second.plan.cash_left == 2_000
}

// Three who could use far more than their minimum, and one who needs two of their offers.
fn three_and_one() -> List<Applicant> {
  ["A", "B", "C"].map(name => visitor(name, travel: 100_000, minimum: 50_000))
    + [visitor("D", priority: 40)]
}

test "with top-ups on hold, declines one at a time add up to a new offer" {
  least = offered(50_000)
  first = allocate(on_hold(workshop_with(150_000)), three_and_one())
  expect statuses(first.plan) == [least, least, least, Status.waiting]
  second = decline(first.plan, ["A"])
  expect statuses(second.plan) == [Status.declined, least, least, Status.waiting]
  expect second.plan.cash_left == 50_000
  third = decline(second.plan, ["B"])
  expect statuses(third.plan)[2..] == [least, offered(86_000)] and third.plan.cash_left == 14_000

  lifted = update(third.plan, workshop_with(150_000), three_and_one())
  expect statuses(lifted.plan)[2..] == [offered(64_000), offered(86_000)]
    and lifted.plan.cash_left == 0
  expect not report.describe(lifted.plan).contains("on hold")
  again = update(lifted.plan, workshop_with(150_000), three_and_one())
  expect report.describe_changes(lifted.plan, again.plan) == "New or larger offers: none\n"
}

test "without the hold, the same declines only top up an offer" {
  first = allocate(workshop_with(150_000), three_and_one())
  expect statuses(decline(decline(first.plan, ["A"]).plan, ["B"]).plan)[2..]
    == [offered(136_000), Status.waiting]
}

test "with top-ups on hold, a bed doesn't grow until the hold is lifted" {
  workshop = from_the_7th(92_000, [1, 1, 1, 1])
  applicants = [visitor("A", hotel: 12_000, departs: 9), visitor("B", minimum: 60_000, arrives: 8)]
  held = offered(42_000, stay(9, 11))
  first = allocate(on_hold(workshop), applicants)
  expect statuses(first.plan) == [offered(50_000, stay(7, 9)), held]
  second = decline(first.plan, ["A"])
  expect statuses(second.plan) == [Status.declined, held] and second.plan.cash_left == 50_000

  lifted = update(second.plan, workshop, applicants)
  expect statuses(lifted.plan) == [Status.declined, offered(50_000, stay(8, 11))]
  expect lifted.plan.cash_left == 42_000
  held_again = update(lifted.plan, on_hold(workshop), applicants).plan
  expect held_again.workshop.hold_top_ups and held_again.entries == lifted.plan.entries
}

test "a reserved place passes to another student only if a student gave it up" {
  first = allocate(workshop_with(100, student_places: 1), [
    person("Aiko", 50, priority: 9),
    person("Bo", 50, priority: 8),
    person("Chen", 50, priority: 2, is_student: true),
    person("Dev", 50, priority: 1, is_student: true),
  ])
  expect waiting_list(decline(first.plan, ["Chen"]).plan).map(each => each.name) == ["Bo"]
  expect waiting_list(decline(first.plan, ["Aiko"]).plan).map(each => each.name) == ["Dev"]
}

test "someone may leave the waiting list, or decline twice, but has to have applied" {
  first = allocate(workshop_with(50), [person("Aiko", 50), person("Bo", 60)])
  expect statuses(decline(first.plan, ["Bo", "Bo"]).plan) == [offered(50), Status.declined]
  expect decline(first.plan, ["Aiko", "Zed"]) fails UnknownName { name: "Zed" }
}

test "the largest figures and the longest stay don't overflow" {
  most = Int.max_value()
  forever_stay = Stay {
    arrives: Date { year: 0, month: 1, day: 1 },
    departs: Date { year: 9999, month: 12, day: 31 },
  }

  applicants = [
    person("Aiko", most / 4, minimum: 1, priority: most / 4, is_student: true),
    Applicant { ..person("Bo", most / 4, hotel: 1 << 30, minimum: 1), stay: forever_stay },
  ]
  workshop = Workshop {
    budget: each(most / 4, most),
    beds: Map.of_pairs([(march(1), most), (forever_stay.departs, most)]),
    student_places: most,
  }

  first = allocate(workshop, applicants, most)
  expect first.plan.entries.map(entry => entry.bed()) == [none, some(stay(1, 2))]
  expect statuses(decline(first.plan, ["Bo"]).plan) == [offered(most / 4), Status.declined]
}

type Scale = nothing | tiny | modest | huge

fn figure(scale: Scale) -> Yen {
  match scale {
    :nothing => 0
    :tiny => 1
    :modest => 70_000
    :huge => Int.max_value() / 64
  }
}

data Figures {
  travel: Scale,
  hotel: Scale,
  funding: Scale,
  minimum: Scale,
  priority: Scale,
  is_student: Bool,
}

// Twelve of the largest come just short of figures that are too large to add up.
type Applications = List<Figures> where it.size <= 12

fn with_figures(name: Str, figures: Figures) -> Applicant {
  var applicant = person(
    name,
    figure(figures.travel),
    hotel: figure(figures.hotel),
    funding: figure(figures.funding),
    priority: figure(figures.priority),
    is_student: figures.is_student,
    departs: 4,
  )
  if figure(figures.minimum) <= applicant.gap() {
    applicant.stated_minimum = figure(figures.minimum)
  }

  applicant
}

test "no mix of huge and tiny figures stops the search or the top-ups" (
  applications: Applications,
  budget: Scale,
  multiple: u8,
  beds: [Scale; 3],
  places: Scale,
  unit: Scale,
) {
  applicants = List.filled_by(applications.size, at => with_figures("{at}", applications[at]))
  var workshop = workshop_with(figure(budget) * (multiple % 65), beds.map(figure), figure(places))
  workshop.cash_unit = each(1, 1 + figure(unit))
  var plan = allocate(workshop, applicants, 2_000).plan
  for applicant in applicants { plan = decline(plan, [applicant.name], 2_000).plan }
  expect plan.cash_left == workshop.budget
}

test "beds that are listed for the whole year bring the same people as those for the week" {
  applicants = List
    .filled_by(40, at => at + 1)
    .map(n => visitor("P{n}", n * 5_000, priority: 50 + n, arrives: 7 + n % 3, departs: 11 + n % 4))

  var workshop = from_the_7th(500_000, List.filled(7, Count(5)))
  week = allocate(workshop, applicants).plan
  offers = week.entries.filter(entry => entry.status is :offered(_))
  expect offers.size == 11 and offers.sum(entry => entry.applicant.priority) == 618

  new_year = Date { year: 2027, month: 1, day: 1 }
  for night in new_year.through(Date { year: 2027, month: 12, day: 31 }) {
    workshop.beds[night] = 5
  }

  year = allocate(workshop, applicants).plan
  expect year.entries == week.entries and year.workshop == workshop
}
