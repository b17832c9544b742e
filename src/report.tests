import ./samples { person, workshop_with }
import ./workshop { Workshop }

test "a report shows the offers, who's waiting, and what's used" {
  first = support.allocate(workshop_with(1_500, [1, 1], student_places: 2), [
    person("愛子", 2_000, hotel: 100, minimum: 1_600, priority: 7, is_student: true),
    person("Bo", 5_000, hotel: 100),
    person("Chen", 10, funding: 10),
    person("Dev", 700),
  ])
  expect describe(support.decline(first.plan, ["Dev"]).plan) == """
    Offers
    Name  Student  Priority  Minimum    Cash  Bed                       Own pocket
    愛子  yes             7   ¥1,600  ¥1,500  2027-03-01 to 2027-03-03        ¥500

    Waiting list
    Name  Student  Priority  Minimum  With a bed
    Bo    no              1   ¥5,200      ¥5,000

    Can come without support: Chen
    Declined: Dev

    Guesthouse
    Night       Guests  Beds
    2027-03-01       1     1
    2027-03-02       1     1

    Cash: ¥1,500 offered of ¥1,500, with ¥0 left
    Students: 1 offer, with 2 places reserved

    """
}

test "the changes leave out offers that are the same" {
  first = support.allocate(workshop_with(20), [
    person("Aiko", 10),
    person("Bo", 10),
    person("Chen", 10),
  ]).plan
  changes = describe_changes(first, support.decline(first, ["Aiko"]).plan)
  expect ["Aiko", "Bo", "Chen"].filter(name => changes.contains(name)) == ["Chen"]
  expect describe_changes(first, first) == "New or larger offers: none\n"
}

test "the changes include an offer that only gained a bed, and one that only gained cash" {
  first = support.allocate(workshop_with(120, [1, 1]), [
    person("Aiko", 10, hotel: 90),
    person("Bo", 100, hotel: 10, minimum: 100),
    person("Chen", 50, minimum: 10),
  ]).plan
  expect describe_changes(first, support.decline(first, ["Aiko"]).plan) == """
    New or larger offers
    Name  Student  Priority  Minimum  Cash  Bed                       Own pocket
    Bo    no              1     ¥100  ¥100  2027-03-01 to 2027-03-03          ¥0
    Chen  no              1      ¥10   ¥20  -                                ¥30

    """
}

test "an update's changes have raises and newcomers, and not those whose figures alone changed" {
  first = support.allocate(workshop_with(20), [person("Aiko", 10), person("Bo", 10)]).plan
  second = support.update(first, workshop_with(35), [
    person("Chen", 10),
    person("Bo", 15),
    person("Aiko", 10, minimum: 5, priority: 9, is_student: true),
    person("Dev", 99),
  ]).plan
  expect describe_changes(first, second) == """
    New or larger offers
    Name  Student  Priority  Minimum  Cash  Bed  Own pocket
    Bo    no              1      ¥15   ¥15  -            ¥0
    Chen  no              1      ¥10   ¥10  -            ¥0

    """
}

test "a report tells what's used from what there is" {
  report = describe(support.allocate(workshop_with(50, [3]), [person("Aiko", 10, hotel: 5)]).plan)
  expect report.contains("2027-03-01       1     3\n")
  expect report.contains("Cash: ¥15 offered of ¥50, with ¥35 left\n")
}

test "a report says that top-ups are on hold, right after the cash" {
  workshop = Workshop { budget: 50, hold_top_ups: true }
  report = describe(support.allocate(workshop, [person("Aiko", 40, minimum: 10)]).plan)
  expect report.contains("with ¥40 left\nTop-ups are on hold.\nStudents:")
}

test "the waiting list counts the longest open run, even if only a part of it is free" {
  plan = support.allocate(workshop_with(0, [1, 0, 1, 2]), [
    person("Aiko", 0, hotel: 10, arrives: 3, departs: 5),
    person("Bo", 100, hotel: 10, departs: 5),
  ]).plan
  expect waiting_list(plan).ends_with("¥140        ¥120\n")
}

test "a name can't send control characters to the terminal" {
  escape = "{Char(u8(27))}"
  plan = support.allocate(workshop_with(10), [person("A{escape}[2J", each(0, 10, 20))]).plan
  expect not describe(plan).contains(escape)
}
