// These tests run the real main on a simulated machine. The fixtures come first, and then the tests
// by subject.
import json
import server/scenarios {
  CommandResult, check_all_or_nothing, check_concurrent, read_file, run_command, start_command,
  write_file,
}
import ./plan { Status }
import ./samples {
  from_the_7th, header, modest, offered, person, statuses, stay, visitor, workshop_with,
}
import ./workshop { Priority, Workshop, Yen }

const one_bed = `{"budget": 100, "beds": {"2027-03-01": 1}}`

// With `one_bed`, Aiko gets ¥50 and the bed, Bo gets ¥50, and Chen waits.
fn trio() -> List<Applicant> {
  [overnight("Aiko", 9), overnight("Bo", 8, hotel: 0), overnight("Chen", 7)]
}

fn overnight(name: Str, priority: Priority = 1, hotel: Yen = 10) -> Applicant {
  person(name, 50, hotel: hotel, priority: priority, departs: 2)
}

fn as_student(applicant: Applicant) -> Applicant { Applicant { ..applicant, is_student: true } }

fn csv_row(applicant: Applicant) -> Text {
  student: Text = if applicant.is_student { "yes" } else { "no" }
  minimum = applicant.stated_minimum.map(yen => "{yen}") else ""
  "{applicant.name},{student},{applicant.priority},"
    + "{applicant.stay.arrives},{applicant.stay.departs},"
    + "{applicant.travel_cost},{applicant.hotel_per_night},{applicant.own_funding},{minimum}"
}

fn csv_of(applicants: [Applicant]) -> Text { "{header}\n{applicants.map(csv_row).join("\n")}" }

fn write_applicants(path: Str, applicants: [Applicant]) { write_file(path, csv_of(applicants)) }

// The machine has the workshop in w.json, and the applicants in a.csv.
fn with_files(workshop: Str, applicants: [Applicant], scene: fn()) {
  rows = csv_of(applicants)
  scenarios.run(main, autostart: false, files: [("w.json", workshop), ("a.csv", rows)], scene)
}

// The same, with their first offers saved in the file "plan".
fn with_plan(workshop: Str, applicants: [Applicant], scene: fn()) {
  with_files(workshop, applicants, () => {
    expect run_command("allocate w.json a.csv --save plan").exit_code == 0
    scene()
  })
}

// Adds Dev to the trio in late.csv, and has just enough more cash for them in more.json.
fn write_late_application() {
  write_file("more.json", one_bed.replace("100", "160"))
  write_applicants("late.csv", trio() + [overnight("Dev", 99)])
}

// Updates the plan, and returns the report, which has to be the one that the preview gave.
fn update_with(workshop: Str) -> Text {
  write_file("w.json", workshop)
  preview = run_command("update plan w.json a.csv --preview")
  expect preview.exit_code == 0 and run_command("update plan w.json a.csv") == preview
  preview.stdout
}

fn saved_plan() -> Plan { plan_file.decode(read_file("plan") else "") }

fn saved_cash() -> List<Yen> { saved_plan().entries.map(entry => entry.cash()) }

fn failure(exit_code: u8, message: Str) -> CommandResult {
  CommandResult { exit_code, stderr: "travel-support: {message}\n" }
}

// Allocating and showing

test "show prints the plan that allocate saved" with scenarios {
  with_files(one_bed, trio(), () => {
    allocated = run_command("allocate w.json a.csv --save plan --steps 0").stdout
    expect allocated.contains("Cash: ¥100 offered of ¥100")
    expect allocated
      == run_command("show plan").stdout
        + "The search stopped after 0 steps, so a better choice may exist.\n"
  })
}

test "allocate never replaces a file" with scenarios {
  with_plan(one_bed, trio(), () => {
    name = each("plan", "a.csv")
    before = read_file(name)
    write_file("w.json", `{"budget": 0}`)
    result = run_command("allocate w.json a.csv --save {name}")
    expect result.exit_code == 2 and result.stdout == ""
    expect read_file(name) == before
  })
}

test "someone who leaves on the day they arrive gets cash and no bed" with scenarios {
  workshop = `{"budget": 50000, "beds": {"2027-03-07": 1}}`
  with_plan(workshop, [Applicant { ..modest("A"), stay: stay(7, 7) }], () => {
    expect saved_plan().entries[0].status == offered(50_000)
  })
}

test "a plan may be saved before anyone has applied" with scenarios {
  with_files(`{"budget": 100000}`, [], () => {
    allocated = run_command("allocate w.json a.csv --save plan")
    expect allocated.exit_code == 0
    expect allocated.stdout.starts_with("Offers: none\n\nWaiting list: none\n")
    expect allocated.stdout.contains("with ¥100,000 left")

    write_applicants("a.csv", [modest("A")])
    _ = update_with(`{"budget": 100000}`)
    expect saved_cash() == [86_000]
  })
}

test "each command keeps to its steps, and says whether the search finished" with scenarios {
  with_plan(one_bed, trio(), () => {
    write_late_application()
    command = each("allocate w.json a.csv", "decline plan Aiko", "update plan more.json late.csv")
    expect run_command("{command} --steps 1").stdout
      .ends_with("The search stopped after 1 step, so a better choice may exist.\n")
    expect run_command(command).stdout.ends_with("and no better choice exists.\n")
  })
}

// Reading the files

test "bad input is explained, and nothing is saved" with scenarios {
  with_files(one_bed, trio(), () => {
    write_file("twice.csv", csv_of(trio()).replace("Bo", "Aiko"))
    expect run_command("allocate w.json twice.csv --save plan")
      == failure(1, `applicant 2, "Aiko", has the same name as an earlier applicant`)
    expect run_command("allocate a.csv a.csv --save plan").exit_code == 1
    expect run_command("allocate w.json w.json --save plan").exit_code == 1
    expect run_command("allocate w.json a.csv --save plan --steps -1").exit_code == 2
    expect run_command("show w.json").exit_code == 1
    expect run_command("show plan") == failure(2, `"plan": no such file or folder`)
  })
}

test "a file that isn't UTF-8 is refused for its contents" with scenarios {
  with_files(one_bed, trio(), () => {
    shift_jis: List<u8> = [0x8d, 0xb2, 0x93, 0xa1]
    write_file("sjis", shift_jis)
    expect run_command(each("allocate w.json sjis", "allocate sjis a.csv"))
      == failure(1, `"sjis": it isn't UTF-8 text`)
    expect run_command(each("show sjis", "decline sjis Aiko")).exit_code == 1
  })
}

test "a spreadsheet's byte order mark and line ends change nothing" with scenarios {
  with_plan(`{"budget": 100000}`, [modest("A")], () => {
    write_file("sheet.csv", "\u{feff}{header}\r\n{csv_row(modest("A"))}\r\n")
    allocated = run_command("allocate w.json sheet.csv --save other")
    expect allocated.exit_code == 0 and allocated.stdout.contains("with ¥14,000 left")
    expect saved_cash() == [86_000] and read_file("other") == read_file("plan")
  })
}

test "two extra columns may have the same heading" with scenarios {
  with_files(`{"budget": 100000}`, [], () => {
    write_file("a.csv", "{header},note,note\n{csv_row(modest("A"))},x,y")
    expect run_command("allocate w.json a.csv --save plan").stderr == ""
    expect saved_cash() == [86_000]

    before = read_file("plan")
    expect run_command("update plan w.json a.csv").exit_code == 0 and read_file("plan") == before
  })
}

test "a second column of minimums is refused by name, and nothing is saved" with scenarios {
  with_plan(`{"budget": 100000}`, [modest("A")], () => {
    before = read_file("plan")
    write_file("a.csv", "{header},minimum\n{csv_row(modest("A"))},60000")
    expect run_command(each("allocate w.json a.csv --save other", "update plan w.json a.csv"))
      == failure(1, "in the applicants: minimum: two columns have this name, on line 1")
    expect read_file("plan") == before and read_file("other") is none
  })
}

test "a saved bed of no nights is refused, and the file is left as it is" with scenarios {
  with_plan(`{"budget": 50000}`, [modest("A")], () => {
    date = each("2027-03-11", "2027-03-08")
    bed = json.object().put("arrives", date).put("departs", date).finish()
    edited = (read_file("plan") else "").replace(`"cash": 50000`, `"cash": 50000, "bed": ` + bed)
    write_file("plan", edited)
    reason = "doesn't suit their minimum, their costs or their dates"
    expect run_command(each("show plan", "decline plan A", "update plan w.json a.csv"))
      == failure(1, "in the plan: the offer to \"A\" {reason}")
    expect read_file("plan") == edited
  })
}

// Declining

test "decline saves the new offers, and lists them first" with scenarios {
  with_plan(one_bed, trio(), () => {
    changes = """
      New or larger offers
      Name  Student  Priority  Minimum  Cash  Bed                       Own pocket
      Chen  no              7      ¥60   ¥50  2027-03-01 to 2027-03-02          ¥0
      """
    declined = run_command("decline plan Aiko").stdout
    expect declined.starts_with("{changes}\n\n" + run_command("show plan").stdout)
    expect run_command("decline plan Aiko").stdout.starts_with("New or larger offers: none\n")
  })
}

test "a student who needs nothing fills no place, and frees none by declining" with scenarios {
  funded = as_student(Applicant { ..visitor("S"), own_funding: 86_000 })
  applicants = [funded, modest("A"), as_student(modest("T", priority: 10))]
  with_files(`{"budget": 50000, "student_places": 1}`, applicants, () => {
    allocated = run_command("allocate w.json a.csv --save plan").stdout
    expect statuses(saved_plan()) == [Status.self_funded, Status.waiting, offered(50_000)]
    expect allocated.contains("\nCan come without support: S\n")
    expect allocated.contains("\nStudents: 1 offer, with 1 place reserved\n")

    shown = run_command("show plan").stdout
    expect run_command("decline plan S").stdout.starts_with(
      "New or larger offers: none\n\n" + shown.replace("Can come without support: S", "Declined: S")
    )
    expect statuses(saved_plan()) == [Status.declined, Status.waiting, offered(50_000)]
  })
}

test "decline needs a name, and has no preview" with scenarios {
  with_plan(`{"budget": 100000}`, [modest("A")], () => {
    before = read_file("plan")
    expect run_command(each("decline plan", "decline plan A --preview")).exit_code == 2
    expect read_file("plan") == before and saved_cash() == [86_000]
  })
}

test "a decline that fails changes nothing" with scenarios {
  with_plan(one_bed, trio(), () => {
    before = read_file("plan")
    expect run_command("decline plan Aiko Zed") == failure(1, `no applicant is named "Zed"`)
    expect read_file("plan") == before
    expect run_command("decline other Aiko") == failure(2, `"other": no such file or folder`)
    expect read_file("other") is none
  })
}

// Updating

test "update saves the new offers and lists them first, as its preview said it would"
    with scenarios {
  with_plan(one_bed, trio(), () => {
    write_late_application()
    changes = """
      New or larger offers
      Name  Student  Priority  Minimum  Cash  Bed  Own pocket
      Dev   no             99      ¥60   ¥60  -            ¥0
      """
    before = read_file("plan")
    preview = run_command("update plan more.json late.csv --preview")
    expect preview.exit_code == 0 and read_file("plan") == before
    expect run_command("update plan more.json late.csv") == preview
    expect preview.stdout.starts_with("{changes}\n\n" + run_command("show plan").stdout)

    after = read_file("plan")
    again = run_command("update plan more.json late.csv")
    expect again.stdout.starts_with("New or larger offers: none\n") and read_file("plan") == after
  })
}

test "a guest whose hotel becomes free keeps their cash and their bed" with scenarios {
  workshop = json.encode(from_the_7th(50_000, [1, 1, 1, 1]))
  with_plan(workshop, [visitor("A")], () => {
    held = offered(50_000, stay(7, 11))
    expect statuses(saved_plan()) == [held]

    write_applicants("a.csv", [visitor("A", hotel: 0)])
    expect update_with(workshop).starts_with("New or larger offers: none\n")
    expect statuses(saved_plan()) == [held]
  })
}

test "a new student place goes to a student, unless a holder has become one" with scenarios {
  others = [modest("B", priority: 40), as_student(modest("T", priority: 10))]
  least = offered(50_000)
  (a, b, t) =
    each((modest("A"), Status.waiting, least), (as_student(modest("A")), least, Status.waiting))
  with_plan(`{"budget": 50000}`, [modest("A")] + others, () => {
    expect statuses(saved_plan()) == [least, Status.waiting, Status.waiting]

    write_applicants("a.csv", [a] + others)
    _ = update_with(`{"budget": 100000, "student_places": 1}`)
    expect statuses(saved_plan()) == [least, b, t]
  })
}

test "an update that would break promises lists them all, and saves nothing" with scenarios {
  with_plan(one_bed, trio(), () => {
    before = read_file("plan")
    write_file("w.json", `{"budget": 100}`)
    write_applicants("a.csv", [
      person("Bo", 1_000, priority: 8, departs: 2),
      person("AIKO", 50, hotel: 10, funding: 60, priority: 9, arrives: 2, departs: 3),
    ])
    message = """
      the update can't keep every promise:
        "Aiko" has a bed that's now outside their stay
        "Aiko" has cash that would now pay for something that's already covered
        "Aiko" has an offer, but their minimum is now 0
        "Chen" hasn't declined, but is missing from the applicants
        the night of 2027-03-01 has 1 guest and 0 beds
        the offers need a budget of at least ¥1,050
      """
    expect run_command("update plan w.json a.csv {each("", "--preview")}") == failure(1, message)
    expect read_file("plan") == before
  })
}

test "update refuses what allocate refuses, and needs a plan" with scenarios {
  with_plan(one_bed, trio(), () => {
    before = read_file("plan")
    option = each("", "--preview")
    write_file("twice.csv", csv_of(trio()).replace("Bo", "Aiko"))
    for inputs in ["w.json twice.csv", "a.csv a.csv", "w.json w.json", "w.json other"] {
      refused = run_command("allocate {inputs}")
      expect refused.exit_code != 0 and run_command("update plan {inputs} {option}") == refused
    }

    expect run_command("update other w.json a.csv {option}")
      == failure(2, `"other": no such file or folder`)
    expect read_file("plan") == before and read_file("other") is none
  })
}

// The hold and the unit

test "the hold is saved with the plan, until an update lifts it" with scenarios {
  with_plan(one_bed, trio(), () => {
    write_file("hold.json", `{"budget": 100, "beds": {"2027-03-01": 1}, "hold_top_ups": true}`)
    for command in ["update plan hold.json a.csv", "decline plan Aiko", "show plan"] {
      expect run_command(command).stdout.contains(" left\nTop-ups are on hold.\n")
    }

    expect update_with(`{"budget": 100, "beds": {"2027-03-01": 1}, "hold_top_ups": false}`)
      .contains(" left\nStudents:")
  })
}

test "an update that leaves out the hold keeps the leftovers for a late applicant" with scenarios {
  with_plan(`{"budget": 172000, "hold_top_ups": true}`, [modest("A"), modest("B")], () => {
    expect update_with(`{"budget": 172000}`).contains("with ¥72,000 left\nTop-ups are on hold.\n")
    expect saved_cash() == [50_000, 50_000]

    write_applicants("a.csv", [modest("A"), modest("B"), modest("L", priority: 99)])
    expect update_with(`{"budget": 172000}`).contains("with ¥22,000 left")
    expect saved_cash() == [50_000, 50_000, 50_000]
  })
}

test "an update that lifts the hold shares out the leftovers" with scenarios {
  with_plan(`{"budget": 172000, "hold_top_ups": true}`, [modest("A"), modest("B")], () => {
    _ = update_with(`{"budget": 172000, "hold_top_ups": false}`)
    expect saved_cash() == [86_000, 86_000]
  })
}

test "a bad cash unit is refused by name, and nothing is saved" with scenarios {
  with_plan(one_bed, trio(), () => {
    before = read_file("plan")
    unit = each("0", "-1000", "1000.5", `"a thousand"`, `"1000"`, "null", "true", "1e30")
    write_file("w.json", `{"budget": 100, "beds": {"2027-03-01": 1}, "cash_unit": ` + unit + "}")
    for command in ["allocate w.json a.csv --save other", "update plan w.json a.csv"] {
      refused = run_command(command)
      expect refused.exit_code == 1 and refused.stderr.contains("cash_unit")
    }

    expect read_file("plan") == before and read_file("other") is none
  })
}

test "the unit stays until an update gives another" with scenarios {
  with_plan(`{"budget": 100000, "cash_unit": 1000}`, [modest("A", travel: 50_640)], () => {
    _ = update_with(`{"budget": 100000}`)
    expect saved_cash() == [86_000] and saved_plan().workshop.cash_unit == 1_000

    _ = update_with(`{"budget": 100000, "cash_unit": 1}`)
    expect saved_cash() == [86_640]
  })
}

test "an update that only lifts the hold rounds to the plan's unit" with scenarios {
  workshop = `{"budget": 160500, "hold_top_ups": true, "cash_unit": 1000}`
  with_plan(workshop, [modest("A"), modest("B"), modest("C", priority: 60)], () => {
    expect update_with(`{"budget": 160500, "hold_top_ups": false}`).contains("with ¥500 left")
    expect saved_cash() == [53_000, 53_000, 54_000]
  })
}

test "of what its file leaves out, an update keeps just the hold and the unit" with scenarios {
  (had_hold, had_unit) = (each(false, true), each(1, 500))
  (hold, unit) = (each(none, some(false), some(true)), each(none, some(1), some(1_000)))
  first = json.encode(Workshop {
    ..workshop_with(60_000, [1], student_places: 1),
    hold_top_ups: had_hold,
    cash_unit: had_unit,
  })

  var later = json.object().put("budget", 70_000)
  if hold is some(given) { later = later.put("hold_top_ups", given) }
  if unit is some(given) { later = later.put("cash_unit", given) }
  text = later.finish()

  with_plan(first, [modest("A")], () => {
    _ = update_with(text)
    expect saved_plan().workshop == Workshop {
      budget: 70_000,
      hold_top_ups: hold else had_hold,
      cash_unit: unit else had_unit,
    }
  })
}

// Names

test "decline takes names as they're read, and the plan keeps them as given" with scenarios {
  given: List<Text> = ["Dana Levi\u{200e}", "Ann\u{a0}Lee", "Bo  Wu"]
  with_plan(one_bed, given.map(name => overnight(name)), () => {
    expect run_command(`decline plan "Dana Levi" "ann lee" "Bo Wu"`).stderr == ""
    plan = saved_plan()
    expect plan.entries.all(entry => entry.status is :declined)
    expect plan.entries.map(entry => entry.applicant.name) == given
  })
}

test "someone who declined stays declined when their Turkish name is in capitals" with scenarios {
  with_plan(`{"budget": 100000}`, [modest("Ayşe Yılmaz")], () => {
    expect saved_cash() == [86_000]
    expect run_command(`decline plan "AYŞE YILMAZ"`).exit_code == 0

    write_applicants("a.csv", [modest("Ayşe YILMAZ")])
    expect update_with(`{"budget": 100000}`).contains("Declined: Ayşe Yılmaz\n")
    expect saved_plan().entries is [only] and only.status is :declined
  })
}

test "a name that only differs in width is refused as a repeat" with scenarios {
  (first, second) =
    each(("佐藤 愛子", "佐藤\u{3000}愛子"), ("Ken Ito", "Ｋｅｎ Ｉｔｏ"), ("ゴトウ", "ｺﾞﾄｳ"))
  with_files(one_bed, [overnight(first), overnight(second)], () => {
    expect run_command("allocate w.json a.csv --save plan")
      == failure(1, "applicant 2, \"{second}\", has the same name as an earlier applicant")
    expect read_file("plan") is none
  })
}

test "a name that only differs in the dot of an i is refused as a repeat" with scenarios {
  (first, second) = each(
    ("Ayşe Yılmaz", "Ayşe YILMAZ"),
    ("Ayşe Yılmaz", "Ayşe Yilmaz"),
    ("Ali Çelik", "Ali ÇELİK"),
    ("Ali Çelik", "Ali ÇELI\u{307}K"),
  )
  with_files(one_bed, [overnight(first), overnight(second)], () => {
    expect run_command("allocate w.json a.csv")
      == failure(1, "applicant 2, \"{second}\", has the same name as an earlier applicant")
  })
}

test "a saved plan with a repeated or blank name says whom to rename" with scenarios {
  with_plan(one_bed, trio(), () => {
    (name, problem) =
      each(("Ａｉｋｏ", "has the same name as an earlier applicant"), ("\u{200b}", "has no name"))
    write_file("plan", (read_file("plan") else "").replace("Bo", name))
    expect run_command(each("show plan", "decline plan Chen"))
      == failure(1, "in the plan: applicant 2, \"{name}\", {problem}, so rename that applicant")
  })
}

test "a plan that was saved with both spellings of a Turkish name is refused" with scenarios {
  with_plan(`{"budget": 100000}`, [modest("Yılmaz"), modest("Other")], () => {
    write_file("plan", (read_file("plan") else "").replace("Other", "YILMAZ"))
    mistake = `applicant 2, "YILMAZ", has the same name as an earlier applicant`
    expect run_command(each("show plan", "decline plan Yılmaz", "update plan w.json a.csv"))
      == failure(1, "in the plan: {mistake}, so rename that applicant")
  })
}

// Failures, and commands that run at once

test "if nobody reads the report, allocate and update still save, and say so" with scenarios {
  with_files(`{"budget": 50000}`, [modest("A")], () => {
    write_file("more.json", `{"budget": 100000}`)
    for (command, cash) in [
      ("allocate w.json a.csv --save plan", 50_000),
      ("update plan more.json a.csv", 86_000),
    ] {
      process = start_command(command, has_piped_output: true)
      process.close_output()
      expect process.wait_for_exit(10s) == 3 and process.stderr().contains("the report was lost")
      expect saved_cash() == [cash]
    }
  })
}

test "whatever fails, allocate saves a whole plan or none" with scenarios {
  with_files(one_bed, trio(), () => {
    check_all_or_nothing("allocate w.json a.csv --save plan", reads: ["show plan"])
  })
}

test "whatever fails, a decline is saved whole or not at all" with scenarios {
  with_plan(one_bed, trio(), () => check_all_or_nothing("decline plan Aiko", reads: ["show plan"]))
}

test "whatever fails, an update is saved whole or not at all" with scenarios {
  with_plan(one_bed, trio(), () => {
    write_late_application()
    check_all_or_nothing("update plan more.json late.csv", reads: ["show plan"])
  })
}

test "two declines at once act as if one came after the other" with scenarios {
  with_plan(one_bed, trio(), () => {
    check_concurrent("decline plan Aiko", "decline plan Bo", reads: ["show plan"])
  })
}

test "an update and another change at once act as if one came after the other" with scenarios {
  other = each("decline plan Aiko", "update plan more.json a.csv")
  with_plan(one_bed, trio(), () => {
    write_late_application()
    check_concurrent("update plan more.json late.csv", other, reads: ["show plan"])
  })
}

test "two updates at once take turns, even if only one gives the hold" with scenarios {
  with_plan(`{"budget": 50000}`, [modest("A")], () => {
    write_file("hold.json", `{"budget": 50000, "hold_top_ups": true}`)
    check_concurrent("update plan hold.json a.csv", "update plan w.json a.csv", reads: [
      "show plan",
    ])
  })
}
