import random
import ./samples { header, person, workshop_with }

test "each column goes to its field, and other columns are ignored" {
  text = """
    {header},email
    愛子, yes, 7, 2027-03-01, 2027-03-03, 100, 10, 30, 60, aiko@example.org
    "Bo, Jr.",no,1,2027-03-01,2027-03-03,200,0,0,,
    """
  expect read_applicants(text) == [
    person("愛子", 100, hotel: 10, funding: 30, minimum: 60, priority: 7, is_student: true),
    person("Bo, Jr.", 200),
  ]
}

test "a bad row is refused, with its line" {
  row = each(
    "Bo,no,1,2027-03-03,2027-03-01,200,0,0,",
    "Bo,no,1,2027-02-30,2027-03-03,200,0,0,",
    "Bo,no,1,2027-03-01,2027-03-03,-1,0,0,",
    "Bo,no,1,2027-03-01,2027-03-03,200.5,0,0,",
    "Bo,no,1,2027-03-01,2027-03-03,200,0,,",
    "Bo,maybe,1,2027-03-01,2027-03-03,200,0,0,",
  )
  expect read_applicants("{header}\n{row}") fails csv.RecordError { line: 2, .. }
}

test "a misspelled column is refused" {
  expect read_applicants(header.replace("minimum", "minimun")) fails csv.RecordError {
    column: "minimum",
    ..,
  }
}

const good_row = "Bo,no,1,2027-03-01,2027-03-03,200,0,0,"

// A file with Bo's row, and these further columns, all in a drawn order.
fn with_columns(headings: [Text], seed: u32) -> Text {
  cells = good_row.split(',').list()
  all: List<Text> = header.split(',').map(heading => copy heading) + headings
  var order = List.filled_by(all.size, at => at), rng = random.new(seed)
  rng.shuffle(edit order)

  var writer = csv.Writer.for_programs(',')
  writer.write_row(order.map(at => all[at]))
  writer.write_row(order.map(at => "{cells.get(at) else "1"}"))
  writer.take_text()
}

test "whatever the other columns are called, they change nothing" (picks: List<u8>, seed: u32) {
  others: List<Text> = ["note", " note", "", " ", "備考", "a, \"b\"\n", "Minimum", "names"]
  text = with_columns(picks.map(pick => others[pick % others.size]), seed)
  expect read_applicants(text) == [person("Bo", 200)]
}

test "any column that's needed is refused by name if it's repeated" (seed: u32) {
  for heading in header.split(',') {
    for again in ["{heading}", " {heading}\t"] {
      text = "\u{feff}" + with_columns(["note", "note", again], seed)
      expect read_applicants(text) fails csv.RecordError(e) and e.column == heading and e.line == 1
    }
  }
}

test "a cell of another column may be as long as it likes" {
  expect read_applicants("{header},note\n{good_row},{"x".repeat(2_000_000)}") == [person("Bo", 200)]
}

fn new_workshop(text: Str) -> Workshop { read_workshop(text).for_new_plan() }

test "a workshop needs only a budget" {
  expect new_workshop(`{"budget": 5}`) == workshop_with(5)
  expect new_workshop(`{"budget": 5, "student_places": 2, "beds": {"2027-03-01": 3}}`)
    == workshop_with(5, [3], student_places: 2)
  expect new_workshop(`{"budget": 5, "hold_top_ups": true}`).hold_top_ups
}

test "the cash unit is 1 unless it's given" {
  expect new_workshop(`{"budget": 5}`).cash_unit == 1
  expect new_workshop(`{"budget": 5, "cash_unit": 1000}`).cash_unit == 1_000
}

test "a bad workshop is refused" {
  text = each(
    `{}`,
    `{"budget": -5}`,
    `{"budget": 5.5}`,
    `{"budget": 5, "students": 2}`,
    `{"budget": 5, "hold_top_ups": "yes"}`,
    `{"budget": 5, "hold_top_ups": null}`,
    `{"budget": 5, "beds": {"2027-03-01": -1}}`,
    `{"budget": 5, "beds": {"2027-03-01": 3, "2027-03-01": 4}}`,
  )
  expect read_workshop(text) fails json.Error { .. }
}
