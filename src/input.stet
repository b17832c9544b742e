// Reads the organizers' two files: the workshop in JSON, and the applicants in CSV.
import csv
import json { Json }
import time { Date }
import unicode
import ./workshop { Applicant, CashUnit, Count, Priority, Stay, Workshop, Yen }

// A workshop as its file gives it. The hold and the unit are none if they're left out.
pub data WorkshopFile {
  budget: Yen,
  beds: Map<Date, Count> = Map(),
  student_places: Count = 0,
  hold_top_ups: Bool?,
  cash_unit: CashUnit?,
}

WorkshopFile is Json { null_is_none = false }

data Row {
  name: Text,
  student: Bool,
  priority: Priority,
  arrives: Date,
  departs: Date,
  travel_cost: Yen,
  hotel_per_night: Yen,
  own_funding: Yen,
  minimum: Yen?,
} where arrives.day_number() <= departs.day_number(), "the departure is before the arrival"

Row is csv.Csv

// This is strict, since a misspelled "student_places" would otherwise reserve none.
pub fn read_workshop(text: Str) -> WorkshopFile { json.decode_strict<WorkshopFile>(text) }

// Whatever the file leaves out has `Workshop`'s default.
pub fn WorkshopFile.for_new_plan(self) -> Workshop {
  var workshop = Workshop { budget: @budget, beds: @beds, student_places: @student_places }
  if @hold_top_ups is some(hold) { workshop.hold_top_ups = hold }
  if @cash_unit is some(unit) { workshop.cash_unit = unit }
  workshop
}

// Top-ups can't be taken back, so a file that forgets the hold or the unit mustn't drop it.
pub fn WorkshopFile.replacing(self, earlier: Workshop) -> Workshop {
  Workshop {
    ..@for_new_plan(),
    hold_top_ups: @hold_top_ups else earlier.hold_top_ups,
    cash_unit: @cash_unit else earlier.cash_unit,
  }
}

// The later workshop has the file's figures, and the earlier hold and unit unless it gives others.
pub spec fn follows_file(later: Workshop, earlier: Workshop, file: WorkshopFile) -> Bool {
  later.budget == file.budget
    and identical(later.beds, file.beds)
    and later.student_places == file.student_places
    and later.hold_top_ups == (file.hold_top_ups else earlier.hold_top_ups)
    and later.cash_unit == (file.cash_unit else earlier.cash_unit)
}

pub fn read_applicants(text: Str) -> List<Applicant> {
  check_headings(text)
  options = csv.Options {
    header_rules: csv.HeaderRules { duplicate_names: :first },
    max_row_bytes: text.size,  // A row may be of any length.
  }

  rows = csv.decode_with<Row>(text, options, records: csv.RecordOptions { trim_cells: true })
  rows.map(row => Applicant {
    name: unicode.trim(row.name),
    priority: row.priority,
    stay: Stay { arrives: row.arrives, departs: row.departs },
    travel_cost: row.travel_cost,
    hotel_per_night: row.hotel_per_night,
    own_funding: row.own_funding,
    stated_minimum: row.minimum,
    is_student: row.student,
  })
}

// Only the columns that are ignored may share a heading.
fn check_headings(text: Str) {
  var header = csv.reader(text, ',')
  if not header.next() { return }
  for column in csv.column_names<Row>() {
    if header.row.count(heading => heading.trim_chars(ascii_set(" \t")) == column) > 1 {
      fail csv.RecordError { column, line: header.line, message: "two columns have this name" }
    }
  }
}
