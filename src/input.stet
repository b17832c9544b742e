// Reads the organizers' two files: the workshop in JSON, and the applicants in CSV.
import csv
import json
import time { Date }
import unicode
import ./workshop { Applicant, Priority, Stay, Workshop, Yen }

data Row {
  name: Text,
  student: Bool,
  priority: Priority,
  arrives: Date,
  departs: Date,
  travel_cost: Yen,
  hotel_per_night: Yen,
  own_funding: Yen,
  minimum: Yen?,
} where arrives.day_number() <= departs.day_number(), "the departure is before the arrival"

Row is csv.Csv

// This is strict, since a misspelled "student_places" would otherwise reserve none.
pub fn read_workshop(text: Str) -> Workshop { json.decode_strict<Workshop>(text) }

pub fn read_applicants(text: Str) -> List<Applicant> {
  csv.decode<Row>(text, ',', csv.RecordOptions { trim_cells: true }).map(row => Applicant {
    name: unicode.trim(row.name),
    priority: row.priority,
    stay: Stay { arrives: row.arrives, departs: row.departs },
    travel_cost: row.travel_cost,
    hotel_per_night: row.hotel_per_night,
    own_funding: row.own_funding,
    stated_minimum: row.minimum,
    is_student: row.student,
  })
}
