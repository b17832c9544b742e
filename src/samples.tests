// Short ways for tests to write their inputs and answers. Every date is a day of March 2027.
import time { Date }
import ./offer { Offer }
import ./plan { Plan, Status }
import ./selection { Candidate, Choice, Lodging, Run }
import ./workshop { Applicant, Count, Priority, Stay, Workshop, Yen }

pub const header =
  "name,student,priority,arrives,departs,travel_cost,hotel_per_night,own_funding,minimum"

pub fn march(day: Int) -> Date { Date.of(2027, 3, day) else panic("March has no such day") }

pub fn stay(arrives: Int, departs: Int) -> Stay {
  Stay { arrives: march(arrives), departs: march(departs) }
}

// `beds` begins with the night of March 1.
pub fn workshop_with(budget: Yen, beds: [Count] = [], student_places: Count = 0) -> Workshop {
  var by_night = Map<Date, Count>()
  for index, count in beds { by_night[march(index + 1)] = count }
  Workshop { budget, beds: by_night, student_places }
}

// Unless it's told otherwise, this is someone who stays for two nights and lodges for nothing.
pub fn person(
  name: Str,
  travel: Yen,
  hotel: Yen = 0,
  funding: Yen = 0,
  minimum: Yen? = none,
  priority: Priority = 1,
  is_student: Bool = false,
  arrives: Int = 1,
  departs: Int = 3,
) -> Applicant {
  Applicant {
    name,
    priority,
    stay: stay(arrives, departs),
    travel_cost: travel,
    hotel_per_night: hotel,
    own_funding: funding,
    stated_minimum: minimum,
    is_student,
  }
}

// Unless it's told otherwise, this is someone who stays from the 7th to the 11th.
pub fn visitor(
  name: Str,
  travel: Yen = 50_000,
  hotel: Yen = 9_000,
  minimum: Yen? = none,
  priority: Priority = 50,
  arrives: Int = 7,
  departs: Int = 11,
) -> Applicant {
  person(
    name,
    travel,
    hotel: hotel,
    minimum: minimum,
    priority: priority,
    arrives: arrives,
    departs: departs,
  )
}

// A visitor who can come for ¥50,000. Unless it's told otherwise, their costs are ¥86,000.
pub fn modest(name: Str, travel: Yen = 50_000, priority: Priority = 50) -> Applicant {
  visitor(name, travel, minimum: 50_000, priority: priority)
}

// `beds` begins with the night of the 7th.
pub fn from_the_7th(budget: Yen, beds: List<Count>) -> Workshop {
  workshop_with(budget, List.filled(6, Count(0)) + beds)
}

pub fn on_hold(workshop: Workshop) -> Workshop { Workshop { ..workshop, hold_top_ups: true } }

pub fn offered(cash: Yen, bed: Stay? = none) -> Status { :offered(Offer { cash, bed }) }

pub fn statuses(plan: Plan) -> List<Status> { plan.entries.map(entry => entry.status) }

pub fn candidate(
  priority: Priority,
  cash: Yen,
  lodging: Lodging? = none,
  is_student: Bool = false,
) -> Candidate {
  Candidate { row: 0, priority, is_student, cash, lodging }
}

pub fn in_rows(candidates: [Candidate]) -> List<Candidate> {
  List.filled_by(candidates.size, row => Candidate { ..candidates[row], row })
}

pub fn run(first_night: Size, end_night: Size) -> Run { Run { first_night, end_night } }

pub fn bed(first_night: Size, end_night: Size) -> Choice { :bed(run(first_night, end_night)) }

pub fn nights(first_night: Size, end_night: Size, hotel: Yen) -> Lodging {
  all_nights = run(first_night, end_night)
  Lodging { stay: all_nights, longest_open_run: all_nights, hotel_per_night: hotel }
}
