// Draws workshops and applicants, and changes to them, for the tests in drawn.tests.
import random { Rng }
import ./model { beds_by_day, last_day, needed, top_priority, unfunded }
import ./plan { Plan }
import ./samples { march, person, stay, workshop_with }
import ./workshop { Applicant, Count, Workshop }

pub fn random_workshop(edit rng: Rng, size: Int) -> Workshop {
  beds = List.filled_by(last_day - 1, _ => Count(rng.below(size / 4 + 3)))
  workshop_with(rng.below(12 * size + 1), beds, student_places: rng.below(size / 2 + 2))
}

pub fn random_applicants(edit rng: Rng, size: Int) -> List<Applicant> {
  List.filled_by(size, number => {
    arrives = 1 + rng.below(3)
    var applicant = person(
      "{number}",
      rng.below(30),
      hotel: rng.below(8),
      funding: rng.below(15),
      priority: rng.below(top_priority + 1),
      is_student: rng.chance(0.4),
      arrives: arrives,
      departs: arrives + rng.below(last_day - arrives + 1),
    )
    if rng.chance(0.7) {
      applicant.stated_minimum = rng.below(unfunded(applicant) + 1)
    }

    applicant
  })
}

// Most of them can come, and they compete for the beds. Few prices make for many ties.
pub fn crowded_workshop(edit rng: Rng, size: Int) -> (Workshop, List<Applicant>) {
  applicants = List.filled_by(
    size,
    number => person(
      "{number}",
      3 * rng.below(3),
      hotel: 3 + rng.below(2),
      funding: rng.below(2) * rng.below(12),
      priority: rng.below(top_priority + 1),
      is_student: rng.chance(0.4),
      arrives: 1 + rng.below(2),
      departs: last_day - rng.below(2),
    ),
  )

  beds = List.filled_by(last_day - 1, _ => Count(rng.below(3) + rng.below(2)))
  (workshop_with(rng.below(8 * size), beds, student_places: rng.below(3)), applicants)
}

// Each stays in one of two later weeks, so there are empty nights before, between and after them.
pub fn scattered_applicants(edit rng: Rng, size: Int) -> List<Applicant> {
  random_applicants(edit rng, size).map(applicant => {
    delay = if rng.chance(0.5) { 3 } else { 9 }
    was = applicant.stay
    Applicant { ..applicant, stay: stay(was.arrives.day + delay, was.departs.day + delay) }
  })
}

pub fn with_random_unit(edit rng: Rng, workshop: Workshop) -> Workshop {
  Workshop { ..workshop, cash_unit: 1 + rng.below(10), hold_top_ups: rng.chance(0.2) }
}

// Draws the beds again for each night on which none of these people stays, and unlists some.
pub fn with_other_empty_nights(
  edit rng: Rng,
  take workshop: Workshop,
  rows: [Applicant],
) -> Workshop {
  for day in 1..=31 {
    if rows.any(row => row.stay.arrives.day <= day < row.stay.departs.day) { continue }
    workshop.beds[march(day)] = rng.below(3)
    if rng.chance(0.3) { _ = workshop.beds.swap_remove(march(day)) }
  }

  workshop
}

pub fn later_workshop(edit rng: Rng, was: Workshop) -> Workshop {
  beds = beds_by_day(was)[1..].map(count => Count(max(count + rng.below(2) - rng.below(6) / 5, 0)))
  budget = max(was.budget + rng.below(30) - 5, 0)
  Workshop { ..workshop_with(budget, beds, rng.below(4)), hold_top_ups: rng.chance(0.5) }
}

// Some rows change, a few are left out or added, and all are shuffled.
pub fn later_applicants(edit rng: Rng, plan: Plan) -> List<Applicant> {
  var rows = random_applicants(edit rng, rng.below(2))
  for edit row in rows { row.name = "{plan.entries.size}" }
  for entry in plan.entries {
    if rng.chance(if entry.status is :declined { 0.5 } else { 0.01 }) { continue }
    is_changed = rng.below(plan.entries.size) < 2
    rows.push(if is_changed { with_new_figure(edit rng, entry.applicant) } else { entry.applicant })
  }

  rng.shuffle(edit rows)
  rows
}

// One of their figures is drawn again.
fn with_new_figure(edit rng: Rng, take applicant: Applicant) -> Applicant {
  drawn = random_applicants(edit rng, 1)[0]
  match rng.below(8) {
    0 => applicant.travel_cost += drawn.travel_cost
    1 => applicant.travel_cost = drawn.travel_cost
    2 => applicant.hotel_per_night = drawn.hotel_per_night
    3 => applicant.own_funding = drawn.own_funding
    4 => applicant.stay = drawn.stay
    5 => applicant.stated_minimum = drawn.stated_minimum
    6 => applicant.priority = drawn.priority
    else => applicant.is_student = not applicant.is_student
  }

  if needed(applicant) > unfunded(applicant) { applicant.stated_minimum = none }
  applicant
}
