// What the organizers supply: their resources, and the people who have applied for them.
pub module

import json { Json }
import time { Date }
import ./terms { capacity, is_in_order }

pub type Yen = Int where it >= 0
pub type Count = Int where it >= 0
pub type CashUnit = Int where it >= 1

// A higher score is a stronger wish to have the person come.
pub type Priority = Int where it >= 0

pub data Workshop {
  budget: Yen,
  // The guesthouse's beds, by the date on which each night begins.
  beds: Map<Date, Count> = Map(),
  student_places: Count = 0,
  // Keeps spare nights and leftover cash for new offers, and not for those who already hold one.
  hold_top_ups: Bool = false,
  // Cash is offered in multiples of this many yen, where the other rules allow.
  cash_unit: CashUnit = 1,
}

pub Workshop is Json

// The nights from `arrives` up to, but not including, `departs`. A day trip has none.
pub data Stay { arrives: Date, departs: Date } where arrives.day_number() <= departs.day_number()

pub data Applicant {
  name: Text,
  priority: Priority,
  stay: Stay,
  // Fares, visas and every other cost but lodging.
  travel_cost: Yen,
  // What a night costs without a guesthouse bed, and so what a night in one is worth.
  hotel_per_night: Yen,
  own_funding: Yen = 0,
  // The least support with which they can come, if they can pay the rest from their own pocket.
  stated_minimum: Yen? = none,
  is_student: Bool = false,
}

pub fn Stay.night_count(self) -> Count { @departs.day_number() - @arrives.day_number() }

pub fn Stay.has(self, night: Date) -> Bool {
  @arrives.day_number() <= night.day_number() < @departs.day_number()
}

pub fn Stay.is_within(self, other: Stay) -> Bool {
  other.arrives.day_number() <= @arrives.day_number()
    and @departs.day_number() <= other.departs.day_number()
}

// The nights that are in both stays, or none if there aren't any.
internal fn Stay.overlap(self, other: Stay) -> Stay? {
  first_day = max(@arrives.day_number(), other.arrives.day_number())
  last_day = min(@departs.day_number(), other.departs.day_number())
  if first_day >= last_day { return none }
  Stay { arrives: Date.from_day_number(first_day), departs: Date.from_day_number(last_day) }
}

pub fn Applicant.costs(self) -> Yen { @travel_cost + @hotel_per_night * @stay.night_count() }

// The costs that their own funding doesn't cover.
pub fn Applicant.gap(self) -> Yen { max(@costs() - @own_funding, 0) }

pub fn Applicant.minimum(self) -> Yen { @stated_minimum else @gap() }

pub fn Workshop.beds_on(self, night: Date) -> Count { @beds.get(night) else 0 }

// The nights on which the guesthouse has any beds, in order.
pub fn Workshop.open_nights(self) -> List<Date> {
  claim every night: Date { result.has(night) == (capacity(self, night) > 0) }
  claim is_in_order(result)

  @beds.keys().filter(night => @beds_on(night) > 0).sorted_by(night => night.day_number())
}
