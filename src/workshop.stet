// What the organizers supply: their resources, and the people who have applied for them.
pub module

import json { Json }
import time { Date }
import ./terms { capacity, covers, is_bed_for, is_useful_bed }

pub type Yen = Int where it >= 0
pub type Count = Int where it >= 0
pub type CashUnit = Int where it >= 1

// A higher score is a stronger wish to have the person come.
pub type Priority = Int where it >= 0

pub data Workshop {
  budget: Yen,
  // The guesthouse's beds, by the date on which each night begins.
  beds: Map<Date, Count> = Map(),
  student_places: Count = 0,
  // Keeps spare nights and leftover cash for new offers, and not for those who already hold one.
  hold_top_ups: Bool = false,
  // Cash is offered in multiples of this many yen, where the other rules allow.
  cash_unit: CashUnit = 1,
}

pub Workshop is Json

// The nights from `arrives` up to, but not including, `departs`. A day trip has none.
pub data Stay { arrives: Date, departs: Date } where arrives.day_number() <= departs.day_number()

pub data Applicant {
  name: Text,
  priority: Priority,
  stay: Stay,
  // Fares, visas and every other cost but lodging.
  travel_cost: Yen,
  // What a night costs without a guesthouse bed, and so what a night in one is worth.
  hotel_per_night: Yen,
  own_funding: Yen = 0,
  // The least support with which they can come, if they can pay the rest from their own pocket.
  stated_minimum: Yen? = none,
  is_student: Bool = false,
}

pub fn Stay.night_count(self) -> Count { @departs.day_number() - @arrives.day_number() }

pub fn Stay.has(self, night: Date) -> Bool {
  @arrives.day_number() <= night.day_number() < @departs.day_number()
}

pub fn Stay.is_within(self, other: Stay) -> Bool {
  other.arrives.day_number() <= @arrives.day_number()
    and @departs.day_number() <= other.departs.day_number()
}

// The nights that are in both stays, or none if there aren't any.
internal fn Stay.overlap(self, other: Stay) -> Stay? {
  first_day = max(@arrives.day_number(), other.arrives.day_number())
  last_day = min(@departs.day_number(), other.departs.day_number())
  if first_day >= last_day { return none }
  Stay { arrives: Date.from_day_number(first_day), departs: Date.from_day_number(last_day) }
}

pub fn Applicant.costs(self) -> Yen { @travel_cost + @hotel_per_night * @stay.night_count() }

// The costs that their own funding doesn't cover.
pub fn Applicant.gap(self) -> Yen { max(@costs() - @own_funding, 0) }

pub fn Applicant.minimum(self) -> Yen { @stated_minimum else @gap() }

pub fn Workshop.beds_on(self, night: Date) -> Count { @beds.get(night) else 0 }

// The nights on which the guesthouse has any beds, in order.
pub fn Workshop.open_nights(self) -> List<Date> {
  claim every night: Date { result.has(night) == (capacity(self, night) > 0) }
  claim is_in_order(result)

  @beds.keys().filter(night => @beds_on(night) > 0).sorted_by(night => night.day_number())
}

fn Workshop.open_nights_of(self, stays: [Stay]) -> List<Date> {
  claim every night: Date {
    result.has(night) == (capacity(self, night) > 0 and any stay in stays { covers(stay, night) })
  }

  claim is_in_order(result)

  @open_nights().filter(night => stays.any(stay => stay.has(night)))
}

// The open nights of these stays and the night after each, in order, so that a night that nobody
// can use stands in every gap. Any other night would only cost the search steps.
pub fn Workshop.calendar(self, stays: [Stay]) -> List<Date> {
  claim every stay in stays { is_calendar(result, self, stay) }

  open = @open_nights_of(stays)
  var nights = List<Date>()
  for at, night in open {
    invariant is_in_order(nights)
    invariant every stay in stays { skips_only_after_closed(nights, self, stay) }
    invariant every done in 0..at { nights.has(open[done]) }
    invariant if nights.last() is some(last) {
      at > 0 and last == (open[at - 1].plus_days(1) else open[at - 1])
    }

    if nights.last() != night { nights.push(night) }
    if night.plus_days(1) is some(next) { nights.push(next) }
  }

  nights
}

pub spec fn is_calendar(nights: [Date], workshop: Workshop, stay: Stay) -> Bool {
  is_in_order(nights)
    and (every night: Date {
      if covers(stay, night) and capacity(workshop, night) > 0 { nights.has(night) }
    })
    and skips_only_after_closed(nights, workshop, stay)
}

spec fn skips_only_after_closed(nights: [Date], workshop: Workshop, stay: Stay) -> Bool {
  every at in 1..nights.size {
    if covers(stay, nights[at - 1]) and capacity(workshop, nights[at - 1]) > 0 {
      nights[at].day_number() == nights[at - 1].day_number() + 1
    }
  }
}

pub spec fn is_in_order(nights: [Date]) -> Bool {
  every later in 0..nights.size {
    every earlier in 0..later { nights[earlier].day_number() < nights[later].day_number() }
  }
}

// The longest bed that this applicant could be given: the longest unbroken run of open nights in
// their stay, and the earliest if there's a tie. It's none if a bed would save them nothing.
pub fn Workshop.bed_for(self, applicant: Applicant) -> Stay? {
  claim every bed: Stay { (result == bed) == is_bed_for(bed, applicant, self) }
  claim every bed: Stay {
    if is_useful_bed(bed, applicant, self) { result is not none }
  }

  if applicant.hotel_per_night == 0 { return none }

  runs = applicant.stay.runs_of(@open_nights())
  runs.min_by(run => -run.night_count())
}

// The unbroken runs that these nights make within this stay, in order.
internal fn Stay.runs_of(self, nights: [Date]) -> List<Stay> {
  proved require is_in_order(nights)
  claim every run in result { is_run_of(run, nights, self) }
  claim are_apart(result)
  claim every other: Stay {
    if is_run_of(other, nights, self) {
      any run in result {
        run.arrives.day_number() <= other.arrives.day_number()
          and other.departs.day_number() <= run.departs.day_number()
      }
    }
  }

  var runs = List<Stay>()
  for at, night in nights {
    invariant every run in runs { is_run_of(run, nights, self) }
    invariant are_apart(runs)
    invariant every run in runs {
      at > 0 and run.departs.day_number() <= nights[at - 1].day_number() + 1
    }

    if not @has(night) { continue }
    morning = night.plus_days(1) else panic("a stay ends after each of its nights")
    if runs.last() is some(run) and run.departs == night {
      runs[runs.size - 1] = Stay { arrives: run.arrives, departs: morning }
    } else {
      runs.push(Stay { arrives: night, departs: morning })
    }
  }

  prove every night: Date {
    if covers(self, night) and nights.has(night) {
      any run in runs { covers(run, night) }
    }
  }

  // No run reaches past the one that it begins in, since that one's next night isn't listed.
  prove every other: Stay {
    every run in runs {
      if is_run_of(other, nights, self) and covers(run, other.arrives) {
        not covers(other, run.departs)
      }
    }
  }

  runs
}

spec fn is_run_of(run: Stay, nights: [Date], stay: Stay) -> Bool {
  stay.arrives.day_number()
      <= run.arrives.day_number()
      < run.departs.day_number()
      <= stay.departs.day_number()
    and every night: Date {
      if covers(run, night) { nights.has(night) }
    }
}

spec fn are_apart(runs: [Stay]) -> Bool {
  every later in 0..runs.size {
    every earlier in 0..later {
      runs[earlier].departs.day_number() < runs[later].arrives.day_number()
    }
  }
}
