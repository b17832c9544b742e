// Unbroken runs of nights, which are what a bed can be for.
import time { Date }
import ./terms { covers, is_in_order, is_longest_open_run, is_useful_bed }
import ./workshop { Applicant, Stay, Workshop }

// The longest bed that this applicant could be given: the longest unbroken run of open nights in
// their stay, and the earliest if there's a tie. It's none if a bed would save them nothing.
pub fn longest_open_run(workshop: Workshop, applicant: Applicant) -> Stay? {
  claim every bed: Stay {
    (result == bed) == is_longest_open_run(bed, applicant, workshop)
  }

  claim every bed: Stay {
    if is_useful_bed(bed, applicant, workshop) { result is not none }
  }

  if applicant.hotel_per_night == 0 { return none }

  runs = runs_within(applicant.stay, workshop.open_nights())
  runs.min_by(run => -run.night_count())
}

// The unbroken runs that these nights make within this stay, in order.
pub fn runs_within(stay: Stay, nights: [Date]) -> List<Stay> {
  proved require is_in_order(nights)
  claim every run in result { is_run_of(run, nights, stay) }
  claim are_apart(result)
  claim every other: Stay {
    if is_run_of(other, nights, stay) {
      any run in result {
        run.arrives.day_number() <= other.arrives.day_number()
          and other.departs.day_number() <= run.departs.day_number()
      }
    }
  }

  var runs = List<Stay>()
  for at, night in nights {
    invariant every run in runs { is_run_of(run, nights, stay) }
    invariant are_apart(runs)
    invariant every run in runs {
      at > 0 and run.departs.day_number() <= nights[at - 1].day_number() + 1
    }

    if not stay.has(night) { continue }
    morning = night.plus_days(1) else panic("a stay ends after each of its nights")
    if runs.last() is some(run) and run.departs == night {
      runs[runs.size - 1] = Stay { arrives: run.arrives, departs: morning }
    } else {
      runs.push(Stay { arrives: night, departs: morning })
    }
  }

  prove every night: Date {
    if covers(stay, night) and nights.has(night) {
      any run in runs { covers(run, night) }
    }
  }

  // No run reaches past the one that it begins in, since that one's next night isn't listed.
  prove every other: Stay {
    every run in runs {
      if is_run_of(other, nights, stay) and covers(run, other.arrives) {
        not covers(other, run.departs)
      }
    }
  }

  runs
}

spec fn is_run_of(run: Stay, nights: [Date], stay: Stay) -> Bool {
  stay.arrives.day_number()
      <= run.arrives.day_number()
      < run.departs.day_number()
      <= stay.departs.day_number()
    and every night: Date {
      if covers(run, night) { nights.has(night) }
    }
}

spec fn are_apart(runs: [Stay]) -> Bool {
  every later in 0..runs.size {
    every earlier in 0..later {
      runs[earlier].departs.day_number() < runs[later].arrives.day_number()
    }
  }
}
