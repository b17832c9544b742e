// Puts a plan's waiting list to the search as numbers, and turns its choices into offers.
import time { Date }
import ./calendar { is_calendar }
import ./offer { Offer }
import ./plan { Plan, guest_count, honors, only_adds_to, promised_bed }
import ./runs { longest_open_run }
import ./search { Effort }
import ./selection {
  Candidate, Choice, Lodging, Resources, Run, beds_after, beds_used, cash_after, cash_beside,
  cash_used, is_free_after, may_use,
}
import ./terms {
  capacity, cash_needed, covers, is_during_stay, is_in_order, is_longest_open_run, is_useful_bed,
  needed, nights_in,
}
import ./workshop { Applicant, Count, Stay, Workshop }

// Chooses among those who are waiting, and offers each the least that lets them come.
pub fn invite(edit plan: Plan, max_steps: Count) -> Effort {
  claim only_adds_to(plan, old plan) and only_invites(plan, old plan)
  claim nobody_waits_needlessly(plan) and no_bed_is_passed_over(plan, old plan)

  nights = calendar.for_stays(plan.workshop, plan.entries.map(entry => entry.applicant.stay))
  waiting = waiting_positions(plan)
  candidates =
    waiting.map(at => as_candidate(at, plan.entries[at].applicant, plan.workshop, nights))
  resources = Resources {
    cash: plan.cash_left,
    beds: nights.map(night => plan.free_beds_on(night)),
    student_places: max(plan.workshop.student_places - plan.student_offer_count(), 0),
  }

  // This is what ties the search's claims to the plan's.
  prove every index, at in waiting {
    stands_for(candidates[index], plan.entries[at].applicant, plan.workshop, nights)
  }

  (choices, effort) = search.search(candidates, resources, max_steps)
  for index, at in waiting {
    invariant only_adds_to(plan, old plan) and only_invites(plan, old plan)
    invariant has_left(plan, nights, candidates, choices[..index], resources)
    invariant every other, row in waiting {
      (plan.entries[row].status is :waiting) == (other >= index or choices[other] is :wait)
        and (other >= index
          or choices[other] is not :bed(_)
          or promised_bed(plan.entries[row]) is not none)
    }

    proof selection.next_choice_fits(candidates, choices, resources, index)
    applicant = plan.entries[at].applicant
    prove stands_for(candidates[index], applicant, plan.workshop, nights)
    bed = match choices[index] {
      :wait => continue
      :cash => none
      :bed(run) => {
        stay = as_stay(run, nights)
        prove every night in run.first_night..run.end_night {
          beds_used(choices[index], night) == 1
            and beds_after(candidates, choices[..index], resources, night) > 0
        }

        proof free_run_is_a_bed(plan, applicant, nights, candidates[index], run, stay)
        some(stay)
      }
    }

    prove cash_needed(applicant, bed) == cash_used(candidates[index], choices[index])
    prove every night, date in nights {
      beds_used(choices[index], night) == Int(bed is some(stay) and covers(stay, date))
    }

    plan.grant(at, offer.least_offer(applicant, bed))
  }

  prove every index, at in waiting {
    (choices[index] is not :wait or not leftovers_could_bring(plan, plan.entries[at].applicant))
      and (choices[index] is not :cash or not has_bed_free(plan, plan.entries[at].applicant))
  } by {
    nothing_more_fits(
      plan,
      plan.entries[at].applicant,
      nights,
      candidates,
      choices,
      resources,
      index,
    )
  }

  effort
}

// Apart from declines, all that has changed is that some who were waiting have their least offer.
pub spec fn only_invites(later: Plan, earlier: Plan) -> Bool {
  honors(later, earlier) and every at, was in earlier.entries {
    later.entries[at].status == was.status
      or later.entries[at].status is :declined
      or (was.status is :waiting
        and later.entries[at].status is :offered(offer)
        and is_least_offer(offer, was.applicant, earlier.workshop))
  }
}

spec fn is_least_offer(offer: Offer, applicant: Applicant, workshop: Workshop) -> Bool {
  offer.cash == cash_needed(applicant, offer.bed)
    and if offer.bed is some(bed) { is_useful_bed(bed, applicant, workshop) } else { true }
}

pub spec fn nobody_waits_needlessly(plan: Plan) -> Bool {
  every entry in plan.entries {
    if entry.status is :waiting { not leftovers_could_bring(plan, entry.applicant) }
  }
}

// Everyone who was invited without a bed found no night free, so no cash went where a bed would do.
pub spec fn no_bed_is_passed_over(later: Plan, earlier: Plan) -> Bool {
  later.entries.size == earlier.entries.size and every at, was in earlier.entries {
    if was.status is :waiting
        and later.entries[at].status is :offered(offer)
        and offer.bed is none {
      not has_bed_free(later, was.applicant)
    }
  }
}

spec fn has_bed_free(plan: Plan, applicant: Applicant) -> Bool {
  any bed: Stay {
    is_useful_bed(bed, applicant, plan.workshop) and plan.has_room(bed)
  }
}

spec fn leftovers_could_bring(plan: Plan, applicant: Applicant) -> Bool {
  needed(applicant) <= plan.cash_left or any bed: Stay {
    is_during_stay(bed, applicant)
      and plan.has_room(bed)
      and cash_needed(applicant, bed) <= plan.cash_left
  }
}

fn waiting_positions(plan: Plan) -> List<Size> {
  claim every at: Size {
    result.has(at) == (at < plan.entries.size and plan.entries[at].status is :waiting)
  }

  claim every index, at in result {
    every earlier in 0..index { result[earlier] < at }
  }

  plan.positions().filter(at => plan.entries[at].status is :waiting)
}

fn as_candidate(row: Size, applicant: Applicant, workshop: Workshop, nights: [Date]) -> Candidate {
  claim result.row == row
  claim if is_in_order(nights) { stands_for(result, applicant, workshop, nights) }

  lodging = longest_open_run(workshop, applicant).map(bed => Lodging {
    stay: as_run(applicant.stay, nights),
    longest_open_run: as_run(bed, nights),
    hotel_per_night: applicant.hotel_per_night,
  })

  Candidate {
    row,
    priority: applicant.priority,
    is_student: applicant.is_student,
    cash: applicant.minimum(),
    lodging,
  }
}

fn as_run(stay: Stay, nights: [Date]) -> Run {
  Run {
    first_night: count_before(stay.arrives, nights),
    end_night: count_before(stay.departs, nights),
  }
}

fn as_stay(run: Run, nights: [Date]) -> Stay {
  departs = nights[run.end_night - 1].plus_days(1) else panic("a stay ends after its last night")
  Stay { arrives: nights[run.first_night], departs }
}

fn count_before(date: Date, nights: [Date]) -> Size {
  claim result <= nights.size
  claim if is_in_order(nights) {
    every index, night in nights { (index < result) == (night.day_number() < date.day_number()) }
  }

  nights.partition_point(night => night.day_number() < date.day_number())
}

// The candidate has the same standing as the applicant and needs the same cash, and may have a
// bed on the same nights.
spec fn stands_for(
  candidate: Candidate,
  applicant: Applicant,
  workshop: Workshop,
  nights: [Date],
) -> Bool {
  candidate.priority == applicant.priority
    and candidate.is_student == applicant.is_student
    and candidate.cash == needed(applicant)
    and if candidate.lodging is some(lodging) {
      lodging.hotel_per_night == applicant.hotel_per_night
        and applicant.hotel_per_night > 0
        and has_same_nights(lodging.stay, applicant.stay, nights)
        and any bed: Stay {
          is_longest_open_run(bed, applicant, workshop)
            and has_same_nights(lodging.longest_open_run, bed, nights)
        }
    } else {
      every bed: Stay { not is_useful_bed(bed, applicant, workshop) }
    }
}

spec fn has_same_nights(run: Run, stay: Stay, nights: [Date]) -> Bool {
  run.end_night <= nights.size and every index, night in nights {
    covers(stay, night) == (run.first_night <= index < run.end_night)
  }
}

spec fn is_same_bed(run: Run, bed: Stay, nights: [Date]) -> Bool {
  has_same_nights(run, bed, nights) and run.end_night - run.first_night == nights_in(bed)
}

// The plan has the cash and the beds that the search counts on being left after these choices.
spec fn has_left(
  plan: Plan,
  nights: [Date],
  candidates: [Candidate],
  choices: [Choice],
  resources: Resources,
) -> Bool {
  plan.cash_left == cash_after(candidates, choices, resources) and every index, night in nights {
    capacity(plan.workshop, night) - guest_count(plan.entries, night)
      == beds_after(candidates, choices, resources, index)
  }
}

// The calendar skips no date after an open night of the stay.
proof fn dates_follow(workshop: Workshop, stay: Stay, nights: [Date], first: Int, last: Int) {
  require is_calendar(nights, workshop, stay) and 0 <= first <= last < nights.size
  require every at in first..last {
    covers(stay, nights[at]) and capacity(workshop, nights[at]) > 0
  }

  decreases last - first

  claim every at in first..=last {
    nights[at].day_number() == nights[first].day_number() + at - first
  }

  if first < last { dates_follow(workshop, stay, nights, first, last - 1) }
}

// Whatever free run the search gives someone, its dates make a bed that the plan can give them.
proof fn free_run_is_a_bed(
  plan: Plan,
  applicant: Applicant,
  nights: [Date],
  candidate: Candidate,
  run: Run,
  bed: Stay,
) {
  require is_calendar(nights, plan.workshop, applicant.stay)
  require stands_for(candidate, applicant, plan.workshop, nights) and may_use(candidate, run)
  require bed.arrives == nights[run.first_night]
  require bed.departs.day_number() == nights[run.end_night - 1].day_number() + 1
  require every at in run.first_night..run.end_night {
    guest_count(plan.entries, nights[at]) < capacity(plan.workshop, nights[at])
  }

  claim is_same_bed(run, bed, nights)
  claim is_useful_bed(bed, applicant, plan.workshop) and plan.has_room(bed)

  dates_follow(plan.workshop, applicant.stay, nights, run.first_night, run.end_night - 1)
  prove every night: Date {
    if covers(bed, night) {
      nights[run.first_night + night.day_number() - bed.arrives.day_number()] == night
    }
  }
}

// Whatever bed someone could use, the search may give them its nights.
proof fn bed_is_a_run(
  workshop: Workshop,
  applicant: Applicant,
  nights: [Date],
  candidate: Candidate,
  bed: Stay,
) {
  require is_calendar(nights, workshop, applicant.stay)
    and stands_for(candidate, applicant, workshop, nights)
  require is_useful_bed(bed, applicant, workshop)

  claim any run: Run { may_use(candidate, run) and is_same_bed(run, bed, nights) }

  last_night = Date.from_day_number(bed.departs.day_number() - 1)
  prove covers(bed, bed.arrives) and covers(bed, last_night)
  if nights.find(bed.arrives) is some(first) and nights.find(last_night) is some(last) {
    dates_follow(workshop, applicant.stay, nights, first, last)
    run = Run { first_night: first, end_night: last + 1 }
    prove may_use(candidate, run) and is_same_bed(run, bed, nights)
  }
}

// What the search found no room for, the plan has no room for either.
proof fn nothing_more_fits(
  plan: Plan,
  applicant: Applicant,
  nights: [Date],
  candidates: [Candidate],
  choices: [Choice],
  resources: Resources,
  index: Int,
) {
  require is_calendar(nights, plan.workshop, applicant.stay)
  require selection.is_full(candidates, choices, resources)
  require has_left(plan, nights, candidates, choices, resources)
  require 0 <= index < candidates.size
  require stands_for(candidates[index], applicant, plan.workshop, nights)

  claim if choices[index] is :wait { not leftovers_could_bring(plan, applicant) }
  claim if choices[index] is :cash { not has_bed_free(plan, applicant) }

  prove every bed: Stay {
    if is_useful_bed(bed, applicant, plan.workshop) and plan.has_room(bed) {
      any run: Run {
        may_use(candidates[index], run)
          and is_free_after(candidates, choices, resources, run)
          and cash_beside(candidates[index], run) == cash_needed(applicant, bed)
      }
    }
  } by {
    bed_is_a_run(plan.workshop, applicant, nights, candidates[index], bed)
  }
}
