// The terms that the claims use. They work from the application's own figures in exact arithmetic,
// and repeat some of the code's helpers on purpose, so that a slip in one can't change a claim too.
import time { Date }
import ./offer { Offer }
import ./spelling
import ./workshop { Applicant, Stay, Workshop }

pub spec fn is_same_name(a: Str, b: Str) -> Bool { spelling.key(a) == spelling.key(b) }

pub spec fn nights_in(stay: Stay) -> Int { stay.departs.day_number() - stay.arrives.day_number() }

pub spec fn covers(stay: Stay, night: Date) -> Bool {
  stay.arrives.day_number() <= night.day_number() < stay.departs.day_number()
}

pub spec fn is_in_order(nights: [Date]) -> Bool {
  every later in 0..nights.size {
    every earlier in 0..later { nights[earlier].day_number() < nights[later].day_number() }
  }
}

pub spec fn capacity(workshop: Workshop, night: Date) -> Int { workshop.beds.get(night) else 0 }

pub spec fn real_costs(applicant: Applicant) -> Int {
  applicant.travel_cost + applicant.hotel_per_night * nights_in(applicant.stay)
}

pub spec fn unfunded(applicant: Applicant) -> Int {
  max(real_costs(applicant) - applicant.own_funding, 0)
}

// The least support with which they can come.
pub spec fn needed(applicant: Applicant) -> Int {
  applicant.stated_minimum else unfunded(applicant)
}

pub spec fn bed_worth(applicant: Applicant, bed: Stay?) -> Int {
  if bed is some(stay) { applicant.hotel_per_night * nights_in(stay) } else { 0 }
}

// The part of that support which this bed leaves to be paid in cash.
pub spec fn cash_needed(applicant: Applicant, bed: Stay?) -> Int {
  max(needed(applicant) - bed_worth(applicant, bed), 0)
}

pub spec fn is_during_stay(bed: Stay, applicant: Applicant) -> Bool {
  applicant.stay.arrives.day_number() <= bed.arrives.day_number()
    and bed.departs.day_number() <= applicant.stay.departs.day_number()
}

// This bed has every night of the one that was held.
pub spec fn keeps_nights(bed: Stay?, held: Stay?) -> Bool {
  was = held else return true
  bed is some(now)
    and now.arrives.day_number() <= was.arrives.day_number()
    and was.departs.day_number() <= now.departs.day_number()
}

// The offer is enough for them to come, its cash pays for nothing that's already covered, and its
// bed is for one or more nights, all of which are in their stay.
pub spec fn is_suitable(offer: Offer, applicant: Applicant) -> Bool {
  worth = offer.cash + bed_worth(applicant, offer.bed)
  worth >= needed(applicant)
    and (offer.cash == 0 or worth <= unfunded(applicant))
    and (if offer.bed is some(bed) {
      nights_in(bed) > 0 and is_during_stay(bed, applicant)
    } else {
      true
    })
}

// One or more of the applicant's nights in a row, on each of which the guesthouse has beds.
pub spec fn is_open_run(run: Stay, applicant: Applicant, workshop: Workshop) -> Bool {
  nights_in(run) > 0 and is_during_stay(run, applicant) and every night: Date {
    if covers(run, night) { capacity(workshop, night) > 0 }
  }
}

// The applicant may be offered this bed.
pub spec fn is_useful_bed(bed: Stay, applicant: Applicant, workshop: Workshop) -> Bool {
  applicant.hotel_per_night > 0 and is_open_run(bed, applicant, workshop)
}

// The most that this applicant may be offered: their longest open run, or the first of several.
pub spec fn is_longest_open_run(bed: Stay, applicant: Applicant, workshop: Workshop) -> Bool {
  is_useful_bed(bed, applicant, workshop) and every other: Stay {
    if is_open_run(other, applicant, workshop) {
      nights_in(other) < nights_in(bed)
        or (nights_in(other) == nights_in(bed)
          and bed.arrives.day_number() <= other.arrives.day_number())
    }
  }
}
