// One offer to one person, and the rules about its size.
pub module

import time { Date }
import ./terms { covers, is_suitable, nights_in }
import ./workshop { Applicant, Stay, Yen }

pub data Offer { cash: Yen, bed: Stay? = none }

pub fn Offer.has_bed_on(self, night: Date) -> Bool { @bed is some(stay) and stay.has(night) }

// The hotel bill that this bed spares them.
pub fn bed_value(applicant: Applicant, bed: Stay?) -> Yen {
  if bed is some(stay) { applicant.hotel_per_night * stay.night_count() } else { 0 }
}

// The least cash with which they can come, given this bed.
pub fn least_cash(applicant: Applicant, bed: Stay?) -> Yen {
  max(applicant.minimum() - bed_value(applicant, bed), 0)
}

// The most cash that they may be given: the costs that their funding and this bed leave unpaid.
pub fn most_cash(applicant: Applicant, bed: Stay?) -> Yen {
  max(applicant.gap() - bed_value(applicant, bed), 0)
}

pub fn least_offer(applicant: Applicant, bed: Stay?) -> Offer {
  Offer { cash: least_cash(applicant, bed), bed }
}

// Whether this offer may be made to this applicant.
pub fn Offer.suits(self, applicant: Applicant) -> Bool {
  // The claims work from the application's own figures, and call none of the helpers above.
  spec nights = nights_in(applicant.stay)
  spec free_nights = if @bed is some(stay) { nights_in(stay) } else { 0 }
  spec costs = applicant.travel_cost + applicant.hotel_per_night * nights
  spec worth = @cash + applicant.hotel_per_night * free_nights

  // It's enough for them to come.
  claim if result {
    worth >= (applicant.stated_minimum else (costs - applicant.own_funding))
  }

  // They never make a profit on the trip.
  claim if result { worth <= costs }
  claim if result and @cash > 0 { worth + applicant.own_funding <= costs }

  // They're never given a bed for a night when they aren't there.
  claim if result and @bed is some(bed) {
    every night: Date {
      if covers(bed, night) { covers(applicant.stay, night) }
    }
  }

  claim result == is_suitable(self, applicant)

  if @bed?.night_count() == 0 { return false }
  if @bed is some(stay) and not stay.is_within(applicant.stay) { return false }
  least_cash(applicant, @bed) <= @cash <= most_cash(applicant, @bed)
}
