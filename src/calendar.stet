// The list of dates by which the search numbers the nights.
import time { Date }
import ./terms { capacity, covers, is_in_order }
import ./workshop { Stay, Workshop }

// The open nights of these stays and the night after each, in order, so that a night that nobody
// can use stands in every gap. Any other night would only cost the search steps.
pub fn for_stays(workshop: Workshop, stays: [Stay]) -> List<Date> {
  claim every stay in stays { is_calendar(result, workshop, stay) }

  open = open_nights_of(workshop, stays)
  var nights = List<Date>()
  for at, night in open {
    invariant is_in_order(nights)
    invariant every stay in stays { skips_only_after_closed(nights, workshop, stay) }
    invariant every done in 0..at { nights.has(open[done]) }
    invariant if nights.last() is some(last) {
      at > 0 and last == (open[at - 1].plus_days(1) else open[at - 1])
    }

    if nights.last() != night { nights.push(night) }
    if night.plus_days(1) is some(next) { nights.push(next) }
  }

  nights
}

fn open_nights_of(workshop: Workshop, stays: [Stay]) -> List<Date> {
  claim every night: Date {
    result.has(night)
      == (capacity(workshop, night) > 0 and any stay in stays { covers(stay, night) })
  }

  claim is_in_order(result)

  workshop.open_nights().filter(night => stays.any(stay => stay.has(night)))
}

pub spec fn is_calendar(nights: [Date], workshop: Workshop, stay: Stay) -> Bool {
  is_in_order(nights)
    and (every night: Date {
      if covers(stay, night) and capacity(workshop, night) > 0 { nights.has(night) }
    })
    and skips_only_after_closed(nights, workshop, stay)
}

spec fn skips_only_after_closed(nights: [Date], workshop: Workshop, stay: Stay) -> Bool {
  every at in 1..nights.size {
    if covers(stay, nights[at - 1]) and capacity(workshop, nights[at - 1]) > 0 {
      nights[at].day_number() == nights[at - 1].day_number() + 1
    }
  }
}
