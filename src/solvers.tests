// Exact answers for workshops that are too large for the model, if everyone has the same dates.
import ./model { needed }
import ./workshop { Applicant }

// The least cash that brings this many people who all stay for the same five nights, by dynamic
// programming.
pub fn least_cash_for(count: Size, applicants: [Applicant], beds: Size) -> Int {
  // The least cash for each number of people, with at most each number of beds.
  too_much = applicants.sum(needed) + 1
  var cheapest = List.filled(beds + 1, [0] + List.filled(count, too_much))
  for applicant in applicants {
    alone = needed(applicant)
    lodged = max(alone - 5 * applicant.hotel_per_night, 0)
    for used in reverse 0..=beds {
      for people in reverse 1..=count {
        var least = min(cheapest[used][people], cheapest[used][people - 1] + alone)
        if used > 0 { least = min(least, cheapest[used - 1][people - 1] + lodged) }
        cheapest[used][people] = least
      }
    }
  }

  cheapest[beds][count]
}

// The highest total priority when everyone stays for the same five nights, by dynamic programming.
pub fn best_priority(applicants: [Applicant], budget: Int, beds: Int) -> Int {
  total = applicants.sum(applicant => applicant.priority)

  // The least cash that reaches each total priority, with at most each number of beds.
  var cheapest = List.filled(beds + 1, [0] + List.filled(total, budget + 1))
  for applicant in applicants {
    alone = needed(applicant)
    lodged = max(alone - 5 * applicant.hotel_per_night, 0)
    for used in reverse 0..=beds {
      for priority in reverse applicant.priority..=total {
        rest = priority - applicant.priority
        var least = min(cheapest[used][priority], cheapest[used][rest] + alone)
        if used > 0 { least = min(least, cheapest[used - 1][rest] + lodged) }
        cheapest[used][priority] = least
      }
    }
  }

  cheapest[beds].find_last_where(cash => cash <= budget) else panic("bringing nobody is free")
}
