// What a decline and an update guarantee, as terms for the claims of the library and the command.
pub module

import ./plan { Entry, Plan, honors }
import ./terms { is_same_name, keeps_nights }
import ./workshop { Applicant, Workshop }

// Nobody has lost their row, their name, a yen or a night, and just the same people have declined.
pub spec fn keeps_promises(later: Plan, earlier: Plan) -> Bool {
  later.entries.size >= earlier.entries.size and every at, now in later.entries {
    if earlier.entries.get(at) is some(was) {
      has_lost_nothing(now, was)
    } else {
      now.status is not :declined
    }
  }
}

spec fn has_lost_nothing(now: Entry, was: Entry) -> Bool {
  now.applicant.name == was.applicant.name and match was.status {
    :offered(held) => now.status is :offered(offer)
      and offer.cash >= held.cash
      and keeps_nights(offer.bed, held.bed)
    :declined => now.status is :declined
    :waiting | :self_funded => now.status is not :declined
  }
}

// The plan has this workshop and every applicant's figures, so its own rules hold of them.
pub spec fn is_up_to_date(plan: Plan, workshop: Workshop, applicants: [Applicant]) -> Bool {
  identical(plan.workshop, workshop) and every applicant in applicants {
    any entry in plan.entries {
      is_same_name(entry.applicant.name, applicant.name)
        and applicant == Applicant { ..entry.applicant, name: applicant.name }
    }
  }
}

// Everyone who's named has declined, and nobody else has lost a yen or a night.
pub spec fn only_these_declined(later: Plan, earlier: Plan, names: [Text]) -> Bool {
  honors(later, earlier) and every at, was in earlier.entries {
    (later.entries[at].status is :declined)
      == (was.status is :declined or any name in names { is_same_name(was.applicant.name, name) })
  }
}
