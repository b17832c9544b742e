// Carries a plan's offers and declines over to the workshop and applications as they now stand.
import ./matching { Person, newcomers_to, people_of }
import ./mistakes { Mistake, has_no_mistakes }
import ./obstacles { BrokenPromises, Obstacle, cash_owed, is_obstacle }
import ./offer { Offer }
import ./plan { Entry, Plan }
import ./workshop { Applicant, Workshop }

// The plan that this returns has the raises that the new minimums need, and no other new offer.
pub fn carry_over(earlier: Plan, workshop: Workshop, applicants: [Applicant]) -> Plan
    fails Mistake | BrokenPromises {
  claim succeeds == can_carry_over(earlier, workshop, applicants)
  claim if succeeds { is_carried_over(result, earlier, workshop, applicants) }

  mistakes.check_applicants(applicants)
  people = matching.people(earlier, applicants)
  found = obstacles.find_all(earlier, workshop, people)
  if not found.is_empty() { fail BrokenPromises { obstacles: found } }

  newcomers = matching.newcomers(earlier, applicants).map(Entry.without_offer)
  Plan.with_entries(workshop, people.map(revised) + newcomers) catch _ {
    // The applications passed, so it's the saved figures that made the total too large.
    Plan.with_entries(workshop, people.map(revised_or_cleared) + newcomers) catch _ {
      panic("the plan has only the figures of applications that passed")
    }
  }
}

pub spec fn can_carry_over(plan: Plan, workshop: Workshop, applicants: [Applicant]) -> Bool {
  has_no_mistakes(applicants) and every obstacle: Obstacle {
    not is_obstacle(obstacle, plan, workshop, people_of(plan, applicants))
  }
}

// Everyone keeps their row, and the newcomers follow them with no offer.
pub spec fn is_carried_over(
  later: Plan,
  earlier: Plan,
  workshop: Workshop,
  applicants: [Applicant],
) -> Bool {
  people = people_of(earlier, applicants)
  newcomers = newcomers_to(earlier, applicants)
  identical(later.workshop, workshop)
    and later.entries.size == people.size + newcomers.size
    and (every at, person in people { is_revision_of(later.entries[at], person) })
    and every at, applicant in newcomers {
      later.entries[people.size + at].applicant == applicant
        and later.entries[people.size + at].status is :waiting | :self_funded
    }
}

// They have their saved name and their new figures, and any offer has only the raise that it needs.
spec fn is_revision_of(entry: Entry, person: Person) -> Bool {
  entry.applicant.name == person.saved.applicant.name
    and (person.application is not some(now)
      or now == Applicant { ..entry.applicant, name: now.name })
    and match person.saved.status {
      :offered(held) => entry.status is :offered(offer)
        and offer.cash == cash_owed(person)
        and offer.bed == held.bed
      :declined => entry.status is :declined
      :waiting | :self_funded => entry.status is :waiting | :self_funded
    }
}

fn revised(person: Person) -> Entry {
  application = person.application else return person.saved
  applicant = Applicant { ..application, name: person.saved.applicant.name }
  match person.saved.status {
    :offered(held) => Entry {
      applicant,
      status: :offered(Offer { ..held, cash: obstacles.raised_cash(person) }),
    }
    :declined => Entry { applicant, status: :declined }
    :waiting | :self_funded => Entry.without_offer(applicant)
  }
}

// Only those who have declined are left out, and nothing depends on their figures.
fn revised_or_cleared(person: Person) -> Entry {
  if person.application is not none { return revised(person) }
  was = person.saved.applicant
  applicant = Applicant {
    name: was.name,
    priority: 0,
    stay: was.stay,
    travel_cost: 0,
    hotel_per_night: 0,
  }

  Entry { ..person.saved, applicant }
}
