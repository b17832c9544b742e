// Carries a plan's offers and declines over to the workshop and applications as they now stand.
import time { Date }
import ./matching { Person, newcomers_to, people_of }
import ./mistakes { Mistake, has_no_mistakes }
import ./obstacles {
  BrokenPromises, Obstacle, can_keep_promises, cash_owed, has_conflict, is_obstacle,
}
import ./offer { Offer }
import ./plan { Entry, Plan, are_allowed, guest_count, is_allowed, promised_cash }
import ./terms { capacity, needed }
import ./workshop { Applicant, Workshop }

// The plan that this returns has the raises that the new minimums need, and no other new offer.
pub fn carry_over(earlier: Plan, workshop: Workshop, applicants: [Applicant]) -> Plan
    fails Mistake | BrokenPromises {
  claim succeeds == can_carry_over(earlier, workshop, applicants)
  claim if succeeds { is_carried_over(result, earlier, workshop, applicants) }
  claim (fails Mistake) == not has_no_mistakes(applicants)
  claim if fails BrokenPromises(broken) {
    gives_every_obstacle(broken, earlier, workshop, applicants)
  }

  mistakes.check_applicants(applicants)
  people = matching.people(earlier, applicants)
  found = obstacles.find_all(earlier, workshop, people)
  if not found.is_empty() { fail BrokenPromises { obstacles: found } }

  newcomers = matching.newcomers(earlier, applicants).map(Entry.without_offer)
  var entries = people.map(revised) + newcomers

  // The applications add up by themselves, but may not with the saved figures of those left out.
  if not mistakes.can_add_up(entries.map(entry => entry.applicant)) {
    entries = people.map(cleared_if_left_out) + newcomers
  }

  proof keeps_the_rules(entries, earlier, workshop, applicants)
  Plan.with_entries(workshop, entries) catch _ {
    panic("the names and the minimums have passed, and the figures add up")
  }
}

pub spec fn can_carry_over(plan: Plan, workshop: Workshop, applicants: [Applicant]) -> Bool {
  has_no_mistakes(applicants) and can_keep_promises(plan, workshop, people_of(plan, applicants))
}

// The refusal has every obstacle that there is, and no other.
pub spec fn gives_every_obstacle(
  broken: BrokenPromises,
  plan: Plan,
  workshop: Workshop,
  applicants: [Applicant],
) -> Bool {
  every obstacle: Obstacle {
    broken.obstacles.has(obstacle)
      == is_obstacle(obstacle, plan, workshop, people_of(plan, applicants))
  }
}

pub spec fn is_carried_over(
  later: Plan,
  earlier: Plan,
  workshop: Workshop,
  applicants: [Applicant],
) -> Bool {
  identical(later.workshop, workshop)
    and are_revised(
      later.entries,
      people_of(earlier, applicants),
      newcomers_to(earlier, applicants),
    )
}

// Everyone keeps their row, and the newcomers follow them with no offer.
spec fn are_revised(entries: [Entry], people: [Person], newcomers: [Applicant]) -> Bool {
  entries.size == people.size + newcomers.size
    and (every at, person in people { is_revision_of(entries[at], person) })
    and every at in people.size..entries.size {
      entries[at].applicant == newcomers[at - people.size] and has_no_offer_yet(entries[at])
    }
}

spec fn has_no_offer_yet(entry: Entry) -> Bool {
  if needed(entry.applicant) == 0 { entry.status is :self_funded } else { entry.status is :waiting }
}

// They have their saved name and their new figures, and any offer has only the raise that it needs.
spec fn is_revision_of(entry: Entry, person: Person) -> Bool {
  entry.applicant.name == person.saved.applicant.name
    and (person.application is not some(now)
      or now == Applicant { ..entry.applicant, name: now.name })
    and match person.saved.status {
      :offered(held) => entry.status is :offered(offer)
        and offer.cash == cash_owed(person)
        and offer.bed == held.bed
      :declined => entry.status is :declined
      :waiting | :self_funded => has_no_offer_yet(entry)
    }
}

fn revised(person: Person) -> Entry {
  claim has_conflict(person, :missing) or is_revision_of(result, person)

  application = person.application else return person.saved
  applicant = Applicant { ..application, name: person.saved.applicant.name }
  match person.saved.status {
    :offered(held) => Entry {
      applicant,
      status: :offered(Offer { ..held, cash: obstacles.raised_cash(person) }),
    }
    :declined => Entry { applicant, status: :declined }
    :waiting | :self_funded => Entry.without_offer(applicant)
  }
}

// The same, but someone who's left out of the applications has no costs, minimum or priority.
// Only those who have declined can be, and nothing depends on their figures.
fn cleared_if_left_out(person: Person) -> Entry {
  claim has_conflict(person, :missing) or is_revision_of(result, person)

  if person.application is not none { return revised(person) }
  was = person.saved.applicant
  applicant = Applicant {
    name: was.name,
    priority: 0,
    stay: was.stay,
    travel_cost: 0,
    hotel_per_night: 0,
  }

  Entry { ..person.saved, applicant }
}

// The obstacles are the only ways in which revised offers could break a plan's rules.
proof fn keeps_the_rules(
  entries: [Entry],
  earlier: Plan,
  workshop: Workshop,
  applicants: [Applicant],
) {
  spec people = people_of(earlier, applicants)

  require can_carry_over(earlier, workshop, applicants)
  require are_revised(entries, people, newcomers_to(earlier, applicants))

  claim are_allowed(entries, workshop)

  prove every at, person in people { is_allowed(entries[at]) } by {
    prove not has_conflict(person, :missing) and not has_conflict(person, :bed_outside_stay)
    prove not has_conflict(person, :already_covered) and not has_conflict(person, :needs_nothing)
  }

  spec owed = people.sum(person => cash_owed(person))
  prove entries[..people.size].sum(entry => promised_cash(entry)) == owed

  prove every night: Date { guest_count(entries, night) <= capacity(workshop, night) } by {
    spec guests = guest_count(earlier.entries, night)
    prove guest_count(entries[..people.size], night) == guests
    prove guest_count(entries[people.size..], night) == 0  // Newcomers have no bed yet.
  }
}
