// Finds everything that would stop an update from keeping a plan's promises.
pub module

import time { Date }
import ./matching { Person }
import ./offer { Offer }
import ./plan { Plan, guest_count }
import ./spelling
import ./terms { capacity, cash_needed, is_during_stay, needed, unfunded }
import ./workshop { Applicant, Count, Workshop, Yen }

pub table Conflict | message: Str {
  missing          | "hasn't declined, but is missing from the applicants"
  bed_outside_stay | "has a bed that's now outside their stay"
  already_covered  | "has cash that would now pay for something that's already covered"
  needs_nothing    | "has an offer, but their minimum is now 0"
}

pub type Obstacle =
  | person(name: Text, conflict: Conflict)
  | night(night: Date, guests: Count, beds: Count)
  | budget(least: i128)  // Old offers and new raises may add up to more than any budget can be.

pub Obstacle is Shown {
  fn text(self) -> Text {
    match self {
      :person(name, conflict) => "\"{spelling.printable(name)}\" {conflict.message}"
      :night(night, guests, beds) =>
        "the night of {night} has {guests.with_noun("guest")} and {beds.with_noun("bed")}"
      :budget(least) => "the offers need a budget of at least ¥{least.text().with_commas()}"
    }
  }
}

// Why an update was refused. People come first, in the plan's order, then nights, then the budget.
pub data BrokenPromises { obstacles: List<Obstacle> }

pub BrokenPromises is Shown {
  fn text(self) -> Text {
    var message = "the update can't keep every promise:"
    for obstacle in @obstacles { message.add("\n  {obstacle}") }
    message
  }
}

internal spec fn can_keep_promises(plan: Plan, workshop: Workshop, people: [Person]) -> Bool {
  (every person in people {
    every conflict: Conflict { not has_conflict(person, conflict) }
  })
    and (every night: Date {
      guest_count(plan.entries, night) <= capacity(workshop, night)
    })
    and people.sum(person => cash_owed(person)) <= workshop.budget
}

internal spec fn is_obstacle(
  obstacle: Obstacle,
  plan: Plan,
  workshop: Workshop,
  people: [Person],
) -> Bool {
  match obstacle {
    :person(name, conflict) => is_in_conflict(name, conflict, people)
    :night(night, guests, beds) => is_overfull(night, guests, beds, plan, workshop)
    :budget(least) => least == people.sum(person => cash_owed(person)) and least > workshop.budget
  }
}

spec fn is_overfull(night: Date, guests: Int, beds: Int, plan: Plan, workshop: Workshop) -> Bool {
  guests == guest_count(plan.entries, night) and beds == capacity(workshop, night) and guests > beds
}

spec fn is_in_conflict(name: Str, conflict: Conflict, people: [Person]) -> Bool {
  any person in people {
    person.saved.applicant.name == name and has_conflict(person, conflict)
  }
}

internal spec fn has_conflict(person: Person, conflict: Conflict) -> Bool {
  now = person.application else return conflict is :missing and person.saved.status is not :declined
  :offered(held) = person.saved.status else return false
  match conflict {
    :missing => false
    :bed_outside_stay => held.bed is some(bed) and not is_during_stay(bed, now)
    :already_covered =>
      held.cash > 0 and held.cash + now.hotel_per_night * nights_of_use(held, now) > unfunded(now)
    :needs_nothing => needed(now) == 0
  }
}

spec fn nights_of_use(held: Offer, applicant: Applicant) -> Int {
  bed = held.bed else return 0
  first = max(bed.arrives.day_number(), applicant.stay.arrives.day_number())
  end = min(bed.departs.day_number(), applicant.stay.departs.day_number())
  max(end - first, 0)
}

// The cash that they hold, or as much more as their new minimum needs.
internal spec fn cash_owed(person: Person) -> Int {
  :offered(held) = person.saved.status else return 0
  now = person.application else return held.cash
  max(held.cash, cash_needed(now, held.bed))
}

internal fn find_all(plan: Plan, workshop: Workshop, people: [Person]) -> List<Obstacle> {
  claim result.is_empty() == can_keep_promises(plan, workshop, people)
  claim every obstacle: Obstacle {
    result.has(obstacle) == is_obstacle(obstacle, plan, workshop, people)
  }

  var found = personal_obstacles(people) + overfull_nights(plan, workshop)
  least_budget = people.sum(person => i128(raised_cash(person)))
  prove least_budget == people.sum(person => cash_owed(person))
  if least_budget > workshop.budget { found.push(:budget(least_budget)) }

  prove if found.first() is some(first) { is_obstacle(first, plan, workshop, people) }
  prove every person in people {
    every conflict: Conflict {
      if has_conflict(person, conflict) {
        found.has(:person(person.saved.applicant.name, conflict))
      }
    }
  }

  prove every night: Date {
    guests = guest_count(plan.entries, night)
    beds = capacity(workshop, night)
    guests <= beds or found.has(:night(night, guests, beds))
  }

  found
}

fn personal_obstacles(people: [Person]) -> List<Obstacle> {
  claim every obstacle: Obstacle {
    result.has(obstacle)
      == (obstacle is :person(name, conflict) and is_in_conflict(name, conflict, people))
  }

  var found = List<Obstacle>()
  for at, person in people {
    invariant every obstacle: Obstacle {
      found.has(obstacle)
        == (obstacle is :person(name, conflict) and is_in_conflict(name, conflict, people[..at]))
    }

    found += conflicts(person)
      .map(conflict => Obstacle.person(person.saved.applicant.name, conflict))
  }

  found
}

fn overfull_nights(plan: Plan, workshop: Workshop) -> List<Obstacle> {
  claim every obstacle: Obstacle {
    result.has(obstacle)
      == (obstacle is :night(night, guests, beds)
        and is_overfull(night, guests, beds, plan, workshop))
  }

  nights = plan.workshop.open_nights()
  var found = List<Obstacle>()
  for at, night in nights {
    invariant every obstacle: Obstacle {
      found.has(obstacle)
        == (obstacle is :night(date, guests, beds)
          and nights[..at].has(date)
          and is_overfull(date, guests, beds, plan, workshop))
    }

    guests = plan.guests_on(night)
    beds = workshop.beds_on(night)
    if guests > beds { found.push(:night(night, guests, beds)) }
  }

  found
}

fn conflicts(person: Person) -> List<Conflict> {
  claim every conflict: Conflict { result.has(conflict) == has_conflict(person, conflict) }

  if person.saved.status is :declined { return [] }
  now = person.application else return [:missing]
  :offered(held) = person.saved.status else return []

  var found = List<Conflict>()
  if held.bed is some(bed) and not bed.is_within(now.stay) { found.push(:bed_outside_stay) }

  // A night outside their stay spares them no hotel bill.
  usable_bed = if held.bed is some(bed) { bed.overlap(now.stay) } else { none }
  if held.cash > offer.most_cash(now, usable_bed) { found.push(:already_covered) }
  if now.minimum() == 0 { found.push(:needs_nothing) }
  found
}

internal fn raised_cash(person: Person) -> Yen {
  claim result == cash_owed(person)

  :offered(held) = person.saved.status else return 0
  now = person.application else return held.cash
  max(held.cash, offer.least_cash(now, held.bed))
}
