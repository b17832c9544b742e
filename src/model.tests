// A slow, plain version of the rules, which works out every figure without the library's helpers.
// It only knows the first days of March. The tests in drawn.tests compare the library with it.
import ./obstacles { Obstacle }
import ./offer { Offer }
import ./plan { Entry, Plan }
import ./samples { march }
import ./workshop { Applicant, Workshop }

pub const last_day = 6
pub const top_priority = 5

// An offer in days of March. With no bed, `from` and `to` are equal.
pub data Award { cash: Int, from: Int = 0, to: Int = 0 }

pub data Invitation { row: Size, award: Award }

// Reserved places filled, total priority and people, and then cash, short beds and rows, negated.
pub type Score = (Int, Int, Int, Int, Int, Int)

// Figures and offers

fn costs(applicant: Applicant) -> Int {
  nights = applicant.stay.departs.day - applicant.stay.arrives.day
  applicant.travel_cost + applicant.hotel_per_night * nights
}

pub fn unfunded(applicant: Applicant) -> Int { max(costs(applicant) - applicant.own_funding, 0) }

pub fn needed(applicant: Applicant) -> Int { applicant.stated_minimum else unfunded(applicant) }

pub fn award_of(entry: Entry) -> Award? {
  :offered(offer) = entry.status else return none
  bed = offer.bed else return Award { cash: offer.cash }
  Award { cash: offer.cash, from: bed.arrives.day, to: bed.departs.day }
}

// Indexed by the day of March.
pub fn beds_by_day(workshop: Workshop) -> List<Int> {
  List.filled_by(last_day + 1, day => if day == 0 {
    0
  } else {
    workshop.beds.get(march(day)) else 0
  })
}

fn worth(award: Award, applicant: Applicant) -> Int {
  award.cash + applicant.hotel_per_night * (award.to - award.from)
}

fn least_award(applicant: Applicant, from: Int, to: Int) -> Award {
  Award { cash: max(needed(applicant) - applicant.hotel_per_night * (to - from), 0), from, to }
}

// The least that brings this applicant, with cash alone and then with each open run of nights.
pub fn least_awards(applicant: Applicant, workshop: Workshop) -> List<Award> {
  beds = beds_by_day(workshop)
  var awards: List<Award> = [least_award(applicant, 0, 0)]
  if applicant.hotel_per_night == 0 { return awards }
  for from in Int(applicant.stay.arrives.day)..applicant.stay.departs.day {
    for to in from + 1..=applicant.stay.departs.day {
      if not beds[from..to].has(0) { awards.push(least_award(applicant, from, to)) }
    }
  }

  awards
}

fn is_shortened(award: Award, applicant: Applicant, workshop: Workshop) -> Bool {
  least_awards(applicant, workshop).any(other => 0 < award.to - award.from < other.to - other.from)
}

fn has_nights_of(award: Award, held: Award) -> Bool {
  held.from == held.to or (award.from <= held.from and held.to <= award.to)
}

fn fits(awards: [Award], workshop: Workshop) -> Bool {
  for day, beds in beds_by_day(workshop) {
    if awards.count(award => award.from <= day < award.to) > beds { return false }
  }

  awards.sum(award => award.cash) <= workshop.budget
}

// Each row's offer before any top-up: the one that was held, or the least that brings its holder.
fn without_top_ups(before: Plan, after: Plan) -> List<Award?> {
  List.filled_by(after.entries.size, at => {
    if award_of(before.entries[at]) is some(held) { return some(held) }
    award = try award_of(after.entries[at])
    least_award(after.entries[at].applicant, award.from, award.to)
  })
}

// Whom to invite

pub fn score(before: Plan, invited: [Invitation]) -> Score {
  students = before.entries.count(
    entry => entry.applicant.is_student and award_of(entry) is not none
  ) + invited.count(each => before.entries[each.row].applicant.is_student)
  (
    min(students, before.workshop.student_places),
    invited.sum(each => before.entries[each.row].applicant.priority),
    invited.size,
    -invited.sum(each => each.award.cash),
    -invited.count(
      each => is_shortened(each.award, before.entries[each.row].applicant, before.workshop)
    ),
    -invited.sum(each => each.row),
  )
}

// Every way to invite those who are waiting that the cash and the beds allow.
pub fn possible_invitations(before: Plan) -> List<List<Invitation>> {
  held = before.entries.filter_map(award_of)
  var ways: List<List<Invitation>> = [[]]
  for row, entry in before.entries {
    if entry.status is not :waiting { continue }
    awards = least_awards(entry.applicant, before.workshop)
    ways += ways
      .flat_map(way => awards.map(award => way + [Invitation { row, award }]))
      .filter(way => fits(held + way.map(each => each.award), before.workshop))
  }

  ways
}

// The new offers, without their top-ups.
pub fn invitations(before: Plan, after: Plan) -> List<Invitation> {
  var invited = List<Invitation>()
  for row, least in without_top_ups(before, after) {
    if before.entries[row].status is :waiting and least is some(award) {
      invited.push(Invitation { row, award })
    }
  }

  invited
}

// Top-ups

// Hands the spare nights to those who hold offers, from the highest priority down.
fn with_spare_beds(before: Plan, take awards: List<Award?>) -> List<Award?> {
  for priority in reverse 0..=top_priority {
    for at, entry in before.entries {
      held = awards[at] else continue
      if entry.applicant.priority != priority { continue }
      var best = held
      for least in least_awards(entry.applicant, before.workshop) {
        grown = Award { ..least, cash: held.cash }
        if grown.to - grown.from <= best.to - best.from or not has_nights_of(grown, held) {
          continue
        }

        if grown.cash > 0 and worth(grown, entry.applicant) > unfunded(entry.applicant) { continue }
        awards[at] = grown
        if fits(awards.filter_map(award => award), before.workshop) { best = grown }
      }

      awards[at] = best
    }
  }

  awards
}

// Everyone has the bed that the rules give them, and their share of the cash to within a yen.
fn expect_top_ups(before: Plan, after: Plan) {
  awards = with_spare_beds(before, without_top_ups(before, after))
  needs = List.filled_by(awards.size, at => {
    applicant = before.entries[at].applicant
    if awards[at] is some(award) {
      max(unfunded(applicant) - worth(award, applicant), 0)
    } else {
      0
    }
  })

  committed = awards.sum(award => award?.cash else 0)
  shared = min(before.workshop.budget - committed, needs.sum())
  expect after.entries.filter_map(award_of).sum(award => award.cash) == committed + shared
  for at, entry in after.entries {
    expected = awards[at] else continue
    expect award_of(entry) is some(award)
      and (award.from, award.to) == (expected.from, expected.to)
      and ((award.cash - expected.cash) * needs.sum() - shared * needs[at]).abs()
        < max(needs.sum(), 1)
  }
}

// Rounding

// Takes each award down a yen at a time to a multiple, its floor or its holder's minimum, and then
// goes through everyone in rounds until nobody rises.
pub fn rounded_awards(exact: Plan, floors: Plan, unit: Int) -> List<Award?> {
  var awards = exact.entries.map(award_of)
  for at, entry in exact.entries {
    var award = awards[at] else continue
    floor = if floors.entries.get(at) is some(was) { award_of(was)?.cash else 0 } else { 0 }
    while award.cash % unit != 0
        and award.cash > floor
        and worth(award, entry.applicant) > needed(entry.applicant) {
      award.cash -= 1
    }

    awards[at] = award
  }

  loop {
    next = after_a_round(exact, awards, unit)
    if next == awards { return awards }
    awards = next
  }
}

fn after_a_round(plan: Plan, take awards: List<Award?>, unit: Int) -> List<Award?> {
  for priority in reverse 0..=top_priority {
    for at, entry in plan.entries {
      held = awards[at] else continue
      risen = Award { ..held, cash: (held.cash / unit + 1) * unit }
      left = plan.workshop.budget - awards.sum(award => award?.cash else 0)
      if entry.applicant.priority == priority
          and risen.cash - held.cash <= left
          and worth(risen, entry.applicant) <= unfunded(entry.applicant) {
        awards[at] = risen
      }
    }
  }

  awards
}

pub fn a_repeat_would_change(plan: Plan, awards: List<Award?>) -> Bool {
  held = awards.filter_map(award => award)
  with_spare_beds(plan, awards) != awards or plan.entries.any(entry => {
    entry.status is :waiting
      and least_awards(entry.applicant, plan.workshop).any(new => fits(held + [new], plan.workshop))
  })
}

// Updates

fn row_for(entry: Entry, rows: [Applicant]) -> Applicant? {
  rows.first_where(row => row.name == entry.applicant.name)
}

pub fn raised_award(entry: Entry, rows: [Applicant]) -> Award? {
  var award = try award_of(entry)
  row = row_for(entry, rows) else return award
  while worth(award, row) < needed(row) { award.cash += 1 }
  award
}

pub fn obstacles_to(plan: Plan, workshop: Workshop, rows: [Applicant]) -> List<Obstacle> {
  var found = List<Obstacle>()
  for entry in plan.entries {
    name = entry.applicant.name
    row = row_for(entry, rows) else {
      if entry.status is not :declined { found.push(:person(name, :missing)) }
      continue
    }

    award = award_of(entry) else continue
    var unpaid = unfunded(row), is_outside = false
    for day in award.from..award.to {
      is_there = row.stay.arrives.day <= day < row.stay.departs.day
      if is_there { unpaid -= row.hotel_per_night } else { is_outside = true }
    }

    if is_outside { found.push(:person(name, :bed_outside_stay)) }
    if award.cash > max(unpaid, 0) { found.push(:person(name, :already_covered)) }
    if needed(row) == 0 { found.push(:person(name, :needs_nothing)) }
  }

  awards = plan.entries.filter_map(entry => raised_award(entry, rows))
  for day, beds in beds_by_day(workshop) {
    guests = awards.count(award => award.from <= day < award.to)
    if guests > beds { found.push(:night(march(day), guests, beds)) }
  }

  cash = awards.sum(award => award.cash)
  if cash > workshop.budget { found.push(:budget(cash)) }
  found
}

// The plan with its new figures and its raises, before anything is shared out.
pub fn with_raises(plan: Plan, workshop: Workshop, rows: [Applicant]) -> Plan {
  known = plan.entries.map(entry => row_for(entry, rows) else entry.applicant)
  var raised = Plan(workshop, known + rows.filter(row => not known.has(row)))
  for at, entry in plan.entries {
    if entry.status is :declined { raised.withdraw(at) }
    if entry.status is :offered(held) and raised_award(entry, rows) is some(award) {
      raised.make_offer(at, Offer { ..held, cash: award.cash })
    }
  }

  raised
}

// What holds after every call

// NOTES.md's rules for offers, with a unit of 1. In `before`, any declines and raises are recorded,
// but nothing is shared out.
pub fn expect_rules(before: Plan, after: Plan) {
  awards = after.entries.filter_map(award_of)
  expect fits(awards, before.workshop)
  is_on_hold = before.workshop.hold_top_ups
  if is_on_hold {
    expect after.entries.map(award_of) == without_top_ups(before, after)
  } else {
    expect_top_ups(before, after)
  }

  is_spent = awards.sum(award => award.cash) == before.workshop.budget
  committed = without_top_ups(before, after).filter_map(award => award)

  for at, entry in after.entries {
    applicant = entry.applicant
    expect (entry.status is :declined) == (before.entries[at].status is :declined)
    if entry.status is :self_funded { expect needed(applicant) == 0 }
    if entry.status is :waiting {
      for least in least_awards(applicant, before.workshop) {
        expect not fits(committed + [least], before.workshop)
      }
    }

    if award_of(entry) is some(award) {
      value = worth(award, applicant)
      expect 0 < needed(applicant) <= value <= costs(applicant)
      expect award.cash == 0 or value <= unfunded(applicant)
      expect is_on_hold or is_spent or value >= unfunded(applicant)
    }

    if award_of(before.entries[at]) is some(held) {
      expect award_of(entry) is some(now) and now.cash >= held.cash and has_nights_of(now, held)
    }
  }
}
