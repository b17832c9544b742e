// Who has been offered what. This module is the only one that can change a Plan, and it refuses any
// offer that would break a rule, so the code that chooses offers needn't be trusted.
pub module

import time { Date }
import ./mistakes { Mistake, has_no_mistakes }
import ./offer { Offer }
import ./terms {
  bed_worth, capacity, cash_needed, covers, is_suitable, keeps_nights, needed, real_costs,
}
import ./workshop { Applicant, Count, Stay, Workshop, Yen }

pub type Status =
  | waiting
  | offered(Offer)
  | declined
  | self_funded  // Their minimum is nothing, so they can come without an offer.

pub data Entry { applicant: Applicant, status: Status }

pub table Refusal | message: Str {
  not_asking      | "goes to someone who isn't asking for one"
  unsuitable      | "doesn't suit their minimum, their costs or their dates"
  smaller         | "is smaller than the one they have"
  over_budget     | "exceeds the budget"
  no_bed          | "exceeds the guesthouse's beds"
}

// The entries are in the order of the applications.
pub type Plan {
  pub readonly workshop: Workshop,
  pub readonly entries: List<Entry>,
  pub readonly cash_left: Yen,
}
  claim every entry in @entries {
    if entry.status is :offered(offer) { is_suitable(offer, entry.applicant) }
  }
  // Every bed has at least one night.
  claim every entry in @entries {
    if promised_bed(entry) is some(bed) { covers(bed, bed.arrives) }
  }
  // A Yen is never negative, so the offers are within the budget.
  claim @entries.sum(entry => promised_cash(entry)) + @cash_left == @workshop.budget
  claim every night: Date { guest_count(@entries, night) <= capacity(@workshop, night) }
  // Nobody who needs support is passed over as self-funded, and nobody else waits or has an offer.
  claim every entry in @entries {
    entry.status is :declined or (entry.status is :self_funded) == (needed(entry.applicant) == 0)
  }
  claim has_no_mistakes(@entries.map(entry => entry.applicant))
  claim every method { honors(self, old self) }

// These repeat the methods below on purpose, so that a slip in one can't change the claims too.
pub spec fn promised_cash(entry: Entry) -> Int {
  :offered(offer) = entry.status else return 0
  offer.cash
}

pub spec fn promised_bed(entry: Entry) -> Stay? {
  :offered(offer) = entry.status else return none
  offer.bed
}

pub spec fn is_guest(entry: Entry, night: Date) -> Bool {
  promised_bed(entry) is some(stay) and covers(stay, night)
}

pub spec fn guest_count(entries: [Entry], night: Date) -> Int {
  entries.count(entry => is_guest(entry, night))
}

pub spec fn Plan.has_room(self, stay: Stay) -> Bool {
  every night: Date {
    if covers(stay, night) { guest_count(@entries, night) < capacity(@workshop, night) }
  }
}

// Making this offer to the applicant at this position would break no rule.
pub spec fn Plan.allows(self, at: Int, offer: Offer) -> Bool {
  entry = @entries.get(at) else return false
  entry.status is :waiting | :offered(_)
    and is_suitable(offer, entry.applicant)
    and 0 <= offer.cash - promised_cash(entry) <= @cash_left
    and keeps_nights(offer.bed, promised_bed(entry))
    and every night: Date {
      if offer.bed is some(stay) and covers(stay, night) and not is_guest(entry, night) {
        guest_count(@entries, night) < capacity(@workshop, night)
      }
    }
}

// The later plan is for the same workshop and people. Whoever had declined still has, and every
// offer has at least its cash and all of its nights, unless it has been declined.
pub spec fn honors(later: Plan, earlier: Plan) -> Bool {
  identical(later.workshop, earlier.workshop)
    and later.entries.size == earlier.entries.size
    and every at in 0..earlier.entries.size { follows(later.entries[at], earlier.entries[at]) }
}

// The same, and nobody else has declined, so every offer still stands.
pub spec fn only_adds_to(later: Plan, earlier: Plan) -> Bool {
  honors(later, earlier) and every at in 0..earlier.entries.size {
    (later.entries[at].status is :declined) == (earlier.entries[at].status is :declined)
  }
}

// The same, and nobody else has an offer, so the two differ only in the size of their offers.
pub spec fn only_tops_up(later: Plan, earlier: Plan) -> Bool {
  only_adds_to(later, earlier) and every at in 0..earlier.entries.size {
    (later.entries[at].status is :offered(_)) == (earlier.entries[at].status is :offered(_))
  }
}

// The two plans have the same workshop and people, and offer the same nights to the same ones.
pub spec fn only_cash_differs(later: Plan, earlier: Plan) -> Bool {
  identical(later.workshop, earlier.workshop)
    and later.entries.size == earlier.entries.size
    and every at, was in earlier.entries { is_same_but_for_cash(later.entries[at], was) }
}

spec fn is_same_but_for_cash(now: Entry, was: Entry) -> Bool {
  now.applicant == was.applicant
    and if was.status is :offered(held) {
      now.status is :offered(offer) and offer.bed == held.bed
    } else {
      now.status == was.status
    }
}

spec fn follows(now: Entry, was: Entry) -> Bool {
  if now.applicant != was.applicant { return false }
  if now.status is :declined { return true }
  match was.status {
    :offered(held) => now.status is :offered(offer)
      and offer.cash >= held.cash
      and keeps_nights(offer.bed, held.bed)
    :declined => false
    :waiting | :self_funded => true
  }
}

// In any plan, nobody makes a profit on the trip or has a bed for a night when they aren't there.
pub proof fn no_offer_is_excessive(plan: Plan, at: Size, night: Date) {
  require at < plan.entries.size

  spec entry = plan.entries[at]
  claim if entry.status is :offered(offer) {
    offer.cash + bed_worth(entry.applicant, offer.bed) <= real_costs(entry.applicant)
  }

  claim if is_guest(entry, night) { covers(entry.applicant.stay, night) }
}

internal fn Entry.without_offer(applicant: Applicant) -> Entry {
  Entry { applicant, status: if applicant.minimum() == 0 { :self_funded } else { :waiting } }
}

pub fn Entry.cash(self) -> Yen {
  if @status is :offered(offer) { offer.cash } else { 0 }
}

pub fn Entry.bed(self) -> Stay? {
  if @status is :offered(offer) { offer.bed } else { none }
}

pub fn Entry.has_bed_on(self, night: Date) -> Bool {
  @status is :offered(offer) and offer.has_bed_on(night)
}

// A plan with no offers yet.
pub fn Plan.new(workshop: Workshop, applicants: [Applicant]) -> Plan fails Mistake {
  claim succeeds == has_no_mistakes(applicants)
  claim if succeeds { result.is_for(workshop, applicants) }
  claim if succeeds {
    result.entries.all(entry => entry.status is :waiting | :self_funded)
  }

  mistakes.check_applicants(applicants)
  Plan { workshop, entries: applicants.map(Entry.without_offer), cash_left: workshop.budget }
}

// A plan whose offers and statuses the caller proves are allowed.
internal fn Plan.with_entries(workshop: Workshop, entries: [Entry]) -> Plan fails Mistake {
  proved require are_allowed(entries, workshop)
  claim succeeds == has_no_mistakes(entries.map(entry => entry.applicant))
  claim if succeeds {
    identical(result.workshop, workshop) and result.entries == entries
  }

  mistakes.check_applicants(entries.map(entry => entry.applicant))
  Plan { workshop, entries, cash_left: workshop.budget - entries.sum(entry => entry.cash()) }
}

// A draft in which the offers have these amounts. It's a new plan, since no plan's offers shrink.
internal fn Plan.with_less_cash(self, amounts: [Yen]) -> Plan {
  proved require amounts.size == @entries.size and every at, entry in @entries {
    if entry.status is :offered(held) {
      cash_needed(entry.applicant, held.bed) <= amounts[at] <= held.cash
    } else {
      amounts[at] == 0
    }
  }

  claim only_cash_differs(result, self)
  claim every at, entry in result.entries { promised_cash(entry) == amounts[at] }

  entries = @positions().map(at => @entries[at].with_cash(amounts[at]))
  cash_left = @workshop.budget - entries.sum(entry => entry.cash())
  Plan { workshop: copy @workshop, entries, cash_left }
}

fn Entry.with_cash(self, cash: Yen) -> Entry {
  :offered(held) = @status else return self
  Entry { ..self, status: :offered(Offer { ..held, cash }) }
}

internal spec fn are_allowed(entries: [Entry], workshop: Workshop) -> Bool {
  (every entry in entries { is_allowed(entry) })
    and entries.sum(entry => promised_cash(entry)) <= workshop.budget
    and every night: Date { guest_count(entries, night) <= capacity(workshop, night) }
}

internal spec fn is_allowed(entry: Entry) -> Bool {
  match entry.status {
    :offered(offer) => needed(entry.applicant) > 0 and is_suitable(offer, entry.applicant)
    :waiting => needed(entry.applicant) > 0
    :self_funded => needed(entry.applicant) == 0
    :declined => true
  }
}

pub spec fn Plan.is_for(self, workshop: Workshop, applicants: [Applicant]) -> Bool {
  identical(@workshop, workshop)
    and @entries.size == applicants.size
    and every at in 0..applicants.size { @entries[at].applicant == applicants[at] }
}

pub fn Plan.positions(self) -> List<Size> { List.filled_by(@entries.size, at => at) }

pub fn Plan.student_offer_count(self) -> Count {
  @entries.count(entry => entry.applicant.is_student and entry.status is :offered(_))
}

pub fn Plan.guests_on(self, night: Date) -> Count {
  @entries.count(entry => entry.has_bed_on(night))
}

pub fn Plan.free_beds_on(self, night: Date) -> Count {
  claim result == capacity(@workshop, night) - guest_count(@entries, night)

  @workshop.beds_on(night) - @guests_on(night)
}

fn Plan.can_lodge(self, entry: Entry, stay: Stay) -> Bool {
  claim result == every night: Date {
    if covers(stay, night) and not is_guest(entry, night) {
      guest_count(@entries, night) < capacity(@workshop, night)
    }
  }

  entry.bed() == stay or stay.arrives.through(stay.departs).all(night => {
    not stay.has(night) or entry.has_bed_on(night) or @free_beds_on(night) > 0
  })
}

// Why this offer can't be made to the applicant at this position, or none if it can.
pub fn Plan.refusal(self, at: Size, offer: Offer) -> Refusal? {
  claim (result is none) == @allows(at, offer)

  entry = @entries[at]
  if entry.status is :declined | :self_funded { return :not_asking }
  if not offer.suits(entry.applicant) { return :unsuitable }
  if offer.cash < entry.cash() { return :smaller }
  if entry.bed() is some(held) and not (offer.bed is some(bed) and held.is_within(bed)) {
    return :smaller
  }

  if offer.cash - entry.cash() > @cash_left { return :over_budget }
  if offer.bed is some(stay) and not @can_lodge(entry, stay) { return :no_bed }
  none
}

// Makes an offer to the applicant at this position, or improves the one that they have.
pub fn Plan.make_offer(edit self, at: Size, offer: Offer) fails Refusal {
  claim succeeds == (old self).allows(at, offer)
  claim if fails { identical(self, old self) }
  claim if succeeds { only_status_changed(self, old self, at, :offered(offer)) }

  if @refusal(at, offer) is some(refusal) { fail refusal }
  @cash_left -= offer.cash - @entries[at].cash()
  @entries[at].status = :offered(offer)
}

// The same, for an offer that the caller proves is allowed.
pub fn Plan.grant(edit self, at: Size, offer: Offer) {
  proved require @allows(at, offer)
  claim never panics
  claim only_status_changed(self, old self, at, :offered(offer))
  claim @cash_left == old @cash_left + promised_cash((old @entries)[at]) - offer.cash
  claim every night: Date {
    guest_count(@entries, night)
      == guest_count(old @entries, night)
        - Int(is_guest((old @entries)[at], night))
        + Int(is_guest(@entries[at], night))
  }

  @make_offer(at, offer) catch _ { never }
}

// Records that the applicant at this position isn't coming, which frees their cash and their bed.
pub fn Plan.withdraw(edit self, at: Size) {
  claim only_status_changed(self, old self, at, :declined)

  @cash_left += @entries[at].cash()
  @entries[at].status = :declined
}

pub spec fn only_status_changed(later: Plan, earlier: Plan, at: Int, status: Status) -> Bool {
  later.entries.size == earlier.entries.size and every index in 0..earlier.entries.size {
    later.entries[index].status == if index == at { status } else { earlier.entries[index].status }
  }
}
