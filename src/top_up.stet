// Shares out what's left once nobody else can be brought.
import time { Date }
import ./offer { Offer }
import ./plan { Entry, Plan, only_tops_up }
import ./runs { runs_within }
import ./terms { bed_worth, unfunded }
import ./workshop { Applicant, Stay, Yen }

// Gives spare nights to those who hold offers, with the highest priority first.
pub fn add_beds(edit plan: Plan) {
  claim only_tops_up(plan, old plan)

  nights = plan.workshop.open_nights()
  var free = Set.of(nights.filter(night => plan.free_beds_on(night) > 0))
  order = plan.positions().sorted_by(at => -plan.entries[at].applicant.priority)
  for at in order {
    :offered(held) = plan.entries[at].status else continue
    applicant = plan.entries[at].applicant
    available = nights.filter(night => held.has_bed_on(night) or free.has(night))
    beds = runs_within(applicant.stay, available).filter_map(run => grown_bed(applicant, held, run))
    bed = beds.min_by(each => -each.night_count()) else continue
    if held.bed == bed { continue }

    plan.make_offer(at, Offer { cash: held.cash, bed }) catch _ {
      panic("a bed only grows into free nights that the cash doesn't pay for")
    }

    free.retain(night => not bed.has(night) or plan.free_beds_on(night) > 0)
  }
}

// The longest bed in this run that keeps the offer's nights, and the earliest if there's a tie.
// Cash can't be cut, so the bed stops short of any night that the cash pays for.
fn grown_bed(applicant: Applicant, held: Offer, run: Stay) -> Stay? {
  if applicant.hotel_per_night == 0 { return none }
  unpaid_nights = (applicant.gap() - held.cash) / applicant.hotel_per_night
  length = if held.cash == 0 { run.night_count() } else { min(run.night_count(), unpaid_nights) }
  if length == 0 { return none }

  var first_day: Int = run.arrives.day_number()
  if held.bed is some(bed) {
    if not bed.is_within(run) { return none }
    first_day = max(first_day, bed.departs.day_number() - length)
  }

  Stay {
    arrives: Date.from_day_number(first_day),
    departs: Date.from_day_number(first_day + length),
  }
}

// Pays the same fraction of what each person with an offer would still pay from their own pocket.
pub fn add_cash(edit plan: Plan) {
  claim only_tops_up(plan, old plan)
  claim leaves_no_cash_idle(plan)

  spec needs = plan.entries.map(entry => still_to_pay(entry))
  shares = share_out(plan.cash_left, plan.entries.map(out_of_pocket))
  prove shares.sum() == min(plan.cash_left, needs.sum())
  for at, share in shares {
    invariant only_tops_up(plan, old plan)
    invariant plan.cash_left == old plan.cash_left - shares[..at].sum()
    invariant every index, entry in plan.entries {
      still_to_pay(entry) == needs[index] - if index < at { shares[index] } else { 0 }
    }

    if share == 0 { continue }
    entry = plan.entries[at]
    plan.grant(at, Offer { cash: entry.cash() + share, bed: entry.bed() })
  }
}

// Cash is only left over if nobody with an offer has anything more to pay.
pub spec fn leaves_no_cash_idle(plan: Plan) -> Bool {
  plan.cash_left == 0 or every entry in plan.entries { still_to_pay(entry) == 0 }
}

pub spec fn still_to_pay(entry: Entry) -> Int {
  :offered(held) = entry.status else return 0
  max(unfunded(entry.applicant) - bed_worth(entry.applicant, held.bed) - held.cash, 0)
}

// The costs that neither an offer nor the applicant's own funding covers, or 0 if there's no offer.
pub fn out_of_pocket(entry: Entry) -> Yen {
  claim result == still_to_pay(entry)

  :offered(held) = entry.status else return 0
  offer.most_cash(entry.applicant, held.bed) - held.cash
}

// Splits the cash in proportion to the needs, in whole yen.
fn share_out(cash: Yen, needs: [Yen]) -> List<Yen> {
  // Every yen is used, unless every need is met, and nobody gets more than they need.
  claim result.sum() == min(cash, needs.sum())
  claim result.size == needs.size and every at in 0..needs.size { result[at] <= needs[at] }

  total = needs.sum()
  if total <= cash { return needs }

  // The fraction of a yen that's rounded off one share is carried into the next.
  var shares = List<Yen>(), carry = i128(0)
  for at, need in needs {
    invariant 0 <= carry < total and shares.sum() * total + carry == cash * needs[..at].sum()
    invariant shares.size == at and every done in 0..at { shares[done] <= needs[done] }

    due = i128(cash) * need + carry
    shares.push(Int(due / total))
    carry = due % total
  }

  shares
}
