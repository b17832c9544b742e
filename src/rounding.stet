// Turns the offers' cash into multiples of the workshop's unit, as far as the other rules allow.
import ./floors { Floors, floor_at, has_at_least }
import ./invitation { invite, nobody_waits_needlessly }
import ./offer { Offer }
import ./plan { Entry, Plan, only_cash_differs, promised_bed, promised_cash }
import ./terms { cash_needed }
import ./top_up { still_to_pay }
import ./workshop { CashUnit, Yen }

// Rounds the offers, and takes none below its floor.
//
// Spare nights may cover part of a raise or a new offer, so rounding can take back cash that the
// invitations and the beds were worked out with. If a repeat would then change those, it starts
// again with the safe floors, which are that cash.
pub fn in_round_amounts(exact: Plan, floors: Floors, safe_floors: Floors) -> Plan {
  proved require has_at_least(exact, floors) and has_at_least(exact, safe_floors)
  proved require every at, entry in exact.entries {
    entry.status is :declined or floor_at(safe_floors, at) >= floor_at(floors, at)
  }

  claim is_rounding_of(result, exact) and has_at_least(result, floors)
  claim has_at_least(result, safe_floors) or nobody_waits_needlessly(result)
  claim every at, entry in result.entries {
    promised_cash(entry) % exact.workshop.cash_unit == 0
      or promised_cash(entry)
        <= max(floor_at(safe_floors, at), cash_needed(entry.applicant, promised_bed(entry)))
  }

  plan = round_cash(exact, floors)
  takes_nothing_back = plan.positions().all(at => plan.entries[at].cash() >= safe_floors.at(at))
  if takes_nothing_back or is_settled(plan) { return plan }
  round_cash(exact, safe_floors)
}

// Whether sharing out what's left would invite nobody and grow no bed.
fn is_settled(plan: Plan) -> Bool {
  claim if result { nobody_waits_needlessly(plan) }

  var repeated = copy plan
  _ = invite(edit repeated, max_steps: 0)
  spec invited = repeated
  top_up.add_beds(edit repeated)

  // Neither call takes anything back, so if nothing changed in the end, nothing did in between.
  prove if repeated.entries == plan.entries { invited.entries == plan.entries }
  repeated.entries == plan.entries
}

// Rounds each offer down, though not below its floor, and then hands out the cash that's left.
fn round_cash(exact: Plan, floors: Floors) -> Plan {
  proved require has_at_least(exact, floors)
  claim is_rounding_of(result, exact) and has_at_least(result, floors)
  claim every at, entry in result.entries {
    is_round_or_least(entry, floor_at(floors, at), exact.workshop.cash_unit)
  }

  unit = exact.workshop.cash_unit
  amounts = exact.positions().map(at => rounded_down(exact.entries[at], floors.at(at), unit))
  var plan = exact.with_less_cash(amounts)
  raise_in_rounds(edit plan)
  plan
}

// Only the cash differs, no offer has less than its exact amount rounded down, and none can rise.
pub spec fn is_rounding_of(plan: Plan, exact: Plan) -> Bool {
  only_cash_differs(plan, exact) and no_offer_can_rise(plan) and every at, was in exact.entries {
    promised_cash(plan.entries[at])
      >= promised_cash(was) - promised_cash(was) % exact.workshop.cash_unit
  }
}

// Their cash is a multiple, unless a yen less would be below their floor or their minimum.
spec fn is_round_or_least(entry: Entry, floor: Int, unit: CashUnit) -> Bool {
  promised_cash(entry) % unit == 0
    or promised_cash(entry) == max(floor, cash_needed(entry.applicant, promised_bed(entry)))
}

spec fn no_offer_can_rise(plan: Plan) -> Bool {
  every at in 0..plan.entries.size { not can_rise(plan, at) }
}

spec fn can_rise(plan: Plan, at: Int) -> Bool {
  entry = plan.entries.get(at) else return false
  rise = plan.workshop.cash_unit - promised_cash(entry) % plan.workshop.cash_unit
  rise <= plan.cash_left and rise <= still_to_pay(entry)
}

// Each offer is as it was, or its cash has risen to a multiple.
spec fn only_rises(later: Plan, earlier: Plan) -> Bool {
  only_cash_differs(later, earlier) and every at, was in earlier.entries {
    cash = promised_cash(later.entries[at])
    cash == promised_cash(was)
      or (cash > promised_cash(was) and cash % earlier.workshop.cash_unit == 0)
  }
}

// An offer has to be enough for its holder to come, even if that leaves it between two multiples.
fn rounded_down(entry: Entry, floor: Yen, unit: CashUnit) -> Yen {
  :offered(held) = entry.status else return 0
  lowest = max(floor, offer.least_cash(entry.applicant, held.bed))
  max(held.cash - held.cash % unit, lowest)
}

// In each round, every offer that can rises to its next multiple, with the highest priority first.
fn raise_in_rounds(edit plan: Plan) {
  claim only_rises(plan, old plan) and no_offer_can_rise(plan)

  var rising = plan.positions().sorted_by(at => -plan.entries[at].applicant.priority)
  while not rising.is_empty() {
    invariant every row: Size {
      if can_rise(plan, row) { rising.has(row) }
    }

    // An offer that can't rise now never will, so later rounds needn't spend time on it.
    var risen = List<Size>()
    for index, at in rising {
      invariant every row: Size {
        if can_rise(plan, row) { risen.has(row) or rising[index..].has(row) }
      }

      if raise(edit plan, at) { risen.push(at) }
    }

    rising = risen
  }
}

// Raises the offer at this position to its next multiple. Returns false if it can't.
fn raise(edit plan: Plan, at: Size) -> Bool {
  claim result == can_rise(old plan, at) and only_rises(plan, old plan)
  claim every row: Size {
    if can_rise(plan, row) { can_rise(old plan, row) }
  }

  :offered(held) = plan.entries[at].status else return false
  unit = plan.workshop.cash_unit
  rise = unit - held.cash % unit
  if rise > min(plan.cash_left, top_up.out_of_pocket(plan.entries[at])) { return false }

  plan.grant(at, Offer { ..held, cash: held.cash + rise })
  true
}
