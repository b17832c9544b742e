// Turns the offers' cash into multiples of the workshop's unit, as far as the other rules allow.
import ./offer { Offer }
import ./plan { Entry, Plan }
import ./top_up
import ./workshop { CashUnit, Yen }

// Rounds each offer down, though not below its floor, and then hands out the cash that's left.
// A row past the end of `floors` has none.
pub fn round_cash(exact: Plan, floors: [Yen]) -> Plan {
  unit = exact.workshop.cash_unit
  amounts =
    exact.positions().map(at => rounded_down(exact.entries[at], floors.get(at) else 0, unit))
  var plan = exact.with_less_cash(amounts)
  raise_in_rounds(edit plan)
  plan
}

// An offer has to be enough for its holder to come, even if that leaves it between two multiples.
fn rounded_down(entry: Entry, floor: Yen, unit: CashUnit) -> Yen {
  :offered(held) = entry.status else return 0
  lowest = max(floor, offer.least_cash(entry.applicant, held.bed))
  max(held.cash - held.cash % unit, lowest)
}

// In each round, every offer that can rises to its next multiple, with the highest priority first.
fn raise_in_rounds(edit plan: Plan) {
  var rising = plan.positions().sorted_by(at => -plan.entries[at].applicant.priority)
  while not rising.is_empty() {
    // An offer that can't rise now never will, so later rounds needn't spend time on it.
    var risen = List<Size>()
    for at in rising {
      if raise(edit plan, at) { risen.push(at) }
    }

    rising = risen
  }
}

// Raises the offer at this position to its next multiple. Returns false if it can't.
fn raise(edit plan: Plan, at: Size) -> Bool {
  :offered(held) = plan.entries[at].status else return false
  unit = plan.workshop.cash_unit
  rise = unit - held.cash % unit
  if rise > min(plan.cash_left, top_up.out_of_pocket(plan.entries[at])) { return false }

  plan.grant(at, Offer { ..held, cash: held.cash + rise })
  true
}
