// The amounts below which rounding may not take a plan's offers.
import ./plan { Plan, promised_cash }
import ./workshop { Yen }

// Floors are the cash that each row held at some earlier point. A row that came later held nothing.
pub type Floors { by_row: List<Yen> }

pub fn Floors.zero() -> Floors { Floors { by_row: [] } }

pub fn Floors.held_in(plan: Plan) -> Floors {
  Floors { by_row: plan.entries.map(entry => entry.cash()) }
}

pub fn Floors.at(self, row: Size) -> Yen { @by_row.get(row) else 0 }

// This repeats `Floors.at` on purpose, so that a slip in that can't change the claims too.
pub spec fn floor_at(floors: Floors, row: Int) -> Int { floors.by_row.get(row) else 0 }

pub spec fn has_at_least(plan: Plan, floors: Floors) -> Bool {
  every at, entry in plan.entries {
    entry.status is :declined or promised_cash(entry) >= floor_at(floors, at)
  }
}
