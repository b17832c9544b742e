// Shares out what's left once nobody else can be brought.
import ./offer { Offer }
import ./plan { Entry, Plan, honors }
import ./workshop { Yen }

// Pays the same fraction of what each person with an offer would still pay from their own pocket.
pub fn add_cash(edit plan: Plan) {
  claim honors(plan, old plan)

  shares = share_out(plan.cash_left, plan.entries.map(out_of_pocket))
  for at, share in shares {
    if share == 0 { continue }
    entry = plan.entries[at]
    plan.make_offer(at, Offer { cash: entry.cash() + share, bed: entry.bed() }) catch _ {
      panic("a top-up breaks a rule")
    }
  }
}

// The costs that neither an offer nor the applicant's own funding covers, or 0 if there's no offer.
pub fn out_of_pocket(entry: Entry) -> Yen {
  :offered(held) = entry.status else return 0
  offer.most_cash(entry.applicant, held.bed) - held.cash
}

// Splits the cash in proportion to the needs, in whole yen.
fn share_out(cash: Yen, needs: [Yen]) -> List<Yen> {
  // Every yen is used, unless every need is met, and nobody gets more than they need.
  claim result.sum() == min(cash, needs.sum())
  claim result.size == needs.size and every at in 0..needs.size { result[at] <= needs[at] }

  total = needs.sum()
  if total <= cash { return needs }

  // The fraction of a yen that's rounded off one share is carried into the next.
  var shares = List<Yen>(), carry = i128(0)
  for at, need in needs {
    invariant 0 <= carry < total and shares.sum() * total + carry == cash * needs[..at].sum()
    invariant shares.size == at and every done in 0..at { shares[done] <= needs[done] }

    due = i128(cash) * need + carry
    shares.push(Int(due / total))
    carry = due % total
  }

  shares
}
