// Shares out what's left once nobody else can be brought.
import ./offer { Offer }
import ./plan { Entry, Plan, only_adds_to }
import ./workshop { Yen }

// Gives spare beds to those who hold cash alone, with the highest priority first. Their cash can't
// be cut, so it passes over anyone for whom the two together would be too much.
pub fn add_beds(edit plan: Plan) {
  claim only_adds_to(plan, old plan)

  order = plan.positions().sorted_by(at => -plan.entries[at].applicant.priority)
  for at in order {
    :offered(held) = plan.entries[at].status else continue
    with_bed = Offer { cash: held.cash, bed: plan.workshop.bed_for(plan.entries[at].applicant) }
    if plan.refusal(at, with_bed) is none { raise(edit plan, at, with_bed) }
  }
}

// Pays the same fraction of what each person with an offer would still pay from their own pocket.
pub fn add_cash(edit plan: Plan) {
  claim only_adds_to(plan, old plan)

  shares = share_out(plan.cash_left, plan.entries.map(out_of_pocket))
  for at, share in shares {
    if share == 0 { continue }
    entry = plan.entries[at]
    raise(edit plan, at, Offer { cash: entry.cash() + share, bed: entry.bed() })
  }
}

fn raise(edit plan: Plan, at: Size, larger: Offer) {
  plan.make_offer(at, larger) catch _ { panic("a top-up breaks a rule") }
}

// The costs that neither an offer nor the applicant's own funding covers, or 0 if there's no offer.
pub fn out_of_pocket(entry: Entry) -> Yen {
  :offered(held) = entry.status else return 0
  offer.most_cash(entry.applicant, held.bed) - held.cash
}

// Splits the cash in proportion to the needs, in whole yen.
fn share_out(cash: Yen, needs: [Yen]) -> List<Yen> {
  // Every yen is used, unless every need is met, and nobody gets more than they need.
  claim result.sum() == min(cash, needs.sum())
  claim result.size == needs.size and every at in 0..needs.size { result[at] <= needs[at] }

  total = needs.sum()
  if total <= cash { return needs }

  // The fraction of a yen that's rounded off one share is carried into the next.
  var shares = List<Yen>(), carry = i128(0)
  for at, need in needs {
    invariant 0 <= carry < total and shares.sum() * total + carry == cash * needs[..at].sum()
    invariant shares.size == at and every done in 0..at { shares[done] <= needs[done] }

    due = i128(cash) * need + carry
    shares.push(Int(due / total))
    carry = due % total
  }

  shares
}
