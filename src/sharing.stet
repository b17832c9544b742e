// Shares out a plan's free cash and beds. It invites people, tops up the offers, and rounds them.
import ./floors { Floors, floor_at, has_at_least }
import ./invitation { invite, no_bed_is_passed_over, nobody_waits_needlessly, only_invites }
import ./plan { Plan, only_adds_to, only_cash_differs, only_tops_up, promised_bed, promised_cash }
import ./rounding { is_rounding_of }
import ./search { Effort }
import ./terms { cash_needed, needed }
import ./top_up
import ./workshop { Count }

// The floors are the cash that people held before this command.
pub fn share_what_is_left(edit plan: Plan, floors: Floors, max_steps: Count) -> Effort {
  proved require has_at_least(plan, floors)
  claim keeps_all_but_cash(plan, old plan) and has_at_least(plan, floors)
  claim is_shared_out(plan, old plan)

  effort = invite(edit plan, max_steps)
  if not plan.workshop.hold_top_ups {
    spec invited = plan
    safe_floors = Floors.held_in(plan)
    top_up.add_beds(edit plan)
    top_up.add_cash(edit plan)
    if plan.workshop.cash_unit > 1 {
      spec exact = plan
      plan = rounding.in_round_amounts(plan, floors, safe_floors)
      prove is_topped_up(exact, invited)
      proof larger_offers_leave_less(plan, invited)
      prove every at, entry in plan.entries {
        cash_needed(entry.applicant, promised_bed(entry)) <= floor_at(safe_floors, at)
          or promised_cash(entry) == 0
      }

      prove is_topped_up_and_rounded(plan, invited)
    }
  }

  effort
}

// People were invited at their minimum until the leftovers could bring nobody else. Only then, and
// unless that's on hold, were the offers topped up with all that they could use, and rounded.
pub spec fn is_shared_out(later: Plan, earlier: Plan) -> Bool {
  any invited: Plan {
    only_invites(invited, earlier)
      and no_bed_is_passed_over(invited, earlier)
      and nobody_waits_needlessly(invited)
      and if later.workshop.hold_top_ups {
        only_tops_up(later, invited) and later.entries == invited.entries
      } else if later.workshop.cash_unit == 1 {
        is_topped_up(later, invited)
      } else {
        is_topped_up_and_rounded(later, invited)
      }
  }
}

spec fn is_topped_up(later: Plan, invited: Plan) -> Bool {
  only_tops_up(later, invited) and top_up.leaves_no_cash_idle(later)
}

// Any cash that was topped up is a multiple, and rounding freed none that could bring someone.
spec fn is_topped_up_and_rounded(later: Plan, invited: Plan) -> Bool {
  (any exact: Plan {
    is_topped_up(exact, invited) and is_rounding_of(later, exact)
  })
    and (later.cash_left <= invited.cash_left or nobody_waits_needlessly(later))
    and later.entries.size == invited.entries.size
    and every at, entry in later.entries {
      promised_cash(entry) % later.workshop.cash_unit == 0
        or promised_cash(entry) <= promised_cash(invited.entries[at])
    }
}

// The workshop, the people and the declines are the same, and nobody has lost an offer or a night.
spec fn keeps_all_but_cash(later: Plan, earlier: Plan) -> Bool {
  any exact: Plan {
    only_adds_to(exact, earlier) and only_cash_differs(later, exact)
  }
}

// Nobody waits while the plan holds back cash that would bring them.
pub proof fn no_cash_is_withheld(later: Plan, earlier: Plan) {
  require is_shared_out(later, earlier)

  claim every entry in later.entries {
    if entry.status is :waiting { needed(entry.applicant) > later.cash_left }
  }

  prove every invited: Plan {
    if only_tops_up(later, invited) or is_topped_up_and_rounded(later, invited) {
      every at, entry in later.entries {
        if entry.status is :waiting { invited.entries[at] == entry }
      }
    }
  }

  prove every invited: Plan {
    if only_tops_up(later, invited) { later.cash_left <= invited.cash_left }
  }
}

proof fn larger_offers_leave_less(later: Plan, earlier: Plan) {
  require later.workshop.budget == earlier.workshop.budget
  require later.entries.size == earlier.entries.size

  claim later.cash_left <= earlier.cash_left
    or any at, was in earlier.entries { promised_cash(later.entries[at]) < promised_cash(was) }
}
