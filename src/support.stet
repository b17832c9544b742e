// The library's entry point. It shares a workshop's travel money and beds among its applicants.
pub module

import ./invitation { invite, no_bed_is_passed_over, nobody_waits_needlessly, only_invites }
import ./mistakes { Mistake, has_no_mistakes }
import ./obstacles { BrokenPromises }
import ./plan {
  Entry, Plan, honors, only_adds_to, only_cash_differs, only_tops_up, promised_bed, promised_cash,
}
import ./revision { can_carry_over, gives_every_obstacle, is_carried_over }
import ./rounding { has_at_least, is_rounding_of }
import ./search
import ./spelling
import ./terms { cash_needed, is_same_name, keeps_nights, needed }
import ./top_up
import ./workshop { Applicant, Count, Workshop, Yen }

pub type Effort = search.Effort

pub const default_steps = 5_000_000

pub data Outcome { plan: Plan, effort: Effort }

pub data UnknownName { name: Text }

UnknownName is Shown {
  fn text(self) -> Text { "no applicant is named \"{@name}\"" }
}

// Makes the first offers. Fails if an application has a mistake in it.
pub fn allocate(
  workshop: Workshop,
  applicants: [Applicant],
  max_steps: Count = default_steps,
) -> Outcome fails Mistake {
  claim succeeds == has_no_mistakes(applicants)
  claim if succeeds { result.plan.is_for(workshop, applicants) }
  claim if succeeds {
    result.plan.entries.all(entry => entry.status is not :declined)
  }

  claim if succeeds { is_shared_out(result.plan, Plan(workshop, applicants)) }

  // If the budget alone could bring anyone who needs support, then someone gets an offer.
  claim if succeeds and applicants.any(applicant => 0 < needed(applicant) <= workshop.budget) {
    result.plan.entries.any(entry => entry.status is :offered(_))
  }

  var plan = Plan(workshop, applicants)
  spec empty = plan
  effort = share_what_is_left(edit plan, [], max_steps)
  proof no_cash_is_withheld(plan, empty)

  Outcome { plan, effort }
}

// Records that these people aren't coming, and reallocates what they held. Fails with `UnknownName`
// if one of them never applied.
pub fn decline(plan: Plan, names: [Text], max_steps: Count = default_steps) -> Outcome
    fails UnknownName {
  claim succeeds == every name in names {
    any entry in plan.entries { is_same_name(entry.applicant.name, name) }
  }

  claim if succeeds { only_these_declined(result.plan, plan, names) }
  claim if succeeds { is_shared_out(result.plan, plan) }

  reallocate(plan, names.map(name => position_of(plan, name)), max_steps)
}

// Brings a plan up to date with the workshop and the applications as they now stand, and shares out
// what's free. Fails if an application has a mistake in it, or if a promise couldn't be kept.
pub fn update(
  earlier: Plan,
  workshop: Workshop,
  applicants: [Applicant],
  max_steps: Count = default_steps,
) -> Outcome fails Mistake | BrokenPromises {
  claim succeeds == can_carry_over(earlier, workshop, applicants)
  claim (fails Mistake) == not has_no_mistakes(applicants)
  claim if fails BrokenPromises(broken) {
    gives_every_obstacle(broken, earlier, workshop, applicants)
  }

  claim if succeeds { keeps_promises(result.plan, earlier) }
  claim if succeeds { is_up_to_date(result.plan, workshop, applicants) }
  claim if succeeds {
    any raised: Plan {
      is_carried_over(raised, earlier, workshop, applicants) and is_shared_out(result.plan, raised)
    }
  }

  var plan = revision.carry_over(earlier, workshop, applicants)
  spec carried = plan
  prove is_up_to_date(carried, workshop, applicants)
  effort = share_what_is_left(edit plan, earlier.cash_by_row(), max_steps)
  prove every at, was in carried.entries { plan.entries[at].applicant == was.applicant }
  Outcome { plan, effort }
}

// Nobody has lost their row, their name, a yen or a night, and just the same people have declined.
pub spec fn keeps_promises(later: Plan, earlier: Plan) -> Bool {
  later.entries.size >= earlier.entries.size and every at, now in later.entries {
    if earlier.entries.get(at) is some(was) {
      has_lost_nothing(now, was)
    } else {
      now.status is not :declined
    }
  }
}

spec fn has_lost_nothing(now: Entry, was: Entry) -> Bool {
  now.applicant.name == was.applicant.name and match was.status {
    :offered(held) => now.status is :offered(offer)
      and offer.cash >= held.cash
      and keeps_nights(offer.bed, held.bed)
    :declined => now.status is :declined
    :waiting | :self_funded => now.status is not :declined
  }
}

// The plan has this workshop and every applicant's figures, so its own rules hold of them.
pub spec fn is_up_to_date(plan: Plan, workshop: Workshop, applicants: [Applicant]) -> Bool {
  identical(plan.workshop, workshop) and every applicant in applicants {
    any entry in plan.entries {
      is_same_name(entry.applicant.name, applicant.name)
        and applicant == Applicant { ..entry.applicant, name: applicant.name }
    }
  }
}

// Everyone who's named has declined, and nobody else has lost a yen or a night.
pub spec fn only_these_declined(later: Plan, earlier: Plan, names: [Text]) -> Bool {
  honors(later, earlier) and every at, was in earlier.entries {
    (later.entries[at].status is :declined)
      == (was.status is :declined or any name in names { is_same_name(was.applicant.name, name) })
  }
}

// People were invited at their minimum until the leftovers could bring nobody else. Only then were
// the offers topped up, with all of the cash that they had any use for, unless that's on hold.
pub spec fn is_shared_out(later: Plan, earlier: Plan) -> Bool {
  any invited: Plan {
    only_invites(invited, earlier)
      and no_bed_is_passed_over(invited, earlier)
      and nobody_waits_needlessly(invited)
      and if later.workshop.hold_top_ups {
        only_tops_up(later, invited) and later.entries == invited.entries
      } else if later.workshop.cash_unit == 1 {
        is_topped_up(later, invited)
      } else {
        is_topped_up_and_rounded(later, invited)
      }
  }
}

pub spec fn is_topped_up(later: Plan, invited: Plan) -> Bool {
  only_tops_up(later, invited) and top_up.leaves_no_cash_idle(later)
}

// Any cash that was topped up is a multiple, and rounding freed none that could bring someone.
pub spec fn is_topped_up_and_rounded(later: Plan, invited: Plan) -> Bool {
  (any exact: Plan {
    is_topped_up(exact, invited) and is_rounding_of(later, exact)
  })
    and (later.cash_left <= invited.cash_left or nobody_waits_needlessly(later))
    and later.entries.size == invited.entries.size
    and every at, entry in later.entries {
      promised_cash(entry) % later.workshop.cash_unit == 0
        or promised_cash(entry) <= promised_cash(invited.entries[at])
    }
}

// Those who still hope for an offer, with the highest priority first and ties in their first order.
pub fn waiting_list(plan: Plan) -> List<Applicant> {
  spec waiting =
    plan.entries.filter(entry => entry.status is :waiting).map(entry => entry.applicant)
  claim is_permutation(result, waiting)
  claim every at in 1..result.size { result[at - 1].priority >= result[at].priority }

  plan.entries
    .filter(entry => entry.status is :waiting)
    .map(entry => entry.applicant)
    .sorted_by(applicant => -applicant.priority)
}

// Nobody waits while the plan holds back cash that would bring them.
pub proof fn no_cash_is_withheld(later: Plan, earlier: Plan) {
  require is_shared_out(later, earlier)

  claim every entry in later.entries {
    if entry.status is :waiting { needed(entry.applicant) > later.cash_left }
  }

  prove every invited: Plan {
    if only_tops_up(later, invited) or is_topped_up_and_rounded(later, invited) {
      every at, entry in later.entries {
        if entry.status is :waiting { invited.entries[at] == entry }
      }
    }
  }

  prove every invited: Plan {
    if only_tops_up(later, invited) { later.cash_left <= invited.cash_left }
  }
}

fn position_of(plan: Plan, name: Str) -> Size {
  claim every at, entry in plan.entries {
    is_same_name(entry.applicant.name, name) == (succeeds and result == at)
  }

  claim if succeeds { result < plan.entries.size }

  key = spelling.key(name)
  plan.entries.find_where(entry => spelling.key(entry.applicant.name) == key)
    else fail UnknownName { name }
}

fn reallocate(earlier: Plan, leaving: [Size], max_steps: Count) -> Outcome {
  // No offer shrinks, and only those who are leaving lose theirs.
  claim honors(result.plan, earlier)
  claim every at in 0..earlier.entries.size {
    (result.plan.entries[at].status is :declined)
      == (leaving.has(at) or earlier.entries[at].status is :declined)
  }

  claim is_shared_out(result.plan, earlier)

  var plan = earlier
  for at in leaving { plan.withdraw(at) }
  prove every at, entry in plan.entries {
    entry.status is :declined or entry.status == earlier.entries[at].status
  }

  effort = share_what_is_left(edit plan, earlier.cash_by_row(), max_steps)
  Outcome { plan, effort }
}

// `promised` is the cash that each row held before this command, and leaves out any new rows.
fn share_what_is_left(edit plan: Plan, promised: [Yen], max_steps: Count) -> Effort {
  proved require has_at_least(plan, promised)
  claim keeps_all_but_cash(plan, old plan) and has_at_least(plan, promised)
  claim is_shared_out(plan, old plan)

  effort = invite(edit plan, max_steps)
  if not plan.workshop.hold_top_ups {
    spec invited = plan
    before_top_ups = plan.cash_by_row()
    top_up.add_beds(edit plan)
    top_up.add_cash(edit plan)
    if plan.workshop.cash_unit > 1 {
      spec exact = plan
      plan = rounding.in_round_amounts(plan, promised, before_top_ups)
      prove is_topped_up(exact, invited)
      proof larger_offers_leave_less(plan, invited)
      prove every at, entry in plan.entries {
        cash_needed(entry.applicant, promised_bed(entry)) <= before_top_ups[at]
          or promised_cash(entry) == 0
      }

      prove is_topped_up_and_rounded(plan, invited)
    }
  }

  effort
}

// The workshop, the people and the declines are the same, and nobody has lost an offer or a night.
spec fn keeps_all_but_cash(later: Plan, earlier: Plan) -> Bool {
  any exact: Plan {
    only_adds_to(exact, earlier) and only_cash_differs(later, exact)
  }
}

proof fn larger_offers_leave_less(later: Plan, earlier: Plan) {
  require later.workshop.budget == earlier.workshop.budget
  require later.entries.size == earlier.entries.size

  claim later.cash_left <= earlier.cash_left
    or any at, was in earlier.entries { promised_cash(later.entries[at]) < promised_cash(was) }
}
