// The library's entry point. It shares a workshop's travel money and beds among its applicants.
pub module

import ./floors { Floors }
import ./guarantees { is_up_to_date, keeps_promises, only_these_declined }
import ./mistakes { Mistake, has_no_mistakes }
import ./obstacles { BrokenPromises }
import ./plan { Plan, honors }
import ./revision { can_carry_over, gives_every_obstacle, is_carried_over }
import ./search
import ./sharing { is_shared_out, no_cash_is_withheld, share_what_is_left }
import ./spelling
import ./terms { is_same_name, needed }
import ./workshop { Applicant, Count, Workshop }

pub type Effort = search.Effort

pub const default_steps = 5_000_000

pub data Outcome { plan: Plan, effort: Effort }

pub data UnknownName { name: Text }

UnknownName is Shown {
  fn text(self) -> Text { "no applicant is named \"{@name}\"" }
}

// Makes the first offers. Fails if an application has a mistake in it.
pub fn allocate(
  workshop: Workshop,
  applicants: [Applicant],
  max_steps: Count = default_steps,
) -> Outcome fails Mistake {
  claim succeeds == has_no_mistakes(applicants)
  claim if succeeds { result.plan.is_for(workshop, applicants) }
  claim if succeeds {
    result.plan.entries.all(entry => entry.status is not :declined)
  }

  claim if succeeds { is_shared_out(result.plan, Plan(workshop, applicants)) }

  // If the budget alone could bring anyone who needs support, then someone gets an offer.
  claim if succeeds and applicants.any(applicant => 0 < needed(applicant) <= workshop.budget) {
    result.plan.entries.any(entry => entry.status is :offered(_))
  }

  var plan = Plan(workshop, applicants)
  spec empty = plan
  effort = share_what_is_left(edit plan, Floors.zero(), max_steps)
  proof no_cash_is_withheld(plan, empty)

  Outcome { plan, effort }
}

// Records that these people aren't coming, and reallocates what they held. Fails with `UnknownName`
// if one of them never applied.
pub fn decline(plan: Plan, names: [Text], max_steps: Count = default_steps) -> Outcome
    fails UnknownName {
  claim succeeds == every name in names {
    any entry in plan.entries { is_same_name(entry.applicant.name, name) }
  }

  claim if succeeds { only_these_declined(result.plan, plan, names) }
  claim if succeeds { is_shared_out(result.plan, plan) }

  reallocate(plan, names.map(name => position_of(plan, name)), max_steps)
}

// Brings a plan up to date with the workshop and the applications as they now stand, and shares out
// what's free. Fails if an application has a mistake in it, or if a promise couldn't be kept.
pub fn update(
  earlier: Plan,
  workshop: Workshop,
  applicants: [Applicant],
  max_steps: Count = default_steps,
) -> Outcome fails Mistake | BrokenPromises {
  claim succeeds == can_carry_over(earlier, workshop, applicants)
  claim (fails Mistake) == not has_no_mistakes(applicants)
  claim if fails BrokenPromises(broken) {
    gives_every_obstacle(broken, earlier, workshop, applicants)
  }

  claim if succeeds { keeps_promises(result.plan, earlier) }
  claim if succeeds { is_up_to_date(result.plan, workshop, applicants) }
  claim if succeeds {
    any raised: Plan {
      is_carried_over(raised, earlier, workshop, applicants) and is_shared_out(result.plan, raised)
    }
  }

  var plan = revision.carry_over(earlier, workshop, applicants)
  spec carried = plan
  prove is_up_to_date(carried, workshop, applicants)
  effort = share_what_is_left(edit plan, Floors.held_in(earlier), max_steps)
  prove every at, was in carried.entries { plan.entries[at].applicant == was.applicant }
  Outcome { plan, effort }
}

// Those who still hope for an offer, with the highest priority first and ties in their first order.
pub fn waiting_list(plan: Plan) -> List<Applicant> {
  spec waiting =
    plan.entries.filter(entry => entry.status is :waiting).map(entry => entry.applicant)
  claim is_permutation(result, waiting)
  claim every at in 1..result.size { result[at - 1].priority >= result[at].priority }

  plan.entries
    .filter(entry => entry.status is :waiting)
    .map(entry => entry.applicant)
    .sorted_by(applicant => -applicant.priority)
}

fn position_of(plan: Plan, name: Str) -> Size {
  claim every at, entry in plan.entries {
    is_same_name(entry.applicant.name, name) == (succeeds and result == at)
  }

  claim if succeeds { result < plan.entries.size }

  key = spelling.key(name)
  plan.entries.find_where(entry => spelling.key(entry.applicant.name) == key)
    else fail UnknownName { name }
}

fn reallocate(earlier: Plan, leaving: [Size], max_steps: Count) -> Outcome {
  // No offer shrinks, and only those who are leaving lose theirs.
  claim honors(result.plan, earlier)
  claim every at in 0..earlier.entries.size {
    (result.plan.entries[at].status is :declined)
      == (leaving.has(at) or earlier.entries[at].status is :declined)
  }

  claim is_shared_out(result.plan, earlier)

  var plan = earlier
  for at in leaving { plan.withdraw(at) }
  prove every at, entry in plan.entries {
    entry.status is :declined or entry.status == earlier.entries[at].status
  }

  effort = share_what_is_left(edit plan, Floors.held_in(earlier), max_steps)
  Outcome { plan, effort }
}
