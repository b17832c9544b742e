// A plan as JSON, which keeps its offers from one run to the next.
pub module

import json { Json }
import ./mistakes { Mistake }
import ./plan { Entry, Plan, Refusal, promised_bed, promised_cash }
import ./workshop { Workshop }

data SavedPlan { workshop: Workshop, entries: List<Entry> }

SavedPlan is Json { is_saved = true }

pub data BadOffer { name: Text, refusal: Refusal }

BadOffer is Shown {
  fn text(self) -> Text { "the offer to \"{@name}\" {@refusal.message}" }
}

// They're marked as self-funded though they need support, or as waiting though they need none.
pub data BadStatus { name: Text }

BadStatus is Shown {
  fn text(self) -> Text { "the status of \"{@name}\" doesn't go with their minimum" }
}

pub fn encode(plan: Plan) -> Text {
  claim is_file_of(result, plan)

  json.pretty(json.encode(SavedPlan { workshop: plan.workshop, entries: plan.entries })) + "\n"
}

// Every offer is made again, so a file that was edited by hand is refused if it breaks a rule.
pub fn decode(contents: [u8]) -> Plan fails json.Error | Mistake | BadOffer | BadStatus {
  claim every plan: Plan {
    if is_file_of(contents, plan) { succeeds and is_same_plan(result, plan) }
  }

  // Nothing in a file is changed or passed over as it's read.
  claim if succeeds { is_file_of(contents, result) }

  restore(json.decode_saved<SavedPlan>(contents))
}

pub spec fn is_file_of(contents: [u8], plan: Plan) -> Bool {
  is_utf8(json.unmarked(contents)) and json.means_as_saved(json.unmarked(contents), SavedPlan {
    workshop: plan.workshop,
    entries: plan.entries,
  })
}

pub spec fn is_same_plan(a: Plan, b: Plan) -> Bool {
  a.workshop == b.workshop and a.entries == b.entries and a.cash_left == b.cash_left
}

// Every plan reads back, with the same workshop, applicants, offers and declines.
pub proof fn reads_back(plan: Plan) { claim is_same_plan(decode(encode(plan)), plan) }

fn restore(saved: SavedPlan) -> Plan {
  claim if succeeds {
    identical(result.workshop, saved.workshop) and holds(saved, result)
  }

  claim every original: Plan {
    if holds(saved, original) { succeeds and is_same_plan(result, original) }
  }

  var plan = Plan(saved.workshop, saved.entries.map(entry => entry.applicant))
  for at, entry in saved.entries {
    invariant every later in at..saved.entries.size {
      plan.entries[later].status is :waiting | :self_funded
    }

    invariant every done in 0..at { plan.entries[done] == saved.entries[done] }

    match entry.status {
      :offered(offer) => {
        prove every original: Plan {
          if holds(saved, original) { plan.allows(at, offer) }
        } by {
          has_space(plan, original, at)
        }

        plan.make_offer(at, offer) catch refusal {
          fail BadOffer { name: entry.applicant.name, refusal }
        }
      }
      :declined => plan.withdraw(at)
      :waiting | :self_funded => if entry.status != plan.entries[at].status {
        fail BadStatus { name: entry.applicant.name }
      }
    }
  }

  plan
}

spec fn holds(saved: SavedPlan, plan: Plan) -> Bool {
  saved.workshop == plan.workshop and saved.entries == plan.entries
}

// A plan that has only the offers before this position has the cash and the bed for the next one.
proof fn has_space(part: Plan, whole: Plan, at: Int) {
  require part.workshop == whole.workshop and 0 <= at < part.entries.size == whole.entries.size
  require every done in 0..at { part.entries[done] == whole.entries[done] }
  require every later in at..part.entries.size { part.entries[later].status is not :offered(_) }

  claim promised_cash(whole.entries[at]) <= part.cash_left
  claim if promised_bed(whole.entries[at]) is some(stay) { part.has_room(stay) }

  prove part.entries[..at] == whole.entries[..at]
}
