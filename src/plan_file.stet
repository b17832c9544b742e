// A plan as JSON, which keeps its offers from one run to the next.
import json { Json }
import ./plan { Entry, Plan, Refusal }
import ./workshop { Workshop }

data SavedPlan { workshop: Workshop, entries: List<Entry> }

SavedPlan is Json { is_saved = true }

pub data BadOffer { name: Text, refusal: Refusal }

BadOffer is Shown {
  fn text(self) -> Text { "the offer to \"{@name}\" {@refusal.message}" }
}

pub fn encode(plan: Plan) -> Text {
  json.pretty(json.encode(SavedPlan { workshop: plan.workshop, entries: plan.entries })) + "\n"
}

// Every offer is made again, so a file that was edited by hand is refused if it breaks a rule.
pub fn decode(contents: [u8]) -> Plan {
  saved = json.decode_saved<SavedPlan>(contents)
  var plan = Plan(saved.workshop, saved.entries.map(entry => entry.applicant))
  for at, entry in saved.entries {
    match entry.status {
      :offered(offer) => plan.make_offer(at, offer) catch refusal {
        fail BadOffer { name: entry.applicant.name, refusal }
      }
      :declined => plan.withdraw(at)
      :waiting | :self_funded => {}
    }
  }

  plan
}
