import ./samples { person, workshop_with }
import ./support

// It has every status, and offers with and without a bed.
fn sample_plan() -> Plan {
  first = support.allocate(workshop_with(150, [1, 1], student_places: 1), [
    person("愛子", 100, hotel: 10, minimum: 70, is_student: true),
    person("Bo", 60),
    person("Chen", 500),
    person("Dev", 10, funding: 10),
    person("Eve", 700),
  ])
  support.decline(first.plan, ["Eve"]).plan
}

test "a plan reads back as it was" {
  plan = sample_plan()
  restored = decode(encode(plan))
  expect restored.workshop == plan.workshop and restored.entries == plan.entries
}

test "an edit that breaks a rule is refused" {
  saved = encode(sample_plan())
  expect decode(saved.replace(`"budget": 150`, `"budget": 149`)) fails BadOffer {
    refusal: :over_budget,
    ..,
  }

  expect decode(saved.replace(`"2027-03-02": 1`, `"2027-03-02": 0`)) fails BadOffer {
    refusal: :no_bed,
    ..,
  }

  expect decode(saved.replace(`"cash": 60`, `"cash": 59`)) fails BadOffer {
    name: "Bo",
    refusal: :unsuitable,
  }
}

test "a status that doesn't go with the applicant's minimum is refused" {
  saved = encode(sample_plan())
  expect decode(saved.replace(`"waiting"`, `"self_funded"`)) fails BadStatus { name: "Chen" }
  expect decode(saved.replace(`"self_funded"`, `"waiting"`)) fails BadStatus { name: "Dev" }
}

test "a damaged file is refused, or is still within its budget" (position: u16, byte: u8) {
  var saved = encode(sample_plan()).into_bytes()
  saved[position % saved.size] = byte
  plan = decode(saved) catch _ { return }
  expect plan.entries.sum(entry => entry.cash()) <= plan.workshop.budget
}
