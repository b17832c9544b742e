// Finds mistakes in the applications. An offer can't be taken back, so a mistake stops the whole
// allocation, and doesn't just leave one person out of it.
pub module

import ./spelling
import ./terms { is_same_name, needed, real_costs, unfunded }
import ./workshop { Applicant }

pub table Problem  | message: Str {
  blank_name       | "has no name"
  repeated_name    | "has the same name as an earlier applicant"
  minimum_too_high | "states a minimum above their costs less their own funding"
  too_large        | "has costs or a priority too large to add up"
}

// `position` counts from 1.
pub data Mistake { position: Int, name: Text, problem: Problem }

Mistake is Shown {
  fn text(self) -> Text { "applicant {@position}, \"{@name}\", {@problem.message}" }
}

pub spec fn has_no_mistakes(applicants: [Applicant]) -> Bool {
  applicants.all(applicant => spelling.key(applicant.name).size > 0)
    and applicants.all(applicant => needed(applicant) <= unfunded(applicant))
    and total_figures(applicants) <= Int.max_value()
    and every at in 0..applicants.size {
      every earlier in 0..at {
        not is_same_name(applicants[earlier].name, applicants[at].name)
      }
    }
}

spec fn total_figures(applicants: [Applicant]) -> Int {
  applicants.sum(applicant => real_costs(applicant) + applicant.priority)
}

// Once this has passed, any sum of the applicants' costs or priorities fits in an Int.
pub fn check_applicants(applicants: [Applicant]) fails Mistake {
  claim succeeds == has_no_mistakes(applicants)

  var names = Set<Text>(), total = 0
  for index, applicant in applicants {
    invariant has_no_mistakes(applicants[..index]) and total == total_figures(applicants[..index])
    invariant every key: Text {
      names.has(key) == any at in 0..index { spelling.key(applicants[at].name) == key }
    }

    if problem_with(applicant, edit names, edit total) is some(problem) {
      fail Mistake { position: index + 1, name: applicant.name, problem }
    }
  }
}

fn problem_with(applicant: Applicant, edit names: Set<Text>, edit total: Int) -> Problem? {
  name = spelling.key(applicant.name)
  if name.is_empty() { return :blank_name }
  if not names.add(name) { return :repeated_name }
  total = add_figures(total, applicant) else return :too_large
  if applicant.minimum() > applicant.gap() { return :minimum_too_high }
  none
}

// Whether the applicants' costs and priorities are small enough for `check_applicants`.
internal fn can_add_up(applicants: [Applicant]) -> Bool {
  claim result == (total_figures(applicants) <= Int.max_value())

  var total = 0
  for index, applicant in applicants {
    invariant total == total_figures(applicants[..index])

    total = add_figures(total, applicant) else return false
  }

  true
}

fn add_figures(total: Int, applicant: Applicant) -> Int? {
  lodging = try applicant.hotel_per_night.checked_mul(applicant.stay.night_count())
  costs = try lodging.checked_add(applicant.travel_cost)
  (try total.checked_add(costs)).checked_add(applicant.priority)
}
