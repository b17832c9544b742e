// Finds who is who, between a plan and the applications as they now stand.
import ./mistakes { has_no_mistakes }
import ./plan { Entry, Plan }
import ./spelling
import ./terms { is_same_name }
import ./workshop { Applicant }

// Someone in the plan, and their new application if they have one.
pub data Person { saved: Entry, application: Applicant? }

pub spec fn people_of(plan: Plan, applicants: [Applicant]) -> [Person] {
  plan.entries.map(saved => Person { saved, application: application_of(saved, applicants) })
}

spec fn application_of(saved: Entry, applicants: [Applicant]) -> Applicant? {
  applicants.first_where(applicant => is_same_name(applicant.name, saved.applicant.name))
}

pub spec fn newcomers_to(plan: Plan, applicants: [Applicant]) -> [Applicant] {
  applicants.filter(applicant => {
    not plan.entries.any(entry => is_same_name(entry.applicant.name, applicant.name))
  })
}

// Everyone in the plan, in the plan's order.
pub fn people(plan: Plan, applicants: [Applicant]) -> List<Person> {
  proved require has_no_mistakes(applicants)
  claim result == people_of(plan, applicants)

  by_name = Map.of(applicants, applicant => (spelling.key(applicant.name), applicant))
  plan.entries.map(saved => Person {
    saved,
    application: by_name.get(spelling.key(saved.applicant.name)),
  })
}

// The applicants who aren't in the plan, in their own order.
pub fn newcomers(plan: Plan, applicants: [Applicant]) -> List<Applicant> {
  claim result == newcomers_to(plan, applicants)

  names = Set.of(plan.entries.map(entry => spelling.key(entry.applicant.name)))
  applicants.filter(applicant => not names.has(spelling.key(applicant.name)))
}
