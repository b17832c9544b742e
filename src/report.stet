// A plan as text for the organizers.
import unicode { Align }
import ./offer
import ./plan { Entry, Plan, Status }
import ./runs { longest_open_run }
import ./search { Effort }
import ./spelling
import ./support
import ./top_up
import ./workshop { Applicant, Stay, Yen }

pub fn describe(plan: Plan) -> Text {
  sections = [
    offers("Offers", plan.entries),
    waiting_list(plan),
    names_with(plan, :self_funded, "Can come without support")
      + names_with(plan, :declined, "Declined"),
    beds(plan),
    totals(plan),
  ]
  sections.filter(section => not section.is_empty()).join("\n")
}

pub fn describe_reallocation(earlier: Plan, outcome: support.Outcome) -> Text {
  describe_changes(earlier, outcome.plan)
    + "\n"
    + describe(outcome.plan)
    + describe_effort(outcome.effort)
}

// The offers that a reallocation made or raised, which are the letters to send.
pub fn describe_changes(earlier: Plan, later: Plan) -> Text {
  changed =
    later.positions().filter(at => earlier.entries.get(at)?.status != later.entries[at].status)
  offers("New or larger offers", changed.map(at => later.entries[at]))
}

pub fn describe_effort(effort: Effort) -> Text {
  steps = effort.steps.with_noun("step")
  if effort.is_best {
    "The search finished in {steps}, and no better choice exists.\n"
  } else {
    "The search stopped after {steps}, so a better choice may exist.\n"
  }
}

fn offers(title: Str, entries: [Entry]) -> Text {
  rows = entries.filter(entry => entry.status is :offered(_)).map(entry => {
    who(entry.applicant) + [yen(entry.cash()), dates(entry.bed()), yen(top_up.out_of_pocket(entry))]
  })

  titled_table(
    title,
    who_columns + [("Cash", :right), ("Bed", :left), ("Own pocket", :right)],
    rows,
  )
}

fn waiting_list(plan: Plan) -> Text {
  rows = support.waiting_list(plan).map(applicant => {
    longest = longest_open_run(plan.workshop, applicant)
    with_bed = longest.map(bed => yen(offer.least_cash(applicant, bed)))
    who(applicant) + [with_bed else "-"]
  })

  titled_table("Waiting list", who_columns + [("With a bed", :right)], rows)
}

fn names_with(plan: Plan, status: Status, title: Str) -> Text {
  names = plan.entries.filter(entry => entry.status == status).map(entry => entry.applicant.name)
  if names.is_empty() { return "" }
  "{title}: {names.map(name => spelling.printable(name)).join("; ")}\n"
}

fn beds(plan: Plan) -> Text {
  var rows = List<List<Text>>()
  for night in plan.workshop.open_nights() {
    rows.push(["{night}", "{plan.guests_on(night)}", "{plan.workshop.beds_on(night)}"])
  }

  titled_table("Guesthouse", [("Night", :left), ("Guests", :right), ("Beds", :right)], rows)
}

fn totals(plan: Plan) -> Text {
  budget = plan.workshop.budget
  places = plan.workshop.student_places.with_noun("place")
  hold = if plan.workshop.hold_top_ups { "Top-ups are on hold.\n" } else { "" }
  "Cash: {yen(budget - plan.cash_left)} offered of {yen(budget)}, with {yen(plan.cash_left)} left\n"
    + hold
    + "Students: {plan.student_offer_count().with_noun("offer")}, with {places} reserved\n"
}

const who_columns: List<(Text, Align)> = [
  ("Name", :left),
  ("Student", :left),
  ("Priority", :right),
  ("Minimum", :right),
]

fn who(applicant: Applicant) -> List<Text> {
  student: Text = if applicant.is_student { "yes" } else { "no" }
  [spelling.printable(applicant.name), student, "{applicant.priority}", yen(applicant.minimum())]
}

fn titled_table(title: Str, columns: [(Text, Align)], rows: List<List<Text>>) -> Text {
  if rows.is_empty() { return "{title}: none\n" }
  headings = columns.map(column => column.0)
  "{title}\n" + unicode.format_table([headings] + rows, columns.map(column => column.1))
}

fn yen(amount: Yen) -> Text { "¥{amount.with_commas()}" }

fn dates(bed: Stay?) -> Text {
  if bed is some(stay) { "{stay.arrives} to {stay.departs}" } else { "-" }
}
