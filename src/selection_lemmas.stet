// How the cash and the beds that are left change with the choices.
part of selection

proof fn one_choice_changes(
  candidates: [Candidate],
  choices: [Choice],
  resources: Resources,
  at: Int,
  choice: Choice,
) {
  require 0 <= at < choices.size <= candidates.size

  spec changed = choices.with_item_at(at, choice)
  claim cash_after(candidates, changed, resources) + cash_used(candidates[at], choice)
    == cash_after(candidates, choices, resources) + cash_used(candidates[at], choices[at])
  claim every night in 0..resources.beds.size {
    beds_after(candidates, changed, resources, night) + beds_used(choice, night)
      == beds_after(candidates, choices, resources, night) + beds_used(choices[at], night)
  }

  last = choices.size - 1
  if at < last {
    one_choice_changes(candidates, choices[..last], resources, at, choice)
  }
}

// If all the choices fit, then each fits in what's left after those before it.
pub proof fn next_choice_fits(
  candidates: [Candidate],
  choices: [Choice],
  resources: Resources,
  at: Int,
) {
  require is_feasible(candidates, choices, resources) and 0 <= at < choices.size

  claim 0
    <= cash_after(candidates, choices[..at + 1], resources)
    == cash_after(candidates, choices[..at], resources) - cash_used(candidates[at], choices[at])
  claim every night in 0..resources.beds.size {
    0
      <= beds_after(candidates, choices[..at + 1], resources, night)
      == beds_after(candidates, choices[..at], resources, night) - beds_used(choices[at], night)
  }

  // The later choices only use up more.
  fewer_choices_leave_more(candidates, choices[..at + 1], choices, resources)
}

proof fn fewer_choices_leave_more(
  candidates: [Candidate],
  fewer: [Choice],
  choices: [Choice],
  resources: Resources,
) {
  require fewer.size <= choices.size <= candidates.size
  require every at, choice in fewer { choice is :wait or choice == choices[at] }
  decreases choices.size

  claim cash_after(candidates, fewer, resources) >= cash_after(candidates, choices, resources)
  claim every night in 0..resources.beds.size {
    beds_after(candidates, fewer, resources, night)
      >= beds_after(candidates, choices, resources, night)
  }

  if choices.size > 0 {
    last = choices.size - 1
    if fewer.size > last {
      fewer_choices_leave_more(candidates, fewer[..last], choices[..last], resources)
    } else {
      fewer_choices_leave_more(candidates, fewer, choices[..last], resources)
    }
  }
}

// A selection that has only some of another's choices has enough for any of the rest.
pub proof fn has_enough_for_the_rest(some_of: Selection, whole: Selection, at: Int) {
  require is_same_problem(some_of, whole)
  require every index, choice in some_of.choices {
    choice is :wait or choice == whole.choices[index]
  }

  require 0 <= at < some_of.choices.size and some_of.choices[at] is :wait

  claim some_of.has_enough_for(at, whole.choices[at])

  // Even with this choice, it has only some of the whole selection's, and those all fit.
  fewer_choices_leave_more(
    whole.candidates,
    some_of.choices.with_item_at(at, whole.choices[at]),
    whole.choices,
    whole.resources,
  )
}
