// Tells the search when no choice of the people who are left could be good enough.
import ./selection { Candidate, Merit, Selection }
import ./workshop { Yen }

// Totals for some people, who need at least `cost` in cash.
pub data Sums { students: Int = 0, priority: Int = 0, cost: Int = 0 }

pub fn Sums.plus(self, other: Sums) -> Sums {
  Sums {
    students: @students + other.students,
    priority: @priority + other.priority,
    cost: @cost + other.cost,
  }
}

// A candidate in a round's order. `onward` adds up them and everyone after them.
pub data Member { at: Size, own: Sums, onward: Sums = Sums {} }

pub spec fn has_no_repeats(group: [Size]) -> Bool {
  every index, at in group {
    every earlier in 0..index { group[earlier] != at }
  }
}

pub spec fn are_distinct(members: [Member]) -> Bool {
  every index, member in members {
    every earlier in 0..index { members[earlier].at != member.at }
  }
}

// The group with the best value first, given the least that each could cost.
pub fn by_value(
  group: [Size],
  candidates: [Candidate],
  cost_of: fn(Candidate) -> Yen,
) -> List<Member> {
  claim every member in result { group.has(member.at) }
  claim if has_no_repeats(group) { are_distinct(result) }

  var members = group.map(at => {
    candidate = candidates[at]
    students = Int(candidate.is_student)
    Member { at, own: Sums { students, priority: candidate.priority, cost: cost_of(candidate) } }
  })

  members.sort_with((a, b) => is_better_value(a.own, b.own))
  var onward = Sums {}
  for index in reverse 0..members.size {
    onward = onward.plus(members[index].own)
    members[index].onward = onward
  }

  members
}

// Compares priority per yen exactly, since `priority_ceiling` is only right in this order.
fn is_better_value(a: Sums, b: Sums) -> Bool {
  if b.cost == 0 { return false }
  a.cost == 0 or i128(a.priority) * b.cost > i128(b.priority) * a.cost
}

// Returns false only if the selection can't reach this merit with a party that it can afford, and
// any choice of the undecided, who have to be the last of a round's members.
pub fn could_match(selection: Selection, party: Sums, undecided: [Member], merit: Merit) -> Bool {
  everyone = party.plus(undecided.first()?.onward else Sums {})
  places_filled =
    min(selection.totals.students + everyone.students, selection.resources.student_places)
  if places_filled != merit.places_filled { return places_filled > merit.places_filled }

  added = priority_ceiling(everyone, undecided, selection.totals.cash_left)
  selection.totals.priority + added >= merit.priority
}

// Everyone's priority, less that of the worst of the undecided, who are dropped until the cash is
// enough. One of them may be dropped in part.
fn priority_ceiling(everyone: Sums, undecided: [Member], cash: Yen) -> Int {
  if everyone.cost <= cash { return everyone.priority }

  excess = everyone.cost - cash
  marginal = undecided[undecided.partition_point(member => member.onward.cost >= excess) - 1]
  part = marginal.own.priority.mul_div(marginal.onward.cost - excess, marginal.own.cost, :floor)
    else panic("a part of a priority fits")
  everyone.priority - marginal.onward.priority + part
}
