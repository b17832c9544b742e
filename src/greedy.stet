// Makes the selection that the search starts from.
//
// A bed is free to the budget but scarce, so it's weighed against cash by putting a price on a
// night. At a given price, each candidate has one cost, and they're taken in order of priority per
// yen. The right price isn't known, so several are tried.
import ./selection { Candidate, Choice, Resources, Run, Selection, is_same_problem, is_well_posed }
import ./workshop { Yen }

const sampled_prices = 8

pub fn best_start(candidates: [Candidate], resources: Resources) -> Selection {
  proved require is_well_posed(candidates, resources)
  claim result.candidates == candidates and result.resources == resources

  var best = Selection(candidates, resources)
  for price in night_prices(candidates) {
    by_value = by_priority_per_yen(candidates, candidate => cost(candidate, price))
    by_cost = positions(candidates).sorted_by(at => cost(candidates[at], price))

    // If money is tight, only the cheapest students can fill the reserved places.
    for student_order in [by_value, by_cost] {
      var selection = Selection(candidates, resources)
      take_in_order(edit selection, student_order, by_value, price)
      if selection.merit() > best.merit() { best = selection }
    }
  }

  // If no price fills the reserved places, it may take the right beds for the right students.
  students = positions(candidates).filter(at => candidates[at].is_student)
  if best.totals.students < min(students.size, resources.student_places) {
    var selection = Selection(candidates, resources)
    take_cheapest_students(edit selection, students)
    fill_with_longest_runs(
      edit selection,
      by_priority_per_yen(candidates, candidate => candidate.cash_with_longest_run()),
    )
    if selection.merit() > best.merit() { best = selection }
  }

  best
}

// The candidates' positions, with the best value first.
pub fn by_priority_per_yen(candidates: [Candidate], cost_of: fn(Candidate) -> Yen) -> List<Size> {
  claim every at: Size { result.has(at) == (at < candidates.size) }

  // The extra yen keeps a cost of nothing from being a divisor.
  values = candidates.map(candidate => F64(candidate.priority) / (F64(cost_of(candidate)) + 1.0))
  positions(candidates).sorted_by(at => -values[at])
}

fn positions(candidates: [Candidate]) -> List<Size> { List.filled_by(candidates.size, at => at) }

fn take_in_order(edit selection: Selection, student_order: [Size], order: [Size], price: Yen) {
  proved require every at in student_order + order { at < selection.candidates.size }
  claim is_same_problem(selection, old selection)

  for at in student_order {
    if selection.totals.students >= selection.resources.student_places { break }
    candidate = selection.candidates[at]
    if candidate.is_student { selection.bring(at, bed_at(price, candidate)) }
  }

  for at in order {
    if selection.choices[at] is not :wait { continue }
    selection.bring(at, bed_at(price, selection.candidates[at]))
  }

  fill_with_longest_runs(edit selection, order)
}

// Like `Selection.fill`, but a bed is for its guest's longest open run, as in the first pass.
fn fill_with_longest_runs(edit selection: Selection, order: [Size]) {
  proved require every at in order { at < selection.candidates.size }
  claim is_same_problem(selection, old selection)

  for choice in [Choice.cash, Choice.wait] {
    for at in order {
      if selection.choices[at] == choice {
        selection.bring(at, selection.candidates[at].longest_open_run())
      }
    }
  }
}

// Fills the reserved places one at a time, each for the least extra cash. That may mean moving the
// guest who saves the least to a hotel. If the students share their dates, no way fills more.
fn take_cheapest_students(edit selection: Selection, students: [Size]) {
  proved require every at in students { at < selection.candidates.size }
  claim is_same_problem(selection, old selection)

  for _ in 0..min(students.size, selection.resources.student_places) {
    var with_move = copy selection
    guests = students.filter(at => selection.choices[at] is :bed(_))
    if guests.min_by(at => saving(selection.candidates[at])) is some(guest) {
      with_move.bring(guest, none)
    }

    bring_cheapest(edit selection, students)
    bring_cheapest(edit with_move, students)
    if thrift(with_move) > thrift(selection) { selection = with_move }
  }
}

fn bring_cheapest(edit selection: Selection, students: [Size]) {
  proved require every at in students { at < selection.candidates.size }
  claim is_same_problem(selection, old selection)

  cheapest = students.filter(at => selection.choices[at] is :wait).min_by(at => {
    candidate = selection.candidates[at]
    has_bed = candidate.longest_open_run() is some(run) and selection.can_afford(at, :bed(run))
    if has_bed { candidate.cash_with_longest_run() } else { candidate.cash }
  })

  if cheapest is some(at) {
    selection.bring(at, selection.candidates[at].longest_open_run())
  }
}

// More students are better, and then more cash left over.
fn thrift(selection: Selection) -> (Int, Int) {
  (selection.totals.students, selection.totals.cash_left)
}

// A price at which beds are free, one at which cash alone counts, and a spread of those between.
fn night_prices(candidates: [Candidate]) -> List<Yen> {
  savings = candidates.map(nightly_saving).filter(each => each > 0).sorted()
  var prices: List<Yen> = [0]
  if savings.is_empty() { return prices }

  for sample in 0..sampled_prices {
    prices.push_unique(savings[sample * savings.size / sampled_prices])
  }

  prices.push(Int.max_value())
  prices
}

// The cash that a bed would save.
fn saving(candidate: Candidate) -> Yen { candidate.cash - candidate.cash_with_longest_run() }

// The cash that a bed would save for each night that it takes up.
fn nightly_saving(candidate: Candidate) -> Yen {
  bed = candidate.longest_open_run() else return 0
  saving(candidate) / bed.night_count()
}

// Their longest open run, if it's worth this price.
fn bed_at(price: Yen, candidate: Candidate) -> Run? {
  if nightly_saving(candidate) >= price { candidate.longest_open_run() } else { none }
}

fn cost(candidate: Candidate, price: Yen) -> Yen {
  if bed_at(price, candidate) is some(bed) {
    candidate.cash_with_longest_run() + price * bed.night_count()
  } else {
    candidate.cash
  }
}
