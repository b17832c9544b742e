import random
import ./samples { bed, candidate, nights }
import ./selection { Resources }

test "no choice in a long stay costs less than the cheapest" (seed: u32) {
  var rng = random.new(seed)
  beds = List.filled_by(20, _ => Count(if rng.chance(0.05) { 0 } else { 1 + rng.below(4) }))
  candidates = List.filled_by(6, _ => {
    candidate(1, 1 + rng.below(100), nights(rng.below(10), 10 + rng.below(11), 1 + rng.below(9)))
  })

  selection = Selection(candidates, Resources { cash: 100, beds, student_places: 0 })
  var prices = Prices(selection, [0, 1, 2, 3, 4])
  for at, guest in candidates {
    cheapest = prices.cheapest(guest, beds)
    least = prices.cost(guest, cheapest)
    expect selection.can_afford(at, cheapest) and least <= prices.cost(guest, :cash)
    for first in 0..beds.size {
      for end in first + 1..=beds.size {
        choice = bed(first, end)
        expect not selection.can_afford(at, choice) or least <= prices.cost(guest, choice)
      }
    }
  }
}
