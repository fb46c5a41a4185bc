// Finds the cheapest places for turnouts that give each of some stretches of the lane one. Every
// position is a distance along the lane, in squares from the road.

// It includes both of its ends.
pub data Stretch { first: Size, last: Size } where first <= last

// The place that's nearest to the road is first.
pub data Cover { places: List<Size> = [], cents: Size = 0 }

// `prices` has the cents for a turnout on each square, or none where there can't be one. Ties go to
// fewer places, and then to the cover whose first differing place is farther along. Returns none if
// some stretch can't have a turnout.
pub fn cheapest_cover(stretches: [Stretch], prices: [Size?]) -> Cover? {
  require every stretch in stretches { stretch.last < prices.size }

  ends = nearest_ends(stretches, prices.size)

  // For each square, this is the best cover of the stretches that start there or farther along. Its
  // first turnout has to come by `deadline`, where the first of them ends.
  var best = List.filled(prices.size + 1, some(Cover {}))
  var deadline = prices.size
  for from in reverse 0..prices.size {
    deadline = min(deadline, ends[from])
    if deadline == prices.size { continue }
    best[from] = best_starting_in(Stretch { first: from, last: deadline }, prices, best)
  }

  best[0]
}

// Returns where the shortest stretch that starts on each square ends, or `squares` if none does.
fn nearest_ends(stretches: [Stretch], squares: Size) -> List<Size> {
  var ends = List.filled(squares, squares)
  for stretch in stretches { ends[stretch.first] = min(ends[stretch.first], stretch.last) }
  ends
}

// Tries the first turnout on each square of the stretch, with the best cover of what's beyond it.
fn best_starting_in(stretch: Stretch, prices: [Size?], best: [Cover?]) -> Cover? {
  var leader: Size? = none, least: (Size, Size) = (0, 0)
  for at in stretch.first..stretch.last + 1 {
    price = prices[at] else continue
    rest = best[at + 1] else continue
    rank: (Size, Size) = (price + rest.cents, rest.places.size)
    if leader is none or rank <= least { (leader, least) = (at, rank) }
  }

  first = try leader
  rest = best[first + 1] else panic("the leader has a cover beyond it")
  Cover { places: [first] + rest.places, cents: least.0 }
}
