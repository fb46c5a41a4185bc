// Finds the cheapest places for turnouts that give each of some stretches of the lane one. Every
// position is a distance along the lane, in squares from the road.
part proofs/cover

// It includes both of its ends.
pub data Stretch { first: Size, last: Size } where first <= last

// The place that's nearest to the road is first.
pub data Cover { places: List<Size> = [], cents: Size = 0 }

pub spec fn cost_of(places: [Size], prices: [Size?]) -> Int {
  places.sum(at => if at < prices.size { prices[at] else 0 } else { 0 })
}

// Each place can have a turnout, and is farther along than those before it.
pub spec fn are_sites(places: [Size], prices: [Size?]) -> Bool {
  every i, at in places {
    at < prices.size and prices[at] is not none and every earlier in 0..i { places[earlier] < at }
  }
}

pub spec fn has_place_in(places: [Size], first: Int, last: Int) -> Bool {
  any at in places { first <= at <= last }
}

// It covers the stretches that start on square `from` or beyond, with no place before that.
pub spec fn is_cover(places: [Size], stretches: [Stretch], prices: [Size?], from: Int) -> Bool {
  are_sites(places, prices) and every at in places { at >= from } and every stretch in stretches {
    stretch.first < from or has_place_in(places, stretch.first, stretch.last)
  }
}

// It's a cover, and no other costs less. It's only none if there's no cover at all.
pub spec fn is_cheapest(best: Cover?, stretches: [Stretch], prices: [Size?], from: Int) -> Bool {
  (if best is some(cover) {
    is_cover(cover.places, stretches, prices, from) and cover.cents == cost_of(cover.places, prices)
  })
    and every other: [Size] {
      if is_cover(other, stretches, prices, from) {
        best is some(cover) and cover.cents <= cost_of(other, prices)
      }
    }
}

// `prices` has the cents for a turnout on each square, or none where there can't be one. Ties go to
// fewer places, and then to the cover whose first differing place is farther along. Returns none if
// some stretch can't have a turnout.
pub fn cheapest_cover(stretches: [Stretch], prices: [Size?]) -> Cover? {
  require every stretch in stretches { stretch.last < prices.size }
  claim is_cheapest(result, stretches, prices, 0)

  ends = nearest_ends(stretches, prices.size)

  // For each square, this is the best cover of the stretches that start there or farther along. Its
  // first turnout has to come by `deadline`, where the first of them ends.
  var best = List.filled(prices.size + 1, some(Cover {}))
  var deadline = prices.size

  // No stretch starts past the last square, so the empty cover is the best from there.
  proof nothing_to_cover(stretches, prices, prices.size)
  for from in reverse 0..prices.size {
    invariant is_deadline(deadline, stretches, from, prices.size)

    // Each answer is built from those beyond it, which are already the cheapest.
    invariant every at in from..best.size { is_cheapest(best[at], stretches, prices, at) }

    deadline = min(deadline, ends[from])
    if deadline == prices.size { continue }

    cover = best_starting_in(Stretch { first: from, last: deadline }, prices, best)
    proof best_start_is_cheapest(cover, stretches, prices, best, from, deadline)
    best[from] = cover
  }

  best[0]
}

// Returns where the shortest stretch that starts on each square ends, or `squares` if none does.
fn nearest_ends(stretches: [Stretch], squares: Size) -> List<Size> {
  claim result.size == squares
  claim every stretch in stretches {
    stretch.first < squares and result[stretch.first] <= stretch.last
  }

  claim every first, end in result {
    end == squares or any stretch in stretches { stretch.first == first and stretch.last == end }
  }

  var ends = List.filled(squares, squares)
  for stretch in stretches { ends[stretch.first] = min(ends[stretch.first], stretch.last) }
  ends
}

// Tries the first turnout on each square of the stretch, with the best cover of what's beyond it.
fn best_starting_in(stretch: Stretch, prices: [Size?], best: [Cover?]) -> Cover? {
  require stretch.last < prices.size, prices.size < best.size
  claim is_best_start(result, stretch.first, stretch.last, prices, best)

  var leader: Size? = none, least: (Size, Size) = (0, 0)
  for at in stretch.first..stretch.last + 1 {
    invariant if leader is some(first) {
      stretch.first <= first < at
        and prices[first] is some(price)
        and best[first + 1] is some(rest)
        and least.0 == price + rest.cents
    }

    invariant every tried in stretch.first..at {
      if prices[tried] is some(price) and best[tried + 1] is some(rest) {
        leader is not none and least.0 <= price + rest.cents
      }
    }

    price = prices[at] else continue
    rest = best[at + 1] else continue
    rank: (Size, Size) = (price + rest.cents, rest.places.size)
    if leader is none or rank <= least { (leader, least) = (at, rank) }
  }

  first = try leader
  rest = best[first + 1] else panic("the leader has a cover beyond it")
  Cover { places: [first] + rest.places, cents: least.0 }
}
