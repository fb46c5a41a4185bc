// Why the cover that's built up from the far end of the lane is the cheapest.
part of cover

// Of the stretches that start on square `from` or beyond, the first ends at `deadline`. That's
// `squares` if there are none.
spec fn is_deadline(deadline: Int, stretches: [Stretch], from: Int, squares: Int) -> Bool {
  deadline <= squares
    and every stretch in stretches { stretch.first < from or deadline <= stretch.last }
    and (deadline == squares
      or any stretch in stretches { stretch.first >= from and stretch.last == deadline })
}

// It's one place from `first` to `last` and the best cover beyond it, and no other such costs less.
spec fn is_best_start(
  found: Cover?,
  first: Int,
  last: Int,
  prices: [Size?],
  best: [Cover?],
) -> Bool {
  0 <= first
    and last < prices.size < best.size
    and (if found is some(cover) {
      cover.places.first() is some(at)
        and first <= at <= last
        and prices[at] is some(price)
        and best[at + 1] is some(rest)
        and cover.places == [at] + rest.places
        and cover.cents == price + rest.cents
    })
    and every at in first..last + 1 {
      if prices[at] is some(price) and best[at + 1] is some(rest) {
        found is some(cover) and cover.cents <= price + rest.cents
      }
    }
}

proof fn nothing_to_cover(stretches: [Stretch], prices: [Size?], from: Int) {
  require every stretch in stretches { stretch.first < from }
  claim is_cheapest(Cover {}, stretches, prices, from)
}

// Any cover has its first place by the deadline, and the rest of it covers what's beyond.
proof fn splits(other: [Size], stretches: [Stretch], prices: [Size?], from: Int, deadline: Int) {
  require is_cover(other, stretches, prices, from)
  require is_deadline(deadline, stretches, from, prices.size), deadline < prices.size
  claim other.size > 0 and from <= other[0] <= deadline
  claim is_cover(other[1..], stretches, prices, other[0] + 1)
  claim prices[other[0]] is some(price)
    and cost_of(other, prices) == price + cost_of(other[1..], prices)
}

proof fn best_start_is_cheapest(
  found: Cover?,
  stretches: [Stretch],
  prices: [Size?],
  best: [Cover?],
  from: Int,
  deadline: Int,
) {
  require is_best_start(found, from, deadline, prices, best)
  require is_deadline(deadline, stretches, from, prices.size)
  require every at in from + 1..best.size { is_cheapest(best[at], stretches, prices, at) }
  claim is_cheapest(found, stretches, prices, from)

  prove every other: [Size] {
    if is_cover(other, stretches, prices, from) {
      found is some(cover) and cover.cents <= cost_of(other, prices)
    }
  } by {
    splits(other, stretches, prices, from, deadline)
  }
}
