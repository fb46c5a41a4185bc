import random

fn between(first: Size, last: Size) -> Stretch { Stretch { first, last } }

test "one dear turnout beats two cheap ones, unless it costs more than both" {
  stretches = [between(0, 1), between(1, 2)]
  expect cheapest_cover(stretches, [2, 4, 2]) == Cover { places: [1], cents: 4 }
  expect cheapest_cover(stretches, [2, 5, 2]) == Cover { places: [0, 2], cents: 4 }
}

test "a tie goes to the cover whose first differing turnout is farther along" {
  stretches = [between(0, 1), between(1, 2), between(2, 3)]
  expect cheapest_cover(stretches, [1, 2, 2, 1])?.places == [1, 3]
  expect cheapest_cover([between(0, 2)], [0, 0, none])?.places == [1]
}

expect cheapest_cover([], []) == Cover {}
expect cheapest_cover([between(0, 0), between(1, 2)], [1, none, none]) is none

test "it's the best of all the sets of squares that cover the stretches" (seed: u32) {
  var rng = random.new(seed), stretches = List<Stretch>()
  prices: List<Size?> = List.filled_by(9, _ => Size.of(rng.below(5) - 1))
  for _ in 0..rng.below(8) {
    first = rng.below(9)
    stretches.push(between(first, min(first + rng.below(5), 8)))
  }

  var sets: List<List<Size>> = [[]]
  for at, price in prices {
    if price is not none { sets += sets.map(places => places + [at]) }
  }

  covers = sets
    .filter(places => stretches.all(each => places.any(at => each.first <= at <= each.last)))
    .map(places => Cover { places, cents: places.filter_map(at => prices[at]).sum() })
  expect cheapest_cover(stretches, prices)
    == covers.min_by(cover => (cover.cents, cover.places.size, cover.places.map(at => -at)))
}
