import ./samples { at }

test "a blocker on the line hides the other driver, and one beside it doesn't" {
  expect not can_see(Set.of([at(3, 0)]), at(1, 0), at(5, 0))
  expect can_see(Set.of([at(3, 1), at(3, -1), at(6, 0)]), at(1, 0), at(5, 0))
}

test "nobody sees through the crack between two squares that touch at a corner" {
  expect not can_see(Set.of([at(2, 1), at(1, 2)]), at(1, 1), at(2, 2))
}

test "a line as long as the paper is followed exactly" {
  (one, other) = (at(0, -1_000_000), at(1_000_000, 1_000_000))
  expect not can_see(Set.of([at(1, -999_999)]), one, other)
}

// A hairpin with a gap in the hedge between its arms, at x = 2.
const hairpin = [
  at(0, 0),
  at(1, 0),
  at(2, 0),
  at(3, 0),
  at(4, 0),
  at(4, 1),
  at(4, 2),
  at(3, 2),
  at(2, 2),
  at(1, 2),
]

test "drivers first see each other through a gap, or else at the bend" {
  hedge = Set.of([at(1, 1), at(3, 1)])
  expect first_sighting(hairpin, hedge, 10, 9) == Sighting { inbound: 2, outbound: 8 }
  expect first_sighting(hairpin, hedge, 10, 7) == Sighting { inbound: 4, outbound: 6 }
  expect first_sighting(hairpin, hedge, 8, 8) == Sighting { inbound: 4, outbound: 4 }
}
