// Who can see whom. A driver sits at the center of a square, and a hedge or a building fills its
// whole square, so a line of sight that only grazes a corner is blocked too.
import ./grid { Column, Point, Row }

// Whether the straight line between the centers of two squares touches the square at (x, y). The
// last test says that the square's corners aren't all on one side of the line.
pub spec fn touches(from: Point, to: Point, x: Int, y: Int) -> Bool {
  (dx, dy) = (to.x - from.x, to.y - from.y)
  min(from.x, to.x) <= x <= max(from.x, to.x)
    and min(from.y, to.y) <= y <= max(from.y, to.y)
    and 2 * (dx * (y - from.y) - dy * (x - from.x)).abs() <= dx.abs() + dy.abs()
}

pub spec fn is_clear(blockers: Set<Point>, from: Point, to: Point) -> Bool {
  every blocker in blockers { not touches(from, to, blocker.x, blocker.y) }
}

// Returns the first and last rows that the line touches in this column.
fn rows_touched(left: Point, right: Point, x: Column) -> (Row, Row) {
  require left.x <= x <= right.x
  claim every y: Int { (result.0 <= y <= result.1) == touches(left, right, x, y) }

  (dx, dy) = (right.x - left.x, right.y - left.y)
  (top, bottom) = (min(left.y, right.y), max(left.y, right.y))
  if dx == 0 { return (top, bottom) }

  middle = 2 * dy * (x - left.x)
  spread = dx + dy.abs()
  first = left.y - (spread - middle).floor_div(2 * dx)
  last = left.y + (spread + middle).floor_div(2 * dx)
  prove every y: Int {
    (first <= y <= last) == (2 * (dx * (y - left.y) - dy * (x - left.x)).abs() <= spread)
  }

  (max(first, top), min(last, bottom))
}

pub fn can_see(blockers: Set<Point>, one: Point, other: Point) -> Bool {
  claim result == is_clear(blockers, one, other)

  (left, right) = if one.x <= other.x { (one, other) } else { (other, one) }
  for x in left.x..right.x + 1 {
    invariant every blocker in blockers {
      blocker.x >= x or not touches(left, right, blocker.x, blocker.y)
    }

    (first, last) = rows_touched(left, right, x)
    for y in first..last + 1 {
      invariant every row in first..y { not blockers.has(Point { x, y: row }) }

      if blockers.has(Point { x, y }) { return false }
    }
  }

  true
}

// Returns the squares that the line touches and that `is_wanted` picks, from left to right. It
// gives up as soon as one of them fails `goes_with`, which is also given the first that was picked.
pub fn all_touched(
  one: Point,
  other: Point,
  is_wanted: fn(Point) -> Bool,
  goes_with: fn(Point, Point) -> Bool,
) -> List<Point>? {
  claim if result is some(squares) {
    every point: Point {
      squares.has(point) == (touches(one, other, point.x, point.y) and is_wanted(point))
    }
  }

  claim if result is some(squares) {
    every square in squares { goes_with(square, squares[0]) }
  }

  claim if result is none {
    any square: Point {
      any first: Point {
        touches(one, other, square.x, square.y)
          and touches(one, other, first.x, first.y)
          and is_wanted(square)
          and is_wanted(first)
          and not goes_with(square, first)
      }
    }
  }

  (left, right) = if one.x <= other.x { (one, other) } else { (other, one) }
  var squares = List<Point>()
  for x in left.x..right.x + 1 {
    invariant every square in squares { goes_with(square, squares[0]) }
    invariant every point: Point {
      squares.has(point)
        == (point.x < x and touches(left, right, point.x, point.y) and is_wanted(point))
    }

    (first, last) = rows_touched(left, right, x)
    for y in first..last + 1 {
      invariant every square in squares { goes_with(square, squares[0]) }
      invariant every point: Point {
        squares.has(point)
          == ((point.x < x or (point.x == x and point.y < y))
            and touches(left, right, point.x, point.y)
            and is_wanted(point))
      }

      square = Point { x, y }
      if not is_wanted(square) { continue }
      squares.push(square)
      if not goes_with(square, squares[0]) { return none }
    }
  }

  squares
}

// Whether the point that's `part / whole` of the way from one square's center to another's is in
// this square, or on its edge.
pub spec fn is_inside(square: Point, one: Point, other: Point, part: Int, whole: Int) -> Bool {
  2 * (whole * (one.x - square.x) + part * (other.x - one.x)).abs() <= whole
    and 2 * (whole * (one.y - square.y) + part * (other.y - one.y)).abs() <= whole
}

// Drivers never see through a hedge or a building: if they can see each other, then no point on the
// line between them is in a blocker's square.
pub proof fn never_sees_through(
  blockers: Set<Point>,
  one: Point,
  other: Point,
  blocker: Point,
  part: Int,
  whole: Int,
) {
  require blockers.has(blocker), 0 <= part <= whole, whole > 0
  require is_inside(blocker, one, other, part, whole)
  claim not can_see(blockers, one, other)

  inside_is_touched(blocker, one, other, part, whole)
}

pub proof fn inside_is_touched(square: Point, one: Point, other: Point, part: Int, whole: Int) {
  require 0 <= part <= whole, whole > 0, is_inside(square, one, other, part, whole)
  claim touches(one, other, square.x, square.y)

  (dx, dy) = (other.x - one.x, other.y - one.y)
  (u, v) = (square.x - one.x, square.y - one.y)
  stays_near(dx, dy, u, v, part, whole)
}

proof fn stays_near(dx: Int, dy: Int, u: Int, v: Int, part: Int, whole: Int) {
  require whole > 0
  require 2 * (part * dx - whole * u).abs() <= whole, 2 * (part * dy - whole * v).abs() <= whole
  claim 2 * (dx * v - dy * u).abs() <= dx.abs() + dy.abs()

  (off_x, off_y) = (part * dx - whole * u, part * dy - whole * v)

  // The square's distance from the line is made of the point's two offsets from its center, and
  // each of those is at most half a square.
  prove whole * (dx * v - dy * u) == dy * off_x - dx * off_y
  scaled_bound(dy, off_x, whole)
  scaled_bound(dx, off_y, whole)
}

proof fn scaled_bound(factor: Int, n: Int, bound: Int) {
  require 2 * n.abs() <= bound
  claim 2 * (factor * n).abs() <= factor.abs() * bound
}

// Two drivers' squares, as distances along the lane. The inbound one is coming from the road.
pub data Sighting { inbound: Size, outbound: Size } where inbound <= outbound

// Two drivers approach at the same speed, so their distances from the road always add up to the
// same number.
pub fn Sighting.timing(self) -> Size { @inbound + @outbound }

// They can see each other here, and couldn't at any time since both were on the lane. The outbound
// one set off from `home`.
pub spec fn is_first_sighting(
  lane: [Point],
  blockers: Set<Point>,
  home: Int,
  seen: Sighting,
) -> Bool {
  timing = seen.inbound + seen.outbound
  seen.outbound <= home < lane.size
    and is_clear(blockers, lane[seen.inbound], lane[seen.outbound])
    and every earlier in seen.outbound + 1..min(home, timing) + 1 {
      not is_clear(blockers, lane[timing - earlier], lane[earlier])
    }
}

// Nothing comes between drivers who are on the same square of the lane, or on the next.
pub spec fn is_open(lane: [Point], blockers: Set<Point>) -> Bool {
  every at in 0..lane.size {
    is_clear(blockers, lane[at], lane[at])
      and (at == 0 or is_clear(blockers, lane[at - 1], lane[at]))
  }
}

// Returns where two drivers first see each other, once the outbound one has reached `start`.
pub fn first_sighting(lane: [Point], blockers: Set<Point>, timing: Size, start: Size) -> Sighting {
  require start < lane.size, start <= timing <= 2 * start
  proved require is_open(lane, blockers)
  claim result.inbound + result.outbound == timing and result.outbound <= start
  claim is_clear(blockers, lane[result.inbound], lane[result.outbound])
  claim every earlier in result.outbound + 1..start + 1 {
    not is_clear(blockers, lane[timing - earlier], lane[earlier])
  }

  // With nothing between their bumpers, they can't miss each other.
  var outbound = start
  while 2 * outbound - timing > 1
      and not can_see(blockers, lane[timing - outbound], lane[outbound]) {
    outbound -= 1
  }

  Sighting { inbound: timing - outbound, outbound }
}
