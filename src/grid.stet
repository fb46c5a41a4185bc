// The squared paper that a lane is drawn on. The public road runs down column 0, and the land lies
// to its right.

pub const meters_per_square = 5

// The paper ends 5,000 km from the lane's mouth, which keeps the geometry's products in range.
const edge = 1_000_000

pub type Column = Int where 0 <= it <= edge
pub type Row = Int where -edge <= it <= edge
pub data Point { x: Column, y: Row }

pub table Direction | dx: Int | dy: Int {
  up                | 0       | -1
  down              | 0       | 1
  left              | -1      | 0
  right             | 1       | 0
}

// Returns none if that's off the paper.
pub fn Point.shifted(self, dx: Int, dy: Int) -> Point? {
  Point { x: try Column.of(@x + dx), y: try Row.of(@y + dy) }
}

pub fn Point.step(self, direction: Direction) -> Point? { @shifted(direction.dx, direction.dy) }

// Returns this square and all that are within `reach` of it, across and down.
pub fn Point.around(self, reach: Size) -> List<Point> {
  var points = List<Point>()
  for dy in -reach..=reach {
    for dx in -reach..=reach {
      if @shifted(dx, dy) is some(point) { points.push(point) }
    }
  }

  points
}

pub fn Point.is_within(self, reach: Size, other: Point) -> Bool {
  claim result
    == (other.x - reach <= @x <= other.x + reach and other.y - reach <= @y <= other.y + reach)

  (@x - other.x).abs() <= reach and (@y - other.y).abs() <= reach
}

// Whether the two squares share a side.
pub fn Point.is_beside(self, other: Point) -> Bool {
  claim result
    == ((@x == other.x and (@y == other.y + 1 or @y == other.y - 1))
      or (@y == other.y and (@x == other.x + 1 or @x == other.x - 1)))

  (@x - other.x).abs() + (@y - other.y).abs() == 1
}

pub fn Point.distance_squared(self, other: Point) -> Int {
  (dx, dy) = (@x - other.x, @y - other.y)
  dx * dx + dy * dy
}

pub fn Point.is_on_road(self) -> Bool { @x == 0 }

pub fn meters(squares: Int) -> Text { "{(squares * meters_per_square).with_commas()} m" }

expect Point { x: 0, y: 0 }.step(:left) is none
expect Point { x: 0, y: 0 }.step(:up) == Point { x: 0, y: -1 }
expect not Point { x: 1, y: 1 }.is_beside(Point { x: 2, y: 2 })
expect meters(240) == "1,200 m"
