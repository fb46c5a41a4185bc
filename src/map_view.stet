// Paints the map. A square is two columns wide, so that it looks square.
import extra/tui { Frame, Style }
import ./app { App }
import ./grid { Point }
import ./plan { Obstacle }

// The map scrolls when the cursor comes this close to its edge.
const margin = 3

// What one square shows.
data Tile { glyph: Text, style: Style = Style {} }

// The visible squares that have something on them.
type Picture { left: Int, top: Int, columns: Int, rows: Int, tiles: Map<Point, Tile> = Map() }

fn Picture.put(edit self, point: Point, take tile: Tile) {
  if 0 <= point.x - @left < @columns and 0 <= point.y - @top < @rows { @tiles[point] = tile }
}

pub fn paint(edit frame: Frame, edit app: App) {
  (columns, rows) = (frame.columns / 2, frame.rows)
  if columns == 0 or rows == 0 { return }
  (old_left, old_top) = app.corner else (0, -rows / 2)
  left = max(scrolled(old_left, columns, app.cursor.x), 0)
  top = scrolled(old_top, rows, app.cursor.y)
  app.corner = (left, top)

  var picture = Picture { left, top, columns, rows }
  for point, obstacle in app.plan.obstacles { picture.put(point, obstacle_tile(obstacle)) }
  for household in app.plan.households {
    picture.put(household.driveway, driveway_tile(household.name))
  }

  paint_lane(edit picture, app)
  for turnout in app.plan.turnouts { picture.put(turnout.square, turnout_tile(turnout.length)) }

  for row in 0..rows {
    for column in 0..columns {
      point =
        app.cursor.shifted(left + column - app.cursor.x, top + row - app.cursor.y) else continue
      tile = picture.tiles.get(point) else ground(point)
      frame.put(2 * column, row, tile.glyph, Style { ..tile.style, reverse: point == app.cursor })
    }
  }
}

// Returns the first of `size` visible squares, moved as little as keeps the cursor clear of the
// edge.
fn scrolled(first: Int, size: Int, cursor: Int) -> Int {
  room = min(margin, (size - 1) / 2)
  first.clamp(cursor + room - (size - 1), cursor - room)
}

// Open ground has a dot every 25 m, to measure by.
fn ground(point: Point) -> Tile {
  if point.is_on_road() { return Tile { glyph: "┃ " } }
  if point.x % 5 == 0 and point.y % 5 == 0 {
    return Tile { glyph: ". ", style: Style { dim: true } }
  }

  Tile { glyph: "  " }
}

fn obstacle_tile(obstacle: Obstacle) -> Tile {
  match obstacle {
    :hedge => Tile { glyph: "▒▒", style: Style { color: :green } }
    :trimmed => Tile { glyph: ",,", style: Style { color: :green, bold: true } }
    :building => Tile { glyph: "▓▓" }
  }
}

// A driveway shows as much of its household's name as fits in a square.
fn driveway_tile(name: Str) -> Tile {
  var glyph = ""
  for char in name.chars {
    if tui.display_width("{glyph}{char}") > 2 { break }
    glyph.push_char(char)
  }

  Tile { glyph, style: Style { color: :cyan, bold: true } }
}

// A turnout shows its length, if that fits in a square.
fn turnout_tile(length: Int) -> Tile {
  glyph = if length < 10 { "T{length}" } else if length < 100 { "{length}" } else { "T+" }
  Tile { glyph, style: Style { color: :white, background: :blue, bold: true } }
}

fn paint_lane(edit picture: Picture, app: App) {
  for index, point in app.plan.lane {
    picture.put(point, Tile { glyph: lane_glyph(app.plan.lane, index) })
  }
}

fn lane_glyph(lane: [Point], index: Size) -> Str {
  if index == 0 { return "┣═" }
  joins = grid.Direction.all.map(direction => {
    lane[index].step(direction) is some(next)
      and (lane.get(index - 1) == next or lane.get(index + 1) == next)
  })

  track_glyph(joins[0], joins[1], joins[2], joins[3])
}

table track_glyph(up: Bool, down: Bool, left: Bool, right: Bool) -> Str {
  true  | _     | true | _    => "╝ "
  true  | _     | _    | true => "╚═"
  _     | true  | true | _    => "╗ "
  _     | true  | _    | true => "╔═"
  false | false | _    | true => "══"
  false | false | _    | _    => "═ "
  _     | _     | _    | _    => "║ "
}
