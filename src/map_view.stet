// Paints the map. A square is two columns wide, so that it looks square.
import extra/tui { Frame, Style }
import ./app { App }
import ./grid { Point }
import ./plan { Obstacle, Plan }
import ./sight
import ./survey { Meeting }

// The map scrolls when the cursor comes this close to its edge.
const margin = 3

// A reverse this long is shown in red.
const long_reverse_meters = 50

const bars = ["_", "▁", "▂", "▃", "▄", "▅", "▆", "▇", "█"]

// What one square shows.
data Tile { glyph: Text, style: Style = Style {} }

const ruled_out_tile = Tile { glyph: "//", style: Style { bold: true } }
const route_tile = Tile { glyph: "++", style: Style { color: :cyan } }

const offer_tile = Tile {
  glyph: "**",
  style: Style { color: :black, background: :yellow, bold: true },
}

// The visible squares that have something on them.
type Picture { left: Int, top: Int, columns: Int, rows: Int, tiles: Map<Point, Tile> = Map() }

fn Picture.put(edit self, point: Point, take tile: Tile) {
  if 0 <= point.x - @left < @columns and 0 <= point.y - @top < @rows { @tiles[point] = tile }
}

pub fn paint(edit frame: Frame, edit app: App) {
  (columns, rows) = (frame.columns / 2, frame.rows)
  if columns == 0 or rows == 0 { return }
  (left, top) = follow_cursor(edit app, columns, rows)
  var picture = Picture { left, top, columns, rows }
  paint_layers(edit picture, app)
  write_picture(edit frame, picture, app.cursor)
}

// Scrolls a map of this many squares, and returns the one at its top left.
fn follow_cursor(edit app: App, columns: Int, rows: Int) -> (Int, Int) {
  (old_left, old_top) = app.corner else (0, -rows / 2)
  left = max(scrolled(old_left, columns, app.cursor.x), 0)
  top = scrolled(old_top, rows, app.cursor.y)
  app.corner = (left, top)
  (left, top)
}

// A square shows one tile, so the order matters: each layer hides those that come before it.
fn paint_layers(edit picture: Picture, app: App) {
  meeting = app.shown_meeting()

  // The line of sight only shows on open ground.
  if meeting is some(shown) { paint_sight_line(edit picture, app.plan.lane, shown) }

  // No two of these share a square.
  for point, obstacle in app.plan.obstacles { picture.put(point, obstacle_tile(obstacle)) }
  for household in app.plan.households {
    picture.put(household.driveway, driveway_tile(household.name))
  }

  paint_lane(edit picture, app)

  // On the lane, a driver hides a turnout, which hides a ruled-out mark, which hides the trail.
  if meeting is some(shown) { paint_trail(edit picture, app.plan.lane, shown) }
  for square in app.plan.ruled_out { picture.put(square, ruled_out_tile) }
  for turnout in app.plan.turnouts { picture.put(turnout.square, turnout_tile(turnout.length)) }
  if meeting is some(shown) { paint_drivers(edit picture, app.plan, shown) }

  // What isn't part of the plan yet hides everything else.
  for point in app.route { picture.put(point, route_tile) }
  if app.offer is some(offer) {
    for point in offer.squares() { picture.put(point, offer_tile) }
  }
}

// Bare ground shows wherever the picture has no tile.
fn write_picture(edit frame: Frame, picture: Picture, cursor: Point) {
  for row in 0..picture.rows {
    for column in 0..picture.columns {
      (x, y) = (picture.left + column, picture.top + row)
      point = cursor.shifted(x - cursor.x, y - cursor.y) else continue
      tile = picture.tiles.get(point) else ground(point)
      frame.put(2 * column, row, tile.glyph, Style { ..tile.style, reverse: point == cursor })
    }
  }
}

// Returns the first of `size` visible squares, moved as little as keeps the cursor clear of the
// edge.
fn scrolled(first: Int, size: Int, cursor: Int) -> Int {
  room = min(margin, (size - 1) / 2)
  first.clamp(cursor + room - (size - 1), cursor - room)
}

// Open ground has a dot every 25 m, to measure by.
fn ground(point: Point) -> Tile {
  if point.is_on_road() { return Tile { glyph: "┃ " } }
  if point.x % 5 == 0 and point.y % 5 == 0 {
    return Tile { glyph: ". ", style: Style { dim: true } }
  }

  Tile { glyph: "  " }
}

fn obstacle_tile(obstacle: Obstacle) -> Tile {
  match obstacle {
    :hedge => Tile { glyph: "▒▒", style: Style { color: :green } }
    :trimmed => Tile { glyph: ",,", style: Style { color: :green, bold: true } }
    :building => Tile { glyph: "▓▓" }
  }
}

// A driveway shows as much of its household's name as fits in a square.
fn driveway_tile(name: Str) -> Tile {
  var glyph = ""
  for char in name.chars {
    if tui.display_width("{glyph}{char}") > 2 { break }
    glyph.push_char(char)
  }

  Tile { glyph, style: Style { color: :cyan, bold: true } }
}

// A turnout shows its length, if that fits in a square.
fn turnout_tile(length: Int) -> Tile {
  glyph = if length < 10 { "T{length}" } else if length < 100 { "{length}" } else { "T+" }
  Tile { glyph, style: Style { color: :white, background: :blue, bold: true } }
}

fn paint_lane(edit picture: Picture, app: App) {
  for index, point in app.plan.lane {
    reverse = app.survey.worst_by_spot.get(index)?.outcome.reverse else 0
    picture.put(point, Tile { glyph: lane_glyph(app.plan.lane, index), style: heat(reverse) })
  }
}

// The color for a reverse of this many squares.
pub fn heat(reverse: Size) -> Style {
  if reverse == 0 { return Style {} }
  Style {
    color: if reverse * grid.meters_per_square < long_reverse_meters { :yellow } else { :red },
  }
}

fn paint_sight_line(edit picture: Picture, lane: [Point], meeting: Meeting) {
  (from, to) = (lane[meeting.seen.inbound], lane[meeting.seen.outbound])
  line = sight.all_touched(from, to, point => not point.is_on_road(), (_, _) => true) else never
  for point in line {
    picture.put(point, Tile { glyph: "··", style: Style { color: :cyan } })
  }
}

fn paint_trail(edit picture: Picture, lane: [Point], meeting: Meeting) {
  (inbound, outbound) = (meeting.seen.inbound, meeting.seen.outbound)
  place = meeting.outcome.place
  trail = Style { color: :magenta, bold: true }
  for at in place..inbound { picture.put(lane[at], Tile { glyph: "• ", style: trail }) }
  for at in outbound + 1..=place { picture.put(lane[at], Tile { glyph: "• ", style: trail }) }
}

fn paint_drivers(edit picture: Picture, plan: Plan, meeting: Meeting) {
  (inbound, outbound) = (meeting.seen.inbound, meeting.seen.outbound)
  if inbound == outbound { return paint_car(edit picture, plan, inbound, "><", "TX") }
  for (at, ahead) in [(inbound, inbound + 1), (outbound, outbound - 1)] {
    arrow = heading(plan.lane[at], plan.lane[ahead])
    paint_car(edit picture, plan, at, arrow.repeat(2), "T{arrow}")
  }
}

// A car that's on a turnout shares the square with its T.
fn paint_car(edit picture: Picture, plan: Plan, at: Int, on_lane: Str, on_turnout: Str) {
  picture.put(plan.lane[at], Tile {
    glyph: if plan.turnout_at(plan.lane[at]) is none { on_lane } else { on_turnout },
    style: Style { color: :white, background: :magenta, bold: true },
  })
}

fn heading(from: Point, to: Point) -> Str {
  if to.y < from.y { "^" } else if to.y > from.y { "v" } else if to.x < from.x { "<" } else { ">" }
}

// A bar chart in one row of the longest reverse at each place, from the road to the last driveway.
pub fn paint_profile(edit frame: Frame, app: App) {
  spots = app.survey.worst_by_spot
  if spots.is_empty() {
    return frame.put(0, 0, "─".repeat(frame.columns), Style { dim: true })
  }

  (start, end) = ("road ", " {grid.meters(spots.size - 1)}")
  width = frame.columns - start.size - end.size
  longest = max(app.survey.longest_reverse(), 1)
  cursor = app.plan.lane.find(app.cursor)

  frame.put(0, 0, start, Style { dim: true })
  for column in 0..width {
    first = column * spots.size / width
    after = max((column + 1) * spots.size / width, first + 1)
    reverse = spots[first..after].map(meeting => meeting.outcome.reverse).max()
      else panic("it has a square")
    is_here = cursor is some(at) and first <= at < after
    style = if is_here {
      Style { color: :cyan }
    } else {
      Style { ..heat(reverse), dim: reverse == 0 }
    }

    frame.put(start.size + column, 0, bars[(8 * reverse).ceil_div(longest)], style)
  }

  frame.put(frame.columns - end.size, 0, end, Style { dim: true })
}

fn lane_glyph(lane: [Point], index: Size) -> Str {
  if index == 0 { return "┣═" }
  joins = grid.Direction.all.map(direction => {
    lane[index].step(direction) is some(next)
      and (lane.get(index - 1) == next or lane.get(index + 1) == next)
  })

  track_glyph(joins[0], joins[1], joins[2], joins[3])
}

table track_glyph(up: Bool, down: Bool, left: Bool, right: Bool) -> Str {
  true  | _     | true | _    => "╝ "
  true  | _     | _    | true => "╚═"
  _     | true  | true | _    => "╗ "
  _     | true  | _    | true => "╔═"
  false | false | _    | true => "══"
  false | false | _    | _    => "═ "
  _     | _     | _    | _    => "║ "
}
