// The helpers that this folder's tests share. A Desk runs the view at 80 by 24, with no terminal.
import extra/term_ui as ui
import extra/tui { Frame }
import ../app { App }
import ../grid { Point }
import ../plan { Plan }
import ../view { show }

pub data Desk { app: App, session: ui.Session }

pub fn Desk.new(take plan: Plan = Plan.new()) -> Desk {
  Desk { app: App.new(plan), session: ui.Session.new((80, 24)) }
}

table bytes_for(key: Char) -> Text {
  '↑'  => "\x1b[A"
  '↓'  => "\x1b[B"
  '→'  => "\x1b[C"
  '←'  => "\x1b[D"
  '⌦'  => "\x1b[3~"
  '⇟'  => "\x1b[6~"
  else => "{key}"
}

// Types the keys one at a time, so that Esc is never Alt, and returns the text on the screen.
pub fn Desk.press(edit self, keys: Str) -> Text {
  for key in keys.chars { @session.send_keys(bytes_for(key)) }
  @frame().text()
}

// Returns the screen with its colors.
pub fn Desk.frame(edit self) -> Frame {
  edit app = @app
  @session.render((edit provider) => with ui.View = edit provider { show(edit app) })
}

pub fn screen_after(keys: Str) -> Text {
  var desk = Desk.new()
  desk.press(keys)
}

// Goes to this household's driveway by the arrows, and opens its form.
pub fn Desk.open_form(edit self, name: Str) -> Text {
  household = @app.plan.households.first_where(each => each.name == name) else panic("no {name}")
  (dx, dy) = (household.driveway.x - @app.cursor.x, household.driveway.y - @app.cursor.y)
  (across, down) = (if dx < 0 { "←" } else { "→" }, if dy < 0 { "↑" } else { "↓" })
  @press(across.repeat(dx.abs()) + down.repeat(dy.abs()) + "d")
}

// Replaces what's in "Pays a share", and presses Enter.
pub fn Desk.answer(edit self, name: Str, answer: Str) -> Text {
  _ = @open_form(name)
  @press("\t\t\x15{answer}\r")
}

// Returns the two characters that the map shows for this square, or none if it's out of view.
pub fn Desk.glyph_at(self, screen: Str, point: Point) -> Text? {
  (left, top) = try @app.corner
  rows = screen.lines()
  map_end = try rows.find_where(row => row.starts_with("road "))
  (column, row) = (2 * (point.x - left), 1 + point.y - top)
  if not (0 <= column < 80 and 1 <= row < map_end) { return none }
  chars = "{rows[row]}{" ".repeat(80)}".char_list()
  "{chars[column]}{chars[column + 1]}"
}

pub fn Desk.scheme_places(self) -> List<Int> {
  scheme = @app.scheme() else return []
  scheme.additions.map(addition => 5 * addition.at)
}

// Whether the screen has these words, even if they run over two rows.
pub fn says(screen: Str, words: Str) -> Bool { screen.words().list().join(" ").contains(words) }

// Whether a row of the screen has these words, whatever the spaces between them.
pub fn has_row(screen: Str, words: Str) -> Bool {
  screen.lines().any(line => line.words().list().join(" ").contains(words))
}

// Whether the bill on the screen has these shares for the households of Mill Lane.
pub fn has_shares(screen: Str, shares: [Str]) -> Bool {
  rows = screen.lines()
  names = ["Ames", "Bell", "Cole", "Dunn"]
  List
    .filled_by(4, i => rows.any(row => row.contains("│ {names[i]} ") and row.contains(shares[i])))
    .all(is_there => is_there)
}
