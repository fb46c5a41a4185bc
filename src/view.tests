// A Session runs the view with no terminal.
import ./plan { Plan }

type Desk { app: App, session: ui.Session }

fn Desk.new(take plan: Plan = Plan.new()) -> Desk {
  Desk { app: App.new(plan), session: ui.Session.new((80, 24)) }
}

// Types the keys, in which an arrow stands for its key, and returns the text on the screen.
fn Desk.press(edit self, keys: Str) -> Text {
  var bytes: Text = keys
  for (arrow, code) in [("↑", "A"), ("↓", "B"), ("→", "C"), ("←", "D")] {
    bytes = bytes.replace(arrow, "\x1b[{code}")
  }

  edit app = @app
  @session.send_keys(bytes, uses_alt: false)
  @session.render((edit provider) => with ui.View = edit provider { show(edit app) }).text()
}

fn screen_after(keys: Str) -> Text {
  var desk = Desk.new()
  desk.press(keys)
}

test "the lane follows the arrows around its bends" {
  screen = screen_after("l→→↓↓→→↑\r")
  expect screen.contains("┣═══╗") and screen.contains("┃   ║   ║") and screen.contains("┃   ╚═══╝")
  expect screen.contains("The lane, 35 m from the road.")
}

test "going back along the lane rubs it out, but only while the pen is down" {
  var desk = Desk.new()
  _ = desk.press("l→→→←\r←←")
  expect desk.app.plan.lane.size == 3
}

test "a refusal is explained until the next key" {
  var desk = Desk.new()
  expect desk.press("l→→↓←↑").contains("The lane is already there.")
  expect desk.press("↓").contains("The lane, 25 m")
}

test "the map scrolls to follow the cursor" {
  screen = screen_after("l" + "→".repeat(60) + "↓".repeat(30) + "→")
  expect screen.contains("╚══") and not screen.contains("┃")
}

test "a screen of any size can be drawn" (columns: u8, rows: u8) {
  var desk = Desk.new()
  desk.session.resize((Int(columns), Int(rows)))
  _ = desk.press("l→→↓")
}
