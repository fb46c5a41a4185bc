// Drawing the lane and what's beside it, ruling out squares, and undo.
import random
import ../bill { Bill }
import ../model
import ../plan { Plan, Turnout }
import ../samples { at, bent_lane, blind_bend, mill_lane, random_plan }
import ./desk { Desk, screen_after }

test "a new file says what to do next, and what can't be done yet" {
  var desk = Desk.new()
  expect desk.press("")
    .contains("Press l, and draw the lane with the arrow keys. Each square is 5 m.")
  expect desk.press("w").contains("Nobody has to back up.")

  screen = desk.press("l→→→")
  expect screen.contains("Move beside the lane, and press d for each household's driveway.")
  expect screen.contains(
    "Drawing the lane with the arrows. Enter stops. The lane, 15 m from the road."
  )

  // A second l lifts the pen.
  expect desk.press("l↓").contains("Open ground.") and desk.app.plan.lane.size == 4
  expect desk.press("L").contains("Put the cursor on the lane first.")
  expect desk.press("d山田\r").contains("┃     山\n")
}

test "the lane follows the arrows around its bends" {
  screen = screen_after("l→→↓↓→→↑\r")
  expect screen.contains("┣═══╗") and screen.contains("┃   ║   ║") and screen.contains("┃   ╚═══╝")
  expect screen.contains("The lane, 35 m from the road.")
}

test "going back along the lane rubs it out, but only while the pen is down" {
  var desk = Desk.new()
  _ = desk.press("l→→→←\r←←")
  expect desk.app.plan.lane.size == 3
}

test "a refusal is explained until the next key" {
  var desk = Desk.new()
  expect desk.press("l→→↓←↑").contains("The lane is already there.")
  expect desk.press("↓").contains("The lane, 25 m")
}

test "hedges and buildings are drawn, trimmed and erased" {
  var desk = Desk.new()
  expect desk.press("→↓h→→→h→b→\r").contains("┃ ▒▒▒▒▒▒▒▒▓▓▓▓")
  expect desk.press("x←←c←\r").contains("┃ ▒▒▒▒,,,,▓▓\n")
  expect desk.press("e←←\r").contains("┃     ▒▒,,▓▓")
}

test "a hedge that crosses the lane leaves a gap for it" {
  var desk = Desk.new()
  expect desk.press("l→→→\r←↑h↓↓\r").contains("┣══════")
  expect desk.app.plan.obstacles.size == 2
}

test "a driveway is named, changed and erased" {
  var desk = Desk.new()
  expect desk.press("l→→→\r↓dAmes\r")
    .contains("Ames's driveway, 15 m from the road. Longest vehicle 5 m.")
  screen = desk.press("d\t\x7f12\r")
  expect screen.contains("Longest vehicle 12 m.") and screen.contains("┃     Am\n")
  expect not desk.press("x").contains("Am")
}

test "a driveway away from the lane is refused before its name is asked" {
  expect screen_after("→→→↓d").contains("beside the lane")
}

test "a new turnout fits the longest vehicle that passes it, and can be changed" {
  var desk = Desk.new()
  _ = desk.press("l→→→→→→\r↓dAmes\r←←←dBell\t12\r")
  expect desk.press("↑t→t↑").contains("┣═════12T5═══ ")
  expect desk.press("↓t\x7f8\r").contains("A turnout for vehicles up to 8 m, 20 m from the road.")
  expect desk.press("x↑").contains("┣═════12═════ ")
  expect desk.press("t").contains("Put the cursor on the lane")
}

test "a turnout of 100 m shows as T+, and Delete erases it as x does" {
  var desk = Desk.new(mill_lane())
  screen = desk.press("]".repeat(35) + "tt\x15100\r")
  expect desk.glyph_at(screen, desk.app.cursor) == "T+" and screen.contains("Cost $30,000.00")
  expect desk.press(each("⌦", "x")).contains("Longest reverse 150 m (was 65 m)")
  expect desk.app.plan.value == mill_lane()
}

test "n rules out a square, or allows it again, and each can be undone" {
  var desk = Desk.new()
  expect desk.press("l→→→\r←n").contains("The lane, 10 m from the road. Ruled out.")
  expect desk.press("↑").contains("┣═══//═")
  expect not desk.press("↓n").contains("//")
  expect desk.press("u").contains("┣═══//═") and not desk.press("u").contains("//")
}

test "off the lane or on the road, n is refused as t is" {
  (keys, refusal) = each(
    ("", "That's the public road."),
    ("↓", "Put the cursor on the lane first."),
    ("→↓", "Put the cursor on the lane first."),
  )

  var desk = Desk.new(bent_lane())
  expect desk.press(keys + each("n", "t")).contains(refusal) and desk.app.revision == 0
}

test "t adds no turnout on a square that's ruled out, and erasing leaves the mark" {
  var desk = Desk.new(mill_lane())
  screen = desk.press("]".repeat(35) + "nt")
  expect screen.contains("Turnouts are ruled out here. Press n to allow them.")
  expect desk.app.plan.turnouts.is_empty()
  expect desk.press(each("x↑", "e↑")).contains("//")
}

test "a turnout on a square that's ruled out still counts, and can be edited or erased" {
  var desk = Desk.new(blind_bend())
  screen = desk.press("wtn")
  expect screen.contains("Longest reverse 0 m") and screen.contains("t edits it. Ruled out.")
  expect desk.press("t\x7f8\r").contains("A turnout for vehicles up to 8 m")
  expect desk.press("x[").contains("Longest reverse 100 m") and desk.app.plan.ruled_out.size == 1
}

test "undo takes back a whole stroke, and a new edit ends redo" {
  var desk = Desk.new()
  _ = desk.press("l→→→Hu")
  expect desk.app.plan.lane.size == 4 and desk.app.plan.obstacles.is_empty()
  expect desk.press("uu").contains("nothing to undo") and desk.app.plan.value == Plan.new()
  _ = desk.press("rr")
  expect desk.app.plan.obstacles.size == 9
  expect desk.press("u↓br").contains("nothing to redo")
}

test "undo and redo go back and forth through each stroke or edit in turn" (seed: u32) {
  edits = [
    "l→↓\r", "l←↑\r", "h→↓\r", "b↓←\r", "c↑→\r", "e←↓\r", "H", "x", "]]t\x1b", "s\r", "p1\r\x1b",
    "]↓dAmes\r\x1b", "]n", "g\r\r", "]↓dAmy\t\tn\r\x1b",
  ]
  var desk = Desk.new(random_plan(seed)), rng = random.new(seed)
  var history: List<Plan> = [desk.app.plan.value], now = 0
  for _ in 0..12 {
    match rng.below(4) {
      0 => {
        _ = desk.press("u")
        now = max(now - 1, 0)
      }
      1 => {
        _ = desk.press("r")
        now = min(now + 1, history.size - 1)
      }
      else => {
        revision = desk.app.revision
        for key in edits[rng.below(edits.size)].chars { _ = desk.press("{key}") }
        if desk.app.revision != revision {
          now += 1
          history.truncate(now)
          history.push(desk.app.plan.value)
        }
      }
    }

    expect desk.app.plan.value == history[now]
  }
}

test "no keys break the figures on the screen, and undo takes all of them back" (seed: u32) {
  keys = "→→→↓↓↓←←↑↑lLhHbdtncxeur[]]]wssggmp?\r\r\r\x1b\t7".char_list()
  start = random_plan(seed)
  var desk = Desk.new(start), rng = random.new(seed)
  for _ in 0..60 { _ = desk.press("{keys[rng.below(keys.size)]}") }
  expect desk.app.survey.longest_reverse() == (model.reverses_by_spot(desk.app.plan).max() else 0)
  expect desk.app.bill.value == Bill.new(desk.app.plan)

  _ = desk.press("\x1b\x1b" + "u".repeat(60))
  expect desk.app.plan.value == start
}
