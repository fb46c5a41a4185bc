// Following the lane, and how a meeting is told and drawn.
import random
import extra/tui { Color }
import ../grid { Point }
import ../plan { Turnout }
import ../samples { at, bent_lane, blind_bend, mill_lane, random_plan, settle }
import ./desk { Desk, says, screen_after }

table arrow_for(dx: Int, dy: Int) -> Str {
  1  | _  => ">"
  -1 | _  => "<"
  _  | -1 => "^"
  _  | _  => "v"
}

// The color of a square that's in view.
fn Desk.color_at(edit self, point: Point) -> Color {
  rows = @frame().runs()
  (left, top) = @app.corner else panic("the map is drawn")
  colors = rows[1 + point.y - top].flat_map(run => run.text.chars.map(_ => run.style.color))
  colors[2 * (point.x - left)]
}

test "following the lane goes around its bends, and stops at its ends" {
  var desk = Desk.new(blind_bend())
  expect desk.press("[" + "]".repeat(25)).contains("The lane, 125 m")
  expect desk.press("→→]").contains("The lane, 125 m")
  expect desk.press("]".repeat(25)).contains("The lane, 200 m")
}

test "a plan opens on its worst meeting" {
  var desk = Desk.new(blind_bend())
  expect desk.press("").contains("Worst of all: Ames backs up 100 m")
}

test "the lane's colors and the bar under the map show how far anyone backs up at each place" {
  var desk = Desk.new(mill_lane())
  bar = "road _____▁▁▂▂▃▃▃▃▃▄▄▄▄▄▄▄▅▆▆▆▆▆▆▆▆▇▇██████▇▇▆▆▆▆▆▆▅▅▅▄▄▄▄▄▄▃▃▂▂▂▂▂▂▂▁▁___ 310 m"
  expect desk.press("").contains("\n{bar}\n")

  lane = mill_lane().lane
  for place in 1..=11 {
    meters = 5 * place
    color: Color = if meters <= 15 { :usual } else if meters <= 50 { :yellow } else { :red }
    expect desk.color_at(lane[place]) == color
  }
}

test "the worst meeting is told and drawn, and a turnout changes it" {
  var desk = Desk.new(blind_bend())
  screen = desk.press("w")
  expect screen.contains("Longest reverse 100 m\n") and screen.contains("><")
  expect screen.contains(
    "A visitor (in, 5 m) and Ames (out, 5 m) first see each other nose to nose."
  )
  expect screen.contains("Worst here: Ames backs up 100 m to the driveway.")
  expect desk.press("[[[t").contains("Longest reverse 15 m (was 100 m)")
  expect desk.press("↑").contains("Worst of all: A visitor backs up 15 m to the turnout at 85 m.")
  expect desk.press("u").contains("Longest reverse 100 m (was 15 m)")
}

test "a meeting is told in full, even if the households have long names" {
  var plan = blind_bend()
  settle(edit plan, "The Hendersons", at(20, 21), 12)
  settle(edit plan, "The Robinsons", at(21, 20), 10)
  var desk = Desk.new(plan)
  expect says(desk.press("w["), "(out, 12 m) first see each other 5 m apart.")
}

test "a household named Visitor is told from a visitor" {
  var plan = bent_lane()
  plan.erase(at(7, 2))
  settle(edit plan, "Visitor", at(13, 4))
  var desk = Desk.new(plan)
  screen = desk.press("")
  expect says(
    screen,
    "A visitor (in, 5 m) and Visitor (out, 5 m) first see each other nose to nose.",
  )
  expect screen.contains("Worst of all: A visitor backs up 30 m to the road.")
}

test "the line of sight is drawn between the drivers" {
  screen = screen_after("l→→→→↓↓↓↓\r↓dAmes\r↑[[[[")
  expect screen.contains("┃ ····  ║\n┃ ······║\n┃   ····║\n┃     ··^^\n")
}

test "a turnout shows both drivers, if they meet on it" {
  var plan = bent_lane()
  plan.put_turnout(Turnout { square: at(6, 0), length: 3 })
  plan.put_turnout(Turnout { square: at(3, 0), length: 4 })
  var desk = Desk.new(plan)
  screen = desk.press("")
  expect screen.contains("Ames (in, 5 m) and Bell (out, 5 m) first see each other nose to nose.")
  expect screen.contains("• • • T4• • TX▒▒")
}

test "the map shows every turnout and mark, and both drivers of any meeting, with their headings" (
  seed: u32,
) {
  var plan = random_plan(seed), rng = random.new(seed)
  for square in copy plan.lane[1..] {
    if rng.below(3) == 0 {
      plan.put_turnout(Turnout { square, length: 1 + rng.below(9) })
    }

    if rng.below(3) == 0 { plan.rule_out(square) }
  }

  var desk = Desk.new(plan)
  for _ in plan.lane {
    screen = desk.press("]")
    seen = desk.app.shown_meeting()?.seen
    for place, square in plan.lane {
      glyph = desk.glyph_at(screen, square) else continue
      turnout = plan.turnout_at(square)
      (is_inbound, is_outbound) = (seen?.inbound == place, seen?.outbound == place)
      if is_inbound and is_outbound {
        expect glyph == if turnout is none { "><" } else { "TX" }
      } else if is_inbound or is_outbound {
        ahead = plan.lane[if is_inbound { place + 1 } else { place - 1 }]
        arrow = arrow_for(ahead.x - square.x, ahead.y - square.y)
        expect glyph == if turnout is none { arrow.repeat(2) } else { "T{arrow}" }
      } else if turnout is some(empty) {
        expect glyph == "T{empty.length}"
      } else {
        expect (glyph == "//") == plan.ruled_out.has(square)
      }
    }
  }
}
