// Redrawing a part of the lane with L.
import random
import ../grid { Direction }
import ../model
import ../plan { Plan, Turnout }
import ../samples { at, bent_lane, mill_lane, random_plan }
import ./desk { Desk }

const finish_the_route = "Finish the route by rejoining the lane, or press Esc to cancel."

const already_there = "The route is already there."

test "a bend is added to the middle of the lane, once the new route rejoins it" {
  var desk = Desk.new()
  expect desk.press("l→→→→→→\r←←L↓↓↑←←").contains("┃   ++++++") and desk.app.plan.lane.size == 7
  expect desk.press("↑").contains("┣═══╗   ╔════")
  expect desk.press("L↑→\x1b↓").contains("┣═══╗   ╔════") and desk.app.route.is_empty()
  expect desk.press("u").contains("┣════════════")
}

test "a new route that would cut off a driveway is refused, and can be drawn further" {
  var desk = Desk.new()
  expect desk.press("l→→→→\r←←↑dAmes\r↓←L↓→→↑").contains("That would cut off a driveway.")
  expect desk.app.plan.lane.size == 5 and desk.app.route.size == 4
}

test "a route that leaves out a marked square takes the mark away, until it's undone" {
  var desk = Desk.new(bent_lane())
  _ = desk.press("]]]n[L↑↑")
  marked: Plan = copy desk.app.plan
  for key in ["g", "n"] {
    expect desk.press(key).contains(finish_the_route)
    expect desk.app.form is none and desk.app.plan.value == marked
  }

  expect not desk.press("→→↓↓").contains("//") and desk.app.plan.ruled_out.is_empty()

  // The meeting at the cursor has a driver on the marked square, so the cursor moves off the lane.
  expect desk.press("u↑").contains("//") and desk.app.plan.value == marked
}

test "an arrow that would close a loop of a route is refused, and going back rubs out one square" {
  var desk = Desk.new(mill_lane())
  _ = desk.press("]".repeat(8) + "L↓↓↓↓→→→↑←←")
  route = copy desk.app.route
  expect route.size == 1 + 10

  expect desk.press("←").contains(already_there)
  expect desk.app.route == route and desk.app.cursor == at(9, 3)
  expect not desk.press("→").contains(already_there)
  expect desk.app.route == route[..1 + 9] and desk.app.cursor == at(10, 3)
}

test "an arrow onto a route's first square is refused, unless that's the square just before" {
  var desk = Desk.new(mill_lane())
  expect desk.press("]".repeat(8) + "L↓→↑←").contains(already_there)
  route = [at(8, 0), at(8, 1), at(9, 1), at(9, 0)]
  expect desk.app.route == route and desk.app.cursor == at(9, 0)

  for (key, left) in [("↓", 2), ("←", 1), ("↑", 0)] {
    _ = desk.press(key)
    expect desk.app.route == route[..1 + left] and desk.app.cursor == route[left]
  }

  expect desk.app.revision == 0
}

test "wherever an arrow steps onto a route, only going straight back changes it" (seed: u32) {
  var desk = Desk.new(mill_lane()), rng = random.new(seed)
  _ = desk.press("]".repeat(8) + "L↓↓↓")
  for _ in 0..60 {
    route = copy desk.app.route
    if route.size <= 1 { return }
    turn = rng.below(4)
    target = desk.app.cursor.step(Direction.all[turn]) else continue
    screen = desk.press(["↑", "↓", "←", "→"][turn])

    is_back = target == route[route.size - 2]
    expect screen.contains(already_there) == (route.has(target) and not is_back)
    if not route.has(target) { continue }
    expect desk.app.route == if is_back { route[..route.size - 1] } else { route[..] }
    expect desk.app.route.last() == desk.app.cursor and desk.app.revision == 0
  }
}

test "a route with no new square gives way to any other key" {
  var desk = Desk.new(bent_lane())
  _ = desk.press(each("]]L", "]]L↑↓"))
  expect not desk.press(each("t", "?\x1bt", "\rt")).contains("++")
  expect desk.app.plan.turnouts == [Turnout { square: at(2, 0), length: 5 }]
}

test "a half-drawn route outlasts Enter and the help, and can then be finished" {
  var desk = Desk.new(bent_lane())
  expect desk.press("").contains("Longest reverse 30 m")
  screen = desk.press("]]L↑↑→→\r")
  expect screen.contains("++++++") and screen.contains(finish_the_route)
  expect desk.press("?").contains("Esc back")
  expect desk.press(each("\x1b", "\r", "?")).contains("++++++")
  expect desk.press("↓↓").contains("Longest reverse 50 m")
  expect model.home_of(desk.app.plan, at(13, 4)) == 20
  _ = desk.press("u")
  expect desk.app.plan.value == bent_lane()
}

test "other keys wait until a half-drawn route is finished or canceled" {
  var desk = Desk.new(bent_lane())
  _ = desk.press("]".repeat(12) + "t" + "[".repeat(10) + "L↑↑")
  with_turnout: Plan = copy desk.app.plan
  expect with_turnout.turnouts == [Turnout { square: at(8, 4), length: 5 }]
  for key in "urtxhsmpw]L".chars {
    expect desk.press("{key}").contains(finish_the_route)
    expect desk.app.route == [at(2, 0), at(2, -1), at(2, -2)] and desk.app.cursor == at(2, -2)
    expect desk.app.plan.value == with_turnout and desk.app.page == :map and desk.app.form is none
  }

  expect not desk.press("\x1b").contains("++") and desk.app.plan.value == with_turnout
  _ = desk.press("u")
  expect desk.app.plan.value == bent_lane()
}

test "no key but the arrows and Esc changes a half-drawn route, or anything under it" (seed: u32) {
  var desk = Desk.new(random_plan(seed)), rng = random.new(seed)

  // There's an edit to undo and one to redo, and the route starts anywhere.
  _ = desk.press("p\x151\rp\x152\ru" + "]".repeat(1 + rng.below(desk.app.plan.lane.size)) + "L")
  expect desk.app.revision == 3 and desk.app.route.size == 1
  for _ in 0..=rng.below(8) { _ = desk.press(["↑", "↓", "→", "←"][rng.below(4)]) }
  if desk.app.route.size <= 1 { return }

  before = copy desk.app
  (delete, backspace, page_down) = ("⌦", "\x7f", "⇟")
  printable = List.filled_by(95, index => "{Char(u8(32 + index))}")
  for key in printable + ["\r", "\t", delete, backspace, page_down] {
    if key == "q" { continue }
    screen = desk.press(key)
    if key == "?" {
      expect screen.contains("Esc back")
      _ = desk.press(["\x1b", "\r", "?"][rng.below(3)])
    }

    is_for_map = key == delete or "lLhHbdtncxeur[]wsgmp\r".contains(key)
    expect screen.contains(finish_the_route) == is_for_map
    expect desk.app.route == before.route and desk.app.cursor == before.cursor
    expect desk.app.revision == before.revision and desk.app.pen is none
    expect desk.app.page == :map and desk.app.form is none and desk.app.offer is none
  }
}
