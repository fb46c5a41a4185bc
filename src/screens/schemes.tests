// The scheme that g offers.
import random
import ../plan { Plan, Turnout }
import ../samples { at, bent_lane, blind_bend, mill_lane, random_plan, settle }
import ./desk { Desk, has_row, has_shares, says }

const two_turnouts = "Scheme: 2 turnouts for $7,200.00. The longest reverse falls to 40 m."

test "a scheme is shown with the cursor on its first turnout, and is only added at Enter" {
  var desk = Desk.new(mill_lane())
  screen = desk.press("g50\r")
  expect screen.contains(two_turnouts) and not screen.contains("misses")
  expect screen.contains("Add a 12 m turnout at 105 m, for $3,600.00.")
  lane = copy desk.app.plan.lane
  expect desk.app.cursor == lane[21] and desk.glyph_at(screen, lane[21]) == "**"
  expect desk.app.revision == 0

  expect desk.press("\r").contains("Longest reverse 40 m (was 150 m)   Cost $7,200.00")
  expect desk.app.plan.turnouts.map(turnout => turnout.square) == [lane[21], lane[40]]
  expect not desk.press("u").contains("**") and desk.app.plan.value == mill_lane()
}

test "it says what a goal and a budget come to" {
  (entries, words) = each(
    ("\t7200", two_turnouts),
    ("\t$7,199.99", "Scheme: 1 turnout for $3,600.00. The longest reverse falls to 65 m."),
    ("\t3599.99", "No scheme would shorten the longest reverse."),
    ("", "Scheme: 7 turnouts for $25,200.00. The longest reverse falls to 0 m."),
    ("30", "Scheme: 3 turnouts for $10,800.00. The longest reverse falls to 25 m."),
    ("40\t7200", two_turnouts),
    ("30\t10000", "{two_turnouts} That misses the goal of 30 m."),
    ("39\t7200", "{two_turnouts} That misses the goal of 39 m."),
    ("0\t7200", "{two_turnouts} That misses the goal of 0 m."),
    ("150", "The longest reverse is already 150 m."),
    ("10000", "The longest reverse is already 150 m."),
  )

  var desk = Desk.new(mill_lane())
  screen = desk.press("g{entries}\r")
  expect says(screen, words) and desk.app.form is none
  expect screen.contains("misses") == words.contains("misses")
  expect screen.contains("**") == words.starts_with("Scheme")
}

test "a scheme uses a turnout that fits everyone, even if a shorter one would meet the goal" {
  var desk = Desk.new(mill_lane())
  screen = desk.press("g110\r")
  expect screen.contains("Scheme: 1 turnout for $3,600.00. The longest reverse falls to 65 m.")
  expect screen.contains("Add a 12 m turnout at 175 m")
}

test "a scheme lengthens a turnout that's too short, unless its square is ruled out" {
  var plan = mill_lane()
  short = Turnout { square: plan.lane[20], length: 5, quote: 0 }
  plan.put_turnout(short)
  var desk = Desk.new(plan)
  screen = desk.press("g50\t5700\r")
  expect screen.contains("Scheme: 2 turnouts for $5,700.00. The longest reverse falls to 40 m.")
  expect screen.contains("Lengthen the turnout at 100 m to 12 m, for $2,100.00.")
  expect desk.press("]").contains("Add a 12 m turnout at 200 m, for $3,600.00.")
  expect has_shares(desk.press("\rm"), ["$0.00", "$700.00", "$2,500.00", "$2,500.00"])
  expect desk.app.plan.turnouts[0] == Turnout { ..short, length: 12, quote: 2100 }

  expect desk.press("\x1bu" + "[".repeat(20) + "ng50\r").contains(two_turnouts)
  expect desk.scheme_places() == [105, 200]
  _ = desk.press("\r")
  expect desk.app.plan.turnouts[0] == short
}

test "the arrows keep a scheme, and Esc drops it" {
  var desk = Desk.new(mill_lane())
  screen = desk.press("g50\r←")
  expect screen.contains(two_turnouts) and screen.contains("The lane, 100 m from the road.")
  expect desk.press("→").contains("Add a 12 m turnout at 105 m")
  expect not desk.press("\x1b").contains("**")
  expect desk.press("\r").contains("Longest reverse 150 m") and desk.app.revision == 0
}

test "] and [ go to a scheme's next and previous turnout, and stop at the ends" {
  var desk = Desk.new(mill_lane())
  _ = desk.press("g50\r")
  for (keys, place) in [("[", 105), ("]", 200), ("]", 200), ("←[", 105), ("→]", 200), ("↓]", 200)] {
    screen = desk.press(keys)
    expect screen.contains("Add a 12 m turnout at {place} m, for $3,600.00.")
    expect screen.contains(two_turnouts) and desk.glyph_at(screen, desk.app.cursor) == "**"
  }
}

test "any other key for the map drops a scheme, and acts as usual" {
  key = each("l", "L", "h", "H", "b", "d", "t", "c", "x", "e", "u", "r", "w", "s", "g", "p")
  var with_scheme = Desk.new(mill_lane()), without = Desk.new(mill_lane())
  _ = with_scheme.press("g50\r")
  _ = without.press("g50\r")
  expect with_scheme.press(key) == without.press("\x1b{key}") and with_scheme.app.scheme() is none
  expect with_scheme.app.plan.value == without.app.plan.value
}

test "n works a scheme out again, for the same goal and budget" {
  var desk = Desk.new(mill_lane())
  screen = desk.press(each("g50\rn", "g\t7200\rn"))
  expect desk.glyph_at(screen, desk.app.plan.lane[21]) == "//" and screen.contains(two_turnouts)
  expect desk.scheme_places() == [100, 200]
  expect desk.press("]n").contains("2 turnouts for $7,200.00. The longest reverse falls to 45 m.")
  expect desk.scheme_places() == [110, 205]
  expect desk.press("n").contains(two_turnouts) and desk.scheme_places() == [100, 200]
  expect desk.press("↓n").contains("Put the cursor on the lane first.")
  expect desk.scheme_places() == [100, 200]

  // Taking it is one step of undo, and each mark is another.
  _ = desk.press("\ru")
  expect desk.app.plan.turnouts.is_empty() and desk.app.plan.ruled_out.size == 1
}

test "if n rules out the last square that would help, the scheme goes" {
  var plan = blind_bend()
  for square in copy plan.lane[1..] {
    if square != at(20, 0) { plan.rule_out(square) }
  }

  var desk = Desk.new(plan)
  expect desk.press("g\rn").contains("No scheme would shorten the longest reverse.")
  expect desk.app.scheme() is none
}

test "m shows the bill as a scheme would leave it, and closing that or the help goes back" {
  shares = ["$0.00", "$1,200.00", "$3,000.00", "$3,000.00"]
  var desk = Desk.new(mill_lane())
  screen = desk.press("g50\rm")
  expect screen.contains("Who would pay what") and has_shares(screen, shares)
  expect desk.press(each("\x1b", "\r", "m")).contains(two_turnouts)
  expect desk.press("?").contains("Esc back")
  expect desk.press(each("\x1b", "\r", "?")).contains(two_turnouts) and desk.app.revision == 0

  taken = desk.press("\rm")
  expect taken.contains("Who pays what") and has_shares(taken, shares)
}

test "setting the prices from a scheme's bill drops the scheme" {
  var desk = Desk.new(mill_lane())
  screen = desk.press("g50\rmp\x15100\r")
  expect screen.contains("Who pays what") and has_row(screen, "Total $0.00")
  expect not desk.press("\x1b").contains("Scheme")
}

test "on the bent lane, each household would only pay for the turnouts that it passes" {
  (goal, cents, ames, bell) = each(
    (15, "$1,500.00", "$0.00", "$1,500.00"),
    (20, "$1,500.00", "$0.00", "$1,500.00"),
    (10, "$3,600.00", "$1,800.00", "$1,800.00"),
    (0, "$5,100.00", "$1,800.00", "$3,300.00"),
  )

  var plan = bent_lane()
  settle(edit plan, "Ames", at(7, 2), 12)
  var desk = Desk.new(plan)
  screen = desk.press("g{goal}\rm")
  expect has_row(screen, "Ames 40 m {ames}") and has_row(screen, "Bell 80 m {bell}")
  expect has_row(screen, "Total {cents}")
}

test "whatever was done before, taking a scheme gives the figures that it showed" (seed: u32) {
  keys = "→↓←↑[]]nnntxum?\x1b".char_list()
  var desk = Desk.new(random_plan(seed)), rng = random.new(seed)
  _ = desk.press("")
  for _ in 0..30 {
    if desk.app.scheme() is none { _ = desk.press("\x1b\x1bg{rng.below(20)}\r") }
    expect not desk.press("{keys[rng.below(keys.size)]}").contains("…")
    shown = copy desk.app.scheme() else continue
    expect shown.additions.all(each => not desk.app.plan.ruled_out.has(each.turnout.square))
    if desk.app.page != :map or rng.below(4) > 0 { continue }

    (before, total): (Plan, Int) = (desk.app.plan.value, desk.app.bill.passed_cost())
    _ = desk.press("\r")
    expect desk.app.survey.longest_reverse() == shown.longest_reverse
    expect desk.app.bill.value == shown.bill and shown.bill.passed_cost() == total + shown.cents
    _ = desk.press("u")
    expect desk.app.plan.value == before
  }
}
