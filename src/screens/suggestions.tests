// The turnout or trim that s offers.
import ../plan { Plan, Price, Turnout }
import ../samples { at, bent_lane, blind_bend, mill_lane }
import ./desk { Desk, has_row }

fn bent_lane_quoted_at(quote: Price) -> Plan {
  var plan = bent_lane()
  plan.put_turnout(Turnout { square: at(6, 2), length: 3, quote })
  plan
}

test "a suggestion is only added at Enter" {
  var desk = Desk.new(blind_bend())
  screen = desk.press("s")
  expect screen.contains("Most helpful: Add a 5 m turnout at 100 m, for $1,500.00.")
    and screen.contains("**")
  expect desk.press("\x1b\r").contains("Longest reverse 100 m")
    and desk.app.plan.turnouts.is_empty()
  expect desk.press("s\r").contains("Longest reverse 0 m (was 100 m)")
  expect desk.press("s").contains("Nobody has to back up.")
}

test "asking again shows the best trim" {
  var desk = Desk.new(blind_bend())
  expect desk.press("ss").contains("Another way: Trim")
  expect desk.press("\r").contains("(was 100 m)") and desk.app.plan.turnouts.is_empty()
  expect desk.press("m").contains("m of hedge, up to")
}

test "s goes back and forth between the two kinds, and Enter takes just the one that's shown" {
  turnout = "Most helpful: Add a 12 m turnout at 175 m, for $3,600.00."
  var desk = Desk.new(mill_lane())
  screen = desk.press("s")
  expect screen.contains(turnout)
  expect screen.contains("The longest reverse falls to 65 m, with 50% less reversing in all.")
  expect screen.contains("Enter adds it to the plan. s shows another way. Esc leaves it.")
  expect desk.press("s").contains("Another way: Trim 70 m of hedge near 135 m, for $840.00.")
  expect desk.press("s").contains(turnout)
  expect desk.press("↓").contains(turnout)

  var expected = mill_lane()
  expected.put_turnout(Turnout { square: expected.lane[35], length: 12 })
  _ = desk.press("\r")
  expect desk.app.plan.value == expected
}

test "following the lane, the help, the form for a scheme and n each drop a suggestion" {
  (keys, place) = each(("]", 180), ("?\x1b", 175), ("g\x1b", 175), ("n", 175))
  var expected = mill_lane(), desk = Desk.new(mill_lane())
  if keys == "n" { expected.rule_out(expected.lane[35]) }
  screen = desk.press("s{keys}")
  expect not screen.contains("**") and screen.contains("The lane, {place} m from the road.")
  _ = desk.press("\r")
  expect desk.app.plan.value == expected
}

test "a suggestion may leave the longest reverse as it is, if there's less reversing in all" {
  var desk = Desk.new(mill_lane())
  expect desk.press("]".repeat(35) + "t")
    .contains("Worst here: Dunn pulls aside at the turnout at 175 m, and nobody backs up.")
  screen = desk.press("s")
  expect screen.contains("Add a 12 m turnout at 65 m")
  expect screen.contains("The longest reverse stays at 65 m, with 44% less reversing in all.")
}

test "a turnout at a blind bend ends all backing up, unless buildings leave no room for one" {
  var hedged = Desk.new(blind_bend())
  screen = hedged.press("s")
  expect screen.contains("Add a 5 m turnout at 100 m, for $1,500.00.")
  expect screen.contains("Nobody would have to back up.")

  var plan = blind_bend()
  for point in copy plan.obstacles.keys() { plan.put_obstacle(point, :building) }
  var walled = Desk.new(plan)
  refused = walled.press("s")
  expect refused.contains("No one turnout or trim would help.")
  expect refused.contains("Longest reverse 100 m")
}

test "m drops a suggestion, and shows the bill without it" {
  var desk = Desk.new(mill_lane())
  screen = desk.press("sm")
  expect screen.contains("Who pays what") and has_row(screen, "Total $0.00")
}

test "s passes over a square that's ruled out, until that's undone" {
  var desk = Desk.new(mill_lane())
  screen = desk.press("]".repeat(35) + "ntxs")
  expect screen.contains("Most helpful: Add a") and not screen.contains("at 175 m")
  expect screen.contains("The longest reverse falls to 70 m") and screen.contains("//")
  expect not desk.press("\x1bu").contains("//") and desk.app.plan.value == mill_lane()
  expect desk.press("s").contains("turnout at 175 m")
}

test "a turnout's quote is kept when it's lengthened, by a suggestion or by hand" {
  var plan = blind_bend()
  plan.put_turnout(Turnout { square: at(20, 0), length: 3, quote: 100.01 })
  var desk = Desk.new(plan)
  expect desk.press("s").contains("Lengthen the turnout at 100 m to 5 m, for $600.00.")
  expect desk.press("\r").contains("Cost $700.01")
  _ = desk.press("t\x7f8\r")
  expect desk.app.plan.turnouts == [Turnout { square: at(20, 0), length: 8, quote: 700.01 }]
}

test "a lengthening may take a quote exactly to the limit" {
  var desk = Desk.new(bent_lane_quoted_at(999_400))
  expect desk.press("ss").contains("Lengthen the turnout at 40 m to 5 m, for $600.00.")
  _ = desk.press("\r")
  expect desk.app.plan.turnouts == [Turnout { square: at(6, 2), length: 5, quote: 1_000_000 }]
}

test "if a lengthening would take a quote over the limit, the next best turnout is offered" {
  var desk = Desk.new(bent_lane_quoted_at(each(999_400.01, 1_000_000)))
  screen = desk.press("ss")
  expect [35, 45].any(place => screen.contains("Add a 5 m turnout at {place} m, for $1,500.00."))
  expect screen.contains("The longest reverse falls to 15 m")
}
