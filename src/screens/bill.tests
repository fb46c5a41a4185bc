// Who pays what, with and without excused households.
import random
import ../advice { Advice }
import ../bill { dollars }
import ../model
import ../plan { Household }
import ../samples { excusing, mill_lane, random_plan }
import ./desk { Desk, has_row, has_shares }

fn with_two_turnouts() -> Desk {
  var desk = Desk.new(mill_lane())
  _ = desk.press("g50\r\r")
  desk
}

// The suggestion that's on the map, and the one that s would show next.
fn Desk.suggested(self) -> (Advice, Advice?)? {
  some(:suggestion(suggestion)) = @app.offer else return none
  (suggestion.advice, suggestion.other)
}

fn nobody_would_pay(amount: Str) -> Text {
  "Nobody would pay for {amount} of this: only the excused pass it."
}

test "README.md's example goes from a suggestion to who pays for it" {
  var desk = Desk.new(mill_lane())
  expect desk.press("").starts_with("Passing Places   Longest reverse 150 m\n")
  expect desk.press("s").contains("▒▒╚═════**════════╝ ▒▒")
  expect desk.press("\r").contains("Longest reverse 65 m (was 150 m)   Cost $3,600.00")
  screen = desk.press("m")
  expect has_shares(screen, ["$0.00", "$0.00", "$1,800.00", "$1,800.00"])
  expect has_row(screen, "12 m turnout at 175 m 2 $3,600.00")
  _ = desk.press("q")
  expect desk.session.has_quit()
}

test "the bill has each household's share, and follows quotes and prices" {
  var desk = Desk.new()
  _ = desk.press("l→→→→→→→\r←↓dAmes\r←←←dBell\r↑t→t")
  screen = desk.press("m")
  expect has_row(screen, "Bell 15 m $750.00") and has_row(screen, "Ames 30 m $2,250.00")
  expect has_row(screen, "Total $3,000.00") and has_row(screen, "5 m turnout at 15 m 2 $1,500.00")
  expect has_row(desk.press("p\x15100.01\r"), "Bell 15 m $250.02")
  expect desk.press("\x1bt\t0\r").contains("Cost $500.05")
  expect has_row(desk.press("→→→tm"), "Unshared, since nobody passes it $500.05")
}

test "the odd cent goes to the farthest household that pays" {
  (excused, shares): (List<Str>, List<Str>) = each(
    ([], ["$25.00", "$25.00", "$25.00", "$25.00"]),
    (["Dunn"], ["$33.33", "$33.33", "$33.34", "Excused"]),
    (["Ames", "Bell"], ["Excused", "Excused", "$50.00", "$50.00"]),
  )

  var desk = Desk.new(mill_lane())
  _ = desk.press("]".repeat(8) + "tt\t100\r")
  for name in excused { _ = desk.answer(name, "n") }
  screen = desk.press("m")
  expect has_shares(screen, shares) and has_row(screen, "Total $100.00")
}

test "a job of trimming is shared by the households that pay" {
  var desk = Desk.new(mill_lane())
  _ = desk.press("→→→↑c→\r")
  _ = desk.answer("Cole", "no")
  screen = desk.press("m")
  expect has_row(screen, "Trim 10 m of hedge, up to 20 m 3 $120.00")
  expect has_shares(screen, ["$40.00", "$40.00", "Excused", "$40.00"])
}

test "the neighbors make up an excused household's share, until that's undone" {
  var desk = with_two_turnouts()
  _ = desk.answer("Bell", "no")
  screen = desk.press("m")
  expect has_shares(screen, ["$0.00", "Excused", "$3,600.00", "$3,600.00"])
  expect has_row(screen, "Total $7,200.00") and not screen.contains("Unshared")
  expect has_row(screen, "at 105 m 2 $3,600.00") and has_row(screen, "at 200 m 2 $3,600.00")
  expect has_shares(desk.press("\x1bum"), ["$0.00", "$1,200.00", "$3,000.00", "$3,000.00"])
  expect has_row(desk.press("\x1brm"), "Bell 140 m Excused")
}

test "an excused household still drives the lane, and stays excused under a new name" {
  var desk = with_two_turnouts()
  screen = desk.answer("Cole", "N")
  expect screen.contains("Cole's driveway, 265 m from the road. Longest vehicle 10 m. Excused.")
  expect screen.contains("Longest reverse 40 m   Cost $7,200.00")

  bill = desk.press("m")
  expect has_shares(bill, ["$0.00", "$1,800.00", "Excused", "$5,400.00"])
  expect has_row(bill, "at 105 m 2 $3,600.00") and has_row(bill, "at 200 m 1 $3,600.00")
  expect has_row(desk.press("\x1bd\x15Coles\rm"), "Coles 265 m Excused")
}

test "the bill lists work that only the excused pass, and the plan's cost includes it" {
  var desk = Desk.new(excusing(mill_lane(), ["Dunn"]))
  screen = desk.press("g\r" + each("m", "\rm"))
  expect has_shares(screen, ["$1,200.00", "$4,800.00", "$15,600.00", "Excused"])
  expect has_row(screen, "Total $21,600.00") and not screen.contains("nobody passes")
  expect has_row(screen, "Unshared: only the excused pass it $3,600.00")
  expect has_row(screen, "12 m turnout at 285 m 0 $3,600.00")
  expect desk.press("\x1b\r").contains("Cost $25,200.00")
}

test "if everybody is excused, nobody is billed" {
  var desk = Desk.new(excusing(mill_lane(), ["Ames", "Bell", "Cole", "Dunn"]))
  screen = desk.press("g50\r\rm")
  expect screen.count("Excused") == 4 and has_row(screen, "Total $0.00")
  expect has_row(screen, "Unshared: only the excused pass it $7,200.00")
}

test "s and g offer the same work once a household is excused, and the scheme's bill leaves it out" {
  var desk = Desk.new(mill_lane())
  _ = desk.answer("Bell", "no")
  expect desk.press("s").contains("Add a 12 m turnout at 175 m, for $3,600.00.")
  expect desk.press("g30\r")
    .contains("3 turnouts for $10,800.00. The longest reverse falls to 25 m.")
  expect desk.scheme_places() == [65, 135, 225]
  for (keys, title) in [("m", "Who would pay what"), ("\x1b\rm", "Who pays what")] {
    screen = desk.press(keys)
    expect screen.contains(title)
    expect has_shares(screen, ["$0.00", "Excused", "$5,400.00", "$5,400.00"])
  }
}

test "changing whether a household pays changes no meeting, and nothing that s or g offers" (
  seed: u32,
) {
  plan = random_plan(seed)
  household = plan.households.get(Int(seed) % 3) else return
  var changed = Desk.new(plan), same = Desk.new(plan)
  _ = changed.answer(household.name, if household.is_excused { "y" } else { "n" })
  expect changed.app.revision == 1 and changed.app.survey == same.app.survey
  expect changed.app.bill.passed_cost() == same.app.bill.passed_cost()

  for keys in ["s", "g{seed % 20}\r"] {
    _ = (changed.press(keys), same.press(keys))
    expect changed.suggested() == same.suggested()
    expect changed.app.scheme()?.additions == same.app.scheme()?.additions
  }
}

test "a scheme says how much of it nobody would pay for, apart from what's unshared already" {
  var desk = Desk.new(excusing(mill_lane(), ["Dunn"]))
  screen = desk.press("g\r")
  expect screen.contains("7 turnouts for $25,200.00")
  expect screen.contains(nobody_would_pay("$3,600.00"))
  expect desk.press("]←m\x1b").contains(nobody_would_pay("$3,600.00"))

  three = desk.press("g30\r")
  expect three.contains("3 turnouts for $10,800.00") and not three.contains("Nobody would pay")

  bill = desk.press("\x1b" + "[".repeat(62) + "]".repeat(57) + "tm")
  expect has_row(bill, "12 m turnout at 285 m 0 $3,600.00")
  six = desk.press("\x1bg\r")
  expect six.contains("6 turnouts for $21,600.00") and not six.contains("Nobody would pay")
}

test "each suggestion says how much of it nobody would pay for" {
  var desk = Desk.new(excusing(mill_lane(), ["Cole", "Dunn"]))
  turnout = desk.press("s")
  expect turnout.contains("Add a 12 m turnout at 175 m")
  expect turnout.contains(nobody_would_pay("$3,600.00"))

  trim = desk.press("s")
  expect trim.contains("Another way: Trim") and trim.contains("for $840.00.")
  expect trim.contains(nobody_would_pay("$780.00"))
  expect not desk.press("\r").contains("Nobody would pay")

  bill = desk.press("m")
  expect has_row(bill, "Bell 140 m $60.00")
  expect has_row(bill, "Unshared: only the excused pass it $780.00")
}

test "an offer says just what it adds to the work that only the excused pass" (seed: u32) {
  var plan = random_plan(seed), rng = random.new(seed)
  for household in copy plan.households {
    plan.put_household(Household { ..household, is_excused: rng.below(3) > 0 })
  }

  var desk = Desk.new(plan)
  for _ in 0..4 {
    before = model.excused_only_cost(desk.app.plan)
    screen = desk.press(["s", "ss", "sss→", "g\r", "g10\rn", "g\t5000\r]"][rng.below(6)])
    expect not desk.press("\r").contains("Nobody would pay") and not screen.contains("…")

    added = model.excused_only_cost(desk.app.plan) - before
    expect screen.lines().filter(row => row.contains("Nobody would pay")).join("")
      == if added == 0 { "" } else { nobody_would_pay(dollars(added)) }
  }
}
