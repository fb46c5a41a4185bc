// Fitting the map, the words and the help on the screen.
import random
import ../samples { blind_bend, random_plan, settle }
import ./desk { Desk, has_row, screen_after }

test "the map scrolls to follow the cursor" {
  screen = screen_after("l" + "→".repeat(60) + "↓".repeat(30) + "→")
  expect screen.contains("╚══") and not screen.contains("┃")
}

test "a screen of any size can be drawn" (columns: u8, rows: u8) {
  var desk = Desk.new(blind_bend())
  desk.session.resize((Int(columns), Int(rows)))
  _ = desk.press("wl→→↓")
}

test "no words are cut off at 80 by 24, whatever the names and the keys" (seed: u32) {
  keys = "→→↓↓←←↑↑lLhbtncxeuu[]]]wssggmp\r\r\x1b\x1b".char_list()
  var plan = random_plan(seed), rng = random.new(seed)
  for household in copy plan.households {
    name = "{household.name}{" and family".repeat(rng.below(5))}"
    settle(edit plan, name, household.driveway, household.vehicle)
  }

  var desk = Desk.new(plan)
  if rng.below(4) == 0 {
    desk.app.save_problem = "{"folder/".repeat(rng.below(20))}: it's full"
  }

  for _ in 0..40 {
    expect not desk.press("{keys[rng.below(keys.size)]}").contains("…")
  }
}

test "the help fits a small terminal" {
  var desk = Desk.new()
  screen = desk.press("?")
  expect screen.contains("arrows") and screen.contains("Esc back") and not screen.contains("…")
  expect not desk.press("?").contains("Esc back")
}

test "the help explains the marks of suggestions, routes and drivers on turnouts" {
  screen = screen_after("?")
  expect screen.contains("** suggested work") and screen.contains("++ an unfinished route")
  expect screen.contains("T> T< T^ Tv a driver on a turnout") and screen.contains("TX both drivers")
}

test "the help explains every mark of a driver, and its whole box is on the screen" {
  screen = screen_after("?")
  expect screen.contains(">> << ^^ vv drivers at first sight   >< nose to nose   ·· line of sight")
  expect screen.contains("TX both drivers on it   • backing up")
  rows = screen.lines()
  expect rows[0].contains("╭ Help") and rows[22].contains("Esc back") and rows[23].contains("╰")
}

test "the help has the keys for schemes and ruling out, and the legend has the mark" {
  screen = screen_after("?")
  expect has_row(screen, "t n Add or edit") and has_row(screen, "g Plan all the turnouts")
  expect screen.contains("// ruled out for turnouts")
}
