// What the forms accept, and how they refuse the rest.
import ../samples { excusing, mill_lane }
import ./desk { Desk, says }

test "a form that's refused stays open, and Esc changes nothing" {
  var desk = Desk.new()
  expect desk.press("l→→→\r↓d\r").contains("needs a name")
  expect desk.press("quill\t{each("0", "101", "5.5", "long")}\r").contains("whole number of meters")
  expect not desk.press("\x1b").contains("Driveway")
  expect desk.app.plan.households.is_empty() and not desk.session.has_quit()
}

test "an edit that the plan refuses is explained in the form, and nowhere else" {
  var desk = Desk.new(mill_lane())
  _ = desk.open_form("Bell")
  expect desk.press("\x15Ames\r").contains("│ Another household has that name.")
  expect desk.app.notice.is_empty() and desk.app.revision == 0
}

test "the form takes only yes or no, and blank means yes" {
  var desk = Desk.new(mill_lane())
  expect desk.answer("Bell", "maybe").contains("Answer yes or no.") and desk.app.form is not none
  expect not desk.press("\x1b").contains("Excused") and desk.app.revision == 0
  expect desk.answer("Bell", "No").contains("Longest vehicle 7 m. Excused.")
  expect not desk.answer("Bell", each("YES", "", " ")).contains("Excused")
  expect desk.app.plan.value == mill_lane() and desk.app.form is none
}

test "the driveway's form fits a small terminal, even with a refusal" {
  var desk = Desk.new(excusing(mill_lane(), ["Bell"]))
  _ = desk.open_form("Bell")
  screen = desk.press("\t000\r")
  for words in ["Driveway", "Pays a share (yes or no)", "from 1 to 100.", "Esc cancel"] {
    expect screen.contains(words) and not screen.contains("…")
  }
}

test "a bad goal or budget keeps the form open, and it's blank the next time" {
  (entries, why) = each(
    ("12.5", "A goal is a whole number of meters, from 0 to 10,000."),
    ("10001", "A goal is a whole number of meters, from 0 to 10,000."),
    ("\t-1", "A budget is in dollars and cents, from 0 to 1,000,000."),
  )

  var desk = Desk.new(mill_lane())
  expect desk.press("g{entries}\r").contains(why) and desk.app.form is not none
  expect desk.app.offer is none
  expect desk.press("\x1bg\r").contains("Scheme: 7 turnouts")
}

test "the form for a scheme says what it leaves out, in full, even with a refusal" {
  var desk = Desk.new(mill_lane())
  screen = desk.press(each("g", "g\t-1\r"))
  inside = screen.lines().filter_map(row => row.split_text("│").get(1)).join(" ")
  expect says(
    inside,
    "A scheme only uses turnouts that fit everyone who passes. A shorter turnout or a trim may meet the goal for less.",
  )
  expect screen.contains("Esc cancel") and not screen.contains("…")
}
