// These tests run the real main on a simulated machine.
import tasks
import extra/tui
import server/scenarios {
  HostProcess, becomes_true, main_host, read_file, start_command, write_file,
}
import ./plan { Plan, Turnout }
import ./samples { at, bent_lane, mill_lane, mill_lane_file, settle }

const up = "\x1b[A"
const down = "\x1b[B"
const right = "\x1b[C"

fn frame(program: HostProcess) -> tui.Frame {
  var pane = tui.Pane.new(80, 24, 0)
  _ = pane.push(program.terminal_output().bytes)
  pane.frame(0)
}

fn screen(program: HostProcess) -> Text { frame(program).text() }

// Types the keys, and waits for the screen to show the text.
fn press(program: HostProcess, keys: Str, expected: Str) {
  program.type_text(keys)
  expect becomes_true(5s, () => screen(program).contains(expected))
}

fn dialog_rows(program: HostProcess) -> List<Text> {
  screen(program).lines().filter_map(row => row.split_text("│").get(1).map(text => "{text.trim()}"))
}

fn is_terminal_put_back(program: HostProcess) -> Bool {
  program.terminal_output().contains("\x1b[?1049l")
}

fn start() -> HostProcess {
  program = start_command("lane.json", has_terminal: true)
  press(program, "", "Passing Places")
  program
}

fn has_saved_square(x: Int) -> Bool {
  read_file("lane.json") is some(text) and text.contains(`{"x":` + "{x},")
}

test "the plan is saved at the end, and carries on the next time" with scenarios {
  scenarios.run(main, autostart: false, () => {
    (key, exit_code) = each(("q", 0), ("\x03", 130))
    first = start()
    first.type_text("l{right}{right}{key}")
    expect first.wait_for_exit(5s) == exit_code and is_terminal_put_back(first)
    press(start(), "l", "The lane, 10 m")
  })
}

// Returns the text that this plan is saved as. The test's own disk isn't the program's.
fn file_of(plan: Plan) -> Text {
  var (file, _) = plan_file.open("scratch.json")
  file.save(plan)
  io.read_text("scratch.json")
}

test "quitting saves the plan without a half-drawn route" with scenarios {
  scenarios.run(main, autostart: false, () => {
    write_file("lane.json", file_of(bent_lane()))
    program = start()
    press(program, "]]L{up}{down}tL{up}", "++")
    program.type_text(each("q", "?q"))
    expect program.wait_for_exit(5s) == 0

    var expected = bent_lane()
    expected.put_turnout(Turnout { square: at(2, 0), length: 5 })
    expect read_file("lane.json") == file_of(expected)
  })
}

test "on the example, a turnout shows the heading of the driver who's on it" with scenarios {
  scenarios.run(main, autostart: false, () => {
    turnouts = `"turnouts":[{"square":{"x":17,"y":3},"length":3}]`
    write_file("lane.json", mill_lane_file.replace(`"turnouts":[]`, turnouts))
    program = start()
    press(program, "", "Cole (in, 10 m) and Dunn (out, 12 m) first see each other 10 m apart.")
    expect screen(program).contains("▒▒Tv▒▒") and screen(program).contains("▒▒^^• ")
  })
}

// Sends these bytes by themselves, with a pause before whatever comes next.
fn tap(program: HostProcess, bytes: Str) {
  program.type_text(bytes)
  _ = tasks.sleep(100ms)
}

test "Alt and a key leaves a half-drawn route alone, and Esc then cancels it" with scenarios {
  scenarios.run(main, autostart: false, () => {
    write_file("lane.json", mill_lane_file)
    program = start()
    tap(program, "]".repeat(8) + "L" + down.repeat(4) + right.repeat(3))
    drawn = screen(program)
    expect drawn.count("++") == 1 + 7

    for key in ["b", "q", right] {
      tap(program, "\x1b{key}")
      expect screen(program) == drawn
    }

    // The cursor is still on the last square.
    tap(program, right)
    expect screen(program).contains("++".repeat(5))
    tap(program, "\x1b")
    expect not screen(program).contains("++")
    program.type_text("q")
    expect program.wait_for_exit(5s) == 0 and read_file("lane.json") == mill_lane_file.utf8()
  })
}

test "Alt-b goes back a word in a form" with scenarios {
  scenarios.run(main, autostart: false, () => {
    write_file("lane.json", mill_lane_file)
    program = start()
    press(program, "{right.repeat(18)}{down}d", "Household's name")
    for keys in ["\x1bb", "The "] {
      tap(program, keys)
      expect screen(program).contains("Household's name")
    }

    program.type_text("\rq")
    expect program.wait_for_exit(5s) == 0

    var expected = mill_lane()
    settle(edit expected, "The Bell", at(18, 1), 7)
    expect read_file("lane.json") == file_of(expected)
  })
}

// What a terminal sends for each key. Some of the last have no meaning here.
fn every_key() -> List<Text> {
  sequences = [
    "[A", "[B", "[C", "[D", "OA", "OB", "OC", "OD", "[H", "[F", "[2~", "[3~", "[5~", "[6~", "[Z",
    "OP", "[15~", "[1;2C", "[a", "[[A", "[E", "[29~", "[99~",
  ]

  List.filled_by(128, code => "{Char(u8(code))}") + ["é"] + sequences.map(each => "\x1b{each}")
}

// Opens Mill Lane with an edit to undo and one to redo, and the cursor on the lane.
fn start_with_history() -> HostProcess {
  write_file("lane.json", mill_lane_file)
  program = start()
  press(program, "]]]t]]]]]tu", "The lane, 40 m")
  program
}

test "outside a form, Alt with any key changes nothing, whatever is under way" with scenarios {
  set_time_limit(120s)
  scenarios.run(main, autostart: false, () => {
    program = start_with_history()
    tap(program, each("", "L{down}{down}", "L{down}?", "l", "e", "s", "g\r", "g\rm", "?", "d"))
    before = screen(program)
    for key in every_key() {
      tap(program, "\x1b{key}")
      expect (key, screen(program) == before, program.exit_code()) == (key, true, none)
    }
  })
}

test "in a form, Alt with any key at most edits the text" with scenarios {
  scenarios.run(main, autostart: false, () => {
    program = start_with_history()
    (keys, title) = each(
      ("[[[[[t", "Turnout"),
      ("{right.repeat(10)}{down}d", "Driveway"),
      ("p", "Prices"),
      ("g", "Plan all"),
    )

    tap(program, keys)
    _ = tasks.sleep(1s)
    saved = read_file("lane.json")
    (_, field_row) = frame(program).cursor else panic("a field has the focus")
    for key in every_key() {
      tap(program, "\x1b{key}")
      shown = frame(program)
      expect (key, shown.text().contains("╭ {title}"), shown.cursor?.1) == (key, true, field_row)
    }

    program.type_text("\x03")
    expect program.wait_for_exit(5s) == 130 and read_file("lane.json") == saved
  })
}

test "an Esc that's typed ahead of another key isn't Esc" (choices: List<u8>) with scenarios {
  scenarios.run(main, autostart: false, () => {
    program = start_with_history()
    tap(program, "L{down}{down}")
    before = screen(program)

    // These would begin a longer key, or a terminal's reply.
    keys = every_key().filter(key => not "[O]P_\x1b".contains(key))
    tap(
      program,
      choices
        .map(choice => {
          "\x1b".repeat(1 + Int(choice) % 3) + keys[Int(choice) % keys.size]
        })
        .join(""),
    )
    expect screen(program) == before
  })
}

test "Alt and an arrow may arrive in pieces, and loses no key before it" with scenarios {
  scenarios.run(main, autostart: false, () => {
    (alt_right, cut) = ("\x1b{right}", each(1..4))
    program = start_with_history()
    tap(program, "L")

    // This lasts until after the timer for saving has gone off.
    for _ in 0..6 {
      program.type_text(down + alt_right[..cut])
      _ = tasks.sleep(20ms)
      tap(program, alt_right[cut..])
    }

    expect screen(program).count("++") == 1 + 6 and not screen(program).contains("++++")
    expect screen(program).contains("Draw the new route")
  })
}

test "a scheme is only saved once it's taken" with scenarios {
  scenarios.run(main, autostart: false, () => {
    (keys, is_taken) = each(("q", false), ("mq", false), ("\rq", true))
    write_file("lane.json", mill_lane_file)
    program = start()
    press(program, "g50\r", "Scheme: 2 turnouts")
    program.type_text(keys)
    expect program.wait_for_exit(5s) == 0
    expect read_file("lane.json") is some(text) and text.contains(`"turnouts":[]`) != is_taken
  })
}

test "squares that are ruled out under a scheme still are the next time" with scenarios {
  scenarios.run(main, autostart: false, () => {
    write_file("lane.json", mill_lane_file)
    first = start()
    press(first, "g50\rn]n", "falls to 45 m")
    tap(first, "\x1b")
    first.type_text("q")
    expect first.wait_for_exit(5s) == 0

    second = start()
    expect screen(second).count("//") == 2 and screen(second).contains("Longest reverse 150 m")
    press(second, "g50\r", "Add a 12 m turnout at 110 m")
    press(second, "]", "Add a 12 m turnout at 205 m")
  })
}

test "a household that's excused still is the next time, and under a new name" with scenarios {
  scenarios.run(main, autostart: false, () => {
    to_cole = right.repeat(30) + up.repeat(4)
    excused = "'s driveway, 265 m from the road. Longest vehicle 10 m. Excused."
    write_file("lane.json", mill_lane_file)
    first = start()
    press(first, "{to_cole}d\t\tN\rg50\r\rm", "Who pays what")
    bill = dialog_rows(first)
    first.type_text("q")
    expect first.wait_for_exit(5s) == 0

    second = start()
    press(second, "m", "$5,400.00")
    expect dialog_rows(second) == bill
    press(second, "m{to_cole}", "Cole{excused}")
    press(second, "d", "Pays a share (yes or no)")
    expect dialog_rows(second).has("no")
    press(second, "s\r", "Coles{excused}")
  })
}

test "a file opens again after a marked square has left the lane" with scenarios {
  scenarios.run(main, autostart: false, () => {
    (keys, marks) = each(("q", 0), ("uq", 1))
    write_file("lane.json", file_of(bent_lane()))
    first = start()
    first.type_text("]]]n[L{up}{up}{right}{right}{down}{down}{keys}")
    expect first.wait_for_exit(5s) == 0 and screen(start()).count("//") == marks
  })
}

test "the plan is saved as it changes, so a kill doesn't lose it" with scenarios {
  scenarios.run(main, autostart: false, () => {
    first = start()
    first.type_text("l{right}")
    expect becomes_true(2s, () => has_saved_square(1))
    first.signal(:kill)
    press(start(), "l", "The lane, 5 m")
  })
}

test "the plan is saved after SIGTERM" with scenarios {
  scenarios.run(main, autostart: false, () => {
    program = start()
    press(program, "l{right}", "The lane, 5 m")
    program.signal(:term)
    expect program.wait_for_exit(10s) == 143
    expect has_saved_square(1) and is_terminal_put_back(program)
  })
}

test "of two copies that draw at once, one is saved and the other is printed" with scenarios {
  scenarios.run(main, autostart: false, () => {
    (first, second) = (start(), start())
    first.type_text("l{right}q")
    second.type_text("l{right}{right}q")
    codes = [first.wait_for_exit(5s), second.wait_for_exit(5s)]
    expect codes == [0, 1] or codes == [1, 0]
    expect has_saved_square(1) and has_saved_square(2) == (codes[1] == 0)
    loser = if codes[0] == 1 { first } else { second }
    expect loser.terminal_output().contains(`{"lane":`)
  })
}

test "a full disk is reported, and the save is tried again" with scenarios {
  scenarios.run(main, autostart: false, () => {
    program = start()
    main_host().edit_disk(disk => disk.free_bytes = 0)
    press(program, "l{right}", "Not saved")
    main_host().edit_disk(disk => disk.free_bytes = 1_000_000)
    expect becomes_true(2s, () => has_saved_square(1) and not screen(program).contains("Not saved"))
  })
}

test "a file that isn't a plan is left alone" with scenarios {
  scenarios.run(main, autostart: false, () => {
    write_file("lane.json", "shopping list")
    expect start_command("lane.json", has_terminal: true).wait_for_exit(5s) == 1
    expect read_file("lane.json") == "shopping list"
  })
}

test "a file with a turnout off the lane is refused, and says where" with scenarios {
  scenarios.run(main, autostart: false, () => {
    turnouts = `"turnouts":[{"square":{"x":9,"y":9},"length":5}]`
    text = file_of(bent_lane()).replace(`"turnouts":[]`, turnouts)
    write_file("lane.json", text)
    outcome = scenarios.run_command("lane.json")
    expect outcome.exit_code == 1 and read_file("lane.json") == text
    expect outcome.stderr.contains("at x 9, y 9: A turnout has to be on the lane")
    expect not outcome.stderr.contains("cursor")
  })
}

test "it says so if there's no terminal" with scenarios {
  scenarios.run(main, autostart: false, () => {
    outcome = scenarios.run_command("lane.json")
    expect outcome.exit_code == 1 and outcome.stderr.contains("can't use the terminal")
    expect read_file("lane.json") is none
  })
}
