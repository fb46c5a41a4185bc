#!/usr/bin/env python3
"""Ends the built program while it's catching up on a long lane, and looks for the edits that it had shown."""
import json, re, signal
from program import DOWN, RIGHT, Program, point, saved


def one_bend(side):
    """Two straights of this many squares, with a hedge running out diagonally from inside the bend."""
    lane = [(x, 0) for x in range(side + 1)] + [(side, y) for y in range(1, side + 1)]
    households = [
        {"name": f"House {number}", "driveway": point(x + 1, y) if y else point(x, -1), "vehicle": 4 + number % 9}
        for number, (x, y) in enumerate(lane[20::20])
    ]
    hedges = [point(side - 1 - step, 1 + step) for step in range(side * 4 // 5)]
    return {"lane": [point(*square) for square in lane], "hedges": hedges, "households": households}


def longest_hedge_shown(program):
    text = re.sub(rb"\x1b\[[0-9;]*m", b"", program.output).decode(errors="replace")
    return max(map(len, re.findall("▒+", text)), default=0) // 2


def turnout_squares(plan):
    return [turnout["square"] for turnout in plan.get("turnouts", [])]


EXIT_CODES = {"closing": -signal.SIGHUP, "SIGTERM": -signal.SIGTERM, "q": 0}


def check_hedge_after_turnout(how):
    drawn = one_bend(500)
    program = Program(drawn)
    program.press(RIGHT * 3 + b"t", until=b"Cost")
    program.press(DOWN * 3 + b"h" + RIGHT * 40)
    program.watch(3)
    assert program.end(how) == EXIT_CODES[how] and b"grace period" not in program.output, how

    plan = saved()
    planted = plan["hedges"][len(drawn["hedges"]):]
    assert turnout_squares(plan) == [point(3, 0)], how
    assert planted == [point(3 + step, 3) for step in range(len(planted))], how
    assert len(planted) == 41 if how == "q" else len(planted) >= longest_hedge_shown(program), how
    assert Program(plan).end("q") == 0, how
    print(f"{how}: kept the turnout, and {len(planted)} squares of hedge")


def check_work_after_turnout(side, keys, how, can_save=True):
    program = Program(one_bend(side))
    if not can_save:
        with open("lane.json", "w") as file:
            file.write("{}")
    program.press(RIGHT * 3 + b"t", until=b"Cost")
    program.press(keys)
    program.watch(0.3)
    exit_code = program.end(how)

    case = (side, keys[:20], how, can_save)
    if can_save:
        assert turnout_squares(saved()) == [point(3, 0)] and exit_code == EXIT_CODES[how], case
    else:
        printed = re.search(rb'{"lane":.*}', program.output)
        assert printed and turnout_squares(json.loads(printed[0])) == [point(3, 0)] and saved() == {}, case


# Each kind of work, for far longer than the program has to stop in. On a lane of 3 km, the turnout shows
# before it's due to be saved.
BACKLOGS = {
    "a stroke": DOWN + b"h" + DOWN * 1000,
    "single edits": DOWN + b"bx" * 1000,
    "undo and redo": DOWN + b"b" + b"ur" * 1000,
    "forms": b"p\x151\rp\x152\r" * 400,
    "suggestions": b"sw" * 1000,
    "schemes": b"g\r" + b"n" * 2000,
}

for name, keys in BACKLOGS.items():
    check_work_after_turnout(300, keys, "closing")
    check_work_after_turnout(300, keys, "SIGTERM")
    check_work_after_turnout(300, keys, "SIGTERM", can_save=False)
    print(f"kept the turnout behind {name}")

# On a lane of 8 km, one suggestion is too long to wait for.
check_work_after_turnout(800, b"s", "SIGTERM", can_save=False)

for how in EXIT_CODES:
    check_hedge_after_turnout(how)
