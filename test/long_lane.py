#!/usr/bin/env python3
"""Opens lanes of 5 km with 50 households in the built program, takes a suggestion and schemes on each,
and excuses a household."""
import time
from program import DOWN, RIGHT, UP, Program, point, saved

STEPS = {"R": (1, 0), "L": (-1, 0), "U": (0, -1), "D": (0, 1)}


def plan(moves, has_hedge):
    lane = [(0, 0)]
    for move in moves:
        lane.append((lane[-1][0] + STEPS[move][0], lane[-1][1] + STEPS[move][1]))
    verge = {(x + dx, y + dy) for x, y in lane for dx in (-1, 0, 1) for dy in (-1, 0, 1) if x + dx > 0}
    verge -= set(lane)

    households = []
    for number, (x, y) in enumerate(lane[20::20]):
        driveway = next((x + dx, y + dy) for dx, dy in STEPS.values() if (x + dx, y + dy) in verge)
        verge.remove(driveway)
        households.append({"name": f"House {number}", "driveway": point(*driveway), "vehicle": 4 + number % 9})

    hedges = [point(*square) for square in sorted(verge) if has_hedge(square)]
    return {"lane": [point(*square) for square in lane], "hedges": hedges, "households": households}


def run(drawn, keys):
    """Opens the plan, types the keys and quits. Returns the seconds until the screen was up, and after that."""
    start = time.monotonic()
    program = Program(drawn)
    opened = time.monotonic()
    program.press(keys)
    assert program.end("q") == 0 and b"panic" not in program.output, program.output[-500:]
    return opened - start, time.monotonic() - opened


LANES = {
    "winding": plan(("R" * 15 + "D" * 10 + "R" * 15 + "U" * 10) * 20, lambda square: True),
    "one bend": plan("R" * 500 + "D" * 500, lambda square: True),
    "hairpin": plan("R" * 490 + "D" * 20 + "L" * 480 + "D" * 10, lambda square: square[1] == 19),
    "open fields": plan(("R" * 60 + "D" * 40) * 10, lambda square: square[0] % 7 < 3),
}

for name, drawn in LANES.items():
    opening, suggesting = run(drawn, b"s\r")
    after = saved()
    assert after["lane"] == drawn["lane"] and (after.get("turnouts") or after.get("trims")), name
    print(f"{name}: opened in {opening:.2f} s, and took a suggestion in {suggesting:.2f} s")

    for entries in ["", "50", "\t40000"]:
        _, proposing = run(drawn, f"g{entries}\r".encode())
        assert proposing < 3, (name, entries, proposing)
        _, taking = run(drawn, f"g{entries}\r\r".encode())
        turnouts = saved()["turnouts"]
        assert turnouts and ("40000" not in entries or sum(300 * each["length"] for each in turnouts) <= 40000), name
        print(f"  {entries!r}: {len(turnouts)} turnouts in {proposing:.2f} s, or {taking:.2f} s with taking them")

    # Every hedge is trimmed, which makes the longest bill, and every other household is excused already.
    households = [{**each, "is_excused": number % 2 == 1} for number, each in enumerate(drawn["households"])]
    trimmed = {"lane": drawn["lane"], "trims": drawn["hedges"], "households": households}
    x, y = households[0]["driveway"].values()
    to_driveway = RIGHT * x + (DOWN if y > 0 else UP) * abs(y)
    _, excusing = run(trimmed, to_driveway + b"d\t\tno\rm")
    households[0]["is_excused"] = True
    assert saved()["households"] == households, name
    print(f"  excused a household and opened the bill in {excusing:.2f} s")
