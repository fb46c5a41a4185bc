#!/usr/bin/env python3
"""Ends the built program while it's catching up on a long lane, and looks for the edits that it had shown."""
import fcntl, json, os, pty, re, select, signal, struct, subprocess, termios, time

DOWN, RIGHT = b"\x1b[B", b"\x1b[C"


def point(x, y):
    return {"x": x, "y": y}


def one_bend(side):
    """Two straights of this many squares, with a hedge running out diagonally from inside the bend."""
    lane = [(x, 0) for x in range(side + 1)] + [(side, y) for y in range(1, side + 1)]
    households = [
        {"name": f"House {number}", "driveway": point(x + 1, y) if y else point(x, -1), "vehicle": 4 + number % 9}
        for number, (x, y) in enumerate(lane[20::20])
    ]
    hedges = [point(side - 1 - step, 1 + step) for step in range(side * 4 // 5)]
    return {"lane": [point(*square) for square in lane], "hedges": hedges, "households": households}


class Program:
    def __init__(self, plan):
        with open("lane.json", "w") as file:
            json.dump(plan, file)
        self.terminal, theirs = pty.openpty()
        fcntl.ioctl(theirs, termios.TIOCSWINSZ, struct.pack("HHHH", 24, 80, 0, 0))
        self.process = subprocess.Popen(
            [os.environ["PROGRAM"], "lane.json"], stdin=theirs, stdout=theirs, stderr=theirs,
            env={**os.environ, "TERM": "xterm"}, start_new_session=True,
            preexec_fn=lambda: fcntl.ioctl(0, termios.TIOCSCTTY, 0))
        os.close(theirs)
        self.output = b""
        self.press(b"", until=b"Longest")

    def press(self, keys, until=b""):
        os.write(self.terminal, keys)
        while until not in self.output:
            self.output += os.read(self.terminal, 65536)

    def watch(self, seconds):
        """Reads what's drawn for this long, or until the program ends."""
        deadline = time.monotonic() + seconds
        try:
            while select.select([self.terminal], [], [], max(deadline - time.monotonic(), 0))[0]:
                if not (chunk := os.read(self.terminal, 65536)):
                    return
                self.output += chunk
        except OSError:  # Linux says this when the other end closes.
            pass

    def end(self, how):
        """Returns the exit code."""
        if how == "SIGTERM":
            self.process.terminate()
        elif how == "q":
            self.press(b"q")
        if how != "closing":
            self.watch(300)
        os.close(self.terminal)
        return self.process.wait(60)

    def longest_hedge_shown(self):
        text = re.sub(rb"\x1b\[[0-9;]*m", b"", self.output).decode(errors="replace")
        return max(map(len, re.findall("▒+", text)), default=0) // 2


def saved():
    with open("lane.json") as file:
        return json.load(file)


def turnout_squares(plan):
    return [turnout["square"] for turnout in plan.get("turnouts", [])]


EXIT_CODES = {"closing": -signal.SIGHUP, "SIGTERM": -signal.SIGTERM, "q": 0}


def check_hedge_after_turnout(how):
    drawn = one_bend(500)
    program = Program(drawn)
    program.press(RIGHT * 3 + b"t", until=b"Cost")
    program.press(DOWN * 3 + b"h" + RIGHT * 40)
    program.watch(3)
    assert program.end(how) == EXIT_CODES[how] and b"grace period" not in program.output, how

    plan = saved()
    planted = plan["hedges"][len(drawn["hedges"]):]
    assert turnout_squares(plan) == [point(3, 0)], how
    assert planted == [point(3 + step, 3) for step in range(len(planted))], how
    assert len(planted) == 41 if how == "q" else len(planted) >= program.longest_hedge_shown(), how
    assert Program(plan).end("q") == 0, how
    print(f"{how}: kept the turnout, and {len(planted)} squares of hedge")


for how in EXIT_CODES:
    check_hedge_after_turnout(how)
