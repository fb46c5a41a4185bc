"""What the scripts share: running the built program on a terminal of its own, and the plan's file."""
import fcntl, json, os, pty, select, struct, subprocess, termios, time

UP, DOWN, RIGHT = b"\x1b[A", b"\x1b[B", b"\x1b[C"


def point(x, y):
    return {"x": x, "y": y}


def saved():
    with open("lane.json") as file:
        return json.load(file)


class Program:
    def __init__(self, plan):
        """Opens the plan at 80 by 24, and waits until it's on the screen."""
        with open("lane.json", "w") as file:
            json.dump(plan, file)
        self.terminal, theirs = pty.openpty()
        fcntl.ioctl(theirs, termios.TIOCSWINSZ, struct.pack("HHHH", 24, 80, 0, 0))
        self.process = subprocess.Popen(
            [os.environ["PROGRAM"], "lane.json"], stdin=theirs, stdout=theirs, stderr=theirs,
            env={**os.environ, "TERM": "xterm"}, start_new_session=True,
            preexec_fn=lambda: fcntl.ioctl(0, termios.TIOCSCTTY, 0))
        os.close(theirs)
        self.output = b""
        self.press(b"", until=b"Longest")

    def press(self, keys, until=b""):
        os.write(self.terminal, keys)
        while until not in self.output:
            self.output += os.read(self.terminal, 65536)

    def watch(self, seconds):
        """Reads what's drawn for this long, or until the program ends."""
        deadline = time.monotonic() + seconds
        try:
            while select.select([self.terminal], [], [], max(deadline - time.monotonic(), 0))[0]:
                if not (chunk := os.read(self.terminal, 65536)):
                    return
                self.output += chunk
        except OSError:  # Linux says this when the other end closes.
            pass

    def end(self, how):
        """Ends it by "q", "SIGTERM" or "closing" the terminal, and returns the exit code."""
        if how == "SIGTERM":
            self.process.terminate()
        elif how == "q":
            self.press(b"q")
        if how != "closing":
            self.watch(300)
        os.close(self.terminal)
        return self.process.wait(60)
