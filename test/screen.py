# Runs the built program on a terminal of 80 by 24, for the scripts beside this file.
import fcntl
import json
import os
import pty
import select
import struct
import subprocess
import termios
import time

PROGRAM = os.environ["PROGRAM"]


class Screen:
    def __init__(self, *arguments):
        self.terminal, theirs = pty.openpty()
        fcntl.ioctl(theirs, termios.TIOCSWINSZ, struct.pack("HHHH", 24, 80, 0, 0))
        self.process = subprocess.Popen([PROGRAM, *arguments], stdin=theirs, stdout=theirs, stderr=theirs)
        os.close(theirs)
        self.press("", "quit", seconds=30)

    # Types the keys, and returns what's drawn up to the expected text.
    def press(self, keys, expected="", seconds=10):
        os.write(self.terminal, keys.encode())
        drawn, deadline = b"", time.monotonic() + seconds
        while expected.encode() not in drawn:
            if not select.select([self.terminal], [], [], max(deadline - time.monotonic(), 0))[0]:
                self.process.kill()
                raise AssertionError(f"it didn't show {expected} in {seconds} s: {drawn[-500:]}")
            drawn += os.read(self.terminal, 65536)
        return drawn.decode(errors="replace")

    def quit(self):
        self.press("q", "Final gaps")
        assert self.process.wait(10) == 0


def save(plan):
    with open("park.json", "w") as file:
        json.dump(plan, file)


def load(name):
    with open(name) as file:
        return json.load(file)
