#!/usr/bin/env python3
# Checks what only the built program shows of a search: how long it takes, that a busy machine gets
# the same moves, and that a lone Esc is read while it's at work.
import fcntl
import json
import os
import pty
import select
import struct
import subprocess
import termios
import time

PROGRAM = os.environ["PROGRAM"]


class Screen:
    def __init__(self, *arguments):
        self.terminal, theirs = pty.openpty()
        fcntl.ioctl(theirs, termios.TIOCSWINSZ, struct.pack("HHHH", 24, 80, 0, 0))
        self.process = subprocess.Popen([PROGRAM, *arguments], stdin=theirs, stdout=theirs, stderr=theirs)
        os.close(theirs)
        self.press("", "quit")

    # Types the keys, and returns what's drawn up to the expected text.
    def press(self, keys, expected, seconds=10):
        os.write(self.terminal, keys.encode())
        drawn, deadline = b"", time.monotonic() + seconds
        while expected.encode() not in drawn:
            if not select.select([self.terminal], [], [], max(deadline - time.monotonic(), 0))[0]:
                self.process.kill()
                raise AssertionError(f"it didn't show {expected} in {seconds} s: {drawn[-500:]}")
            drawn += os.read(self.terminal, 65536)
        return drawn.decode(errors="replace")

    def quit(self):
        self.press("q", "Final gaps")
        assert self.process.wait(10) == 0


def save(plan):
    with open("park.json", "w") as file:
        json.dump(plan, file)


def load(name):
    with open(name) as file:
        return json.load(file)


def start_find():
    return subprocess.Popen([PROGRAM, "park.json", "--find"], stdout=subprocess.PIPE, text=True)


Screen("sample.json", "--sample").quit()
plan = dict(load("sample.json"), moves=[])
save(plan)
alone = start_find().communicate(timeout=10)[0]
assert alone.startswith("THE PLAN PASSES\n"), alone
for busy in [start_find() for _ in range(4)]:
    assert busy.communicate(timeout=60)[0] == alone and busy.returncode == 0
assert load("park.json") == plan

screen = Screen("park.json")
screen.press("3a", "Found")
screen.quit()
report = subprocess.run([PROGRAM, "park.json", "--report"], capture_output=True, text=True, check=True)
assert alone.startswith(report.stdout + "\nFound "), report.stdout

# With the corner fence fixed, it finds no way, and that's the longest search.
plan["park"]["obstacles"][10]["is_removable"] = False
save(plan)
screen = Screen("park.json")
screen.press("3a", "Searching")
assert "No way" not in screen.press("\x1b", "slide")
screen.press("a", "No way found. There may still be one.")
screen.quit()
assert load("park.json") == plan
