#!/usr/bin/env python3
# Checks what only the built program shows of a search: how long it takes, that a busy machine gets
# the same moves, and that Esc is read while it's at work.
import subprocess
import time

from screen import PROGRAM, Screen, load, save


def start_find():
    return subprocess.Popen([PROGRAM, "park.json", "--find"], stdout=subprocess.PIPE, text=True)


Screen("sample.json", "--sample").quit()
plan = dict(load("sample.json"), moves=[])
save(plan)
alone = start_find().communicate(timeout=10)[0]
assert alone.startswith("THE PLAN PASSES\n"), alone
for busy in [start_find() for _ in range(4)]:
    assert busy.communicate(timeout=60)[0] == alone and busy.returncode == 0
assert load("park.json") == plan

screen = Screen("park.json")
screen.press("3a", "Found")
screen.quit()
report = subprocess.run([PROGRAM, "park.json", "--report"], capture_output=True, text=True, check=True)
assert alone.startswith(report.stdout + "\nFound "), report.stdout

# With the corner fence fixed, it finds no way, and that's the longest search.
plan["park"]["obstacles"][10]["is_removable"] = False
save(plan)
screen = Screen("park.json")
screen.press("3a", "Searching")
assert "No way" not in screen.press("\x1b", "slide")
screen.press("a", "No way found. There may still be one.")
screen.quit()
assert load("park.json") == plan

# Esc gives up, and the key after it does what it always does. An arrow begins with the same bytes.
sample = load("sample.json")
for key, pause, heading in [("[", 0.25, 355), ("[", 0.1, 355), ("O", 0.25, 0)]:
    save(sample)
    screen = Screen("park.json")
    screen.press("\ta", "Searching")
    screen.press("\x1b")
    time.sleep(pause)
    screen.press(key)
    time.sleep(5)
    screen.quit()
    left = load("park.json")
    assert left == dict(sample, start=dict(sample["start"], heading=heading)), (key, pause, left["moves"])

# Esc is answered within half a second, however long the search's steps are. Here each way that it
# tries is checked from the start, and first passes inches from a fence for ten miles.
strip = {"from": {"x": -300, "y": 8.5}, "to": {"x": 5400, "y": 8.5}, "width": 0.5}
fence = {"name": "Long fence", "kind": "fence", "strip": strip, "is_removable": False}
lane = {"from": {"x": -300, "y": -20}, "to": {"x": 300, "y": -20}, "width": 50}
lot = {"from": {"x": 100, "y": -50}, "to": {"x": 100, "y": -140}, "width": 30}
save({
    "rig": {},
    "park": {"lot": lot, "lanes": [lane], "obstacles": [fence] * 5},
    "start": {"at": {"x": 0, "y": 0}, "heading": 90},
    "moves": [{"gear": gear, "distance": 5280} for gear in ["forward", "reverse"] * 5],
})
screen = Screen("park.json")
for pause in [0.1, 0.4, 0.7, 1.0]:
    screen.press("a", "Searching", seconds=30)
    time.sleep(pause)
    screen.press("\x1b", "steer", seconds=0.5)
screen.quit()
