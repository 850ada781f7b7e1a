#!/usr/bin/env python3
# Checks that a change is saved on time, though the next key asks for something that takes seconds.
import os
import time

from screen import Screen, load, save

# The rig goes back and forth, inches from a fence that's a mile long. Its report is very slow.
strip = {"from": {"x": 0, "y": 8.5}, "to": {"x": 5280, "y": 8.3}, "width": 0.5}
fence = {"name": "Gate", "kind": "fence", "strip": strip, "is_removable": True}
lot = {"from": {"x": -100, "y": 0}, "to": {"x": 0, "y": 0}, "width": 30}
plan = {
    "rig": {},
    "park": {"lot": lot, "lanes": [], "obstacles": [fence]},
    "start": {"at": {"x": 0, "y": 0}, "heading": 90},
    "moves": [{"gear": gear, "distance": 5280} for gear in ["forward", "reverse"] * 20],
}

save(plan)
screen = Screen("park.json")
screen.press("f4")
time.sleep(1.5)
on_time = len(load("park.json")["moves"])
os.close(screen.terminal)
screen.process.terminate()
screen.process.wait(30)
assert (on_time, len(load("park.json")["moves"])) == (41, 41), on_time

# On the Report tab, one key both changes the plan and asks for its report.
save(dict(plan, park=dict(plan["park"], obstacles=[dict(fence, is_removable=False)])))
screen = Screen("park.json")
screen.press("1\tru4", "THE PLAN FAILS")
screen.press("U")
time.sleep(1.5)
screen.process.kill()
assert load("park.json")["park"]["obstacles"][0]["is_removable"]

# If the change can't be saved, the warning doesn't wait for the report either.
save(plan)
screen = Screen("park.json")
save("shopping list")
screen.press("f4", "NOT SAVED", seconds=1.5)
screen.process.kill()
