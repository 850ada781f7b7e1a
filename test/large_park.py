#!/usr/bin/env python3
# Checks the built program's report on a park far larger than a real one: 3,000 obstacles along a
# path of 200 moves, one of which is as long as a move can be.
import subprocess

from screen import PROGRAM, save


def obstacle(name, kind, start, end, width, is_removable):
    strip = {"from": dict(zip("xy", start)), "to": dict(zip("xy", end)), "width": width}
    return {"name": name, "kind": kind, "strip": strip, "is_removable": is_removable}


def report(plan, option="--report"):
    save(plan)
    command = [PROGRAM, "park.json", option]
    return subprocess.run(command, capture_output=True, text=True, timeout=60)


# The rig goes east to x = 10,230, over each gate and between the homes and the trees. It shuttles
# back and forth on the way, so many gates are crossed three times.
obstacles = []
for n in range(1000):
    x = 100 + n * 10
    obstacles.append(obstacle(f"Gate {n}", "fence", (x, -20), (x, 20), 0.5, True))
    obstacles.append(obstacle(f"Home {n}", "home", (x, 10), (x, 70), 8, False))
    obstacles.append(obstacle(f"Tree {n}", "tree", (x, -12), (x, -12), 6, False))

moves = [{"gear": "forward", "distance": 5280}]
moves += [{"gear": "forward", "distance": 100}, {"gear": "reverse", "distance": 50}] * 99
moves += [{"gear": "forward", "distance": 0.1}]
lot = {"from": {"x": 10140, "y": 0}, "to": {"x": 10230, "y": 0}, "width": 20}
plan = {
    "rig": {},
    "park": {"lot": lot, "lanes": [], "obstacles": obstacles},
    "start": {"at": {"x": 0, "y": 0}, "heading": 90},
    "moves": moves,
}

passed = report(plan)
assert passed.returncode == 0, passed.stderr or passed.stdout[:500]
take_down = passed.stdout.split("\nTake down\n")[1].split("\n\n")[0].splitlines()
assert [line.split(",")[0].strip() for line in take_down] == [f"Gate {n}" for n in range(1000)]
for n, line in enumerate(take_down):
    x = 100 + n * 10
    assert line.startswith(f"  Gate {n}, 10 to 30 ft from ({x}, -20) toward ({x}, 20), before move "), line

# From 430 ft short of the end, it finds the rest of the way between the homes and the trees.
lane = {"from": {"x": 0, "y": 0}, "to": {"x": 10300, "y": 0}, "width": 20}
start = {"at": {"x": 9800, "y": 0}, "heading": 90}
found = report(dict(plan, park=dict(plan["park"], lanes=[lane]), start=start, moves=[]), "--find")
assert found.returncode == 0 and found.stdout.startswith("THE PLAN PASSES\n"), found.stderr or found.stdout[:500]

obstacles.append(obstacle("Sapling", "tree", (3333.3, 8), (3333.3, 8), 0.1, False))
failed = report(plan)
assert failed.returncode == 1, failed.stderr
assert "Problems\n  Sapling is hit by the home, 3340.2 ft into move 1\n\n" in failed.stdout, failed.stdout[:300]
