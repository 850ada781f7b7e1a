# Mobile Home Move-In Plan

Will the home on order get to its lot? Draw the park's lanes, homes, trees and fences, and lay a path for the truck out of forward and reverse arcs. The program traces the trailing home, shades the ground that it sweeps, and says after every key whether the plan passes. Its report has the maneuver, the fences to take down, the close calls and the final gaps to the neighbors.

A plan passes if the rig touches nothing fixed, the hitch and the steering stay within their limits, and the home ends inside its lot.

## Running it

    stet build -o tmp/movein
    tmp/movein elm-court.json --sample    # a finished plan to try out
    tmp/movein my-park.json               # begin a plan, or go on with one
    tmp/movein elm-court.json --report    # just print the report

It needs a terminal of 80 by 24 or more, with a font that has Braille dots. A larger one shows more. Changes are saved as you go, and `q` quits and prints the report. With `--report`, the exit code is 0 if the plan passes and 1 if it fails. It's 2 for an error.

| Tab | Keys |
|-|-|
| `1` Park | The arrows move a cursor. `l`, `h`, `t`, `f` or `o` begins a lane, a home, a tree, a fence or the lot there. Go to its other end, set its width with `[` and `]`, and press Enter. On something that's drawn, `m` moves it, `e` moves an end, `n` names it, `x` deletes it, and `r` marks it as fixed or removable. |
| `2` Rig | The arrows choose and adjust the measurements of the home and the truck. |
| `3` Path | `f` and `r` add a forward or a reverse move. Up and Down set its length, and Left and Right turn the wheels. Tab selects another move, or the start, which the arrows slide and `[` and `]` turn. Space plays it all back. |
| `4` Report | The report so far. |
| `5` Help | Every key, and what the map's colors mean. |

`s` changes the step between 5, 1 and 0.1 feet or degrees. `+`, `-` and `z` zoom, Shift and an arrow scroll, and `u` and `U` undo and redo.

The map is flat, and no wheel slides. So the plan knows nothing of slopes, wires, soft ground, or dollies that move a home sideways.

## What's proved

The path is checked at points so close that no part of the rig moves a tenth of a foot between them, and a touch is a gap of under a tenth at one of them. The search skips points that are too far from an obstacle to matter. The first two proofs take as given that a gap shrinks by no more than the rig moves, which is only tested.

- A plan that passes touches no fixed obstacle at any of those points.
- Every removable obstacle that's touched is on the list to take down.
- Nothing is on that list twice, and nothing is on it that's fixed or isn't touched.
- In a plan that passes, the hitch is within its limit at both ends of every move, no move steers past the lock, and the home's measured reach outside its lot is nil. A plan fails only for a touch of something fixed, or for one of those.
- The stored verdict is always that of the current plan, through every edit, undo and redo.

## What's only tested

The geometry under those proofs is tested: where the home goes, the gap between two shapes, whether it's inside the lot, and that the hitch bends most at an end of a move. The tracing, the touches, the hitch angle and the shading are compared with a separate, slow model of towing on generated rigs and paths, and the tracing with the textbook curves too.

The report's wording and its final gaps, the screen, the keys and saving are tested too, the last with a failing disk, signals, a kill and two copies on one file. The range of every number and the text of every name are checked when a file is read.

Every edit checks the whole plan again. That takes a few milliseconds for the sample, a tenth of a second for 400 obstacles crowded along 20 moves, and about two seconds for 3,000 along 200.
