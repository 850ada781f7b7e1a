# Mobile Home Move-In Plan

Will the home on order get to its lot? Draw the park's lanes, homes, trees and fences, and lay a path for the truck out of forward and reverse arcs. The program traces the trailing home, shades the ground that it sweeps, and says after every key whether the plan passes. Its report has the rig's ten measurements, the maneuver, the fences to take down, the close calls and the final gaps to the neighbors.

A plan passes if the rig touches nothing fixed, the truck never meets the home, the hitch and the steering stay within their limits, and the home ends inside its lot.

## Running it

    stet build -o tmp/movein
    tmp/movein elm-court.json --sample    # a finished plan to try out
    tmp/movein my-park.json               # begin a plan, or go on with one
    tmp/movein elm-court.json --report    # just print the report

It needs a terminal of 80 by 24 or more, with a font that has Braille dots. A larger one shows more. Changes are saved as you go, and `q` quits and prints the report. With `--report`, the exit code is 0 if the plan passes and 1 if it fails. It's 2 for an error, or 101 if the report can't be written out.

| Tab | Keys |
|-|-|
| `1` Park | The arrows move a cursor. `l`, `h`, `t`, `f` or `o` begins a lane, a home, a tree, a fence or the lot there. Go to its other end, set its width with `[` and `]`, and press Enter. On something that's drawn, `m` moves it, `e` moves an end, `n` names it, `x` deletes it, and `r` marks it as fixed or removable. |
| `2` Rig | The arrows choose and adjust the measurements of the home and the truck. |
| `3` Path | `f` and `r` add a forward or a reverse move. Up and Down set its length, and Left and Right turn the wheels. Tab selects another move, or the start, which the arrows slide and `[` and `]` turn. Space plays it all back. |
| `4` Report | The report so far. |
| `5` Help | Every key, and what the map's colors mean. |

`s` changes the step between 5, 1 and 0.1 feet or degrees. `+`, `-` and `z` zoom, Shift and an arrow scroll, and `u` and `U` undo and redo.

The map is flat, and no wheel slides. So the plan knows nothing of slopes, wires, soft ground, or dollies that move a home sideways. Backing magnifies every small error, so in a long reverse the driver has to steer to the path, and can't just hold the printed angles. The hitch is judged on the path as traced, so a very long reverse doesn't fail for its length.

## What's proved

The path is checked at points so close that no part of the rig moves a tenth of a foot between them. A touch is a gap of under a tenth at one of them, from the truck, the tongue or the home with its overhang. The proofs are about distances and angles as the program measures them, and the measuring is only tested. They don't rule out a panic.

The search skips points that are too far from an obstacle to matter. So the proofs marked † take as given that a gap shrinks by no more than the rig moves, which is only tested.

**The verdict**
- A plan that passes touches no fixed obstacle at any of those points. †
- No part of the rig is left out of that check. Each obstacle has its drawn length and width, with round ends for a tree or a hedge and square ones for the rest. Which way it points is only tested.
- In a plan that passes, the hitch is within its limit at both ends of every move, no move steers past the lock, and no corner of the home ends more than a millionth of a foot outside its lot.
- In a plan that passes, the truck is a tenth of a foot from the home, to within rounding, at every bend of the hitch up to the greatest at either end of any move. That takes as given that once they meet, they stay met until a front corner of the truck points straight at the home, and that they meet there if they do anywhere beyond. That premise is only tested, and so is the meeting angle that's printed.
- A plan that keeps to those limits and touches nothing fixed does pass, if the truck is a tenth of a foot from the home at the one bend that's measured for each move. That the move really reaches that bend is only tested.
- The stored verdict is always that of the current plan, through every edit, undo and redo. The report, the list of problems and the map are only ever made from a plan with its own verdict. The map's cache and the rest of the screen are only tested.

**The report**
- Its first line is the verdict, and with `--report` so is the exit code.
- Pass or fail, "Take down" has a line for every removable obstacle that's touched, with its name and the first move that touches it. †
- No obstacle has two lines there, and none has one that's fixed or isn't touched.
- Each final gap is printed beside its own neighbor's name, and is no larger than the measured gap, to a billionth of a foot. Nothing within 30 ft is left out. That the nearest home is listed beyond that is only tested.

**The drawing**
- Undo and redo lose no version of the plan. A change keeps the plan that it replaces, unless it goes on with the same adjustment. That the keys do those things is only tested.
- Only one function can write a file, and `--report` never calls it. It refuses unless the file is missing or has the bytes that are on record as last read or written, and a file that isn't a plan is refused when it's opened. Keeping that record through failed saves is only tested.
- An editing session never ends without an error unless its last save succeeded. That a save writes the plan on the screen, when the earlier saves happen, and what a crash leaves are only tested.

## What's checked at run time

The range of every number and the text of every name are checked when a file is read and when a key changes one.

## What's only tested

The geometry under those proofs is tested: where the rig goes and where its parts lie, the gap between two shapes, the distance outside the lot, that the checked points are close enough and reach the end of each move, and that the hitch bends most at an end of a move.

A separate, slow model of towing has its own shapes and its own way to measure a gap. On generated rigs, paths and obstacles, it's compared with the tracing, the touches, the meeting angle, the move in which the truck first meets the home, the verdict, the shading, and the fences and final gaps in the printed report. It only follows a few moves of up to twice the towed length, or half of that in reverse, so longer ones are compared with the textbook curves. After a reverse of many times the towed length, the traced hitch angle can be far from the exact one, since backing magnifies even a rounding error about 2.7 times for each towed length (56 ft by default). Forward 2,000 ft and then back 2,200, both at 3° left, passes with the hitch at 13.8°, where exact arithmetic gives a jackknife.

Nothing about the shading is proved. It's tested in the dots and in the cells that reach the screen, from close up to 500 ft a dot. So is that an obstacle in view is drawn, however small it is.

The rig's measurements in the report, the rest of its wording, the screen, the keys and saving are tested too, the last with a failing disk, signals, a kill, two copies on one file, and a file that's removed or written over.

Every edit checks the whole plan again. That takes a few milliseconds for the sample, a tenth of a second for 400 obstacles crowded along 20 moves, and about two seconds for 3,000 along 200.
