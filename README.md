# Mobile Home Move-In Plan

Will the home on order get to its lot? Draw the park's lanes, homes, trees and fences, and lay a path for the truck out of forward and reverse arcs. The program traces the trailing home, shades the ground that it sweeps, and says after every key whether the plan passes. It can also find the moves for you. Its report has the rig's ten measurements, the maneuver, the fences to take down, the close calls and the final gaps to the neighbors.

A plan passes if the rig touches nothing fixed, the truck never meets the home, the hitch and the steering stay within their limits, and the home ends inside its lot.

## Running it

    stet build -o tmp/movein
    tmp/movein elm-court.json --sample    # a finished plan to try out
    tmp/movein my-park.json               # begin a plan, or go on with one
    tmp/movein elm-court.json --report    # just print the report
    tmp/movein my-park.json --find        # just find the rest of the path, and print its report

It needs a terminal of 80 by 24 or more, with a font that has Braille dots. A larger one shows more. Changes are saved as you go, and `q` quits and prints the report. With `--report`, the exit code is 0 if the plan passes and 1 if it fails. It's 2 for an error, or 101 if the report can't be written out.

| Tab | Keys |
|-|-|
| `1` Park | The arrows move a cursor. `l`, `h`, `t`, `f` or `o` begins a lane, a home, a tree, a fence or the lot there. Go to its other end, set its width with `[` and `]`, and press Enter. On something that's drawn, `m` moves it, `e` moves an end, `n` names it, `x` deletes it, and `r` marks it as fixed or removable. |
| `2` Rig | The arrows choose and adjust the measurements of the home and the truck. |
| `3` Path | `f` and `r` add a forward or a reverse move. Up and Down set its length, and Left and Right turn the wheels. Tab selects another move, or the start, which the arrows slide and `[` and `]` turn. Space plays it all back, and `a` finds the moves after the selected one. |
| `4` Report | The report so far. A line that doesn't fit goes on in indented rows. |
| `5` Help | Every key, and what the map's colors mean. |

`s` changes the step between 5, 1 and 0.1 feet or degrees. `+`, `-` and `z` zoom, Shift and an arrow scroll, and `u` and `U` undo and redo.

The map is flat, and no wheel slides. So the plan knows nothing of slopes, wires, soft ground, or dollies that move a home sideways. Backing magnifies every small error, so in a long reverse the driver has to steer to the path, and can't just hold the printed angles. The hitch is judged on the path as traced, so a very long reverse doesn't fail for its length.

## How much of a fence comes down

Where the rig crosses a removable fence, "Take down" gives the stretch that's in the way, and the move that it must be down for:

    Corner fence, 0 to 30 ft from (16, -18) toward (16, -70), before move 2

The feet are measured along the fence, from the end that's named first. A place is in the way if the truck, the tongue or the home comes under a tenth of a foot from it, on either face. The stretch has a foot to spare at each end, and is then rounded outward to whole feet, but never below 0 or above the fence's length rounded up.

A fence that's crossed in several places still has one line, with each stretch in order, and the first move that touches any of it. Two stretches that overlap, or leave under 10 ft standing between them, are one.

    Gate, 19 to 40 and 131 to 158 ft from (-50, -30) toward (-50, 150), before move 1

If all of a fence comes down, the line just gives its two ends, as it does for a removable home or hedge. A home, a tree or a hedge always comes down whole.

The foot to spare is along the fence, so the rig may still pass within inches of what's left. A miss by under 3 ft is a close call, as it is for anything else, and each fence has one line at most, for its nearest miss:

    0.5 ft  No. 13's front fence (left standing), missed by the rear overhang, 24.8 ft into move 5

## Finding the moves

On the Path tab, `a` keeps the start and the moves through the selected one, and replaces the rest with moves that it finds. With Start selected, it finds the whole path. While the screen says `Searching`, Esc gives up, `q` and Ctrl-C give up and quit, and other keys are ignored. The found moves are ordinary ones, and one `u` brings back the old path.

- The finished plan passes, and has 12 new moves at most.
- All through them, the middle of the truck's rear axle stays within 10 ft of a lane or the lot. So draw the lanes first.
- The truck doesn't end shut in. The middle of the home's front wall is at most 10 ft farther from a lane than the middle of its back wall is.
- Among the ways that it finds, it prefers fewer things to take down, then a foot of room from everything fixed, then fewer moves. It counts the things, and not their feet.

**It may miss the best way, or every way.** It tries a fixed number of moves, picked at random from fixed seeds. So the same plan and selection always give the same moves, but finding none doesn't show that the home is too long. It misses most where there's little room, or the way is very long. It can help to lay the first moves by hand, and search from there.

If it can't add moves, it changes nothing, and gives the first of these that applies.

| Message | Why |
|-|-|
| `Fix the path up to here first.` | The kept part has a problem other than ending off the lot. |
| `The home is already on its lot.` | The kept part passes by itself. |
| `Draw a lane to the truck first.` | There's no lane, or the kept part leaves the truck over 10 ft from every lane and the lot. |
| `No way found. There may still be one.` | It has tried all that it will. |

`--find` keeps all of a file's moves, finds the same ones as `a` would on the last, and prints the finished plan's report. It never writes a file. It exits with 0 if it finds a way or the home is already on its lot, and with 1 for the other messages. A missing or bad file, or `--find` with `--sample` or `--report`, gives 2.

## What's proved

The path is checked at points so close that no part of the rig moves a tenth of a foot between them. A touch is a gap of under a tenth at one of them, from the truck, the tongue or the home with its overhang. The proofs are about distances and angles as the program measures them, and the measuring is only tested. They don't rule out a panic.

The check skips points that are too far from an obstacle to matter. So the proofs marked † take as given that a gap shrinks by no more than the rig moves, which is only tested.

**The verdict**
- A plan that passes touches no fixed obstacle at any of those points. †
- That check covers the truck, the tongue and the whole home. Each obstacle has its drawn length and width, with round ends for a tree or a hedge and square ones for the rest. Which way an obstacle points, and the size of the truck and the tongue, are only tested.
- In a plan that passes, the hitch is within its limit at both ends of every move, no move steers past the lock, and no corner of the home ends more than a millionth of a foot outside its lot.
- In a plan that passes, the truck stays at least a tenth of a foot from the home, to within rounding, at every bend of the hitch up to the greatest at the end of any move. Each move is measured at just one bend, where the two should be nearest. That they are nearest there is only tested, and so is the meeting angle that's printed.
- A plan does pass if it keeps to the hitch limit and the lock, touches nothing fixed, ends on its lot, and has the truck clear of the home at each move's measured bend. That the move really reaches that bend is only tested.
- The stored verdict is always that of the current plan, and so is the report that's kept for the Report tab, through every edit, undo and redo. The report, the list of problems and the map are only ever made from a plan with its own verdict. The map's cache and the rest of the screen are only tested.

**The report**
- Its first line is the verdict, and with `--report` so is the exit code.
- Pass or fail, "Take down" has a line for every removable obstacle that's touched, with its name and the first move that touches it. †
- No obstacle has two lines there, and none has one that's fixed or isn't touched.
- Where a fence's line gives stretches, the rig touches nothing that's left standing, at an end or in the middle, nor the foot to spare beside it. † The stretches are in order, with at least 10 ft between them.
- If over 2 ft of a fence come down, a foot less at either end of a stretch would leave no foot to spare, except perhaps in a last stretch of just 2 ft. And no 10 ft inside a stretch could stand, with a foot to spare at each end.
- Only a fence is given a stretch, and a stretch is never all of it.
- If the rig misses any part of a fence that's left standing by under 3 ft, there's a close call with the fence's name, and a gap that's no larger. † The rest about close calls is only tested, such as their order and that a fence has just one.
- In those four rules, finding where each foot of the fence lies on the ground is only tested, and so is writing the stretches' numbers into the line.
- Each final gap is printed beside its own neighbor's name, and is no larger than the measured gap, to a billionth of a foot. Nothing within 30 ft is left out. That the nearest home is listed beyond that is only tested.

**Found moves**

Nothing is proved about how moves are looked for. Every search checks its ways against the rules, and it's proved that it only gives out one that has passed.
- A found plan passes, by the same verdict as any other, and adds 1 to 12 moves.
- At every tenth of a foot of those moves, the middle of the truck's rear axle is within 10 ft of a lane or the lot, to a millionth of a foot. That it stays there in between is only tested.
- The home's front wall ends at most 10 ft farther from a lane than its back wall. Measuring those two distances is only tested.
- A search begins from the plan through the selected move, and what it finds has that park, rig, start and those moves. That no key changes the plan while it runs is only tested.
- Beginning a search, following it and ending it leave the plan and its undo history as they were, unless it ends with such a way. Giving up is only tested.
- A search can't read the clock or anything else outside the plan.
- The check before a search answers "fix the path" just when the kept part has a fault, and "already on its lot" just when that part passes. It also refuses if there's no lane, or the truck is too far from the lanes and the lot. That the search then stops, and the rest about its messages, is only tested.

**The drawing**
- Undo and redo lose no version of the plan, though a new change drops what could have been redone. A change can be undone, and a run of the same adjustment counts as one. That the keys do those things is only tested.
- `--report` and `--find` never write a file.
- Nothing but a save writes a file, and a save only replaces what the program remembers reading as a plan or writing itself. That it remembers correctly from one save to the next is only tested.
- The step that saves as you go always ends with the plan saved, or with a warning to show. That it runs after every key, before anything slow, is only tested.
- If the save on the way out fails, the program ends with an error. That a save writes the plan on the screen, and what a crash leaves, are only tested.

## What's checked at run time

The range of every number and the text of every name are checked when a file is read and when a key changes one.

## What's only tested

The geometry under those proofs is tested: where the rig goes and where its parts lie, the gap between two shapes, the distance outside the lot, that the checked points are close enough and reach the end of each move, and that the hitch bends most at an end of a move.

A separate, slow model of towing has its own shapes and its own way to measure a gap. On generated rigs, paths and obstacles, it's compared with the tracing, the touches, the meeting angle, the move in which the truck first meets the home, the verdict, the shading, and the fences, their stretches, the close calls and the final gaps in the printed report. It only follows a few moves of up to twice the towed length, or half of that in reverse, so longer ones are compared with the textbook curves. After a reverse of many times the towed length, the traced hitch angle can be far from the exact one, since backing magnifies even a rounding error about 2.7 times for each towed length (56 ft by default). Forward 2,000 ft and then back 2,200, both at 3° left, passes with the hitch at 13.8°, where exact arithmetic gives a jackknife.

Nothing about the shading is proved. It's tested in the dots and in the cells that reach the screen, from close up to 500 ft a dot. So is that an obstacle in view is drawn, however small it is.

The rig's measurements in the report, the rest of its wording, the screen, the keys and saving are tested too, the last with a failing disk, signals, a kill, two copies on one file, and a file that's removed or written over.

That a search finds a way where there is one, which way it prefers, how long it takes and what `--find` prints are tested. The slow model drives the ways that are found, for the usual rig and for generated ones, and measures them against the obstacles, the lanes and the lot.

Every edit checks the whole plan again. That takes a few milliseconds for the sample, a tenth of a second for 400 obstacles crowded along 20 moves, and about two seconds for 3,000 along 200.

Each edit is also written to the disk before the next key is taken, so a slow disk slows a key that's held down.

The stretches, and the close calls of what's left standing, are measured only when the report is wanted, and the Report tab keeps them until the plan changes. That adds about two seconds for 1,000 fences across those 200 moves, or four if each is as long as the map. A fence that the rig drives along adds about 20 ms for each mile that comes down. It's slowest where a fence runs within inches of the rig: 30 seconds for a mile of that, driven 200 times. No key is answered meanwhile.

A search takes up to about 3 seconds in a park of the sample's size. It checks the whole plan for each way that it tries, so after those 200 moves among 3,000 obstacles it takes about 20 seconds. It runs on another thread, so in any park, once the screen says `Searching`, Esc is answered in about a twentieth of a second.
