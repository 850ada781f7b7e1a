# Mobile Home Move-In Plan

This program tells a park's owner whether a long home can be towed to its lot. You draw the park in a terminal, and then lay the truck's path or have the program find one. It shades the ground that the home sweeps, and prints the maneuver, the fences to take down, the close calls and the final gaps to the neighbors.

The truck, the tongue and the home together are the *rig*. A plan passes if the rig touches nothing fixed, the truck never meets the home, the hitch and the steering stay within their limits, and the home ends inside its lot. A gap of under a tenth of a foot counts as a touch.

## From an empty park to a report

You need a terminal of 80 by 24 or more, with a font that has Braille dots. Build the program, and give it the name of a new file:

    stet build -o tmp/movein
    tmp/movein my-park.json

It opens on the Park tab, with the truck and the cursor at (0, 0). A position is in feet east and north, and each arrow moves the cursor 5 ft. To draw something, you press its letter at one end, and Enter at the other.

1. **Draw a lane.** Press `l`, Right 40 times to (200, 0), and Enter.
2. **Draw a fence.** Press Up 4 times, `f`, Left 30 times to (50, 20), and Enter.
3. **Draw the lot.** Press Up once and Right 8 times. Then press `o`, Up 18 times to (90, 115), and Enter.
4. **Draw the home next door.** Press Right 7 times, `h`, Down 14 times to (125, 45), and Enter.
5. **Enter the new home's size.** Press `2` for the Rig tab, and Left twice to make it 66 ft long.
6. **Find a path.** Press `3` for the Path tab, and `a`. In a few seconds, the screen says `Found 3 moves.`, and the verdict changes from `FAILS` to `PASSES`.
7. **Print the report.** Press `q`. Each change has already been saved.

The program quits, and prints this:

    THE PLAN PASSES
    A 16 by 66 ft home, with a rear overhang of 24 ft.
    Tongue 4 ft, hitch limit 70°, steering lock 40°.
    Truck 8 ft wide, wheelbase 13 ft, nose 4 ft, tail 3 ft.

    Maneuver
      Positions are of the truck's rear axle, in feet east and north.
      Start at (0, 0), heading 90°, with the home straight behind
      1. Forward 213.3 ft, wheels 0.5° right (radius 1489.7 ft)
           to (212.6, -15.2), heading 98.2°, hitch 1.9°
      2. Reverse 49.9 ft, wheels 6.5° right (radius 114.1 ft)
           to (163.2, -19), heading 73.1°, hitch 41.8°
      3. Reverse 97.9 ft, wheels 11° left (radius 66.9 ft)
           to (82.2, 18.9), heading 157°, hitch 23.4°

    Take down
      Fence 1, 94 to 127 ft from (200, 20) toward (50, 20), before move 3

    Close calls on the way
        0.8 ft  Fence 1 (left standing), missed by the rear overhang, 27.5 ft into move 3

    Final gaps to neighbors
        5.3 ft  Fence 1 (where it stands now)
       28.5 ft  Home 1

Run the same command to go on with that plan. There are three other ways to run the program:

    tmp/movein my-park.json --report      # just print the report
    tmp/movein my-park.json --find        # just find the rest of the path, and print its report
    tmp/movein elm-court.json --sample    # begin a new file with a finished plan to try out

`--report` exits with 0 if the plan passes, and with 1 if it fails. `--find` keeps all of the file's moves, and finds the ones that `a` would add after the last, but doesn't save them. It exits with 0 if it finds a way or the home is already on its lot, and otherwise with 1. An error, such as a bad file or two of these options together, gives 2, and a report that can't be written out gives 101.

## The keys

| Tab | Keys |
|-|-|
| `1` Park | `l`, `h`, `t`, `f` or `o` begins a lane, a home, a tree, a fence or the lot, and `[` and `]` set its width. On something that's drawn, `m` moves it, `e` moves an end, `n` names it, `x` deletes it, and `r` marks it as fixed or removable. |
| `2` Rig | The arrows choose and adjust the measurements of the home and the truck. |
| `3` Path | `f` and `r` add a forward or a reverse move by hand. Up and Down set its length, and Left and Right turn the wheels. Tab selects another move, or the start, which the arrows slide and `[` and `]` turn. Space plays it all back. |
| `4` Report | The arrows scroll the report so far. |
| `5` Help | This lists every key, and what the map's colors mean. |

On any tab, `s` changes the step between 5, 1 and 0.1 feet or degrees. `+`, `-` and `z` zoom, Shift and an arrow scroll the map, and `u` and `U` undo and redo.

## Reading the report

**Take down** has one line for each removable thing that's touched, with the first move that touches any of it. A home, a tree or a hedge comes down whole. A fence's line gives the stretch that's in the way on either face, in feet from the end that's named first. The stretch has a foot to spare at each end, and is rounded outward to whole feet, but never below 0 or above the fence's length rounded up. If that's all of the fence, the line just gives its ends.

A fence that's crossed twice may have two stretches, as in `19 to 40 and 131 to 158 ft`. Two that would leave under 10 ft standing between them are one.

**Close calls** are misses by under 3 ft. The foot to spare is along the fence, so the rig may still pass within inches of what's left standing. Each thing has one line at most, for its nearest miss.

**Final gaps** are to everything within 30 ft of the parked home, and to the nearest home however far it is. Like the map, they treat a fence as one thing, however little of it comes down.

## Finding the moves

On the Path tab, `a` keeps the start and the moves through the selected one, and replaces the rest. One `u` brings back the old path. While the screen says `Searching`, Esc gives up, `q` and Ctrl-C give up and quit, and other keys are ignored.

A found plan passes, and has 12 new moves at most. All through them, the middle of the truck's rear axle stays within 10 ft of a lane or the lot, so draw the lanes first. The middle of the home's front wall ends at most 10 ft farther from a lane than the middle of its back wall, so that the truck isn't shut in. The search prefers fewer things to take down, however long they are, then a foot of room from everything fixed, and then fewer moves.

If it can't add moves, it changes nothing, and gives the first of these that applies.

| Message | Why |
|-|-|
| `Fix the path up to here first.` | The kept part has a problem other than ending off the lot. |
| `The home is already on its lot.` | The kept part passes by itself. |
| `Draw a lane to the truck first.` | There's no lane, or the kept part leaves the truck over 10 ft from every lane and the lot. |
| `No way found. There may still be one.` | It has tried all that it will. |

## Limits

**The map is flat, and no wheel slides.** The plan knows nothing of heights, slopes, wires, soft ground, or dollies that move a home sideways. Draw a tree as wide as the part that the home would meet, and draw ground that can't be crossed as a fixed obstacle. The truck's way out, once it's unhitched, isn't planned.

**Backing magnifies every small error,** about 2.7 times for each towed length, which is 56 ft by default. So in a long reverse the driver has to steer to the path, and can't just hold the printed angles. The hitch is judged on the path as traced, so a reverse of 2,000 ft can pass where exact arithmetic gives a jackknife.

**A search may miss the best way, or every way.** It tries a fixed number of moves, so the same plan and selection always give the same answer, but finding none doesn't show that the home is too long. It misses most where there's little room, or the way is very long. It can help to lay the first moves by hand.

**A very large plan is slow.** No key is answered while an edit is checked and saved, or while a report is made, so a slow disk also slows a key that's held down. Once the screen says `Searching`, Esc is answered in about a twentieth of a second.

| Job | In the sample | With 3,000 obstacles along 200 moves |
|-|-|-|
| An edit | a few milliseconds | about 2 seconds |
| A report | a few milliseconds | 2 to 4 seconds more, for 1,000 fences |
| A search | up to about 3 seconds | about 20 seconds |

A report is slowest where a fence runs within inches of the rig. A mile of that, driven 200 times, takes 30 seconds.

## What's proved

The path is checked at points so close that no part of the rig moves a tenth of a foot between them. The proofs are about distances and angles as the program measures them there, and they don't rule out a panic. The next section lists what they leave to the tests, including the two facts of geometry that those marked † and ‡ take as given.

**The verdict**
- A plan that passes touches nothing fixed with the truck, the tongue or any of the home. † Each obstacle has its drawn length and width, with round ends for a tree or a hedge and square ones for the rest.
- In such a plan, the hitch is within its limit at both ends of every move, no move steers past the lock, and the home ends inside its lot, to a millionth of a foot.
- The truck also stays a tenth of a foot from the home, to within rounding, at every bend up to the greatest at the end of any move. ‡
- A plan does pass if it keeps to the hitch limit and the lock, touches nothing fixed, ends on its lot, and has the truck clear of the home at the one bend that's measured in each move.
- The stored verdict and report are those of the current plan, through every edit, undo and redo. The report, the problems and the map are only ever made from a plan with its own verdict.

**The report**
- Its first line is the verdict, and with `--report` so is the exit code.
- Pass or fail, "Take down" has exactly one line for each removable obstacle that's touched, with its name and the first move that touches it. † Nothing else has one.
- Only a fence is given stretches, and none is all of it. They're in order and at least 10 ft apart, and the line has each one's own two numbers.
- The rig touches nothing that's left standing of a fence, nor the foot to spare beside it. †
- If over 2 ft of a fence come down, a foot less at either end of a stretch would leave no foot to spare, except perhaps in a last stretch of just 2 ft. No 10 ft inside a stretch could stand with a foot to spare at each end.
- If the rig misses what's left standing by under 3 ft, there's a close call with the fence's name, and a gap that's no larger. †
- Each final gap is beside its own neighbor's name, and is no larger than the measured gap, to a billionth of a foot. Nothing within 30 ft is left out.

**Found moves**
- Every way is checked as it's found, and only one that has passed the check is given out. So its plan passes, it adds 1 to 12 moves, and its front wall keeps the rule above. The rear axle is within 10 ft of a lane or the lot at every tenth of a foot of those moves, to within rounding.
- What's found has the park, the rig, the start and the moves through the one that was selected. It depends on nothing outside the plan, not even the clock.
- Beginning a search, following it, giving it up and ending it leave the plan and its undo history alone, unless it ends with such a way.
- The check before a search answers "fix the path" just when the kept part has a fault, and "already on its lot" just when that part passes. It also refuses if there's no lane, or the truck is too far from the lanes and the lot.

**Your drawing**
- A change can be undone, and a run of the same adjustment counts as one. Undo and redo lose no version of the plan, though a new change drops what could have been redone.
- Nothing but a save writes a file, and `--report` and `--find` never save. A save only replaces what the program remembers reading as a plan or writing itself.
- The step that saves as you go ends with the plan saved, or with a warning to show. If the save on the way out fails, the program ends with an error.

The range of every number and the text of every name are checked at run time, when a file is read and when a key changes one.

## What's only tested

- **The two facts of geometry.** A gap shrinks by no more than the rig moves (†), and the truck is nearest to the home at the one bend that's measured in each move (‡).
- **The measuring.** This covers where the rig goes, the size and place of its parts, which way an obstacle points, where each foot of a fence lies, and every gap and distance. It also covers that the checked points are close enough and reach the end of each move, that the hitch bends most at an end of a move, and that a move reaches its measured bend.
- **The rest of the report.** This covers its wording, the rig's measurements, the meeting angle, the nearest home beyond 30 ft, and all else about close calls, such as their order and that a fence has just one.
- **The rest of a search.** This covers that it finds a way, which way it prefers, how long it takes, and that the axle keeps to the lanes between the checked points. It also covers its messages, that a refusal stops it, which keys give it up, that no key changes the plan meanwhile, and what `--find` prints.
- **The screen.** This covers what each key does, the shading from close up to 500 ft a dot, that the smallest obstacle is drawn, and the map's cache.
- **The rest of saving.** This covers that a save follows every key before anything slow, that it writes the plan on the screen, and that the program remembers rightly what it wrote. The tests use a failing disk, signals, a kill, two copies on one file, and a file that's removed or written over.

A separate, slow model of towing has its own shapes and its own way to measure a gap. On generated rigs, paths and obstacles, it's compared with the tracing, the verdict, the shading and the printed report, and it drives the ways that a search finds. Its generated moves are up to twice the towed length, or half of that length in reverse, so longer ones are compared with the textbook curves.
