# Notes

## Open questions
None.

## Rules that always hold
1. A plan never passes if the rig hits something fixed, the hitch bends past its limit, or the truck meets the home. That goes for all of the path, in either gear, and for the rear overhang too.
2. A plan that can be driven, keeps the truck off the home, hits nothing fixed and ends on the lot does pass.
3. Everything removable that gets touched is listed to take down exactly once, and nothing else is.
4. The rig never touches a part of a removable fence that the report leaves standing, middle parts included, and a miss by under 3 ft is always listed as a close call.
5. All the ground that the rig sweeps is shaded, and no final gap is printed larger than it is.
6. The verdict that I see is for the plan that I see. Pass or fail, the report gives all ten measurements that it was worked out with.
7. My drawing isn't lost, and a file that holds something else is never written over. A change is saved on time, however slow whatever I ask for next.
8. A found plan always passes, with its numbers as they're saved and printed. All through its found moves, the middle of the truck's rear axle stays within 10 ft of a lane or the lot.
9. A search never changes the park, the rig, the start or the moves that I kept. One that fails, or that I give up, changes nothing at all, whatever key I press next.

## Other rules

### The plan and its verdict
- Distances and angles are kept to a tenth, and headings are compass headings. The truck's position is that of the middle of its rear axle.
- A coordinate is within 100,000 ft of the origin, a move is 0.1 ft to a mile long and steers 55° at most, and a thing is 0.1 to 1,000 ft wide. src/rig.stet has the rig's ranges. A key that would pass one is refused with a notice, and a file that does is refused whole.
- The home starts straight behind the truck, and what the rig stands on there counts as touched. Tracing goes on past a hit or a jackknife, so that everything in the way is listed.
- Left and right are how the front wheels are turned, in reverse too. A move keeps its steering angle, so changing the wheelbase changes its arc.
- The hitch and the steering may reach their limits exactly. The truck and the tongue may end outside the lot.
- The tongue counts as a rectangle 6 ft wide, or as wide as the home if that's less.
- For moves that are laid by hand, lanes are only guides. No safety margin or setback is enforced but the tenth of a foot that makes a touch.
- A new fence is removable, and a new home or tree is fixed. A tree that's drawn with a length is a hedge.
- The truck meets the home when they touch, with the truck at its full width and the tongue left out. The rig's meeting angle is the least bend of the hitch at which they do, and some rigs have none. It's printed rounded down to a tenth, but the verdict goes by the gap itself.
- A meeting is one problem, for the first move in which it happens. It comes after that move's hitch line and before its hits, and only that move is marked for it.

### The report
- A fence with no length comes down whole. What stands at an end of a fence may be under 10 ft long.
- A close call is measured at the checked points, so the true gap may be up to 0.05 ft less. What comes down is never one, since it counts as gone even before the move that it's due for.
- A final gap is from the home's walls, without the tongue or the truck.
- Gaps are rounded down, but one that's a billionth of a foot short of 10 ft is printed as 10.0.

### The screen
- The line beside the verdict is cut to fit, so at 80 columns a meeting's angle is only on the Path and Report tabs.
- The Path tab gives the meeting angle in the hitch limit's place if it's less, and turns that line red once the hitch is past either. The bend is rounded up, so a plan that just passes can read a tenth over the meeting angle, though not in red.
- On the Report tab, the rest of a long line is indented 4 columns further. It breaks at a space, but never between a number and the `move` before it or the `ft` after it. Only a word that's too long for a row is cut. A printed report has one line for each item.
- A dot of the map is shaded if the rig covers its middle. However far out it's zoomed, neither the shading nor a thing is drawn smaller than a dot. A character cell that has both a line and a shaded dot shows the line on the shading's background.
- Something that's being drawn, moved or widened is held until Enter puts it down. Until then the verdict, the report, the file and a search all leave that change out, and the verdict says so on every tab.
- `q` drops what's held without asking, and so does an undo or a redo. On the Park tab, `u` only lets go of it, and undoes nothing else.

### A search
- A lane has its drawn width and round ends, and exactly 10 ft is allowed in both of the rules about lanes.
- What the kept moves already take down costs nothing to touch again. The foot of room is judged on the found moves alone, and leaves out anything that's already within a foot where they begin.
- The moves after the selected one play no part, and nor does how busy the machine is. In a park of the sample's size, the answer comes within 10 seconds.
- `a` stops a playback. If it finds the very moves that were there, there's nothing new to undo.
- A terminal takes a twentieth of a second to tell Esc from an arrow, so an Esc in the last instant of `Searching` comes too late, and `u` is needed.
- After an Esc gives up a search, the next key does what it always does, however soon it comes. But if Esc, then `[`, `O` or `]`, and a third key all reach the program within a twentieth of a second of each other, they can be a terminal's code for some other key, as an arrow's is. The search then goes on.

### The file
- A move that a file gives no steering is straight, and a measurement of the rig that it leaves out takes its default. `--sample` is refused for a file that exists.
- A change is saved as soon as its verdict is known, before anything is drawn. The undo history isn't saved.
- If a change can't be saved, because the file can't be written or something else has changed it, the screen says NOT SAVED, and the save is tried again every half second. No second file is written, so if the terminal is then closed, the unsaved changes are lost.
- On the way out the file is read again, even if every change was saved. If it's gone, it's saved again. If it can't be saved, or something else has changed it, the plan is printed as JSON and the exit code is 2. That goes for a copy that only looked, too, since its report would be out of date.
- Ctrl-C saves and exits with 130, with no report.
