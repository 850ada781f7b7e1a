# Notes

## Open questions
None.

## Rules that always hold
1. A plan never passes if the rig hits something fixed, anywhere along the path, even with just the rear overhang.
2. A plan never passes if the hitch bends past its limit, going forward or in reverse.
3. Everything removable that gets touched is listed to take down exactly once, and nothing else is.
4. A plan that can be driven, keeps the truck off the home, hits nothing fixed and ends on the lot does pass.
5. All the ground that the rig sweeps is shaded, and no final gap is printed larger than it is.
6. The verdict that I see is for the plan that I see.
7. My drawing isn't lost, and a file that holds something else is never written over. A change is saved on time, however slow whatever I ask for next.
8. A plan never passes if the truck meets the home anywhere along the path, in either gear.
9. The report gives all ten measurements that its verdict was worked out with, pass or fail.
10. A found plan always passes, with its numbers as they're saved and printed. All through its found moves, the middle of the truck's rear axle stays within 10 ft of a lane or the lot.
11. A search never changes the park, the rig, the start or the moves that I kept.
12. A search that fails, or that I give up, changes nothing, whatever key I press next.
13. The rig never touches a part of a removable fence that the report leaves standing, middle parts included, and a miss by under 3 ft is always listed as a close call.

## Other rules
- Distances are in feet and headings are compass headings, each kept to a tenth. A position is feet east and north.
- The truck's place is the middle of its rear axle. The home starts straight behind it, and what it stands on at the start counts as touched.
- Left and right are how the front wheels are turned, in reverse too. A move keeps its steering angle, so changing the wheelbase changes its arc.
- All of the home has to end inside the lot's lines. The truck and the tongue may stick out.
- For moves that are laid by hand, lanes are only guides. Draw ground that can't be crossed as a fixed obstacle.
- The truck and the tongue count in collisions. The truck's way out, once it's unhitched, isn't planned.
- There are no heights, so draw a tree as wide as the part of it that the home would meet.
- A touch is a gap of under a tenth of a foot. No other safety margin or setback is enforced.
- A billionth of a foot is a rounding error, so a gap that's that much short of 10 ft is printed as 10.0. Anything shorter is rounded down.
- The hitch and the steering may reach their limits exactly.
- The hitch rule is about the path as traced, which a driver holds by correcting as he goes. So a very long reverse doesn't fail for its length, even where exact arithmetic would give a jackknife.
- The truck meets the home when they touch, with the truck at its full width and the tongue left out. The rig's meeting angle is the least bend of the hitch at which they do, and some rigs have none. It's printed rounded down to a tenth, but the verdict goes by the gap itself.
- A meeting is one problem, for the first move in which it happens. It comes after that move's hitch line and before its hits, and only that move is marked for it.
- The line beside the verdict is cut to fit, so at 80 columns a meeting's angle is only on the Path and Report tabs.
- On the Report tab, a line that doesn't fit goes on in rows that are indented 4 columns further. It breaks at a space, but never between a number and the `move` before it or the `ft` after it. Only a word that's too long for a row is cut. A printed report has one line for each item.
- The Path tab gives the meeting angle in the hitch limit's place if it's less, and turns that line red once the hitch is past either. The bend is rounded up, so a plan that just passes can read a tenth over the meeting angle, though not in red.
- Tracing goes on past a hit or a jackknife, so that everything in the way is listed.
- The tongue counts as a rectangle 6 ft wide, or as wide as the home if that's less.
- A new fence is removable, and a new home or tree is fixed. A tree that's drawn with a length is a hedge.
- Each thing that's drawn is one obstacle, with one line under "Take down" at most. A home, a tree or a hedge comes down whole. So does a fence whose one stretch runs from 0 to its length rounded up, or that has no length.
- Each run of a fence that's in the way is a stretch, with a foot to spare at each end, rounded outward to whole feet, and kept between 0 and its length rounded up. A place is the fence's whole thickness there, so one that's exactly a tenth of a foot from the rig isn't in the way.
- Two stretches that overlap, or leave under 10 ft standing between them, are one. What stands at an end of a fence may be shorter. All of a fence's stretches are due before the first move that touches any of it.
- The map, the line beside the verdict and the final gaps treat a fence as one thing, however little of it comes down.
- A dot of the map is shaded if the rig covers its middle. Zoomed far out, the shading is never drawn narrower than a dot. A character cell that has both a line and a shaded dot shows the line on the shading's background.
- A thing that's smaller than a dot is drawn as one dot or a few.
- A close call is a miss by under 3 ft. It's measured at the checked points, so the true gap may be up to 0.05 ft less.
- Only what's left standing of a touched fence can be a close call. What comes down counts as gone for the whole path, even before the move that it's due for.
- A final gap is from the home's walls, without the tongue or the truck, and is rounded down. A neighbor is anything within 30 ft, and the nearest home however far it is.
- A coordinate is within 100,000 ft of the origin, a move is 0.1 ft to a mile long and steers 55° at most, and a thing is 0.1 to 1,000 ft wide. src/rig.stet has the rig's ranges. A key that would pass one is refused with a notice, and a file that does is refused whole.
- A search adds 12 moves at most. It never ends with the middle of the home's front wall more than 10 ft farther from the nearest lane than the middle of its back wall is from its own. A lane has its drawn width and round ends, and exactly 10 ft is allowed, here and in rule 10.
- A search prefers fewer things to take down, then a foot of room from everything fixed, then fewer moves. It counts the things, and not their feet. What the kept moves already take down costs nothing to touch again. The room is judged on the found moves alone, and leaves out anything that's already within a foot where they begin.
- The same plan and selection always give the same moves, however busy the machine is. The moves after the selected one play no part. In a park of the sample's size, the answer comes within 10 seconds.
- A search that can't add moves gives the first reason that applies: the kept part has a problem other than ending off the lot, it passes by itself, there's no lane or it ends with the truck over 10 ft from every lane and the lot, or no way was found.
- A search can be given up for as long as the screen says `Searching`. A terminal takes a twentieth of a second to tell Esc from an arrow, so an Esc in that last instant comes too late, and `u` is needed.
- After an Esc gives up a search, the next key does what it always does, however soon it comes. But if Esc, then `[`, `O` or `]`, and a third key all reach the program within a twentieth of a second of each other, they can be a terminal's code for some other key, as an arrow's is. The search then goes on.
- `a` stops a playback, and searches the plan without anything that's held. If it finds the very moves that were there, nothing changes, so there's nothing new to undo.
- A move that a file gives no steering is straight, and a measurement of the rig that it leaves out takes its default.
- Something that's being drawn, moved or widened is held until Enter puts it down. Until then the verdict is for the plan without that change, and says so on every tab. `q` drops what's held without asking, and the report is for the plan without it.
- On the Park tab, `u` first lets go of what's held. An undo on another tab, or any redo, lets go of it too. A new change after an undo leaves nothing to redo.
- A change is saved as soon as its verdict is known, before anything is drawn or the next key is taken, and again on the way out. Something that's held and not yet put down isn't saved, and nor is the undo history.
- If a change can't be saved, because the file can't be written or something else has changed it, the screen says NOT SAVED, and the save is tried again every half second. No second file is written, so if the terminal is then closed, the unsaved changes are lost.
- On the way out the file is read again, even if every change was saved. If it's gone, it's saved again. If it can't be saved, or something else has changed it, the plan is printed as JSON and the exit code is 2. That goes for a copy that only looked, too, since its report would be out of date.
- Ctrl-C saves and exits with 130, with no report. `--sample` is refused for a file that exists.
