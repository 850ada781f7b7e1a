# Reviews

## 2027-01-07, after "Say how much of a fence has to come down"

No bug was found.

### What was tried
- The ticket's eight cases, and fences that end a tenth of a foot either side of the rounding.
- 1,316 random rigs and paths, some near the map's corners, against a towing model written for this review. It compared hits, the hitch, meetings, final gaps, and 698 stretches with their moves.
- 661 runs of `--find`, with ordinary and extreme rigs. None panicked or took over 3.1 s. Each of the 565 ways passed again with its printed numbers, and kept to the rules of the lanes and obstacles in that model.
- 202 sessions of 500 random keys, with pastes and resizes. None panicked, and the report after `q` was always the saved file's. Also undo and redo around a search, keys during one, and Ctrl-Z.
- Files that are empty, cut short, doubled, nested, misspelled or oddly named, that are reached by a link or a pipe, or that are replaced or removed while in use.

### Gaps for the owner to decide
README.md or NOTES.md names each of these. The first two use the ticket's straight run, changed as they say.

1. **A fence that's crossed twice loses all that's between the crossings.** Put Gate from (-50, -30) to (-50, 150), and the lot from (-210, 120) to (-100, 120), 40 ft wide. Go forward 100 ft, 188.5 ft at 12.2° left, and 200 ft. The plan passes, with `Gate, 19 to 158 ft`, before move 1. That's 139 ft to pay for, where 48 would do: drawn in two sections, it gives 21 ft before move 1 and 27 ft before move 3. Nothing in the report hints that the middle could stay. Should a line give more than one stretch?
2. **What's left of a fence is never a close call.** Put Gate from (-50, 8) to (50, 9). The report takes down 0 to 37 ft, and "Close calls on the way" says `None`. But the home passes 0.12 ft from the part that's left standing, since the foot to spare is along the fence and not across it. A fence that's missed by 2.9 ft does get a warning. Should the standing part get one too?
3. **At 80 columns, the sample's second "Take down" line wraps** after `before move`, and its `5` is alone on the next row of the Report tab.

These were tried too. They're as NOTES.md says, and the owner has settled them.
- A search counts things and not feet. From the sample's start, it takes down 44 ft of the Corner fence, where the moves laid by hand take 30 ft of it and 27 ft of another.
- A search missed a lot that's 9,100 ft straight ahead, though it found one at 6,100 ft.
- Forward 2,000 ft and back 2,200, both at 3° left, passes.
- Closing the terminal while it says NOT SAVED loses the changes, and `q` drops what's held.
