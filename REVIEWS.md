# Reviews

## 2027-01-07, after "Say how much of a fence has to come down"

No bug was found.

### What was tried
- The ticket's eight cases, and fences that end a tenth of a foot either side of the rounding.
- 1,316 random rigs and paths, some near the map's corners, against a towing model written for this review. It compared hits, the hitch, meetings, final gaps, and 698 stretches with their moves.
- 661 runs of `--find`, with ordinary and extreme rigs. None panicked or took over 3.1 s. Each of the 565 ways passed again with its printed numbers, and kept to the rules of the lanes and obstacles in that model.
- 202 sessions of 500 random keys, with pastes and resizes. None panicked, and the report after `q` was always the saved file's. Also undo and redo around a search, keys during one, and Ctrl-Z.
- Files that are empty, cut short, doubled, nested, misspelled or oddly named, that are reached by a link or a pipe, or that are replaced or removed while in use.

### Gaps for the owner to decide
README.md or NOTES.md names each of these. The first two use the ticket's straight run, changed as they say.

1. **A fence that's crossed twice loses all that's between the crossings.** Put Gate from (-50, -30) to (-50, 150), and the lot from (-210, 120) to (-100, 120), 40 ft wide. Go forward 100 ft, 188.5 ft at 12.2° left, and 200 ft. The plan passes, with `Gate, 19 to 158 ft`, before move 1. That's 139 ft to pay for, where 48 would do: drawn in two sections, it gives 21 ft before move 1 and 27 ft before move 3. Nothing in the report hints that the middle could stay. Should a line give more than one stretch?
2. **What's left of a fence is never a close call.** Put Gate from (-50, 8) to (50, 9). The report takes down 0 to 37 ft, and "Close calls on the way" says `None`. But the home passes 0.12 ft from the part that's left standing, since the foot to spare is along the fence and not across it. A fence that's missed by 2.9 ft does get a warning. Should the standing part get one too?
3. **At 80 columns, the sample's second "Take down" line wraps** after `before move`, and its `5` is alone on the next row of the Report tab.

These were tried too. They're as NOTES.md says, and the owner has settled them.
- A search counts things and not feet. From the sample's start, it takes down 44 ft of the Corner fence, where the moves laid by hand take 30 ft of it and 27 ft of another.
- A search missed a lot that's 9,100 ft straight ahead, though it found one at 6,100 ft.
- Forward 2,000 ft and back 2,200, both at 3° left, passes.
- Closing the terminal while it says NOT SAVED loses the changes, and `q` drops what's held.

## 2027-01-07, a second look at the same program

One bug was found. It's a small one, and `u` mends what it does.

### Bug: Esc doesn't give up a search if `[` follows it
- **Input.** Run `movein new.json --sample` at 80 by 24. Press Tab to select Start, and `a`. While the screen says `Searching`, in its first half second or so, press Esc. A quarter of a second later, press `[` to turn the start.
- **The right answer.** The search ends, and the six moves that were laid by hand stay. NOTES.md's rule 12 says that a search that's given up changes nothing. It also says that one can be given up for as long as the screen says `Searching`, and that Esc is told from an arrow in a twentieth of a second.
- **What it did.** Both keys were lost, and the search ran on. It said `Found 4 moves.`, and saved those four in place of the six. One `u` brings them back, but not after `q`.
- **How often.** With 0.1 to 0.25 s between the keys, it happened in all 14 tries, in tmux and on a plain pseudo-terminal. At 0.3 s it happened in 3 of 6, and at 0.4 s in none of 4. With the start moved to (0, -1200), its lane drawn to (0, -1300) and move 1 made 1,165 ft, it still happened at 0.5 s, in 2 of 4.
- **What does work.** Esc alone, or followed by `]`, `s`, an arrow or another Esc, gave the search up each time. With no search running, Esc and then `[` are two keys at 0.1 s apart.
- **Esc alone is slower than README.md says,** which is half a second in a park of the sample's size. In 20 tries it took 0.27 to 0.57 s in the sample, and 0.48 to 0.92 s with that longer lane.

### What else was tried
The last review compared reports with a model, so this one looked mostly at the screen of a real terminal, and at timing.
- The shading that tmux shows, against a towing model written for this review, at three sizes and with zooms and scrolls. All 11,085 swept cells were shaded, and none that was well clear of the rig.
- 200 searches in parks of up to 20 trees, built around a known way of 1 to 4 moves. Each found a way with nothing to take down, and with no more moves than the known one. Five parks of streets, with 46 to 1,117 obstacles, each gave a way within 9 s.
- Keys that are held down during a search, typed in one burst, or pressed during a playback. Close-ups at 240 by 65, where an edit takes a tenth of a second at most.
- Names with emoji, right-to-left text, invisible characters, quotes or 300 letters, and pasted line breaks and escapes. Esc and Ctrl-C while naming.
- Files with hundredths, exponents, huge numbers, nulls, repeated fields or a byte-order mark. Each was read rightly, or refused with the field's name.
- A missing folder, redirected input and output, `NO_COLOR`, `TERM=dumb`, and a terminal of 60 by 12.

### A gap for the owner to decide
**A slow report holds up the save.** README.md names the slow case, but not this result of it. Start the default rig at (0, 0), heading 90°, with a removable fence 0.5 ft wide from (0, 8.5) to (5280, 8.3). Go forward and back 5,280 ft, 100 times each. Press `f`, then `4` at once, and close the terminal 1.5 s later. The report takes 40 s, and the program ends after 5 s without the new move, having never said NOT SAVED. NOTES.md says that a change is saved within about half a second, and again on the way out. It isn't counted as a bug, since no real plan is like that: in the park of 1,117 obstacles, the same keys lost nothing.
