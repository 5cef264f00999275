# Reviews
Both bugs below have since been fixed, and so have items 1 to 4 of the first review and item 2 of the second.

## 2027-01-09, at 1901e4d
All of this was seen in the built program, at 80 by 24 unless it says otherwise.

### Bug: under `*`, a worse lens is called better when rays that are already cut off miss another surface
**Input.** Press `n` for the single element, and `f`. Set the beam to 40, and press `]` on it, for 40.5.

**The right answer** is "worse", with the sensor hardly moved. The same 171 rays arrive, a little farther from the axis, so they're more blurred. With the sensor at the focus, the program says so: "worse by 0.038 µm", and the rest goes from 177.4 to 182.9 µm. The rest also grows with the sensor left at 92.743, or put at 94.298.

**What it did.** The sensor jumped from 92.743 to 94.298, and the Blur line said "score 8.299 mm with 378 lost, rest 226.3 µm  ▼ better, was 8.300 mm". The rest had been 354.5 µm. The number lost is 378 both times, all at row 1, and nothing is flagged. `[` is then called worse.

All that improved is that 201 rays, which row 1's rim had cut off already, would now miss row 2 as well. SPEC.md says that a ray that misses a surface "never improves the blur score unnoticed". NOTES.md says that when a lost ray lets the sensor jump to a lower score, the verdict is "more lost". README.md says that rays that a rim cuts off count in finding the plane.

The triplet has a false "better" too. Press `f`, and set the beam to 18 and then 20: it's "better by 0.024 µm" with 378 lost both times, and the rest goes from 68.7 to 58.6 µm. At the focus, it's worse.

### For the owner to decide
README.md or NOTES.md names or implies each of these, and each could hurt a user.

1. **While rims cut off rays, `f` can blur the picture badly.** In the single element with a beam of 40, it takes the rest from 177.4 to 354.5 µm, though a sensor at 97.5 gives 100.2 µm. In the triplet at a field of 32, it takes the rest from 36.6 to 170.4 µm. `f` is called worse both times, while the hint says that the sensor follows the sharpest plane. Should that be the plane of the rays that arrive? This is the first open question in NOTES.md.
2. **Under `*`, losing rays can lower the score,** against the first half of rule 3. In the triplet, press `f`, set the field to 45.5, and press `]`. The score falls from 8.167 to 8.165 mm, and the rest from 291.8 to 4.7 µm, as the number lost goes from 364 to 366. The verdict is "2 more lost", so this one doesn't go unnoticed. It's the second open question.
3. **`n` and then `u` cost a file its comments.** Open a file that has comments, press `n` and `u`, and save under the same name. It asks whether to replace the file, but doesn't say that the comments will go, and they do.
4. **`n` and then `q` lose unsaved edits with no warning.** Edit a lens, and press `n` and `q`. The program quits at once, and prints the sample's table.
5. **Nothing says when a beam can't be aimed.** The triplet at a field of 35 shows its lost rays, but not that the edge beam has the fallback aim.

### What else was tried, and found right
- About 1,700 lenses, made from the samples by random edits, solves, new and deleted rows, undo and redo, were saved and compared with a tracer written for this review. The score, the number lost, the fixed focal length, the focus and the plane (by the rules in NOTES.md, to 0.0001 mm) all agreed. Another 45 were skipped, since that tracer found no single aim.
- Each sample under `*`, with its beam, its field and up to six curvatures nudged about 100 times each. That found the bug and item 2.
- The ticket's file, with `*` in ten wrong places and forms. A file cut short, deleted while open, or reached by a hard, dangling or looping link. Names with spaces, Japanese or Latin-1, a folder, and a missing folder.
- Terminals from 1 by 1 to 300 by 90, with the help and a question open.
- 2,000 rows under `*` with the stop last: ten edits and a new row take about 2 s.

## 2027-01-09, a second review, at 7f36815
This one looked where the first didn't. All of it was seen in the built program. The code hasn't changed, so the bug above is still open.

### Bug: in a stopped-down lens, an edit that doubles the blur is called "unchanged"
It's a smaller one than the bug above. No figure is wrong, and no worse lens is called better.

**Input.** In the triplet, set the stop's width (row 4) to 3. Then press `{` on row 3's distance.

**The right answer** is "worse". The same 63 rays arrive, and their blur goes from 7.1 to 14.1 µm. The score as README.md defines it rises too, if only by 0.0009 µm. The same edit is "worse" with the stop left open (21.4 to 42.7 µm), and with the beam narrowed to 2.5 instead (6.1 to 11.9 µm). Neither README.md nor NOTES.md says that a change can be too small for a verdict.

**What it did.** The Blur line said "score 9.409 mm with 486 lost, rest 14.1 µm  unchanged". Yet after `u`, `]` on row 2's curvature is "▼ better by 0.001 µm", though it only takes the rest from 7.1 to 6.6 µm. So a small change gets a verdict, and one that's 14 times as large gets none.

The achromat does it too. With row 1's width at 8, setting the field to 0 and then back to 3 takes the rest from 5.8 to 1.2 µm and back, and both edits are "unchanged".

### For the owner to decide
1. **An element that's drawn inside out isn't flagged.** In the single element, set both widths to 70, which is flagged. Then set row 1's back to 25. The flag goes, but the side view shows the back face passing through the flat rim of the front one, with an edge that's -2.9 mm thick. Should that count as a crossing?
2. **A save parts comments from their rows, without asking.** Open a file with `# crown` above one row and `# flint` above the next, and press `w` and Enter. Both comments move to the top, and `1/62.8` becomes `0.01592356687898089`. README.md gives that order, but the user's labels are no use afterward.
3. **`a` can be refused while that row's green index solves.** In the single element, set row 2's width to 45, and press `s` and `a` on row 1's green index. It says that the solving cell "couldn't keep 99.955 mm", though no fault is flagged and the new row wouldn't change the focal length. Once the cell is released, `a` works.
4. **`q` doesn't warn when the saved lens has since been replaced.** Open one file in two terminals. Edit and save in the first, and then in the second, with `y`. The first doesn't say "unsaved" and quits at once, and only its rounded table is left.
5. **The fringe at the edge reads low if red and blue land on opposite sides of the axis.** In the triplet, press `t` and `s` on the last distance, and set it to 0. It says "blue is 19.4 µm outside red", and they're 49.7 µm apart. With the sensor at the focus, it was seen only in extreme lenses that lose most of their rays.
6. **A new row can turn reflections into misses.** Open a file with `beam 10`, `field 75` and the rows `0.01 400 100 SK2`, `stop 0.05 20 40 air` and `0.04 400 =100 SK2`, and press `a`. The new row is missed by 183 rays, and "351 reflected" becomes "183 reflected". The number lost stays at 366. NOTES.md says that a row that would cut off rays is a copy of the row above instead. Does that cover rays that were lost anyway?

### What else was tried, and found right
- 3,200 lenses of up to 11 rows, many of them very strong, at fields up to 84°, were read off the screen and compared with a second tracer written for this review. It checked the score, the rest, each spot's size, each row's losses and crossing flag, and the Color line, and then that `a` changed nothing. That found items 5 and 6.
- That tracer finds the aim by scanning from the front, and 38 of the lenses had several aims. It found none that the program overlooked. In 29 lenses, the two disagreed about the rays: a finer scan bore the program out in 4. The other 25 weren't settled. In each, the stop crosses the row above at its center, which leaves a single point for a scan to find.
- 1,100 solves of a curvature, a distance or a green index, for focal lengths from 0.5 mm to 9 km of either sign, were compared with exact fractions. Each was refused only if it had no answer in range, and otherwise gave the nearer one.
- 3,300 random edits, with numbers at the ends of the ranges, gave no panic and no NaN. After every 40, the lens was saved and opened again with the same text and the same Focus, Color and Rays lines.
- A save that's stopped partway by a limit on file size leaves the old file whole, and no stray file. Names of 255 and 256 bytes, with a line feed or a NUL, through a linked folder and `..`, and of devices.
- Ctrl-C, Ctrl-Z and `fg`, four signals, closing the terminal, and a pipe or a file in place of it. Pasting escape codes, several lines, and 1 MB.
- A read-only file still wasn't tried, since the review ran as root.
