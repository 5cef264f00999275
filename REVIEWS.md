# Reviews

## 2027-01-09, at 1901e4d
All of this was seen in the built program, at 80 by 24 unless it says otherwise.

### Bug: under `*`, a worse lens is called better when rays that are already cut off miss another surface
**Input.** Press `n` for the single element, and `f`. Set the beam to 40, and press `]` on it, for 40.5.

**The right answer** is "worse", with the sensor hardly moved. The same 171 rays arrive, a little farther from the axis, so they're more blurred. With the sensor at the focus, the program says so: "worse by 0.038 µm", and the rest goes from 177.4 to 182.9 µm. The rest also grows with the sensor left at 92.743, or put at 94.298.

**What it did.** The sensor jumped from 92.743 to 94.298, and the Blur line said "score 8.299 mm with 378 lost, rest 226.3 µm  ▼ better, was 8.300 mm". The rest had been 354.5 µm. The number lost is 378 both times, all at row 1, and nothing is flagged. `[` is then called worse.

All that improved is that 201 rays, which row 1's rim had cut off already, would now miss row 2 as well. SPEC.md says that a ray that misses a surface "never improves the blur score unnoticed". NOTES.md says that when a lost ray lets the sensor jump to a lower score, the verdict is "more lost". README.md says that rays that a rim cuts off count in finding the plane.

The triplet has a false "better" too. Press `f`, and set the beam to 18 and then 20: it's "better by 0.024 µm" with 378 lost both times, and the rest goes from 68.7 to 58.6 µm. At the focus, it's worse.

### For the owner to decide
README.md or NOTES.md names or implies each of these, and each could hurt a user.

1. **While rims cut off rays, `f` can blur the picture badly.** In the single element with a beam of 40, it takes the rest from 177.4 to 354.5 µm, though a sensor at 97.5 gives 100.2 µm. In the triplet at a field of 32, it takes the rest from 36.6 to 170.4 µm. `f` is called worse both times, while the hint says that the sensor follows the sharpest plane. Should that be the plane of the rays that arrive? This is the first open question in NOTES.md.
2. **Under `*`, losing rays can lower the score,** against the first half of rule 3. In the triplet, press `f`, set the field to 45.5, and press `]`. The score falls from 8.167 to 8.165 mm, and the rest from 291.8 to 4.7 µm, as the number lost goes from 364 to 366. The verdict is "2 more lost", so this one doesn't go unnoticed. It's the second open question.
3. **`n` and then `u` cost a file its comments.** Open a file that has comments, press `n` and `u`, and save under the same name. It asks whether to replace the file, but doesn't say that the comments will go, and they do.
4. **`n` and then `q` lose unsaved edits with no warning.** Edit a lens, and press `n` and `q`. The program quits at once, and prints the sample's table.
5. **Nothing says when a beam can't be aimed.** The triplet at a field of 35 shows its lost rays, but not that the edge beam has the fallback aim.

### What else was tried, and found right
- About 1,700 lenses, made from the samples by random edits, solves, new and deleted rows, undo and redo, were saved and compared with a tracer written for this review. The score, the number lost, the fixed focal length, the focus and the plane (by the rules in NOTES.md, to 0.0001 mm) all agreed. Another 45 were skipped, since that tracer found no single aim.
- Each sample under `*`, with its beam, its field and up to six curvatures nudged about 100 times each. That found the bug and item 2.
- The ticket's file, with `*` in ten wrong places and forms. A file cut short, deleted while open, or reached by a hard, dangling or looping link. Names with spaces, Japanese or Latin-1, a folder, and a missing folder.
- Terminals from 1 by 1 to 300 by 90, with the help and a question open.
- 2,000 rows under `*` with the stop last: ten edits and a new row take about 2 s.
