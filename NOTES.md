# Notes

## Rules that must always hold
1. A ray that misses a surface or reflects inside the glass is reported as lost, and the rays that arrive and the rays that are lost add up to the rays that were sent.
2. Losing a ray never improves my blur score, and an edit that loses more rays is never called better. Making a surface narrower never improves the score either, and never changes the path of a ray that still arrives, though it may move a sensor that's marked `*`.
3. Surfaces that cross each other are flagged.
4. While a cell solves itself, the focal length stays where I fixed it.
5. An edit or a file that's refused leaves my lens as it was, and a save that fails or is canceled leaves every file as it was.
6. The numbers and pictures on the screen are those of the lens in the table.
7. The blur of the rest is never shown without the number lost, and never decides the verdict.
8. Wherever a beam can be aimed, its middle green ray goes through the center of the stop.
9. What I save opens as exactly the same lens, with the same cells solving, the same figures, and each of its comments exactly once, in its place.
10. A lens from a file keeps every rule that an edited one does.
11. A file is replaced only after I press `y`, unless it's the current file and nothing else has changed it.
12. No verdict compares across `n` or `o`, even after undo or redo.
13. While the last distance is marked `*`, no other distance scores less, unless the sensor has to stay put.
14. However many rays are lost, the verdict notices a change of 0.01 µm in the blur of the same remaining rays, if none is 10 mm off. An edit that moves no ray and loses none is "unchanged".
15. `q` warns while the lens in the table is unsaved, or undo can bring back one that was unsaved when `n`, `o` or a redo of either replaced it.

## Other rules
- Surfaces are spherical or flat, and the sensor is flat and has no edge.
- If several rays of a beam's direction go through the stop's center, the beam is aimed along the one that slants least as it gets there. That ray only has to meet the stop, and may reflect there or be lost behind it.
- The focal length is that of green rays near the axis. A focal length over 10 km counts as none, and the hint calls a radius over 10 km flat.
- If the last row isn't air, the focal length is still 1 / power, which is shorter than the distance in that glass by its index.
- Numbers are refused outside these ranges: curvature ±10 per mm, width and beam 0.01 to 10,000 mm, distance ±10,000 mm, index 1 to 10, field 0 to 89°, focal length ±10 km but not 0. Only a file has a limit on rows.
- Surfaces may be made to cross, even by a negative distance. They're flagged and not refused, and so is a surface that crosses the sensor. Surfaces that only touch don't cross.
- A ray that would have to go backward to reach the next surface or the sensor is lost, as a miss.
- A surface that's wider than its sphere ends at its hemisphere. A ray on a rim gets through, even one that only touches a hemisphere.
- If a beam's middle green ray is lost, all of that beam's rays count as 10 mm in the score.
- The size under a spot covers only the rays that arrived, so it's red, with the number lost, if any were.
- If the verdict is "better" or "worse" and the two scores would read alike, their difference is given in place of "was …", in µm with three decimals. 1000.0 µm and 1.000 mm read alike.
- The score rounds each ray's distance to 0.001 µm. A change that this rounding could account for is "unchanged". That's about 0.001 µm in the blur of the rays that are less than 10 mm off.
- The blur of the rest comes just after the number lost, and has no cap of 10 mm. It's left out if no spot has a size.
- A Blur line that's too long drops the figure after the verdict, and if that isn't enough, the blur of the rest. It always keeps the score, the number lost and the verdict.
- One cell at a time keeps the focal length. It can't be typed in, and its row can't be deleted, until it's released. While it solves, the focal length itself can be edited.
- `s` on the focal length changes nothing. It says how to fix the focal length, or which row's cell releases it.
- A cell whose effect on the focal length is too small to tell from rounding can't solve.
- A green index that solves itself takes red and blue along by the same amount. If two indexes in range would do, it takes the nearer.
- `g` skips a glass that the solving cell can't make up for, and is refused only if no other will do.
- The sensor starts out following the focus. It stays put if there's no focus within 10 m behind the lens.
- A ray is left to measure if it and its beam's middle green ray would arrive at some distance, even if they miss the sensor where it is, and however far apart they land.
- In finding the sharpest plane, two distances score equally if their sums of squares are within 1e-10 mm². Of two that are equally near the sensor too, it takes the one nearer the lens.
- A new row has the glass of the row above, so it bends nothing until it's edited. It goes halfway to the next row, or up to 2 mm behind the last. If it would move a beam or the sensor, cross a surface or lose more rays there, it's a copy of the row above, at a distance of 0.
- Deleting a row leaves the other surfaces where they were. If it was the stop, the row above becomes the stop, or else the new first row.
- The table that's printed on leaving is rounded as on the screen.
- `n` and `o` take a step of undo even if they bring the lens that was already there.
- A file's 1 MB is 1,000,000 bytes. A link to a plain file counts as that file, and saving keeps the link.
- `beam`, `field`, `focal` and `stop` are in lower case. A comment has a line to itself, may be indented, and may be in any encoding. A byte order mark is skipped.
- `=` goes directly before a number, and never before a glass's name. So a glass whose green index solves is saved as three indexes.
- `=` or `*` on the last distance is accepted even if there's no focus or plane to follow. The sensor then stays where it's written.
- If something comes once too often, the line at fault is the later one. If a cell can't solve or can't deliver the length, it's that cell's line.
- A file's name is taken as typed, from the folder that the program was started in, so `~` is no shorthand. The offered name is edited at its end. Enter does nothing while the name is empty.
- Line ends are saved as LF.
- The current file is the same under any spelling of its name, and counts as unchanged while it has the same bytes. Only a plain file is ever replaced.
- If the disk fails only after the new file has taken its place, the lens counts as saved, with a warning that the disk may not keep it.
- "unsaved" goes by the exact numbers and by which cells solve and how, so a difference that's too small for the table to show counts.
- An earlier lens counts for `q` if the title said "unsaved" when it was last replaced. A lens that only redo can bring back doesn't count.
- After either warning from `q`, any key but `q` does what it usually does, and the next `q` warns again. Saving doesn't quit.
