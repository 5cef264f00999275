# Notes

## Open questions about the spec
- **Should a lens be saved?** The spec names no files, so the program touches none.
- **May a lost ray improve the blur score, as long as it's noticed?** We took the stricter reading: a lost ray is charged in the score, and reported as well.
- **What if the solving cell can't make up for an edit?** We refuse the edit, since the spec says that the focal length stays fixed.

## Rules that must always hold
1. The rays that arrive and the rays that are lost add up to the rays that were sent.
2. A ray that misses a surface or reflects inside the glass is reported as lost.
3. Losing a ray never improves my blur score, and an edit that loses more rays is never called better.
4. Surfaces that cross each other are flagged.
5. While a cell solves itself, the focal length stays where I fixed it.
6. An edit that's refused leaves my lens as it was.
7. The numbers and pictures on the screen are those of the lens in the table.
