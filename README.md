# A Lens in Rows
An optical design table for the terminal, with one row for each glass surface. After each edit it traces 549 rays, draws a side view and three spots, and reports the focal length, the blur and the color fringing.

    stet build
    tmp/main [FILE]

It wants a terminal of at least 80 by 24, with a font that has braille. A larger one draws finer pictures. The table is printed when you leave, whether or not the lens is saved.

| Key | What it does |
|-|-|
| arrows | Move. Above the table are the focal length, the beam's diameter and the field angle |
| a number, then Enter | Set the cell. For a radius of 50 mm, type `1/50`. Esc cancels |
| `[` `]`, `{` `}` | Nudge the cell by one step, or by ten |
| `s` | Let the cell solve itself, or release it. A curvature, a distance or a green index keeps the focal length fixed, and the last distance keeps the sensor at the focus |
| `f` | Have the sensor follow the sharpest plane, or the focus again. It works wherever the cursor is |
| `g`, `t` | Try the next glass, or make this row the stop that beams are aimed at |
| `a`, `d` | Add or delete a row |
| `u`, `U` | Undo or redo |
| `n` | Load the next sample lens |
| `o`, `w` | Open a file, or save to one. Type its name, then Enter. Esc cancels |
| `?`, `q` | Show the help, or quit. If the lens is unsaved, or undo can bring back an unsaved one that `n` or `o` replaced, `q` has to be pressed twice. Ctrl-C quits at once |

**A first lesson.** Press `n` for a single element, then Down and `s` to let its back face solve itself. Press Up, and then `}` seven times. The lens bends forward, its focal length stays at 99.955 mm, and the blur falls. Keep going, and the blur rises again.

**The aim.** Each slanting beam keeps its direction and its diameter, and is moved across until its middle green ray meets the center of the stop, to within 0.000001 mm. All three colors share that aim. Rims don't count in finding it, so no width moves a beam, but they still cut off the rays that miss them.

If no such ray is found, the beam is aimed at where the stop seems to be to rays near the axis, or at the first surface if the stop is at a focus. Nothing on the screen says so, and the beam may then lose rays at the stop. That happens when no ray can get there, as in the triplet at 35°. In a very strong lens, the search can also overlook a ray that's in a narrow band between lost ones, or that all but grazes a surface.

**The blur score** is the root mean square distance of the rays from the middle green ray of their beam, on the sensor. A lost ray counts as 10 mm, which is also the most that any ray counts. So cutting off a lens's worst rays can't make it look sharper. While any ray is lost, the Blur line also gives the blur of the rest, over the same rays as the sizes under the spots. The verdict never goes by that figure.

**The verdict** goes by the score, but by more digits than are shown. However many rays are lost, it notices a change of 0.01 µm in the blur of the same remaining rays, if none is 10 mm off. If the two scores read alike and differ by less than 0.001 µm, no figure follows "better" or "worse".

**The sharpest plane** is the distance, from 0 to 10 m, where the score is least before any rounding. Of equals, it's the nearest to where the sensor was. It's usually a little way from the focus: the triplet scores 21.4 µm at the focus, and 13.9 µm there. After `f`, the last distance is marked `*` in place of `=`, and solves itself for that plane after every edit, to within 0.0001 mm. `s` on it releases it. The sensor stays put if the focus isn't within 10 m behind the lens, or if only the beams' middle rays are left to measure.

A lost ray has no say in where the sensor goes. So a width can move a sensor marked `*`, as stopping down shifts a real lens's best focus.

## Files
    # Cemented doublet
    beam 20
    field 3
    focal 80
    stop 1/62.8 25 4 BK7
    1/-45.7 25 2.5 1.6666 1.6727 1.6875
    =1/-128.2 25 =97 air

- A row gives the curvature, the width, the distance, and then the red, green and blue indexes or a glass's name, in upper or lower case: air, BK7, SK2, SK16, F5, F2, SF5 or SF6. Exactly one row begins with `stop`.
- `beam` and `field` come once each, and `focal` at most once, anywhere. Numbers have the forms and ranges of typed ones.
- `=` marks a cell that solves itself, as `s` does, and opening solves it. `focal` is the length to keep. Without it, that's the length of the lens as written.
- `*` in place of `=` has the last distance follow the sharpest plane, as `f` does. It can't go anywhere else.
- Spaces or tabs separate words. Blank lines and Windows line ends are allowed, and a line that begins with `#` is a comment.

**Opening.** `lens FILE` starts with that lens, and `o` opens one as a step of undo, like `n`. No verdict compares across either. A file is refused whole if it breaks a rule above, has `focal` with no cell to keep it, or marks a cell that can't solve or can't deliver the length. So is anything but a plain file of at most 1 MB and 2,000 rows. The message gives the reason and any line at fault, and `lens FILE` prints it on standard error and exits with 1. Crossed surfaces and lost rays are no reason to refuse.

**Saving.** `w` offers the current file's name. It writes the settings and then the rows, with exact numbers, and a glass's name wherever that's exact. A file that exists is replaced only after you press `y`, unless it's the current file and nothing else has changed it. A lens that wouldn't open again, such as one of 2,001 rows, isn't saved.

**Comments** stay with the lens, through edits, undo and redo, and never make it unsaved. A sample has none. A comment belongs to the next line that's neither blank nor a comment. If that's a row, it's saved just above that row, and if there's no such line, at the end. The others go at the top, and comments in one place keep their order. A new row has none. A deleted row's comments pass to the next row, ahead of its own, or else to the end.

**The current file** is the one that was last opened or saved, and the side view's title names it. `n` leaves none current, and so does undoing or redoing `n` or `o`. The title says "unsaved" while the lens differs from the one that was last opened or saved there or, with no current file, from every sample.

## What's proved
The proofs stop at the results that are stored after an edit. Turning a key into an edit, and putting the results on the screen, are only tested.

- Each of the 549 rays has the fate that the tracer gave it in the table's lens, in its own color, at 0, 0.7 or 1 times the field angle. Blur is measured from each beam's middle green ray. A beam's three colors share one aim. Where in the beam a ray starts is only tested.
- The search for the ray through the stop's center gives the same answer whatever the rows' widths are. That the fallback aim ignores them too is only tested, and so is that narrowing a row changes the path of no ray that still arrives.
- The rays that are counted as arriving and as lost add up to those 549. Each lost ray is counted as the miss or the reflection that the tracer said it was, in the total and at its row.
- A ray arrives only if the tracer found a point for it on every surface, within that surface's width. It's said to reflect only on its way into a lower index. Finding the point, bending the ray and noticing every reflection are only tested.
- If some rays are lost and the rest land where they did, the blur score doesn't fall. That doesn't cover a sensor marked `*`, which losing rays can move. That the score doesn't fall then either is only tested, and so is the size of the score.
- The verdict is never "better" if more rays are lost than before. Otherwise it's "better" just when the score falls by more than the margin that's allowed for rounding, and "worse" only if the score rises. That the margin hides rounding, and no change of 0.01 µm, is only tested.
- After an edit, or its undo or redo, the verdict compares the lens with the one that it replaced. There's no verdict after loading a sample or opening a file, or after undoing or redoing either.
- Every pair of the table's surfaces, and each with the sensor, is compared at the place, curve and width that the table gives. Both are flagged if they're found to cross, and no others are. The geometry of that comparison is only tested.
- The stored results are always those of the current lens. An edit that's refused leaves a complaint, and changes neither them, the lens nor the undo history.
- While no focal length is fixed, a row's cell that isn't solving takes any number in its range. The ranges themselves are only tested, and so is that the other cells stay as they were.
- The focal length that gets fixed is the one that the lens had, or that you typed. It changes only if you edit it, release the cell, load a sample, open a file, undo or redo.
- The solver's answer for a curvature or a distance changes nothing else in that row, and its answer for an index changes only the row's glass. Putting that answer in the table is only tested. The sensor may then move, if it follows the focus or the sharpest plane.
- A sensor marked `*` is at one of the distances that the program finds sharpest for the table's lens, if it finds any and the focus is within 10 m behind the lens. Where the sensor was doesn't change which those are. That they're found, that no other distance scores less, and that the nearest is taken are only tested.
- What the sensor follows is changed by no edit but `f`, or `s` on the last distance. That a sensor marked `=` is at the focus is only tested, and so is that a marked sensor stays put when it has nothing to follow.
- Opening a file writes nothing. One that's refused leaves a complaint, and changes neither the lens, the undo history nor which file is current. Which files are refused, and what lens the others give, is only tested.
- Saving changes neither the lens, its verdict nor the undo history, whether or not it works.
- Without permission to replace a file, a save only makes a new one, or replaces one whose contents are just what you last opened or saved. That permission comes only from `y` is only tested, and so is that the file replaced without it is the current one.
- No edit adds, drops or reorders a comment, and undo and redo bring a lens back with its comments where they were. Which line a comment belongs to, on opening or after an edit, is only tested.
- Quitting by `q` is put off exactly when the warning isn't already up, and either the lens counts as unsaved or a step of undo is noted as left unsaved. `n`, `o` and their redo note that just if the lens that they replace counts as unsaved. What counts as unsaved is only tested, and so is that nothing else makes or changes such a note.

## What's checked on every edit or save
That the lens has the focal length that you fixed, to a part in ten million. The edit or the file is refused otherwise, and it's proved that no design is kept without meeting that tolerance. Working out a focal length is only tested, and so is that the solver finds an answer and takes the nearer of two.

That a ray which the search offers meets the stop within 0.000001 mm of its center. It's traced in from the front, without rims, and it's proved that the search offers none that fails this. That tracing is only tested, and so is that the search finds a ray where there is one, and that the beam is then sent along it.

That the text to be saved reads back as the same lens, with the same cells solving and the same comments in the same places. The save is refused otherwise, and it's proved that no other text is written. That the check passes for any lens within a file's limits is only tested, and so is that the figures are then the same.

## What's only tested
- Every ray, the aim, the blur score, the blur of the rest, the fringes and the focal length are compared with a plain model of the optics (src/model.tests), on the samples and on generated lenses of a camera's size. Rays are also compared with a tracer that works with angles, and focal lengths with the lensmaker's equation and with published lenses.
- In generated lenses, that model looks for a distance that scores less than the sharpest plane: just beside it, to within 0.0001 mm, and where single rays come to a focus. The sensor is also released and moved, to compare the program's own scores. While it follows that plane, narrowing a row changes no ray's path and improves no score, and a new row is "unchanged".
- The verdict is tried on generated spots of 1 to 549 remaining rays, with changes of 0.01 µm and with rays that only round the other way.
- Crossings are compared with a search over heights, for both missing and false flags.
- The table and the report are checked against examples that were worked out by hand, and are read back off the screen after random keys. At 80 columns, the table is compared with a wide one, so that no figure is cut short. The Blur line is read back too, for the figures beside its verdict, and for a rest that comes only with the number lost. The printed table has examples.
- The side view and the spots are measured, dot by dot, against where the rays land in simple lenses.
- In generated lenses, a new row changes neither the rays nor the flags, and `g` reaches every glass that the solving cell can make up for.
- Undo and redo are compared with a plain list of designs. The current file, "unsaved", the warnings from `q`, each lens's comments and the question before a file is replaced are compared with a plain model, after random keys and changes from outside. So is the place where each comment is saved, for generated files whose rows are added and deleted.
- A save that's canceled or fails leaves every file as it was. That's tried on a simulated disk that's full, or that fails at each step in turn.
- Scripts in test/ type into the built program, up to a lens of 500 rows, and have it open and save files of 2,000 rows and 1 MB, with and without a comment on each row, and follow the sharpest plane of 2,000 rows.
