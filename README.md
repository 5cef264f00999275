# A Lens in Rows
This program is for learning how camera lenses work, by changing numbers and seeing what happens. You describe a lens in a table, with one row for each glass surface. After each edit the program follows 549 rays of light through it, draws them, and tells you whether the picture got sharper.

## Running it
Build the program with Stet, and start it:

    stet build
    tmp/main

It needs a terminal of at least 80 columns by 24 rows, with a font that has braille. A larger terminal gives finer pictures. To start with a lens that you've saved, run `tmp/main FILE`. Press `?` for help, or `q` to quit. The table is printed when you leave, whether or not the lens is saved.

## A first lesson
This lesson sharpens a lens by changing its shape, while keeping its *focal length*, which is the figure that says how large a picture it makes.

1. Start the program, and press `n` for a lens of one *element*, which is a single piece of glass. Its focal length is 99.955 mm. Its *blur score* is 153.1 µm (thousandths of a millimeter), which is roughly how far rays land from where they should.
2. Press Down and then `s`. The back surface now *solves* itself, and is marked `=`. That means that the program will change its curve to keep the focal length as it is.
3. Press Up, and then `}` seven times, to curve the front surface more. The back one flattens to make up for it, and the score falls to 112.2 µm:

```
Focal length 99.955 mm fixed   Beam 20.00 mm   Field 3.0°
   Row  Curvature  Width  Distance     Red   Green    Blue  Glass
stop 1   0.016744  25.00     4.000  1.5143  1.5168  1.5224  BK7
     2 =-0.002676  25.00 =  97.674  1.0000  1.0000  1.0000  air
╭ Side view (unsaved) ────────────────────────╮╭ Spots, 1.000 mm across ───────╮
│                                            ⢸││   0.0°      2.1°      3.0°    │
│                                            ⢸││                               │
│                                            ⢸││                               │
│⣀⣀⣀⣀⣖⣆                                      ⢸││                               │
│⠉⠉⠁⢸ ⡏⠉⠉⠉⠉⠛⠛⠛⠛⠛⠭⠶⠶⠶⢖⣒⣒⣒⣒⡒⠒⠤⠤⠤⠤⠤⠤⠤⠤⠤⠤⣀⣀⣀⣀⣀⣀⣀⣀⣸││   ⢀⣀⣀       ⢀⠤⢄       ⡠⠤⠤⡀    │
│   ⢸⣀⣇⣀⣀⣀⣀⣀⣀⣀⡠⠤⠤⠤⠤⠤⠤⠤⠤⠤⠒⠚⠛⠛⠛⠛⠓⢒⣒⣒⣛⠯⠭⠭⠿⠿⢟⣋⣉⣉⣁⣸││  ⢰⢱⣶⣶⢱     ⢰⣱⣿⣷⣱     ⢨⢴⣿⣷⢬    │
│⠉⠉⠉⢹⠉⡏⠉⠉⠉⠉⠉⠉⠉⠉⠉⠉⠉⢉⣉⣉⣉⠭⠭⠭⢛⣛⣛⣋⣉⡩⠭⠭⠭⠭⠝⠛⠛⠛⠛⠋⠉⠉⠉⠉⢹││  ⠘⢜⣛⣛⠜     ⠘⢜⣻⣛⠜     ⠘⢝⠿⢟⠝    │
│   ⢸⢀⣇⣀⣀⣤⣤⠤⠶⠶⠶⠮⠛⠛⠓⠒⠊⠉⠉⠉⠉⠁                   ⢸││                        ⠉⠁     │
│⠉⠉⠉⠉⠯⠇                                      ⢸││                               │
│                                            ⢸││                               │
│                                            ⢸││                               │
│                                            ⢸││ 99.3 µm   111.3 µm  124.6 µm  │
╰─────────────────────────────────────────────╯╰───────────────────────────────╯
Focus  focal length 99.955 mm, f/5.0, focus on the sensor
Blur   score 112.2 µm  ▼ better, was 113.2 µm
Color  blue focuses 1.542 mm before red; at the edge, blue is 0.9 µm inside red
Rays   549 sent = 549 arrived + 0 lost
Curvature is 1/radius: this is a radius of 59.72 mm. You can type 1/50.
0-9 type  [ ] nudge  s solve  g glass  n next lens  u undo  ? help  q quit
```

4. Press `}` once more. The score rises to 112.9 µm, so you've passed the best shape. Press `u` to undo that step.
5. Press `f` to move the *sensor*, the flat surface that takes the picture, to where the picture is sharpest. The last distance becomes 96.463 mm and is marked `*`, and the score falls to 57.3 µm.
6. Press `w`, type `bent.lens` and press Enter to save the lens. Then press `q` to quit.

## Reading the screen
Light comes from the left, and meets the rows from the top down. Lengths are in millimeters.

- A row's *curvature* is 1 divided by its radius. It's 0 for a flat surface, and positive for one that bulges toward the light. The *width* is the surface's diameter, and its edge is its *rim*. The *distance* is measured along the *axis*, the line through the middle of the lens, to the next surface, or from the last one to the sensor.
- Red, Green and Blue are the *indexes* of the material behind the surface, which say how strongly it bends each color. Air has an index of 1. Glass gives the material's name, or "own" if it has none.
- A *beam* is a bundle of parallel rays from one point of the subject, and the figure above the table is its diameter. *Field* is the angle of the light from the edge of the picture. Three beams are sent, at 0, 0.7 and 1 times that angle, and each has 61 rays in each color.
- The *stop* is the row whose center the beams are aimed at. In a camera, it's the opening that sets how much light gets in.
- The side view draws the lens and some of its rays. Each of the three *spots* shows where one beam's rays land on the sensor, greatly enlarged, with its size below it.
- The Focus line gives the focal length, the *f-number*, which is the focal length divided by the beam's diameter, and the place of the *focus*, where green rays near the axis meet.
- The Blur line gives the score and the *verdict*, which says what your last edit did to it.
- The Color line gives the *fringing*, which is how far apart the lens puts red and blue light.
- The Rays line counts the rays. A ray is *lost* if it misses a surface or reflects inside the glass. If two surfaces pass through each other, they're said to *cross*, and a Fault line names them.

The program has four sample lenses. It starts with the *triplet*, which has three elements.

## Keys
| Key | What it does |
|-|-|
| arrows | Move the cursor. Above the table are the focal length, the beam's diameter and the field angle. |
| Tab | Move to the right, as the right arrow does. |
| a number, then Enter | Set the cell. Moving away sets it too, and Esc cancels. For a radius of 50 mm, type `1/50`. |
| `[` `]`, `{` `}` | Nudge the cell down or up by one step, or by ten. |
| `s` | Let the cell solve itself, or release it. A curvature, a distance or a green index keeps the focal length fixed, and the last distance keeps the sensor at the focus. |
| `f` | Have the sensor follow the *sharpest plane*, where the score is least, or the focus again. It works wherever the cursor is. |
| `g`, `t` | Try the next glass, or make this row the stop. |
| `a`, `d` | Add or delete a row. |
| `u`, `U` | Undo or redo. |
| `n` | Load the next sample lens. |
| `o`, `w` | Open a file, or save to one. Type its name, and then press Enter. Esc cancels. |
| `?` | Show the help. |
| `q` | Quit. If the lens is unsaved, or undo can bring back an unsaved one that `n` or `o` replaced, you have to press it twice. Ctrl-C quits at once. |

## Limits
- The subject is infinitely far away, and a beam that's too wide for the stop loses rays instead of being narrowed.
- Nothing on the screen says when a beam can't be aimed through the center of the stop.
- The fringe at the edge reads low if red and blue land on opposite sides of the axis.
- Two surfaces are compared only within the narrower one's width, so an element that's drawn inside out may not be flagged.
- `a` can be refused while that row's green index solves, and a new row can turn reflections into misses.
- `q` doesn't notice that a saved file has since been replaced.

## How the figures are worked out
NOTES.md has the smaller rules that this page leaves out.

**The aim.** Each slanting beam keeps its direction and its diameter, and is moved across until its middle green ray meets the center of the stop, to within 0.000001 mm. All three colors share that aim. Rims don't count in finding it, so no width moves a beam, but they still cut off the rays that miss them.

If no such ray is found, the beam gets a fallback aim, and may then lose rays at the stop. It's aimed at where the stop seems to be to rays near the axis, or at the first surface if the stop is at a focus. That happens when no ray can get there, as in the triplet at a field of 35°. In a very strong lens, the search can also overlook a ray that's in a narrow band between lost ones, or that all but grazes a surface.

**The blur score** comes from the distance on the sensor between each ray and the middle green ray of its beam. It's their *root mean square*: the square root of the average of their squares. A lost ray counts as 10 mm, which is also the most that any ray counts. So cutting off a lens's worst rays can't make it look sharper. While any ray is lost, the Blur line also gives the blur of the *rest*, over the same rays as the sizes under the spots. The verdict never goes by that figure.

**The verdict** goes by the score, but by more digits than are shown. However many rays are lost, it notices a change of 0.01 µm in the blur of the same remaining rays, if none is 10 mm off. If the two scores read alike and differ by less than 0.001 µm, no figure follows "better" or "worse".

**The sharpest plane** is the distance, from 0 to 10 m, where the score is least before any rounding. If several are equal, it's the nearest to where the sensor was. It's usually a little way from the focus: the triplet scores 21.4 µm at the focus, and 13.9 µm there. After `f`, the last distance is marked `*` in place of `=`, and solves itself for that plane after every edit, to within 0.0001 mm. Press `s` on it to release it. The sensor stays put if the focus isn't within 10 m behind the lens, or if only the beams' middle rays are left to measure.

A lost ray has no say in where the sensor goes. So a width can move a sensor marked `*`, just as narrowing a real lens's stop shifts where it's sharpest.

## Files
A lens is saved as plain text, which you can also write yourself. This file has two elements that are glued together, and opens with a score of 128.8 µm:

    # Cemented doublet
    beam 20
    field 3
    focal 80
    stop 1/62.8 25 4 BK7
    1/-45.7 25 2.5 1.6666 1.6727 1.6875
    =1/-128.2 25 =97 air

- A row gives the curvature, the width, the distance, and then the red, green and blue indexes or a glass's name, in upper or lower case: air, BK7, SK2, SK16, F5, F2, SF5 or SF6. Exactly one row begins with `stop`.
- `beam` and `field` come once each, and `focal` at most once, anywhere. Numbers have the forms and ranges of typed ones.
- `=` marks a cell that solves itself, as `s` does, and opening solves it. `focal` is the length to keep. Without it, that's the length of the lens as written.
- `*` in place of `=` has the last distance follow the sharpest plane, as `f` does. It can't go anywhere else.
- Spaces or tabs separate words. Blank lines and Windows line ends are allowed, and a line that begins with `#` is a comment.

**Opening.** `tmp/main FILE` starts with that lens, and `o` opens one as a step of undo, like `n`. No verdict compares across either. A file is refused whole if it breaks a rule above, has `focal` with no cell to keep it, or marks a cell that can't solve or can't deliver the length. So is anything but a plain file of at most 1 MB and 2,000 rows. The message gives the reason and any line at fault, and `tmp/main FILE` prints it on standard error and exits with 1. Crossed surfaces and lost rays are no reason to refuse.

**Saving.** `w` offers the current file's name. It writes the settings and then the rows, with exact numbers, and a glass's name wherever that's exact. A file that exists is replaced only after you press `y`, unless it's the current file and nothing else has changed it. A lens that wouldn't open again, such as one of 2,001 rows, isn't saved.

**Comments** stay with the lens, through edits, undo and redo, and under any name that it's saved as. They never make it unsaved. A sample has none. A comment belongs to the next line that's neither blank nor a comment. If that's a row, it's saved just above that row, and if there's no such line, at the end. The others go at the top, and comments in one place keep their order. A new row has none. A deleted row's comments pass to the next row, ahead of its own, or else to the end.

**The current file** is the one that was last opened or saved, and the side view's title names it. `n` leaves none current, and so does undoing or redoing `n` or `o`. The title says "unsaved" while the lens differs from the one that was last opened or saved there or, with no current file, from every sample.

## What's proved
Stet's prover shows that a rule holds for every input, while a test only tries some. The proofs here mostly cover the bookkeeping, such as that every ray is counted and that a refused edit changes nothing. The optics themselves are only tested. So are turning a key into an edit, and putting the results on the screen. Below, the *tracer* is the code that follows one ray through the lens, and the *solver* is the code that finds a solving cell's number.

To check it all yourself, run `stet prove --thorough` and then `stet test --thorough --scripts`.

- Each of the 549 rays has the fate that the tracer gave it in the table's lens, in its own color, at 0, 0.7 or 1 times the field angle. Blur is measured from each beam's middle green ray. A beam's three colors share one aim. Where in the beam a ray starts is only tested.
- The search for the ray through the stop's center gives the same answer whatever the rows' widths are. That the fallback aim ignores them too is only tested, and so is that narrowing a row changes the path of no ray that still arrives.
- The rays that are counted as arriving and as lost add up to those 549. Each lost ray is counted as the miss or the reflection that the tracer said it was, in the total and at its row.
- A ray arrives only if the tracer found a point for it on every surface, within that surface's width. It's said to reflect only on its way into a lower index. Finding the point, bending the ray and noticing every reflection are only tested.
- If some rays are lost and the rest land where they did, the blur score doesn't fall. That doesn't cover a sensor marked `*`, which losing rays can move. That the score doesn't fall then either is only tested, and so is the size of the score.
- The verdict is never "better" if more rays are lost than before. Otherwise it's "better" just when the score falls by more than the margin that's allowed for rounding, and "worse" only if the score rises. That the margin hides rounding, and no change of 0.01 µm, is only tested.
- After an edit, the verdict compares the lens with the one that it replaced, and so it does if you undo that edit at once, and redo it. There's no verdict after loading a sample or opening a file, or if you undo that at once, and redo it. The same is only tested for steps that are further back.
- Every pair of the table's surfaces, and each with the sensor, is compared at the place, curve and width that the table gives. Both are flagged if they're found to cross, and no others are. The geometry of that comparison is only tested.
- The stored results are always those of the current lens. An edit that's refused leaves a complaint, and changes neither them, the lens nor the undo history.
- While no focal length is fixed, a row's cell that isn't solving takes any number in its range. The ranges themselves are only tested, and so is that the other cells stay as they were.
- The focal length that gets fixed is the one that the lens had, or that you typed. No edit changes it unless you edit it or release the cell. What a nudge makes of it is only tested.
- The solver's answer for a curvature or a distance changes nothing else in that row, and its answer for an index changes only the row's glass. Putting that answer in the table is only tested. The sensor may then move, if it follows the focus or the sharpest plane.
- A sensor marked `*` is at one of the distances that the program finds sharpest for the table's lens, if it finds any and the focus is within 10 m behind the lens. Where the sensor was doesn't change which those are. That they're found, that no other distance scores less, and that the nearest is taken are only tested.
- What the sensor follows is changed by no edit but `f`, or `s` on the last distance. That a sensor marked `=` is at the focus is only tested, and so is that a marked sensor stays put when it has nothing to follow.
- Opening a file writes nothing. One that's refused leaves a complaint, and changes neither the lens, the undo history nor which file is current. Which files are refused, and what lens the others give, is only tested.
- Saving changes neither the lens, its verdict nor the undo history, whether or not it works.
- Without permission to replace a file, a save only makes a new one, or replaces one whose contents are just what you last opened or saved. It's only tested that those contents are remembered rightly, that permission comes only from `y`, and that the file replaced without it is the current one.
- Undo straight after an edit, `n`, `o` or a redo brings back exactly the lens that was replaced, with its comments, and so does redo straight after an undo. Longer runs of undo and redo are only tested.
- No edit adds, drops or reorders a comment. Which line a comment belongs to, on opening or after an edit, is only tested.
- Unless its warning is already showing, `q` warns if the lens is unsaved, or if undo holds a lens that's noted as unsaved, and otherwise it quits. `n`, `o` and a redo of either make that note just if the lens that they replace is unsaved. What counts as unsaved is only tested, and so is that nothing else makes or changes such a note.

## What's checked on every edit or save
The program checks that the lens has the focal length that you fixed, to a part in ten million. The edit or the file is refused otherwise, and it's proved that no design is kept without meeting that tolerance. Working out a focal length is only tested, and so is that the solver finds an answer and takes the nearer of two.

It checks that the ray along which a beam is to be aimed meets the stop within 0.000001 mm of its center. The ray is traced in from the front, without rims, and it's proved that the search offers none that fails this. That tracing is only tested, and so is that the search finds a ray where there is one, and that the beam is then sent along it.

It checks that the text to be saved reads back as the same lens, with the same cells solving and the same comments in the same places. The save is refused otherwise, and it's proved that no other text is written. That the check passes for any lens within a file's limits is only tested, and so is that the figures are then the same.

## What's only tested
- Every ray, the aim, the blur score, the blur of the rest, the fringes and the focal length are compared with a plain model of the optics (src/model.tests), on the samples and on generated lenses of a camera's size. Rays are also compared with a tracer that works with angles, and focal lengths with the textbook formula for one element and with published lenses.
- In generated lenses, that model looks for a distance that scores less than the sharpest plane: just beside it, to within 0.0001 mm, and where single rays come to a focus. The sensor is also released and moved, to compare the program's own scores. While it follows that plane, narrowing a row changes no ray's path and improves no score, and a new row is "unchanged".
- The verdict is tried on generated spots of 1 to 549 remaining rays, with changes of 0.01 µm and with rays that only round the other way.
- Crossings are compared with a search over heights, for both missing and false flags.
- The table and the report are checked against examples that were worked out by hand, and are read back off the screen after random keys. At 80 columns, the table is compared with a wide one, so that no figure is cut short. The Blur line is read back too, for the figures beside its verdict, and for a rest that comes only with the number lost. The printed table has examples.
- The side view and the spots are measured, dot by dot, against where the rays land in simple lenses.
- In generated lenses, a new row changes neither the rays nor the flags, and `g` reaches every glass that the solving cell can make up for.
- Undo and redo are compared with a plain list of designs. The current file, "unsaved", the warnings from `q`, each lens's comments and the question before a file is replaced are compared with a plain model, after random keys and changes from outside. So is the place where each comment is saved, for generated files whose rows are added and deleted.
- A save that's canceled or fails leaves every file as it was. That's tried on a simulated disk that's full, or that fails at each step in turn.
- Scripts in test/ type into the built program, up to a lens of 500 rows, and have it open and save files of 2,000 rows and 1 MB, with and without a comment on each row, and follow the sharpest plane of 2,000 rows.
