# A Lens in Rows
An optical design table for the terminal, with one row for each glass surface. After each edit it traces 549 rays, draws a side view and three spots, and reports the focal length, the blur and the color fringing.

    stet build
    tmp/main

It wants a terminal of at least 80 by 24, with a font that has braille. A larger one draws finer pictures. Nothing is saved, but the table is printed when you leave.

| Key | What it does |
|-|-|
| arrows | Move. Above the table are the focal length, the beam's diameter and the field angle |
| a number, then Enter | Set the cell. For a radius of 50 mm, type `1/50`. Esc cancels |
| `[` `]`, `{` `}` | Nudge the cell by one step, or by ten |
| `s` | Let the cell solve itself, or release it. A curvature, a distance or a green index keeps the focal length fixed, and the last distance keeps the sensor at the focus |
| `g`, `t` | Try the next glass, or make this row the stop that beams are aimed at |
| `a`, `d` | Add or delete a row |
| `u`, `U` | Undo or redo |
| `n` | Load the next sample lens |
| `?`, `q` | Show the help, or quit |

**A first lesson.** Press `n` for a single element, then Down and `s` to let its back face solve itself. Press Up, and then `}` seven times. The lens bends forward, its focal length stays at 99.955 mm, and the blur falls. Keep going, and the blur rises again.

**The blur score** is the root mean square distance of the rays from the middle green ray of their beam, on the sensor. A lost ray counts as 10 mm, which is also the most that any ray counts. So cutting off a lens's worst rays can't make it look sharper.

## What's proved
- The rays that are counted as arriving and as lost add up to the 549 that were sent, and each is counted as what the tracer said it was.
- A ray arrives only if the tracer found a point for it on every surface, within that surface's width. Finding the point, bending the ray and noticing a reflection are only tested.
- If some rays are lost and the rest land where they did, the blur score doesn't fall. The verdict on an edit is never "better" if more rays are lost than before. Giving it the right two lenses to compare is only tested.
- Every pair of surfaces is compared, and both are flagged if they're found to cross. The geometry of that comparison is only tested.
- The stored results are always those of the current lens, and an edit that's refused changes neither.
- The focal length that you fixed changes only if you edit it, release the cell, load a sample, undo or redo. That the lens really has it, to a part in ten million, is checked on every edit, and the edit is refused otherwise. That the solver finds an answer is only tested.

## What's only tested
Ray paths are compared with a second tracer that works with angles, focal lengths with the lensmaker's equation and with published lenses, and crossings with a search over heights. The size of the blur score, the fringes, the pictures and the text on the screen are tested by examples and by random keys. Scripts in test/ type into the built program, up to a lens of 500 rows.
