// The screen that ? shows.
import extra/term_ui as ui

const page = """
  arrows   move. Above the table are the focal length, beam and field
  0-9 . -  type a number, or a fraction such as 1/50, and then Enter
  [ ]      nudge the cell down or up. \{ and } take ten steps
  s        let the cell solve itself (=), or release it. A curvature, distance
           or green index keeps the focal length; the last distance, the focus
  f        have the sensor follow the sharpest plane (*), or the focus again
  g        try the next glass          t    make this row the stop
  a d      add or delete a row         u U  undo or redo
  n        load the next sample lens   q    quit, and print the table
  o        open a file, as lens FILE does. Type its name, then Enter or Esc
  w        save. To replace another file, or one that has changed, press y

  Light comes from the left. Each row is a surface, and the glass behind it.
  Three beams are aimed at the stop, each with 61 rays in each of 3 colors.

  The blur score is how far rays land from the middle ray of their beam, as
  a root mean square. A lost ray counts as 10 mm, the most that any can.
  While rays are lost, "rest" is the blur of those that the spots show.

  In the side view, green rays go to the center of the picture and yellow
  ones to its edge. A ray is lost at an x, and red surfaces cross.
  In the spots, colors mix as light does, so any tint is a color fringe.

  A file has lines like "beam 20", "field 3", "focal 80" and "# comment", and
  rows like "stop 1/62.8 25 4 BK7" or "=-0.01 25 =97 1 1 1". The side view's
  title has the file's name. While it says unsaved, q has to be pressed twice.
  """

const border_rows = 2

pub fn show() {
  ui.with_size((_, rows) => {
    // On a short screen, only the blank lines are left out.
    has_room = page.lines().size + border_rows <= rows
    text = if has_room { Text(page) } else { page.replace("\n\n", "\n") }
    ui.panel("Help: any key goes back", height: :fill, padding: (1, 0), () => ui.text(text))
  })
}
