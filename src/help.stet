// The screen that ? shows.
import extra/term_ui as ui

const page = """
  arrows   move. Above the table are the focal length, beam and field
  0-9 . -  type a number, or a fraction such as 1/50, and then Enter
  [ ]      nudge the cell down or up. \{ and } take ten steps
  s        let the cell solve itself (=), or release it
  g        try the next glass          t    make this row the stop
  a d      add or delete a row         u U  undo or redo
  n        load the next sample lens   q    quit, and print the table

  Light comes from the left. Each row is a surface, and the glass behind it.
  Three beams are aimed at the stop, each with 61 rays in each of 3 colors.

  A curvature, a distance or a green index that solves itself keeps the
  focal length fixed. The last distance keeps the sensor at the focus.

  The blur score is how far rays land from the middle ray of their beam, as
  a root mean square. A lost ray counts as 10 mm, the most that any can.
  While rays are lost, "rest" is the blur of those that the spots show.

  In the side view, green rays go to the center of the picture and yellow
  ones to its edge. A ray is lost at an x, and red surfaces cross.
  In the spots, colors mix as light does, so any tint is a color fringe.
  """

pub fn show() {
  ui.panel("Help: any key goes back", height: :fill, padding: (1, 0), () => ui.text(page))
}
