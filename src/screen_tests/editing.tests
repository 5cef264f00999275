// What the keys do: moving, typing, nudging, undoing, solving, and changing rows and lenses.
import extra/term_ui as ui
import ../app { App }
import ../design { Cell, Edit }
import ../surface { Column }
import ./driver { Program, blur_line, cell_after, down, escape, left, right, screen_after, up }

with Fs, Disk, FileInfo, FileControl = driver.folder_with_doublet()

test "the arrows reach every cell, and stop at the edges" {
  expect cell_after(left) == "0.045426"
  expect cell_after(down.repeat(9) + right) == "15.00"
  expect cell_after(right.repeat(9)) == "1.6276"
  expect cell_after(up + up + left) == "50.019 mm"
  expect cell_after(up + right.repeat(5)) == "20.0°"
  expect cell_after(up + right + down) == "19.00"
}

test "a typed number is entered by Enter or by moving away, and the rays are traced again" {
  expect cell_after("1/255\x7f\r") == "0.040000"
  screen = screen_after("{right}4{down}")
  expect screen.contains("0.045426   4.00") and not screen.contains("549 arrived")
}

test "Tab enters a number and moves right, as far as the last column" {
  keys = "{"\t".repeat(5)}+1.6\t"
  screen = screen_after(keys)
  expect cell_after(keys) == "1.6000" and screen.contains("1.6173  1.6204  1.6000  own")
  expect screen.contains("score 192.0 µm") and screen.contains("blue focuses 3.290 mm behind red")
}

test "a pasted number is entered like a typed one" {
  expect cell_after("\x1b[200~ 1/25\n\x1b[201~\r") == "0.040000"
}

test "Backspace works on a terminal that sends it as Ctrl-H" {
  expect cell_after("1/255\x08\r") == "0.040000"
}

test "what's refused stays to be corrected, and Esc drops it" {
  expect screen_after("1,5{down}").contains("New value: 1,5_  That isn't a number.")
  expect screen_after("50\r").contains("For a radius of 50 mm, type 1/50")
  expect screen_after("50\r{escape}") == screen_after("")
}

test "a refusal says why" {
  (keys, reason) = each(
    ("s{up}1e300\r", "That has to be a length other than 0, of at most 10 km."),
    ("s{up}0.01\r", "Refused: the solving cell in row 1 couldn't keep 0.010 mm."),
    ("nd0\rs", "This lens has no focal length to fix."),
    ("nd0\r{up}]", "First press s on a curvature"),
  )
  expect screen_after(keys, (100, 24)).contains(reason)
}

test "the brackets nudge a cell, and come back to the same number" {
  expect cell_after("]") == "0.045526" and cell_after("\{") == "0.044426"
  expect screen_after(right.repeat(4) + "]").contains("1.6214  1.6276  own")
  expect screen_after(right.repeat(4) + "]]]\{[[[}").contains("1.6204  1.6276  SK16")
}

test "the brackets nudge a fixed focal length and a width by steps of their own" {
  longer = "s{up}]"
  shorter = "{longer}\{"
  for (keys, length, curvature, score) in [
    (longer, "50.519", "0.044999", "19.2"),
    (shorter, "45.519", "0.049689", "55.0"),
  ] {
    screen = screen_after(keys)
    expect screen.contains("Focal length {length} mm") and screen.contains("1 = {curvature}")
    expect screen.contains("score {score} µm")
  }

  wider = "{shorter}{down}{right}]"
  expect cell_after(wider) == "19.10" and blur_line(screen_after(wider)).ends_with("unchanged")
}

test "edits can be undone and redone, and a new edit ends the redos" {
  expect cell_after("]]]uu") == "0.045526" and cell_after("]]]uuU") == "0.045626"
  expect screen_after("]u[U").contains("nothing to redo")
  expect screen_after("50\r{escape}u").contains("nothing to undo")
}

test "s fixes the focal length, and marks the cell that keeps it" {
  screen = screen_after("s{down}}}")
  expect screen.contains("Focal length 50.019 mm fixed") and screen.contains("1 = 0.047")
  expect screen.contains("focal length 50.019 mm, f/5.0")
  expect screen_after("s{up}60\r").contains("focal length 60.000 mm, f/6.0")
  expect screen_after("s]").contains("Refused: that cell solves itself")
}

test "s on the focal length says how to fix it, or how to release it" {
  expect screen_after("{up}s")
    .contains("To fix this, press s on a curvature, a distance or a green index.")
  expect screen_after("{up}s") == screen_after(up)
  screen = screen_after("{down}s{up}{up}s")
  expect screen.contains("This is fixed. To release it, press s on the cell marked = in row 2.")
  expect screen.contains("50.019 mm fixed") and screen.contains("2 =-0.002295")
}

test "a glass that's solved back to what it was has its name again" {
  keys = "{right.repeat(4)}s{down}{left.repeat(4)}]["
  expect screen_after(keys).contains("1.6173 =1.6204  1.6276  SK16")
}

test "a face that's solved back to flat is called flat" {
  expect screen_after("nnn{down.repeat(3)}s{up}}\{{down}s").contains("this is flat")
}

// Without the verdict on the last edit, or the "unsaved" that a solved cell's rounding can bring.
fn lens_on_screen(app: App) -> List<Text> {
  var program = Program { app, session: ui.Session.new((100, 45)) }
  unmarked = program.frame().text().replace(" (unsaved) ", " {"─".repeat(10)}")
  unmarked.lines().filter(line => not line.starts_with("Blur")).map(line => Text(line))
}

test "a nudge that's made up for and taken back leaves the screen as it was" {
  var app = App.new()
  for _ in 0..each(0..4) { app.next_sample() }
  app.clear_notice()
  rows = app.now.design.lens.surfaces.size
  solving_row = each(0..rows)
  for _ in 0..solving_row { app.move(:down) }
  before = lens_on_screen(app)

  solving: Cell = :surface(solving_row, each(Column.curvature, :green))
  nudged: Cell = :surface((solving_row + 1) % rows, :curvature)
  steps = each(-10, 1)
  changes: [Edit; 4] = [
    :toggle_solve(solving),
    :nudge(nudged, steps),
    :nudge(nudged, -steps),
    :toggle_solve(solving),
  ]
  for change in changes {
    if not app.apply(change) { return }
  }

  expect lens_on_screen(app) == before
}

test "rows are added and deleted at the cursor, down to the last one" {
  expect cell_after("a1/40\r") == "0.025000" and screen_after("a").contains("of 7")
  expect cell_after("{down.repeat(5)}d") == "0.012550"
  expect cell_after("{down.repeat(5)}au") == "-0.054362"
  expect screen_after("dddddd").contains("at least one row")
  expect screen_after("{up}d").contains("Move down to a row first")
}

test "g changes the glass, and t moves the stop" {
  expect screen_after("g").contains("1.5987  1.6034  1.6146  F5")
  expect screen_after("t").contains("stop 1") and not screen_after("t").contains("stop 4")
}

test "g comes round to the first glass again while the element's back face solves itself" {
  lesson = "n{down}s{up}"
  expect screen_after(lesson + "g".repeat(6)).contains("1.8277  SF6")
  expect screen_after(lesson + "g".repeat(7)).contains("1.5224  BK7")
}

test "n goes through the sample lenses, and undo brings the user's own lens back" {
  expect screen_after("n").contains("A single element") and screen_after("nnn").contains("of 11")
  expect cell_after("nnnn") == "0.045426" and cell_after("]nu") == "0.045526"
}
