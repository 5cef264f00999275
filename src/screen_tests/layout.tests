// What's shown where, and what makes way on a small screen.
import extra/term_ui as ui
import extra/tui { Style }
import ../helpers { dots_in }
import ./driver { down, frame_after, left, right, screen_after, up }

with Fs, Disk, FileInfo, FileControl = driver.folder_with_doublet()

test "the table has a row for each surface" {
  screen = screen_after("")
  expect screen.contains("   Row  Curvature  Width  Distance     Red   Green    Blue  Glass")
  expect screen.contains("     3  -0.045018  10.00     1.000  1.6150  1.6200  1.6321  F2")
  expect screen.contains("stop 4   0.049281  10.00     4.750  1.0000  1.0000  1.0000  air")
}

test "a short screen scrolls the table to the cursor" {
  screen = screen_after(down.repeat(5), (80, 15))
  expect screen.contains("rows 4-6 of 6") and screen.contains("-0.054362")
}

test "a table that's scrolled keeps the cursor, the marks and the faults on their own rows" {
  frame = frame_after("{down.repeat(5)}{right}1\r", (80, 15))
  expect frame.text().contains("rows 4-6 of 6") and ui.highlighted_text(frame).trim() == "1.00"
  expect frame.text()
    .contains("6  -0.054362   1.00 =  42.432  1.0000  1.0000  1.0000  air   540 miss")
}

test "the side view highlights the cursor's surface" {
  highlight = Style { color: :magenta, bold: true }
  places = [0, 2, 5].map(row => {
    dots = dots_in(frame_after(down.repeat(row), (120, 45)), highlight)
    dots.map(dot => dot.0).min() else panic("no surface is highlighted")
  })

  expect places[0] < places[1] < places[2] and dots_in(frame_after(up), highlight).is_empty()
}

test "the spots' title gives their scale" {
  expect screen_after("").contains("Spots, 100.0 µm across")
}

test "the hint gives a curvature's radius" {
  expect screen_after("-1/40\r").contains("this is a radius of -40.00 mm")
  expect screen_after("0\r").contains("this is flat")
}

test "the last distance's hint says on one line what f and s would do" {
  (keys, hint) = each(
    ("", "The sensor follows the focus. Press f for the sharpest plane, s to release it."),
    ("f", "The sensor follows the sharpest plane. Press f for the focus, s to release it."),
    ("fs", "The distance to the sensor, in mm. s follows the focus, f the sharpest plane."),
  )
  expect screen_after("{down.repeat(5)}{right}{right}{keys}").contains(hint)
}

test "the help fits a small terminal, and the key that closes it does nothing else" {
  expect screen_after("?").contains("so any tint is a color fringe.")
  expect screen_after("?", (80, each(24, 27, 28, 29))).contains("q has to be pressed twice.")
  expect screen_after("?").contains("f        have the sensor follow the sharpest plane (*)")
  expect screen_after("?d") == screen_after("")
}

test "a screen of any size can be drawn" {
  size = (each(0, 1, 20, 70, 300), each(0, 1, 9, 14, 100))
  expect frame_after(each("", "nnn{down}1\r", "?"), size).rows == size.1
}

test "a row's count of lost rays is shown whole or not at all" {
  keys = "n{down}-1/13\r"
  expect screen_after(keys, (100, 24)).contains("crosses 1, 216 miss")
  expect screen_after(keys).contains("crosses 1 …") and screen_after(keys).contains("+ 216 lost")
}

// Lenses whose figures leave little room at 80 columns.
fn far_sensor() -> Text { "n{down}{right}{right}s10000\r{left}{left}-1/40\r" }

pub fn wide_cells() -> Text { "nnn{down.repeat(9)}t{right}10000\r{right}1\r" }

pub fn long_settings() -> Text {
  "nnns{up}-1000\r{right}100\r{down.repeat(6)}aaaa{down.repeat(9)}"
}

test "a spot's size keeps its unit" {
  expect screen_after(far_sensor(), (120, 24)).contains("1470.182 mm")
  expect screen_after(far_sensor()).contains("1470 mm")
}

test "a row that crosses row 10 isn't said to cross row 1" {
  expect screen_after(wide_cells(), (100, 24)).contains("air   crosses 10, ")
  expect not screen_after(wide_cells()).contains("crosses 1…")
}

test "the number of rows isn't cut off" {
  expect screen_after(long_settings(), (100, 24)).contains("rows 10-15 of 15")
  expect screen_after(long_settings()).contains("15 rows")
}
