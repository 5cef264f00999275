fn drawn(from: (F64, F64), to: (F64, F64)) -> Text {
  var dots = Dots.new(2, 1), frame = Frame.new((2, 1))
  dots.line(Point { x: from.0, y: from.1 }, Point { x: to.0, y: to.1 }, 1)
  dots.paint(edit frame, _ => Style {})
  frame.text().trim()
}

test "lines go in any direction" {
  expect drawn((0.0, 0.0), (3.0, 3.0)) == "⠑⢄" and drawn((3.0, 0.0), (0.0, 3.0)) == "⡠⠊"
  expect drawn((0.0, 3.0), (0.0, 0.0)) == "⡇" and drawn((0.0, 0.0), (0.0, 0.0)) == "⠁"
}

test "a line is cut at the picture's edges" {
  expect drawn((-1e12, 0.0), (1e12, 0.0)) == "⠉⠉"
  expect drawn((F64.nan(), 0.0), (9.0, F64.infinity())) == ""
}
