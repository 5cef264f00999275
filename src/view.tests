// A Session runs the view with no terminal.
import ./catalog

// Returns the text on the screen after these keys are typed.
fn screen_after(keys: Str, size: (Int, Int) = (80, 24)) -> Text {
  var app = App.new(), session = ui.Session.new(size)
  session.send_keys(keys, uses_alt: false)
  frame = session.render((edit provider) => with ui.View = edit provider { show(edit app) })
  frame.text()
}

test "the table has a row for each surface" {
  screen = screen_after("")
  expect screen.contains("   Row  Curvature  Width  Distance     Red   Green    Blue  Glass")
  expect screen.contains("     3  -0.045018  10.00     1.000  1.6150  1.6200  1.6321  F2")
  expect screen.contains("stop 4   0.049281  10.00     4.750  1.0000  1.0000  1.0000  air")
}

test "the focal length is reported" {
  expect screen_after("").contains("focal length 50.019 mm, f/5.0, focus 0.224 mm behind")
}

test "the rays are counted" {
  expect screen_after("").contains("549 sent = 549 arrived + 0 lost")
}

test "color fringing is reported" {
  expect screen_after("").contains("blue focuses 80.5 µm before red; at the edge, blue is")
}

test "crossed surfaces are flagged in their rows and in the report" {
  var lens = catalog.triplet()
  lens.surfaces[0].distance = 1.0
  var app = App.new(lens), session = ui.Session.new((80, 24))
  screen = session.render((edit provider) => with ui.View = edit provider { show(edit app) }).text()
  expect screen.contains("SK16  crosses 2") and screen.contains("air   crosses 1")
  expect screen.contains("Fault  row 1 crosses row 2")
}
