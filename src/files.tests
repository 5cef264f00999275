// Opening and saving, as the user sees them at 80 by 24.
import system { FakeDisk }
import extra/term_ui as ui
import ./app { App }
import ./disk
import ./helpers { doublet }
import ./view

fn folder_with_doublet() -> FakeDisk {
  var folder = FakeDisk.new()
  folder.write_file("doublet.lens", doublet)
  folder
}

with Fs, Disk, FileInfo, FileControl = folder_with_doublet()

type Program { app: App, session: ui.Session = ui.Session.new((80, 24)) }

fn start_with(name: Str) -> Program { Program { app: App.of_file(disk.open(name)) } }

// Returns the screen.
fn Program.press(edit self, keys: Str) -> Text {
  @session.send_keys(keys, uses_alt: false)
  @session.render((edit provider) => with ui.View = edit provider { view.show(edit @app) }).text()
}

fn screen_of(text: Str) -> Text {
  Fs.write_file("variant.lens", text)
  var program = start_with("variant.lens")
  program.press("")
}

fn blur_line(screen: Str) -> Text {
  line = screen.lines().first_where(line => line.starts_with("Blur")) else panic("it's not shown")
  line.trim_prefix("Blur").trim()
}

test "a file's lens is shown solved, with its name, and goes on solving" {
  var program = start_with("doublet.lens")
  screen = program.press("")
  expect screen.contains("Focal length 80.000 mm fixed") and screen.contains("doublet.lens")
  expect screen.contains("1.6875  SF5") and screen.contains("3 =-0.011648  25.00 =  77.679")
  expect blur_line(screen) == "score 128.8 µm"

  bent = program.press("}")
  expect bent.contains("3 =-0.010873") and blur_line(bent).starts_with("score 114.7 µm")
  expect program.press("uu").contains("nothing to undo")
}

test "a file needs no focal and no solving cell, and its surfaces may cross" {
  unfixed = doublet.replace("focal 80\n", "")
  own_length = screen_of(unfixed)
  expect own_length.contains("100.130 mm fixed") and own_length.contains("=  97.225")
  expect blur_line(own_length) == "score 25.3 µm"

  plain = screen_of(unfixed.replace("=", ""))
  expect not plain.contains("fixed") and plain.contains("3  -0.007800  25.00    97.000")
  expect plain.contains("0.225 mm behind the sensor") and blur_line(plain) == "score 14.2 µm"

  thin = screen_of(unfixed.replace("=", "").replace("25 4", "25 1"))
  expect thin.contains("row 1 crosses row 2")
  expect blur_line(thin) == "score 8.298 mm with 378 lost, rest 58.6 µm"
}

test "a long name keeps its end" {
  name = "{each("x", "鏡").repeat(60)}/doublet.lens"
  Fs.write_file(name, doublet)
  var program = start_with(name)
  screen = program.press("")
  expect screen.contains("Side view of …") and screen.contains("/doublet.lens ─")
}

test "a sample has no file" {
  var program = start_with("doublet.lens")
  expect not program.press("n").contains("doublet.lens")
}
