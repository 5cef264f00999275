// Opening a file, naming it on the screen, and refusing one.
import ../helpers { doublet, sharp_doublet }
import ./driver { blur_line, bottom_line, down, escape, joined, right, start, start_with }

with Fs, Disk, FileInfo, FileControl = driver.folder_with_doublet()

fn screen_of(text: Str) -> Text {
  Fs.write_file("variant.lens", text)
  var program = start_with("variant.lens")
  program.press("")
}

test "a file's lens is shown solved, with its name, and goes on solving" {
  var program = start_with("doublet.lens")
  screen = program.press("")
  expect screen.contains("Focal length 80.000 mm fixed") and screen.contains("doublet.lens")
  expect screen.contains("1.6875  SF5") and screen.contains("3 =-0.011648  25.00 =  77.679")
  expect blur_line(screen) == "score 128.8 µm"

  bent = program.press("}")
  expect bent.contains("3 =-0.010873") and blur_line(bent).starts_with("score 114.7 µm")
  expect bent.contains("doublet.lens (unsaved)") and not screen.contains("unsaved")
  expect not program.press("u").contains("unsaved")
  expect program.press("u").contains("nothing to undo")
}

test "a file needs no focal and no solving cell, and its surfaces may cross" {
  unfixed = doublet.replace("focal 80\n", "")
  own_length = screen_of(unfixed)
  expect own_length.contains("100.130 mm fixed") and own_length.contains("=  97.225")
  expect blur_line(own_length) == "score 25.3 µm"

  plain = screen_of(unfixed.replace("=", ""))
  expect not plain.contains("fixed") and plain.contains("3  -0.007800  25.00    97.000")
  expect plain.contains("0.225 mm behind the sensor") and blur_line(plain) == "score 14.2 µm"

  thin = screen_of(unfixed.replace("=", "").replace("25 4", "25 1"))
  expect thin.contains("row 1 crosses row 2")
  expect blur_line(thin) == "score 8.298 mm with 378 lost, rest 58.6 µm"
}

test "beams that can't be aimed, since the stop is at the focus, ignore the widths too" {
  Fs.write_file(
    "a.lens",
    """
      beam 4
      field 60
      0.03125 60 96 1.5 1.5 1.5
      stop 0 200 10 1.5 1.5 1.5
      """,
  )
  var program = start_with("a.lens")
  for (keys, width) in [(Text(""), "60.00"), ("{right}30\r", "30.00")] {
    screen = program.press(keys)
    expect joined(screen).contains("1 0.031250 {width}") and screen.contains("549 arrived")
    expect blur_line(screen).starts_with("score 1.535 mm")
  }
}

test "rays that arrive are left to measure, even if they're over 10 mm off at every distance" {
  screen = screen_of("beam 64\nfield 2\nstop 0 40 25 1 1.5 1\n-0.05 40 *{each(30, 5)} air\n")
  expect screen.contains("40.00 *  31.958")
  expect blur_line(screen) == "score 9.630 mm with 414 lost, rest 12.403 mm"
}

test "a long name keeps its end" {
  name = "{each("x", "鏡").repeat(60)}/doublet.lens"
  Fs.write_file(name, doublet)
  var program = start_with(name)
  screen = program.press("")
  expect screen.contains("╭ …") and screen.contains("/doublet.lens ─")
  expect program.press("]").contains("/doublet.lens (unsaved) ─")
}

test "a name is shortened only after the rest of the title has made way" {
  Fs.write_file("lenses/cemented doublet 2.lens", doublet)
  var program = start_with("lenses/cemented doublet 2.lens")
  expect program.press("]").contains("╭ lenses/cemented doublet 2.lens (unsaved) ─")
}

test "a sample has no file" {
  var program = start_with("doublet.lens")
  expect not program.press("n").contains("doublet.lens")
}

test "o asks for a name, in which letters are no commands, and Esc cancels" {
  var program = start()
  before = program.press("")
  expect bottom_line(program.press("o\r")) == "Open: _"
  expect bottom_line(program.press("quad 2?]é\x7f\x08\x1b[B\x1b[200~.lens\n\x1b[201~"))
    == "Open: quad 2?.lens_"
  expect bottom_line(program.press("x".repeat(100))) == "Open: …{"x".repeat(72)}_"
  expect program.press(escape) == before and not program.session.has_quit()
}

test "o is one step of undo, and no verdict compares across it" {
  var program = start()
  expect blur_line(program.press("odoublet.lens\r")) == "score 128.8 µm"
  expect program.press(down).contains("Side view of doublet.lens")
  for (keys, score) in [("u", "21.4"), ("U", "128.8"), ("n", "153.1"), ("u", "128.8")] {
    screen = program.press(keys)
    expect blur_line(screen) == "score {score} µm" and not screen.contains("doublet.lens")
    expect screen.contains("unsaved") == (score == "128.8")
  }
}

test "opening the lens that's already there is a step too" {
  var program = start_with("doublet.lens")
  screen = program.press("odoublet.lens\ru")
  expect not screen.contains("nothing to undo") and not screen.contains("doublet.lens")
}

test "the cursor stays in the table when a shorter lens is opened" {
  var program = start()
  _ = program.press(down.repeat(5) + "odoublet.lens\r")
  expect program.app.cursor == :surface(2, :curvature)
}

fn expect_refused(name: Str, reason: Str) {
  var program = start()
  expect joined(program.press("o{name}\r")).contains("Can't open {name}: {reason}")
  expect program.press("u").contains("nothing to undo") and program.app.now == start().app.now
  expect program.app.file is none
}

test "a file that breaks a rule is refused with its reason, and the lens stays" {
  (before, after, reason) = each(
    ("BK7", "BK9", "line 5: \"BK9\" isn't a glass. Give three indexes, or one of air, BK7,"),
    ("25 2.5", "0 2.5", "line 6: the width has to be from 0.01 to 10,000 mm."),
    ("1/-45.7", "=1/-45.7", "line 7: only one cell can be marked = to keep the focal length."),
    ("=1/-128.2 25", "1/-128.2 =25", "line 7: the width can't solve"),
    ("focal 80", "focal 0.01", "line 7: the curvature can't give a focal length of 0.01 mm."),
    ("stop ", "", "no row begins with stop."),
    ("=1/-128.2", "1/-128.2", "line 4: focal needs a cell that's marked = to keep it."),
    (
      "beam 20",
      "beam \x1b{"9".repeat(999)}",
      "line 2: \"\u{fffd}{"9".repeat(18)}…\" isn't a number.",
    ),
  )
  Fs.write_file("bad.lens", doublet.replace(before, after))
  expect_refused("bad.lens", reason)
}

test "a file with * out of place is refused with its line" {
  (before, after, reason) = each(
    ("2.5", "*2.5", "line 5: only the last distance can be marked *."),
    ("=1/-128.2", "*1/-128.2", "line 6: only the last distance can be marked *."),
    ("*97", "=*97", "line 6: \"=*97\" isn't a number."),
  )
  Fs.write_file("bad.lens", sharp_doublet.replace(before, after))
  expect_refused("bad.lens", reason)
}

test "anything but a plain file with a lens of at most 1 MB is refused with its reason" {
  Fs.write_file("lenses/empty.lens", "")
  Fs.write_file("large.lens", doublet + "\n".repeat(1_000_001 - doublet.size))
  Fs.denied = ["doublet.lens"]
  expect_refused("missing.lens", "no such file or folder.")
  expect_refused("lenses/empty.lens", "it has no rows.")
  expect_refused("lenses", "it's a folder.")
  expect_refused("/dev/null", "it isn't a plain file.")
  expect_refused("large.lens", "a lens's file can have at most 1 MB.")
  expect_refused("doublet.lens", "access is denied.")
}

test "a refused file leaves the current one current, and what can be redone" {
  var program = start_with("doublet.lens")
  expect program.press("}uomissing.lens\r").contains("Side view of doublet.lens")
  expect blur_line(program.press("U")).starts_with("score 114.7 µm")
}
