// What a save writes, when it asks first, and what happens if it fails.
import ../file_io
import ../helpers { doublet, sharp_doublet }
import ./driver {
  blur_line, bottom_line, down, escape, right, save_as, start, start_with, text_in, up,
}

with Fs, Disk, FileInfo, FileControl = driver.folder_with_doublet()

test "w saves the exact numbers, and that file becomes the current one" {
  var program = start()
  _ = program.press("n{down}{right}{right}s97.5\r{up}{right.repeat(3)}1.53\r")
  expect bottom_line(program.press("w")) == "Save as: _"
  expect program.press("quad 2.lens\r").contains("Saved quad 2.lens.")
  expect text_in("quad 2.lens")
    == "beam 20\nfield 3\nstop 0.009744 25 4 1.5143 1.5168 1.53\n-0.009744 25 97.5 air\n"
  expect bottom_line(program.press("w")) == "Save as: quad 2.lens_"
  _ = program.press("{escape}q")
  expect program.session.has_quit()
}

// Without what's said about the last key.
fn lens_on(screen: Str) -> List<Text> {
  screen.lines()[..22].map(line => Text(line.cut_text("  ▲").0.cut_text("  ▼").0.trim_end()))
}

test "a saved lens opens as it was, and is saved again as the same bytes" {
  var program = start()
  expect blur_line(program.press("{down}s{up}}")).starts_with("score 29.7 µm")
  saved = program.press(save_as("a.lens"))

  var later = start_with("a.lens")
  opened = later.press("")
  expect lens_on(opened) == lens_on(saved) and opened.contains("50.019 mm fixed")
  _ = later.press(save_as("b.lens"))
  expect text_in("b.lens") == text_in("a.lens")
  expect blur_line(later.press("\{")).starts_with("score 21.4 µm")
}

test "a file's * follows the sharpest plane, and is saved" {
  Fs.write_file("sharp.lens", sharp_doublet)
  var program = start_with("sharp.lens")
  screen = program.press("")
  expect screen.contains("25.00 *  76.481") and blur_line(screen) == "score 48.4 µm"

  saved = program.press("}w\r")
  expect saved.contains("25.00 *  76.437") and blur_line(saved).starts_with("score 42.2 µm")
  var later = start_with("sharp.lens")
  expect lens_on(later.press("")) == lens_on(saved) and saved.contains("3 =-0.010873")
}

test "saving leaves the verdict, undo and redo as they were" {
  var program = start()
  verdict = blur_line(program.press("}}u"))
  expect blur_line(program.press(save_as("a.lens"))) == verdict
  expect program.press("U").contains("0.047426") and program.press("uu").contains("0.045426")
  screen = program.press("u")
  expect screen.contains("nothing to undo") and screen.contains("Side view of a.lens")
}

test "another file is replaced only after y, and any other key does nothing but cancel" {
  var program = start()
  edited = program.press("]")
  expect bottom_line(program.press(save_as("doublet.lens")))
    == "doublet.lens exists. Press y to replace it."
  screen = program.press(each("n", "Y", "q", "\r", escape, down, "\x01", "\x1b[200~y\x1b[201~"))
  expect screen.contains("Canceled.") and lens_on(screen) == lens_on(edited)
  _ = program.press("y")
  expect text_in("doublet.lens") == doublet and not program.session.has_quit()

  _ = program.press(save_as("doublet.lens") + "y")
  expect text_in("doublet.lens").starts_with("beam 10\nfield 20\n0.045526 19 3.259 SK16\n")
}

test "the current file is replaced without asking, until something else changes it" {
  var program = start_with("doublet.lens")
  for _ in 0..2 { expect program.press("}w\r").contains("Saved doublet.lens.") }
  expect text_in("doublet.lens").starts_with("# Cemented doublet\n")

  saved = text_in("doublet.lens")
  changed = each("{saved}# More\n", saved.replace("field 3", "field 4"))
  Fs.write_file("doublet.lens", changed)
  for answer in ["n", "y"] {
    expect bottom_line(program.press("}w\r"))
      == "doublet.lens has changed on disk. Press y to replace it."
    expect text_in("doublet.lens") == changed
    _ = program.press(answer)
  }

  expect file_io.open("doublet.lens").design == program.app.now.design
}

test "of two programs that have one file open, the second to save is asked" {
  var first = start_with("doublet.lens"), second = start_with("doublet.lens")
  expect first.press("}w\r").contains("Saved") and second.press("]w\r").contains("has changed")
}

test "the current file is known by any spelling, and a copy of it isn't taken for it" {
  Fs.write_file("copy.lens", doublet)
  var program = start_with("doublet.lens")
  expect program.press("}" + save_as("copy.lens")).contains("copy.lens exists.")
  expect program.press(escape + save_as("./doublet.lens")).contains("Saved ./doublet.lens.")
}

test "a current file that has been deleted is made again, and no other is taken for it" {
  Fs.write_file("copy.lens", doublet)
  var program = start_with("doublet.lens")
  _ = Fs.files.swap_remove("doublet.lens")
  expect program.press(save_as("copy.lens")).contains("copy.lens exists.")
  expect program.press("{escape}w\r").contains("Saved doublet.lens.")
  expect text_in("doublet.lens").starts_with("# Cemented doublet\n")
}

test "a save that fails says why, and leaves the files and the current name as they were" {
  Fs.write_file("lenses/other.lens", doublet)
  var program = start_with("doublet.lens")
  (name, answer, reason) = each(
    ("nowhere/a.lens", "", "no such file or folder"),
    ("lenses", "", "it's a folder"),
    ("/dev/null", "", "it isn't a plain file"),
    ("new.lens", "", "the disk is full"),
    ("doublet.lens", "", "the disk is full"),
    ("lenses/other.lens", "y", "the disk is full"),
  )
  before = copy Fs.files
  if reason == "the disk is full" { Fs.free_bytes = 10 }
  screen = program.press("}" + save_as(name) + answer)
  expect screen.contains("Can't save {name}: {reason}.") and Fs.files == before
  expect screen.contains("Side view of doublet.lens (unsaved)")
}

test "wherever the disk fails, the files are as they were unless it says that it wrote one" {
  Fs.write_file("other.lens", doublet)
  var program = start_with("doublet.lens")
  (name, answer) = each(("new.lens", ""), ("doublet.lens", ""), ("other.lens", "y"))
  before = copy Fs.files
  Fs.failing_changes = [each(0..10)]
  screen = program.press("}" + save_as(name) + answer)
  if screen.contains("Can't save") {
    expect Fs.files == before
  } else {
    expect screen.contains("Saved") or screen.contains("but the disk may not keep it")
    expect file_io.open(name).design == program.app.now.design
  }
}

test "a lens that wouldn't open again isn't saved" {
  full = doublet + "#".repeat(1_000_000 - doublet.size)
  Fs.write_file("full.lens", full)
  var program = start_with("full.lens")
  expect program.press("w\r").contains("Can't save full.lens: a lens's file can have at most 1 MB.")
  expect text_in("full.lens") == full
}
