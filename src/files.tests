// Opening and saving, as the user sees them at 80 by 24.
import ./app { App }
import ./catalog
import ./design { Design }
import ./disk
import ./helpers { doublet, sharp_doublet, singlet }
import ./screen_tests/driver {
  Program, blur_line, bottom_line, down, escape, joined, right, save_as, start, start_with, text_in,
  up,
}

with Fs, Disk, FileInfo, FileControl = driver.folder_with_doublet()

fn screen_of(text: Str) -> Text {
  Fs.write_file("variant.lens", text)
  var program = start_with("variant.lens")
  program.press("")
}

test "a file's lens is shown solved, with its name, and goes on solving" {
  var program = start_with("doublet.lens")
  screen = program.press("")
  expect screen.contains("Focal length 80.000 mm fixed") and screen.contains("doublet.lens")
  expect screen.contains("1.6875  SF5") and screen.contains("3 =-0.011648  25.00 =  77.679")
  expect blur_line(screen) == "score 128.8 µm"

  bent = program.press("}")
  expect bent.contains("3 =-0.010873") and blur_line(bent).starts_with("score 114.7 µm")
  expect bent.contains("doublet.lens (unsaved)") and not screen.contains("unsaved")
  expect not program.press("u").contains("unsaved")
  expect program.press("u").contains("nothing to undo")
}

test "a file needs no focal and no solving cell, and its surfaces may cross" {
  unfixed = doublet.replace("focal 80\n", "")
  own_length = screen_of(unfixed)
  expect own_length.contains("100.130 mm fixed") and own_length.contains("=  97.225")
  expect blur_line(own_length) == "score 25.3 µm"

  plain = screen_of(unfixed.replace("=", ""))
  expect not plain.contains("fixed") and plain.contains("3  -0.007800  25.00    97.000")
  expect plain.contains("0.225 mm behind the sensor") and blur_line(plain) == "score 14.2 µm"

  thin = screen_of(unfixed.replace("=", "").replace("25 4", "25 1"))
  expect thin.contains("row 1 crosses row 2")
  expect blur_line(thin) == "score 8.298 mm with 378 lost, rest 58.6 µm"
}

test "a long name keeps its end" {
  name = "{each("x", "鏡").repeat(60)}/doublet.lens"
  Fs.write_file(name, doublet)
  var program = start_with(name)
  screen = program.press("")
  expect screen.contains("╭ …") and screen.contains("/doublet.lens ─")
  expect program.press("]").contains("/doublet.lens (unsaved) ─")
}

test "a name is shortened only after the rest of the title has made way" {
  Fs.write_file("lenses/cemented doublet 2.lens", doublet)
  var program = start_with("lenses/cemented doublet 2.lens")
  expect program.press("]").contains("╭ lenses/cemented doublet 2.lens (unsaved) ─")
}

test "a sample has no file" {
  var program = start_with("doublet.lens")
  expect not program.press("n").contains("doublet.lens")
}

test "o asks for a name, in which letters are no commands, and Esc cancels" {
  var program = start()
  before = program.press("")
  expect bottom_line(program.press("o\r")) == "Open: _"
  expect bottom_line(program.press("quad 2?]é\x7f\x08\x1b[B\x1b[200~.lens\n\x1b[201~"))
    == "Open: quad 2?.lens_"
  expect bottom_line(program.press("x".repeat(100))) == "Open: …{"x".repeat(72)}_"
  expect program.press(escape) == before and not program.session.has_quit()
}

test "o is one step of undo, and no verdict compares across it" {
  var program = start()
  expect blur_line(program.press("odoublet.lens\r")) == "score 128.8 µm"
  expect program.press(down).contains("Side view of doublet.lens")
  for (keys, score) in [("u", "21.4"), ("U", "128.8"), ("n", "153.1"), ("u", "128.8")] {
    screen = program.press(keys)
    expect blur_line(screen) == "score {score} µm" and not screen.contains("doublet.lens")
    expect screen.contains("unsaved") == (score == "128.8")
  }
}

test "opening the lens that's already there is a step too" {
  var program = start_with("doublet.lens")
  screen = program.press("odoublet.lens\ru")
  expect not screen.contains("nothing to undo") and not screen.contains("doublet.lens")
}

test "the cursor stays in the table when a shorter lens is opened" {
  var program = start()
  _ = program.press(down.repeat(5) + "odoublet.lens\r")
  expect program.app.cursor == :surface(2, :curvature)
}

fn expect_refused(name: Str, reason: Str) {
  var program = start()
  expect joined(program.press("o{name}\r")).contains("Can't open {name}: {reason}")
  expect program.press("u").contains("nothing to undo") and program.app.now == start().app.now
  expect program.app.file is none
}

test "a file that breaks a rule is refused with its reason, and the lens stays" {
  (before, after, reason) = each(
    ("BK7", "BK9", "line 5: \"BK9\" isn't a glass. Give three indexes, or one of air, BK7,"),
    ("25 2.5", "0 2.5", "line 6: the width has to be from 0.01 to 10,000 mm."),
    ("1/-45.7", "=1/-45.7", "line 7: only one cell can be marked = to keep the focal length."),
    ("=1/-128.2 25", "1/-128.2 =25", "line 7: the width can't solve"),
    ("focal 80", "focal 0.01", "line 7: the curvature can't give a focal length of 0.01 mm."),
    ("stop ", "", "no row begins with stop."),
    ("=1/-128.2", "1/-128.2", "line 4: focal needs a cell that's marked = to keep it."),
    (
      "beam 20",
      "beam \x1b{"9".repeat(999)}",
      "line 2: \"\u{fffd}{"9".repeat(18)}…\" isn't a number.",
    ),
  )
  Fs.write_file("bad.lens", doublet.replace(before, after))
  expect_refused("bad.lens", reason)
}

test "anything but a plain file with a lens of at most 1 MB is refused with its reason" {
  Fs.write_file("lenses/empty.lens", "")
  Fs.write_file("large.lens", doublet + "\n".repeat(1_000_001 - doublet.size))
  Fs.denied = ["doublet.lens"]
  expect_refused("missing.lens", "no such file or folder.")
  expect_refused("lenses/empty.lens", "it has no rows.")
  expect_refused("lenses", "it's a folder.")
  expect_refused("/dev/null", "it isn't a plain file.")
  expect_refused("large.lens", "a lens's file can have at most 1 MB.")
  expect_refused("doublet.lens", "access is denied.")
}

test "a refused file leaves the current one current, and what can be redone" {
  var program = start_with("doublet.lens")
  expect program.press("}uomissing.lens\r").contains("Side view of doublet.lens")
  expect blur_line(program.press("U")).starts_with("score 114.7 µm")
}

test "w saves the exact numbers, and that file becomes the current one" {
  var program = start()
  _ = program.press("n{down}{right}{right}s97.5\r{up}{right.repeat(3)}1.53\r")
  expect bottom_line(program.press("w")) == "Save as: _"
  expect program.press("quad 2.lens\r").contains("Saved quad 2.lens.")
  expect text_in("quad 2.lens")
    == "beam 20\nfield 3\nstop 0.009744 25 4 1.5143 1.5168 1.53\n-0.009744 25 97.5 air\n"
  expect bottom_line(program.press("w")) == "Save as: quad 2.lens_"
  _ = program.press("{escape}q")
  expect program.session.has_quit()
}

// Without what's said about the last key.
fn lens_on(screen: Str) -> List<Text> {
  screen.lines()[..22].map(line => Text(line.cut_text("  ▲").0.cut_text("  ▼").0.trim_end()))
}

test "a saved lens opens as it was, and is saved again as the same bytes" {
  var program = start()
  expect blur_line(program.press("{down}s{up}}")).starts_with("score 29.7 µm")
  saved = program.press(save_as("a.lens"))

  var later = start_with("a.lens")
  opened = later.press("")
  expect lens_on(opened) == lens_on(saved) and opened.contains("50.019 mm fixed")
  _ = later.press(save_as("b.lens"))
  expect text_in("b.lens") == text_in("a.lens")
  expect blur_line(later.press("\{")).starts_with("score 21.4 µm")
}

test "a file's * follows the sharpest plane, and is saved" {
  Fs.write_file("sharp.lens", sharp_doublet)
  var program = start_with("sharp.lens")
  screen = program.press("")
  expect screen.contains("25.00 *  76.481") and blur_line(screen) == "score 48.4 µm"

  saved = program.press("}w\r")
  expect saved.contains("25.00 *  76.437") and blur_line(saved).starts_with("score 42.2 µm")
  var later = start_with("sharp.lens")
  expect lens_on(later.press("")) == lens_on(saved) and saved.contains("3 =-0.010873")
}

test "beams that can't be aimed, since the stop is at the focus, ignore the widths too" {
  Fs.write_file(
    "a.lens",
    """
      beam 4
      field 60
      0.03125 60 96 1.5 1.5 1.5
      stop 0 200 10 1.5 1.5 1.5
      """,
  )
  var program = start_with("a.lens")
  for (keys, width) in [(Text(""), "60.00"), ("{right}30\r", "30.00")] {
    screen = program.press(keys)
    expect joined(screen).contains("1 0.031250 {width}") and screen.contains("549 arrived")
    expect blur_line(screen).starts_with("score 1.535 mm")
  }
}

test "rays that arrive are left to measure, even if they're over 10 mm off at every distance" {
  screen = screen_of("beam 64\nfield 2\nstop 0 40 25 1 1.5 1\n-0.05 40 *{each(30, 5)} air\n")
  expect screen.contains("40.00 *  31.958")
  expect blur_line(screen) == "score 9.630 mm with 414 lost, rest 12.403 mm"
}

test "a file with * out of place is refused with its line" {
  (before, after, reason) = each(
    ("2.5", "*2.5", "line 5: only the last distance can be marked *."),
    ("=1/-128.2", "*1/-128.2", "line 6: only the last distance can be marked *."),
    ("*97", "=*97", "line 6: \"=*97\" isn't a number."),
  )
  Fs.write_file("bad.lens", sharp_doublet.replace(before, after))
  expect_refused("bad.lens", reason)
}

test "saving leaves the verdict, undo and redo as they were" {
  var program = start()
  verdict = blur_line(program.press("}}u"))
  expect blur_line(program.press(save_as("a.lens"))) == verdict
  expect program.press("U").contains("0.047426") and program.press("uu").contains("0.045426")
  screen = program.press("u")
  expect screen.contains("nothing to undo") and screen.contains("Side view of a.lens")
}

test "a lens's comments go along to a new name" {
  var program = start_with("doublet.lens")
  _ = program.press(save_as("copy.lens"))
  expect text_in("copy.lens").starts_with("# Cemented doublet\nbeam 20\n")
  expect text_in("doublet.lens") == doublet
}

test "undo and redo bring a lens back with its comments, and a sample has none" {
  var program = start_with("doublet.lens")
  _ = program.press("w\r")
  saved = text_in("doublet.lens")
  expect bottom_line(program.press("nuw")) == "Save as: _"
  expect program.press("doublet.lens\r").contains("doublet.lens exists.")
  expect program.press("y").contains("Saved") and text_in("doublet.lens") == saved
  _ = program.press("U" + save_as("sample.lens"))
  expect not text_in("sample.lens").contains("#")
}

const labeled = """
  # Doublet
  beam 20
  # f/5
  field 3
  # crown
  stop 1/62.8 25 4 BK7
  # flint

  # cemented
  1/-45.7 25 2.5 SF5
  # back
  1/-128.2 25 =97 air
  # end

  """

// A file's lines, with each row as its glass.
fn outline_of(name: Str) -> Text {
  lines = text_in(name).lines()
  lines
    .map(line => Text(if line.words().count() < 4 { line } else { line.cut_last(' ').1 else "" }))
    .join(", ")
}

const labeled_top = "# Doublet, # f/5, beam 20, field 3, # crown, BK7"

test "comments are saved above their rows, and then no byte changes, even after n and u" {
  Fs.write_file("a.lens", labeled)
  var program = start_with("a.lens")
  _ = program.press("w\r")
  expect outline_of("a.lens") == "{labeled_top}, # flint, # cemented, SF5, # back, air, # end"

  saved = text_in("a.lens")
  var later = start_with("a.lens")
  expect later.press(each("w\r", "nuwa.lens\ry", "{down}duw\r")).contains("Saved a.lens.")
  expect text_in("a.lens") == saved
}

test "a new row has no comments, and a deleted row's pass to the next row or the end" {
  (keys, rest) = each(
    (Text("a"), "BK7, # flint, # cemented, SF5, # back, air, # end"),
    ("{down}d", "# flint, # cemented, # back, air, # end"),
    ("{down}{down}d", "# flint, # cemented, SF5, # back, # end"),
    ("{down}{down}da", "# flint, # cemented, SF5, SF5, # back, # end"),
  )
  Fs.write_file("a.lens", labeled)
  var program = start_with("a.lens")
  _ = program.press("{keys}w\r")
  expect outline_of("a.lens") == "{labeled_top}, {rest}"
}

test "comments never make a lens unsaved" {
  var program = start()
  _ = program.press(save_as("a.lens"))
  Fs.write_file("a.lens", "# The triplet\n{text_in("a.lens")}")
  expect not program.press("oa.lens\rnu").contains("unsaved")
  _ = program.press(save_as("b.lens") + "q")
  expect text_in("b.lens") == text_in("a.lens") and program.session.has_quit()
}

test "another file is replaced only after y, and any other key does nothing but cancel" {
  var program = start()
  edited = program.press("]")
  expect bottom_line(program.press(save_as("doublet.lens")))
    == "doublet.lens exists. Press y to replace it."
  screen = program.press(each("n", "Y", "q", "\r", escape, down, "\x01", "\x1b[200~y\x1b[201~"))
  expect screen.contains("Canceled.") and lens_on(screen) == lens_on(edited)
  _ = program.press("y")
  expect text_in("doublet.lens") == doublet and not program.session.has_quit()

  _ = program.press(save_as("doublet.lens") + "y")
  expect text_in("doublet.lens").starts_with("beam 10\nfield 20\n0.045526 19 3.259 SK16\n")
}

test "the current file is replaced without asking, until something else changes it" {
  var program = start_with("doublet.lens")
  for _ in 0..2 { expect program.press("}w\r").contains("Saved doublet.lens.") }
  expect text_in("doublet.lens").starts_with("# Cemented doublet\n")

  saved = text_in("doublet.lens")
  changed = each("{saved}# More\n", saved.replace("field 3", "field 4"))
  Fs.write_file("doublet.lens", changed)
  for answer in ["n", "y"] {
    expect bottom_line(program.press("}w\r"))
      == "doublet.lens has changed on disk. Press y to replace it."
    expect text_in("doublet.lens") == changed
    _ = program.press(answer)
  }

  expect disk.open("doublet.lens").design == program.app.now.design
}

test "of two programs that have one file open, the second to save is asked" {
  var first = start_with("doublet.lens"), second = start_with("doublet.lens")
  expect first.press("}w\r").contains("Saved") and second.press("]w\r").contains("has changed")
}

test "the current file is known by any spelling, and a copy of it isn't taken for it" {
  Fs.write_file("copy.lens", doublet)
  var program = start_with("doublet.lens")
  expect program.press("}" + save_as("copy.lens")).contains("copy.lens exists.")
  expect program.press(escape + save_as("./doublet.lens")).contains("Saved ./doublet.lens.")
}

test "a save that fails says why, and leaves the files and the current name as they were" {
  Fs.write_file("lenses/other.lens", doublet)
  var program = start_with("doublet.lens")
  (name, answer, reason) = each(
    ("nowhere/a.lens", "", "no such file or folder"),
    ("lenses", "", "it's a folder"),
    ("/dev/null", "", "it isn't a plain file"),
    ("new.lens", "", "the disk is full"),
    ("doublet.lens", "", "the disk is full"),
    ("lenses/other.lens", "y", "the disk is full"),
  )
  before = copy Fs.files
  if reason == "the disk is full" { Fs.free_bytes = 10 }
  screen = program.press("}" + save_as(name) + answer)
  expect screen.contains("Can't save {name}: {reason}.") and Fs.files == before
  expect screen.contains("Side view of doublet.lens (unsaved)")
}

test "wherever the disk fails, the files are as they were unless it says that it wrote one" {
  Fs.write_file("other.lens", doublet)
  var program = start_with("doublet.lens")
  (name, answer) = each(("new.lens", ""), ("doublet.lens", ""), ("other.lens", "y"))
  before = copy Fs.files
  Fs.failing_changes = [each(0..10)]
  screen = program.press("}" + save_as(name) + answer)
  if screen.contains("Can't save") {
    expect Fs.files == before
  } else {
    expect screen.contains("Saved") or screen.contains("but the disk may not keep it")
    expect disk.open(name).design == program.app.now.design
  }
}

test "a lens that wouldn't open again isn't saved" {
  full = doublet + "#".repeat(1_000_000 - doublet.size)
  Fs.write_file("full.lens", full)
  var program = start_with("full.lens")
  expect program.press("w\r").contains("Can't save full.lens: a lens's file can have at most 1 MB.")
  expect text_in("full.lens") == full
}

test "with no current file, a lens is unsaved unless it's a sample" {
  var program = start()
  for keys in ["", "][", "n", "n", "n", "u", "ss"] {
    expect not program.press(keys).contains("unsaved")
  }

  expect program.press(each("]", "s", "{down}t", "{down}{down}{right}{right}s")).contains("unsaved")
}

test "with a current file, even a sample is unsaved if the file holds another lens" {
  var program = start()
  expect not program.press("]" + save_as("a.lens")).contains("unsaved")
  expect program.press("u").contains("a.lens (unsaved)")
  expect not program.press("U").contains("unsaved")
}

const warning = "Not saved. Press q again to quit, or w to save."

test "a lens is unsaved while another cell solves, or none, though no number has changed" {
  Fs.write_file("a.lens", singlet)
  var program = start_with("a.lens")
  opened = copy program.app.now.design.lens
  for (keys, is_unsaved) in [("{down}s", true), ("{up}s", false), (Text("s"), true)] {
    expect program.press(keys).contains("unsaved") == is_unsaved
    expect program.app.now.design.lens == opened
  }

  expect program.press("q").contains(warning)
}

test "q warns of an unsaved lens, and quits only if it's pressed again at once" {
  var program = start()
  expect program.press("]q").contains(warning)
  between = each(down, "]", "w{escape}", "? ", "1q{escape}")
  expect not program.press(between).contains(warning)
  expect program.press("q").contains(warning) and not program.session.has_quit()
  _ = program.press("q")
  expect program.session.has_quit()
}

const earlier_warning = "An earlier lens isn't saved. Press q again to quit, or u to go back to it."

test "q warns of an unsaved lens that n or o replaced, and a second q quits" {
  var program = start()
  expect not program.press("]" + each("n", "nn", "odoublet.lens\r", "nuU")).contains("unsaved")
  expect program.press("q").contains(earlier_warning) and not program.session.has_quit()
  expect not program.press(down).contains(earlier_warning)
  expect program.press("q").contains(earlier_warning) and not program.session.has_quit()
  _ = program.press("q")
  expect program.session.has_quit()
}

test "the warning is about the lens in the table, if that's unsaved too" {
  var program = start()
  expect program.press("]n]q").contains(warning)
  _ = program.press("q")
  expect program.session.has_quit()
}

test "q quits at once if every lens that was replaced was saved" {
  var program = start()
  _ = program.press(each("nn", "]nnuuwa.lens\rU", "]nuu", "odoublet.lens\rn") + "q")
  expect program.session.has_quit()
}

test "after the warning, the lens stays unsaved until a save works" {
  var program = start()
  failed = program.press("]qwnowhere/a.lens\r")
  expect failed.contains("Can't save") and failed.contains("unsaved")
  expect program.press("wdoublet.lens\rn").contains("unsaved")
    and text_in("doublet.lens") == doublet
  expect not program.press("wdoublet.lens\ry").contains("unsaved")
  expect not text_in("doublet.lens").contains("#") and not program.session.has_quit()
}

fn comments_in(name: Str) -> List<Text> {
  text_in(name).lines().filter(line => line.starts_with("#")).map(line => Text(line))
}

type Action = bend | sample | undo | redo | open(Name) | save(Name, is_yes: Bool) | tamper(Name)
type Name = first | second
type Actions = List<Action> where it.size <= 10

test "files, names and warnings follow a plain model, whatever is done" (actions: Actions) {
  Fs.write_file("first", doublet)
  var program = start()

  // Lenses are numbered, so that undo and redo can be seen to cross from one to another.
  var history: List<(Int, Design)> = [(0, program.app.now.design)], at = 0
  var current: (Name, Text, Design)? = none

  // Each lens has the comments of the file that it came from, by its number.
  var comments = Map<Int, List<Text>>()

  // For each place in the history before this one, whether unsaved work was left behind there.
  var abandoned = List<Bool>(), is_unsaved = false
  for step, action in actions {
    (number, lens) = copy history[at]
    var files = copy Fs.files, is_step = false, starts_over = false
    match action {
      :bend | :sample => {
        _ = program.press(if action is :bend { "]" } else { "n" })
        (is_step, starts_over) = (true, action is :sample)
        if starts_over { current = none }
      }
      :undo | :redo => {
        _ = program.press(if action is :undo { "u" } else { "U" })
        at = (at + if action is :undo { -1 } else { 1 }).clamp(0, history.size - 1)
        if history[at].0 != number { current = none }
      }
      :open(name) => {
        _ = program.press("o{name.name}\r")
        if files.has(name.name) {
          current = (name, text_in(name.name), disk.open(name.name).design)
          comments[step + 1] = comments_in(name.name)
          (is_step, starts_over) = (true, true)
        }
      }
      :save(name, is_yes) => {
        must_ask = files.has(name.name)
          and not (current is some((known, text, _))
            and known == name
            and text == text_in(name.name))
        expect program.press(save_as(name.name)).contains("Press y") == must_ask
        if must_ask {
          _ = program.press(if is_yes { "y" } else { "n" })
        }

        if is_yes or not must_ask {
          expect disk.open(name.name).design == lens
          current = (name, text_in(name.name), lens)
          files[name.name] = Fs.files[name.name]
        }
      }
      :tamper(name) => {
        files[name.name] = concat([doublet, "# {step}"])
        Fs.write_file(name.name, files[name.name])
      }
    }

    now = program.app.now.design
    if is_step {
      history.truncate(at + 1)
      history.push((if starts_over { step + 1 } else { number }, now))
      at += 1
    }

    expect now == history[at].1 and Fs.files == files
    if history[at].0 != number { expect program.app.before is none }
    abandoned.truncate(at)
    abandoned.grow_to(at, is_unsaved and history[at].0 != number)

    screen = program.press("")
    if current is some((name, _, kept)) {
      is_unsaved = now != kept
      expect screen.contains("Side view of {name.name}")
    } else {
      is_unsaved = not catalog.Sample.all.any(sample => now == Design.new(sample.lens()))
      expect not screen.contains("Side view of")
    }

    expect screen.contains("unsaved") == is_unsaved
    expect comments_if_saved(program.app) == (comments.get(history[at].0) else [])
    expect warning_on_quitting(program.app)
      == if is_unsaved { warning } else if abandoned.has(true) { earlier_warning } else { "" }
  }
}

fn comments_if_saved(app: App) -> List<Text> {
  var program = Program { app }
  _ = program.press(save_as("trial"))
  comments = comments_in("trial")
  _ = Fs.files.swap_remove("trial")
  comments
}

// It's empty if q quits at once. A second q has to quit.
fn warning_on_quitting(app: App) -> Text {
  var program = Program { app }
  screen = program.press("q")
  if program.session.has_quit() { return "" }
  _ = program.press("q")
  expect program.session.has_quit()
  bottom = screen.lines()[22].trim()
  expect not bottom.is_empty()
  bottom
}

test "a current file that has been deleted is made again, and no other is taken for it" {
  Fs.write_file("copy.lens", doublet)
  var program = start_with("doublet.lens")
  _ = Fs.files.swap_remove("doublet.lens")
  expect program.press(save_as("copy.lens")).contains("copy.lens exists.")
  expect program.press("{escape}w\r").contains("Saved doublet.lens.")
  expect text_in("doublet.lens").starts_with("# Cemented doublet\n")
}

type Line = comment | blank | row | setting
type Lines = List<Line> where it.size <= 16
type RowAction = add | delete | move_up | move_down | bend | undo | redo | sample_and_back
type RowActions = List<RowAction> where it.size <= 8

// The comments above each row, and last, those at the end.
type Labels = List<List<Text>>

// Returns a file with these lines and whatever else it needs, its top comments, and its labels.
fn file_with(lines: Lines) -> (Text, List<Text>, Labels) {
  var text = "", top = List<Text>(), labels: Labels = [], waiting = List<Text>()
  var settings: List<Text> = ["field 0\n", "beam 5\n"]
  for at, line in [Line.blank] + lines {
    match line {
      :comment => {
        waiting.push("# {at}")
        text.add("# {at}\n")
      }
      :blank => text.add(" \n")
      :row => {
        text.add("{if labels.is_empty() { "stop " } else { "" }}0 20 1 BK7\n")
        labels.push(replace(edit waiting, []))
      }
      :setting => if settings.pop() is some(setting) {
        text.add(setting)
        top.append(replace(edit waiting, []))
      }
    }
  }

  if labels.is_empty() {
    text = "stop 0 20 1 BK7\n{text}"
    labels.push([])
  }

  (settings.join("") + text, top, labels + [waiting])
}

test "each comment is saved once, in its place, whatever is done to the rows" (
  lines: Lines,
  actions: RowActions,
) {
  (text, top, opened) = file_with(lines)
  Fs.write_file("a.lens", text)
  var program = start_with("a.lens"), history: List<Labels> = [opened], at = 0
  for action in actions {
    row = program.app.cursor_row() else panic("the cursor is kept in the table")
    var labels = copy history[at]
    match action {
      :add => {
        _ = program.press("a")
        labels.insert(row + 1, [])
      }
      :delete => {
        if labels.size == 2 { continue }
        _ = program.press("d")
        passed_on = labels.remove(row)
        labels[row] = passed_on + labels[row]
      }
      :bend => _ = program.press("]")
      :move_up => if row > 0 { _ = program.press(up) }
      :move_down => _ = program.press(down)
      :undo => if at > 0 {
        _ = program.press("u")
        at -= 1
      }
      :redo => if at < history.size - 1 {
        _ = program.press("U")
        at += 1
      }
      :sample_and_back => {
        _ = program.press("nu")
        history.truncate(at + 1)
      }
    }

    if action is :add | :delete | :bend {
      history.truncate(at + 1)
      history.push(labels)
      at += 1
    }
  }

  _ = program.press(save_as("b.lens"))
  places = history[at].map(above => above.map(comment => "{comment}, ").join(""))
  expect "{outline_of("b.lens")}, "
    == (top + ["beam 5", "field 0", places.join("BK7, ")]).join(", ")
}
