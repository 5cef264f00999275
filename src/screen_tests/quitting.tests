// When a lens is unsaved, and how q warns before it would be lost.
import ../helpers { doublet, singlet }
import ./driver { down, escape, right, save_as, start, start_with, text_in, up }

with Fs, Disk, FileInfo, FileControl = driver.folder_with_doublet()

pub const warning = "Not saved. Press q again to quit, or w to save."

pub const earlier_warning =
  "An earlier lens isn't saved. Press q again to quit, or u to go back to it."

test "with no current file, a lens is unsaved unless it's a sample" {
  var program = start()
  for keys in ["", "][", "n", "n", "n", "u", "ss"] {
    expect not program.press(keys).contains("unsaved")
  }

  expect program.press(each("]", "s", "{down}t", "{down}{down}{right}{right}s")).contains("unsaved")
}

test "with a current file, even a sample is unsaved if the file holds another lens" {
  var program = start()
  expect not program.press("]" + save_as("a.lens")).contains("unsaved")
  expect program.press("u").contains("a.lens (unsaved)")
  expect not program.press("U").contains("unsaved")
}

test "a lens is unsaved while another cell solves, or none, though no number has changed" {
  Fs.write_file("a.lens", singlet)
  var program = start_with("a.lens")
  opened = copy program.app.now.design.lens
  for (keys, is_unsaved) in [("{down}s", true), ("{up}s", false), (Text("s"), true)] {
    expect program.press(keys).contains("unsaved") == is_unsaved
    expect program.app.now.design.lens == opened
  }

  expect program.press("q").contains(warning)
}

test "q warns of an unsaved lens, and quits only if it's pressed again at once" {
  var program = start()
  expect program.press("]q").contains(warning)
  between = each(down, "]", "w{escape}", "? ", "1q{escape}")
  expect not program.press(between).contains(warning)
  expect program.press("q").contains(warning) and not program.session.has_quit()
  _ = program.press("q")
  expect program.session.has_quit()
}

test "q warns of an unsaved lens that n or o replaced, and a second q quits" {
  var program = start()
  expect not program.press("]" + each("n", "nn", "odoublet.lens\r", "nuU")).contains("unsaved")
  expect program.press("q").contains(earlier_warning) and not program.session.has_quit()
  expect not program.press(down).contains(earlier_warning)
  expect program.press("q").contains(earlier_warning) and not program.session.has_quit()
  _ = program.press("q")
  expect program.session.has_quit()
}

test "the warning is about the lens in the table, if that's unsaved too" {
  var program = start()
  expect program.press("]n]q").contains(warning)
  _ = program.press("q")
  expect program.session.has_quit()
}

test "q quits at once if every lens that was replaced was saved" {
  var program = start()
  _ = program.press(each("nn", "]nnuuwa.lens\rU", "]nuu", "odoublet.lens\rn") + "q")
  expect program.session.has_quit()
}

test "after the warning, the lens stays unsaved until a save works" {
  var program = start()
  failed = program.press("]qwnowhere/a.lens\r")
  expect failed.contains("Can't save") and failed.contains("unsaved")
  expect program.press("wdoublet.lens\rn").contains("unsaved")
    and text_in("doublet.lens") == doublet
  expect not program.press("wdoublet.lens\ry").contains("unsaved")
  expect not text_in("doublet.lens").contains("#") and not program.session.has_quit()
}
