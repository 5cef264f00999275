// What f does, and how a sensor that's marked * follows the edits after it.
import ./driver {
  blur_line, down, left, right, screen_after, set_beam, set_field, set_width, up, words_of,
}

with Fs, Disk, FileInfo, FileControl = driver.folder_with_doublet()

// The last distance with its mark, and the score, as in "* 42.225, 13.9 µm".
fn sensor_after(keys: Str) -> Text {
  screen = screen_after(keys)
  bottom = screen_after(keys + down.repeat(11)).cut_text("╭").0.trim_end()
  (_, row) = bottom.cut_last('\n')
  words = (row else panic("the table has rows")).cut_text("  1.0000").0.words().list()
  mark = words[words.size - 2]
  blur = words_of(screen, "Blur")
  "{if mark is "=" | "*" { "{mark} " } else { "" }}{words[words.size - 1]}, {blur[2]} {blur[3]}"
}

test "f has the sensor follow the sharpest plane, as an edit with a verdict and a step of undo" {
  screen = screen_after("f")
  expect sensor_after("f") == "* 42.225, 13.9 µm" and screen.contains("unsaved")
  expect screen.contains("score 13.9 µm  ▼ better, was 21.4 µm")
  expect screen.contains("focus 0.207 mm behind the sensor")
  expect screen_after("f{down}]").contains("score 14.7 µm  ▲ worse")
  expect sensor_after("f{down}]uu") == "= 42.432, 21.4 µm"
  expect not screen_after("f{down}]uu").contains("unsaved")
}

test "each sample has its sharpest plane, and starts out following the focus" {
  expect sensor_after("nf") == "* 96.941, 73.3 µm"
  expect sensor_after("nnf") == "* 96.955, 13.8 µm"
  expect sensor_after("nnnf") == "* 57.307, 10.3 µm"
  count = each(1..5)
  expect sensor_after("fn".repeat(count)) == sensor_after("n".repeat(count))
  expect sensor_after("fn".repeat(count)).starts_with("=")
}

test "f works above the table, and the sensor follows the beam and the field" {
  narrower = "nn{up}{right}f10\r"
  expect sensor_after(narrower) == "* 97.026, 6.9 µm"
  expect sensor_after("{narrower}{right}0\r") == "* 97.204, 1.9 µm"
}

test "a fixed focal length stays fixed, and f again goes back to the focus" {
  bent = "n{down}sf{up}{"}".repeat(7)}"
  expect sensor_after(bent) == "* 96.463, 57.3 µm"
  expect sensor_after("{bent}f") == "= 97.674, 112.2 µm"
  expect screen_after(bent + each("", "f")).contains("Focal length 99.955 mm fixed")
}

test "a distance that's marked * can't be edited until s releases it" {
  (there, back) = ("{down}{down}{right}{right}", "{up}{up}{left}{left}")
  expect screen_after("nnf{there}{each("]", "90\r")}").contains("Refused: that cell solves itself")
  released = "nnf{there}]s"
  expect sensor_after(released) == "96.955, 13.8 µm"
  expect sensor_after("{released}{back}}") == "96.955, 417.4 µm"
  expect sensor_after("{released}{back}}f") == "* 91.928, 14.8 µm"
  expect sensor_after("{released}{back}}f{there}ss") == "= 92.296, 33.9 µm"
}

test "with no focus behind the lens, the sensor stays put and keeps its *" {
  expect screen_after("nf-0.02\r").contains("Focal length -193.684 mm")
  expect sensor_after("nf-0.02\r").starts_with("* 96.941,")
  expect sensor_after("nf-0.02\r0.009744\r") == sensor_after("nf")
}

test "under *, a wider beam that blurs the same rays is worse" {
  wide = "nf{up}{right}40\r"
  expect sensor_after(wide).starts_with("* 96.772,")
  expect blur_line(screen_after(wide)).contains("378 lost, rest 78.4 µm")
  expect blur_line(screen_after("{wide}]")).ends_with("378 lost, rest 80.0 µm  ▲ worse by 0.005 µm")
  expect blur_line(screen_after("{wide}][")).contains("▼ better")

  (first, second) = ("f" + set_beam("18"), "f" + set_beam("18") + set_beam("20"))
  expect sensor_after(first).starts_with("* 42.214,")
    and blur_line(screen_after(first)).contains("rest 12.4 µm")
  expect sensor_after(second).starts_with("* 42.236,")
  expect blur_line(screen_after(second)).contains("rest 15.5 µm  ▲ worse")
}

test "f sharpens the rays that arrive, and losing more doesn't make the sensor jump" {
  sharp = set_field("32") + "f"
  expect sensor_after(sharp).starts_with("* 42.082,")
  expect blur_line(screen_after(sharp)).contains("183 lost, rest 24.1 µm  ▼ better")

  steep = "{sharp}{up}{right}{right}45.5\r"
  expect sensor_after(steep + each("", "]")).starts_with("* 42.220,")
  expect blur_line(screen_after(steep)).contains("score 8.165 mm with 364 lost, rest 4.7 µm")
  expect blur_line(screen_after("{steep}]")).contains("▲ 2 more lost")
}

test "stopping down shifts the sharpest plane, until only the middle rays are left" {
  stopped = "nf" + set_width(1, "12")
  expect sensor_after(stopped).starts_with("* 97.888,")
  expect blur_line(screen_after(stopped)).contains("378 lost, rest 30.4 µm  ▲ 378 more lost")
  pinhole = stopped + set_width(1, "4")
  expect sensor_after(pinhole).starts_with("* 97.888,")
    and blur_line(screen_after(pinhole)).contains("540 lost")
  expect sensor_after(pinhole + set_width(1, "25")) == "* 96.941, 73.3 µm"
}
