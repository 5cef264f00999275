// The figures and the verdicts that the screen gives for lenses whose answers are known.
import ./driver {
  blur_line, down, joined, left, right, screen_after, set_beam, set_field, set_width, start, up,
}

with Fs, Disk, FileInfo, FileControl = driver.folder_with_doublet()

test "the first lesson in README.md has the figures that it gives" {
  var program = start()
  for (keys, blur) in [
    (Text("n"), "score 153.1 µm"),
    ("{down}s{up}{"}".repeat(7)}", "score 112.2 µm  ▼ better, was 113.2 µm"),
    ("}", "score 112.9 µm  ▲ worse, was 112.2 µm"),
    ("uf", "score 57.3 µm  ▼ better, was 112.2 µm"),
  ] {
    screen = program.press(keys)
    expect blur_line(screen) == blur and screen.contains("focal length 99.955 mm")
  }

  expect program.press("wbent.lens\rq").contains("*  96.463") and program.session.has_quit()
}

test "the focal length is reported" {
  expect screen_after("").contains("focal length 50.019 mm, f/5.0, focus on the sensor")
  sensor = "{down.repeat(5)}{right}{right}"
  expect screen_after("{sensor}s42.208\r").contains("focus 0.224 mm behind the sensor")
  expect screen_after("-0.1\r").contains("no focus behind the lens")
}

test "the rays are counted" {
  expect screen_after("").contains("549 sent = 549 arrived + 0 lost")
}

test "color fringing is reported" {
  expect screen_after("").contains("blue focuses 80.5 µm before red; at the edge, blue is")
}

test "crossed surfaces are flagged in their rows and in the report" {
  screen = screen_after("{right}{right}1\r")
  expect screen.contains("SK16  crosses 2") and screen.contains("air   crosses 1")
  expect screen.contains("Fault  row 1 crosses row 2")
}

test "the samples have their known scores, and lose no ray" {
  (keys, score) = each(("", "21.4"), ("n", "153.1"), ("nn", "25.3"), ("nnn", "26.5"))
  screen = joined(screen_after(keys))
  expect screen.contains("Blur score {score} µm Color") and screen.contains("549 arrived")
}

test "the triplet has its known spots and fringe" {
  expect joined(screen_after("")).contains("17.4 µm 22.1 µm 24.1 µm")
  expect joined(screen_after("")).contains("at the edge, blue is 1.2 µm outside red")
}

test "the triplet loses no ray at 21°" {
  screen = screen_after(set_field("21"))
  expect screen.contains("549 arrived") and screen.contains("score 23.6 µm")
}

test "stopping down the double Gauss loses no ray that the real lens passes" {
  stopped_down = "nnn" + set_beam("6.2") + set_width(6, "4.1")
  screen = joined(screen_after(stopped_down))
  expect screen.contains("549 arrived") and screen.contains("score 5.1 µm")
  expect screen.contains("0.5 µm 5.0 µm 7.4 µm")

  pinhole = joined(screen_after(stopped_down + set_beam("1") + set_field("20") + set_width(6, "2")))
  expect pinhole.contains("549 arrived") and pinhole.contains("score 5.4 µm")
  expect pinhole.contains("at the edge, blue is 15.4 µm inside red")
}

test "beams that can't reach the stop's center are still sent and counted" {
  screen = screen_after(set_field("50"))
  expect screen.contains("183 arrived + 366 lost (180 missed, 186 reflected)")
  expect screen.contains("score 8.165 mm with 366 lost, rest 17.4 µm")
}

test "while rays are lost, the Blur line gives the blur of the rest" {
  keys = set_width(4, "6")
  expect screen_after(keys)
    .contains("Blur   score 6.273 mm with 216 lost, rest 17.2 µm  ▲ 216 more lost, was 21.4 µm")
  expect joined(screen_after(keys)).contains("9.2 µm 16.1 µm 23.3 µm")
  expect joined(screen_after(keys)).contains("at the edge, blue is 1.2 µm outside red")
}

test "a beam that has lost its middle ray is no part of the rest" {
  expect screen_after(set_width(1, "6")).contains("score 8.901 mm with 396 lost, rest 9.5 µm")
}

test "the blur line says what the last edit did" {
  expect screen_after("}").contains("▲ worse") and screen_after("}u").contains("▼ better")
  expect screen_after("{right}]").contains("unchanged")
  screen = screen_after("{down}{down}{down}{right}5\r")
  expect screen.contains("more lost") and not screen.contains("better")
}

test "the verdict goes by the score, even if the rest got worse" {
  // Widening the stop lets the worst rays through again.
  expect screen_after(set_width(4, "4") + set_width(4, "6"))
    .contains("216 lost, rest 17.2 µm  ▼ better, was 8.298 mm")
}

test "a verdict between two scores that read alike gives their difference" {
  thicker = "{right}{right}]"
  expect screen_after(thicker).contains("Blur   score 21.4 µm  ▲ worse by 0.031 µm")
  expect screen_after("{thicker}u").contains("Blur   score 21.4 µm  ▼ better by 0.031 µm")
  expect screen_after("{thicker}u{down}]").contains("Blur   score 22.1 µm  ▲ worse, was 21.4 µm")
}

test "a stopped-down lens gets a verdict, with no figure if the score has hardly moved" {
  thinner = set_width(4, "3") + "{down}{down}{right}{right}\{"
  expect blur_line(screen_after(thinner)).ends_with("486 lost, rest 14.1 µm  ▲ worse")
  bent = "{thinner}u{up}{left}{left}]"
  expect blur_line(screen_after(bent)).ends_with("rest 6.6 µm  ▼ better")
  expect blur_line(screen_after("{bent}{up}a")).ends_with("rest 6.6 µm  unchanged")

  on_axis = "nn" + set_width(1, "8") + set_field("0")
  expect blur_line(screen_after(on_axis)).ends_with("rest 1.2 µm  ▼ better")
  expect blur_line(screen_after(on_axis + set_field("3"))).ends_with("rest 5.8 µm  ▲ worse")
}
