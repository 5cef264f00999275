import ./analysis { Analysis }
import ./design { Cell, Edit }
import ./helpers { dots_in }
import ./lens { Lens }
import ./paraxial
import ./ray { Loss }
import ./screen_tests/driver {
  Program, blur_line, cell_after, down, escape, frame_after, joined, left, right, screen_after,
  set_beam, set_field, set_width, start, up,
}
import ./sharpest
import ./sheet { fixed }
import ./surface { Column }

with Fs, Disk, FileInfo, FileControl = driver.folder_with_doublet()

test "the table has a row for each surface" {
  screen = screen_after("")
  expect screen.contains("   Row  Curvature  Width  Distance     Red   Green    Blue  Glass")
  expect screen.contains("     3  -0.045018  10.00     1.000  1.6150  1.6200  1.6321  F2")
  expect screen.contains("stop 4   0.049281  10.00     4.750  1.0000  1.0000  1.0000  air")
}

test "the focal length is reported" {
  expect screen_after("").contains("focal length 50.019 mm, f/5.0, focus on the sensor")
  sensor = "{down.repeat(5)}{right}{right}"
  expect screen_after("{sensor}s42.208\r").contains("focus 0.224 mm behind the sensor")
  expect screen_after("-0.1\r").contains("no focus behind the lens")
}

test "the rays are counted" {
  expect screen_after("").contains("549 sent = 549 arrived + 0 lost")
}

test "stopping down the double Gauss loses no ray that the real lens passes" {
  stopped_down = "nnn" + set_beam("6.2") + set_width(6, "4.1")
  screen = joined(screen_after(stopped_down))
  expect screen.contains("549 arrived") and screen.contains("score 5.1 µm")
  expect screen.contains("0.5 µm 5.0 µm 7.4 µm")

  pinhole = joined(screen_after(stopped_down + set_beam("1") + set_field("20") + set_width(6, "2")))
  expect pinhole.contains("549 arrived") and pinhole.contains("score 5.4 µm")
  expect pinhole.contains("at the edge, blue is 15.4 µm inside red")
}

test "the samples have their known scores, and lose no ray" {
  (keys, score) = each(("", "21.4"), ("n", "153.1"), ("nn", "25.3"), ("nnn", "26.5"))
  screen = joined(screen_after(keys))
  expect screen.contains("Blur score {score} µm Color") and screen.contains("549 arrived")
}

test "the triplet has its known spots and fringe" {
  expect joined(screen_after("")).contains("17.4 µm 22.1 µm 24.1 µm")
  expect joined(screen_after("")).contains("at the edge, blue is 1.2 µm outside red")
}

test "beams that can't reach the stop's center are still sent and counted" {
  screen = screen_after(set_field("50"))
  expect screen.contains("183 arrived + 366 lost (180 missed, 186 reflected)")
  expect screen.contains("score 8.165 mm with 366 lost, rest 17.4 µm")
}

test "the triplet loses no ray at 21°" {
  screen = screen_after(set_field("21"))
  expect screen.contains("549 arrived") and screen.contains("score 23.6 µm")
}

test "while rays are lost, the Blur line gives the blur of the rest" {
  keys = set_width(4, "6")
  expect screen_after(keys)
    .contains("Blur   score 6.273 mm with 216 lost, rest 17.2 µm  ▲ 216 more lost, was 21.4 µm")
  expect joined(screen_after(keys)).contains("9.2 µm 16.1 µm 23.3 µm")
  expect joined(screen_after(keys)).contains("at the edge, blue is 1.2 µm outside red")
}

test "a beam that has lost its middle ray is no part of the rest" {
  expect screen_after(set_width(1, "6")).contains("score 8.901 mm with 396 lost, rest 9.5 µm")
}

test "the verdict goes by the score, even if the rest got worse" {
  // Widening the stop lets the worst rays through again.
  expect screen_after(set_width(4, "4") + set_width(4, "6"))
    .contains("216 lost, rest 17.2 µm  ▼ better, was 8.298 mm")
}

test "color fringing is reported" {
  expect screen_after("").contains("blue focuses 80.5 µm before red; at the edge, blue is")
}

test "crossed surfaces are flagged in their rows and in the report" {
  screen = screen_after("{right}{right}1\r")
  expect screen.contains("SK16  crosses 2") and screen.contains("air   crosses 1")
  expect screen.contains("Fault  row 1 crosses row 2")
}

test "the arrows reach every cell, and stop at the edges" {
  expect cell_after(left) == "0.045426"
  expect cell_after(down.repeat(9) + right) == "15.00"
  expect cell_after(right.repeat(9)) == "1.6276"
  expect cell_after(up + up + left) == "50.019 mm"
  expect cell_after(up + right.repeat(5)) == "20.0°"
  expect cell_after(up + right + down) == "19.00"
}

test "a typed number is entered by Enter or by moving away, and the rays are traced again" {
  expect cell_after("1/255\x7f\r") == "0.040000"
  screen = screen_after("{right}4{down}")
  expect screen.contains("0.045426   4.00") and not screen.contains("549 arrived")
}

test "Tab enters a number and moves right, as far as the last column" {
  keys = "{"\t".repeat(5)}+1.6\t"
  screen = screen_after(keys)
  expect cell_after(keys) == "1.6000" and screen.contains("1.6173  1.6204  1.6000  own")
  expect screen.contains("score 192.0 µm") and screen.contains("blue focuses 3.290 mm behind red")
}

test "Backspace works on a terminal that sends it as Ctrl-H" {
  expect cell_after("1/255\x08\r") == "0.040000"
}

test "what's refused stays to be corrected, and Esc drops it" {
  expect screen_after("1,5{down}").contains("New value: 1,5_  That isn't a number.")
  expect screen_after("50\r").contains("For a radius of 50 mm, type 1/50")
  expect screen_after("50\r{escape}") == screen_after("")
}

test "a short screen scrolls the table to the cursor" {
  screen = screen_after(down.repeat(5), (80, 15))
  expect screen.contains("rows 4-6 of 6") and screen.contains("-0.054362")
}

test "the brackets nudge a cell, and come back to the same number" {
  expect cell_after("]") == "0.045526" and cell_after("\{") == "0.044426"
  expect screen_after(right.repeat(4) + "]").contains("1.6214  1.6276  own")
  expect screen_after(right.repeat(4) + "]]]\{[[[}").contains("1.6204  1.6276  SK16")
}

test "edits can be undone and redone, and a new edit ends the redos" {
  expect cell_after("]]]uu") == "0.045526" and cell_after("]]]uuU") == "0.045626"
  expect screen_after("]u[U").contains("nothing to redo")
  expect screen_after("50\r{escape}u").contains("nothing to undo")
}

test "the blur line says what the last edit did" {
  expect screen_after("}").contains("▲ worse") and screen_after("}u").contains("▼ better")
  expect screen_after("{right}]").contains("unchanged")
  screen = screen_after("{down}{down}{down}{right}5\r")
  expect screen.contains("more lost") and not screen.contains("better")
}

test "a verdict between two scores that read alike gives their difference" {
  thicker = "{right}{right}]"
  expect screen_after(thicker).contains("Blur   score 21.4 µm  ▲ worse by 0.031 µm")
  expect screen_after("{thicker}u").contains("Blur   score 21.4 µm  ▼ better by 0.031 µm")
  expect screen_after("{thicker}u{down}]").contains("Blur   score 22.1 µm  ▲ worse, was 21.4 µm")
}

test "a stopped-down lens gets a verdict, with no figure if the score has hardly moved" {
  thinner = set_width(4, "3") + "{down}{down}{right}{right}\{"
  expect blur_line(screen_after(thinner)).ends_with("486 lost, rest 14.1 µm  ▲ worse")
  bent = "{thinner}u{up}{left}{left}]"
  expect blur_line(screen_after(bent)).ends_with("rest 6.6 µm  ▼ better")
  expect blur_line(screen_after("{bent}{up}a")).ends_with("rest 6.6 µm  unchanged")

  on_axis = "nn" + set_width(1, "8") + set_field("0")
  expect blur_line(screen_after(on_axis)).ends_with("rest 1.2 µm  ▼ better")
  expect blur_line(screen_after(on_axis + set_field("3"))).ends_with("rest 5.8 µm  ▲ worse")
}

test "s fixes the focal length, and marks the cell that keeps it" {
  screen = screen_after("s{down}}}")
  expect screen.contains("Focal length 50.019 mm fixed") and screen.contains("1 = 0.047")
  expect screen.contains("focal length 50.019 mm, f/5.0")
  expect screen_after("s{up}60\r").contains("focal length 60.000 mm, f/6.0")
  expect screen_after("s]").contains("Refused: that cell solves itself")
}

test "the brackets nudge a fixed focal length and a width by steps of their own" {
  longer = "s{up}]"
  shorter = "{longer}\{"
  for (keys, length, curvature, score) in [
    (longer, "50.519", "0.044999", "19.2"),
    (shorter, "45.519", "0.049689", "55.0"),
  ] {
    screen = screen_after(keys)
    expect screen.contains("Focal length {length} mm") and screen.contains("1 = {curvature}")
    expect screen.contains("score {score} µm")
  }

  wider = "{shorter}{down}{right}]"
  expect cell_after(wider) == "19.10" and blur_line(screen_after(wider)).ends_with("unchanged")
}

test "s on the focal length says how to fix it, or how to release it" {
  expect screen_after("{up}s")
    .contains("To fix this, press s on a curvature, a distance or a green index.")
  expect screen_after("{up}s") == screen_after(up)
  screen = screen_after("{down}s{up}{up}s")
  expect screen.contains("This is fixed. To release it, press s on the cell marked = in row 2.")
  expect screen.contains("50.019 mm fixed") and screen.contains("2 =-0.002295")
}

// The last distance with its mark, and the score, as in "* 42.225, 13.9 µm".
fn sensor_after(keys: Str) -> Text {
  screen = screen_after(keys)
  bottom = screen_after(keys + down.repeat(11)).cut_text("╭").0.trim_end()
  (_, row) = bottom.cut_last('\n')
  words = (row else panic("the table has rows")).cut_text("  1.0000").0.words().list()
  mark = words[words.size - 2]
  blur = words_of(screen, "Blur")
  "{if mark is "=" | "*" { "{mark} " } else { "" }}{words[words.size - 1]}, {blur[2]} {blur[3]}"
}

test "f has the sensor follow the sharpest plane, as an edit with a verdict and a step of undo" {
  screen = screen_after("f")
  expect sensor_after("f") == "* 42.225, 13.9 µm" and screen.contains("unsaved")
  expect screen.contains("score 13.9 µm  ▼ better, was 21.4 µm")
  expect screen.contains("focus 0.207 mm behind the sensor")
  expect screen_after("f{down}]").contains("score 14.7 µm  ▲ worse")
  expect sensor_after("f{down}]uu") == "= 42.432, 21.4 µm"
  expect not screen_after("f{down}]uu").contains("unsaved")
}

test "each sample has its sharpest plane, and starts out following the focus" {
  expect sensor_after("nf") == "* 96.941, 73.3 µm"
  expect sensor_after("nnf") == "* 96.955, 13.8 µm"
  expect sensor_after("nnnf") == "* 57.307, 10.3 µm"
  count = each(1..5)
  expect sensor_after("fn".repeat(count)) == sensor_after("n".repeat(count))
  expect sensor_after("fn".repeat(count)).starts_with("=")
}

test "f works above the table, and the sensor follows the beam and the field" {
  narrower = "nn{up}{right}f10\r"
  expect sensor_after(narrower) == "* 97.026, 6.9 µm"
  expect sensor_after("{narrower}{right}0\r") == "* 97.204, 1.9 µm"
}

test "a fixed focal length stays fixed, and f again goes back to the focus" {
  bent = "n{down}sf{up}{"}".repeat(7)}"
  expect sensor_after(bent) == "* 96.463, 57.3 µm"
  expect sensor_after("{bent}f") == "= 97.674, 112.2 µm"
  expect screen_after(bent + each("", "f")).contains("Focal length 99.955 mm fixed")
}

test "a distance that's marked * can't be edited until s releases it" {
  (there, back) = ("{down}{down}{right}{right}", "{up}{up}{left}{left}")
  expect screen_after("nnf{there}{each("]", "90\r")}").contains("Refused: that cell solves itself")
  released = "nnf{there}]s"
  expect sensor_after(released) == "96.955, 13.8 µm"
  expect sensor_after("{released}{back}}") == "96.955, 417.4 µm"
  expect sensor_after("{released}{back}}f") == "* 91.928, 14.8 µm"
  expect sensor_after("{released}{back}}f{there}ss") == "= 92.296, 33.9 µm"
}

test "with no focus behind the lens, the sensor stays put and keeps its *" {
  expect screen_after("nf-0.02\r").contains("Focal length -193.684 mm")
  expect sensor_after("nf-0.02\r").starts_with("* 96.941,")
  expect sensor_after("nf-0.02\r0.009744\r") == sensor_after("nf")
}

test "under *, a wider beam that blurs the same rays is worse" {
  wide = "nf{up}{right}40\r"
  expect sensor_after(wide).starts_with("* 96.772,")
  expect blur_line(screen_after(wide)).contains("378 lost, rest 78.4 µm")
  expect blur_line(screen_after("{wide}]")).ends_with("378 lost, rest 80.0 µm  ▲ worse by 0.005 µm")
  expect blur_line(screen_after("{wide}][")).contains("▼ better")

  (first, second) = ("f" + set_beam("18"), "f" + set_beam("18") + set_beam("20"))
  expect sensor_after(first).starts_with("* 42.214,")
    and blur_line(screen_after(first)).contains("rest 12.4 µm")
  expect sensor_after(second).starts_with("* 42.236,")
  expect blur_line(screen_after(second)).contains("rest 15.5 µm  ▲ worse")
}

test "f sharpens the rays that arrive, and losing more doesn't make the sensor jump" {
  sharp = set_field("32") + "f"
  expect sensor_after(sharp).starts_with("* 42.082,")
  expect blur_line(screen_after(sharp)).contains("183 lost, rest 24.1 µm  ▼ better")

  steep = "{sharp}{up}{right}{right}45.5\r"
  expect sensor_after(steep + each("", "]")).starts_with("* 42.220,")
  expect blur_line(screen_after(steep)).contains("score 8.165 mm with 364 lost, rest 4.7 µm")
  expect blur_line(screen_after("{steep}]")).contains("▲ 2 more lost")
}

test "stopping down shifts the sharpest plane, until only the middle rays are left" {
  stopped = "nf" + set_width(1, "12")
  expect sensor_after(stopped).starts_with("* 97.888,")
  expect blur_line(screen_after(stopped)).contains("378 lost, rest 30.4 µm  ▲ 378 more lost")
  pinhole = stopped + set_width(1, "4")
  expect sensor_after(pinhole).starts_with("* 97.888,")
    and blur_line(screen_after(pinhole)).contains("540 lost")
  expect sensor_after(pinhole + set_width(1, "25")) == "* 96.941, 73.3 µm"
}

test "a glass that's solved back to what it was has its name again" {
  keys = "{right.repeat(4)}s{down}{left.repeat(4)}]["
  expect screen_after(keys).contains("1.6173 =1.6204  1.6276  SK16")
}

test "a face that's solved back to flat is called flat" {
  expect screen_after("nnn{down.repeat(3)}s{up}}\{{down}s").contains("this is flat")
}

test "rows are added and deleted at the cursor, down to the last one" {
  expect cell_after("a1/40\r") == "0.025000" and screen_after("a").contains("of 7")
  expect cell_after("{down.repeat(5)}d") == "0.012550"
  expect cell_after("{down.repeat(5)}au") == "-0.054362"
  expect screen_after("dddddd").contains("at least one row")
  expect screen_after("{up}d").contains("Move down to a row first")
}

test "g changes the glass, and t moves the stop" {
  expect screen_after("g").contains("1.5987  1.6034  1.6146  F5")
  expect screen_after("t").contains("stop 1") and not screen_after("t").contains("stop 4")
}

test "g comes round to the first glass again while the element's back face solves itself" {
  lesson = "n{down}s{up}"
  expect screen_after(lesson + "g".repeat(6)).contains("1.8277  SF6")
  expect screen_after(lesson + "g".repeat(7)).contains("1.5224  BK7")
}

test "n goes through the sample lenses, and undo brings the user's own lens back" {
  expect screen_after("n").contains("A single element") and screen_after("nnn").contains("of 11")
  expect cell_after("nnnn") == "0.045426" and cell_after("]nu") == "0.045526"
}

test "the help fits a small terminal, and the key that closes it does nothing else" {
  expect screen_after("?").contains("so any tint is a color fringe.")
  expect screen_after("?", (80, each(24, 27, 28, 29))).contains("q has to be pressed twice.")
  expect screen_after("?").contains("f        have the sensor follow the sharpest plane (*)")
  expect screen_after("?d") == screen_after("")
}

test "a row's count of lost rays is shown whole or not at all" {
  keys = "n{down}-1/13\r"
  expect screen_after(keys, (100, 24)).contains("crosses 1, 216 miss")
  expect screen_after(keys).contains("crosses 1 …") and screen_after(keys).contains("+ 216 lost")
}

// Lenses whose figures leave little room at 80 columns.
fn far_sensor() -> Text { "n{down}{right}{right}s10000\r{left}{left}-1/40\r" }

fn wide_cells() -> Text { "nnn{down.repeat(9)}t{right}10000\r{right}1\r" }

fn long_settings() -> Text {
  "nnns{up}-1000\r{right}100\r{down.repeat(6)}aaaa{down.repeat(9)}"
}

test "a spot's size keeps its unit" {
  expect screen_after(far_sensor(), (120, 24)).contains("1470.182 mm")
  expect screen_after(far_sensor()).contains("1470 mm")
}

test "a row that crosses row 10 isn't said to cross row 1" {
  expect screen_after(wide_cells(), (100, 24)).contains("air   crosses 10, ")
  expect not screen_after(wide_cells()).contains("crosses 1…")
}

test "the number of rows isn't cut off" {
  expect screen_after(long_settings(), (100, 24)).contains("rows 10-15 of 15")
  expect screen_after(long_settings()).contains("15 rows")
}

const moves = [
  up,
  down,
  down,
  left,
  right,
  right,
  "s",
  "s",
  "f",
  "[",
  "]",
  "\{",
  "}",
  "g",
  "t",
  "a",
  "d",
  "u",
  "U",
  "n",
]

const numbers = [
  "0", "1", "1.5", "3", "-2", "10", "-10", "89", "1/9", "-1/12", "1/60", "0.01", "10000", "-10000",
  "1e300", "1e-300",
]

type Step = press(u8) | enter(u8)

fn Step.keys(self) -> Text {
  match self {
    :press(choice) => moves[choice % moves.size]
    :enter(choice) => "{numbers[choice % numbers.size]}\r"
  }
}

fn expect_sensor_at_sharpest(lens: Lens) {
  (some(focus), some(plane)) =
    (paraxial.focus(lens.surfaces, :green), sharpest.plane(lens)) else return
  if 0.0 <= focus <= 10_000.0 { expect lens.surfaces.last()?.distance == plane }
}

test "the rules hold on the screen, whatever is typed" (steps: List<Step>) {
  var program = start()
  for step in steps.first_items(40) {
    before = copy program.app
    screen = program.press(step.keys())
    current = copy program.app.now.design
    if program.app.notice is some(:complaint(_)) { expect current == before.now.design }
    program.app.cancel_typing()

    lens = current.lens
    found = analysis.of(lens)
    lost = found.beams.sum(beam => beam.shots.count(shot => shot.fate is :lost(_, _)))
    expect screen.contains("549 sent = {549 - lost} arrived + {lost} lost")
    expect screen.contains("with {lost} lost") == (lost > 0)
    expect screen.contains(" rest ") == screen.contains("with {lost} lost, rest ")
    if lost > before.now.analysis.tally.lost() { expect not screen.contains("better") }
    expect screen.contains("Fault") == found.crossings.any(partner => partner is not none)
    expect not screen.contains("NaN") and not screen.contains("inf")
    if current.hold is some(hold) {
      expect paraxial.focal_length(lens.surfaces) is some(length)
        and length.is_near(hold.focal_length, hold.focal_length.abs() * 1e-7)
        and screen.contains("focal length {fixed(length, 3)} mm")
    }

    if screen.contains("*") { expect_sensor_at_sharpest(lens) }
  }
}

test "a screen of any size can be drawn" {
  size = (each(0, 1, 20, 70, 300), each(0, 1, 9, 14, 100))
  expect frame_after(each("", "nnn{down}1\r", "?"), size).rows == size.1
}

// Whether the text is this number, rounded to this many places.
fn shows(text: Str, value: F64, places: Int) -> Bool {
  (_, decimals) = text.cut('.')
  decimals?.size == places
    and text.to_float() is some(shown)
    and shown.is_near(value, 0.5001 / (10.0).powi(places) + value.abs() * 1e-12)
}

// The same, for a length in mm that's shown with its unit.
fn shows_length(number: Str, unit: Str, length: F64) -> Bool {
  if unit == "µm" {
    shows(number, length * 1000.0, 1)
  } else {
    unit == "mm" and shows(number, length, 3)
  }
}

// The words of the screen's first line that begins with this one, without a solving cell's marks.
fn words_of(screen: Str, first: Str) -> List<Text> {
  for line in screen.lines() {
    unmarked = line.replace("=", " ").replace("*", " ").replace(" fixed", "")
    words = unmarked.words().map(word => Text(word))
    if words.first() == first { return words }
  }

  panic("no line begins with {first} in {screen}")
}

fn expect_table_shown(screen: Str, lens: Lens, found: Analysis) {
  settings = words_of(screen, "Focal")
  match paraxial.focal_length(lens.surfaces) {
    some(length) => expect settings[2].to_float() is some(shown)
      and shown.is_near(length, 0.0005001 + length.abs() * 1e-7)
    none => expect settings[2] == "none"
  }

  beam_at = settings.find("Beam") else panic("the beam isn't shown")
  expect shows(settings[beam_at + 1], lens.beam, 2)
  expect shows(settings[beam_at + 4].trim_suffix("°"), lens.field, 1)
  for row, surface in lens.surfaces {
    words = if row == lens.stop {
      words_of(screen, "stop")[1..]
    } else {
      words_of(screen, "{row + 1}")[..]
    }

    expect words[0] == "{row + 1}" and shows(words[1], surface.curvature, 6)
    expect shows(words[2], surface.width, 2) and shows(words[3], surface.distance, 3)
    glass = surface.glass
    for at, index in [glass.red, glass.green, glass.blue] { expect shows(words[4 + at], index, 4) }

    var faults = List<Text>()
    if found.crossings[row] is some(other) {
      faults.push(
        if other == lens.surfaces.size { "crosses sensor" } else { "crosses {other + 1}" }
      )
    }

    for (loss, verb) in [(Loss.missed, "miss"), (Loss.reflected, "reflect")] {
      count = found.beams.sum(beam => beam.shots.count(shot => shot.fate == :lost(row, loss)))
      if count > 0 { faults.push("{count} {verb}") }
    }

    expect words[8..].join(" ") == faults.join(", ")
  }
}

fn expect_report_shown(screen: Str, found: Analysis) {
  blur = words_of(screen, "Blur")
  expect shows_length(blur[2], blur[3], F64(found.score.nanometers()) / 1_000_000.0)

  color = words_of(screen, "Color")
  if found.fringe.along_axis is some(shift) {
    expect shows_length(color[3], color[4], shift.abs())
    expect color[5] == if shift >= 0.0 { "before" } else { "behind" }
  }

  if found.fringe.at_edge is some(shift) {
    last = color.last_items(4)
    expect shows_length(last[0], last[1], shift.abs())
    expect last[2] == if shift >= 0.0 { "outside" } else { "inside" }
  }

  rays = found.tally
  if rays.lost() > 0 {
    expect screen.contains("lost ({rays.missed} missed, {rays.reflected} reflected)")
  }
}

// The screen is large enough for every row and every fault to be shown.
fn expect_lens_shown(bursts: [Text]) {
  var program = start((160, 72))
  for keys in bursts { program.send(keys) }
  screen = program.frame().text()
  lens = program.app.now.design.lens
  found = analysis.of(lens)
  expect_table_shown(screen, lens, found)
  expect_report_shown(screen, found)
}

type FewSteps = List<Step> where it.size <= 10

test "the figures that are read off the screen are the lens's" (steps: FewSteps) {
  expect_lens_shown(steps.map(step => step.keys() + escape))
}

test "the figures on the screen are right for each sample, and for a lens that misses and reflects" {
  thick_and_steep = "n0\r{right}{right}20\r{down}{left}{left}-1/13\r{right}19\r"
  expect screen_after(thick_and_steep, (100, 24)).contains("air   207 miss, 9 reflect")
  expect_lens_shown([each("", "n", "nn", "nnn", "f", "{down}s{up}}", thick_and_steep)])
}

// The words that have a digit, on each line down to the table's last.
fn figures_above_pictures(screen: Str) -> List<List<Text>> {
  (above, _) = screen.cut_text("╭")
  above.lines().map(
    line => line.words()
      .filter(word => word.bytes.any(byte => byte.is_digit()))
      .map(word => Text(word.trim_suffix(",")))
  )
}

type VeryFewSteps = List<Step> where it.size <= 4

test "a narrow table shows no figure that a wide one doesn't" (steps: VeryFewSteps) {
  keys = each("", wide_cells(), long_settings()) + steps.map(step => step.keys() + escape).join("")
  wide = figures_above_pictures(screen_after(keys, (200, 24)))
  for at, figures in figures_above_pictures(screen_after(keys, (each(80, 81), 24))) {
    for figure in figures { expect wide[at].has(figure) }
  }
}

// Without the verdict on the last edit, or the "unsaved" that a solved cell's rounding can bring.
fn lens_on_screen(app: App) -> List<Text> {
  var program = Program { app, session: ui.Session.new((100, 45)) }
  unmarked = program.frame().text().replace(" (unsaved) ", " {"─".repeat(10)}")
  unmarked.lines().filter(line => not line.starts_with("Blur")).map(line => Text(line))
}

test "a nudge that's made up for and taken back leaves the screen as it was" {
  var app = App.new()
  for _ in 0..each(0..4) { app.next_sample() }
  app.clear_notice()
  rows = app.now.design.lens.surfaces.size
  solving_row = each(0..rows)
  for _ in 0..solving_row { app.move(:down) }
  before = lens_on_screen(app)

  solving: Cell = :surface(solving_row, each(Column.curvature, :green))
  nudged: Cell = :surface((solving_row + 1) % rows, :curvature)
  steps = each(-10, 1)
  changes: [Edit; 4] = [
    :toggle_solve(solving),
    :nudge(nudged, steps),
    :nudge(nudged, -steps),
    :toggle_solve(solving),
  ]
  for change in changes {
    if not app.apply(change) { return }
  }

  expect lens_on_screen(app) == before
}

test "both codes for Backspace do the same, whatever came before" (steps: VeryFewSteps) {
  keys = steps.map(step => step.keys()).join("") + each("", "12", "1,5\r", "?")
  expect screen_after(keys + "\x08") == screen_after(keys + "\x7f")
}

test "a pasted number is entered like a typed one" {
  expect cell_after("\x1b[200~ 1/25\n\x1b[201~\r") == "0.040000"
}

test "a refusal says why" {
  (keys, reason) = each(
    ("s{up}1e300\r", "That has to be a length other than 0, of at most 10 km."),
    ("s{up}0.01\r", "Refused: the solving cell in row 1 couldn't keep 0.010 mm."),
    ("nd0\rs", "This lens has no focal length to fix."),
    ("nd0\r{up}]", "First press s on a curvature"),
  )
  expect screen_after(keys, (100, 24)).contains(reason)
}

test "the spots' title gives their scale" {
  expect screen_after("").contains("Spots, 100.0 µm across")
}

test "the side view highlights the cursor's surface" {
  highlight = Style { color: :magenta, bold: true }
  places = [0, 2, 5].map(row => {
    dots = dots_in(frame_after(down.repeat(row), (120, 45)), highlight)
    dots.map(dot => dot.0).min() else panic("no surface is highlighted")
  })

  expect places[0] < places[1] < places[2] and dots_in(frame_after(up), highlight).is_empty()
}

test "a table that's scrolled keeps the cursor, the marks and the faults on their own rows" {
  frame = frame_after("{down.repeat(5)}{right}1\r", (80, 15))
  expect frame.text().contains("rows 4-6 of 6") and ui.highlighted_text(frame).trim() == "1.00"
  expect frame.text()
    .contains("6  -0.054362   1.00 =  42.432  1.0000  1.0000  1.0000  air   540 miss")
}

test "the hint gives a curvature's radius" {
  expect screen_after("-1/40\r").contains("this is a radius of -40.00 mm")
  expect screen_after("0\r").contains("this is flat")
}

test "the last distance's hint says on one line what f and s would do" {
  (keys, hint) = each(
    ("", "The sensor follows the focus. Press f for the sharpest plane, s to release it."),
    ("f", "The sensor follows the sharpest plane. Press f for the focus, s to release it."),
    ("fs", "The distance to the sensor, in mm. s follows the focus, f the sharpest plane."),
  )
  expect screen_after("{down.repeat(5)}{right}{right}{keys}").contains(hint)
}
