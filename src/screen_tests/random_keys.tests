// What has to be true of the screen after any keys.
import ../analysis { Analysis }
import ../lens { Lens }
import ../number_text { fixed }
import ../paraxial
import ../ray { Loss }
import ../sharpest
import ./driver { down, escape, left, right, screen_after, start, up, words_of }
import ./layout { long_settings, wide_cells }

with Fs, Disk, FileInfo, FileControl = driver.folder_with_doublet()

const moves = [
  up,
  down,
  down,
  left,
  right,
  right,
  "s",
  "s",
  "f",
  "[",
  "]",
  "\{",
  "}",
  "g",
  "t",
  "a",
  "d",
  "u",
  "U",
  "n",
]

const numbers = [
  "0", "1", "1.5", "3", "-2", "10", "-10", "89", "1/9", "-1/12", "1/60", "0.01", "10000", "-10000",
  "1e300", "1e-300",
]

type Step = press(u8) | enter(u8)

fn Step.keys(self) -> Text {
  match self {
    :press(choice) => moves[choice % moves.size]
    :enter(choice) => "{numbers[choice % numbers.size]}\r"
  }
}

type FewSteps = List<Step> where it.size <= 10

type VeryFewSteps = List<Step> where it.size <= 4

fn expect_sensor_at_sharpest(lens: Lens) {
  (some(focus), some(plane)) =
    (paraxial.focus(lens.surfaces, :green), sharpest.plane(lens)) else return
  if 0.0 <= focus <= 10_000.0 { expect lens.surfaces.last()?.distance == plane }
}

test "the rules hold on the screen, whatever is typed" (steps: List<Step>) {
  var program = start()
  for step in steps.first_items(40) {
    before = copy program.app
    screen = program.press(step.keys())
    current = copy program.app.now.design
    if program.app.notice is some(:complaint(_)) { expect current == before.now.design }
    program.app.cancel_number()

    lens = current.lens
    found = analysis.of(lens)
    lost = found.beams.sum(beam => beam.shots.count(shot => shot.fate is :lost(_, _)))
    expect screen.contains("549 sent = {549 - lost} arrived + {lost} lost")
    expect screen.contains("with {lost} lost") == (lost > 0)
    expect screen.contains(" rest ") == screen.contains("with {lost} lost, rest ")
    if lost > before.now.analysis.tally.lost() { expect not screen.contains("better") }
    expect screen.contains("Fault") == found.crossings.any(partner => partner is not none)
    expect not screen.contains("NaN") and not screen.contains("inf")
    if current.hold is some(hold) {
      expect paraxial.focal_length(lens.surfaces) is some(length)
        and length.is_near(hold.focal_length, hold.focal_length.abs() * 1e-7)
        and screen.contains("focal length {fixed(length, 3)} mm")
    }

    if screen.contains("*") { expect_sensor_at_sharpest(lens) }
  }
}

// Whether the text is this number, rounded to this many places.
fn shows(text: Str, value: F64, places: Int) -> Bool {
  (_, decimals) = text.cut('.')
  decimals?.size == places
    and text.to_float() is some(shown)
    and shown.is_near(value, 0.5001 / (10.0).powi(places) + value.abs() * 1e-12)
}

// The same, for a length in mm that's shown with its unit.
fn shows_length(number: Str, unit: Str, length: F64) -> Bool {
  if unit == "µm" {
    shows(number, length * 1000.0, 1)
  } else {
    unit == "mm" and shows(number, length, 3)
  }
}

fn expect_table_shown(screen: Str, lens: Lens, found: Analysis) {
  settings = words_of(screen, "Focal")
  match paraxial.focal_length(lens.surfaces) {
    some(length) => expect settings[2].to_float() is some(shown)
      and shown.is_near(length, 0.0005001 + length.abs() * 1e-7)
    none => expect settings[2] == "none"
  }

  beam_at = settings.find("Beam") else panic("the beam isn't shown")
  expect shows(settings[beam_at + 1], lens.beam, 2)
  expect shows(settings[beam_at + 4].trim_suffix("°"), lens.field, 1)
  for row, surface in lens.surfaces {
    words = if row == lens.stop {
      words_of(screen, "stop")[1..]
    } else {
      words_of(screen, "{row + 1}")[..]
    }

    expect words[0] == "{row + 1}" and shows(words[1], surface.curvature, 6)
    expect shows(words[2], surface.width, 2) and shows(words[3], surface.distance, 3)
    glass = surface.glass
    for at, index in [glass.red, glass.green, glass.blue] { expect shows(words[4 + at], index, 4) }

    var faults = List<Text>()
    if found.crossings[row] is some(other) {
      faults.push(
        if other == lens.surfaces.size { "crosses sensor" } else { "crosses {other + 1}" }
      )
    }

    for (loss, verb) in [(Loss.missed, "miss"), (Loss.reflected, "reflect")] {
      count = found.beams.sum(beam => beam.shots.count(shot => shot.fate == :lost(row, loss)))
      if count > 0 { faults.push("{count} {verb}") }
    }

    expect words[8..].join(" ") == faults.join(", ")
  }
}

fn expect_report_shown(screen: Str, found: Analysis) {
  blur = words_of(screen, "Blur")
  expect shows_length(blur[2], blur[3], F64(found.score.nanometers()) / 1_000_000.0)

  color = words_of(screen, "Color")
  if found.fringe.along_axis is some(shift) {
    expect shows_length(color[3], color[4], shift.abs())
    expect color[5] == if shift >= 0.0 { "before" } else { "behind" }
  }

  if found.fringe.at_edge is some(shift) {
    last = color.last_items(4)
    expect shows_length(last[0], last[1], shift.abs())
    expect last[2] == if shift >= 0.0 { "outside" } else { "inside" }
  }

  rays = found.tally
  if rays.lost() > 0 {
    expect screen.contains("lost ({rays.missed} missed, {rays.reflected} reflected)")
  }
}

// The screen is large enough for every row and every fault to be shown.
fn expect_lens_shown(bursts: [Text]) {
  var program = start((160, 72))
  for keys in bursts { program.send(keys) }
  screen = program.frame().text()
  lens = program.app.now.design.lens
  found = analysis.of(lens)
  expect_table_shown(screen, lens, found)
  expect_report_shown(screen, found)
}

test "the figures that are read off the screen are the lens's" (steps: FewSteps) {
  expect_lens_shown(steps.map(step => step.keys() + escape))
}

test "the figures on the screen are right for each sample, and for a lens that misses and reflects" {
  thick_and_steep = "n0\r{right}{right}20\r{down}{left}{left}-1/13\r{right}19\r"
  expect screen_after(thick_and_steep, (100, 24)).contains("air   207 miss, 9 reflect")
  expect_lens_shown([each("", "n", "nn", "nnn", "f", "{down}s{up}}", thick_and_steep)])
}

// The words that have a digit, on each line down to the table's last.
fn figures_above_pictures(screen: Str) -> List<List<Text>> {
  (above, _) = screen.cut_text("╭")
  above.lines().map(
    line => line.words()
      .filter(word => word.bytes.any(byte => byte.is_digit()))
      .map(word => Text(word.trim_suffix(",")))
  )
}

test "a narrow table shows no figure that a wide one doesn't" (steps: VeryFewSteps) {
  keys = each("", wide_cells(), long_settings()) + steps.map(step => step.keys() + escape).join("")
  wide = figures_above_pictures(screen_after(keys, (200, 24)))
  for at, figures in figures_above_pictures(screen_after(keys, (each(80, 81), 24))) {
    for figure in figures { expect wide[at].has(figure) }
  }
}

test "both codes for Backspace do the same, whatever came before" (steps: VeryFewSteps) {
  keys = steps.map(step => step.keys()).join("") + each("", "12", "1,5\r", "?")
  expect screen_after(keys + "\x08") == screen_after(keys + "\x7f")
}
