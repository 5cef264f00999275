// The lines that say how well the lens works.
import extra/term_ui as ui
import extra/tui { Run, Style }
import ./analysis { Analysis }
import ./blur
import ./fringe { Fringe }
import ./lens { Lens }
import ./number_text { first_that_fits, fixed, small_length }
import ./paraxial
import ./styles { alarm }
import ./tally { Tally }

const title_width = 7

const warning = Style { color: :yellow }

pub fn show(lens: Lens, found: Analysis, before: blur.Reading?, columns: Size) {
  line("Focus", focus_runs(lens))
  line("Blur", blur_runs(found, before, room: columns - title_width))
  line("Color", [Run { text: fringe_text(found.fringe) }])
  line("Rays", ray_runs(found.tally))
  if crossing_text(found.crossings) is some(text) { line("Fault", [Run { text, style: alarm }]) }
}

fn line(title: Str, take runs: List<Run>) {
  runs.insert(0, Run { text: title.pad_end(title_width), style: Style { bold: true } })
  ui.styled_text(runs)
}

fn focus_runs(lens: Lens) -> List<Run> {
  (some(length), some(focus)) = (
    paraxial.focal_length(lens.surfaces),
    paraxial.focus(lens.surfaces, :green),
  ) else return [Run { text: "no focal length: the light doesn't come to a focus", style: warning }]

  gap = lens.surfaces[lens.surfaces.size - 1].distance - focus
  place = if focus < 0.0 {
    Run { text: "no focus behind the lens", style: warning }
  } else if gap.abs() < 0.0005 {
    Run { text: "focus on the sensor" }
  } else {
    side = if gap > 0.0 { "before" } else { "behind" }
    Run { text: "focus {fixed(gap.abs(), 3)} mm {side} the sensor", style: warning }
  }

  speed = length.abs() / lens.beam
  [Run { text: "focal length {fixed(length, 3)} mm, f/{fixed(speed, 1)}, " }, place]
}

fn score_text(score: blur.Score) -> Text { small_length(F64(score.nanometers()) / 1e6) }

// If the line is too long, the figure after the verdict goes first, and then the blur of the rest.
fn blur_runs(found: Analysis, before: blur.Reading?, room: Int) -> List<Run> {
  now = found.reading()
  var score: List<Run> = [Run { text: "score {score_text(now.score)}" }], rest = List<Run>()
  if now.lost > 0 {
    score.push(Run { text: " with {now.lost} lost", style: alarm })
    if blur.spot_size(found.beams) is some(size) {
      rest.push(Run { text: ", rest {small_length(size)}" })
    }
  }

  var verdict = List<Run>(), figure = List<Run>()
  if before is some(earlier) {
    (said, text) = verdict_on(earlier, now)
    (verdict, figure) = ([said], [Run { ..said, text }])
  }

  for runs in [score + rest + verdict + figure, score + rest + verdict, score + verdict + figure] {
    if tui.row_width(runs) <= room { return runs }
  }

  score + verdict
}

// Returns the verdict, and the figure that follows it.
fn verdict_on(earlier: blur.Reading, now: blur.Reading) -> (Run, Text) {
  change = change_text(earlier.score, now.score)
  match blur.trend(earlier, now) {
    :better => (Run { text: "  ▼ better", style: Style { color: :green } }, change)
    :same => (Run { text: "  unchanged", style: Style { dim: true } }, "")
    :worse => (Run { text: "  ▲ worse", style: warning }, change)
    :loses_rays => (
      Run { text: "  ▲ {now.lost - earlier.lost} more lost", style: alarm },
      ", was {score_text(earlier.score)}",
    )
  }
}

// What follows "better" or "worse". Beside two scores that read alike, those look like a mistake,
// so the difference is given in place of the earlier score.
fn change_text(earlier: blur.Score, now: blur.Score) -> Text {
  if not read_alike(earlier, now) { return ", was {score_text(earlier)}" }

  // Two scores that are a hair apart can round down to different nanometers, so it takes the
  // unrounded ones to tell whether they're really 0.001 µm apart.
  if (now.unrounded_nanometers() - earlier.unrounded_nanometers()).abs() < 1.0 { return "" }

  // The figure comes from the same whole nanometers as the scores that are shown.
  " by {fixed(F64((now.nanometers() - earlier.nanometers()).abs()) / 1000.0, 3)} µm"
}

// A score just under 1 mm rounds up to "1000.0 µm", which a reader can't tell from "1.000 mm".
fn read_alike(first: blur.Score, second: blur.Score) -> Bool {
  texts = [first, second].map(score => score_text(score).replace("1000.0 µm", "1.000 mm"))
  texts[0] == texts[1]
}

fn fringe_text(fringe: Fringe) -> Text {
  axis = match fringe.along_axis {
    some(shift) =>
      "blue focuses {small_length(shift.abs())} {if shift < 0.0 { "behind" } else { "before" }} red"
    none => "no focus to compare"
  }

  edge = match fringe.at_edge {
    some(shift) =>
      "blue is {small_length(shift.abs())} {if shift < 0.0 { "inside" } else { "outside" }} red"
    none => "the central ray is lost"
  }

  "{axis}; at the edge, {edge}"
}

fn ray_runs(rays: Tally) -> List<Run> {
  losses = if rays.lost() == 0 {
    Run { text: "0 lost" }
  } else {
    Run {
      text: "{rays.lost()} lost ({rays.missed} missed, {rays.reflected} reflected)",
      style: alarm,
    }
  }

  [Run { text: "{rays.sent} sent = {rays.arrived} arrived + " }, losses]
}

// The table may be scrolled away from the rows that cross, so this is always on the screen.
fn crossing_text(crossings: [Int?]) -> Text? {
  row = try crossings.find_where(partner => partner is not none)
  other = try crossings[row]
  name = if other == crossings.size - 1 { "the sensor" } else { "row {other + 1}" }
  count = crossings.count(partner => partner is not none)
  "row {row + 1} crosses {name}{if count > 2 { " ({count} surfaces cross in all)" } else { "" }}"
}

// What's wrong with one row, for the table's last column. What doesn't fit in `room` is left out.
pub fn row_faults(found: Analysis, row: Size, room: Int) -> Run {
  var faults = List<Text>()
  if found.crossings[row] is some(other) {
    is_sensor = other == found.crossings.size - 1
    faults.push(if is_sensor { "crosses sensor" } else { "crosses {other + 1}" })
  }

  losses = found.by_row[row]
  if losses.missed > 0 { faults.push("{losses.missed} miss") }
  if losses.reflected > 0 { faults.push("{losses.reflected} reflect") }

  var wordings: List<Text> = [faults.join(", ")]
  for count in reverse 1..faults.size { wordings.push("{faults[..count].join(", ")} …") }
  wordings.append([if found.crossings[row] is none { "loses …" } else { "crosses …" }, "!"])
  Run { text: first_that_fits(wordings, room), style: alarm }
}
