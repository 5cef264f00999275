// The lines that say how well the lens works.
import extra/term_ui as ui
import extra/tui { Run, Style }
import ./lens { Lens }
import ./paraxial
import ./sheet { fixed }

const warning = Style { color: :yellow }

pub fn show(lens: Lens) { line("Focus", focus_runs(lens)) }

fn line(title: Str, take runs: List<Run>) {
  runs.insert(0, Run { text: title.pad_end(7), style: Style { bold: true } })
  ui.styled_text(runs)
}

fn focus_runs(lens: Lens) -> List<Run> {
  (some(length), some(focus)) = (
    paraxial.focal_length(lens.surfaces),
    paraxial.focus(lens.surfaces, :green),
  ) else return [Run { text: "no focal length: the light doesn't come to a focus", style: warning }]

  gap = lens.surfaces[lens.surfaces.size - 1].distance - focus
  place = if focus < 0.0 {
    Run { text: "no focus behind the lens", style: warning }
  } else if gap.abs() < 0.0005 {
    Run { text: "focus on the sensor" }
  } else {
    side = if gap > 0.0 { "before" } else { "behind" }
    Run { text: "focus {fixed(gap.abs(), 3)} mm {side} the sensor", style: warning }
  }

  speed = length.abs() / lens.beam
  [Run { text: "focal length {fixed(length, 3)} mm, f/{fixed(speed, 1)}, " }, place]
}
