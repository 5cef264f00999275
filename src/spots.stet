// Draws where each beam's rays land on the sensor, greatly enlarged.
import extra/tui { Frame, Style }
import ./beam { Beam }
import ./blur
import ./dots { Dots, Point }
import ./lens { Lens }
import ./number_text { first_that_fits, fixed, small_length }
import ./styles { alarm }
import ./surface { Color }
import ./tally

// Inks mix as light does, so a spot is white where the colors agree and tinted where they fringe.
// Red is bit 0, green is bit 1 and blue is bit 2.
const mixes: [tui.Color; 8] = [:usual, :red, :green, :yellow, :blue, :magenta, :cyan, :usual]

fn ink_of(color: Color) -> u8 { u8(1 << Int(color)) }

// The mm that one plot spans. It goes up by 1, 2 and 5, so that it holds still while a cell is
// nudged and the spots can be seen to grow or shrink.
pub fn span(beams: [Beam]) -> F64 {
  var widest = 0.0, decade = 0.001
  for beam in beams {
    for distance in blur.distances(beam) { widest = max(widest, 2.0 * distance) }
  }

  loop {
    for factor in [1.0, 2.0, 5.0] {
      if widest <= factor * decade { return factor * decade }
    }

    decade *= 10.0
  }
}

// The plots go side by side or one above another, whichever makes them larger.
pub fn draw(edit frame: Frame, lens: Lens, beams: [Beam; 3]) {
  is_stacked = min(frame.columns, frame.rows / 3 * 2) > min(frame.columns / 3, frame.rows * 2)
  (columns, rows) = if is_stacked {
    (frame.columns, frame.rows / 3)
  } else {
    (frame.columns / 3, frame.rows)
  }

  across = span(beams)
  for at, beam in beams {
    var plot = Frame.new((columns, rows))
    draw_spot(edit plot, beam, across)
    label(edit plot, beam, lens.field * beam.source.share)
    if is_stacked {
      frame.put_frame(0, at * rows, plot)
    } else {
      frame.put_frame(at * columns, 0, plot)
    }
  }
}

fn draw_spot(edit plot: Frame, beam: Beam, across: F64) {
  var picture = Dots.new(plot.columns, plot.rows)
  corner = picture.corner()

  // The top and bottom rows are left for the labels.
  scale = max(min(corner.x, corner.y - 8.0), 0.0) / across
  for shot in beam.shots {
    (x, y) = blur.offset(shot.fate, beam.center) else continue
    place = Point {
      x: (corner.x / 2.0).floor() + x * scale,
      y: (corner.y / 2.0).floor() - y * scale,
    }

    picture.plot(place, ink_of(shot.color))
  }

  picture.paint(edit plot, inks => Style { color: mixes[inks] })
}

// A spot's size leaves out its lost rays, so it's never shown without their count.
fn label(edit plot: Frame, beam: Beam, degrees: F64) {
  lost = tally.of(beam.shots).lost()
  room = plot.columns - 1  // This keeps it apart from the next spot's.
  size = match blur.spot_size([beam]) {
    some(length) => first_that_fits([small_length(length), "{fixed(length, 0)} mm", "…"], room)
    none => "no center"
  }

  centered(edit plot, 0, "{fixed(degrees, 1)}°", Style { dim: true })
  if lost == 0 { return centered(edit plot, plot.rows - 1, size, Style {}) }
  centered(edit plot, plot.rows - 2, size, alarm)
  centered(edit plot, plot.rows - 1, "{lost} lost", alarm)
}

fn centered(edit plot: Frame, row: Int, text: Str, style: Style) {
  plot.put(max(plot.columns - text.char_count(), 0) / 2, row, text, style)
}
