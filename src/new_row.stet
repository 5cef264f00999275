// Where a new row goes, so that it changes nothing until it's edited.
import ./analysis { Analysis }
import ./beam
import ./lens { Lens }
import ./sensor { Sensor }

// It's spaced out behind this row if that disturbs nothing, and otherwise lies on this row.
pub fn added_after(lens: Lens, row: Size, sensor: Sensor) -> Lens {
  require row < lens.surfaces.size
  claim result.surfaces.size == lens.surfaces.size + 1

  spaced = lens.with_row_after(row)
  found = analysis.of(spaced)
  disturbs = crosses_a_surface(found, row + 1)
    or moves_a_beam(found, lens)
    or cuts_off_rays(found, lens)
    or moves_the_sensor(spaced, row + 1, sensor)
  if disturbs { lens.with_row_repeated(row) } else { spaced }
}

fn crosses_a_surface(found: Analysis, added: Size) -> Bool { found.crossings[added] is not none }

// The aim ignores rims, so a row can be in its way outside them, where no crossing is flagged.
fn moves_a_beam(found: Analysis, before: Lens) -> Bool {
  found.beams.any(sent => not sent.has_aim(beam.aim(before, sent.source)))
}

// The lens is only traced as it was if there's a loss to account for.
fn cuts_off_rays(found: Analysis, before: Lens) -> Bool {
  lost = found.tally.lost()
  lost > 0 and lost > analysis.of(before).tally.lost()
}

// The sensor's reach is measured from the last row, so a new one can bring a plane within it.
fn moves_the_sensor(spaced: Lens, added: Size, sensor: Sensor) -> Bool {
  added == spaced.surfaces.size - 1
    and sensor.target_in(spaced) is some(distance)
    and not distance.is_near(spaced.surfaces[added].distance, 1e-6)
}
