// Finds the sharpest plane: where the root mean square distance of the rays from the middle green
// ray of their beam is least.
//
// Behind the lens every ray is straight, so the sum of the squared distances is a parabola in the
// plane's distance. Its lowest point gives the answer exactly, with no search.
import ./beam { Offset, Source }
import ./lens { Lens }
import ./ray { Ray }
import ./surface { Color, Surface, widest }

// A ray that has left the lens. It's at (x, y) in the plane of the last surface's center, and its
// slopes are how far it moves across for each mm along the axis.
data Line { x: F64, y: F64, slope_x: F64, slope_y: F64 }

// How far behind the last surface the plane is. It's negative if the beams only seem to come from
// there, and none if no plane is sharper than another.
pub fn plane(lens: Lens) -> F64? { tightest(opened_up(lens)) }

// The lenses differ only in their widths, and in where the sensor is.
pub spec fn has_same_glass(lens: Lens, other: Lens) -> Bool {
  identical(other, Lens { ..lens, surfaces: other.surfaces })
    and other.surfaces.size == lens.surfaces.size
    and every row, surface in lens.surfaces {
      identical(other.surfaces[row].curvature, surface.curvature)
        and identical(other.surfaces[row].glass, surface.glass)
        and (row == lens.surfaces.size - 1
          or identical(other.surfaces[row].distance, surface.distance))
    }
}

pub proof fn no_width_or_sensor_moves_it(lens: Lens, other: Lens) {
  require has_same_glass(lens, other)
  claim identical(plane(lens), plane(other))
}

// The lens without the cells that mustn't matter: its widths, and where the sensor is now.
fn opened_up(lens: Lens) -> Lens {
  surfaces = List.filled_by(lens.surfaces.size, row => Surface {
    ..lens.surfaces[row],
    width: widest,
    distance: if row == lens.surfaces.size - 1 { 0.0 } else { lens.surfaces[row].distance },
  })

  Lens { ..lens, surfaces }
}

fn tightest(lens: Lens) -> F64? {
  // At a distance d, the sum is a constant + 2 * linear * d + quadratic * d * d.
  var linear = 0.0, quadratic = 0.0
  for source in Source.all {
    for gap in gaps(lens, source) {
      linear += gap.x * gap.slope_x + gap.y * gap.slope_y
      quadratic += gap.slope_x * gap.slope_x + gap.slope_y * gap.slope_y
    }
  }

  distance = -linear / quadratic
  if distance.is_finite() { distance } else { none }
}

// Each ray of a beam that leaves the lens, measured from the middle green one.
fn gaps(lens: Lens, source: Source) -> List<Line> {
  aimed = beam.aim(lens, source)
  center = leaving(lens, aimed, :green, beam.middle) else return []
  Color.all
    .flat_map(color => beam.pattern.filter_map(offset => leaving(lens, aimed, color, offset)))
    .map(line => Line {
      x: line.x - center.x,
      y: line.y - center.y,
      slope_x: line.slope_x - center.slope_x,
      slope_y: line.slope_y - center.slope_y,
    })
}

// Rays that are only cut off count too. Otherwise cutting them off would move the sensor, and with
// it the rays that still arrive, which could improve the score.
fn leaving(lens: Lens, aimed: Ray, color: Color, offset: Offset) -> Line? {
  Ray { from, heading } = try ray.unhindered(lens.surfaces, color, beam.start(lens, aimed, offset))
  (slope_x, slope_y) = (heading.x / heading.z, heading.y / heading.z)
  Line { x: from.x - from.z * slope_x, y: from.y - from.z * slope_y, slope_x, slope_y }
}
