// A whole lens, and the light that's sent into it from a subject at infinity.
import ./surface { Distance, Surface, Width }

// Degrees from the axis.
pub type FieldAngle = F64 where 0.0 <= it <= 89.0

pub data Lens {
  // From the subject's side to the sensor's.
  surfaces: List<Surface>,
  // The row whose center each beam is aimed at.
  stop: Size,
  // The diameter of each beam.
  beam: Width,
  // The angle of the beam from the edge of the picture.
  field: FieldAngle,
} where stop < surfaces.size

pub fn Lens.with_sensor_at(self, distance: Distance) -> Lens {
  var moved = self
  moved.surfaces[@surfaces.size - 1].distance = distance
  moved
}

// Adds a surface halfway to the next one. It has the same glass on both sides, so it bends nothing
// until it's edited, and a shape between its neighbors', so that it usually fits between them.
pub fn Lens.with_row_after(self, row: Size) -> Lens {
  require row < @surfaces.size
  claim result.surfaces.size == @surfaces.size + 1

  front = @surfaces[row]

  // Light spreads toward the sensor, so a new last surface stays near the lens and is a bit wider.
  wider = Width.of(front.width * 1.25) else front.width
  (gap, back) = match @surfaces.get(row + 1) {
    some(next) => (front.distance / 2.0, next)
    none => (min(front.distance / 2.0, 2.0), Surface { ..front, curvature: 0.0, width: wider })
  }

  @with_inserted(row, gap, Surface {
    curvature: (front.curvature + back.curvature) / 2.0,
    width: max(front.width, back.width),
    distance: front.distance - gap,
    glass: front.glass,
  })
}

// Adds a surface that lies exactly on this row's, where there's always room for it.
pub fn Lens.with_row_repeated(self, row: Size) -> Lens {
  require row < @surfaces.size
  claim result.surfaces.size == @surfaces.size + 1

  @with_inserted(row, 0.0, @surfaces[row])
}

// Puts a surface `gap` behind this row's.
fn Lens.with_inserted(self, row: Size, gap: Distance, added: Surface) -> Lens {
  require row < @surfaces.size
  claim result.surfaces.size == @surfaces.size + 1

  var surfaces = copy @surfaces
  surfaces[row].distance = gap
  surfaces.insert(row + 1, added)
  Lens { ..self, surfaces, stop: if @stop > row { @stop + 1 } else { @stop } }
}

// The other surfaces stay where they are. Returns none if that leaves a distance out of range.
pub fn Lens.without_row(self, row: Size) -> Lens? {
  require row < @surfaces.size, @surfaces.size > 1
  claim if result is some(shorter) { shorter.surfaces.size == @surfaces.size - 1 }

  var surfaces = copy @surfaces
  removed = surfaces.remove(row)
  if row > 0 {
    surfaces[row - 1].distance = try Distance.of(surfaces[row - 1].distance + removed.distance)
  }

  Lens { ..self, surfaces, stop: if @stop >= row { max(@stop - 1, 0) } else { @stop } }
}
