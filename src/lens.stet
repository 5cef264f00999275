// A whole lens, and the light that's sent into it from a subject at infinity.
import ./surface { Surface, Width }

// Degrees from the axis.
pub type FieldAngle = F64 where 0.0 <= it <= 89.0

pub data Lens {
  // From the subject's side to the sensor's.
  surfaces: List<Surface>,
  // The row whose center each beam is aimed at.
  stop: Size,
  // The diameter of each beam.
  beam: Width,
  // The angle of the beam from the edge of the picture.
  field: FieldAngle,
} where stop < surfaces.size
