// What a lens does to rays very close to its axis, which is what defines its focal length.
import ./surface { Color, Surface }

// `slope` is multiplied by the index of the material that the ray is in.
data NearRay { height: F64, slope: F64 }

const parallel = NearRay { height: 1.0, slope: 0.0 }
const through_vertex = NearRay { height: 0.0, slope: 1.0 }

// A focal length over 10 km counts as none. It's the small difference of large powers, so rounding
// leaves too few of its digits to report or to hold.
pub const longest = 1e7
const least_power = 1.0 / longest

// Returns the ray just after it has been bent by the last of these surfaces.
fn follow(surfaces: [Surface], color: Color, start: NearRay) -> NearRay {
  var height = start.height, slope = start.slope, index = 1.0, distance = 0.0
  for surface in surfaces {
    next_index = surface.glass.index(color)
    height += distance * slope / index
    slope -= height * surface.curvature * (next_index - index)
    (index, distance) = (next_index, surface.distance)
  }

  NearRay { height, slope }
}

// 1 / focal length, in green light.
pub fn power(surfaces: [Surface]) -> F64 { -follow(surfaces, :green, parallel).slope }

// It's negative for a lens that spreads light, and none for one that leaves it parallel.
pub fn focal_length(surfaces: [Surface]) -> F64? {
  strength = power(surfaces)
  if strength.is_finite() and strength.abs() >= least_power { 1.0 / strength } else { none }
}

// How far behind the last surface this color comes to a focus. It's negative if the light only
// seems to come from a point in front of that surface.
pub fn focus(surfaces: [Surface], color: Color) -> F64? {
  last = try surfaces.last()
  ray = follow(surfaces, color, parallel)
  distance = -ray.height * last.glass.index(color) / ray.slope
  if distance.is_finite() and ray.slope.abs() >= least_power { distance } else { none }
}

// How far behind the first surface the stop seems to be, seen from the front. A ray that's aimed
// there passes through the stop's center. It's none if the stop is at a focus, where no aim helps.
pub fn entrance_pupil(surfaces: [Surface], stop: Size) -> F64? {
  require stop < surfaces.size

  front = surfaces[..stop + 1]
  depth = follow(front, :green, through_vertex).height / follow(front, :green, parallel).height
  if depth.is_finite() { depth } else { none }
}
