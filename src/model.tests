// A slow, plain version of the optics, written from README.md and NOTES.md. It shares only types
// with the program, so that one slip can't change both. It's for lenses of a camera's size.
import math { pi }
import ./lens { Lens }
import ./ray { Fate }
import ./surface { Color, Surface }

type Triple = [F64; 3]

fn dot(a: Triple, b: Triple) -> F64 { a[0] * b[0] + a[1] * b[1] + a[2] * b[2] }

// a + factor * b
fn along(a: Triple, factor: F64, b: Triple) -> Triple {
  [a[0] + factor * b[0], a[1] + factor * b[1], a[2] + factor * b[2]]
}

const origin: Triple = [0.0, 0.0, 0.0]

fn index_of(surface: Surface, color: Color) -> F64 {
  if color is :red { return surface.glass.red }
  if color is :blue { surface.glass.blue } else { surface.glass.green }
}

// Works from each sphere's center and radius, with every place measured from the first surface.
fn fate_of(surfaces: [Surface], color: Color, start: Triple, start_heading: Triple) -> Fate {
  var place = start, heading = start_heading, vertex = 0.0, index = 1.0
  for row, surface in surfaces {
    missed: Fate = :lost(row, :missed)
    if heading[2] <= 0.0 { return missed }
    var length = (vertex - place[2]) / heading[2], normal: Triple = [0.0, 0.0, 1.0]
    if surface.curvature != 0.0 {
      radius = 1.0 / surface.curvature
      to_center = along([0.0, 0.0, vertex + radius], -1.0, place)
      nearest = dot(to_center, heading)
      across = along(to_center, -nearest, heading)
      clearance = dot(across, across).sqrt() - radius.abs()
      if clearance > 1e-9 { return missed }

      // A ray within 1e-9 mm of a tangent just touches.
      half_chord = if clearance < -1e-9 {
        (radius * radius - dot(across, across)).sqrt()
      } else {
        0.0
      }

      length = nearest - half_chord.copysign(radius)
      normal = along(origin, 1.0 / radius, along(to_center, -length, heading))
    }

    place = along(place, length, heading)
    is_outside = place[0].hypot(place[1]) > surface.width / 2.0 + 1e-9
    is_on_far_half = normal[2] < -1e-9 * surface.curvature.abs()
    if is_outside or is_on_far_half or (row > 0 and length < -1e-9) { return missed }

    // The part of the heading that runs along the surface is scaled by the ratio of the indexes.
    next_index = index_of(surface, color)
    if next_index != index {
      sideways = along(origin, index / next_index, along(heading, -dot(heading, normal), normal))
      if dot(sideways, sideways) > 1.0 { return :lost(row, :reflected) }
      heading = along(sideways, (1.0 - dot(sideways, sideways)).sqrt(), normal)
    }

    (vertex, index) = (vertex + surface.distance, next_index)
  }

  if heading[2] <= 0.0 or place[2] > vertex + 1e-9 { return :lost(surfaces.size, :missed) }
  landing = along(place, (vertex - place[2]) / heading[2], heading)
  :arrived(landing[0], landing[1])
}

// The height and the true slope of a ray near the axis, just behind the last of these surfaces.
fn near_axis(surfaces: [Surface], color: Color, start: (F64, F64)) -> (F64, F64) {
  var height = start.0, slope = start.1, index = 1.0
  for row, surface in surfaces {
    if row > 0 { height += slope * surfaces[row - 1].distance }
    tilt = height * surface.curvature
    slope = (slope + tilt) * index / index_of(surface, color) - tilt
    index = index_of(surface, color)
  }

  (height, slope)
}

// 1 / focal length.
pub fn power(surfaces: [Surface]) -> F64 {
  -near_axis(surfaces, :green, (1.0, 0.0)).1 * surfaces[surfaces.size - 1].glass.green
}

// How far behind the last surface a color comes to a focus.
pub fn focus(surfaces: [Surface], color: Color) -> F64 {
  (height, slope) = near_axis(surfaces, color, (1.0, 0.0))
  -height / slope
}

// What becomes of one ray. `x` and `y` are in radii of the beam, from its middle.
pub fn shoot(lens: Lens, share: F64, color: Color, x: F64, y: F64) -> Fate {
  angle = lens.field * share * pi / 180.0

  // Find the height on the first surface of the ray that goes on through the center of the stop.
  to_stop = lens.surfaces[..=lens.stop]
  by_slope = near_axis(to_stop, :green, (0.0, angle.tan())).0
  by_height = near_axis(to_stop, :green, (1.0, 0.0)).0
  aimed = if by_height == 0.0 { 0.0 } else { -by_slope / by_height }
  start = [x * lens.beam / 2.0, aimed + y * lens.beam / 2.0, 0.0]
  fate_of(lens.surfaces, color, start, [0.0, angle.sin(), angle.cos()])
}

// Each beam's part of the field angle.
pub const shares = [0.0, 0.7, 1.0]

// A beam's 61 rays of one color: the middle one, and then each ring, clockwise from its top.
pub fn fates(lens: Lens, share: F64, color: Color) -> List<Fate> {
  var found: List<Fate> = [shoot(lens, share, color, 0.0, 0.0)]
  for (radius, count) in [(0.25, 6), (0.5, 12), (0.75, 18), (1.0, 24)] {
    for spoke in 0..count {
      turn = 2.0 * pi * F64(spoke) / F64(count)
      found.push(shoot(lens, share, color, radius * turn.sin(), radius * turn.cos()))
    }
  }

  found
}

// In mm.
pub fn blur(lens: Lens) -> F64 {
  var total = 0.0
  for share in shares {
    center = shoot(lens, share, :green, 0.0, 0.0)
    for fate in Color.all.flat_map(color => fates(lens, share, color)) {
      distance = match (fate, center) {
        (:arrived(x, y), :arrived(center_x, center_y)) => (x - center_x).hypot(y - center_y)
        else => 10.0
      }

      total += min(distance, 10.0).powi(2)
    }
  }

  (total / 549.0).sqrt()
}
