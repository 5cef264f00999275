// A slow, plain version of the optics, written from README.md and NOTES.md. It shares only types
// with the program, so that one slip can't change both. It's for lenses of a camera's size.
import math { pi }
import ./lens { Lens }
import ./ray { Fate }
import ./surface { Color, Surface }

type Triple = [F64; 3]

fn dot(a: Triple, b: Triple) -> F64 { a[0] * b[0] + a[1] * b[1] + a[2] * b[2] }

// a + factor * b
fn along(a: Triple, factor: F64, b: Triple) -> Triple {
  [a[0] + factor * b[0], a[1] + factor * b[1], a[2] + factor * b[2]]
}

const origin: Triple = [0.0, 0.0, 0.0]

fn index_of(surface: Surface, color: Color) -> F64 {
  if color is :red { return surface.glass.red }
  if color is :blue { surface.glass.blue } else { surface.glass.green }
}

// Where a ray meets the near half of the surface whose center is at `vertex`, how far it went to
// get there, and the normal there. It works from the sphere's center and radius, and ignores the
// rim.
fn meeting(surface: Surface, vertex: F64, from: Triple, heading: Triple) -> (Triple, F64, Triple)? {
  if heading[2] <= 0.0 { return none }
  var length = (vertex - from[2]) / heading[2], normal: Triple = [0.0, 0.0, 1.0]
  if surface.curvature != 0.0 {
    radius = 1.0 / surface.curvature
    to_center = along([0.0, 0.0, vertex + radius], -1.0, from)
    nearest = dot(to_center, heading)
    across = along(to_center, -nearest, heading)
    clearance = dot(across, across).sqrt() - radius.abs()
    if clearance > 1e-9 { return none }

    // A ray within 1e-9 mm of a tangent just touches.
    half_chord = if clearance < -1e-9 {
      (radius * radius - dot(across, across)).sqrt()
    } else {
      0.0
    }

    length = nearest - half_chord.copysign(radius)
    normal = along(origin, 1.0 / radius, along(to_center, -length, heading))
  }

  if normal[2] < -1e-9 * surface.curvature.abs() { return none }
  (along(from, length, heading), length, normal)
}

// The part of the heading that runs along the surface is scaled by the ratio of the indexes.
fn refracted(heading: Triple, normal: Triple, index: F64, next_index: F64) -> Triple? {
  if next_index == index { return heading }
  sideways = along(origin, index / next_index, along(heading, -dot(heading, normal), normal))
  if dot(sideways, sideways) > 1.0 { return none }
  along(sideways, (1.0 - dot(sideways, sideways)).sqrt(), normal)
}

// Every place is measured from the first surface.
fn fate_of(surfaces: [Surface], color: Color, start: Triple, start_heading: Triple) -> Fate {
  var place = start, heading = start_heading, vertex = 0.0, index = 1.0
  for row, surface in surfaces {
    missed: Fate = :lost(row, :missed)
    (point, length, normal) = meeting(surface, vertex, place, heading) else return missed
    is_outside = point[0].hypot(point[1]) > surface.width / 2.0 + 1e-9
    if is_outside or (row > 0 and length < -1e-9) { return missed }

    next_index = index_of(surface, color)
    heading = refracted(heading, normal, index, next_index) else return :lost(row, :reflected)
    (place, vertex, index) = (point, vertex + surface.distance, next_index)
  }

  if heading[2] <= 0.0 or place[2] > vertex + 1e-9 { return :lost(surfaces.size, :missed) }
  landing = along(place, (vertex - place[2]) / heading[2], heading)
  :arrived(landing[0], landing[1])
}

// How a ray meets the stop's surface, or the row that loses it. `slant` is the sine of its angle to
// the axis as it gets there.
pub type AtStop = met(height: F64, slant: F64) | lost(row: Size)

// Follows a green ray to the stop, as if there were no rims. It comes in at `angle`, in radians,
// and at this height above the first surface's center.
pub fn at_stop(lens: Lens, angle: F64, height: F64) -> AtStop {
  var place = [0.0, height, 0.0], heading = [0.0, angle.sin(), angle.cos()]
  var vertex = 0.0, index = 1.0
  for row, surface in lens.surfaces[..=lens.stop] {
    (point, length, normal) = meeting(surface, vertex, place, heading) else return :lost(row)
    if row > 0 and length < -1e-9 { return :lost(row) }
    if row < lens.stop {
      heading = refracted(heading, normal, index, surface.glass.green) else return :lost(row)
    }

    (place, vertex, index) = (point, vertex + surface.distance, surface.glass.green)
  }

  :met(place[1], heading[1].abs())
}

type Side = above | below | lost(row: Size)

fn side_of_stop(lens: Lens, angle: F64, height: F64) -> Side {
  match at_stop(lens, angle, height) {
    :met(y, _) => if y > 0.0 { :above } else { :below }
    :lost(row) => :lost(row)
  }
}

// Rays can dip across the stop's center and back between two heights. So wherever one of these
// heights comes nearer to it than both its neighbors, this adds the height at which the rays turn.
fn with_turns(lens: Lens, angle: F64, heights: [F64]) -> List<F64> {
  misses = heights.map(height => miss_at_stop(lens, angle, height))
  var turns = List<F64>()
  for at in 1..heights.size - 1 {
    side = (1.0).copysign(misses[at])
    if not (misses[at].abs() < side * misses[at - 1] and misses[at].abs() < side * misses[at + 1]) {
      continue
    }

    var low = heights[at - 1], high = heights[at + 1]
    for _ in 0..40 {
      (first, second) = (low + (high - low) / 3.0, high - (high - low) / 3.0)
      gain = miss_at_stop(lens, angle, first) - miss_at_stop(lens, angle, second)
      if side * gain > 0.0 { low = first } else { high = second }
    }

    turns.push(low)
  }

  (heights + turns).sorted_by(height => height)
}

// It's NaN for a ray that doesn't get there.
fn miss_at_stop(lens: Lens, angle: F64, height: F64) -> F64 {
  if at_stop(lens, angle, height) is :met(y, _) { y } else { F64.nan() }
}

// The height of the ray that comes in at this angle and goes through the stop's center. Of several,
// it's the one that slants least there. This tries heights up to 5 m from the axis, and closes in
// on each place where the rays change sides.
pub fn height_through_stop(lens: Lens, angle: F64) -> F64? {
  heights =
    with_turns(lens, angle, List.filled_by(1001, at => 5.0 * (F64(at - 500) * 0.0152).sinh()))
  sides = heights.map(height => side_of_stop(lens, angle, height))
  var found = List<(F64, F64)>()
  for at in 1..heights.size {
    var low = heights[at - 1], low_side = sides[at - 1]
    while low_side != sides[at] {
      var high = heights[at]
      for _ in 0..50 {
        middle = (low + high) / 2.0
        if side_of_stop(lens, angle, middle) == low_side { low = middle } else { high = middle }
      }

      if at_stop(lens, angle, high) is :met(y, slant) and y.abs() <= 1e-6 {
        found.push((high, slant))
      }

      (low, low_side) = (high, side_of_stop(lens, angle, high))
    }
  }

  found.min_by(ray => ray.1).map(ray => ray.0)
}

// The height and the true slope of a ray near the axis, just behind the last of these surfaces.
fn near_axis(surfaces: [Surface], color: Color, start: (F64, F64)) -> (F64, F64) {
  var height = start.0, slope = start.1, index = 1.0
  for row, surface in surfaces {
    if row > 0 { height += slope * surfaces[row - 1].distance }
    tilt = height * surface.curvature
    slope = (slope + tilt) * index / index_of(surface, color) - tilt
    index = index_of(surface, color)
  }

  (height, slope)
}

// 1 / focal length.
pub fn power(surfaces: [Surface]) -> F64 {
  -near_axis(surfaces, :green, (1.0, 0.0)).1 * surfaces[surfaces.size - 1].glass.green
}

// How far behind the last surface a color comes to a focus.
pub fn focus(surfaces: [Surface], color: Color) -> F64 {
  (height, slope) = near_axis(surfaces, color, (1.0, 0.0))
  -height / slope
}

// A beam on its way into a lens. `height` is that of its middle, above the first surface's center.
pub data Light { lens: Lens, angle: F64, height: F64 }

pub fn aimed(lens: Lens, share: F64) -> Light {
  angle = lens.field * share * pi / 180.0
  if angle == 0.0 { return Light { lens, angle, height: 0.0 } }
  if height_through_stop(lens, angle) is some(height) { return Light { lens, angle, height } }

  // No ray goes through the stop's center, so aim as if the beam were near the axis.
  to_stop = lens.surfaces[..=lens.stop]
  by_slope = near_axis(to_stop, :green, (0.0, angle.tan())).0
  by_height = near_axis(to_stop, :green, (1.0, 0.0)).0
  Light { lens, angle, height: if by_height == 0.0 { 0.0 } else { -by_slope / by_height } }
}

// What becomes of one ray. `x` and `y` are in radii of the beam, from its middle.
pub fn Light.shoot(self, color: Color, x: F64, y: F64) -> Fate {
  start = [x * @lens.beam / 2.0, @height + y * @lens.beam / 2.0, 0.0]
  fate_of(@lens.surfaces, color, start, [0.0, @angle.sin(), @angle.cos()])
}

// Each beam's part of the field angle.
pub const shares = [0.0, 0.7, 1.0]

// Where a beam's 61 rays are: the middle one, and then each ring, clockwise from its top.
fn places() -> List<(F64, F64)> {
  var found: List<(F64, F64)> = [(0.0, 0.0)]
  for (radius, count) in [(0.25, 6), (0.5, 12), (0.75, 18), (1.0, 24)] {
    for spoke in 0..count {
      turn = 2.0 * pi * F64(spoke) / F64(count)
      found.push((radius * turn.sin(), radius * turn.cos()))
    }
  }

  found
}

pub fn Light.fates(self, color: Color) -> List<Fate> {
  places().map(((x, y)) => @shoot(color, x, y))
}

// In mm.
pub fn blur(lens: Lens) -> F64 {
  var total = 0.0
  for share in shares {
    light = aimed(lens, share)
    center = light.shoot(:green, 0.0, 0.0)
    for fate in Color.all.flat_map(color => light.fates(color)) {
      distance = match (fate, center) {
        (:arrived(x, y), :arrived(center_x, center_y)) => (x - center_x).hypot(y - center_y)
        else => 10.0
      }

      total += min(distance, 10.0).powi(2)
    }
  }

  (total / 549.0).sqrt()
}

// The blur of the rays that arrive, in the beams whose middle green ray does, in mm.
pub fn rest(lens: Lens) -> F64? {
  var total = 0.0, count = 0
  for share in shares {
    light = aimed(lens, share)
    :arrived(center_x, center_y) = light.shoot(:green, 0.0, 0.0) else continue
    for fate in Color.all.flat_map(color => light.fates(color)) {
      :arrived(x, y) = fate else continue
      total += (x - center_x).powi(2) + (y - center_y).powi(2)
      count += 1
    }
  }

  if count > 0 { (total / F64(count)).sqrt() } else { none }
}

// A ray behind the lens, measured from the last surface's center.
data Exit { place: Triple, heading: Triple }

// Only a surface that has different indexes on its two sides can lose the ray, and not by its rim.
fn Light.exit(self, color: Color, x: F64, y: F64) -> Exit? {
  var place = [x * @lens.beam / 2.0, @height + y * @lens.beam / 2.0, 0.0]
  var heading = [0.0, @angle.sin(), @angle.cos()], vertex = 0.0, index = 1.0, is_bent = false
  for row, surface in @lens.surfaces {
    if index_of(surface, color) != index {
      (point, length, normal) = try meeting(surface, vertex, place, heading)
      if length < -1e-9 and is_bent { return none }
      if heading[..2] != [0.0, 0.0] or normal[..2] != [0.0, 0.0] { is_bent = true }
      heading = try refracted(heading, normal, index, index_of(surface, color))
      (place, index) = (point, index_of(surface, color))
    }

    if row < @lens.surfaces.size - 1 { vertex += surface.distance }
  }

  if heading[2] <= 0.0 { return none }
  Exit { place: along(place, -vertex, [0.0, 0.0, 1.0]), heading }
}

fn Exit.at(self, distance: F64) -> Triple {
  along(@place, (distance - @place[2]) / @heading[2], @heading)
}

// The sum of the squared distances between the rays of each pair, this far behind the lens.
fn spread(pairs: [(Exit, Exit)], distance: F64) -> F64 {
  var total = 0.0
  for (exit, center) in pairs {
    offset = along(exit.at(distance), -1.0, center.at(distance))
    total += offset[0].powi(2) + offset[1].powi(2)
  }

  total
}

// Closes in on the plane where the rays are tightest. It's none if that's over 10 m from the lens.
pub fn sharpest_plane(lights: [Light]) -> F64? {
  var pairs = List<(Exit, Exit)>()
  for light in lights {
    center = light.exit(:green, 0.0, 0.0) else continue
    for color in Color.all {
      for (x, y) in places() {
        if light.exit(color, x, y) is some(exit) { pairs.push((exit, center)) }
      }
    }
  }

  var low = -20_000.0, high = 20_000.0
  for _ in 0..50 {
    middle = (low + high) / 2.0
    is_tighter_behind = spread(pairs, middle + 100.0) < spread(pairs, middle - 100.0)
    if is_tighter_behind { low = middle } else { high = middle }
  }

  if low.abs() <= 10_000.0 { low } else { none }
}
