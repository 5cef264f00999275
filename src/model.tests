// A slow, plain version of the optics, written from README.md and NOTES.md. It shares only types
// with the program, so that one slip can't change both. It's for lenses of a camera's size.
import math { pi }
import ./lens { Lens }
import ./ray { Fate }
import ./surface { Color, Surface }

type Triple = [F64; 3]

fn dot(a: Triple, b: Triple) -> F64 { a[0] * b[0] + a[1] * b[1] + a[2] * b[2] }

// a + factor * b
fn along(a: Triple, factor: F64, b: Triple) -> Triple {
  [a[0] + factor * b[0], a[1] + factor * b[1], a[2] + factor * b[2]]
}

const origin: Triple = [0.0, 0.0, 0.0]

fn index_of(surface: Surface, color: Color) -> F64 {
  if color is :red { return surface.glass.red }
  if color is :blue { surface.glass.blue } else { surface.glass.green }
}

// Where a ray meets the near half of the surface whose center is at `vertex`, how far it went to
// get there, and the normal there. It works from the sphere's center and radius, and ignores the
// rim.
fn meeting(surface: Surface, vertex: F64, from: Triple, heading: Triple) -> (Triple, F64, Triple)? {
  if heading[2] <= 0.0 { return none }
  var length = (vertex - from[2]) / heading[2], normal: Triple = [0.0, 0.0, 1.0]
  if surface.curvature != 0.0 {
    radius = 1.0 / surface.curvature
    to_center = along([0.0, 0.0, vertex + radius], -1.0, from)
    nearest = dot(to_center, heading)
    across = along(to_center, -nearest, heading)
    clearance = dot(across, across).sqrt() - radius.abs()
    if clearance > 1e-9 { return none }

    // A ray within 1e-9 mm of a tangent just touches.
    half_chord = if clearance < -1e-9 {
      (radius * radius - dot(across, across)).sqrt()
    } else {
      0.0
    }

    length = nearest - half_chord.copysign(radius)
    normal = along(origin, 1.0 / radius, along(to_center, -length, heading))
  }

  if normal[2] < -1e-9 * surface.curvature.abs() { return none }
  (along(from, length, heading), length, normal)
}

// The part of the heading that runs along the surface is scaled by the ratio of the indexes.
fn refracted(heading: Triple, normal: Triple, index: F64, next_index: F64) -> Triple? {
  if next_index == index { return heading }
  sideways = along(origin, index / next_index, along(heading, -dot(heading, normal), normal))
  if dot(sideways, sideways) > 1.0 { return none }
  along(sideways, (1.0 - dot(sideways, sideways)).sqrt(), normal)
}

// Every place is measured from the first surface.
fn fate_of(surfaces: [Surface], color: Color, start: Triple, start_heading: Triple) -> Fate {
  var place = start, heading = start_heading, vertex = 0.0, index = 1.0
  for row, surface in surfaces {
    missed: Fate = :lost(row, :missed)
    (point, length, normal) = meeting(surface, vertex, place, heading) else return missed
    is_outside = point[0].hypot(point[1]) > surface.width / 2.0 + 1e-9
    if is_outside or (row > 0 and length < -1e-9) { return missed }

    next_index = index_of(surface, color)
    heading = refracted(heading, normal, index, next_index) else return :lost(row, :reflected)
    (place, vertex, index) = (point, vertex + surface.distance, next_index)
  }

  if heading[2] <= 0.0 or place[2] > vertex + 1e-9 { return :lost(surfaces.size, :missed) }
  landing = along(place, (vertex - place[2]) / heading[2], heading)
  :arrived(landing[0], landing[1])
}

// How a ray meets the stop's surface, or the row that loses it. `slant` is the sine of its angle to
// the axis as it gets there.
pub type AtStop = met(height: F64, slant: F64) | lost(row: Size)

// Follows a green ray to the stop, as if there were no rims. It comes in at `angle`, in radians,
// and at this height above the first surface's center.
pub fn at_stop(lens: Lens, angle: F64, height: F64) -> AtStop {
  var place = [0.0, height, 0.0], heading = [0.0, angle.sin(), angle.cos()]
  var vertex = 0.0, index = 1.0
  for row, surface in lens.surfaces[..=lens.stop] {
    (point, length, normal) = meeting(surface, vertex, place, heading) else return :lost(row)
    if row > 0 and length < -1e-9 { return :lost(row) }
    if row < lens.stop {
      heading = refracted(heading, normal, index, surface.glass.green) else return :lost(row)
    }

    (place, vertex, index) = (point, vertex + surface.distance, surface.glass.green)
  }

  :met(place[1], heading[1].abs())
}

type Side = above | below | lost(row: Size)

fn side_of_stop(lens: Lens, angle: F64, height: F64) -> Side {
  match at_stop(lens, angle, height) {
    :met(y, _) => if y > 0.0 { :above } else { :below }
    :lost(row) => :lost(row)
  }
}

// Rays can dip across the stop's center and back between two heights. So wherever one of these
// heights comes nearer to it than both its neighbors, this adds the height at which the rays turn.
fn with_turns(lens: Lens, angle: F64, heights: [F64]) -> List<F64> {
  misses = heights.map(height => miss_at_stop(lens, angle, height))
  var turns = List<F64>()
  for at in 1..heights.size - 1 {
    side = (1.0).copysign(misses[at])
    if not (misses[at].abs() < side * misses[at - 1] and misses[at].abs() < side * misses[at + 1]) {
      continue
    }

    var low = heights[at - 1], high = heights[at + 1]
    for _ in 0..40 {
      (first, second) = (low + (high - low) / 3.0, high - (high - low) / 3.0)
      gain = miss_at_stop(lens, angle, first) - miss_at_stop(lens, angle, second)
      if side * gain > 0.0 { low = first } else { high = second }
    }

    turns.push(low)
  }

  (heights + turns).sorted_by(height => height)
}

// It's NaN for a ray that doesn't get there.
fn miss_at_stop(lens: Lens, angle: F64, height: F64) -> F64 {
  if at_stop(lens, angle, height) is :met(y, _) { y } else { F64.nan() }
}

// The height of the ray that comes in at this angle and goes through the stop's center. Of several,
// it's the one that slants least there. This tries heights up to 5 m from the axis, and closes in
// on each place where the rays change sides.
pub fn height_through_stop(lens: Lens, angle: F64) -> F64? {
  heights =
    with_turns(lens, angle, List.filled_by(1001, at => 5.0 * (F64(at - 500) * 0.0152).sinh()))
  sides = heights.map(height => side_of_stop(lens, angle, height))
  var found = List<(F64, F64)>()
  for at in 1..heights.size {
    var low = heights[at - 1], low_side = sides[at - 1]
    while low_side != sides[at] {
      var high = heights[at]
      for _ in 0..50 {
        middle = (low + high) / 2.0
        if side_of_stop(lens, angle, middle) == low_side { low = middle } else { high = middle }
      }

      if at_stop(lens, angle, high) is :met(y, slant) and y.abs() <= 1e-6 {
        found.push((high, slant))
      }

      (low, low_side) = (high, side_of_stop(lens, angle, high))
    }
  }

  found.min_by(ray => ray.1).map(ray => ray.0)
}

// The height and the true slope of a ray near the axis, just behind the last of these surfaces.
fn near_axis(surfaces: [Surface], color: Color, start: (F64, F64)) -> (F64, F64) {
  var height = start.0, slope = start.1, index = 1.0
  for row, surface in surfaces {
    if row > 0 { height += slope * surfaces[row - 1].distance }
    tilt = height * surface.curvature
    slope = (slope + tilt) * index / index_of(surface, color) - tilt
    index = index_of(surface, color)
  }

  (height, slope)
}

// 1 / focal length.
pub fn power(surfaces: [Surface]) -> F64 {
  -near_axis(surfaces, :green, (1.0, 0.0)).1 * surfaces[surfaces.size - 1].glass.green
}

// How far behind the last surface a color comes to a focus.
pub fn focus(surfaces: [Surface], color: Color) -> F64 {
  (height, slope) = near_axis(surfaces, color, (1.0, 0.0))
  -height / slope
}

// A beam on its way into a lens. `height` is that of its middle, above the first surface's center.
pub data Light { lens: Lens, angle: F64, height: F64 }

pub fn aimed(lens: Lens, share: F64) -> Light {
  angle = lens.field * share * pi / 180.0
  if angle == 0.0 { return Light { lens, angle, height: 0.0 } }
  if height_through_stop(lens, angle) is some(height) { return Light { lens, angle, height } }

  // No ray goes through the stop's center, so aim as if the beam were near the axis.
  to_stop = lens.surfaces[..=lens.stop]
  by_slope = near_axis(to_stop, :green, (0.0, angle.tan())).0
  by_height = near_axis(to_stop, :green, (1.0, 0.0)).0
  Light { lens, angle, height: if by_height == 0.0 { 0.0 } else { -by_slope / by_height } }
}

// What becomes of one ray. `x` and `y` are in radii of the beam, from its middle.
pub fn Light.shoot(self, color: Color, x: F64, y: F64) -> Fate {
  start = [x * @lens.beam / 2.0, @height + y * @lens.beam / 2.0, 0.0]
  fate_of(@lens.surfaces, color, start, [0.0, @angle.sin(), @angle.cos()])
}

// Each beam's part of the field angle.
pub const shares = [0.0, 0.7, 1.0]

// Where a beam's 61 rays are: the middle one, and then each ring, clockwise from its top.
fn places() -> List<(F64, F64)> {
  var found: List<(F64, F64)> = [(0.0, 0.0)]
  for (radius, count) in [(0.25, 6), (0.5, 12), (0.75, 18), (1.0, 24)] {
    for spoke in 0..count {
      turn = 2.0 * pi * F64(spoke) / F64(count)
      found.push((radius * turn.sin(), radius * turn.cos()))
    }
  }

  found
}

pub fn Light.fates(self, color: Color) -> List<Fate> {
  places().map(((x, y)) => @shoot(color, x, y))
}

// In mm.
pub fn blur(lens: Lens) -> F64 {
  var total = 0.0
  for share in shares {
    light = aimed(lens, share)
    center = light.shoot(:green, 0.0, 0.0)
    for fate in Color.all.flat_map(color => light.fates(color)) {
      distance = match (fate, center) {
        (:arrived(x, y), :arrived(center_x, center_y)) => (x - center_x).hypot(y - center_y)
        else => 10.0
      }

      total += min(distance, 10.0).powi(2)
    }
  }

  (total / 549.0).sqrt()
}

// The blur of the rays that arrive, in the beams whose middle green ray does, in mm.
pub fn rest(lens: Lens) -> F64? {
  var total = 0.0, count = 0
  for share in shares {
    light = aimed(lens, share)
    :arrived(center_x, center_y) = light.shoot(:green, 0.0, 0.0) else continue
    for fate in Color.all.flat_map(color => light.fates(color)) {
      :arrived(x, y) = fate else continue
      total += (x - center_x).powi(2) + (y - center_y).powi(2)
      count += 1
    }
  }

  if count > 0 { (total / F64(count)).sqrt() } else { none }
}

// A ray behind the lens, measured from the last surface's center.
data Exit { place: Triple, heading: Triple }

// It's none if the ray is lost before it gets to the sensor, wherever that is.
fn Light.exit(self, color: Color, x: F64, y: F64) -> Exit? {
  var place = [x * @lens.beam / 2.0, @height + y * @lens.beam / 2.0, 0.0]
  var heading = [0.0, @angle.sin(), @angle.cos()], vertex = 0.0, index = 1.0
  for row, surface in @lens.surfaces {
    (point, length, normal) = try meeting(surface, vertex, place, heading)
    is_outside = point[0].hypot(point[1]) > surface.width / 2.0 + 1e-9
    if is_outside or (row > 0 and length < -1e-9) { return none }
    heading = try refracted(heading, normal, index, index_of(surface, color))
    (place, index) = (point, index_of(surface, color))
    if row < @lens.surfaces.size - 1 { vertex += surface.distance }
  }

  if heading[2] <= 0.0 { return none }
  Exit { place: along(place, -vertex, [0.0, 0.0, 1.0]), heading }
}

fn Exit.at(self, distance: F64) -> Triple {
  along(@place, (distance - @place[2]) / @heading[2], @heading)
}

// A ray that leaves the lens, with the middle green one of its beam.
data Pair { exit: Exit, center: Exit, is_middle: Bool }

fn pairs_of(lights: [Light]) -> List<Pair> {
  var pairs = List<Pair>()
  for light in lights {
    center = light.exit(:green, 0.0, 0.0) else continue
    for color in Color.all {
      for (x, y) in places() {
        exit = light.exit(color, x, y) else continue
        pairs.push(Pair { exit, center, is_middle: (x, y) == (0.0, 0.0) })
      }
    }
  }

  pairs
}

// How much further apart the two rays get for each mm along the axis.
fn Pair.drift(self) -> Triple {
  slope = along(origin, 1.0 / @exit.heading[2], @exit.heading)
  drift = along(slope, -1.0 / @center.heading[2], @center.heading)

  // Behind a window, two colors are parallel but for the last digit.
  if dot(drift, drift).sqrt() < 1e-13 { origin } else { drift }
}

// Subtracting two places that are meters from the axis would leave too few digits.
fn Pair.offset(self, distance: F64) -> Triple {
  along(along(@exit.at(0.0), -1.0, @center.at(0.0)), distance, @drift())
}

// The square of what the ray counts as in the score, with the sensor this far behind the lens.
fn Pair.square(self, distance: F64) -> F64 {
  if max(@exit.place[2], @center.place[2]) > distance + 1e-9 { return 100.0 }
  offset = @offset(distance)
  min(dot(offset, offset), 100.0)
}

// Where the two rays are nearest to each other. It's NaN if they're parallel.
fn Pair.closest(self) -> F64 { -dot(@offset(0.0), @drift()) / dot(@drift(), @drift()) }

pub fn has_only_middle_rays(lights: [Light]) -> Bool {
  pairs_of(lights).all(pair => pair.is_middle)
}

// Looks for a distance from 0 to 10 m that scores less than this one. It tries just beside it,
// which wins if it's over 0.0001 mm from the bottom, and where some of the rays would have the
// sensor.
pub fn sharper_than(lights: [Light], distance: F64) -> F64? {
  pairs = pairs_of(lights)
  var trials: List<F64> = [distance - 0.0002, distance + 0.0002, 0.0, 10_000.0]
  for at in 0..pairs.size by 1 + pairs.size / 24 {
    trials.append([pairs[at].closest(), pairs[at].exit.place[2]])
  }

  for trial in trials {
    if not 0.0 <= trial <= 10_000.0 or trial.is_near(distance, 0.0001) { continue }
    if pairs.sum(pair => pair.square(trial) - pair.square(distance)) < -1e-10 { return trial }
  }

  none
}
