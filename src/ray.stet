// Follows one ray through a lens exactly, by Snell's law in three dimensions.
import ./surface { Color, Surface, slack }

// z runs along the axis, toward the sensor.
pub data Vector { x: F64, y: F64, z: F64 }

// `heading` has a length of 1.
pub data Ray { from: Vector, heading: Vector }

pub type Loss = missed | reflected

// The sensor's row is the one after the last surface's.
pub type Fate = arrived(x: F64, y: F64) | lost(row: Size, loss: Loss)

pub data Trail {
  // Where the ray met each surface that it reached, measured from that surface's center.
  points: List<Vector>,
  // The way it was going when it arrived or was lost.
  heading: Vector,
  fate: Fate,
}

fn Vector.dot(self, other: Vector) -> F64 { @x * other.x + @y * other.y + @z * other.z }

fn Vector.scaled(self, factor: F64) -> Vector {
  Vector { x: @x * factor, y: @y * factor, z: @z * factor }
}

fn Vector.plus(self, other: Vector) -> Vector {
  Vector { x: @x + other.x, y: @y + other.y, z: @z + other.z }
}

fn Ray.at(self, length: F64) -> Vector { @from.plus(@heading.scaled(length)) }

// `start` is measured from the center of the first surface.
pub fn follow(surfaces: [Surface], color: Color, start: Ray) -> Trail {
  // A ray arrives only by way of every surface, within its width.
  claim if result.fate is :arrived(_, _) { result.points.size == surfaces.size }
  claim result.points.size <= surfaces.size
  claim every row, point in result.points {
    (point.x * point.x + point.y * point.y).sqrt() <= surfaces[row].width / 2.0 + 1e-9
  }

  // A ray is lost at the first row that it doesn't get through, and the sensor reflects nothing.
  claim if result.fate is :lost(row, :missed) { result.points.size == row }
  claim if result.fate is :lost(row, :reflected) { result.points.size == row + 1 }

  // Light reflects only inside glass, on its way out to something that bends it less.
  claim if result.fate is :lost(row, :reflected) {
    row > 0 and surfaces[row - 1].glass.index(color) > surfaces[row].glass.index(color)
  }

  var ray = start, index = 1.0, points = List<Vector>()
  for row, surface in surfaces {
    invariant identical(index, if row == 0 { 1.0 } else { surfaces[row - 1].glass.index(color) })

    // The light comes from infinity, so the first surface is ahead of it wherever `start` is.
    point = meet(ray, surface.curvature, may_go_back: row == 0)
      else return Trail { points, heading: ray.heading, fate: :lost(row, :missed) }
    if not is_within(point, surface.width) {
      return Trail { points, heading: ray.heading, fate: :lost(row, :missed) }
    }

    points.push(point)
    next_index = surface.glass.index(color)
    heading = bend(ray.heading, normal_at(point, surface.curvature), index / next_index)
      else return Trail { points, heading: ray.heading, fate: :lost(row, :reflected) }
    ray = Ray { from: Vector { ..point, z: point.z - surface.distance }, heading }
    index = next_index
  }

  fate: Fate = match meet(ray, 0.0, may_go_back: false) {
    some(point) => :arrived(point.x, point.y)
    none => :lost(surfaces.size, :missed)
  }

  Trail { points, heading: ray.heading, fate }
}

// A surface with no rim, for light of one color. `ratio` is the index before it over the one after.
pub data Face { curvature: F64, distance: F64, ratio: F64 }

// Follows a ray as `follow` does. Returns how many faces it got through, and the ray as it left the
// last of those, measured from where the next one's center would be.
pub fn through(faces: [Face], start: Ray) -> (Size, Ray) {
  var ray = start
  for row, face in faces {
    point = meet(ray, face.curvature, may_go_back: row == 0) else return (row, ray)
    heading = bend(ray.heading, normal_at(point, face.curvature), face.ratio) else return (row, ray)
    ray = Ray { from: Vector { ..point, z: point.z - face.distance }, heading }
  }

  (faces.size, ray)
}

fn is_within(point: Vector, width: F64) -> Bool {
  (point.x * point.x + point.y * point.y).sqrt() <= width / 2.0 + slack
}

// Returns where a ray meets the half of a sphere that passes through the origin. Where surfaces
// cross, a ray can be past the next one already. Real light doesn't go back for it, so it misses.
fn meet(ray: Ray, curvature: F64, may_go_back: Bool) -> Vector? {
  if not (ray.heading.z > 0.0) { return none }

  // Working from where the ray is nearest the origin keeps the precision of one that starts far
  // away, and of one that goes almost sideways.
  to_near = -ray.from.dot(ray.heading)
  near = ray.at(to_near)
  offset = curvature * near.dot(near) - 2.0 * near.z
  approach = ray.heading.z - curvature * near.dot(ray.heading)
  discriminant = approach * approach - curvature * offset

  // A ray that's within the slack of a tangent just touches, as one on a hemisphere's rim does.
  margin = slack * curvature.abs()
  if not (discriminant >= -2.0 * margin) { return none }
  root = if discriminant > 2.0 * margin { discriminant.sqrt() } else { 0.0 }

  // These are two forms of one root. Each is used where it doesn't subtract near-equal numbers.
  // Only the second is right for a ray that just touches.
  to_sphere = if approach > 0.0 and root > 0.0 {
    offset / (approach + root)
  } else {
    (approach - root) / curvature
  }

  point = near.plus(ray.heading.scaled(to_sphere))
  is_ahead = may_go_back or to_near + to_sphere >= -slack
  is_on_near_half = curvature * point.z <= 1.0 + margin
  if is_ahead and is_on_near_half and point.dot(point).is_finite() { point } else { none }
}

fn normal_at(point: Vector, curvature: F64) -> Vector {
  Vector { x: -curvature * point.x, y: -curvature * point.y, z: 1.0 - curvature * point.z }
}

// Snell's law, where `ratio` is the index before the surface over the index after it. Returns none
// if the ray is totally reflected.
fn bend(heading: Vector, normal: Vector, ratio: F64) -> Vector? {
  claim if 0.0 < ratio <= 1.0 { result is not none }

  cos_in = heading.dot(normal)
  prove not (cos_in * cos_in < 0.0)
  cos_out_squared = 1.0 - ratio * ratio * (1.0 - cos_in * cos_in)
  if cos_out_squared < 0.0 { return none }
  heading.scaled(ratio).plus(normal.scaled(cos_out_squared.sqrt() - ratio * cos_in))
}
