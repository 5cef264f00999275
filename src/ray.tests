import ./catalog
import ./helpers { Sketch, dome, face, plain, sketched }
import ./paraxial

fn ray_at(height: F64, degrees: F64 = 0.0, x: F64 = 0.0) -> Ray {
  angle = degrees.to_radians()
  Ray {
    from: Vector { x, y: height, z: 0.0 },
    heading: Vector { x: 0.0, y: angle.sin(), z: angle.cos() },
  }
}

fn fate_of(surfaces: [Surface], start: Ray) -> Fate { follow(surfaces, :green, start).fate }

// A second tracer, for rays in the plane x = 0, which works with angles as a textbook does. It
// returns the height on the sensor, or the row that loses the ray.
type Outcome = height(F64) | stopped(Size, Loss)

fn by_angles(surfaces: [Surface], height: F64, degrees: F64) -> Outcome {
  var y = height, z = 0.0, angle = degrees.to_radians(), index = 1.0
  for row, surface in surfaces {
    sin_in = surface.curvature * (y * angle.cos() - z * angle.sin()) + angle.sin()
    if sin_in.abs() > 1.0 or angle.cos() <= 0.0 { return :stopped(row, :missed) }
    tilt = sin_in.asin() - angle
    (next_y, next_z) = if surface.curvature == 0.0 {
      (y - z * angle.tan(), 0.0)
    } else {
      (tilt.sin() / surface.curvature, (1.0 - tilt.cos()) / surface.curvature)
    }

    if tilt.cos() < 0.0 or next_y.abs() > surface.width / 2.0 + 1e-9 or (row > 0 and next_z < z) {
      return :stopped(row, :missed)
    }

    sin_out = sin_in * index / surface.glass.green
    if sin_out.abs() > 1.0 { return :stopped(row, :reflected) }
    (y, z) = (next_y, next_z - surface.distance)
    (angle, index) = (sin_out.asin() - tilt, surface.glass.green)
  }

  if z > 0.0 or angle.cos() <= 0.0 { return :stopped(surfaces.size, :missed) }
  :height(y - z * angle.tan())
}

test "it agrees with a tracer that uses angles" (first: Sketch, rest: List<Sketch>, aim: (i8, i8)) {
  surfaces = sketched(first, rest).surfaces
  (height, degrees) = (F64(aim.0) / 9.7, F64(aim.1) / 4.1)
  fate = fate_of(surfaces, ray_at(height, degrees))
  match by_angles(surfaces, height, degrees) {
    :height(expected) => expect fate is :arrived(x, y) and x == 0.0 and y.is_near(expected, 1e-7)
    :stopped(row, loss) => expect fate == :lost(row, loss)
  }
}

test "a skew blue ray lands where a separate calculation put it" {
  fate = follow(catalog.triplet().surfaces, :blue, ray_at(-3.0, 15.0, x: 2.0)).fate
  expect fate is :arrived(x, y) and x.is_near(-0.006832447, 1e-8) and y.is_near(13.348342734, 1e-8)
}

test "a ray near the axis gives the paraxial focal length" {
  surfaces = catalog.triplet().surfaces
  heading = follow(surfaces, :green, ray_at(0.001)).heading
  expect paraxial.focal_length(surfaces) is some(length)
    and length.is_near(-0.001 / heading.y, 1e-5)
}

test "a ray on the rim gets through, and one beyond it misses" {
  window = [face(0.0, 10.0, 2.0, plain), face(0.0, 8.0, 5.0)]
  expect fate_of(window, ray_at(4.0)) == :arrived(0.0, 4.0)
  expect fate_of(window, ray_at(4.001)) == :lost(1, :missed)
  expect fate_of(window, ray_at(4.0, x: 3.1)) == :lost(0, :missed)
}

test "a ray that passes beside a small sphere misses it, whatever its width says" {
  expect fate_of([face(0.5, 100.0, 5.0, plain)], ray_at(2.1)) == :lost(0, :missed)
}

test "a ray reflects inside the glass beyond the critical angle" {
  // At a height of 10 / 1.5, a ray meets the back of the dome at the critical angle.
  expect fate_of(dome().surfaces, ray_at(6.66)) is :arrived(_, _)
  expect fate_of(dome().surfaces, ray_at(6.67)) == :lost(1, :reflected)
}

test "a ray doesn't go backward where surfaces cross" {
  too_thin = [face(0.05, 20.0, 1.0, plain), face(-0.05, 20.0, 20.0)]
  expect fate_of(too_thin, ray_at(4.0)) is :arrived(_, _)
  expect fate_of(too_thin, ray_at(5.0)) == :lost(1, :missed)
  expect fate_of([face(0.0, 20.0, -1.0)], ray_at(0.0)) == :lost(1, :missed)
}

test "a ray that arrives has a real place, in any lens" (surfaces: List<Surface>, aim: (i8, i8)) {
  if fate_of(surfaces, ray_at(F64(aim.0) / 100.0, F64(aim.1) / 1.5)) is :arrived(x, y) {
    expect x.is_finite() and y.is_finite()
  }
}

test "a ray that starts on a surface meets it there, however steep" (curve: u8, height: u8) {
  (curvature, y) = (F64(Int(curve) + 30) / 3000.0, -F64(Int(height) + 30) / 30.0)
  from = Vector { x: 0.0, y, z: curvature * y * y / (1.0 + (1.0 - (curvature * y).powi(2)).sqrt()) }
  start = Ray { ..ray_at(0.0, 90.0 - (10.0).powi(each(-6..2))), from }
  expect meet(start, curvature, may_go_back: false) is some(point)
    and point.y.is_near(from.y, 1e-9)
    and point.z.is_near(from.z, 1e-9)
}
