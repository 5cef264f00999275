import ./catalog
import ./helpers { Sketch, face, sketched }

test "a real lens has no flags" {
  expect flags(catalog.triplet().surfaces).all(partner => partner is none)
}

test "an element that's too thin crosses at its rim, but one with a knife edge doesn't" {
  // With a radius of 5 and a half width of 3, each face is 1 deep.
  expect flags([face(0.2, 6.0, 2.0), face(-0.2, 6.0, 9.0)]) == [none, none, none]
  expect flags([face(0.2, 6.0, 1.999), face(-0.2, 6.0, 9.0)]) == [1, 0, none]
}

test "surfaces in the wrong order cross on the axis" {
  expect flags([face(-0.2, 6.0, -0.1), face(0.2, 6.0, 9.0)]) == [1, 0, none]
}

test "two wide surfaces can cross around a narrow one" {
  surfaces = [face(0.2, 8.0, 1.0), face(0.0, 1.0, 1.0), face(-0.2, 8.0, 9.0)]
  expect flags(surfaces) == [2, none, 0, none]
}

test "a surface can cross the sensor, even one that's wider than its sphere" {
  expect flags([face(0.2, 6.0, 0.9)]) == [1, 0]
  expect flags([face(0.2, 99.0, 4.9)]) == [1, 0]
  expect flags([face(0.2, 99.0, 5.1)]) == [none, none]
}

// The depth of a sphere, from its center and radius. It's none beyond the surface's rim.
fn depth(surfaces: [Surface], row: Int, height: F64) -> F64? {
  var position = 0.0
  for earlier in surfaces[..row] { position += earlier.distance }
  surface = surfaces.get(row) else return position
  if height > surface.width / 2.0 { return none }
  if surface.curvature == 0.0 { return position }
  radius = 1.0 / surface.curvature
  if height > radius.abs() { return none }
  position + radius - radius.sign() * (radius * radius - height * height).sqrt()
}

test "no overlap at any height goes unflagged" (first: Sketch, rest: List<Sketch>) {
  surfaces = sketched(first, rest).surfaces
  flagged = flags(surfaces)
  for back in 1..=surfaces.size {
    for front in 0..back {
      for step in 0..=80 {
        height = F64(step) / 4.0
        near = depth(surfaces, front, height) else break
        far = depth(surfaces, back, height) else break
        if far < near - 1e-6 {
          expect flagged[front] is not none and flagged[back] is not none
        }
      }
    }
  }
}

// How far the back surface gets in front of the other, at the worst of many heights.
fn worst_overlap(surfaces: [Surface], front: Int, back: Int) -> F64 {
  var rim = F64.infinity(), worst = -F64.infinity()
  for row in [front, back] {
    surface = surfaces.get(row) else continue
    rim = min(rim, min(surface.width / 2.0, (1.0 / surface.curvature).abs()))
  }

  for step in 0..=16 {
    height = rim * (F64(step) / 16.0)
    near = depth(surfaces, front, height) else panic("it's within the rim")
    far = depth(surfaces, back, height) else panic("it's within the rim")
    worst = max(worst, near - far)
  }

  worst
}

test "a flag names a row that really overlaps" (first: Sketch, rest: List<Sketch>) {
  surfaces = sketched(first, rest).surfaces
  for row, flag in flags(surfaces) {
    other = flag else continue
    expect worst_overlap(surfaces, min(row, other), max(row, other)) > 0.0
  }
}

test "a negative distance is flagged in any lens" (surfaces: List<Surface>) {
  flagged = flags(surfaces)
  for row, surface in surfaces {
    if surface.distance < -1e-6 {
      expect flagged[row] is not none and flagged[row + 1] is not none
    }
  }
}

test "an overlap of a hundredth of a micrometer is flagged, on the axis or at the rim" {
  expect flags([face(-0.2, 6.0, -1e-5), face(0.2, 6.0, 9.0)]) == [1, 0, none]
  expect flags([face(0.2, 6.0, 1.99999), face(-0.2, 6.0, 9.0)]) == [1, 0, none]
}
