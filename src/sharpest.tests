import ./analysis
import ./catalog
import ./helpers { Sketch, face, plain, sketched }
import ./model

test "each sample's sharpest plane is where it's known to be" {
  (sample, distance) = each(
    (catalog.Sample.triplet, 42.225),
    (:singlet, 96.941),
    (:achromat, 96.955),
    (:double_gauss, 57.307),
  )
  expect plane(sample.lens()) is some(found) and found.is_near(distance, 0.0005)
}

test "the blur is greater 0.0001 mm to either side" {
  var lens = each(catalog.Sample.all).lens()
  found = plane(lens) else panic("a sample has a sharpest plane")
  var blurs = List<F64>()
  for shift in [-0.0001, 0.0, 0.0001] {
    lens.surfaces[lens.surfaces.size - 1].distance = found + shift
    blurs.push(model.blur(lens))
  }

  expect blurs[1] < blurs[0] and blurs[1] < blurs[2]
}

// The model gets the beams as they're aimed, since the aim may overlook a ray that all but grazes a
// surface. The aim has its own tests.
fn expect_same_as_model(lens: Lens) {
  lights = analysis.of(lens).beams.map(sent => {
    angle = sent.aim.heading.y.asin()
    model.Light { lens, angle, height: sent.aim.from.y - sent.aim.from.z * angle.tan() }
  })

  found = plane(lens)
  match model.sharpest_plane(lights) {
    some(expected) => expect found is some(distance) and distance.is_near(expected, 0.0001)
    none => expect not (found is some(distance) and distance.abs() <= 10_000.0)
  }
}

test "any lens's plane agrees with the plain model" (
  first: Sketch,
  rest: List<Sketch>,
  light: [u8; 3],
) {
  lens = sketched(first, rest)

  // With no focus to follow, the beams may be parallel but for rounding.
  if model.power(lens.surfaces).abs() < 1e-7 { return }
  expect_same_as_model(Lens {
    ..lens,
    stop: light[0] % lens.surfaces.size,
    beam: 4.0 + F64(light[1]) / 8.0,
    field: F64(light[2] % 60),
  })
}

test "so does that of a lens whose edge beam isn't aimed along its grazing ray" {
  surfaces = [
    Sketch { curvature: 0, width: 0, distance: 8, index: 0, is_air: true },
    Sketch { curvature: 33, width: 0, distance: 162, index: 190, is_air: false },
    Sketch { curvature: -108, width: 0, distance: 53, index: 0, is_air: true },
    Sketch { curvature: 0, width: 0, distance: 0, index: 0, is_air: false },
  ].map(sketch => sketch.surface())
  expect_same_as_model(Lens { surfaces, stop: 3, beam: 4.0, field: 29.0 })
}

test "a ray that a window has bent and bent back is lost where surfaces cross, however it rounds" {
  surfaces = [
    face(0.0, 40.0, 0.5, plain),
    face(0.0, 40.0, 0.5),
    face(-0.03, 40.0, 5.0, plain),
    face(-0.08, 40.0, 20.0),
  ]
  expect_same_as_model(Lens { surfaces, stop: 0, beam: 16.0, field: F64(each(1..20)) })
}

test "rays that a rim cuts off count, so no width moves the plane" {
  var lens = catalog.triplet()
  lens.surfaces[each(0..6)].width = each(0.01, 6.0)
  expect analysis.of(lens).tally.lost() > 0 and plane(lens) == plane(catalog.triplet())
}

test "rays that reflect are left out, and so is a beam that has lost its middle ray" {
  dome = [face(0.0, 20.0, 10.0, plain), face(-0.1, 20.0, 5.0)]
  lens = each(
    Lens { surfaces: dome, stop: 0, beam: 16.0, field: 0.0 },
    Lens { ..catalog.triplet(), field: 50.0 },
  )
  expect analysis.of(lens).tally.reflected > 0 and plane(lens) is some(distance) and distance > 0.0
  expect_same_as_model(lens)
}

test "no plane is sharpest behind a window, or if only the ray along the axis gets through" {
  (surface, width) = each((face(0.0, 20.0, 5.0, plain), 10.0), (face(0.1, 20.0, 5.0, plain), 100.0))
  expect plane(Lens { surfaces: [surface], stop: 0, beam: width, field: 0.0 }) is none
}
