import ./analysis
import ./catalog
import ./helpers { Sketch, dome, face, lit, plain }
import ./model
import ./surface { Glass }

test "each sample's sharpest plane is where it's known to be" {
  (sample, distance) = each(
    (catalog.Sample.triplet, 42.225),
    (:singlet, 96.941),
    (:achromat, 96.955),
    (:double_gauss, 57.307),
  )
  expect plane(sample.lens()) is some(found) and found.is_near(distance, 0.0005)
}

test "the blur is greater 0.0001 mm to either side" {
  var lens = each(catalog.Sample.all).lens()
  found = plane(lens) else panic("a sample has a sharpest plane")
  var blurs = List<F64>()
  for shift in [-0.0001, 0.0, 0.0001] {
    lens.surfaces[lens.surfaces.size - 1].distance = found + shift
    blurs.push(model.blur(lens))
  }

  expect blurs[1] < blurs[0] and blurs[1] < blurs[2]
}

// The model gets the beams as they're aimed, since the aim may overlook a ray that all but grazes a
// surface. The aim has its own tests.
fn expect_same_as_model(lens: Lens) {
  lights = analysis.of(lens).beams.map(sent => {
    angle = sent.aim.heading.y.asin()
    model.Light { lens, angle, height: sent.aim.from.y - sent.aim.from.z * angle.tan() }
  })

  found = plane(lens)
  expect (found is none) == model.has_only_middle_rays(lights)
  distance = found else return
  expect 0.0 <= distance <= 10_000.0 and model.sharper_than(lights, distance) is none

  // A lens that's saved has to open with its sensor where it was.
  expect plane(lens.with_sensor_at(distance)) == distance
}

test "any lens's plane agrees with the plain model" (
  first: Sketch,
  rest: List<Sketch>,
  light: [u8; 3],
) {
  expect_same_as_model(lit(first, rest, light))
}

test "the plane agrees with the model where the edge beam isn't aimed along its grazing ray" {
  surfaces = [
    Sketch { curvature: 0, width: 0, distance: 8, index: 0, is_air: true },
    Sketch { curvature: 33, width: 0, distance: 162, index: 190, is_air: false },
    Sketch { curvature: -108, width: 0, distance: 53, index: 0, is_air: true },
    Sketch { curvature: 0, width: 0, distance: 0, index: 0, is_air: false },
  ].map(sketch => sketch.surface())
  expect_same_as_model(Lens { surfaces, stop: 3, beam: 4.0, field: 29.0 })
}

test "a ray that a window has bent and bent back is lost where surfaces cross, however it rounds" {
  surfaces = [
    face(0.0, 40.0, 0.5, plain),
    face(0.0, 40.0, 0.5),
    face(-0.03, 40.0, 5.0, plain),
    face(-0.08, 40.0, 20.0),
  ]
  expect_same_as_model(Lens { surfaces, stop: 0, beam: 16.0, field: F64(each(1..20)) })
}

test "rays that a rim cuts off have no say" {
  var lens = catalog.triplet()
  lens.surfaces[each(0..6)].width = 6.0
  expect analysis.of(lens).tally.lost() > 0 and plane(lens) != plane(catalog.triplet())
  expect_same_as_model(lens)
}

test "rays that reflect are left out, and so is a beam that has lost its middle ray" {
  lens = each(dome(), Lens { ..catalog.triplet(), field: 50.0 })
  expect analysis.of(lens).tally.reflected > 0 and plane(lens) is some(distance) and distance > 0.0
  expect_same_as_model(lens)
}

test "there's no plane if only the middle rays get through" {
  var lens = catalog.triplet()
  lens.surfaces[each(0..6)].width = 0.01
  expect plane(lens) is none
  expect plane(Lens { surfaces: [face(0.1, 20.0, 5.0, plain)], stop: 0, beam: 100.0, field: 0.0 })
    is none
}

test "behind a window, where all planes are alike, it's the nearest to the sensor" {
  (sensor, nearest) = each((5.0, 5.0), (10_000.0, 10_000.0), (-3.0, 0.0))
  surfaces = [face(0.0, 50.0, 5.0, catalog.bk7), face(0.0, 50.0, sensor)]
  lens = Lens { surfaces, stop: 0, beam: each(10.0, 40.0), field: each(0.0, 17.0) }
  expect plane(lens) is some(distance) and distance.is_near(nearest, 1e-9)
}

// Only the inner ring gets through, and each color is over 10 mm off where another comes to a
// focus.
fn three_foci(glass: Glass) -> Lens {
  Lens { surfaces: [face(0.002, 110.0, 0.0, glass)], stop: 0, beam: 400.0, field: 0.0 }
}

test "of several that are equally sharp, it's the nearest to the sensor" {
  lens = three_foci(Glass { red: 1.2, green: 1.5, blue: 3.0 })
  (sensor, focus) = each((0.0, 750.0), (1100.0, 750.0), (1150.0, 1500.0), (9000.0, 3000.0))
  expect plane(lens.with_sensor_at(sensor)) is some(distance) and distance.is_near(focus, 25.0)
  expect_same_as_model(lens.with_sensor_at(sensor))
}

test "it's the sharpest of all, and not just the nearest dip" {
  lens = three_foci(Glass { red: 1.2, green: 3.0, blue: 3.0 }).with_sensor_at(2980.0)
  expect plane(lens) is some(distance) and distance.is_near(750.0, 1.0)
}

test "it stops short of a hollow last face, whose rays it would lose" {
  // The light spreads, so nearer is sharper. The outer ring leaves 10 - √75 mm behind the center.
  surfaces = [face(0.0, 20.0, 2.0, plain), face(0.1, 20.0, 30.0)]
  lens = Lens { surfaces, stop: 0, beam: 10.0, field: 0.0 }
  distance = plane(lens) else panic("it has rays to measure")
  expect distance.is_near(10.0 - (75.0).sqrt(), 1e-9)
  expect analysis.of(lens.with_sensor_at(distance)).tally.lost() == 0
}

test "even an absurd lens's plane is within reach, and stays once the sensor is there" (
  lens: Lens,
) {
  distance = plane(lens) else return
  expect 0.0 <= distance <= 10_000.0 and plane(lens.with_sensor_at(distance)) == distance
}
