import ./catalog
import ./helpers { Sketch, dome, face, lit, plain, sketched }
import ./model
import ./paraxial
import ./ray { Fate }
import ./surface { Color }

fn adds_up(lens: Lens) -> Bool {
  found = of(lens)
  found.tally.arrived + found.by_row.sum(row => row.lost()) == 549
}

test "every ray arrives or is lost at some row" (first: Sketch, rest: List<Sketch>) {
  expect adds_up(sketched(first, rest))
}

test "the rays add up even in an absurd lens" (lens: Lens) { expect adds_up(lens) }

test "a stop that's too narrow loses the outer ring of every beam" {
  found = of(Lens { surfaces: [face(0.0, 9.0, 10.0)], stop: 0, beam: 10.0, field: 30.0 })
  expect found.tally.missed == 24 * 9 and found.by_row.map(row => row.lost()) == [24 * 9, 0]
}

test "a beam that just fills the stop loses nothing" {
  found = of(Lens { surfaces: [face(0.0, 10.0, 10.0)], stop: 0, beam: 10.0, field: 30.0 })
  expect found.tally.arrived == 549
}

test "rays that reflect are counted apart from those that miss" {
  found = of(dome())
  expect found.by_row[1].reflected == 24 * 9 and found.tally.missed == 0
}

test "a slanting beam is aimed at the stop" {
  lens = Lens { ..catalog.triplet(), field: each(2.0, 20.0) }
  middle_ray = beam.trail(lens, of(lens).beams[2].aim, :green, beam.middle)
  expect middle_ray.points[lens.stop].y.abs() <= 1e-6 and middle_ray.points[0].y < -0.3
}

test "a beam that just fills a hemisphere loses nothing on its rim, and a wider one does" {
  radius = each(12.5, 10.0, 7.0)
  surfaces = [face(1.0 / radius, 40.0, 2.0 * radius, plain)]
  lens = Lens { surfaces, stop: 0, beam: 2.0 * radius, field: 0.0 }
  expect of(lens).tally.arrived == 549
  expect of(Lens { ..lens, beam: lens.beam + 1e-7 }).by_row[0].missed == 24 * 9
}

// To a nanometer, or to a part in a million of a length that's over a mm.
fn is_close(length: F64, expected: F64) -> Bool {
  length.is_near(expected, 1e-6 * max(expected.abs(), 1.0))
}

fn is_same_fate(fate: Fate, expected: Fate) -> Bool {
  (:arrived(x, y), :arrived(expected_x, expected_y)) = (fate, expected) else return fate == expected
  is_close(x, expected_x) and is_close(y, expected_y)
}

fn expect_same_rays(lens: Lens, found: Analysis) {
  for at, share in model.shares {
    (sent, light) = (found.beams[at], model.aimed(lens, share))
    expect is_same_fate(sent.center, light.shoot(:green, 0.0, 0.0))
    for color in Color.all {
      shots = sent.shots.filter(shot => shot.color == color)
      expected = light.fates(color)
      expect shots.size == expected.size
      for place, shot in shots { expect is_same_fate(shot.fate, expected[place]) }
    }
  }

  // The score rounds each ray to a nanometer, and then rounds down.
  expect F64(found.score.nanometers()).is_near(model.blur(lens) * 1e6, 1.5)
}

fn expect_same_fringes(lens: Lens, found: Analysis) {
  (red, blue) = (model.focus(lens.surfaces, :red), model.focus(lens.surfaces, :blue))
  if 0.0 < red < 1e5 and 0.0 < blue < 1e5 {
    expect found.fringe.along_axis is some(shift) and is_close(shift, red - blue)
  } else if red < 0.0 or blue < 0.0 {
    expect found.fringe.along_axis is none
  }

  edge = model.aimed(lens, 1.0)
  match (edge.shoot(:red, 0.0, 0.0), edge.shoot(:blue, 0.0, 0.0)) {
    (:arrived(_, red_y), :arrived(_, blue_y)) =>
      expect found.fringe.at_edge is some(shift) and is_close(shift, blue_y.abs() - red_y.abs())
    else => expect found.fringe.at_edge is none
  }
}

fn expect_same_as_model(lens: Lens) {
  found = of(lens)
  expect_same_rays(lens, found)
  expect_same_fringes(lens, found)
  power = model.power(lens.surfaces)
  match paraxial.focal_length(lens.surfaces) {
    some(length) => expect (1.0 / length).is_near(power, 1e-12) and length.abs() <= 1e7
    none => expect power.abs() < 1e-7
  }
}

test "each sample agrees with the plain model, as it is and with a beam that's far too wide" {
  lens = each(catalog.Sample.all).lens()
  expect_same_as_model(Lens { ..lens, beam: lens.beam * each(1.0, 2.1) })
}

test "the model agrees about a lens that reflects blue rays and lets the red ones through" {
  // The rim of the beam is at the critical angle for an index of 1.5174.
  lens = dome(beam: 13.18, glass: catalog.bk7)
  expect_same_as_model(lens)
  expect of(lens).tally.reflected == 3 * 24
  expect of(lens).beams[0].shots.all(shot => shot.color is :blue or shot.fate is :arrived(_, _))
}

test "the model agrees about rays that just touch a sphere" {
  glass = each(plain, catalog.bk7)
  surfaces = [face(0.0, 40.0, 0.5, plain), face(0.08, 40.0, each(0.5, 20.0), glass)]
  expect_same_as_model(Lens { surfaces, stop: 0, beam: 25.0, field: 10.0 })
}

test "the model agrees about the aim where two rays through the stop's center almost coincide" {
  surfaces = [
    Sketch { curvature: -109, width: 0, distance: 0, index: 7, is_air: false },
    Sketch { curvature: 0, width: 0, distance: 0, index: 0, is_air: false },
    Sketch { curvature: 0, width: 0, distance: 0, index: 0, is_air: false },
    Sketch { curvature: 0, width: 0, distance: 48, index: 0, is_air: true },
    Sketch { curvature: 16, width: 0, distance: 54, index: 128, is_air: false },
    Sketch { curvature: -94, width: 0, distance: 73, index: 0, is_air: true },
    Sketch { curvature: 0, width: 0, distance: 0, index: 0, is_air: false },
  ].map(sketch => sketch.surface())
  expect_same_as_model(Lens { surfaces, stop: 6, beam: 4.0, field: 43.0 })
}

test "any lens agrees with the plain model" (first: Sketch, rest: List<Sketch>, light: [u8; 3]) {
  // The field goes by quarters of a degree, and the small inputs that come most often still slant.
  field = (10.0 + F64(light[2]) / 4.0) % 60.0
  expect_same_as_model(Lens { ..lit(first, rest, light), field })
}
