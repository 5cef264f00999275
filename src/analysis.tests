import ./catalog
import ./helpers { Sketch, face, plain, sketched }

fn adds_up(lens: Lens) -> Bool {
  found = of(lens)
  found.tally.arrived + found.by_row.sum(row => row.lost()) == 549
}

test "every ray arrives or is lost at some row" (first: Sketch, rest: List<Sketch>) {
  expect adds_up(sketched(first, rest))
}

test "the rays add up even in an absurd lens" (lens: Lens) { expect adds_up(lens) }

test "a stop that's too narrow loses the outer ring of every beam" {
  found = of(Lens { surfaces: [face(0.0, 9.0, 10.0)], stop: 0, beam: 10.0, field: 30.0 })
  expect found.tally.missed == 24 * 9 and found.by_row.map(row => row.lost()) == [24 * 9, 0]
}

test "a beam that just fills the stop loses nothing" {
  found = of(Lens { surfaces: [face(0.0, 10.0, 10.0)], stop: 0, beam: 10.0, field: 30.0 })
  expect found.tally.arrived == 549
}

test "rays that reflect are counted apart from those that miss" {
  dome = [face(0.0, 20.0, 10.0, plain), face(-0.1, 20.0, 5.0)]
  found = of(Lens { surfaces: dome, stop: 0, beam: 16.0, field: 0.0 })
  expect found.by_row[1].reflected == 24 * 9 and found.tally.missed == 0
}

test "a slanting beam is aimed at the stop" {
  // The aim is paraxial, so its error grows with the cube of the angle, to 0.23 mm at 20 degrees.
  lens = Lens { ..catalog.triplet(), field: 2.0 }
  middle_ray = beam.trail(lens, :edge, :green, beam.middle)
  expect middle_ray.points[lens.stop].y.abs() < 0.001 and middle_ray.points[0].y < -0.3
}

test "a beam that just fills a hemisphere loses nothing on its rim, and a wider one does" {
  radius = each(12.5, 10.0, 7.0)
  dome = [face(1.0 / radius, 40.0, 2.0 * radius, plain)]
  lens = Lens { surfaces: dome, stop: 0, beam: 2.0 * radius, field: 0.0 }
  expect of(lens).tally.arrived == 549
  expect of(Lens { ..lens, beam: lens.beam + 1e-7 }).by_row[0].missed == 24 * 9
}
