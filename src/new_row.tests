import ./blur
import ./design { Design, has_length, sensor_distance, sharpened, sharpest_beyond_reach, triplet }
import ./helpers { Sketch, face, lit, plain }
import ./surface { Surface }

fn is_unchanged(before: analysis.Analysis, after: analysis.Analysis) -> Bool {
  (after.score.nanometers() - before.score.nanometers()).abs() <= 1
    and blur.trend(before.reading(), after.reading()) is :same
}

fn expect_new_row_is_idle(start: Design, row: Size) {
  longer = start.after(:row(row, :add_after))
  (before, after) = (analysis.of(start.lens), analysis.of(longer.lens))
  expect after.tally.lost() == before.tally.lost() and is_unchanged(before, after)
  expect longer.sensor is :at_sharpest
}

test "a new row changes nothing until it's edited, and removing it puts the lens back" {
  row = each(0..6)
  longer = triplet().after(:row(row, :add_after))
  (before, after) = (analysis.of(triplet().lens), analysis.of(longer.lens))
  expect has_length(longer, 50.0185) and is_unchanged(before, after)
  expect after.crossings.all(partner => partner is none)
  expect longer.after(:row(row + 1, :remove)).lens == triplet().lens
}

test "a new row goes halfway to the next if there's room, and on the row above if there isn't" {
  (thickness, gap, curvature) = each((12.0, 6.0, 0.03125), (6.5, 0.0, 0.0625))
  surfaces = [face(0.0625, 25.0, thickness, plain), face(0.0, 25.0, 24.0)]
  start = Design.new(Lens { surfaces, stop: 0, beam: 10.0, field: 3.0 })
  expect start.after(:row(0, :add_after)).lens.surfaces[..2]
    == [face(0.0625, 25.0, gap, plain), face(curvature, 25.0, thickness - gap, plain)]
}

test "a new row crosses nothing and loses no ray where there's little room for it" {
  (row, surfaces, beam, field) = each(
    // An element with a thin edge.
    (0, [face(1.0 / 15.0, 25.0, 7.0, plain), face(0.0, 25.0, 24.0)], 20.0, 3.0),
    // A last face that's deeply hollow.
    (1, [face(1.0 / 15.0, 25.0, 4.0, plain), face(1.0 / 15.0, 25.0, 290.0)], 20.0, 3.0),
    // A lens as small as a phone's.
    (1, [face(0.2, 2.0, 1.0, plain), face(0.0, 2.6, 9.0)], 1.8, 30.0),
  )
  start = Design.new(Lens { surfaces, stop: 0, beam, field })
  for current in [start, start.after(:row(row, :add_after))] {
    found = analysis.of(current.lens)
    expect found.tally.lost() == 0 and found.crossings.all(partner => partner is none)
  }
}

fn bent_sharply() -> List<Surface> {
  [
    Sketch { curvature: 0, width: 0, distance: 0, index: 0, is_air: true },
    Sketch { curvature: 52, width: 0, distance: 138, index: 240, is_air: false },
    Sketch { curvature: -22, width: 58, distance: 67, index: 0, is_air: true },
    Sketch { curvature: -90, width: 98, distance: 0, index: 0, is_air: false },
  ].map(sketch => sketch.surface())
}

test "a new row doesn't move a beam" {
  thin_edged = [face(1.0 / 15.0, 20.0, 7.0, plain), face(0.0, 20.0, 20.0), face(0.0, 40.0, 5.0)]
  (row, surfaces, beam, field) = each(
    // The middle ray is outside the rims, where a row halfway would cross the front face.
    (0, copy thin_edged[..], 10.0, 3.0),
    // The beam would lose fewer rays if it weren't aimed exactly.
    (2, bent_sharply(), 4.0, 14.0),
  )
  start = Design.new(Lens { surfaces, stop: surfaces.size - 1, beam, field })
  (before, after) = (analysis.of(start.lens), analysis.of(start.after(:row(row, :add_after)).lens))
  expect after.tally == before.tally and is_unchanged(before, after)
}

test "a new row doesn't lose a ray that leaves the lens almost sideways" {
  surfaces = [
    Sketch { curvature: 125, width: 0, distance: 27, index: 241, is_air: false },
    Sketch { curvature: 42, width: 0, distance: 65, index: 87, is_air: false },
    Sketch { curvature: 104, width: 0, distance: 0, index: 0, is_air: true },
  ].map(sketch => sketch.surface())
  start = Design.new(Lens { surfaces, stop: 2, beam: 10.5, field: 50.0 })
  expect analysis.of(start.after(:row(2, :add_after)).lens).tally == analysis.of(start.lens).tally
}

test "a new row changes neither the rays nor the flags of any lens" (
  first: Sketch,
  rest: List<Sketch>,
  light: [u8; 3],
  choice: u8,
) {
  focused = Design.new(lit(first, rest, light))
  start = focused.after(:toggle_solve(focused.sensor_cell()))
  row = Int(choice) % start.lens.surfaces.size
  (before, after) = (analysis.of(start.lens), analysis.of(start.after(:row(row, :add_after)).lens))
  expect after.tally.lost() == before.tally.lost() and is_unchanged(before, after)

  var flags = after.crossings.map(partner => partner is not none)
  is_new_row_flagged = flags.remove(row + 1)
  expect flags == before.crossings.map(partner => partner is not none)
  expect flags[row] or not is_new_row_flagged
}

test "a new row doesn't move the sharpest plane by stopping rays that were already lost" {
  first = Sketch { curvature: 0, width: 0, distance: 0, index: 0, is_air: false }
  last = Sketch { curvature: 123, width: 182, distance: 0, index: 1, is_air: false }
  expect_new_row_is_idle(sharpened(first, [last], [0, 90, 20]), row: 1)
}

test "a new last row doesn't move the sensor by bringing another plane within its reach" {
  // This one focuses 10,000.5 mm behind itself.
  surfaces = [face(1.0 / 3333.5, 20.0, 7.0, plain)]
  focus_beyond = Lens { surfaces, stop: 0, beam: 10.0, field: 0.0 }
  start =
    each(sharpest_beyond_reach(), Design.new(focus_beyond, each(Sensor.at_focus, :at_sharpest)))
  longer = start.after(:row(0, :add_after))
  expect longer.lens.surfaces.sum(surface => surface.distance) == sensor_distance(start)
  expect is_unchanged(analysis.of(start.lens), analysis.of(longer.lens))
}

test "a new last row doesn't move the sensor of a weak meniscus that's sharpest beyond 10 m" {
  first = Sketch { curvature: 22, width: 0, distance: 28, index: 25, is_air: false }
  last = Sketch { curvature: 22, width: 0, distance: 0, index: 0, is_air: true }
  start = sharpened(first, [last], [0, 0, 9])
  expect sensor_distance(start) == 10_000.0
  expect_new_row_is_idle(start, row: 1)
}

test "a new row changes no figure of any lens whose sensor is at the sharpest plane" (
  first: Sketch,
  rest: List<Sketch>,
  light: [u8; 3],
  row: u8,
) {
  start = sharpened(first, rest, light)
  expect_new_row_is_idle(start, Int(row) % start.lens.surfaces.size)
}
