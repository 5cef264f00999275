import ./analysis
import ./beam
import ./blur
import ./catalog
import ./design {
  Design, Edit, has_length, sensor_distance, sharpened, sharpest_beyond_reach, triplet,
}
import ./helpers { Sketch, face, plain }
import ./model

test "the sensor follows the focus until it's released" {
  sensor = triplet().sensor_cell()
  bend: Edit = :nudge(:surface(0, :curvature), 10)
  following = triplet().after(bend)
  expect following.value(sensor) == paraxial.focus(following.lens.surfaces, :green)
  expect following.value(sensor) != triplet().value(sensor)
  expect triplet().after(:toggle_solve(sensor)).after(bend).value(sensor) == triplet().value(sensor)
}

test "the sensor stays put if the lens spreads its light" {
  sensor = triplet().sensor_cell()
  expect triplet().after(:set(:surface(0, :curvature), -0.1)).value(sensor)
    == triplet().value(sensor)
}

test "the sensor follows a focus that's anywhere up to 10 m behind the lens" {
  // One face focuses three radii behind itself, in a glass of index 1.5.
  (curvature, sensor) = each((10.0, 0.3), (1.0 / 3333.0, 9999.0), (1.0 / 3334.0, 7.0), (-10.0, 7.0))
  lens = Lens { surfaces: [face(curvature, 1.0, 7.0, plain)], stop: 0, beam: 0.1, field: 0.0 }
  expect Design.new(lens).lens.surfaces[0].distance.is_near(sensor, 1e-6)
}

test "the sensor goes between the sharpest plane, the focus and staying where it is" {
  (sharp, cell) = (triplet().after(:toggle_sharpest), triplet().sensor_cell())
  expect sharp.sensor is :at_sharpest and sensor_distance(sharp).is_near(42.225, 0.0005)
  expect sharp.after(each(Edit.nudge(cell, 1), :set(cell, 40.0))) fails :is_solving
  expect sharp.after(:toggle_sharpest) == triplet()

  released = sharp.after(:toggle_solve(cell))
  expect released.sensor is :by_hand and released.lens == sharp.lens
  expect released.after(:toggle_solve(cell)) == triplet()
  expect released.after(:toggle_sharpest) == sharp
}

test "the sensor stays put unless the focus is within 10 m behind, and there's a spot to measure" {
  // One face focuses three radii behind itself, and a wide or a slanting beam is tightest nearer.
  far = Lens { surfaces: [face(1.0 / 3334.0, 1.0, 7.0, plain)], stop: 0, beam: 1.0, field: 10.0 }
  near = Lens { ..far, surfaces: [face(1.0 / 3333.0, 1.0, 7.0, plain)] }
  (lens, has_focus, has_plane) = each(
    (near, true, true),
    (far, false, true),
    (
      Lens { ..near, beam: 10_000.0, surfaces: [face(0.1, 1.0, 7.0, plain)], field: 0.0 },
      true,
      false,
    ),
    (Lens { ..far, surfaces: [face(-0.1, 20.0, 7.0, plain)] }, false, true),
  )
  plane = sharpest.plane(lens)
  expect (0.0 <= model.focus(lens.surfaces, :green) <= 10_000.0) == has_focus
  expect (plane is not none) == has_plane and plane != 7.0

  sharp = Design.new(lens, :by_hand).after(:toggle_sharpest)
  expect sharp.sensor is :at_sharpest
  expect sensor_distance(sharp) == if has_focus and has_plane { plane } else { 7.0 }
}

test "the sensor goes to the end of its reach if the rays are tightest beyond that" {
  surfaces = [face(0.1, 20.0, 29.9, plain), face(0.0, 20.0, 7.0)]
  thick = Design.new(Lens { surfaces, stop: 0, beam: 10.0, field: 10.0 }, :at_sharpest)
  expect sensor_distance(thick).is_near(0.0, 1e-9)
  expect sensor_distance(sharpest_beyond_reach()) == 10_000.0
}

test "every kind of edit takes the sensor to the new sharpest plane, at the same focal length" {
  held = triplet().after(:toggle_solve(:surface(5, :curvature)))
  sharp = held.after(:toggle_sharpest)
  expect sharp.hold == held.hold and sharp.lens.surfaces[..5] == held.lens.surfaces[..5]
  edited = sharp.after(
    each(
      Edit.nudge(:surface(0, :curvature), 10),
      :nudge(:surface(1, :distance), 10),
      :nudge(:surface(2, :blue), 10),
      :set(:beam, 5.0),
      :set(:field, 5.0),
      :row(0, :next_glass),
      :row(0, :make_stop),
      :row(1, :remove),
    )
  )
  lights = model.shares.map(share => model.aimed(edited.lens, share))
  expect model.sharper_than(lights, sensor_distance(edited)) is none
  expect model.sharper_than(lights, sensor_distance(sharp)) is not none
  expect edited.sensor is :at_sharpest and has_length(edited, 50.0185)
}

// This goes by the score that the user gets, and knows nothing of how the plane is found.
fn expect_no_distance_is_better(sharp: Design, elsewhere: F64) {
  if not 0.0 <= model.focus(sharp.lens.surfaces, :green) <= 10_000.0 { return }
  released = sharp.after(:toggle_solve(sharp.sensor_cell()))
  (here, found) = (sensor_distance(sharp), analysis.of(sharp.lens))
  for distance in [here - 0.001, here + 0.001, here * 0.9, here * 1.1, 0.0, elsewhere, 10_000.0] {
    if not 0.0 <= distance <= 10_000.0 { continue }
    moved = analysis.of(released.after(:set(sharp.sensor_cell(), distance)).lens)
    if has_more_than_middle_rays(found) or has_more_than_middle_rays(moved) {
      expect moved.score.total + moved.score.margin >= found.score.total - found.score.margin
    }
  }
}

// Each color's 61 rays begin with the middle one.
fn has_more_than_middle_rays(found: analysis.Analysis) -> Bool {
  for sent in found.beams {
    for at, shot in sent.shots {
      if at % 61 != 0 and blur.offset(shot.fate, sent.center) is not none { return true }
    }
  }

  false
}

test "no other distance scores less than the one that's marked *" (
  first: Sketch,
  rest: List<Sketch>,
  light: [u8; 3],
  elsewhere: u16,
) {
  expect_no_distance_is_better(sharpened(first, rest, light), F64(elsewhere) / 100.0)
}

test "no distance scores less than a sample's *, however wide its beam and field, or narrow a row" (
  sample: catalog.Sample,
  light: (u8, u8),
  narrowing: (u8, u8),
  elsewhere: u16,
) {
  var lens = sample.lens()
  (lens.beam, lens.field) = (lens.beam * (1.0 + F64(light.0) / 64.0), F64(light.1 % 60))
  lens.surfaces[narrowing.0 % lens.surfaces.size].width /= 1.0 + F64(narrowing.1) / 50.0
  expect_no_distance_is_better(Design.new(lens, :at_sharpest), F64(elsewhere) / 100.0)
}

test "narrowing a row changes no path and improves no score while the sensor is at the sharpest" (
  first: Sketch,
  rest: List<Sketch>,
  light: [u8; 3],
  narrowing: (u8, u8),
) {
  start = sharpened(first, rest, light)
  row = Int(narrowing.0) % start.lens.surfaces.size
  width = start.lens.surfaces[row].width / (1.0 + F64(narrowing.1) / 20.0)
  narrower = start.after(:set(:surface(row, :width), width))
  (before, after) = (analysis.of(start.lens), analysis.of(narrower.lens))
  expect after.score.total >= before.score.total

  // The sensor may have moved along the rays, so they're compared where it is now.
  unhindered = analysis.of(start.lens.with_sensor_at(sensor_distance(narrower)))
  for at, sent in after.beams {
    for place, shot in sent.shots {
      expect shot.fate is :lost(_, _) or shot == unhindered.beams[at].shots[place]
    }
  }
}

fn expect_no_gain(start: Design, change: Edit) {
  edited = start.after(change)
  (before, after) = (analysis.of(start.lens), analysis.of(edited.lens))
  expect after.tally.lost() > before.tally.lost() and after.score.total >= before.score.total
}

test "losing rays at a row that bends nothing doesn't move the sensor to a better score" {
  first = Sketch { curvature: 65, width: 0, distance: 16, index: 113, is_air: false }
  rest = [
    Sketch { curvature: -43, width: 0, distance: 35, index: 0, is_air: true },
    Sketch { curvature: 0, width: 0, distance: 0, index: 0, is_air: true },
  ]
  expect_no_gain(sharpened(first, rest, [25, 61, 97]), :set(:surface(2, :curvature), 0.008))
}

test "thinning an element until it loses rays doesn't move the sensor to a better score" {
  surfaces = [face(0.0, 30.0, 8.0, plain), face(-0.05, 30.0, 40.0)]
  start = Design.new(Lens { surfaces, stop: 0, beam: 26.6, field: 0.0 }, :at_sharpest)
  expect_no_gain(start, :set(:surface(0, :distance), 4.0))
}

test "the curvature of a row that bends nothing never improves the score by losing rays" (
  first: Sketch,
  rest: List<Sketch>,
  light: [u8; 3],
  choice: (u8, i8),
) {
  start = sharpened(first, rest, light)
  row = Int(choice.0) % start.lens.surfaces.size
  longer = Design.new(start.lens.with_row_after(row), :at_sharpest)
  curved = longer.after(:set(:surface(row + 1, :curvature), F64(choice.1) / 500.0))

  // A last face that's hollow enough to reach the sensor rightly keeps it back.
  is_last = row + 2 == longer.lens.surfaces.size
  deepest = longer.lens.surfaces[row + 1].width / 2.0
  if is_last and min(sensor_distance(longer), sensor_distance(curved)) <= deepest { return }

  // The beams can't always be aimed past it as they were.
  if beam.Source.all.all(source => beam.aim(curved.lens, source) == beam.aim(longer.lens, source)) {
    (before, after) = (arrivals(longer.lens), arrivals(curved.lens))
    if after == before {
      expect sensor_distance(curved).is_near(sensor_distance(longer), 0.0001)
    }

    if before.has_all(after) {
      expect blur.trend(analysis.of(longer.lens).reading(), analysis.of(curved.lens).reading())
        is not :better
    }
  }
}

// The rays that would arrive at a sensor that's far behind the lens, by beam and place.
fn arrivals(lens: Lens) -> Set<(Int, Int)> {
  var found = Set<(Int, Int)>()
  for at, sent in analysis.of(lens.with_sensor_at(10_000.0)).beams {
    for place, shot in sent.shots {
      if shot.fate is :arrived(_, _) { found.add((at, place)) }
    }
  }

  found
}
