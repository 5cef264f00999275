import ./analysis
import ./beam
import ./blur
import ./helpers { Sketch, face, lit, plain, sketched }
import ./model
import ./sharpest
import ./surface { Glass, Surface }

fn triplet() -> Design { Design.new(catalog.triplet()) }

pub fn without_comments(current: Design) -> Design {
  Design { ..current, comments: Comments.empty(current.lens.surfaces.size) }
}

test "setting a cell changes that cell alone" {
  column = each(Column.all)
  released = triplet().after(:toggle_solve(triplet().sensor_cell()))
  edited = released.after(:set(:surface(2, column), 1.75))
  for row, surface in released.lens.surfaces {
    for other in Column.all {
      expected = if row == 2 and other == column { 1.75 } else { surface.get(other) }
      expect edited.value(:surface(row, other)) == expected
    }
  }
}

test "a number that makes no sense is refused" {
  (cell, value) = each(
    (Cell.surface(0, :width), 0.0),
    (:surface(0, :blue), 0.99),
    (Cell.surface(0, :curvature), F64.nan()),
    (Cell.surface(0, :distance), F64.infinity()),
    (:beam, -1.0),
    (:field, 90.0),
  )
  expect triplet().after(:set(cell, value)) fails :out_of_range(_)
}

fn has_length(current: Design, length: F64) -> Bool {
  paraxial.focal_length(current.lens.surfaces) is some(found) and found.is_near(length, 1e-4)
}

test "a solving cell keeps the focal length while the others are edited" {
  cell = each(Cell.surface(5, :curvature), Cell.surface(1, :distance), Cell.surface(4, :green))
  var current = triplet().after(:toggle_solve(cell))
  expect current.lens == triplet().lens
  for column in Column.all {
    current = current.after(:nudge(:surface(0, column), 3))
    expect has_length(current, 50.0185)
  }

  expect current.value(cell) != triplet().value(cell)
  expect has_length(current.after(:set(:focal_length, 52.0)), 52.0)
  released = current.after(:toggle_solve(cell))
  expect not has_length(released.after(:nudge(:surface(0, :curvature), 3)), 50.0185)
}

test "the job can be handed to another cell" {
  first = triplet().after(:toggle_solve(:surface(5, :curvature))).after(:set(:focal_length, 55.0))
  second = first.after(:toggle_solve(:surface(0, :curvature)))
  expect second.hold == Hold { row: 0, column: :curvature, focal_length: 55.0 }
  expect second.lens == first.lens
}

test "edits that would break the fixed focal length are refused" {
  held = triplet().after(:toggle_solve(:surface(5, :curvature)))
  expect held.after(:set(:surface(5, :curvature), 0.0)) fails :is_solving
  expect held.after(:set(:focal_length, 0.0)) fails :out_of_range(_)
  expect held.after(:toggle_solve(each(Cell.beam, Cell.surface(0, :width)))) fails :no_effect
  expect triplet().after(:set(:focal_length, 60.0)) fails :nothing_solves

  // With the same index on both sides, the last surface bends nothing.
  expect held.after(:set(:surface(4, :green), 1.0)) fails :cannot_hold(_)
}

test "a cell that's said not to change the focal length doesn't" (
  first: Sketch,
  rest: List<Sketch>,
  choice: u8,
) {
  var current = Design.new(sketched(first, rest))
  if each(false, true) {
    current = current.after(:toggle_solve(:surface(0, :curvature))) catch _ { return }
  }

  row = Int(choice) % current.lens.surfaces.size
  settings: List<Cell> = [:focal_length, :beam, :field]
  for cell in settings + Column.all.map(column => Cell.surface(row, column)) {
    _ = current.after(:toggle_solve(cell)) catch reason {
      if reason is :no_effect { expect_no_effect(current, cell) }
      continue
    }
  }
}

// Whether a cell solves itself or not, editing this one leaves the focal length as it was.
fn expect_no_effect(current: Design, cell: Cell) {
  edited = current.after(:nudge(cell, 10)) catch _ { return }
  expect model.power(edited.lens.surfaces).is_near(model.power(current.lens.surfaces), 1e-12)
}

test "the sensor follows the focus until it's released" {
  sensor = triplet().sensor_cell()
  bend: Edit = :nudge(:surface(0, :curvature), 10)
  following = triplet().after(bend)
  expect following.value(sensor) == paraxial.focus(following.lens.surfaces, :green)
  expect following.value(sensor) != triplet().value(sensor)
  expect triplet().after(:toggle_solve(sensor)).after(bend).value(sensor) == triplet().value(sensor)
}

test "the sensor stays put if the lens spreads its light" {
  sensor = triplet().sensor_cell()
  expect triplet().after(:set(:surface(0, :curvature), -0.1)).value(sensor)
    == triplet().value(sensor)
}

fn is_unchanged(before: analysis.Analysis, after: analysis.Analysis) -> Bool {
  (after.score.nanometers() - before.score.nanometers()).abs() <= 1
    and blur.trend(before.reading(), after.reading()) is :same
}

test "a new row changes nothing until it's edited, and removing it puts the lens back" {
  row = each(0..6)
  longer = triplet().after(:row(row, :add_after))
  (before, after) = (analysis.of(triplet().lens), analysis.of(longer.lens))
  expect has_length(longer, 50.0185) and is_unchanged(before, after)
  expect after.crossings.all(partner => partner is none)
  expect longer.after(:row(row + 1, :remove)).lens == triplet().lens
}

test "a new row goes halfway to the next if there's room, and on the row above if there isn't" {
  (thickness, gap, curvature) = each((12.0, 6.0, 0.03125), (6.5, 0.0, 0.0625))
  surfaces = [face(0.0625, 25.0, thickness, plain), face(0.0, 25.0, 24.0)]
  start = Design.new(Lens { surfaces, stop: 0, beam: 10.0, field: 3.0 })
  expect start.after(:row(0, :add_after)).lens.surfaces[..2]
    == [face(0.0625, 25.0, gap, plain), face(curvature, 25.0, thickness - gap, plain)]
}

test "a new row crosses nothing and loses no ray where there's little room for it" {
  (row, surfaces, beam, field) = each(
    // An element with a thin edge.
    (0, [face(1.0 / 15.0, 25.0, 7.0, plain), face(0.0, 25.0, 24.0)], 20.0, 3.0),
    // A last face that's deeply hollow.
    (1, [face(1.0 / 15.0, 25.0, 4.0, plain), face(1.0 / 15.0, 25.0, 290.0)], 20.0, 3.0),
    // A lens as small as a phone's.
    (1, [face(0.2, 2.0, 1.0, plain), face(0.0, 2.6, 9.0)], 1.8, 30.0),
  )
  start = Design.new(Lens { surfaces, stop: 0, beam, field })
  for current in [start, start.after(:row(row, :add_after))] {
    found = analysis.of(current.lens)
    expect found.tally.lost() == 0 and found.crossings.all(partner => partner is none)
  }
}

fn bent_sharply() -> List<Surface> {
  [
    Sketch { curvature: 0, width: 0, distance: 0, index: 0, is_air: true },
    Sketch { curvature: 52, width: 0, distance: 138, index: 240, is_air: false },
    Sketch { curvature: -22, width: 58, distance: 67, index: 0, is_air: true },
    Sketch { curvature: -90, width: 98, distance: 0, index: 0, is_air: false },
  ].map(sketch => sketch.surface())
}

test "a new row doesn't move a beam" {
  thin_edged = [face(1.0 / 15.0, 20.0, 7.0, plain), face(0.0, 20.0, 20.0), face(0.0, 40.0, 5.0)]
  (row, surfaces, beam, field) = each(
    // The middle ray is outside the rims, where a row halfway would cross the front face.
    (0, copy thin_edged[..], 10.0, 3.0),
    // The beam would lose fewer rays if it weren't aimed exactly.
    (2, bent_sharply(), 4.0, 14.0),
  )
  start = Design.new(Lens { surfaces, stop: surfaces.size - 1, beam, field })
  (before, after) = (analysis.of(start.lens), analysis.of(start.after(:row(row, :add_after)).lens))
  expect after.tally == before.tally and is_unchanged(before, after)
}

test "a new row doesn't lose a ray that leaves the lens almost sideways" {
  surfaces = [
    Sketch { curvature: 125, width: 0, distance: 27, index: 241, is_air: false },
    Sketch { curvature: 42, width: 0, distance: 65, index: 87, is_air: false },
    Sketch { curvature: 104, width: 0, distance: 0, index: 0, is_air: true },
  ].map(sketch => sketch.surface())
  start = Design.new(Lens { surfaces, stop: 2, beam: 10.5, field: 50.0 })
  expect analysis.of(start.after(:row(2, :add_after)).lens).tally == analysis.of(start.lens).tally
}

test "a new row changes neither the rays nor the flags of any lens" (
  first: Sketch,
  rest: List<Sketch>,
  light: [u8; 3],
  choice: u8,
) {
  focused = Design.new(lit(first, rest, light))
  start = focused.after(:toggle_solve(focused.sensor_cell()))
  row = Int(choice) % start.lens.surfaces.size
  (before, after) = (analysis.of(start.lens), analysis.of(start.after(:row(row, :add_after)).lens))
  expect after.tally.lost() == before.tally.lost() and is_unchanged(before, after)

  var flags = after.crossings.map(partner => partner is not none)
  is_new_row_flagged = flags.remove(row + 1)
  expect flags == before.crossings.map(partner => partner is not none)
  expect flags[row] or not is_new_row_flagged
}

test "the solving cell stays with its surface as rows come and go" {
  held = triplet().after(:toggle_solve(:surface(4, :green)))
  longer = held.after(:row(1, :add_after))
  expect longer.is_solving(:surface(5, :green)) and longer.lens.stop == 4
  expect longer.after(:row(2, :remove)).hold == held.hold
  expect held.after(:row(4, each(RowEdit.remove, RowEdit.next_glass))) fails :row_is_solving
}

test "going through the glasses reaches each one that the solving cell can make up for" (
  first: Sketch,
  rest: List<Sketch>,
  choice: (u8, u8),
) {
  start = Design.new(sketched(first, rest))
  rows = start.lens.surfaces.size
  solving: Cell = :surface(choice.0 % rows, each(Column.curvature, :distance, :green))
  row = Int(choice.1) % rows
  if solving == :surface(row, :green) { return }
  var current = start.after(:toggle_solve(solving)) catch :no_effect | :no_focal_length { return }
  hold = current.hold else return

  var reached = List<Glass>()
  for _ in catalog.Material.all {
    current = current.after(:row(row, :next_glass)) catch :cannot_hold(_) { current }
    reached.push(current.lens.surfaces[row].glass)
  }

  for material in catalog.Material.all {
    var surfaces = copy start.lens.surfaces
    surfaces[row].glass = material.glass
    _ = solve.cell(surfaces, hold.row, hold.column, hold.focal_length) catch _ { continue }
    expect reached.has(material.glass)
  }
}

test "the next glass is refused if no other would keep the focal length" {
  // The second row's glass would need an index below 1 to make up for any glass in the first.
  surfaces = [face(0.02, 20.0, 4.0), face(0.0, 20.0, 4.0, plain), face(-0.001, 20.0, 90.0)]
  lens = Lens { surfaces, stop: 0, beam: 10.0, field: 0.0 }
  held = Design.new(lens).after(:toggle_solve(:surface(1, :green)))
  expect held.after(:row(0, :next_glass)) fails :cannot_hold(_)
}

test "a focal length that no lens can have is out of range" {
  held = triplet().after(:toggle_solve(:surface(5, :curvature)))
  length = each(F64.infinity(), -F64.infinity(), F64.nan(), 1e300, -1.1e7)
  expect held.after(:set(:focal_length, length)) fails :out_of_range(:focal_length)
  expect has_length(held.after(:set(:focal_length, 1000.0)), 1000.0)
}

test "an edit that's made up for changes only its own cell, the solving one and the sensor" (
  first: Sketch,
  rest: List<Sketch>,
  choice: (u8, u8),
) {
  start = Design.new(sketched(first, rest))
  rows = start.lens.surfaces.size
  solving_row = Int(choice.0) % rows
  solving: Cell = :surface(solving_row, each(Column.curvature, :distance, :green))
  edited: Cell = :surface(choice.1 % rows, each(Column.all))
  if solving == start.sensor_cell() { return }
  held = start.after(:toggle_solve(solving)) catch :no_effect | :no_focal_length { return }
  result = held.after(:nudge(edited, 2)) catch :is_solving | :cannot_hold(_) { return }

  power = model.power(start.lens.surfaces)
  expect model.power(result.lens.surfaces).is_near(power, power.abs() * 1.01e-7 + 1e-15)
  for row in 0..rows {
    for column in Column.all {
      cell: Cell = :surface(row, column)
      moves_with_green = solving == :surface(row, :green) and column is :red | :blue
      if not (cell == edited or result.is_solving(cell) or moves_with_green) {
        expect result.value(cell) == start.value(cell)
      }
    }
  }
}

test "the solving cell and the stop stay with their surfaces, wherever a row is added" {
  row = each(0..6)
  held = triplet().after(:toggle_solve(:surface(2, :curvature)))
  longer = held.after(:row(row, :add_after))
  expect longer.hold?.row == if row < 2 { 3 } else { 2 }
  expect longer.lens.stop == if row < 3 { 4 } else { 3 }
  expect longer.after(:row(row + 1, :remove)) == held
}

test "each cell takes both ends of its range, and nothing beyond them" {
  (cell, low, high) = each(
    (Cell.surface(0, :curvature), -10.0, 10.0),
    (Cell.surface(0, :width), 0.01, 10_000.0),
    (Cell.surface(0, :distance), -10_000.0, 10_000.0),
    (Cell.surface(0, :red), 1.0, 10.0),
    (Cell.surface(0, :green), 1.0, 10.0),
    (Cell.surface(0, :blue), 1.0, 10.0),
    (Cell.beam, 0.01, 10_000.0),
    (Cell.field, 0.0, 89.0),
  )
  (end, beyond) = each((low, low - 1e-6), (high, high + 1e-6))
  expect triplet().after(:set(cell, end)).value(cell) == end
  expect triplet().after(:set(cell, beyond)) fails :out_of_range(_)
}

test "the sensor follows a focus that's anywhere up to 10 m behind the lens" {
  // One face focuses three radii behind itself, in a glass of index 1.5.
  (curvature, sensor) = each((10.0, 0.3), (1.0 / 3333.0, 9999.0), (1.0 / 3334.0, 7.0), (-10.0, 7.0))
  lens = Lens { surfaces: [face(curvature, 1.0, 7.0, plain)], stop: 0, beam: 0.1, field: 0.0 }
  expect Design.new(lens).lens.surfaces[0].distance.is_near(sensor, 1e-6)
}

test "a row isn't deleted if the gap that it leaves is out of range" {
  far = triplet().after(:set(:surface(1, :distance), 10_000.0))
  expect far.after(:row(2, :remove)) fails :out_of_range(_)
}

fn sensor_distance(current: Design) -> F64 {
  current.lens.surfaces[current.lens.surfaces.size - 1].distance
}

test "the sensor goes between the sharpest plane, the focus and staying where it is" {
  (sharp, cell) = (triplet().after(:toggle_sharpest), triplet().sensor_cell())
  expect sharp.sensor is :at_sharpest and sensor_distance(sharp).is_near(42.225, 0.0005)
  expect sharp.after(each(Edit.nudge(cell, 1), :set(cell, 40.0))) fails :is_solving
  expect sharp.after(:toggle_sharpest) == triplet()

  released = sharp.after(:toggle_solve(cell))
  expect released.sensor is :by_hand and released.lens == sharp.lens
  expect released.after(:toggle_solve(cell)) == triplet()
  expect released.after(:toggle_sharpest) == sharp
}

test "the sensor stays put unless the focus is within 10 m behind, and there's a spot to measure" {
  // One face focuses three radii behind itself, and a wide or a slanting beam is tightest nearer.
  far = Lens { surfaces: [face(1.0 / 3334.0, 1.0, 7.0, plain)], stop: 0, beam: 1.0, field: 10.0 }
  near = Lens { ..far, surfaces: [face(1.0 / 3333.0, 1.0, 7.0, plain)] }
  (lens, has_focus, has_plane) = each(
    (near, true, true),
    (far, false, true),
    (
      Lens { ..near, beam: 10_000.0, surfaces: [face(0.1, 1.0, 7.0, plain)], field: 0.0 },
      true,
      false,
    ),
    (Lens { ..far, surfaces: [face(-0.1, 20.0, 7.0, plain)] }, false, true),
  )
  plane = sharpest.plane(lens)
  expect (0.0 <= model.focus(lens.surfaces, :green) <= 10_000.0) == has_focus
  expect (plane is not none) == has_plane and plane != 7.0

  sharp = Design.new(lens, :by_hand).after(:toggle_sharpest)
  expect sharp.sensor is :at_sharpest
  expect sensor_distance(sharp) == if has_focus and has_plane { plane } else { 7.0 }
}

// Its focus is just within reach, and its blue rays would meet far beyond that.
fn sharpest_beyond_reach() -> Design {
  surfaces = [face(1.0 / 3333.0, 20.0, 7.0, Glass { red: 1.5, green: 1.5, blue: 1.4 })]
  Design.new(Lens { surfaces, stop: 0, beam: 10.0, field: 0.0 }, :at_sharpest)
}

test "the sensor goes to the end of its reach if the rays are tightest beyond that" {
  surfaces = [face(0.1, 20.0, 29.9, plain), face(0.0, 20.0, 7.0)]
  thick = Design.new(Lens { surfaces, stop: 0, beam: 10.0, field: 10.0 }, :at_sharpest)
  expect sensor_distance(thick).is_near(0.0, 1e-9)
  expect sensor_distance(sharpest_beyond_reach()) == 10_000.0
}

test "every kind of edit takes the sensor to the new sharpest plane, at the same focal length" {
  held = triplet().after(:toggle_solve(:surface(5, :curvature)))
  sharp = held.after(:toggle_sharpest)
  expect sharp.hold == held.hold and sharp.lens.surfaces[..5] == held.lens.surfaces[..5]
  edited = sharp.after(
    each(
      Edit.nudge(:surface(0, :curvature), 10),
      :nudge(:surface(1, :distance), 10),
      :nudge(:surface(2, :blue), 10),
      :set(:beam, 5.0),
      :set(:field, 5.0),
      :row(0, :next_glass),
      :row(0, :make_stop),
      :row(1, :remove),
    )
  )
  lights = model.shares.map(share => model.aimed(edited.lens, share))
  expect model.sharper_than(lights, sensor_distance(edited)) is none
  expect model.sharper_than(lights, sensor_distance(sharp)) is not none
  expect edited.sensor is :at_sharpest and has_length(edited, 50.0185)
}

fn sharpened(first: Sketch, rest: [Sketch], light: [u8; 3]) -> Design {
  Design.new(lit(first, rest, light), :at_sharpest)
}

test "narrowing a row changes no path and improves no score while the sensor is at the sharpest" (
  first: Sketch,
  rest: List<Sketch>,
  light: [u8; 3],
  narrowing: (u8, u8),
) {
  start = sharpened(first, rest, light)
  row = Int(narrowing.0) % start.lens.surfaces.size
  width = start.lens.surfaces[row].width / (1.0 + F64(narrowing.1) / 20.0)
  narrower = start.after(:set(:surface(row, :width), width))
  (before, after) = (analysis.of(start.lens), analysis.of(narrower.lens))
  expect after.score.total >= before.score.total

  // The sensor may have moved along the rays, so they're compared where it is now.
  unhindered = analysis.of(start.lens.with_sensor_at(sensor_distance(narrower)))
  for at, sent in after.beams {
    for place, shot in sent.shots {
      expect shot.fate is :lost(_, _) or shot == unhindered.beams[at].shots[place]
    }
  }
}

// This goes by the score that the user gets, and knows nothing of how the plane is found.
fn expect_no_distance_is_better(sharp: Design, elsewhere: F64) {
  if not 0.0 <= model.focus(sharp.lens.surfaces, :green) <= 10_000.0 { return }
  released = sharp.after(:toggle_solve(sharp.sensor_cell()))
  (here, found) = (sensor_distance(sharp), analysis.of(sharp.lens))
  for distance in [here - 0.001, here + 0.001, here * 0.9, here * 1.1, 0.0, elsewhere, 10_000.0] {
    if not 0.0 <= distance <= 10_000.0 { continue }
    moved = analysis.of(released.after(:set(sharp.sensor_cell(), distance)).lens)
    if has_more_than_middle_rays(found) or has_more_than_middle_rays(moved) {
      expect moved.score.total + moved.score.margin >= found.score.total - found.score.margin
    }
  }
}

// Each color's 61 rays begin with the middle one.
fn has_more_than_middle_rays(found: analysis.Analysis) -> Bool {
  for sent in found.beams {
    for at, shot in sent.shots {
      if at % 61 != 0 and blur.offset(shot.fate, sent.center) is not none { return true }
    }
  }

  false
}

test "no other distance scores less than the one that's marked *" (
  first: Sketch,
  rest: List<Sketch>,
  light: [u8; 3],
  elsewhere: u16,
) {
  expect_no_distance_is_better(sharpened(first, rest, light), F64(elsewhere) / 100.0)
}

test "no distance scores less than a sample's *, however wide its beam and field, or narrow a row" (
  sample: catalog.Sample,
  light: (u8, u8),
  narrowing: (u8, u8),
  elsewhere: u16,
) {
  var lens = sample.lens()
  (lens.beam, lens.field) = (lens.beam * (1.0 + F64(light.0) / 64.0), F64(light.1 % 60))
  lens.surfaces[narrowing.0 % lens.surfaces.size].width /= 1.0 + F64(narrowing.1) / 50.0
  expect_no_distance_is_better(Design.new(lens, :at_sharpest), F64(elsewhere) / 100.0)
}

fn expect_new_row_is_idle(start: Design, row: Size) {
  longer = start.after(:row(row, :add_after))
  (before, after) = (analysis.of(start.lens), analysis.of(longer.lens))
  expect after.tally.lost() == before.tally.lost() and is_unchanged(before, after)
  expect longer.sensor is :at_sharpest
}

test "a new row doesn't move the sharpest plane by stopping rays that were already lost" {
  first = Sketch { curvature: 0, width: 0, distance: 0, index: 0, is_air: false }
  last = Sketch { curvature: 123, width: 182, distance: 0, index: 1, is_air: false }
  expect_new_row_is_idle(sharpened(first, [last], [0, 90, 20]), row: 1)
}

test "a new last row doesn't move the sensor by bringing another plane within its reach" {
  // This one focuses 10,000.5 mm behind itself.
  surfaces = [face(1.0 / 3333.5, 20.0, 7.0, plain)]
  focus_beyond = Lens { surfaces, stop: 0, beam: 10.0, field: 0.0 }
  start =
    each(sharpest_beyond_reach(), Design.new(focus_beyond, each(Sensor.at_focus, :at_sharpest)))
  longer = start.after(:row(0, :add_after))
  expect longer.lens.surfaces.sum(surface => surface.distance) == sensor_distance(start)
  expect is_unchanged(analysis.of(start.lens), analysis.of(longer.lens))
}

test "a new last row doesn't move the sensor of a weak meniscus that's sharpest beyond 10 m" {
  first = Sketch { curvature: 22, width: 0, distance: 28, index: 25, is_air: false }
  last = Sketch { curvature: 22, width: 0, distance: 0, index: 0, is_air: true }
  start = sharpened(first, [last], [0, 0, 9])
  expect sensor_distance(start) == 10_000.0
  expect_new_row_is_idle(start, row: 1)
}

test "a new row changes no figure of any lens whose sensor is at the sharpest plane" (
  first: Sketch,
  rest: List<Sketch>,
  light: [u8; 3],
  row: u8,
) {
  start = sharpened(first, rest, light)
  expect_new_row_is_idle(start, Int(row) % start.lens.surfaces.size)
}

fn expect_no_gain(start: Design, change: Edit) {
  edited = start.after(change)
  (before, after) = (analysis.of(start.lens), analysis.of(edited.lens))
  expect after.tally.lost() > before.tally.lost() and after.score.total >= before.score.total
}

test "losing rays at a row that bends nothing doesn't move the sensor to a better score" {
  first = Sketch { curvature: 65, width: 0, distance: 16, index: 113, is_air: false }
  rest = [
    Sketch { curvature: -43, width: 0, distance: 35, index: 0, is_air: true },
    Sketch { curvature: 0, width: 0, distance: 0, index: 0, is_air: true },
  ]
  expect_no_gain(sharpened(first, rest, [25, 61, 97]), :set(:surface(2, :curvature), 0.008))
}

test "thinning an element until it loses rays doesn't move the sensor to a better score" {
  surfaces = [face(0.0, 30.0, 8.0, plain), face(-0.05, 30.0, 40.0)]
  start = Design.new(Lens { surfaces, stop: 0, beam: 26.6, field: 0.0 }, :at_sharpest)
  expect_no_gain(start, :set(:surface(0, :distance), 4.0))
}

test "the curvature of a row that bends nothing never improves the score by losing rays" (
  first: Sketch,
  rest: List<Sketch>,
  light: [u8; 3],
  choice: (u8, i8),
) {
  start = sharpened(first, rest, light)
  row = Int(choice.0) % start.lens.surfaces.size
  longer = Design.new(start.lens.with_row_after(row), :at_sharpest)
  curved = longer.after(:set(:surface(row + 1, :curvature), F64(choice.1) / 500.0))

  // A last face that's hollow enough to reach the sensor rightly keeps it back.
  is_last = row + 2 == longer.lens.surfaces.size
  deepest = longer.lens.surfaces[row + 1].width / 2.0
  if is_last and min(sensor_distance(longer), sensor_distance(curved)) <= deepest { return }

  // The beams can't always be aimed past it as they were.
  if beam.Source.all.all(source => beam.aim(curved.lens, source) == beam.aim(longer.lens, source)) {
    (before, after) = (arrivals(longer.lens), arrivals(curved.lens))
    if after == before {
      expect sensor_distance(curved).is_near(sensor_distance(longer), 0.0001)
    }

    if before.has_all(after) {
      expect blur.trend(analysis.of(longer.lens).reading(), analysis.of(curved.lens).reading())
        is not :better
    }
  }
}

// The rays that would arrive at a sensor that's far behind the lens, by beam and place.
fn arrivals(lens: Lens) -> Set<(Int, Int)> {
  var found = Set<(Int, Int)>()
  for at, sent in analysis.of(lens.with_sensor_at(10_000.0)).beams {
    for place, shot in sent.shots {
      if shot.fate is :arrived(_, _) { found.add((at, place)) }
    }
  }

  found
}
