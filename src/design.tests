// Editing cells and rows, and keeping the focal length. sensor.tests and new_row.tests share the
// helpers at the top.
import ./helpers { Sketch, face, lit, plain, sketched }
import ./model
import ./surface { Glass }

pub fn triplet() -> Design { Design.new(catalog.triplet()) }

pub fn has_length(current: Design, length: F64) -> Bool {
  paraxial.focal_length(current.lens.surfaces) is some(found) and found.is_near(length, 1e-4)
}

pub fn sensor_distance(current: Design) -> F64 {
  current.lens.surfaces[current.lens.surfaces.size - 1].distance
}

pub fn sharpened(first: Sketch, rest: [Sketch], light: [u8; 3]) -> Design {
  Design.new(lit(first, rest, light), :at_sharpest)
}

// Its focus is just within reach, and its blue rays would meet far beyond that.
pub fn sharpest_beyond_reach() -> Design {
  surfaces = [face(1.0 / 3333.0, 20.0, 7.0, Glass { red: 1.5, green: 1.5, blue: 1.4 })]
  Design.new(Lens { surfaces, stop: 0, beam: 10.0, field: 0.0 }, :at_sharpest)
}

pub fn without_comments(current: Design) -> Design {
  Design { ..current, comments: Comments.empty(current.lens.surfaces.size) }
}

test "setting a cell changes that cell alone" {
  column = each(Column.all)
  released = triplet().after(:toggle_solve(triplet().sensor_cell()))
  edited = released.after(:set(:surface(2, column), 1.75))
  for row, surface in released.lens.surfaces {
    for other in Column.all {
      expected = if row == 2 and other == column { 1.75 } else { surface.get(other) }
      expect edited.value(:surface(row, other)) == expected
    }
  }
}

test "a number that makes no sense is refused" {
  (cell, value) = each(
    (Cell.surface(0, :width), 0.0),
    (:surface(0, :blue), 0.99),
    (Cell.surface(0, :curvature), F64.nan()),
    (Cell.surface(0, :distance), F64.infinity()),
    (:beam, -1.0),
    (:field, 90.0),
  )
  expect triplet().after(:set(cell, value)) fails :out_of_range(_)
}

test "each cell takes both ends of its range, and nothing beyond them" {
  (cell, low, high) = each(
    (Cell.surface(0, :curvature), -10.0, 10.0),
    (Cell.surface(0, :width), 0.01, 10_000.0),
    (Cell.surface(0, :distance), -10_000.0, 10_000.0),
    (Cell.surface(0, :red), 1.0, 10.0),
    (Cell.surface(0, :green), 1.0, 10.0),
    (Cell.surface(0, :blue), 1.0, 10.0),
    (Cell.beam, 0.01, 10_000.0),
    (Cell.field, 0.0, 89.0),
  )
  (end, beyond) = each((low, low - 1e-6), (high, high + 1e-6))
  expect triplet().after(:set(cell, end)).value(cell) == end
  expect triplet().after(:set(cell, beyond)) fails :out_of_range(_)
}

test "a row isn't deleted if the gap that it leaves is out of range" {
  far = triplet().after(:set(:surface(1, :distance), 10_000.0))
  expect far.after(:row(2, :remove)) fails :out_of_range(_)
}

test "a solving cell keeps the focal length while the others are edited" {
  cell = each(Cell.surface(5, :curvature), Cell.surface(1, :distance), Cell.surface(4, :green))
  var current = triplet().after(:toggle_solve(cell))
  expect current.lens == triplet().lens
  for column in Column.all {
    current = current.after(:nudge(:surface(0, column), 3))
    expect has_length(current, 50.0185)
  }

  expect current.value(cell) != triplet().value(cell)
  expect has_length(current.after(:set(:focal_length, 52.0)), 52.0)
  released = current.after(:toggle_solve(cell))
  expect not has_length(released.after(:nudge(:surface(0, :curvature), 3)), 50.0185)
}

test "the job can be handed to another cell" {
  first = triplet().after(:toggle_solve(:surface(5, :curvature))).after(:set(:focal_length, 55.0))
  second = first.after(:toggle_solve(:surface(0, :curvature)))
  expect second.hold == Hold { row: 0, column: :curvature, focal_length: 55.0 }
  expect second.lens == first.lens
}

test "edits that would break the fixed focal length are refused" {
  held = triplet().after(:toggle_solve(:surface(5, :curvature)))
  expect held.after(:set(:surface(5, :curvature), 0.0)) fails :is_solving
  expect held.after(:set(:focal_length, 0.0)) fails :out_of_range(_)
  expect held.after(:toggle_solve(each(Cell.beam, Cell.surface(0, :width)))) fails :no_effect
  expect triplet().after(:set(:focal_length, 60.0)) fails :nothing_solves

  // With the same index on both sides, the last surface bends nothing.
  expect held.after(:set(:surface(4, :green), 1.0)) fails :cannot_hold(_)
}

test "a focal length that no lens can have is out of range" {
  held = triplet().after(:toggle_solve(:surface(5, :curvature)))
  length = each(F64.infinity(), -F64.infinity(), F64.nan(), 1e300, -1.1e7)
  expect held.after(:set(:focal_length, length)) fails :out_of_range(:focal_length)
  expect has_length(held.after(:set(:focal_length, 1000.0)), 1000.0)
}

test "a cell that's said not to change the focal length doesn't" (
  first: Sketch,
  rest: List<Sketch>,
  choice: u8,
) {
  var current = Design.new(sketched(first, rest))
  if each(false, true) {
    current = current.after(:toggle_solve(:surface(0, :curvature))) catch _ { return }
  }

  row = Int(choice) % current.lens.surfaces.size
  settings: List<Cell> = [:focal_length, :beam, :field]
  for cell in settings + Column.all.map(column => Cell.surface(row, column)) {
    _ = current.after(:toggle_solve(cell)) catch reason {
      if reason is :no_effect { expect_no_effect(current, cell) }
      continue
    }
  }
}

// Whether a cell solves itself or not, editing this one leaves the focal length as it was.
fn expect_no_effect(current: Design, cell: Cell) {
  edited = current.after(:nudge(cell, 10)) catch _ { return }
  expect model.power(edited.lens.surfaces).is_near(model.power(current.lens.surfaces), 1e-12)
}

test "an edit that's made up for changes only its own cell, the solving one and the sensor" (
  first: Sketch,
  rest: List<Sketch>,
  choice: (u8, u8),
) {
  start = Design.new(sketched(first, rest))
  rows = start.lens.surfaces.size
  solving_row = Int(choice.0) % rows
  solving: Cell = :surface(solving_row, each(Column.curvature, :distance, :green))
  edited: Cell = :surface(choice.1 % rows, each(Column.all))
  if solving == start.sensor_cell() { return }
  held = start.after(:toggle_solve(solving)) catch :no_effect | :no_focal_length { return }
  result = held.after(:nudge(edited, 2)) catch :is_solving | :cannot_hold(_) { return }

  power = model.power(start.lens.surfaces)
  expect model.power(result.lens.surfaces).is_near(power, power.abs() * 1.01e-7 + 1e-15)
  for row in 0..rows {
    for column in Column.all {
      cell: Cell = :surface(row, column)
      moves_with_green = solving == :surface(row, :green) and column is :red | :blue
      if not (cell == edited or result.is_solving(cell) or moves_with_green) {
        expect result.value(cell) == start.value(cell)
      }
    }
  }
}

test "the solving cell stays with its surface as rows come and go" {
  held = triplet().after(:toggle_solve(:surface(4, :green)))
  longer = held.after(:row(1, :add_after))
  expect longer.is_solving(:surface(5, :green)) and longer.lens.stop == 4
  expect longer.after(:row(2, :remove)).hold == held.hold
  expect held.after(:row(4, each(RowEdit.remove, RowEdit.next_glass))) fails :row_is_solving
}

test "the solving cell and the stop stay with their surfaces, wherever a row is added" {
  row = each(0..6)
  held = triplet().after(:toggle_solve(:surface(2, :curvature)))
  longer = held.after(:row(row, :add_after))
  expect longer.hold?.row == if row < 2 { 3 } else { 2 }
  expect longer.lens.stop == if row < 3 { 4 } else { 3 }
  expect longer.after(:row(row + 1, :remove)) == held
}

test "going through the glasses reaches each one that the solving cell can make up for" (
  first: Sketch,
  rest: List<Sketch>,
  choice: (u8, u8),
) {
  start = Design.new(sketched(first, rest))
  rows = start.lens.surfaces.size
  solving: Cell = :surface(choice.0 % rows, each(Column.curvature, :distance, :green))
  row = Int(choice.1) % rows
  if solving == :surface(row, :green) { return }
  var current = start.after(:toggle_solve(solving)) catch :no_effect | :no_focal_length { return }
  hold = current.hold else return

  var reached = List<Glass>()
  for _ in catalog.Material.all {
    current = current.after(:row(row, :next_glass)) catch :cannot_hold(_) { current }
    reached.push(current.lens.surfaces[row].glass)
  }

  for material in catalog.Material.all {
    var surfaces = copy start.lens.surfaces
    surfaces[row].glass = material.glass
    _ = solve.cell(surfaces, hold.row, hold.column, hold.focal_length) catch _ { continue }
    expect reached.has(material.glass)
  }
}

test "the next glass is refused if no other would keep the focal length" {
  // The second row's glass would need an index below 1 to make up for any glass in the first.
  surfaces = [face(0.02, 20.0, 4.0), face(0.0, 20.0, 4.0, plain), face(-0.001, 20.0, 90.0)]
  lens = Lens { surfaces, stop: 0, beam: 10.0, field: 0.0 }
  held = Design.new(lens).after(:toggle_solve(:surface(1, :green)))
  expect held.after(:row(0, :next_glass)) fails :cannot_hold(_)
}
