// A lens that's being designed, and the edits that can be made to it. An edit returns a new design,
// so one that's refused can't leave anything half done.
import ./catalog
import ./comments { Comments }
import ./lens { FieldAngle, Lens }
import ./new_row
import ./paraxial
import ./sensor { Sensor, is_at_sharpest }
import ./solve
import ./surface { Column, Width }

// The first three are above the table.
pub type Cell = focal_length | beam | field | surface(row: Size, column: Column)

pub type Edit =
  | set(Cell, F64)
  | nudge(Cell, steps: Int)
  | toggle_solve(Cell)
  // Has the sensor follow the sharpest plane or, if it already does, the focus.
  | toggle_sharpest
  | row(Size, RowEdit)

pub type RowEdit = add_after | remove | next_glass | make_stop

pub type Refusal =
  | out_of_range(Cell)
  // The focal length was edited, with no cell to deliver it.
  | nothing_solves
  // The edit is to a cell that solves itself.
  | is_solving
  | no_focal_length
  | only_row
  | row_is_solving
  // The cell that was asked to solve doesn't change the focal length.
  | no_effect
  // The focal length was asked to solve, though it's what another cell solves for.
  | is_focal_length(Hold?)
  // The solving cell can't make up for the edit.
  | cannot_hold(Hold)

// The cell that solves itself, and the focal length that it keeps.
pub data Hold { row: Size, column: Column, focal_length: F64 }

pub type Design {
  pub readonly lens: Lens,
  pub readonly hold: Hold?,
  pub readonly sensor: Sensor,
  pub readonly comments: Comments,
}
  claim if @hold is some(hold) { hold.row < @lens.surfaces.size }
  claim @comments.rows() == @lens.surfaces.size
  // While a cell solves itself, the lens has the focal length that was fixed, to a part in ten
  // million. This doesn't call the solver's own check, which could then be loosened unnoticed.
  claim if @hold is some(hold) {
    hold.focal_length.is_finite()
      and paraxial.focal_length(@lens.surfaces) is some(length)
      and (length - hold.focal_length).abs() <= hold.focal_length.abs() * 1e-7
  }
  // While the last distance is marked *, the sensor is at this lens's sharpest plane, if it can be.
  claim if @sensor is :at_sharpest { is_at_sharpest(@lens) }

// A design with no fixed focal length and no comments, such as a sample.
pub fn Design.new(take lens: Lens, sensor: Sensor = :at_focus) -> Design {
  comments = Comments.empty(lens.surfaces.size)
  Design { lens: sensor.placed_in(lens), hold: none, sensor, comments }
}

// A design as an edit or a file would have it, before its solving cells have had their say.
pub data Proposal { lens: Lens, hold: Hold?, sensor: Sensor, comments: Comments }

// Why a proposal can't have the focal length that it asks for.
pub data Unsolved { hold: Hold, cause: solve.Failure }

// Solves the cell that keeps the focal length, and then places the sensor. Every edit and every
// file comes through here, so a lens from a file keeps the rules that an edited one does.
pub fn Proposal.solved(take self) -> Design {
  require if @hold is some(held) { held.row < @lens.surfaces.size }
  proved require @comments.rows() == @lens.surfaces.size
  claim if succeeds {
    identical(result.hold, old @hold) and result.sensor == old @sensor
  }

  var lens = take @lens
  if @hold is some(held) {
    surface = solve.cell(lens.surfaces, held.row, held.column, held.focal_length) catch cause {
      fail Unsolved { hold: held, cause }
    }

    lens.surfaces[held.row] = surface
  }

  // The focal length is checked last, on the lens exactly as it will be kept.
  finished = @sensor.placed_in(lens)
  if @hold is some(held) and not solve.has_focal_length(finished.surfaces, held.focal_length) {
    fail Unsolved { hold: held, cause: :out_of_reach }
  }

  Design { lens: finished, hold: @hold, sensor: @sensor, comments: @comments }
}

fn Design.proposal(self) -> Proposal {
  Proposal { lens: @lens, hold: @hold, sensor: @sensor, comments: @comments }
}

// Whatever their comments are.
pub fn Design.has_same_cells_as(self, other: Design) -> Bool {
  (@lens, @hold, @sensor) == (other.lens, other.hold, other.sensor)
}

pub fn can_be_fixed(focal_length: F64) -> Bool { 0.0 < focal_length.abs() <= paraxial.longest }

pub fn Design.sensor_cell(self) -> Cell { :surface(@lens.surfaces.size - 1, :distance) }

pub fn Design.is_solving(self, cell: Cell) -> Bool {
  (@hold is some(hold) and cell == :surface(hold.row, hold.column))
    or (@sensor is not :by_hand and cell == @sensor_cell())
}

// What goes before the cell's number, in the table and in a file.
pub fn Design.mark(self, cell: Cell) -> Str {
  if @sensor is :at_sharpest and cell == @sensor_cell() { return "*" }
  if @is_solving(cell) { "=" } else { "" }
}

// Only a focal length can be none.
pub fn Design.value(self, cell: Cell) -> F64? {
  match cell {
    :focal_length => @hold?.focal_length else paraxial.focal_length(@lens.surfaces)
    :beam => @lens.beam
    :field => @lens.field
    :surface(row, column) => @lens.surfaces[row].get(column)
  }
}

pub fn Design.after(self, change: Edit) -> Design {
  // The fixed focal length changes only if the user edits it or releases the cell.
  claim if succeeds and @hold is some(before) {
    change is :set(:focal_length, _) | :nudge(:focal_length, _)
      or (change is :toggle_solve(cell) and cell == :surface(before.row, before.column))
      or (result.hold is some(now) and identical(now.focal_length, before.focal_length))
  }

  // What gets fixed is the length that was typed, or else the one that the lens had.
  claim if succeeds and change is :set(:focal_length, typed) {
    result.hold is some(now) and identical(now.focal_length, typed)
  }

  claim if succeeds and @hold is none and result.hold is some(now) {
    change == :toggle_solve(:surface(now.row, now.column))
      and identical(paraxial.focal_length(@lens.surfaces), some(now.focal_length))
  }

  // With no focal length to keep, any number in a cell's range is accepted, and put in that cell.
  claim if @hold is none and change is :set(:surface(row, column), typed) {
    if not @is_solving(:surface(row, column))
        and @lens.surfaces[row].with_value(column, typed) is not none {
      succeeds and identical(result.lens.surfaces[row].get(column), typed)
    }
  }

  // No edit adds, drops or reorders a comment.
  claim if succeeds { result.comments.text == @comments.text }

  // Only these two edits change what the sensor follows.
  claim if succeeds {
    result.sensor == match change {
      :toggle_sharpest => if @sensor is :at_sharpest { :at_focus } else { :at_sharpest }
      :toggle_solve(cell) if cell == @sensor_cell() => if @sensor is :by_hand {
        :at_focus
      } else {
        :by_hand
      }
      else => @sensor
    }
  }

  // The edit is at fault whatever the cause, even if it leaves the solving cell with no effect.
  @edited(change) catch Unsolved(unsolved) { fail Refusal.cannot_hold(unsolved.hold) }
}

fn Design.edited(self, change: Edit) -> Design {
  match change {
    :set(cell, value) => @with_value(cell, value)
    :nudge(cell, steps) => {
      value = @value(cell) else fail Refusal.nothing_solves

      // Rounding lets a step up and a step down come back to exactly the same number.
      @with_value(cell, (value + F64(steps) * step_of(cell)).round_to(10))
    }
    :toggle_solve(cell) => @with_solve_toggled(cell)
    :toggle_sharpest => @with_sensor(if @sensor is :at_sharpest { :at_focus } else { :at_sharpest })
    :row(row, row_edit) => @with_row_edited(row, row_edit)
  }
}

fn step_of(cell: Cell) -> F64 {
  match cell {
    :focal_length | :beam | :field => 0.5
    :surface(_, :curvature) => 0.0001
    :surface(_, :width) => 0.1
    :surface(_, :distance) => 0.05
    :surface(_, :red | :green | :blue) => 0.001
  }
}

fn Design.with_value(self, cell: Cell, value: F64) -> Design {
  if @is_solving(cell) { fail Refusal.is_solving }
  var next = @proposal()
  refusal = Refusal.out_of_range(cell)
  match cell {
    :focal_length => {
      held = @hold else fail Refusal.nothing_solves
      if not can_be_fixed(value) { fail refusal }
      next.hold = Hold { ..held, focal_length: value }
    }
    :beam => next.lens.beam = Width.of(value) else fail refusal
    :field => next.lens.field = FieldAngle.of(value) else fail refusal
    :surface(row, column) =>
      next.lens.surfaces[row] = @lens.surfaces[row].with_value(column, value) else fail refusal
  }

  next.solved()
}

fn Design.with_sensor(self, sensor: Sensor) -> Design {
  Proposal { ..@proposal(), sensor }.solved()
}

fn Design.with_hold(self, hold: Hold?) -> Design { Proposal { ..@proposal(), hold }.solved() }

// One cell keeps the focal length, so choosing another hands the job over to it.
fn Design.with_solve_toggled(self, cell: Cell) -> Design {
  if cell == @sensor_cell() {
    return @with_sensor(if @sensor is :by_hand { :at_focus } else { :by_hand })
  }

  if @is_solving(cell) { return @with_hold(none) }
  if cell is :focal_length { fail Refusal.is_focal_length(@hold) }
  :surface(row, column) = cell else fail Refusal.no_effect
  focal_length = @value(:focal_length) else fail Refusal.no_focal_length

  // The lens has this length already, so only a cell that doesn't change it can fail to keep it.
  @with_hold(Hold { row, column, focal_length }) catch _ { fail Refusal.no_effect }
}

fn Design.with_row_edited(self, row: Size, change: RowEdit) -> Design {
  match change {
    :add_after => @with_row_after(row)
    :remove => @without_row(row)
    :next_glass => @with_next_glass(row)
    :make_stop => @with_stop(row)
  }
}

fn Design.with_row_after(self, row: Size) -> Design {
  Proposal {
    lens: new_row.added_after(@lens, row, @sensor),
    hold: @hold?.shifted_below(row, 1),
    sensor: @sensor,
    comments: @comments.with_row_after(row),
  }.solved()
}

fn Design.without_row(self, row: Size) -> Design {
  if @lens.surfaces.size == 1 { fail Refusal.only_row }
  if @hold?.row == row { fail Refusal.row_is_solving }
  Proposal {
    lens: @lens.without_row(row) else fail Refusal.out_of_range(:surface(row, :distance)),
    hold: @hold?.shifted_below(row, -1),
    sensor: @sensor,
    comments: @comments.without_row(row),
  }.solved()
}

// The solving cell stays with its surface when the rows below this one move.
fn Hold.shifted_below(self, row: Size, rows: Int) -> Hold {
  if @row > row { Hold { ..self, row: @row + rows } } else { self }
}

fn Design.with_stop(self, row: Size) -> Design {
  var next = @proposal()
  next.lens.stop = row
  next.solved()
}

// A glass that the solving cell can't make up for is skipped, or it would block all those after it.
fn Design.with_next_glass(self, row: Size) -> Design {
  if @is_solving(:surface(row, :green)) { fail Refusal.row_is_solving }
  for glass in catalog.glasses_after(@lens.surfaces[row].glass) {
    var next = @proposal()
    next.lens.surfaces[row].glass = glass
    return next.solved() catch _ { continue }
  }

  fail Refusal.cannot_hold(@hold else panic("only a solving cell refuses a glass"))
}
