// A lens that's being designed, and the edits that can be made to it. An edit returns a new design,
// so one that's refused can't leave anything half done.
import ./lens { FieldAngle, Lens }
import ./paraxial
import ./surface { Column, Width }

// The first three are above the table.
pub type Cell = focal_length | beam | field | surface(row: Size, column: Column)

pub type Edit = set(Cell, F64) | nudge(Cell, steps: Int)

pub type Refusal = out_of_range(Cell) | nothing_solves

pub type Design { pub readonly lens: Lens }

pub fn Design.new(take lens: Lens) -> Design { Design { lens } }

// Only a focal length can be none.
pub fn Design.value(self, cell: Cell) -> F64? {
  match cell {
    :focal_length => paraxial.focal_length(@lens.surfaces)
    :beam => @lens.beam
    :field => @lens.field
    :surface(row, column) => @lens.surfaces[row].get(column)
  }
}

pub fn Design.after(self, change: Edit) -> Design {
  match change {
    :set(cell, value) => @with_value(cell, value)
    :nudge(cell, steps) => {
      value = @value(cell) else fail Refusal.nothing_solves

      // Rounding lets a step up and a step down come back to exactly the same number.
      @with_value(cell, (value + F64(steps) * step_of(cell)).round_to(10))
    }
  }
}

fn step_of(cell: Cell) -> F64 {
  match cell {
    :focal_length | :beam | :field => 0.5
    :surface(_, :curvature) => 0.0001
    :surface(_, :width) => 0.1
    :surface(_, :distance) => 0.05
    :surface(_, :red | :green | :blue) => 0.001
  }
}

fn Design.with_value(self, cell: Cell, value: F64) -> Design {
  var lens = @lens
  refusal = Refusal.out_of_range(cell)
  match cell {
    :focal_length => fail Refusal.nothing_solves
    :beam => lens.beam = Width.of(value) else fail refusal
    :field => lens.field = FieldAngle.of(value) else fail refusal
    :surface(row, column) =>
      lens.surfaces[row] = lens.surfaces[row].with_value(column, value) else fail refusal
  }

  Design { lens }
}
