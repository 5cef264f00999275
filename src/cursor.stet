// How the cursor moves over the table, and the settings above it.
import ./design { Cell }
import ./surface { Column }

pub type Direction = up | down | left | right

const settings: [Cell; 3] = [:focal_length, :beam, :field]

// At an edge, it's the same cell.
pub fn neighbor(cell: Cell, direction: Direction, rows: Size) -> Cell {
  step = if direction is :up | :left { -1 } else { 1 }
  is_sideways = direction is :left | :right
  if cell is :surface(row, column) {
    if is_sideways {
      return :surface(row, Column.all.get(Int(column) + step) else column)
    }

    if row + step < 0 { return settings[min(Int(column), settings.size - 1)] }
    return :surface(min(row + step, rows - 1), column)
  }

  at = settings.find(cell) else panic("a cell that's not in the table is a setting")
  if direction is :down { return :surface(0, Column.all[at]) }
  if is_sideways { settings.get(at + step) else cell } else { cell }
}
