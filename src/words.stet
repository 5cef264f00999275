// What the bottom line tells the user about a cell, or about an edit that was refused.
import ./design { Cell, Design, Refusal }
import ./paraxial
import ./sheet { fixed }

const how_to_fix = "To fix this, press s on a curvature, a distance or a green index."

pub fn hint(current: Design, cell: Cell) -> Text {
  if cell == current.sensor_cell() {
    if current.follows_focus {
      return "The sensor follows the focus. Press s to place it yourself."
    }

    return "The distance to the sensor, in mm. Press s to have it follow the focus."
  }

  if current.is_solving(cell) { return "This cell solves itself. Press s to release it." }
  match cell {
    :focal_length if current.hold is not none =>
      "This is fixed. Change it, and the cell that's marked = will follow."
    :focal_length => how_to_fix
    :beam => "The diameter of the light that's sent in, in mm. A wider beam is brighter."
    :field => "The angle of the light from the edge of the picture, in degrees."
    :surface(row, :curvature) => {
      curvature = current.lens.surfaces[row].curvature

      // A solved curvature is seldom exactly 0.
      is_flat = curvature.abs() < 1.0 / paraxial.longest
      shape = if is_flat { "flat" } else { "a radius of {fixed(1.0 / curvature, 2)} mm" }
      "Curvature is 1/radius: this is {shape}. You can type 1/50."
    }
    :surface(_, :width) => "The diameter of this surface, in mm. Rays outside it are lost."
    :surface(_, :distance) => "The distance to the next surface, along the axis, in mm."
    :surface(_, color) =>
      "How strongly the glass behind this surface bends {color.name} light. Air is 1."
  }
}

pub fn refusal(reason: Refusal) -> Text {
  match reason {
    :out_of_range(cell) => "That has to be {range(cell)}."
    :nothing_solves => "First press s on a curvature, a distance or a green index, to let it solve."
    :is_solving => "Refused: that cell solves itself. Press s on it to release it."
    :only_row => "A lens needs at least one row."
    :row_is_solving => "Refused: a cell in this row solves itself. Press s on it to release it."
    :no_focal_length => "This lens has no focal length to fix."
    :no_effect => "That cell can't solve, since it doesn't change the focal length."
    :is_focal_length(none) => how_to_fix
    :is_focal_length(some(hold)) =>
      "This is fixed. To release it, press s on the cell marked = in row {hold.row + 1}."
    :cannot_hold(hold) => {
      length = fixed(hold.focal_length, 3)
      "Refused: the solving cell in row {hold.row + 1} couldn't keep {length} mm."
    }
  }
}

fn range(cell: Cell) -> Str {
  match cell {
    :focal_length => "a length other than 0, of at most 10 km"
    :field => "from 0 to 89 degrees"
    :surface(_, :curvature) => "from -10 to 10. For a radius of 50 mm, type 1/50"
    :beam | :surface(_, :width) => "from 0.01 to 10,000 mm"
    :surface(_, :distance) => "from -10,000 to 10,000 mm"
    :surface(_, :red | :green | :blue) => "from 1 to 10"
  }
}
