// What the bottom line tells the user about a cell, or about an edit that was refused.
import ./design { Cell, Design, Refusal }
import ./sheet { fixed }

pub fn hint(current: Design, cell: Cell) -> Text {
  match cell {
    :focal_length => "The focal length sets how large the picture is."
    :beam => "The diameter of the light that's sent in, in mm. A wider beam is brighter."
    :field => "The angle of the light from the edge of the picture, in degrees."
    :surface(row, :curvature) => {
      curvature = current.lens.surfaces[row].curvature
      shape = if curvature == 0.0 { "flat" } else { "a radius of {fixed(1.0 / curvature, 2)} mm" }
      "Curvature is 1/radius: this is {shape}. You can type 1/50."
    }
    :surface(_, :width) => "The diameter of this surface, in mm. Rays outside it are lost."
    :surface(row, :distance) => {
      is_last = row == current.lens.surfaces.size - 1
      "The distance to the {if is_last { "sensor" } else { "next surface" }}, in mm."
    }
    :surface(_, color) =>
      "How strongly the glass behind this surface bends {color.name} light. Air is 1."
  }
}

pub fn refusal(reason: Refusal) -> Text {
  match reason {
    :out_of_range(cell) => "That has to be {range(cell)}."
    :nothing_solves => "The focal length follows from the table."
  }
}

fn range(cell: Cell) -> Str {
  match cell {
    :focal_length => "a length other than 0"
    :field => "from 0 to 89 degrees"
    :surface(_, :curvature) => "from -10 to 10. For a radius of 50 mm, type 1/50"
    :beam | :surface(_, :width) => "from 0.01 to 10,000 mm"
    :surface(_, :distance) => "from -10,000 to 10,000 mm"
    :surface(_, :red | :green | :blue) => "from 1 to 10"
  }
}
