// Finds surfaces that pass through each other, which nobody could grind or assemble.
import ./surface { Surface, slack }

// A surface's shape, and the place of its center along the axis.
pub data Outline { position: F64, curvature: F64, half_width: F64 }

// Where the table puts a row: behind the first by all the distances above it.
spec fn position_of(surfaces: [Surface], row: Int) -> F64 {
  if not (0 < row <= surfaces.size) { return 0.0 }
  position_of(surfaces, row - 1) + surfaces[row - 1].distance
}

// What the table says of a row, or of the sensor, which comes after the last.
spec fn outline_of(surfaces: [Surface], row: Int) -> Outline {
  position = position_of(surfaces, row)
  surface = surfaces.get(row)
    else return Outline { position, curvature: 0.0, half_width: F64.infinity() }
  radius = 1.0 / surface.curvature.abs()
  Outline { position, curvature: surface.curvature, half_width: min(surface.width / 2.0, radius) }
}

spec fn rows_cross(surfaces: [Surface], front: Int, back: Int) -> Bool {
  are_crossed(outline_of(surfaces, front), outline_of(surfaces, back))
}

// Both rows of each pair that cross are flagged, and each flag names a row that it crosses.
pub spec fn are_flagged(surfaces: [Surface], flags: [Int?]) -> Bool {
  flags.size == surfaces.size + 1
    and every back in 0..flags.size {
      every front in 0..back {
        if rows_cross(surfaces, front, back) {
          flags[front] is not none and flags[back] is not none
        }
      }
    }
    and every row, flag in flags {
      if flag is some(other) {
        0 <= other < flags.size
          and other != row
          and rows_cross(surfaces, min(row, other), max(row, other))
      }
    }
}

// Returns, for each row and then the sensor, the first other one that it crosses.
pub fn flags(surfaces: [Surface]) -> List<Int?> {
  claim are_flagged(surfaces, result)

  partners(outlines(surfaces))
}

// Returns an outline for each surface, and then one for the sensor, which has no rim.
pub fn outlines(surfaces: [Surface]) -> List<Outline> {
  claim result.size == surfaces.size + 1
  claim every row, outline in result { identical(outline, outline_of(surfaces, row)) }

  var placed = List<Outline>(), position = 0.0
  for row, surface in surfaces {
    invariant placed.size == row and identical(position, position_of(surfaces, row))

    // A surface can't be wider than its sphere.
    half_width = min(surface.width / 2.0, 1.0 / surface.curvature.abs())
    placed.push(Outline { position, curvature: surface.curvature, half_width })
    position += surface.distance
  }

  placed.push(Outline { position, curvature: 0.0, half_width: F64.infinity() })
  placed
}

// The place along the axis of the surface at this height, which is within its half width.
pub fn Outline.depth_at(self, height: F64) -> F64 {
  sine = @curvature * height

  // At the rim of a full hemisphere, rounding can leave the sine just above 1.
  @position + sine * height / (1.0 + max(1.0 - sine * sine, 0.0).sqrt())
}

// The gap between two spheres only grows or only shrinks from the axis outward, so it's narrowest
// either on the axis or at the nearer rim.
fn are_crossed(front: Outline, back: Outline) -> Bool {
  rim = min(front.half_width, back.half_width)
  back.position < front.position - slack or back.depth_at(rim) < front.depth_at(rim) - slack
}

// Returns, for each outline, the first other one that it crosses. Neighbors aren't enough, since
// two wide surfaces can meet around a narrow one that's between them.
fn partners(placed: [Outline]) -> List<Int?> {
  claim result.size == placed.size

  // Both surfaces of a pair that cross are flagged, and no others are.
  claim every back in 0..placed.size {
    every front in 0..back {
      if are_crossed(placed[front], placed[back]) {
        result[front] is not none and result[back] is not none
      }
    }
  }

  claim every row, partner in result {
    if partner is some(other) {
      0 <= other < placed.size
        and other != row
        and are_crossed(placed[min(row, other)], placed[max(row, other)])
    }
  }

  List.filled_by(placed.size, row => partner_of(placed, row))
}

fn partner_of(placed: [Outline], row: Int) -> Int? {
  for front in 0..row {
    if are_crossed(placed[front], placed[row]) { return front }
  }

  for back in row + 1..placed.size {
    if are_crossed(placed[row], placed[back]) { return back }
  }

  none
}
