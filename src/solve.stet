// Finds the value of one cell that gives a lens the focal length that's wanted.
//
// A lens's power is linear in each curvature and each distance, and its power times an index is
// quadratic in that index. So a few samples give the answer exactly, with no search.
import ./paraxial
import ./surface { Column, Glass, Index, Surface }

pub type Failure = no_effect | out_of_reach

// A change of power that's smaller than this, per mm, is only rounding.
const least_effect = 1e-12

// To a part in ten million.
pub fn has_focal_length(surfaces: [Surface], wanted: F64) -> Bool {
  wanted.is_finite()  // Any length is within a part of infinity.
    and paraxial.focal_length(surfaces) is some(length)
    and (length - wanted).abs() <= wanted.abs() * 1e-7
}

spec fn differs_only_in(column: Column, before: Surface, after: Surface) -> Bool {
  (column is :curvature or identical(after.curvature, before.curvature))
    and (column is :width or identical(after.width, before.width))
    and (column is :distance or identical(after.distance, before.distance))
    and (column is :red | :green | :blue or identical(after.glass, before.glass))
}

// Returns what the surface in this row has to become. Of two answers, it takes the nearer.
pub fn cell(surfaces: [Surface], row: Size, column: Column, wanted: F64) -> Surface {
  require row < surfaces.size

  // Solving changes no other cell, except that red and blue move with green.
  claim if succeeds { differs_only_in(column, surfaces[row], result) }

  surface = surfaces[row]
  powers = [1.0, 2.0, 3.0].map(value => power_with(surfaces, row, column, value))
  if powers.all(power => (power - powers[0]).abs() < least_effect) { fail Failure.no_effect }

  // An edit that doesn't touch the focal length leaves this cell exactly as it was.
  if has_focal_length(surfaces, wanted) { return surface }
  excess = powers.map(power => power - 1.0 / wanted)
  candidates: List<Surface?> = if column is :green {
    // Air is at the very end of the range, and rounding can push its root out, so it's tried too.
    roots = roots_through(excess[0], 2.0 * excess[1], 3.0 * excess[2])
    [with_green(surface, roots[0]), with_green(surface, roots[1]), with_green(surface, 1.0)]
  } else {
    [surface.with_value(column, 1.0 - excess[0] / (excess[1] - excess[0]))]
  }

  answers = candidates
    .filter_map(candidate => candidate)
    .filter(candidate => has_focal_length(replaced(surfaces, row, candidate), wanted))
  answers.min_by(answer => (answer.get(column) - surface.get(column)).abs())
    else fail Failure.out_of_reach
}

fn replaced(surfaces: [Surface], row: Size, surface: Surface) -> List<Surface> {
  var trial = copy surfaces
  trial[row] = surface
  trial
}

fn power_with(surfaces: [Surface], row: Size, column: Column, value: F64) -> F64 {
  sample = surfaces[row].with_value(column, value) else panic("every column allows 1 to 3")
  paraxial.power(replaced(surfaces, row, sample))
}

// Where the parabola that has these values at 1, 2 and 3 is zero. A root that doesn't exist comes
// out as NaN or infinite.
fn roots_through(at_1: F64, at_2: F64, at_3: F64) -> [F64; 2] {
  a = (at_1 - 2.0 * at_2 + at_3) / 2.0
  b = at_2 - at_1 - 3.0 * a
  c = at_1 - a - b

  // This form stays exact when the parabola is nearly a line.
  q = -(b + (b * b - 4.0 * a * c).sqrt().copysign(b)) / 2.0
  [q / a, c / q]
}

// Red and blue move with green, so the glass spreads the colors as much as it did.
fn with_green(surface: Surface, green: F64) -> Surface? {
  glass = Glass {
    red: try Index.of(green + (surface.glass.red - surface.glass.green)),
    green: try Index.of(green),
    blue: try Index.of(green + (surface.glass.blue - surface.glass.green)),
  }

  Surface { ..surface, glass }
}
