// Color fringing: how far apart a lens puts red and blue light, in mm.
import ./beam
import ./lens { Lens }
import ./paraxial
import ./ray { Ray }

pub data Fringe {
  // How far in front of the red focus the blue one is. It's none if either has no focus.
  along_axis: F64?,
  // At the edge of the picture, how much farther out the central blue ray lands than the red one.
  // It's none if either is lost.
  at_edge: F64?,
}

// `edge` is the aim of the beam from the edge of the picture.
pub fn of(lens: Lens, edge: Ray) -> Fringe {
  Fringe { along_axis: along_axis(lens), at_edge: at_edge(lens, edge) }
}

fn along_axis(lens: Lens) -> F64? {
  red = try paraxial.focus(lens.surfaces, :red)
  blue = try paraxial.focus(lens.surfaces, :blue)
  if red >= 0.0 and blue >= 0.0 { red - blue } else { none }
}

fn at_edge(lens: Lens, edge: Ray) -> F64? {
  :arrived(_, red) = beam.trail(lens, edge, :red, beam.middle).fate else return none
  :arrived(_, blue) = beam.trail(lens, edge, :blue, beam.middle).fate else return none
  blue.abs() - red.abs()
}
