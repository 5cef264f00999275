// Small lenses for tests, and a way to read a picture.
import extra/tui { Frame, Style }
import ./blur { Score }
import ./lens { Lens }
import ./surface { Curvature, Distance, Glass, Index, Surface, Width, air }

// A glass that bends every color alike.
pub const plain = Glass { red: 1.5, green: 1.5, blue: 1.5 }

pub const singlet = """
  beam 20
  field 3
  stop =0.01 25 4 BK7
  -0.01 25 97 air

  """

pub const doublet = """
  # Cemented doublet
  beam 20
  field 3
  focal 80
  stop 1/62.8 25 4 BK7
  1/-45.7 25 2.5 1.6666 1.6727 1.6875
  =1/-128.2 25 =97 air

  """

pub const sharp_doublet = """
  beam 20
  field 3
  focal 80
  stop 1/62.8 25 4 BK7
  1/-45.7 25 2.5 SF5
  =1/-128.2 25 *97 air

  """

pub fn face(curvature: Curvature, width: Width, distance: Distance, glass: Glass = air) -> Surface {
  Surface { curvature, width, distance, glass }
}

// A flat face with air behind it. Parallel light stays as wide as the beam.
pub fn window(beam: Width, width: Width = 50.0) -> Lens {
  Lens { surfaces: [face(0.0, width, 10.0)], stop: 0, beam, field: 10.0 }
}

// A hemisphere with a radius of 10 mm, lit through its flat face. A ray that's more than
// 10 / index mm from the axis reflects at the back, as the outer ring of a 16 mm beam does.
pub fn dome(beam: Width = 16.0, glass: Glass = plain) -> Lens {
  Lens {
    surfaces: [face(0.0, 20.0, 10.0, glass), face(-0.1, 20.0, 5.0)],
    stop: 0,
    beam,
    field: 0.0,
  }
}

// A generated Surface is usually so extreme that it loses every ray. These are of a camera's size.
pub data Sketch { curvature: i8, width: u8, distance: u8, index: u8, is_air: Bool }

pub fn Sketch.surface(self) -> Surface {
  green: Index = 1.4 + F64(@index) / 500.0
  Surface {
    curvature: F64(@curvature) / 1500.0,
    width: 40.0 - F64(@width) / 8.0,
    distance: F64(@distance) / 10.0 + 0.5,
    glass: if @is_air { air } else { Glass { red: green - 0.003, green, blue: green + 0.007 } },
  }
}

pub fn sketched(first: Sketch, rest: [Sketch]) -> Lens {
  surfaces = [first.surface()] + rest.first_items(8).map(sketch => sketch.surface())
  Lens { surfaces, stop: 0, beam: 10.0, field: 10.0 }
}

// The same, with any row as its stop, a beam of 4 to 36 mm and a field of 0 to 59 whole degrees.
pub fn lit(first: Sketch, rest: [Sketch], light: [u8; 3]) -> Lens {
  lens = sketched(first, rest)
  stop = Int(light[0]) % lens.surfaces.size
  Lens { ..lens, stop, beam: 4.0 + F64(light[1]) / 8.0, field: F64(light[2] % 60) }
}

// The braille dots that are drawn in this style, as (x, y) from the top left corner.
pub fn dots_in(frame: Frame, style: Style) -> List<(Int, Int)> {
  // Unicode numbers a cell's dots in this order.
  places = [(0, 0), (0, 1), (0, 2), (1, 0), (1, 1), (1, 2), (0, 3), (1, 3)]
  var found = List<(Int, Int)>()
  for row, runs in frame.runs() {
    var column = 0
    for run in runs {
      for glyph in run.text.chars {
        pattern = Int(glyph) - 0x2800
        if run.style == style and 0 <= pattern < 256 {
          for bit, (x, y) in places {
            if (pattern >> bit) % 2 == 1 { found.push((2 * column + x, 4 * row + y)) }
          }
        }

        column += 1
      }
    }
  }

  found
}

// A score of exactly this many nanometers, which owes nothing to rounding.
pub fn exact_score(nanometers: Int) -> Score {
  Score { total: 549 * nanometers * nanometers, margin: 0 }
}
