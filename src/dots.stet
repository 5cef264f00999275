// A picture made of braille dots. A terminal's cell holds 2 by 4 of them, which are about square.
import extra/tui { Frame, Style }

// In dots, from the top left corner.
pub data Point { x: F64, y: F64 }

// A cell has one color, so it keeps a bit for each ink that has touched it, to choose from later.
data Patch { pattern: u8 = 0, inks: u8 = 0 }

pub type Dots { columns: Size, rows: Size, patches: List<Patch> }

// Unicode's bit for each dot of a cell, by its row and then its column.
const dot_bits: [[u8; 2]; 4] = [[0x01, 0x08], [0x02, 0x10], [0x04, 0x20], [0x40, 0x80]]

pub fn Dots.new(columns: Size, rows: Size) -> Dots {
  Dots { columns, rows, patches: List.filled(columns * rows, Patch {}) }
}

// The bottom right dot.
pub fn Dots.corner(self) -> Point { Point { x: F64(@columns * 2 - 1), y: F64(@rows * 4 - 1) } }

// A point that's outside the picture isn't drawn.
pub fn Dots.plot(edit self, point: Point, ink: u8) {
  (some(x), some(y)) = (point.x.round().to_int(), point.y.round().to_int()) else return
  if not (0 <= x < @columns * 2 and 0 <= y < @rows * 4) { return }
  edit patch = @patches[y / 4 * @columns + x / 2]
  patch.pattern |= dot_bits[y % 4][x % 2]
  patch.inks |= ink
}

// A stray ray can end very far away, so this steps only over the picture's own width or height.
pub fn Dots.line(edit self, from: Point, to: Point, ink: u8) {
  (run, rise) = (to.x - from.x, to.y - from.y)
  @plot(from, ink)
  @plot(to, ink)
  if run.abs() >= rise.abs() {
    for x in 0..@columns * 2 {
      share = (F64(x) - from.x) / run
      if 0.0 <= share <= 1.0 { @plot(Point { x: F64(x), y: from.y + share * rise }, ink) }
    }
  } else {
    for y in 0..@rows * 4 {
      share = (F64(y) - from.y) / rise
      if 0.0 <= share <= 1.0 { @plot(Point { x: from.x + share * run, y: F64(y) }, ink) }
    }
  }
}

pub fn Dots.paint(self, edit frame: Frame, style_of: fn(u8) -> Style) {
  for at, patch in @patches {
    if patch.pattern == 0 { continue }
    glyph = Char.of(0x2800 + u32(patch.pattern)) else panic("braille has all 256 patterns")
    frame.put(at % @columns, at / @columns, "{glyph}", style_of(patch.inks))
  }
}

// Writes over the cell that holds a point, if that's in the frame.
pub fn mark(edit frame: Frame, point: Point, text: Str, style: Style) {
  (some(x), some(y)) = (point.x.round().to_int(0), point.y.round().to_int(0)) else return
  frame.put(x / 2, y / 4, text, style)
}
