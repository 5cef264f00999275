// One row of the table: a spherical surface, and the material behind it. Lengths are in mm.

// These ranges are far wider than any camera lens needs. They keep the arithmetic meaningful.
pub type Curvature = F64 where -10.0 <= it <= 10.0
pub type Width = F64 where 0.01 <= it <= widest
pub type Distance = F64 where -10_000.0 <= it <= 10_000.0
pub type Index = F64 where 1.0 <= it <= 10.0

pub const widest = 10_000.0

// Lengths that differ by less than this count as equal, so that rounding can't lose a ray that's
// exactly on a rim, or make surfaces cross that only touch.
pub const slack = 1e-9

pub type Color = red | green | blue

// How strongly a material bends each color.
pub data Glass { red: Index, green: Index, blue: Index }

pub const air = Glass { red: 1.0, green: 1.0, blue: 1.0 }

pub fn Glass.index(self, color: Color) -> F64 {
  match color {
    :red => @red
    :green => @green
    :blue => @blue
  }
}

// A solved index carries some rounding, which doesn't make it another material.
pub fn Glass.is_like(self, other: Glass) -> Bool {
  Color.all.all(color => @index(color).is_near(other.index(color), 1e-9))
}

pub data Surface {
  // 1 / radius. It's positive if the surface bulges toward the incoming light.
  curvature: Curvature,
  // The diameter that lets light through.
  width: Width,
  // Along the axis to the next surface, or from the last surface to the sensor.
  distance: Distance,
  glass: Glass = air,
}

pub table Column | title: Str  | places: Places {
  curvature      | "Curvature" | 6
  width          | "Width"     | 2
  distance       | "Distance"  | 3
  red            | "Red"       | 4
  green          | "Green"     | 4
  blue           | "Blue"      | 4
}

pub type Places = Int where 0 <= it <= 6

pub fn Surface.get(self, column: Column) -> F64 {
  match column {
    :curvature => @curvature
    :width => @width
    :distance => @distance
    :red => @glass.red
    :green => @glass.green
    :blue => @glass.blue
  }
}

// Returns none if the value is outside the column's range.
pub fn Surface.with_value(self, column: Column, value: F64) -> Surface? {
  var changed = self
  match column {
    :curvature => changed.curvature = try Curvature.of(value)
    :width => changed.width = try Width.of(value)
    :distance => changed.distance = try Distance.of(value)
    :red => changed.glass.red = try Index.of(value)
    :green => changed.glass.green = try Index.of(value)
    :blue => changed.glass.blue = try Index.of(value)
  }

  changed
}
