// The table of surfaces, as text.
import ./catalog
import ./lens { Lens }
import ./surface { Column, Places }

// Rounds a number for the screen, where "-0.00" would only confuse.
pub fn fixed(value: F64, places: Places) -> Text {
  is_zero = value.abs().to_fixed(places) == (0.0).to_fixed(places)
  (if is_zero { 0.0 } else { value }).to_fixed(places)
}

// Takes millimeters.
pub fn small_length(length: F64) -> Text {
  if length.abs() < 1.0 { "{fixed(length * 1000.0, 1)} µm" } else { "{fixed(length, 3)} mm" }
}

// A figure that's cut short reads as another, so each is given in shorter and shorter wordings.
// Returns nothing if none of them fits.
pub fn first_that_fits(wordings: [Text], room: Int) -> Text {
  wordings.first_where(wording => wording.char_count() <= room) else ""
}

// The text of each column, padded so that the rows line up.
pub data Line { label: Text, cells: List<Text>, material: Text }

// Returns the heading, and then a line for each row from `first` up to `end`.
pub fn lines(lens: Lens, first: Size, end: Size) -> List<Line> {
  var result: List<Line> = [
    Line { label: "Row", cells: Column.all.map(column => Text(column.title)), material: "Glass" },
  ]
  for row in first..end {
    surface = lens.surfaces[row]
    result.push(Line {
      label: if row == lens.stop { "stop {row + 1}" } else { "{row + 1}" },
      cells: Column.all.map(column => fixed(surface.get(column), column.places)),
      material: catalog.material_of(surface.glass)?.title else "own",
    })
  }

  label_width = result.map(line => line.label.size).max() else 0
  widths = Column.all.map(column => result.map(line => line.cells[Int(column)].size).max() else 0)
  for edit line in result {
    line.label = line.label.pad_start(label_width)
    line.material = line.material.pad_end("Glass".size)
    for at, width in widths { line.cells[at] = line.cells[at].pad_start(width) }
  }

  result
}

pub fn Line.text(self) -> Text { "{@label}  {@cells.join("  ")}  {@material}" }

// The whole lens, to keep.
pub fn printout(lens: Lens) -> Text {
  rows = lines(lens, 0, lens.surfaces.size).map(line => Text(line.text().trim_end()))
  "Beam {fixed(lens.beam, 2)} mm, field {fixed(lens.field, 1)}°\n{rows.join("\n")}"
}

expect fixed(-0.001, 2) == "0.00" and fixed(-0.006, 2) == "-0.01"
expect small_length(0.01234) == "12.3 µm" and small_length(2.5) == "2.500 mm"

// Accepts a fraction too, since lenses are usually published with radii and not curvatures.
pub fn parse_number(text: Str) -> F64? {
  (top, bottom) = text.cut('/')
  value = (try top.trim().to_float()) / (try (bottom else "1").trim().to_float())
  if value.is_finite() { value } else { none }
}

expect parse_number("-.5") == -0.5 and parse_number("1/-50") == -0.02
expect parse_number(each("-", "1,5", "1/0", "1/", "1/2/3", "1e999")) is none
