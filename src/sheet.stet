// The table of surfaces, as text.
import ./catalog
import ./lens { Lens }
import ./number_text { fixed }
import ./surface { Column }

// The text of each column, padded so that the rows line up.
pub data Line { label: Text, cells: List<Text>, material: Text }

// Returns the heading, and then a line for each row from `first` up to `end`.
pub fn lines(lens: Lens, first: Size, end: Size) -> List<Line> {
  var result: List<Line> = [
    Line { label: "Row", cells: Column.all.map(column => Text(column.title)), material: "Glass" },
  ]
  for row in first..end {
    surface = lens.surfaces[row]
    result.push(Line {
      label: if row == lens.stop { "stop {row + 1}" } else { "{row + 1}" },
      cells: Column.all.map(column => fixed(surface.get(column), column.places)),
      material: catalog.material_of(surface.glass)?.title else "own",
    })
  }

  label_width = result.map(line => line.label.size).max() else 0
  widths = Column.all.map(column => result.map(line => line.cells[Int(column)].size).max() else 0)
  for edit line in result {
    line.label = line.label.pad_start(label_width)
    line.material = line.material.pad_end("Glass".size)
    for at, width in widths { line.cells[at] = line.cells[at].pad_start(width) }
  }

  result
}

pub fn Line.text(self) -> Text { "{@label}  {@cells.join("  ")}  {@material}" }

// The whole lens, to keep.
pub fn printout(lens: Lens) -> Text {
  rows = lines(lens, 0, lens.surfaces.size).map(line => Text(line.text().trim_end()))
  "Beam {fixed(lens.beam, 2)} mm, field {fixed(lens.field, 1)}°\n{rows.join("\n")}"
}
