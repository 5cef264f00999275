// Draws the table, with the settings above it and the cursor in it.
import extra/term_ui as ui
import extra/tui { Run, Style }
import ./app { App }
import ./design { Cell }
import ./number_text { first_that_fits, fixed }
import ./report
import ./sheet
import ./surface { Column }

const solving = Style { color: :magenta, bold: true }

// Shows at most `room` surfaces, around the cursor.
pub fn show(app: App, columns: Size, room: Size) {
  lens = app.now.design.lens
  count = min(room, lens.surfaces.size)
  cursor_row = app.cursor_row() else 0
  first = (cursor_row - count / 2).clamp(0, lens.surfaces.size - count)

  total = lens.surfaces.size
  extent: List<Text> = ["   rows {first + 1}-{first + count} of {total}", "   {total} rows"]
  settings_line(app, if count < total { extent } else { [] }, columns)
  for at, line in sheet.lines(lens, first, first + count) {
    if at > 0 {
      surface_line(app, first + at - 1, line, columns)
    } else {
      ui.label(line.text(), Style { bold: true })
    }
  }
}

// It ends with the first wording of `extent` that there's room for.
fn settings_line(app: App, extent: [Text], columns: Size) {
  lens = app.now.design.lens
  length = app.now.design.value(:focal_length).map(value => "{fixed(value, 3)} mm") else "none"
  var runs: List<Run> = [
    Run { text: "Focal length " },
    cell_run(app, :focal_length, length),
    Run { text: if app.now.design.hold is none { "" } else { " fixed" }, style: solving },
    Run { text: "   Beam " },
    cell_run(app, :beam, "{fixed(lens.beam, 2)} mm"),
    Run { text: "   Field " },
    cell_run(app, :field, "{fixed(lens.field, 1)}°"),
  ]
  room = columns - tui.row_width(runs)
  runs.push(Run { text: first_that_fits(extent, room), style: Style { dim: true } })
  ui.styled_text(runs, wraps: false)
}

fn surface_line(app: App, row: Size, line: sheet.Line, columns: Size) {
  var runs: List<Run> = [Run { text: line.label }]
  for column in Column.all {
    cell: Cell = :surface(row, column)
    runs.push(Run { text: app.now.design.mark(cell).pad_start(2), style: solving })
    runs.push(cell_run(app, cell, line.cells[Int(column)]))
  }

  runs.push(Run { text: "  {line.material} ", style: Style { dim: true } })
  room = columns - tui.row_width(runs)
  runs.push(report.row_faults(app.now.analysis, row, room))
  ui.styled_text(runs, wraps: false)
}

fn cell_run(app: App, cell: Cell, text: Str) -> Run {
  base = if app.now.design.is_solving(cell) { solving } else { Style {} }
  Run { text, style: Style { ..base, reverse: cell == app.cursor } }
}
