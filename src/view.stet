// What the screen shows, and what each key does.
import extra/term_ui as ui
import extra/tui { Run }
import ./app { App }
import ./report
import ./sheet

// This runs again after every key, so it changes the state only inside a handler.
pub fn show(edit app: App) {
  for at, line in sheet.lines(app.lens, 0, app.lens.surfaces.size) {
    var runs: List<Run> = [Run { text: "{line.text()} " }]
    if at > 0 { runs.push(report.row_faults(app.analysis, at - 1)) }
    ui.styled_text(runs, wraps: false)
  }

  ui.spacer()
  report.show(app.lens, app.analysis)
  if ui.is_pressed(:char('q'), help: "quit") { ui.quit() }
  ui.key_help()
}
