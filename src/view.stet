// What the screen shows, and what each key does.
import extra/term_ui as ui
import ./app { App }
import ./report
import ./sheet

// This runs again after every key, so it changes the state only inside a handler.
pub fn show(edit app: App) {
  for line in sheet.lines(app.lens, 0, app.lens.surfaces.size) { ui.label(line.text()) }
  ui.spacer()
  report.show(app.lens, app.analysis)
  if ui.is_pressed(:char('q'), help: "quit") { ui.quit() }
  ui.key_help()
}
