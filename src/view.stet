// Lays out the screen.
import extra/term_ui as ui
import extra/tui { Run, Style }
import ./app { App }
import ./grid
import ./help
import ./keys
import ./number_text { small_length }
import ./question { Question }
import ./report
import ./side_view
import ./spots
import ./styles { alarm }
import ./words

const advice = Style { color: :cyan }

// This runs again after every key, so it changes the state only inside a handler.
pub fn show(edit app: App) {
  ui.intercept_keys(event => keys.handle(edit app, event))
  if app.is_help_open { return help.show() }
  ui.with_size((columns, rows) => {
    grid.show(app, columns, room: max(rows / 3 - 2, 1))
    ui.with_size((width, height) => pictures(app, width, height))
    report.show(app.now.design.lens, app.now.analysis, app.before, columns)
    if app.question is some(question) { return ask(question, columns) }
    status_line(app)
    ui.label(words.key_list, Style { dim: true })
  })
}

fn pictures(app: App, columns: Size, rows: Size) {
  lens = app.now.design.lens
  ui.row(height: :fill, () => {
    ui.with_size((width, _) => {
      ui.panel(side_view_title(app, width), height: :fill, () => ui.canvas((edit frame) => {
        side_view.draw(edit frame, lens, app.now.analysis, app.cursor_row())
      }))
    })

    // On a tall screen the spots are stacked, which leaves more width for the side view.
    if columns >= 70 {
      beams = app.now.analysis.beams
      width: ui.Length = if rows >= 24 { :fixed(28) } else { :percent(42) }
      ui.panel("Spots, {small_length(spots.span(beams))} across", width: width, () => {
        ui.canvas((edit frame) => spots.draw(edit frame, lens, beams))
      })
    }
  })
}

// The current file is named here, where it takes no room from the table or the pictures.
fn side_view_title(app: App, columns: Size) -> Text {
  mark = if app.is_unsaved() { " (unsaved)" } else { "" }
  file = app.file else return "Side view{mark}"
  room = columns - tui.display_width("╭ {mark} ─╮")
  name = words.shortened(file.name, room)
  whole = "Side view of {name}"
  "{if tui.display_width(whole) <= room { whole } else { name }}{mark}"
}

// It takes the place of the list of keys too, since letters are no commands meanwhile.
fn ask(question: Question, columns: Size) {
  (how, line) = words.asking(question, columns)
  ui.label(how, advice)
  ui.label(line, Style { bold: true })
}

fn status_line(app: App) {
  var runs = List<Run>()
  if not app.typed_number.is_empty() {
    runs.push(Run { text: words.new_value(app.typed_number), style: Style { bold: true } })
  }

  runs.push(match app.notice {
    some(:complaint(text) | :quit_warning(text)) => Run { text, style: alarm }
    some(:remark(text)) => Run { text, style: advice }
    none if not app.typed_number.is_empty() => Run { text: words.how_to_enter, style: advice }
    none => Run { text: words.hint(app.now.design, app.cursor), style: advice }
  })

  ui.styled_text(runs)
}
