// What each key does.
import extra/term_ui as ui
import extra/tui { Event, Key }
import ./app { App }
import ./file_dialog

// Returns false for an event that's left to the library, such as Ctrl-C.
pub fn handle(edit app: App, event: Event) -> Bool {
  match event {
    :key(:char('c'), :ctrl) => return false
    :key(_, _) | :paste(_) if app.question is some(:may_replace(name, _)) =>
      file_dialog.answer_replacing(edit app, name, is_yes: event is :key(:char('y'), :plain))
    // Some terminals send Backspace as Ctrl-H.
    :key(:char('h'), :ctrl) => return handle(edit app, :key(:backspace, :plain))
    :key(_, :plain) | :paste(_) if app.is_help_open => app.is_help_open = false
    :key(key, :plain) if app.question is not none => edit_name(edit app, key)
    :key(:char('q'), :plain) if app.typed_number.is_empty() => if app.confirm_quit() { ui.quit() }
    :key(key, :plain) => {
      app.clear_notice()
      press(edit app, key)
    }
    :paste(text) => match edit app.question {
      some(question) => question.type_text(text.trim())
      none => app.type_number(text.trim())
    }
    else => return false
  }

  true
}

fn press(edit app: App, key: Key) {
  match key {
    :up => app.move(:up)
    :down => app.move(:down)
    :left => app.move(:left)
    :right | :tab => app.move(:right)
    :enter => app.enter_number()
    :backspace => app.erase_from_number()
    :escape => app.cancel_number()
    // Once a number is begun, it takes every character, or "1,5" would quietly become 15.
    :char(char) if not app.typed_number.is_empty() or char is '0'..='9' | '.' | '-' | '+' =>
      app.type_number("{char}")
    :char(char) => command(edit app, char)
    else => {}
  }
}

fn edit_name(edit app: App, key: Key) {
  match key {
    :enter => file_dialog.accept_name(edit app)
    :escape => app.question = none
    :backspace => if edit app.question is some(question) { question.backspace() }
    :char(char) => if edit app.question is some(question) { question.type_text("{char}") }
    else => {}
  }
}

fn command(edit app: App, char: Char) {
  match char {
    '[' => app.nudge(-1)
    ']' => app.nudge(1)
    '{' => app.nudge(-10)
    '}' => app.nudge(10)
    's' => _ = app.apply(:toggle_solve(app.cursor))
    'f' => _ = app.apply(:toggle_sharpest)
    'a' => app.edit_row(:add_after)
    'd' => app.edit_row(:remove)
    'g' => app.edit_row(:next_glass)
    't' => app.edit_row(:make_stop)
    'n' => app.next_sample()
    'o' => app.question = :file_name(:to_open, "")
    'w' => app.question = :file_name(:to_save, app.file?.name else "")
    'u' => app.undo()
    'U' => app.redo()
    '?' => app.is_help_open = true
    else => {}
  }
}
