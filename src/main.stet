// lens [FILE]
//
// An optical design table that fills the terminal.
import cli
import io
import screen_io { ScreenIo }
import system { unquoted_line }
import terminal
import extra/term_ui as ui
import ./app { App }
import ./file_io
import ./sheet
import ./view
import ./words

// Design a lens in a table, with one row for each glass surface.
data Options {
  file: cli.File?,  // the lens to start with
}

Options is cli.Cli { file as "FILE" }

// How long the program has to finish after a signal such as SIGTERM.
const time_to_stop = 5s

// With no mouse, the terminal can select text. With no Alt, Esc and a quick key are two keys.
const screen_options = ui.Options { uses_mouse: false, uses_alt: false }

// Takes over the terminal, runs the view until it ends, and then puts the terminal back.
fn run_on_screen(edit app: App) -> ui.Ending {
  (ending, received) = terminal.full_screen(time_to_stop, screen => with ScreenIo = screen.io() {
    ui.run(edit app, screen_options, (edit draft, edit provider) => with ui.View = edit provider {
      view.show(edit draft)
    })
  })

  // If a signal stopped the program, it exits by that signal once main has returned.
  if received is some(signal) { Signals.exit_with_signal(signal) }
  ending
}

fn main() -> u8 {
  options = cli.read<Options>("lens") catch e { return cli.report(e) }
  var app = App.new()
  if options.file?.text() is some(name) {
    app = App.of_file(file_io.open(name) catch failure {
      return io.report(1, "lens: {unquoted_line(name)}: {unquoted_line(words.failure(failure))}")
    })
  }

  ending = run_on_screen(edit app) catch e {
    return io.report(1, "lens: can't use the terminal: {e}")
  }

  // The lens may not have been saved, so it's left in the terminal, however the program ended.
  Console.print(sheet.printout(app.now.design.lens))
  match ending {
    :quit => 0
    :interrupted => 130  // as a shell reports Ctrl-C
  }
}
