// Acts on the user's answers about files, and tells them how it went.
import ./app { App }
import ./disk
import ./words

// Does what the name that's been typed was asked for.
pub fn accept_name(edit app: App) {
  if app.typed.is_empty() { return }
  name = copy app.typed
  app.close_question()
  open(edit app, name)
}

fn open(edit app: App, name: Str) {
  file = disk.open(name) catch failure {
    return app.complain("Can't open {words.file_name(name)}: {words.failure(failure)}.")
  }

  app.open(file)
}
