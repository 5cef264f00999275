// Acts on the user's answers about files, and tells them how it went.
import ./app { App }
import ./disk
import ./words

// Does what the name that's been typed was asked for.
pub fn accept_name(edit app: App) {
  if app.typed.is_empty() { return }
  name = copy app.typed
  is_opening = app.question is some(:name_to_open)
  app.close_question()
  if is_opening { open(edit app, name) } else { save(edit app, name, may_replace: false) }
}

pub fn answer_replacing(edit app: App, name: Str, is_yes: Bool) {
  app.close_question()
  if is_yes {
    save(edit app, name, may_replace: true)
  } else {
    app.remark("Canceled. {words.file_name(name)} is as it was.")
  }
}

fn open(edit app: App, name: Str) {
  file = disk.open(name) catch failure {
    return app.complain("Can't open {words.file_name(name)}: {words.failure(failure)}.")
  }

  app.open(file)
}

fn save(edit app: App, name: Str, may_replace: Bool) {
  outcome = disk.save(name, app.now.design, app.file, may_replace) catch failure {
    return app.complain("Can't save {words.file_name(name)}: {words.failure(failure)}.")
  }

  match take outcome {
    :saved(file) => app.note_saved(file)
    :saved_unsafely(file, reason) => {
      app.note_saved(file)
      app.complain("Wrote {words.file_name(name)}, but the disk may not keep it: {reason}.")
    }
    :withheld(obstacle) => app.ask(:may_replace(name, obstacle))
  }
}
