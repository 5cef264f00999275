// Acts on the user's answers about files, and tells them how it went.
import ./app { App }
import ./file_io
import ./words

// Does what the name that's been typed was asked for.
pub fn accept_name(edit app: App) {
  some(:file_name(purpose, name)) = copy app.question else return
  if name.is_empty() { return }
  app.question = none
  match purpose {
    :to_open => open(edit app, name)
    :to_save => save(edit app, name, may_replace: false)
  }
}

pub fn answer_replacing(edit app: App, name: Str, is_yes: Bool) {
  app.question = none
  if is_yes {
    save(edit app, name, may_replace: true)
  } else {
    app.remark(words.save_canceled(name))
  }
}

fn open(edit app: App, name: Str) {
  // A file that's refused leaves a complaint, and the lens, its history and its file as they were.
  claim file_io.open returned _
    or (app.has_same_work_as(old app)
      and identical(app.file, old app.file)
      and app.notice is some(:complaint(_)))

  file = file_io.open(name) catch failure { return app.complain(words.cannot_open(name, failure)) }

  app.open(file)
}

fn save(edit app: App, name: Str, may_replace: Bool) {
  // However it goes, neither the lens nor the undo history changes.
  claim app.has_same_work_as(old app)

  outcome = file_io.save(name, app.now.design, app.file, may_replace) catch failure {
    return app.complain(words.cannot_save(name, failure))
  }

  match take outcome {
    :saved(file) => app.note_saved(file)
    :saved_unsafely(file, reason) => {
      app.note_saved(file)
      app.complain(words.saved_unsafely(name, reason))
    }
    :withheld(obstacle) => app.question = :may_replace(name, obstacle)
  }
}
