// Compares the program with a plain model of files, undo and warnings, after any actions.
import ../app { App }
import ../catalog
import ../design { Design }
import ../file_io
import ../helpers { doublet }
import ./driver { Program, save_as, start, text_in }
import ./quitting { earlier_warning, warning }

with Fs, Disk, FileInfo, FileControl = driver.folder_with_doublet()

type Action = bend | sample | undo | redo | open(Name) | save(Name, is_yes: Bool) | tamper(Name)
type Name = first | second
type Actions = List<Action> where it.size <= 10

test "files, names and warnings follow a plain model, whatever is done" (actions: Actions) {
  Fs.write_file("first", doublet)
  var program = start()
  var model = Model {
    history: [Entry { lens: 0, design: program.app.now.design }],
    files: Fs.files,
  }

  for step, action in actions {
    lens_before = model.now().lens
    match action {
      :bend => {
        _ = program.press("]")
        model.advance(Entry { ..model.now(), design: program.app.now.design })
      }
      :sample => {
        _ = program.press("n")
        model.advance(Entry { lens: step + 1, design: program.app.now.design })
      }
      :undo => {
        _ = program.press("u")
        model.undo()
      }
      :redo => {
        _ = program.press("U")
        model.redo()
      }
      :open(name) => open(edit program, edit model, name, lens: step + 1)
      :save(name, is_yes) => save(edit program, edit model, name, is_yes)
      :tamper(name) => {
        model.files[name.name] = concat([doublet, "# {step}"])
        Fs.write_file(name.name, model.files[name.name])
      }
    }

    if model.now().lens != lens_before { expect program.app.before is none }
    expect_agreement(edit program, model)
  }
}

fn open(edit program: Program, edit model: Model, name: Name, lens: Int) {
  _ = program.press("o{name.name}\r")
  if not model.files.has(name.name) { return }
  design = file_io.open(name.name).design
  model.advance(Entry { lens, design, comments: comments_in(name.name) })
  model.current = Current { name, text: text_in(name.name), design }
}

fn save(edit program: Program, edit model: Model, name: Name, is_yes: Bool) {
  must_ask = model.must_ask_before_replacing(name)
  expect program.press(save_as(name.name)).contains("Press y") == must_ask
  if must_ask {
    _ = program.press(if is_yes { "y" } else { "n" })
  }

  if must_ask and not is_yes { return }

  expect file_io.open(name.name).design == model.now().design
  model.current = Current { name, text: text_in(name.name), design: model.now().design }
  model.files[name.name] = Fs.files[name.name]
}

fn expect_agreement(edit program: Program, model: Model) {
  expect program.app.now.design == model.now().design and Fs.files == model.files
  screen = program.press("")
  match model.current {
    some(file) => expect screen.contains("Side view of {file.name.name}")
    none => expect not screen.contains("Side view of")
  }

  expect screen.contains("unsaved") == model.is_unsaved()
  expect comments_if_saved(program.app) == model.now().comments
  expect warning_on_quitting(program.app) == model.quit_warning()
}

fn comments_in(name: Str) -> List<Text> {
  text_in(name).lines().filter(line => line.starts_with("#")).map(line => Text(line))
}

fn comments_if_saved(app: App) -> List<Text> {
  var program = Program { app }
  _ = program.press(save_as("trial"))
  comments = comments_in("trial")
  _ = Fs.files.swap_remove("trial")
  comments
}

// It's empty if q quits at once. A second q has to quit.
fn warning_on_quitting(app: App) -> Text {
  var program = Program { app }
  screen = program.press("q")
  if program.session.has_quit() { return "" }
  _ = program.press("q")
  expect program.session.has_quit()
  bottom = screen.lines()[22].trim()
  expect not bottom.is_empty()
  bottom
}

data Model {
  // Every design that undo and redo can reach, and which of them is in the table.
  history: List<Entry>,
  at: Int = 0,
  current: Current? = none,
  // What should be on the disk.
  files: Map<Text, List<u8>>,
}

data Entry {
  // Lenses are numbered, so that undo and redo can be seen to cross from one to another.
  lens: Int,
  design: Design,
  // Those of the file that the lens came from.
  comments: List<Text> = [],
  // Whether unsaved work was left behind here, on the way to the next entry.
  is_abandoned: Bool = false,
}

// The current file, as it was last opened or saved.
data Current { name: Name, text: Text, design: Design }

fn Model.now(self) -> read Entry { @history[@at] }

fn Model.advance(edit self, take next: Entry) {
  @history.truncate(@at + 1)
  @history.push(next)
  @redo()
}

fn Model.redo(edit self) {
  next = @history.get(@at + 1)?.lens else return
  is_abandoned = next != @now().lens and @is_unsaved()
  @history[@at].is_abandoned = is_abandoned
  @go_to(@at + 1)
}

fn Model.undo(edit self) { @go_to(max(@at - 1, 0)) }

fn Model.go_to(edit self, at: Int) {
  if @history[at].lens != @now().lens { @current = none }
  @at = at
}

fn Model.is_unsaved(self) -> Bool {
  match @current {
    some(file) => @now().design != file.design
    none => not catalog.Sample.all.any(sample => @now().design == Design.new(sample.lens()))
  }
}

fn Model.must_ask_before_replacing(self, name: Name) -> Bool {
  bytes = @files.get(name.name) else return false
  not (@current is some(file) and file.name == name and file.text.bytes == bytes)
}

// It's empty if q should quit at once.
fn Model.quit_warning(self) -> Str {
  if @is_unsaved() { return warning }
  if @history[..@at].any(entry => entry.is_abandoned) { earlier_warning } else { "" }
}
