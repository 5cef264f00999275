// Compares the program with a plain model of files, undo and warnings, after any actions.
import ../app { App }
import ../catalog
import ../design { Design }
import ../disk
import ../helpers { doublet }
import ./driver { Program, save_as, start, text_in }
import ./quitting { earlier_warning, warning }

with Fs, Disk, FileInfo, FileControl = driver.folder_with_doublet()

type Action = bend | sample | undo | redo | open(Name) | save(Name, is_yes: Bool) | tamper(Name)
type Name = first | second
type Actions = List<Action> where it.size <= 10

test "files, names and warnings follow a plain model, whatever is done" (actions: Actions) {
  Fs.write_file("first", doublet)
  var program = start()

  // Lenses are numbered, so that undo and redo can be seen to cross from one to another.
  var history: List<(Int, Design)> = [(0, program.app.now.design)], at = 0
  var current: (Name, Text, Design)? = none

  // Each lens has the comments of the file that it came from, by its number.
  var comments = Map<Int, List<Text>>()

  // For each place in the history before this one, whether unsaved work was left behind there.
  var abandoned = List<Bool>(), is_unsaved = false
  for step, action in actions {
    (number, lens) = copy history[at]
    var files = copy Fs.files, is_step = false, starts_over = false
    match action {
      :bend | :sample => {
        _ = program.press(if action is :bend { "]" } else { "n" })
        (is_step, starts_over) = (true, action is :sample)
        if starts_over { current = none }
      }
      :undo | :redo => {
        _ = program.press(if action is :undo { "u" } else { "U" })
        at = (at + if action is :undo { -1 } else { 1 }).clamp(0, history.size - 1)
        if history[at].0 != number { current = none }
      }
      :open(name) => {
        _ = program.press("o{name.name}\r")
        if files.has(name.name) {
          current = (name, text_in(name.name), disk.open(name.name).design)
          comments[step + 1] = comments_in(name.name)
          (is_step, starts_over) = (true, true)
        }
      }
      :save(name, is_yes) => {
        must_ask = files.has(name.name)
          and not (current is some((known, text, _))
            and known == name
            and text == text_in(name.name))
        expect program.press(save_as(name.name)).contains("Press y") == must_ask
        if must_ask {
          _ = program.press(if is_yes { "y" } else { "n" })
        }

        if is_yes or not must_ask {
          expect disk.open(name.name).design == lens
          current = (name, text_in(name.name), lens)
          files[name.name] = Fs.files[name.name]
        }
      }
      :tamper(name) => {
        files[name.name] = concat([doublet, "# {step}"])
        Fs.write_file(name.name, files[name.name])
      }
    }

    now = program.app.now.design
    if is_step {
      history.truncate(at + 1)
      history.push((if starts_over { step + 1 } else { number }, now))
      at += 1
    }

    expect now == history[at].1 and Fs.files == files
    if history[at].0 != number { expect program.app.before is none }
    abandoned.truncate(at)
    abandoned.grow_to(at, is_unsaved and history[at].0 != number)

    screen = program.press("")
    if current is some((name, _, kept)) {
      is_unsaved = now != kept
      expect screen.contains("Side view of {name.name}")
    } else {
      is_unsaved = not catalog.Sample.all.any(sample => now == Design.new(sample.lens()))
      expect not screen.contains("Side view of")
    }

    expect screen.contains("unsaved") == is_unsaved
    expect comments_if_saved(program.app) == (comments.get(history[at].0) else [])
    expect warning_on_quitting(program.app)
      == if is_unsaved { warning } else if abandoned.has(true) { earlier_warning } else { "" }
  }
}

fn comments_in(name: Str) -> List<Text> {
  text_in(name).lines().filter(line => line.starts_with("#")).map(line => Text(line))
}

fn comments_if_saved(app: App) -> List<Text> {
  var program = Program { app }
  _ = program.press(save_as("trial"))
  comments = comments_in("trial")
  _ = Fs.files.swap_remove("trial")
  comments
}

// It's empty if q quits at once. A second q has to quit.
fn warning_on_quitting(app: App) -> Text {
  var program = Program { app }
  screen = program.press("q")
  if program.session.has_quit() { return "" }
  _ = program.press("q")
  expect program.session.has_quit()
  bottom = screen.lines()[22].trim()
  expect not bottom.is_empty()
  bottom
}
