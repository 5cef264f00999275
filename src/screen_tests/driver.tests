// Runs the whole program with no terminal, types into it, and reads its screen and its files.
import system { FakeDisk }
import extra/term_ui as ui
import extra/tui { Frame }
import ../app { App }
import ../file_io
import ../helpers { doublet }
import ../view

pub fn folder_with_doublet() -> FakeDisk {
  var folder = FakeDisk.new()
  folder.write_file("doublet.lens", doublet)
  folder
}

// This only tells `text_in` what kind of disk to expect. Each file of tests provides its own.
with Fs, Disk, FileInfo, FileControl = folder_with_doublet()

pub const up = "\x1b[A"
pub const down = "\x1b[B"
pub const right = "\x1b[C"
pub const left = "\x1b[D"
pub const escape = "\x1b"

pub data Program { app: App, session: ui.Session = ui.Session.new((80, 24)) }

pub fn start(size: (Int, Int) = (80, 24)) -> Program {
  Program { app: App.new(), session: ui.Session.new(size) }
}

pub fn start_with(name: Str) -> Program { Program { app: App.of_file(file_io.open(name)) } }

// The keys take effect when the next frame is drawn.
pub fn Program.send(edit self, keys: Str) { @session.send_keys(keys, uses_alt: false) }

pub fn Program.frame(edit self) -> Frame {
  @session.render((edit provider) => with ui.View = edit provider { view.show(edit @app) })
}

// Returns the screen.
pub fn Program.press(edit self, keys: Str) -> Text {
  @send(keys)
  @frame().text()
}

// These three each start a fresh program.
pub fn frame_after(keys: Str, size: (Int, Int) = (80, 24)) -> Frame {
  var program = start(size)
  program.send(keys)
  program.frame()
}

pub fn screen_after(keys: Str, size: (Int, Int) = (80, 24)) -> Text {
  frame_after(keys, size).text()
}

// The text of the cell that the cursor is on.
pub fn cell_after(keys: Str) -> Text { ui.highlighted_text(frame_after(keys)).trim() }

// Keys that set a cell, starting from the first row's curvature and coming back to it.
pub fn set_beam(value: Str) -> Text { "{up}{right}{value}{down}{left}" }

pub fn set_field(value: Str) -> Text { "{up}{right}{right}{value}{down}{left}{left}" }

pub fn set_width(row: Int, value: Str) -> Text {
  "{down.repeat(row - 1)}{right}{value}{left}{up.repeat(row - 1)}"
}

// Keys that erase the name that's offered, and save under this one.
pub fn save_as(name: Str) -> Text { "w{"\x7f".repeat(20)}{name}\r" }

// Without its title.
pub fn blur_line(screen: Str) -> Text {
  line = screen.lines().first_where(line => line.starts_with("Blur")) else panic("it's not shown")
  line.trim_prefix("Blur").trim()
}

// The words of the screen's first line that begins with this one, without a solving cell's marks.
pub fn words_of(screen: Str, first: Str) -> List<Text> {
  for line in screen.lines() {
    unmarked = line.replace("=", " ").replace("*", " ").replace(" fixed", "")
    words = unmarked.words().map(word => Text(word))
    if words.first() == first { return words }
  }

  panic("no line begins with {first} in {screen}")
}

pub fn bottom_line(screen: Str) -> Text { screen.lines()[23].trim() }

// With one space between words, so that a wrapped message or a row of figures can be found.
pub fn joined(screen: Str) -> Text { screen.words().list().join(" ") }

pub fn text_in(name: Str) -> Text {
  (Fs.files.get(name) else panic("{name} is missing")).utf8_lossy()
}
