// A file's comments stay with its lens, and are saved in their places.
import ../helpers { doublet }
import ./driver { bottom_line, down, save_as, start, start_with, text_in, up }

with Fs, Disk, FileInfo, FileControl = driver.folder_with_doublet()

test "a lens's comments go along to a new name" {
  var program = start_with("doublet.lens")
  _ = program.press(save_as("copy.lens"))
  expect text_in("copy.lens").starts_with("# Cemented doublet\nbeam 20\n")
  expect text_in("doublet.lens") == doublet
}

test "undo and redo bring a lens back with its comments, and a sample has none" {
  var program = start_with("doublet.lens")
  _ = program.press("w\r")
  saved = text_in("doublet.lens")
  expect bottom_line(program.press("nuw")) == "Save as: _"
  expect program.press("doublet.lens\r").contains("doublet.lens exists.")
  expect program.press("y").contains("Saved") and text_in("doublet.lens") == saved
  _ = program.press("U" + save_as("sample.lens"))
  expect not text_in("sample.lens").contains("#")
}

test "comments never make a lens unsaved" {
  var program = start()
  _ = program.press(save_as("a.lens"))
  Fs.write_file("a.lens", "# The triplet\n{text_in("a.lens")}")
  expect not program.press("oa.lens\rnu").contains("unsaved")
  _ = program.press(save_as("b.lens") + "q")
  expect text_in("b.lens") == text_in("a.lens") and program.session.has_quit()
}

const labeled = """
  # Doublet
  beam 20
  # f/5
  field 3
  # crown
  stop 1/62.8 25 4 BK7
  # flint

  # cemented
  1/-45.7 25 2.5 SF5
  # back
  1/-128.2 25 =97 air
  # end

  """

// A file's lines, with each row as its glass.
fn outline_of(name: Str) -> Text {
  lines = text_in(name).lines()
  lines
    .map(line => Text(if line.words().count() < 4 { line } else { line.cut_last(' ').1 else "" }))
    .join(", ")
}

const labeled_top = "# Doublet, # f/5, beam 20, field 3, # crown, BK7"

test "comments are saved above their rows, and then no byte changes, even after n and u" {
  Fs.write_file("a.lens", labeled)
  var program = start_with("a.lens")
  _ = program.press("w\r")
  expect outline_of("a.lens") == "{labeled_top}, # flint, # cemented, SF5, # back, air, # end"

  saved = text_in("a.lens")
  var later = start_with("a.lens")
  expect later.press(each("w\r", "nuwa.lens\ry", "{down}duw\r")).contains("Saved a.lens.")
  expect text_in("a.lens") == saved
}

test "a new row has no comments, and a deleted row's pass to the next row or the end" {
  (keys, rest) = each(
    (Text("a"), "BK7, # flint, # cemented, SF5, # back, air, # end"),
    ("{down}d", "# flint, # cemented, # back, air, # end"),
    ("{down}{down}d", "# flint, # cemented, SF5, # back, # end"),
    ("{down}{down}da", "# flint, # cemented, SF5, SF5, # back, # end"),
  )
  Fs.write_file("a.lens", labeled)
  var program = start_with("a.lens")
  _ = program.press("{keys}w\r")
  expect outline_of("a.lens") == "{labeled_top}, {rest}"
}

type Line = comment | blank | row | setting
type Lines = List<Line> where it.size <= 16
type RowAction = add | delete | move_up | move_down | bend | undo | redo | sample_and_back
type RowActions = List<RowAction> where it.size <= 8

// The comments above each row, and last, those at the end.
type Labels = List<List<Text>>

// Returns a file with these lines and whatever else it needs, its top comments, and its labels.
fn file_with(lines: Lines) -> (Text, List<Text>, Labels) {
  var text = "", top = List<Text>(), labels: Labels = [], waiting = List<Text>()
  var settings: List<Text> = ["field 0\n", "beam 5\n"]
  for at, line in [Line.blank] + lines {
    match line {
      :comment => {
        waiting.push("# {at}")
        text.add("# {at}\n")
      }
      :blank => text.add(" \n")
      :row => {
        text.add("{if labels.is_empty() { "stop " } else { "" }}0 20 1 BK7\n")
        labels.push(replace(edit waiting, []))
      }
      :setting => if settings.pop() is some(setting) {
        text.add(setting)
        top.append(replace(edit waiting, []))
      }
    }
  }

  if labels.is_empty() {
    text = "stop 0 20 1 BK7\n{text}"
    labels.push([])
  }

  (settings.join("") + text, top, labels + [waiting])
}

test "each comment is saved once, in its place, whatever is done to the rows" (
  lines: Lines,
  actions: RowActions,
) {
  (text, top, opened) = file_with(lines)
  Fs.write_file("a.lens", text)
  var program = start_with("a.lens"), history: List<Labels> = [opened], at = 0
  for action in actions {
    row = program.app.cursor_row() else panic("the cursor is kept in the table")
    var labels = copy history[at]
    match action {
      :add => {
        _ = program.press("a")
        labels.insert(row + 1, [])
      }
      :delete => {
        if labels.size == 2 { continue }
        _ = program.press("d")
        passed_on = labels.remove(row)
        labels[row] = passed_on + labels[row]
      }
      :bend => _ = program.press("]")
      :move_up => if row > 0 { _ = program.press(up) }
      :move_down => _ = program.press(down)
      :undo => if at > 0 {
        _ = program.press("u")
        at -= 1
      }
      :redo => if at < history.size - 1 {
        _ = program.press("U")
        at += 1
      }
      :sample_and_back => {
        _ = program.press("nu")
        history.truncate(at + 1)
      }
    }

    if action is :add | :delete | :bend {
      history.truncate(at + 1)
      history.push(labels)
      at += 1
    }
  }

  _ = program.press(save_as("b.lens"))
  places = history[at].map(above => above.map(comment => "{comment}, ").join(""))
  expect "{outline_of("b.lens")}, "
    == (top + ["beam 5", "field 0", places.join("BK7, ")]).join(", ")
}
