// All that the two bottom lines of the screen say, apart from a sample's description, which is in
// the catalog with its lens.
import printf
import system { FsError }
import unicode
import ./catalog
import ./design { Cell, Design, Refusal }
import ./file_format { Problem }
import ./file_io
import ./number_text { fixed }
import ./paraxial
import ./question { Question }
import ./surface { Column }

pub const key_list = "0-9 type  [ ] nudge  s solve  g glass  n next lens  u undo  ? help  q quit"

pub const how_to_enter = "Enter sets it, Esc cancels."
pub const not_a_number = "That isn't a number."
pub const not_on_a_row = "Move down to a row first."
pub const nothing_to_undo = "There's nothing to undo."
pub const nothing_to_redo = "There's nothing to redo."

pub const lens_not_saved = "Not saved. Press q again to quit, or w to save."

pub const earlier_lens_not_saved =
  "An earlier lens isn't saved. Press q again to quit, or u to go back to it."

const how_to_fix = "To fix this, press s on a curvature, a distance or a green index."

pub fn new_value(typed: Str) -> Text { "New value: {typed}_  " }

pub fn hint(current: Design, cell: Cell) -> Text {
  if cell == current.sensor_cell() {
    return match current.sensor {
      :by_hand => "The distance to the sensor, in mm. s follows the focus, f the sharpest plane."
      :at_focus => "The sensor follows the focus. Press f for the sharpest plane, s to release it."
      :at_sharpest =>
        "The sensor follows the sharpest plane. Press f for the focus, s to release it."
    }
  }

  if current.is_solving(cell) { return "This cell solves itself. Press s to release it." }
  match cell {
    :focal_length if current.hold is not none =>
      "This is fixed. Change it, and the cell that's marked = will follow."
    :focal_length => how_to_fix
    :beam => "The diameter of the light that's sent in, in mm. A wider beam is brighter."
    :field => "The angle of the light from the edge of the picture, in degrees."
    :surface(row, :curvature) => {
      curvature = current.lens.surfaces[row].curvature

      // A solved curvature is seldom exactly 0.
      is_flat = curvature.abs() < 1.0 / paraxial.longest
      shape = if is_flat { "flat" } else { "a radius of {fixed(1.0 / curvature, 2)} mm" }
      "Curvature is 1/radius: this is {shape}. You can type 1/50."
    }
    :surface(_, :width) => "The diameter of this surface, in mm. Rays outside it are lost."
    :surface(_, :distance) => "The distance to the next surface, along the axis, in mm."
    :surface(_, color) =>
      "How strongly the glass behind this surface bends {color.name} light. Air is 1."
  }
}

pub fn refusal(reason: Refusal) -> Text {
  match reason {
    :out_of_range(cell) => "That has to be {range(cell)}."
    :nothing_solves => "First press s on a curvature, a distance or a green index, to let it solve."
    :is_solving => "Refused: that cell solves itself. Press s on it to release it."
    :only_row => "A lens needs at least one row."
    :row_is_solving => "Refused: a cell in this row solves itself. Press s on it to release it."
    :no_focal_length => "This lens has no focal length to fix."
    :no_effect => "That cell can't solve, since it doesn't change the focal length."
    :is_focal_length(none) => how_to_fix
    :is_focal_length(some(hold)) =>
      "This is fixed. To release it, press s on the cell marked = in row {hold.row + 1}."
    :cannot_hold(hold) => {
      length = fixed(hold.focal_length, 3)
      "Refused: the solving cell in row {hold.row + 1} couldn't keep {length} mm."
    }
  }
}

fn range(cell: Cell) -> Str {
  match cell {
    :focal_length => "a length other than 0, of at most 10 km"
    :field => "from 0 to 89 degrees"
    :surface(_, :curvature) => "from -10 to 10. For a radius of 50 mm, type 1/50"
    :beam | :surface(_, :width) => "from 0.01 to 10,000 mm"
    :surface(_, :distance) => "from -10,000 to 10,000 mm"
    :surface(_, :red | :green | :blue) => "from 1 to 10"
  }
}

// Returns a line on how to answer, and a line with the question, which fits in `columns`.
pub fn asking(asked: Question, columns: Size) -> (Text, Text) {
  (how, before, name, after) = match asked {
    :file_name(:to_open, typed) =>
      ("Type a file's name. Enter opens it, Esc cancels.", "Open: ", typed[..], "_")
    :file_name(:to_save, typed) =>
      ("Type a file's name. Enter saves it, Esc cancels.", "Save as: ", typed[..], "_")
    :may_replace(taken, obstacle) => {
      state = if obstacle is :changed_outside { "has changed on disk" } else { "exists" }
      ("Any key but y cancels.", "", taken[..], " {state}. Press y to replace it.")
    }
  }

  (how, "{before}{shortened(name, columns - before.size - after.size)}{after}")
}

pub fn opened(name: Str) -> Text { "Opened {file_name(name)}." }

pub fn cannot_open(name: Str, reason: file_io.Failure) -> Text {
  "Can't open {file_name(name)}: {failure(reason)}."
}

pub fn saved(name: Str) -> Text { "Saved {file_name(name)}." }

pub fn saved_unsafely(name: Str, reason: FsError) -> Text {
  "Wrote {file_name(name)}, but the disk may not keep it: {reason}."
}

pub fn cannot_save(name: Str, reason: file_io.Failure) -> Text {
  "Can't save {file_name(name)}: {failure(reason)}."
}

pub fn save_canceled(name: Str) -> Text { "Canceled. {file_name(name)} is as it was." }

// Keeps the end, which for a path is the file's own name.
pub fn shortened(name: Str, columns: Int) -> Text {
  unicode.truncate_start(printf.replace_control_chars(name), columns)
}

// For a message, whose reason has to fit too.
fn file_name(name: Str) -> Text { shortened(name, 30) }

// Why a file can't be used, to follow its name.
pub fn failure(reason: file_io.Failure) -> Text {
  match reason {
    :system(:not_file) => "it isn't a plain file"
    :system(error) => "{error}"
    :text(fault) if fault.line is some(line) => "line {line}: {problem_text(fault.problem)}"
    :text(fault) => problem_text(fault.problem)
  }
}

fn problem_text(problem: Problem) -> Text {
  match problem {
    :too_large => "a lens's file can have at most 1 MB"
    :too_many_rows => "a lens's file can have at most {file_format.max_rows.with_commas()} rows"
    :no_rows => "it has no rows"
    :not_a_row => "expected beam, field, focal, or a row of curvature, width, distance and glass"
    :not_one_number(keyword) => "{keyword.name} takes one number"
    :not_a_number(word) => "{quoted(word)} isn't a number"
    :out_of_range(cell) => "the {name_of(cell)} has to be {range(cell)}"
    :unknown_glass(word) => {
      names = catalog.Material.all.map(material => Text(material.title)).join(", ")
      "{quoted(word)} isn't a glass. Give three indexes, or one of {names}"
    }
    :repeated(:stop) => "only one row can begin with stop"
    :repeated(keyword) => "{keyword.name} is given twice"
    :missing(:stop) => "no row begins with stop"
    :missing(keyword) => "{keyword.name} is missing"
    :nothing_solves => "focal needs a cell that's marked = to keep it"
    :second_solving_cell => "only one cell can be marked = to keep the focal length"
    :misplaced_star => "only the last distance can be marked *"
    :no_focal_length => "the lens has no focal length for the marked cell to keep"
    :no_effect(column) =>
      "the {column_name(column)} can't solve, since it doesn't change the focal length"
    :cannot_hold(hold) =>
      "the {column_name(hold.column)} can't give a focal length of {hold.focal_length} mm"
    :not_exact => "it wouldn't open as the same lens"
  }
}

// A word from a file may be very long, or hold codes that the terminal would obey.
fn quoted(word: Str) -> Text {
  "\"{unicode.truncate(printf.replace_control_chars(word.first_bytes(80)), 20)}\""
}

fn name_of(cell: Cell) -> Text {
  match cell {
    :focal_length => "focal length"
    :beam => "beam"
    :field => "field"
    :surface(_, column) => column_name(column)
  }
}

fn column_name(column: Column) -> Text {
  if column is :red | :green | :blue { "{column.name} index" } else { column.name }
}
