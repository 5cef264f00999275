// The text of a lens's file, which README.md describes. This module doesn't touch the disk.
import ./catalog
import ./comments { Comments }
import ./design { Cell, Design, Hold, Proposal }
import ./lens { FieldAngle, Lens }
import ./number_text { parse_number }
import ./paraxial
import ./sensor { Sensor }
import ./surface { Column, Surface, Width }

pub const max_bytes = 1_000_000
pub const max_rows = 2000

// Why a file is refused. Lines are counted from 1.
pub data Fault { line: Int? = none, problem: Problem }

pub type Problem =
  | too_large
  | too_many_rows
  | no_rows
  | not_a_row
  | not_one_number(Keyword)
  | not_a_number(Text)
  | out_of_range(Cell)
  | unknown_glass(Text)
  | repeated(Keyword)
  | missing(Keyword)
  // `focal` is given, with no cell to keep it.
  | nothing_solves
  | second_solving_cell
  // A cell other than the last distance is marked *.
  | misplaced_star
  | no_focal_length
  | no_effect(Column)
  | cannot_hold(Hold)
  // What would be written reads back as another lens.
  | not_exact

pub type Keyword = beam | field | focal | stop

// A cell that's marked with = or *.
type Mark { line: Int, row: Size, column: Column, is_star: Bool }

type Focal { line: Int, length: F64 }

// What the lines so far have said.
type Draft {
  surfaces: List<Surface> = [],
  stop: Size? = none,
  beam: Width? = none,
  field: FieldAngle? = none,
  focal: Focal? = none,
  marks: List<Mark> = [],
  top_comments: List<u8> = [],
  row_comments: List<List<u8>> = [],
  // These belong to the next setting or row, or else to the end.
  waiting_comments: List<u8> = [],
}
  claim @row_comments.size == @surfaces.size

const separators = ascii_set(" \t")

pub fn read(bytes: [u8]) -> Design {
  if bytes.size > max_bytes { fail Fault { problem: :too_large } }
  var draft = Draft {}
  for at, whole in (bytes.strip_prefix("\u{feff}") else bytes).split('\n').list() {
    line = whole.trim_end_chars("\r")
    if line.trim().starts_with("#") {
      draft.waiting_comments.extend(line)
      draft.waiting_comments.push('\n')
      continue
    }

    text = line.trim().utf8_lossy()
    words = text.split_in(separators).filter(word => not word.is_empty())
    draft.add_line(at + 1, words) catch problem { fail Fault { line: at + 1, problem } }
  }

  draft.finished()
}

fn Draft.add_line(edit self, line: Int, words: [Str]) {
  first = words.first() else return
  keyword = Keyword.from_name(first) else return @add_row(line, words)
  if @has(keyword) { fail Problem.repeated(keyword) }
  if keyword is not :stop { @top_comments.append(replace(edit @waiting_comments, [])) }
  match keyword {
    :beam => @beam = Width.of(setting(keyword, words)) else fail Problem.out_of_range(:beam)
    :field => @field = FieldAngle.of(setting(keyword, words)) else fail Problem.out_of_range(:field)
    :focal => {
      length = setting(keyword, words)
      if not design.can_be_fixed(length) { fail Problem.out_of_range(:focal_length) }
      @focal = Focal { line, length }
    }
    :stop => {
      @stop = @surfaces.size
      @add_row(line, words[1..])
    }
  }
}

fn Draft.has(self, keyword: Keyword) -> Bool {
  match keyword {
    :beam => @beam is not none
    :field => @field is not none
    :focal => @focal is not none
    :stop => @stop is not none
  }
}

fn setting(keyword: Keyword, words: [Str]) -> F64 {
  [_, word] = words else fail Problem.not_one_number(keyword)
  parse_number(word) else fail Problem.not_a_number(word)
}

fn Draft.add_row(edit self, line: Int, words: [Str]) {
  row = @surfaces.size
  if row == max_rows { fail Problem.too_many_rows }
  var surface = Surface { curvature: 0.0, width: 1.0, distance: 0.0 }
  numbers = match words {
    [_, _, _, name] => {
      surface.glass = catalog.material_named(name)?.glass else fail Problem.unknown_glass(name)
      words[..3]
    }
    [_, _, _, _, _, _] => words
    else => fail Problem.not_a_row
  }

  for at, word in numbers {
    column = Column.all[at]
    unmarked = word.strip_prefix("=") else word.strip_prefix("*")
    if unmarked is not none {
      @marks.push(Mark { line, row, column, is_star: word.starts_with("*") })
    }

    value = parse_number(unmarked else word) else fail Problem.not_a_number(word)
    surface =
      surface.with_value(column, value) else fail Problem.out_of_range(:surface(row, column))
  }

  @surfaces.push(surface)
  @row_comments.push(replace(edit @waiting_comments, []))
}

fn Draft.lens(self) -> Lens {
  if @surfaces.is_empty() { fail Fault { problem: :no_rows } }
  Lens {
    surfaces: @surfaces,
    beam: @beam else fail Fault { problem: :missing(:beam) },
    field: @field else fail Fault { problem: :missing(:field) },
    stop: @stop else fail Fault { problem: :missing(:stop) },
  }
}

fn Draft.finished(self) -> Design {
  lens = @lens()
  (sensor, keeper) = @solving_cells()
  hold = @hold_for(keeper)
  comments = Comments(@top_comments, @row_comments, @waiting_comments)
  Proposal { lens, hold, sensor, comments }.solved() catch unsolved {
    problem: Problem = match unsolved.cause {
      :no_effect => :no_effect(unsolved.hold.column)
      :out_of_reach => :cannot_hold(unsolved.hold)
    }

    fail Fault { line: keeper?.line, problem }
  }
}

// The last distance places the sensor if it's marked, and one other cell may keep the focal length.
fn Draft.solving_cells(self) -> (Sensor, Mark?) {
  var sensor = Sensor.by_hand, keepers = List<Mark>()
  for mark in @marks {
    if mark.row == @surfaces.size - 1 and mark.column is :distance {
      sensor = if mark.is_star { :at_sharpest } else { :at_focus }
    } else if mark.is_star {
      fail Fault { line: mark.line, problem: :misplaced_star }
    } else {
      keepers.push(mark)
    }
  }

  if keepers.get(1) is some(extra) {
    fail Fault { line: extra.line, problem: :second_solving_cell }
  }

  (sensor, keepers.first())
}

// The marked cell keeps the length that `focal` gives, or else that of the lens as it's written.
fn Draft.hold_for(self, keeper: Mark?) -> Hold? {
  Mark { line, row, column, .. } = keeper else {
    if @focal is some(focal) { fail Fault { line: focal.line, problem: :nothing_solves } }
    return none
  }

  focal_length = @focal?.length
    else paraxial.focal_length(@surfaces)
    else fail Fault { line, problem: :no_focal_length }
  Hold { row, column, focal_length }
}

// Fails, with no line at fault, unless the text would open as the same lens with the same comments.
pub fn write(current: Design) -> List<u8> {
  claim if succeeds { read(result) returns again and again == current }

  bytes = text_of(current)
  again = read(bytes) catch fault { fail Fault { problem: fault.problem } }
  if again != current { fail Fault { problem: :not_exact } }
  bytes
}

// A number prints in the fewest digits that read back as that number.
fn text_of(current: Design) -> List<u8> {
  var text =
    concat([current.comments.top(), "beam {current.lens.beam}\nfield {current.lens.field}\n"])
  if current.hold is some(hold) { text.extend("focal {hold.focal_length}\n") }
  for row in 0..current.lens.surfaces.size {
    text.extend(current.comments.above(row))
    if row == current.lens.stop { text.extend("stop ") }
    text.extend("{row_words(current, row).join(" ")}\n")
  }

  text.extend(current.comments.end())
  text
}

fn row_words(current: Design, row: Size) -> List<Text> {
  surface = current.lens.surfaces[row]
  numbers = Column.all.map(column => "{current.mark(:surface(row, column))}{surface.get(column)}")

  // The table also names a glass that's only close to a real one, and a name can't take a mark.
  if catalog.material_of(surface.glass) is some(material)
      and material.glass == surface.glass
      and not current.is_solving(:surface(row, :green)) {
    return numbers[..3] + [Text(material.title)]
  }

  numbers
}
