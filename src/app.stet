// What the user is working on, and where they are in it. This module doesn't draw anything.
import ./analysis { Analysis }
import ./blur
import ./catalog
import ./design { Cell, Design, Edit, RowEdit }
import ./surface { Column }
import ./words

// A design, with what its rays showed.
pub type Version { pub readonly design: Design, pub readonly analysis: Analysis }
  // The figures on the screen are never those of an earlier lens.
  claim identical(@analysis, analysis.of(@design.lens))

fn traced(take current: Design) -> Frozen<Version> {
  claim identical(result.design, old current)

  Frozen.of(Version { analysis: analysis.of(current.lens), design: current })
}

pub type App {
  pub readonly now: Frozen<Version>,
  // What undo and redo go back to, the nearest last.
  past: List<Frozen<Design>> = [],
  future: List<Frozen<Design>> = [],
  // The blur of the lens that was on the screen before this one.
  pub readonly before: blur.Reading? = none,
  pub readonly cursor: Cell = :surface(0, :curvature),
  // A number that's still being typed.
  pub readonly typed: Text = "",
  // What to tell the user about the last key.
  pub readonly notice: Notice? = none,
  pub is_help_open: Bool = false,
  sample: catalog.Sample = :triplet,
}
  claim if @cursor is :surface(row, _) { row < @now.design.lens.surfaces.size }

pub type Notice = complaint(Text) | remark(Text)

pub type Direction = up | down | left | right

const settings: [Cell; 3] = [:focal_length, :beam, :field]

pub fn App.new() -> App { App { now: traced(Design.new(catalog.triplet())) } }

spec fn App.compares_with(self, earlier: Version) -> Bool {
  @before is some(reading)
    and reading.score == earlier.analysis.score
    and reading.lost == earlier.analysis.tally.missed + earlier.analysis.tally.reflected
}

// Returns false if the edit is refused.
pub fn App.apply(edit self, change: Edit) -> Bool {
  // A refusal is reported, and changes nothing else, not even what undo goes back to.
  claim result or identical(self, App { ..old self, notice: @notice })
  claim result or @notice is some(:complaint(_))

  // Any other edit is made.
  claim if (old @now).design.after(change) returns next {
    result and (identical(@now.design, next) or @now.design == next)
  }

  // The verdict on an edit compares the new lens with the one that it replaced.
  claim identical(self, App { ..old self, notice: @notice }) or @compares_with(old @now)

  next = @now.design.after(change) catch reason {
    @notice = :complaint(words.refusal(reason))
    return false
  }

  if next != @now.design {
    @past.push(Frozen.of(@now.design))
    @future.clear()
    @switch_to(next)
  }

  true
}

fn App.switch_to(edit self, take next: Design) {
  @before = @now.analysis.reading()
  @now = traced(next)
  if @cursor is :surface(row, column) {
    @cursor = :surface(min(row, @now.design.lens.surfaces.size - 1), column)
  }
}

pub fn App.undo(edit self) {
  claim if (old @past).last() is some(earlier) {
    identical(@now.design, earlier) and @compares_with(old @now)
  }

  earlier = @past.pop() else {
    @notice = :complaint("There's nothing to undo.")
    return
  }

  @future.push(Frozen.of(@now.design))
  @switch_to(earlier)
}

pub fn App.redo(edit self) {
  claim if (old @future).last() is some(later) {
    identical(@now.design, later) and @compares_with(old @now)
  }

  later = @future.pop() else {
    @notice = :complaint("There's nothing to redo.")
    return
  }

  @past.push(Frozen.of(@now.design))
  @switch_to(later)
}

pub fn App.nudge(edit self, steps: Int) { _ = @apply(:nudge(@cursor, steps)) }

// It's none while the cursor is above the table.
pub fn App.cursor_row(self) -> Size? {
  if @cursor is :surface(row, _) { row } else { none }
}

pub fn App.edit_row(edit self, change: RowEdit) {
  row = @cursor_row() else {
    @notice = :complaint("Move down to a row first.")
    return
  }

  if @apply(:row(row, change)) and change is :add_after { @move(:down) }
}

pub fn App.next_sample(edit self) {
  @sample = @sample.next()
  _ = @apply(:start_over(@sample))
  @before = none  // Another lens's blur is no guide to this one's.
  @notice = :remark(@sample.about)
}

pub fn App.clear_notice(edit self) { @notice = none }

// As in a spreadsheet, moving away enters what was typed. If that's refused, the cursor stays.
pub fn App.move(edit self, direction: Direction) {
  @enter()
  if @typed.is_empty() {
    @cursor = neighbor(@cursor, direction, @now.design.lens.surfaces.size)
  }
}

fn neighbor(cell: Cell, direction: Direction, rows: Size) -> Cell {
  step = if direction is :up | :left { -1 } else { 1 }
  is_sideways = direction is :left | :right
  if cell is :surface(row, column) {
    if is_sideways {
      return :surface(row, Column.all.get(Int(column) + step) else column)
    }

    if row + step < 0 { return settings[min(Int(column), settings.size - 1)] }
    return :surface(min(row + step, rows - 1), column)
  }

  at = settings.find(cell) else panic("a cell that's not in the table is a setting")
  if direction is :down { return :surface(0, Column.all[at]) }
  if is_sideways { settings.get(at + step) else cell } else { cell }
}

pub fn App.type_text(edit self, text: Str) { @typed.add(text) }

pub fn App.backspace(edit self) { _ = @typed.pop() }

pub fn App.cancel_typing(edit self) { @typed.clear() }

// A number that's refused stays, to be corrected.
pub fn App.enter(edit self) {
  if @typed.is_empty() { return }
  value = parse_number(@typed) else {
    @notice = :complaint("That isn't a number.")
    return
  }

  if @apply(:set(@cursor, value)) { @typed.clear() }
}

// Accepts a fraction too, since lenses are usually published with radii and not curvatures.
fn parse_number(text: Str) -> F64? {
  (top, bottom) = text.cut('/')
  value = (try top.trim().to_float()) / (try (bottom else "1").trim().to_float())
  if value.is_finite() { value } else { none }
}

expect parse_number("-.5") == -0.5 and parse_number("1/-50") == -0.02
expect parse_number(each("-", "1,5", "1/0", "1/", "1/2/3", "1e999")) is none
