// What the user is working on, and where they are in it. This module doesn't draw anything.
import ./analysis { Analysis }
import ./blur
import ./catalog
import ./cursor { Direction, neighbor }
import ./design { Cell, Design, Edit, RowEdit }
import ./file_io { File }
import ./history { History, Step }
import ./number_text { parse_number }
import ./question { Question }
import ./words

// A design, with what its rays showed.
pub type Version { pub readonly design: Design, pub readonly analysis: Analysis }
  // The figures on the screen are never those of an earlier lens.
  claim identical(@analysis, analysis.of(@design.lens))

fn traced(take current: Design) -> Frozen<Version> {
  claim identical(result.design, old current)

  Frozen.of(Version { analysis: analysis.of(current.lens), design: current })
}

pub type App {
  pub readonly now: Frozen<Version>,
  history: History = History.new(),
  // The blur of the lens that was on the screen before this one.
  pub readonly before: blur.Reading? = none,
  // The current file.
  pub readonly file: Frozen<File>? = none,
  pub readonly cursor: Cell = :surface(0, :curvature),
  // What has been typed for the cursor's cell, and not yet entered.
  pub readonly typed_number: Text = "",
  pub question: Question? = none,
  // What to tell the user about the last key.
  pub readonly notice: Notice? = none,
  pub is_help_open: Bool = false,
  sample: catalog.Sample = :triplet,
}
  claim if @cursor is :surface(row, _) { row < @now.design.lens.surfaces.size }

// While `quit_warning` is shown, q quits.
pub type Notice = complaint(Text) | remark(Text) | quit_warning(Text)

pub fn App.new() -> App { App { now: traced(Design.new(catalog.triplet())) } }

pub fn App.of_file(take file: File) -> App {
  App { now: traced(file.design), file: Frozen.of(file) }
}

spec fn App.compares_with(self, earlier: Version) -> Bool {
  @before is some(reading)
    and reading.score == earlier.analysis.score
    and reading.lost == earlier.analysis.tally.missed + earlier.analysis.tally.reflected
}

// Undo can go back to the earlier design, as from an edit.
spec fn App.has_noted_edit_of(self, earlier: Version) -> Bool {
  @history.past.last() is some(step)
    and not step.starts_over
    and identical(step.design, earlier.design)
}

// Returns false if the edit is refused.
pub fn App.apply(edit self, change: Edit) -> Bool {
  // A refusal is reported, and changes nothing else, not even what undo goes back to.
  claim result or identical(self, App { ..old self, notice: @notice })
  claim result or @notice is some(:complaint(_))

  // Any other edit is made.
  claim if (old @now).design.after(change) returns next {
    result and (identical(@now.design, next) or @now.design == next)
  }

  // The verdict on an edit compares the new lens with the one that it replaced, which undo keeps.
  claim identical(self, App { ..old self, notice: @notice })
    or (@compares_with(old @now) and @has_noted_edit_of(old @now))

  next = @now.design.after(change) catch reason {
    @notice = :complaint(words.refusal(reason))
    return false
  }

  if next != @now.design {
    @history.note_edit(@now.design)
    @switch_to(next, starts_over: false)
  }

  true
}

// Puts another lens in the table, as n and o do.
fn App.start_over(edit self, take next: Design) {
  @history.note_new_lens(@now.design, @is_unsaved())
  @switch_to(next, starts_over: true)
}

fn App.switch_to(edit self, take next: Design, starts_over: Bool) {
  // Another lens's blur is no guide to this one's.
  @before = if starts_over { none } else { @now.analysis.reading() }
  if starts_over { @file = none }
  @now = traced(next)
  if @cursor is :surface(row, column) {
    @cursor = :surface(min(row, @now.design.lens.surfaces.size - 1), column)
  }
}

spec fn App.has_taken(self, step: Step, from: Version) -> Bool {
  identical(@now.design, step.design)
    and if step.starts_over { @before is none and @file is none } else { @compares_with(from) }
}

pub fn App.undo(edit self) {
  claim if (old @history).past.last() is some(earlier) {
    @has_taken(earlier, old @now)
      and @history.future.last() is some(back)
      and identical(back.design, (old @now).design)
      and back.starts_over == earlier.starts_over
  }

  earlier = @history.undo(@now.design) else return @complain(words.nothing_to_undo)
  @switch_to(earlier.design, earlier.starts_over)
}

pub fn App.redo(edit self) {
  claim if (old @history).future.last() is some(later) {
    @has_taken(later, old @now)
      and @history.past.last() is some(back)
      and identical(back.design, (old @now).design)
      and back.starts_over == later.starts_over
      and back.is_unsaved == (later.starts_over and (old self).is_unsaved())
  }

  later = @history.redo(@now.design, @is_unsaved()) else return @complain(words.nothing_to_redo)
  @switch_to(later.design, later.starts_over)
}

pub fn App.nudge(edit self, steps: Int) { _ = @apply(:nudge(@cursor, steps)) }

// It's none while the cursor is above the table.
pub fn App.cursor_row(self) -> Size? {
  if @cursor is :surface(row, _) { row } else { none }
}

pub fn App.edit_row(edit self, change: RowEdit) {
  row = @cursor_row() else return @complain(words.not_on_a_row)
  if @apply(:row(row, change)) and change is :add_after { @move(:down) }
}

// It took one step, which undo will take back, and there's no verdict across it.
spec fn App.has_started_over(self, earlier: App) -> Bool {
  @before is none
    and @history.past.size == earlier.history.past.size + 1
    and @history.past.last() is some(step)
    and step.starts_over
    and step.is_unsaved == earlier.is_unsaved()
    and identical(step.design, earlier.now.design)
}

pub fn App.next_sample(edit self) {
  claim @has_started_over(old self) and @file is none

  @sample = @sample.next()
  @start_over(Design.new(@sample.lens()))
  @notice = :remark(@sample.about)
}

pub fn App.open(edit self, take file: File) {
  claim @has_started_over(old self) and identical(@now.design, (old file).design)

  @start_over(file.design)
  @notice = :remark(words.opened(file.name))
  @file = Frozen.of(file)
}

// The lens, its verdict and the undo history are the same.
pub spec fn App.has_same_work_as(self, other: App) -> Bool {
  identical((@now, @before, @history), (other.now, other.before, other.history))
}

pub fn App.note_saved(edit self, take file: File) {
  @notice = :remark(words.saved(file.name))
  @file = Frozen.of(file)
}

// Whether the lens in the table differs from the current file's or, with none, from every sample.
pub fn App.is_unsaved(self) -> Bool {
  if @file is some(file) { return not @now.design.has_same_cells_as(file.design) }
  not catalog.Sample.all.any(sample => @now.design.has_same_cells_as(Design.new(sample.lens())))
}

// Returns false, and warns, the first time that quitting would lose a lens.
pub fn App.confirm_quit(edit self) -> Bool {
  spec in_table = (old self).is_unsaved()
  spec earlier = (old @history).past.any(step => step.is_unsaved)
  claim result == (not (in_table or earlier) or old @notice is some(:quit_warning(_)))
  claim result
    or @notice
      == :quit_warning(if in_table { words.lens_not_saved } else { words.earlier_lens_not_saved })

  if @notice is some(:quit_warning(_)) { return true }
  warning = if @is_unsaved() {
    words.lens_not_saved
  } else if @history.has_unsaved_lens() {
    words.earlier_lens_not_saved
  } else {
    return true
  }

  @notice = :quit_warning(warning)
  false
}

pub fn App.remark(edit self, take text: Text) { @notice = :remark(text) }

pub fn App.complain(edit self, take text: Text) { @notice = :complaint(text) }

pub fn App.clear_notice(edit self) { @notice = none }

// As in a spreadsheet, moving away enters what was typed. If that's refused, the cursor stays.
pub fn App.move(edit self, direction: Direction) {
  @enter_number()
  if @typed_number.is_empty() {
    @cursor = neighbor(@cursor, direction, @now.design.lens.surfaces.size)
  }
}

pub fn App.type_number(edit self, text: Str) { @typed_number.add(text) }

pub fn App.erase_from_number(edit self) { _ = @typed_number.pop() }

pub fn App.cancel_number(edit self) { @typed_number.clear() }

// A number that's refused stays, to be corrected.
pub fn App.enter_number(edit self) {
  if @typed_number.is_empty() { return }
  value = parse_number(@typed_number) else return @complain(words.not_a_number)
  if @apply(:set(@cursor, value)) { @typed_number.clear() }
}
