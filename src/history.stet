// The designs that undo and redo go back to.
import ./design { Design }

pub data Step {
  design: Frozen<Design>,
  // Whether getting there changes to another lens altogether, and isn't just an edit.
  starts_over: Bool,
  // Whether the design was unsaved when n, o or a redo of either replaced it, so that q warns.
  is_unsaved: Bool = false,
}

// In each list, the nearest step is the last.
pub type History { pub readonly past: List<Step>, pub readonly future: List<Step> }

pub fn History.new() -> History { History { past: [], future: [] } }

pub fn History.note_edit(edit self, replaced: Design) {
  @note(Step { design: Frozen.of(replaced), starts_over: false })
}

// Notes that a sample or a file has replaced the lens.
pub fn History.note_new_lens(edit self, replaced: Design, is_unsaved: Bool) {
  @note(Step { design: Frozen.of(replaced), starts_over: true, is_unsaved })
}

fn History.note(edit self, take step: Step) {
  @past.push(step)
  @future.clear()
}

// Returns the step to take. It doesn't ask whether the current design is unsaved, since q never
// warns of a lens that only redo can bring back.
pub fn History.undo(edit self, current: Design) -> Step? {
  earlier = try @past.pop()
  @future.push(Step { design: Frozen.of(current), starts_over: earlier.starts_over })
  earlier
}

// Returns the step to take. Redoing n or o replaces the lens anew, and it may have been saved since
// the first time, so what counts is whether it's unsaved now.
pub fn History.redo(edit self, current: Design, is_unsaved: Bool) -> Step? {
  later = try @future.pop()
  @past.push(Step {
    design: Frozen.of(current),
    starts_over: later.starts_over,
    is_unsaved: later.starts_over and is_unsaved,
  })

  later
}

pub fn History.has_unsaved_lens(self) -> Bool { @past.any(step => step.is_unsaved) }
