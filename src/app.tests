type Action =
  | bend
  | widen_field
  | add_row
  | toggle_hold
  | sharpen
  | refused
  | no_change
  | undo
  | redo

type Actions = List<Action> where it.size <= 12

test "undo and redo move along a plain list of designs" (actions: Actions) {
  var app = App.new(), designs: List<Design> = [app.now.design], at = 0
  for action in actions {
    change: Edit? = match action {
      :bend => :nudge(:surface(0, :curvature), 1)
      :widen_field => :nudge(:field, 1)
      :add_row => :row(3, :add_after)
      :toggle_hold => :toggle_solve(:surface(2, :curvature))
      :sharpen => :toggle_sharpest
      :refused => :set(:beam, 0.0)
      :no_change => :set(:beam, 10.0)
      :undo | :redo => none
    }

    if change is some(made) { expect app.apply(made) == (action is not :refused) }
    match action {
      :undo => {
        app.undo()
        at = max(at - 1, 0)
      }
      :redo => {
        app.redo()
        at = min(at + 1, designs.size - 1)
      }
      :refused | :no_change => {}
      :bend | :widen_field | :add_row | :toggle_hold | :sharpen => {
        designs.truncate(at + 1)
        designs.push(designs[at].after(change else panic("it's an edit")))
        at += 1
      }
    }

    expect app.now.design == designs[at]
    expect app.history.past.size == at and app.history.future.size == designs.size - 1 - at
  }
}

test "a sample isn't compared with the lens before it" {
  var app = App.new()
  app.nudge(1)
  expect app.before is not none
  app.next_sample()
  expect app.before is none
}

test "undo and redo give no verdict across a sample, but do for the edits on either side" {
  var app = App.new()
  app.nudge(1)
  app.next_sample()
  app.nudge(1)
  for has_verdict in [true, false, true] {
    app.undo()
    expect (app.before is not none) == has_verdict
  }

  for has_verdict in [true, false, true] {
    app.redo()
    expect (app.before is not none) == has_verdict
  }
}

test "a sample is a step of undo even if it's the lens that was there" {
  var app = App.new()
  for _ in 0..3 { app.next_sample() }
  for _ in 0..3 { app.undo() }
  app.next_sample()
  expect app.now.design == App.new().now.design
    and app.history.past.size == 1
    and app.history.future.is_empty()
}
