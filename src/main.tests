// These tests run the real main on a fake terminal. Time is simulated, so waiting takes no time.
import sockets { FakeSignals }
import system { FakeDisk, FakeEnv, FakeLog, FakeStdin, FakeStdout }
import unix { FakeTerminal }
import ./helpers { doublet, singlet }

with Env = FakeEnv.new(),
  Fs, Disk, FileInfo, FileControl = FakeDisk.new(),
  Log = FakeLog.new(),
  Signals = FakeSignals.new(),
  Stdin = FakeStdin { input: [], stays_open: true },
  Stdout, Console = FakeStdout.new(),
  Terminal = FakeTerminal.new()

test "q quits, and the terminal is put back" {
  // If the q were lost, the program would rightly keep running.
  run_as_written()
  Stdin.after(2s, "q")
  expect main() == 0 and Terminal.mode is :normal
  expect Stdout.out.contains("Curvature")
}

test "Ctrl-C isn't a success" {
  run_as_written()
  Stdin.after(1s, "\x03")
  expect main() == 130
}

test "the terminal is put back after SIGTERM" {
  run_as_written()  // If the signal were lost, the program would rightly keep running.
  Signals.after(1s, :term)
  _ = main()
  expect Terminal.mode is :normal and Signals.exit_signal == :term
}

test "it says so if there's no terminal" {
  Terminal.attached = false
  expect main() == 1 and Log.lines.any(line => line.contains("can't use the terminal"))
}

test "the edited table is printed at the end" {
  run_as_written()
  Stdin.after(1s, "1/20\r")
  Stdin.after(2s, "qq")
  expect main() == 0
  expect Stdout.out.contains("Beam 10.00 mm, field 20.0°\n")
  expect Stdout.out.contains("     1   0.050000  19.00     3.259  1.6173  1.6204  1.6276  SK16\n")
}

test "it starts with the lens in the file that's named" {
  run_as_written()
  Fs.write_file("lenses/doublet.lens", doublet)
  Env.arguments = ["lenses/doublet.lens"]
  Stdin.after(1s, "q")
  expect main() == 0
  expect Stdout.out.contains("     3  -0.011648  25.00    77.679  1.0000  1.0000  1.0000  air\n")
}

test "a file that's refused ends it with the reason, before anything is drawn" {
  run_as_written()
  Fs.write_file("lenses/bad.lens", doublet.replace("25 2.5", "0 2.5"))
  (name, reason) = each(
    ("lenses/bad.lens", "line 6: the width has to be from 0.01 to 10,000 mm"),
    ("lenses/missing.lens", "no such file or folder"),
    ("lenses", "it's a folder"),
    ("/dev/null", "it isn't a plain file"),
  )
  Env.arguments = [name]
  expect main() == 1 and Log.lines == ["lens: {name}: {reason}"] and Stdout.out.is_empty()
}

test "a setting or a stop that's repeated, missing or malformed is named in the reason" {
  run_as_written()
  (before, after, reason) = each(
    ("air\n", "air\nbeam 20\n", "line 5: beam is given twice"),
    ("field 3\n", "", "field is missing"),
    ("beam 20", "beam 20 mm", "line 1: beam takes one number"),
    ("-0.01", "stop -0.01", "line 4: only one row can begin with stop"),
    (
      " air",
      "",
      "line 4: expected beam, field, focal, or a row of curvature, width, distance and glass",
    ),
  )
  Fs.write_file("a.lens", singlet.replace(before, after))
  Env.arguments = ["a.lens"]
  expect main() == 1 and Log.lines == ["lens: a.lens: {reason}"] and Stdout.out.is_empty()
}

test "Ctrl-C quits at once whatever is being asked, and prints the table that wasn't saved" {
  run_as_written()
  Fs.write_file("doublet.lens", doublet)
  Stdin.after(1s, "1/20\r{each("", "q", "o", "wnew.lens", "wdoublet.lens\r")}")
  Stdin.after(2s, "\x03")
  expect main() == 130 and Stdout.out.contains("     1   0.050000  19.00     3.259")
  expect Fs.files.size == 1 and Fs.files["doublet.lens"] == doublet.bytes
}
