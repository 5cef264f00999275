import ./analysis
import ./design { Edit, RowEdit }
import ./helpers { Sketch, doublet, face, sharp_doublet, sketched }
import ./surface { Glass, air }

fn design_of(text: Str) -> Design { design.without_comments(read(text)) }

test "a file's numbers go in their cells, and the marked cells are solved" {
  opened = read(doublet)
  [first, second, third] = opened.lens.surfaces else panic("it has three rows")
  expect first == Surface { curvature: 1.0 / 62.8, width: 25.0, distance: 4.0, glass: catalog.bk7 }
  expect second.glass == Glass { red: 1.6666, green: 1.6727, blue: 1.6875 } and third.glass == air
  expect third.curvature.is_near(-0.011648, 5e-7) and third.distance.is_near(77.679, 5e-4)
  expect opened.hold == Hold { row: 2, column: :curvature, focal_length: 80.0 }
  expect opened.sensor is :at_focus and opened.comments.text.value == "# Cemented doublet\n".bytes
  expect (opened.lens.stop, opened.lens.beam, opened.lens.field) == (0, 20.0, 3.0)
}

test "opening gives what the same edits would" {
  plain = design_of(doublet.replace("focal 80\n", "").replace("=", ""))
  expect plain.hold is none and plain.sensor is :by_hand and plain.lens.surfaces[2].distance == 97.0

  held =
    plain.after(:toggle_solve(:surface(2, :curvature))).after(:toggle_solve(:surface(2, :distance)))
  expect design_of(doublet.replace("focal 80\n", "")) == held
  expect design_of(doublet) == held.after(:set(:focal_length, 80.0))
}

test "spacing, line ends, the order of the settings and a glass's case don't matter" {
  text = each(
    doublet.replace(" ", " \t  "),
    doublet.replace("\n", " \r\n\r\n\t"),
    "\u{feff}{doublet}",
    Text(doublet.trim_end()),
    doublet.replace("beam 20\n", "").replace("focal 80\n", "") + "focal 160/2\nbeam +2e1",
    doublet.replace("BK7", "bk7").replace("air", "AIR"),
    doublet.replace("1.6666 1.6727 1.6875", "Sf5").replace("air", "1 1 1"),
  )
  expect design_of(text) == design_of(doublet)
}

test "a line that only looks blank, with a stray carriage return, is blank" {
  expect design_of(doublet.replace("beam 20", " \r  \nbeam 20")) == design_of(doublet)
}

test "comments are kept in order, in any encoding, without their Windows line ends" {
  bytes = concat([doublet, " # 5 ", [0xb5], "m\r\n#last"])
  expect read(bytes).comments.text.value
    == concat(["# Cemented doublet\n # 5 ", [0xb5], "m\n#last\n"])
}

test "a file that breaks a rule is refused, with the line at fault" {
  too_short = Hold { row: 2, column: :curvature, focal_length: 0.01 }
  cases: List<(Str, Str, Int?, Problem)> = [
    ("BK7", "BK9", 5, :unknown_glass("BK9")),
    ("BK7", "=BK7", 5, :unknown_glass("=BK7")),
    ("25 2.5", "0 2.5", 6, :out_of_range(:surface(1, :width))),
    ("1.6875", "0.9", 6, :out_of_range(:surface(1, :blue))),
    ("1/-45.7", "-45.7", 6, :out_of_range(:surface(1, :curvature))),
    ("1/-45.7", "1/0", 6, :not_a_number("1/0")),
    ("2.5", "2,5", 6, :not_a_number("2,5")),
    ("=97", "==97", 7, :not_a_number("==97")),
    ("=97", "= 97", 7, :not_a_row),
    (" 1.6875", "", 6, :not_a_row),
    (" air", "", 7, :not_a_row),
    ("beam 20", "Beam 20", 2, :not_a_row),
    ("beam 20", "beam 20 # mm", 2, :not_one_number(:beam)),
    ("beam 20", "beam 0", 2, :out_of_range(:beam)),
    ("field 3", "field 90", 3, :out_of_range(:field)),
    ("field 3", "field nan", 3, :not_a_number("nan")),
    ("focal 80", "focal 0", 4, :out_of_range(:focal_length)),
    ("focal 80", "focal -1.1e7", 4, :out_of_range(:focal_length)),
    ("focal 80", "focal =80", 4, :not_a_number("=80")),
    ("air", "air\nbeam 20", 8, :repeated(:beam)),
    ("air", "air\n\nfield 3", 9, :repeated(:field)),
    ("air", "air\r\nfocal 80", 8, :repeated(:focal)),
    ("1/-45.7", "stop 1/-45.7", 6, :repeated(:stop)),
    ("beam 20", "", none, :missing(:beam)),
    ("field 3", "", none, :missing(:field)),
    ("stop ", "", none, :missing(:stop)),
    (doublet, "", none, :no_rows),
    ("=1/-128.2", "1/-128.2", 4, :nothing_solves),
    ("1/-45.7", "=1/-45.7", 7, :second_solving_cell),
    ("=1/-128.2 25", "1/-128.2 =25", 7, :no_effect(:width)),
    ("=1/-128.2 25 =97 air", "1/-128.2 25 97 =1 1 1", 7, :no_effect(:red)),
    ("1.6666 1.6727 1.6875", "air", 7, :no_effect(:curvature)),
    ("focal 80", "focal 0.01", 7, :cannot_hold(too_short)),
  ]
  (before, after, line, problem) = cases[each(0..cases.size)]
  expect read(doublet.replace(before, after)) fails fault and fault == Fault { line, problem }
}

test "a last distance that's marked * follows the sharpest plane, and is written with its mark" {
  opened = design_of(sharp_doublet)
  expect opened == design_of(doublet).after(:toggle_sharpest)
  expect written(opened).contains(" 25 *76.48")
  expect design_of(sharp_doublet.replace("focal 80\n", "").replace("=", "")).sensor is :at_sharpest
}

test "* anywhere else gets the file refused at that line" {
  cases: List<(Str, Str, Int, Problem)> = [
    ("2.5", "*2.5", 5, :misplaced_star),
    ("=1/-128.2", "*1/-128.2", 6, :misplaced_star),
    ("25 *97", "*25 97", 6, :misplaced_star),
    ("air", "1 *1 1", 6, :misplaced_star),
    ("air", "air\n0 25 50 air", 6, :misplaced_star),
    ("*97", "=*97", 6, :not_a_number("=*97")),
    ("*97", "*=97", 6, :not_a_number("*=97")),
    ("*97", "**97", 6, :not_a_number("**97")),
    ("*97", "97*", 6, :not_a_number("97*")),
    ("*97", "* 97", 6, :not_a_row),
    ("SF5", "*SF5", 5, :unknown_glass("*SF5")),
    ("focal 80", "focal *80", 3, :not_a_number("*80")),
  ]
  (before, after, line, problem) = cases[each(0..cases.size)]
  expect read(sharp_doublet.replace(before, after)) fails fault and fault == Fault { line, problem }
}

test "a lens with no focal length as written can be given one, but can't keep its own" {
  window = "beam 5\nfield 0\nstop =0 20 4 BK7\n0 20 =50 air\n"
  expect read(window) fails Fault { line: some(3), problem: :no_focal_length }
  expect design_of("{window}focal 100").lens.surfaces[0].curvature.is_near(1.0 / 51.68, 1e-12)
}

test "a sensor with no focus to follow stays where it's written" {
  (mark, sensor) = each(("=", Sensor.at_focus), ("*", :at_sharpest))
  opened = design_of("beam 5\nfield 0\nstop -0.02 20 {mark}50 BK7")
  expect opened.sensor == sensor and opened.lens.surfaces[0].distance == 50.0
}

test "a file may have 2,000 rows and 1 MB, and no more" {
  longest = "beam 5\nfield 0\nstop " + "0 20 1 air\n".repeat(2000)
  expect design_of(longest).lens.surfaces.size == 2000
  expect read("{longest}0 20 1 air") fails Fault { line: some(2003), problem: :too_many_rows }

  largest = doublet + "#".repeat(1_000_000 - doublet.size)
  expect design_of(largest) == design_of(doublet)
  expect read("{largest}#") fails Fault { line: none, problem: :too_large }
}

fn written(current: Design) -> Text { write(current).utf8_lossy() }

test "the settings come first, then the rows, in the fewest digits" {
  text = "0.50 25.0 4 1.5143 1.5168 1.5224\n# One\nfield 0.1\nstop -1/8 25 1e-7 1.5 1.5 1.53\nbeam 20\n#2"
  expect write(read(text)).utf8_lossy()
    == "# One\nbeam 20\nfield 0.1\n0.5 25 4 BK7\nstop -0.125 25 1e-7 1.5 1.5 1.53\n#2\n"
}

test "a fixed focal length is written, and the solving cells are marked" {
  expect written(design_of("beam 1\nfield 0\nstop =0.25 2 =0 2 2 2"))
    == "beam 1\nfield 0\nfocal 4\nstop =0.25 2 =8 2 2 2\n"
}

test "a glass isn't named if it's only close to a real one, or if its green index solves" {
  close = "beam 1\nfield 0\nstop 0.25 2 5 1.5143 1.516800000001 1.5224\n"
  expect written(design_of(close)) == close
  solving =
    design_of("beam 1\nfield 0\nstop 0.25 2 5 BK7").after(:toggle_solve(:surface(0, :green)))
  expect written(solving).ends_with("stop 0.25 2 5 1.5143 =1.5168 1.5224\n")
}

test "a lens that wouldn't open again isn't written" {
  surfaces = List.filled(2001, face(0.0, 20.0, 1.0))
  expect written(Design.new(Lens { surfaces, stop: 0, beam: 5.0, field: 0.0 })) fails Fault {
    line: none,
    problem: :too_many_rows,
  }

  // Written out, its fractions take more room.
  full = read(doublet + "#".repeat(1_000_000 - doublet.size))
  expect write(full) fails Fault { line: none, problem: :too_large }
}

type Change = set(Column, F64) | nudge(Column, i8) | solve(Column) | focal(F64) | row(RowEdit)
type Changes = List<(u8, Change)> where it.size <= 12

fn edited(start: Design, changes: Changes) -> Design {
  var current = start
  for (choice, change) in changes {
    row = Int(choice) % current.lens.surfaces.size
    made: Edit = match change {
      :set(column, value) => :set(:surface(row, column), value)
      :nudge(column, steps) => :nudge(:surface(row, column), steps)
      :solve(column) => :toggle_solve(:surface(row, column))
      :focal(length) => :set(:focal_length, length)
      :row(row_edit) => :row(row, row_edit)
    }

    current = current.after(made) catch _ { continue }
  }

  current
}

// This goes around write's own check.
fn expect_round_trip(current: Design) {
  again = read(text_of(current))
  expect again == current and write(again) == text_of(current)
  expect analysis.of(again.lens) == analysis.of(current.lens)
}

test "whatever edits made a lens, it opens as the same one, with the same figures" (
  first: Sketch,
  rest: List<Sketch>,
  solving: (u8, Column),
  changes: Changes,
) {
  held = edited(Design.new(sketched(first, rest)), [(solving.0, :solve(solving.1))])
  expect_round_trip(
    edited(if each(false, true) { held.after(:toggle_sharpest) } else { held }, changes)
  )
}

test "each sample opens as it was saved, whichever cell solves" {
  sample = Design.new(each(catalog.Sample.all).lens(), each(Sensor.at_focus, :at_sharpest))
  row = u8(each(0..sample.lens.surfaces.size))
  column = each(Column.curvature, :distance, :green)
  expect_round_trip(edited(sample, [(row, :solve(column)), (row + 1, :nudge(:curvature, 10))]))
}

test "minus zero is written as 0, which changes no figure" {
  sample = Design.new(each(catalog.Sample.all).lens())
  cell = each(Cell.field, :surface(1, :curvature), :surface(0, :distance))
  current = sample.after(:set(cell, -0.0))
  expect not written(current).words().has("-0")
  expect_round_trip(current)
}

const stray_words = [
  "", "=", "#", "\n", "\r", "stop", "focal", "air", "SF6", "0", "=0", "=1", "=10", "-10", "10000",
  "=-10000", "1e-300", "1/0", "1e7", "é", "*", "*1",
]

test "a damaged file is refused at one of its lines, or else opens and can be saved" (
  damage: List<(u8, u8)>,
) {
  var words = doublet.replace("\n", " \n ").split(' ').map(word => Text(word))
  for (at, choice) in damage.first_items(4) {
    words[Int(at) % words.size] = stray_words[choice % stray_words.size]
  }

  text = words.join(" ")
  opened = read(text) catch fault {
    if fault.line is some(line) { expect not text.lines()[line - 1].is_blank() }
    return
  }

  expect read(write(opened)) == opened
  expect_round_trip(opened)
}
