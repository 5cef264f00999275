import ./helpers { doublet }
import ./surface { Glass, air }

fn design_of(text: Str) -> Design { read(text).design }

test "a file's numbers go in their cells, and the marked cells are solved" {
  Contents { design: opened, comments } = read(doublet)
  [first, second, third] = opened.lens.surfaces else panic("it has three rows")
  expect first == Surface { curvature: 1.0 / 62.8, width: 25.0, distance: 4.0, glass: catalog.bk7 }
  expect second.glass == Glass { red: 1.6666, green: 1.6727, blue: 1.6875 } and third.glass == air
  expect third.curvature.is_near(-0.011648, 5e-7) and third.distance.is_near(77.679, 5e-4)
  expect opened.hold == Hold { row: 2, column: :curvature, focal_length: 80.0 }
  expect opened.follows_focus and comments == "# Cemented doublet\n".bytes
  expect (opened.lens.stop, opened.lens.beam, opened.lens.field) == (0, 20.0, 3.0)
}

test "opening gives what the same edits would" {
  plain = design_of(doublet.replace("focal 80\n", "").replace("=", ""))
  expect plain.hold is none and not plain.follows_focus and plain.lens.surfaces[2].distance == 97.0

  held =
    plain.after(:toggle_solve(:surface(2, :curvature))).after(:toggle_solve(:surface(2, :distance)))
  expect design_of(doublet.replace("focal 80\n", "")) == held
  expect design_of(doublet) == held.after(:set(:focal_length, 80.0))
}

test "spacing, line ends, the order of the settings and a glass's case don't matter" {
  text = each(
    doublet.replace(" ", " \t  "),
    doublet.replace("\n", " \r\n\r\n\t"),
    "\u{feff}{doublet}",
    Text(doublet.trim_end()),
    doublet.replace("beam 20\n", "").replace("focal 80\n", "") + "focal 160/2\nbeam +2e1",
    doublet.replace("BK7", "bk7").replace("air", "AIR"),
    doublet.replace("1.6666 1.6727 1.6875", "Sf5").replace("air", "1 1 1"),
  )
  expect design_of(text) == design_of(doublet)
}

test "comments are kept in order, in any encoding, without their Windows line ends" {
  bytes = concat([doublet, " # 5 ", [0xb5], "m\r\n#last"])
  expect read(bytes).comments == concat(["# Cemented doublet\n # 5 ", [0xb5], "m\n#last\n"])
}

test "a file that breaks a rule is refused, with the line at fault" {
  too_short = Hold { row: 2, column: :curvature, focal_length: 0.01 }
  cases: List<(Str, Str, Int?, Problem)> = [
    ("BK7", "BK9", 5, :unknown_glass("BK9")),
    ("BK7", "=BK7", 5, :unknown_glass("=BK7")),
    ("25 2.5", "0 2.5", 6, :out_of_range(:surface(1, :width))),
    ("1.6875", "0.9", 6, :out_of_range(:surface(1, :blue))),
    ("1/-45.7", "-45.7", 6, :out_of_range(:surface(1, :curvature))),
    ("1/-45.7", "1/0", 6, :not_a_number("1/0")),
    ("2.5", "2,5", 6, :not_a_number("2,5")),
    ("=97", "==97", 7, :not_a_number("==97")),
    ("=97", "= 97", 7, :not_a_row),
    (" 1.6875", "", 6, :not_a_row),
    (" air", "", 7, :not_a_row),
    ("beam 20", "Beam 20", 2, :not_a_row),
    ("beam 20", "beam 20 # mm", 2, :not_one_number(:beam)),
    ("beam 20", "beam 0", 2, :out_of_range(:beam)),
    ("field 3", "field 90", 3, :out_of_range(:field)),
    ("field 3", "field nan", 3, :not_a_number("nan")),
    ("focal 80", "focal 0", 4, :out_of_range(:focal_length)),
    ("focal 80", "focal -1.1e7", 4, :out_of_range(:focal_length)),
    ("focal 80", "focal =80", 4, :not_a_number("=80")),
    ("air", "air\nbeam 20", 8, :repeated(:beam)),
    ("air", "air\n\nfield 3", 9, :repeated(:field)),
    ("air", "air\r\nfocal 80", 8, :repeated(:focal)),
    ("1/-45.7", "stop 1/-45.7", 6, :repeated(:stop)),
    ("beam 20", "", none, :missing(:beam)),
    ("field 3", "", none, :missing(:field)),
    ("stop ", "", none, :missing(:stop)),
    (doublet, "", none, :no_rows),
    ("=1/-128.2", "1/-128.2", 4, :nothing_solves),
    ("1/-45.7", "=1/-45.7", 7, :second_solving_cell),
    ("=1/-128.2 25", "1/-128.2 =25", 7, :no_effect(:width)),
    ("=1/-128.2 25 =97 air", "1/-128.2 25 97 =1 1 1", 7, :no_effect(:red)),
    ("1.6666 1.6727 1.6875", "air", 7, :no_effect(:curvature)),
    ("focal 80", "focal 0.01", 7, :cannot_hold(too_short)),
  ]
  (before, after, line, problem) = cases[each(0..cases.size)]
  expect read(doublet.replace(before, after)) fails fault and fault == Fault { line, problem }
}

test "a lens with no focal length as written can be given one, but can't keep its own" {
  window = "beam 5\nfield 0\nstop =0 20 4 BK7\n0 20 =50 air\n"
  expect read(window) fails Fault { line: some(3), problem: :no_focal_length }
  expect design_of("{window}focal 100").lens.surfaces[0].curvature.is_near(1.0 / 51.68, 1e-12)
}

test "a sensor with no focus to follow stays where it's written" {
  opened = design_of("beam 5\nfield 0\nstop -0.02 20 =50 BK7")
  expect opened.follows_focus and opened.lens.surfaces[0].distance == 50.0
}

test "a file may have 2,000 rows and 1 MB, and no more" {
  longest = "beam 5\nfield 0\nstop " + "0 20 1 air\n".repeat(2000)
  expect design_of(longest).lens.surfaces.size == 2000
  expect read("{longest}0 20 1 air") fails Fault { line: some(2003), problem: :too_many_rows }

  largest = doublet + "#".repeat(1_000_000 - doublet.size)
  expect design_of(largest) == design_of(doublet)
  expect read("{largest}#") fails Fault { line: none, problem: :too_large }
}
