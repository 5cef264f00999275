import ./catalog
import ./helpers { Sketch, face, plain, sketched }

// The tests judge by this, and not by the solver's own check.
fn is_held(surfaces: [Surface], wanted: F64) -> Bool {
  paraxial.focal_length(surfaces) is some(length) and length.is_near(wanted, wanted.abs() / 1e7)
}

// The lens itself shows that there's an answer, so the solver has to find one.
test "a cell that's been disturbed is solved" (first: Sketch, rest: List<Sketch>, choice: u8) {
  var surfaces = sketched(first, rest).surfaces
  wanted = paraxial.focal_length(surfaces) else return
  row = Int(choice) % surfaces.size
  column = each(Column.curvature, :distance, :green)
  disturbed = surfaces[row].get(column) + 0.002
  changed = if column is :green {
    with_green(surfaces[row], disturbed)  // Red and blue move too, as they do when it's solved.
  } else {
    surfaces[row].with_value(column, disturbed)
  }

  surfaces[row] = changed else panic("it's in range")
  surfaces[row] = cell(surfaces, row, column, wanted) catch :no_effect { surfaces[row] }
  expect is_held(surfaces, wanted)
}

test "a flat-backed lens gets the radius that the lensmaker's equation gives" {
  surfaces = [face(0.0, 20.0, 4.0, plain), face(0.0, 20.0, 90.0)]
  expect cell(surfaces, 0, :curvature, 100.0).curvature.is_near(1.0 / 50.0, 1e-12)
  expect cell(surfaces, 0, :curvature, -100.0).curvature.is_near(-1.0 / 50.0, 1e-12)
}

test "a solved glass keeps its spread of colors" {
  glass = cell([face(0.02, 20.0, 4.0, catalog.bk7), face(0.0, 20.0, 90.0)], 0, :green, 80.0).glass
  expect glass.green.is_near(1.625, 1e-9) and (glass.blue - glass.red).is_near(0.0081, 1e-9)
}

test "a cell that doesn't change the focal length can't solve" {
  (row, column) = each((0, Column.width), (0, Column.red), (0, Column.blue), (5, Column.distance))
  expect cell(catalog.triplet().surfaces, row, column, 50.0) fails :no_effect
}

test "a focal length that needs an impossible value is out of reach" {
  surfaces = [face(0.02, 20.0, 4.0, plain), face(0.0, 20.0, 90.0)]
  expect cell(surfaces, 0, :green, -100.0) fails :out_of_reach
  expect cell(surfaces, 0, :curvature, 0.1) fails :out_of_reach
}

test "an index can be solved back to that of air" {
  var surfaces = [face(0.0, 40.0, 0.5), face(1.0 / 1500.0, 40.0, 0.5, plain)]
  wanted = paraxial.focal_length(surfaces) else panic("it bends light")
  surfaces[0].glass = Glass { red: 1.002, green: 1.002, blue: 1.002 }
  expect cell(surfaces, 0, :green, wanted).glass == surface.air
}

test "an index that barely matters, between two faces of one curve, can be solved back to air" {
  glass = Glass { red: 1.397, green: 1.4, blue: 1.407 }
  pair = [face(2.0 / 1500.0, 40.0, 0.5, glass), face(2.0 / 1500.0, 40.0, 0.5)]
  var surfaces = pair[..] + pair[..]
  wanted = paraxial.focal_length(surfaces) else panic("it bends light")
  surfaces[1].glass = Glass { red: 1.002, green: 1.002, blue: 1.002 }
  expect cell(surfaces, 1, :green, wanted).glass.green.is_near(1.0, 1e-6)
}

test "a focal length that's off by two parts in ten million is solved again" {
  var surfaces = [face(0.02 * (1.0 + 2e-7), 20.0, 4.0, plain), face(0.0, 20.0, 90.0)]
  expect not is_held(surfaces, 100.0)
  surfaces[0] = cell(surfaces, 0, :curvature, 100.0)
  expect is_held(surfaces, 100.0)
}

test "no cell gives an infinite focal length" {
  expect cell(catalog.triplet().surfaces, 5, :curvature, F64.infinity()) fails :out_of_reach
}

test "of two indexes that give the focal length, it takes the nearer" {
  // This thick element's power is 0.2 (n - 1) - 0.3 (n - 1)² / n, which is 1/20 at 1.5 and at 2.
  (start, nearer) = each((1.1, 1.5), (1.6, 1.5), (1.74, 1.5), (1.76, 2.0), (1.9, 2.0), (9.0, 2.0))
  glass = Glass { red: start, green: start, blue: start }
  surfaces = [face(0.1, 10.0, 30.0, glass), face(-0.1, 10.0, 20.0)]
  expect cell(surfaces, 0, :green, 20.0).glass.green.is_near(nearer, 1e-9)
}

test "it takes the farther index if the nearer would put red below that of air" {
  glass = Glass { red: 1.05, green: 1.6, blue: 1.7 }
  surfaces = [face(0.1, 10.0, 30.0, glass), face(-0.1, 10.0, 20.0)]
  solved = cell(surfaces, 0, :green, 20.0).glass
  expect solved.red.is_near(1.45, 1e-9) and solved.green.is_near(2.0, 1e-9)
  expect solved.blue.is_near(2.1, 1e-9)
}
