import ./beam { Source }
import ./catalog
import ./helpers { Sketch, dome, dots_in, face, sketched }
import ./model

fn picture_of(lens: Lens, size: (Int, Int) = (40, 10)) -> Frame {
  var frame = Frame.new(size)
  draw(edit frame, lens, analysis.of(lens), 0)
  frame
}

fn has_ink(frame: Frame, ink: Ink) -> Bool {
  frame.runs().any(row => row.any(run => run.style == ink.style))
}

test "a sound lens shows its glass, its sensor and both beams, and nothing in red" {
  ink = each(Ink.all)
  expect has_ink(picture_of(catalog.triplet()), ink) == (ink is not :crossed)
}

test "a ray that misses or reflects ends in a mark" {
  narrow = Lens { surfaces: [face(0.0, 5.0, 20.0)], stop: 0, beam: 10.0, field: 0.0 }
  expect picture_of(narrow).text().count("x") == 2
  expect picture_of(dome()).text().count("x") == 2
}

test "crossed surfaces are red, even if no ray is lost" {
  var lens = catalog.triplet()
  (lens.surfaces[0].distance, lens.field) = (2.0, 0.0)
  expect has_ink(picture_of(lens), :crossed) and not picture_of(lens).text().contains("x")
}

test "any lens can be drawn at any size" (
  lens: Lens,
  first: Sketch,
  rest: List<Sketch>,
  size: (u8, u8),
) {
  _ = picture_of(lens, (size.0, size.1 % 50))
  _ = picture_of(sketched(first, rest), (size.0, size.1 % 50))
}

// Measures a picture of the lens in mm, going only by the dots of its first surface, which is the
// selected one, and of its sensor.
data Ruler { left: Int, axis: F64, dots_per_mm: F64 }

fn ruler_for(frame: Frame, lens: Lens) -> Ruler {
  first = dots_in(frame, Ink.selected.style)
  heights = first.map(dot => dot.1)
  (some(top), some(bottom), some(left), some(sensor)) = (
    heights.min(),
    heights.max(),
    first.map(dot => dot.0).min(),
    dots_in(frame, Ink.sensor.style).first(),
  ) else panic("the first surface and the sensor are drawn")

  var length = 0.0
  for surface in lens.surfaces { length += surface.distance }
  Ruler { left, axis: F64(top + bottom) / 2.0, dots_per_mm: F64(sensor.0 - left) / length }
}

// Whether there's ink within a cell of this place, which is in mm behind the first surface and
// above the axis.
fn Ruler.finds(self, dots: [(Int, Int)], z: F64, y: F64) -> Bool {
  dots.any(
    ((across, down)) => (F64(across - @left) - z * @dots_per_mm).abs() <= 3.0
      and (@axis - F64(down) - y * @dots_per_mm).abs() <= 4.0
  )
}

test "rays are drawn to scale, and land above the axis if they slant upward" {
  // A window bends nothing, so the rays from the edge rise by tan 20° = 0.364 mm in each mm.
  lens = Lens { surfaces: [face(0.0, 20.0, 100.0)], stop: 0, beam: 10.0, field: 20.0 }
  frame = picture_of(lens, (120, 30))
  ruler = ruler_for(frame, lens)
  (edge, center) = (dots_in(frame, Ink.edge_ray.style), dots_in(frame, Ink.center_ray.style))
  for z in [50.0, 99.0] {
    for height in [-5.0, -2.5, 0.0, 2.5, 5.0] {
      expect ruler.finds(center, z, height) and ruler.finds(edge, z, height + 0.364 * z)
    }

    expect not ruler.finds(center, z, 8.0) and not ruler.finds(edge, z, 8.0 + 0.364 * z)
    expect not ruler.finds(edge, z, -0.364 * z)
  }

  // They come in from below.
  expect ruler.finds(edge, -7.0, -5.0 - 0.364 * 7.0) and not ruler.finds(edge, -7.0, 8.0)
}

test "a surface is drawn where the table puts it, with its own curve and width" {
  // With a radius of 25, a face is 10 deep at a height of 20, and 5 deep at a height of 15.
  surfaces = [face(0.0, 50.0, 20.0), face(0.04, 40.0, 40.0), face(-0.04, 30.0, 40.0)]
  lens = Lens { surfaces, stop: 0, beam: 1.0, field: 0.0 }
  frame = picture_of(lens, (120, 30))
  (ruler, glass) = (ruler_for(frame, lens), dots_in(frame, Ink.glass.style))
  expect ruler.finds(glass, 20.0, 0.0) and ruler.finds(glass, 60.0, 0.0)
  for side in [-1.0, 1.0] {
    expect ruler.finds(glass, 30.0, 20.0 * side) and ruler.finds(glass, 55.0, 15.0 * side)
    expect not ruler.finds(glass, 53.0, 18.5 * side) and not ruler.finds(glass, 42.0, 20.0 * side)
  }
}

test "a lost ray is marked where it passes the rim that it missed" {
  // Only the top ray from the edge, at 5 + 36.4 mm, is outside the second row.
  surfaces = [face(0.0, 20.0, 100.0), face(0.0, 80.0, 20.0)]
  lens = Lens { surfaces, stop: 0, beam: 10.0, field: 20.0 }
  frame = picture_of(lens, (120, 50))
  var marks = List<(Int, Int)>()
  for row, line in frame.text().lines() {
    if line.char_list().find('x') is some(column) { marks.push((2 * column, 4 * row + 2)) }
  }

  expect marks.size == 1 and ruler_for(frame, lens).finds(marks, 100.0, 41.4)
}

test "a ray's path goes by way of each surface to where the model lands it" (
  first: Sketch,
  rest: List<Sketch>,
) {
  lens = sketched(first, rest)
  outlines = crossing.outlines(lens.surfaces)
  (source, share) = each((Source.center, 0.0), (Source.edge, 1.0))
  height = each(-1.0, 0.5)

  // In this window a dot is a mm, and y counts down from the axis.
  window = Window { left: 0.0, top: 0.0, scale: 1.0 }
  (path, is_lost) = ray_path(lens, outlines, window, beam.aim(lens, source), height)
  fate = model.aimed(lens, share).shoot(:green, 0.0, height)
  expect is_lost == (fate is :lost(_, _))
  :arrived(_, landing) = fate else return
  expect path.size == outlines.size + 1
  for row, outline in outlines {
    expect path[row + 1].x.is_near(outline.depth_at(path[row + 1].y.abs()), 1e-6)
  }

  expect path[outlines.size].y.is_near(-landing, 1e-6 * max(landing.abs(), 1.0))

  // The first row is the stop, so the ray comes in level with it at its own place in the beam.
  expect path[0].y.is_near(-height * 5.0, 1e-9)

  // A face that hasn't bent the ray yet is met on the straight line from there.
  slope = (share * 10.0).to_radians().tan()
  expect path[1].y.is_near(path[0].y - slope * path[1].x, 1e-6)
}

test "in a real lens, each corner of a ray's path is at the tracer's height" {
  lens = catalog.triplet()
  window = Window { left: 0.0, top: 0.0, scale: 1.0 }
  aim = beam.aim(lens, :edge)
  (path, _) = ray_path(lens, crossing.outlines(lens.surfaces), window, aim, 1.0)
  points = beam.trail(lens, aim, :green, Offset { x: 0.0, y: 1.0 }).points
  expect path[1..7].map(corner => -corner.y) == points.map(point => point.y)
}

test "a gap that's air but for rounding isn't drawn as a piece of glass" {
  lens = catalog.triplet()
  var solved = copy lens
  solved.surfaces[1].glass.green = 1.0 + 1e-15
  expect dots_in(picture_of(solved, (120, 30)), Ink.glass.style)
    == dots_in(picture_of(lens, (120, 30)), Ink.glass.style)
}

test "only the surfaces that cross are red, and only the selected one is highlighted" {
  // The third face is 10 deep at its rim, so it passes through the fourth.
  surfaces = [
    face(0.0, 50.0, 20.0),
    face(0.0, 50.0, 20.0),
    face(0.04, 40.0, 5.0),
    face(0.0, 40.0, 55.0),
  ]
  lens = Lens { surfaces, stop: 0, beam: 1.0, field: 0.0 }
  ruler = ruler_for(picture_of(lens, (120, 30)), lens)
  var frame = Frame.new((120, 30))
  draw(edit frame, lens, analysis.of(lens), 1)
  for (z, drawn) in [
    (0.0, Ink.glass),
    (20.0, Ink.selected),
    (40.0, Ink.crossed),
    (45.0, Ink.crossed),
  ] {
    for ink in [Ink.glass, Ink.selected, Ink.crossed] {
      expect ruler.finds(dots_in(frame, ink.style), z, 0.0) == (ink == drawn)
    }
  }
}
