import ./catalog
import ./helpers { Sketch, face, plain, sketched }

fn picture_of(lens: Lens, size: (Int, Int) = (40, 10)) -> Frame {
  var frame = Frame.new(size)
  draw(edit frame, lens, analysis.of(lens), 0)
  frame
}

fn has_ink(frame: Frame, ink: Ink) -> Bool {
  frame.runs().any(row => row.any(run => run.style == ink.style))
}

test "a sound lens shows its glass, its sensor and both beams, and nothing in red" {
  ink = each(Ink.all)
  expect has_ink(picture_of(catalog.triplet()), ink) == (ink is not :crossed)
}

test "a ray that misses or reflects ends in a mark" {
  narrow = Lens { surfaces: [face(0.0, 5.0, 20.0)], stop: 0, beam: 10.0, field: 0.0 }
  expect picture_of(narrow).text().count("x") == 2
  dome = [face(0.0, 20.0, 10.0, plain), face(-0.1, 20.0, 5.0)]
  expect picture_of(Lens { ..narrow, surfaces: dome, beam: 16.0 }).text().count("x") == 2
}

test "crossed surfaces are red, even if no ray is lost" {
  var lens = catalog.triplet()
  (lens.surfaces[0].distance, lens.field) = (2.0, 0.0)
  expect has_ink(picture_of(lens), :crossed) and not picture_of(lens).text().contains("x")
}

test "any lens can be drawn at any size" (
  lens: Lens,
  first: Sketch,
  rest: List<Sketch>,
  size: (u8, u8),
) {
  _ = picture_of(lens, (size.0, size.1 % 50))
  _ = picture_of(sketched(first, rest), (size.0, size.1 % 50))
}
