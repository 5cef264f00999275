import ./analysis
import ./catalog { bk7 }
import ./helpers { face, plain }
import ./surface { Glass }

fn picture_of(lens: Lens, size: (Int, Int) = (36, 8)) -> Frame {
  var frame = Frame.new(size)
  draw(edit frame, lens, analysis.of(lens).beams)
  frame
}

// Parallel light through a window makes a spot as wide as the beam.
fn window(width: surface.Width) -> Lens {
  Lens { surfaces: [face(0.0, width, 10.0)], stop: 0, beam: 8.0, field: 10.0 }
}

test "each spot has its angle and its size, on a scale that they share" {
  expect span(analysis.of(window(9.0)).beams) == 10.0
  text = picture_of(window(9.0)).text()
  expect text.contains("0.0°        7.0°       10.0°") and text.count("3.136 mm") == 3
}

test "a spot that's smaller because rays were lost says so" {
  text = picture_of(window(7.0), each((36, 8), (26, 30))).text()
  expect text.count("2.416 mm") == 3 and text.count("72 lost") == 3
}

fn is_tinted(glass: Glass) -> Bool {
  surfaces = [face(0.02, 20.0, 3.0, glass), face(0.0, 20.0, 94.5)]
  picture = picture_of(Lens { surfaces, stop: 0, beam: 8.0, field: 0.0 })
  picture.runs().any(row => row.any(run => run.style.color is not :usual))
}

test "a spot is tinted only if the glass spreads the colors" {
  expect is_tinted(bk7) and not is_tinted(plain)
}

test "any lens's spots can be drawn at any size" (lens: Lens, size: (u8, u8)) {
  _ = picture_of(lens, (size.0, size.1 % 50))
}
