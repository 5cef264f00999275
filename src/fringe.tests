import ./catalog { bk7 }
import ./helpers { face, plain }
import ./surface { Glass }

// The stop is well in front, so the edge of the glass acts as a prism on a slanting beam.
fn thin_lens(glass: Glass) -> Lens {
  surfaces = [face(0.0, 10.0, 20.0), face(0.01, 30.0, 1.0, glass), face(-0.01, 30.0, 96.0)]
  Lens { surfaces, stop: 0, beam: 5.0, field: 10.0 }
}

fn fringe_of(lens: Lens) -> Fringe { of(lens, beam.aim(lens, :edge)) }

test "one element focuses blue nearer, as the lensmaker's equation says" {
  fringe = fringe_of(thin_lens(bk7))
  expect fringe.along_axis is some(shift) and shift.is_near(50.0 / 0.5143 - 50.0 / 0.5224, 0.002)

  // A thin lens shifts it by the ray's height on the glass over the Abbe number.
  expect fringe.at_edge is some(shift) and shift.is_near(-3.53 / 63.8, 0.005)
}

test "a glass that bends every color alike has no fringes" {
  expect fringe_of(thin_lens(plain)) == Fringe { along_axis: 0.0, at_edge: 0.0 }
}

test "there's no figure where there's no light" {
  surfaces = [face(0.0, 10.0, 20.0), face(-0.01, 1.0, 1.0, bk7), face(0.01, 30.0, 96.0)]
  expect fringe_of(Lens { ..thin_lens(bk7), surfaces })
    == Fringe { along_axis: none, at_edge: none }
}
