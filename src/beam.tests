import ./catalog
import ./helpers { Sketch, sketched }
import ./model

// A lens of a camera's size, with any row as its stop and a field of up to 64°.
fn slanted(first: Sketch, rest: [Sketch], choice: (u8, u8)) -> Lens {
  lens = sketched(first, rest)
  Lens {
    ..lens,
    stop: lens.surfaces.size - 1 - choice.0 % lens.surfaces.size,
    field: F64((Int(choice.1) + 80) % 256) / 4.0,
  }
}

// The model both says whether the beam can be aimed, and traces the ray that the program sends.
fn expect_through_stop(lens: Lens, source: Source) {
  angle = (lens.field * source.share).to_radians()
  if model.height_through_stop(lens, angle) is none { return }
  sent = aim(lens, source)
  height = sent.from.y - sent.from.z * angle.tan()
  expect sent.from.x == 0.0
  expect model.at_stop(lens, angle, height) is :met(y, _) and y.abs() <= 1e-6
}

test "wherever a beam can be aimed, its middle green ray goes through the stop's center" (
  first: Sketch,
  rest: List<Sketch>,
  choice: (u8, u8),
) {
  expect_through_stop(slanted(first, rest, choice), each(Source.all))
}

test "so does each sample's, with any row as the stop and up to the widest field" {
  lens = each(catalog.Sample.all).lens()
  stop = each(0..lens.surfaces.size)
  for field in [lens.field, 25.0, 33.0, 50.0, 89.0] {
    for source in Source.all { expect_through_stop(Lens { ..lens, stop, field }, source) }
  }
}
