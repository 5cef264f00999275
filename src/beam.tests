import ./analysis
import ./catalog
import ./helpers { Sketch, face, plain, sketched }
import ./lens { FieldAngle }
import ./model
import ./surface { Glass, Surface }

// A lens of a camera's size, with any row as its stop and a field of up to 64°.
fn slanted(first: Sketch, rest: [Sketch], choice: (u8, u8)) -> Lens {
  lens = sketched(first, rest)
  Lens {
    ..lens,
    stop: lens.surfaces.size - 1 - choice.0 % lens.surfaces.size,
    field: F64((Int(choice.1) + 80) % 256) / 4.0,
  }
}

// The model both says whether the beam can be aimed, and traces the ray that the program sends.
fn expect_through_stop(lens: Lens, source: Source) {
  angle = (lens.field * source.share).to_radians()
  if model.height_through_stop(lens, angle) is none { return }
  sent = aim(lens, source)
  height = sent.from.y - sent.from.z * angle.tan()
  expect sent.from.x == 0.0
  expect model.at_stop(lens, angle, height) is :met(y, _) and y.abs() <= 1e-6
}

test "wherever a beam can be aimed, its middle green ray goes through the stop's center" (
  first: Sketch,
  rest: List<Sketch>,
  choice: (u8, u8),
) {
  expect_through_stop(slanted(first, rest, choice), each(Source.all))
}

test "each sample's beams go through the stop's center, with any stop and up to the widest field" {
  lens = each(catalog.Sample.all).lens()
  stop = each(0..lens.surfaces.size)
  for field in [lens.field, 25.0, 33.0, 50.0, 89.0] {
    for source in Source.all { expect_through_stop(Lens { ..lens, stop, field }, source) }
  }
}

// The last row is the stop.
fn stopped_last(surfaces: [Surface], field: FieldAngle) -> Lens {
  Lens { surfaces: copy surfaces, stop: surfaces.size - 1, beam: 1.0, field }
}

test "a beam is aimed exactly where an aim from near the axis is no guide" {
  (surfaces, field): (List<Surface>, F64) = each(
    // The stop is at the focus.
    ([face(0.03125, 60.0, 96.0, plain), face(0.0, 60.0, 10.0)], 1.0),
    // The stop is so far away that it sees the lens in under a tenth of a degree.
    ([face(0.1, 20.0, 5.0, plain), face(0.0, 20.0, 10_000.0), face(0.0, 20.0, 5.0)], 10.0),
    // The stop touches the face before it, and crosses it everywhere else.
    ([face(0.0, 40.0, 5.0, plain), face(0.05, 40.0, 0.0), face(-0.05, 40.0, 5.0)], 20.0),
  )
  lens = stopped_last(surfaces, field)
  points = trail(lens, aim(lens, :edge), :green, middle).points
  expect points.get(lens.stop) is some(point) and point.y.abs() <= 1e-6
}

test "a beam is aimed even if its middle ray all but grazes the first face" {
  dense = Glass { red: 1.815, green: 1.818, blue: 1.825 }
  surfaces = [face(0.056, 40.0, 10.8, dense), face(-0.002, 40.0, 12.5), face(0.0, 40.0, 0.5)]
  lens = stopped_last(surfaces, 33.75)
  points = trail(lens, aim(lens, :edge), :green, middle).points
  expect points.get(lens.stop) is some(point) and point.y.abs() <= 1e-6
}

test "a beam is aimed at the stop even if it reflects there" {
  // A ray goes straight to the center of a hemisphere, and the critical angle is 41.8°.
  lens = stopped_last([face(0.1, 20.0, 10.0, plain), face(0.0, 20.0, 5.0)], 60.0)
  expect aim(lens, :edge).from.y.is_near(-10.0 * (3.0).sqrt(), 1e-9)
  expect send(lens, :edge).center == :lost(1, :reflected)
}

test "a ray is found even if it's outside the widest rim that there can be" {
  // At 80°, the ray crosses this glass at asin(sin 80° / 1.5) = 41.036°.
  lens = stopped_last([face(0.0, 1.0, 10_000.0, plain), face(0.0, 1.0, 5.0)], 80.0)
  expect aim(lens, :edge).from.y.is_near(-8704.0, 1.0)
  expect send(lens, :edge).center == :lost(0, :missed)
}

test "of two rays through the stop's center, the beam takes the one that slants less" {
  // The rim of this face focuses in front of the stop, and its middle behind it.
  lens = stopped_last([face(0.05, 40.0, 50.0, plain), face(0.0, 40.0, 5.0)], 1.0)
  sides = [-19.5, -10.0, 0.0].map(height => {
    :met(y, _) = model.at_stop(lens, (1.0).to_radians(), height) else panic("it gets there")
    y > 0.0
  })

  expect sides == [true, false, true] and -10.0 < aim(lens, :edge).from.y < 0.0
}

test "a beam that can't reach the stop's center is aimed as if it were near the axis" {
  lens = Lens { ..catalog.triplet(), field: 50.0 }
  from = aim(lens, each(Source.all)).from
  expect from.x == 0.0 and from.y == 0.0
  expect paraxial.entrance_pupil(lens.surfaces, lens.stop) == from.z
}

test "making a row narrower moves no beam, and no ray that still arrives" (
  first: Sketch,
  rest: List<Sketch>,
  choice: (u8, u8),
  narrowing: (u8, u8),
) {
  lens = slanted(first, rest, choice)
  var narrower = copy lens
  narrower.surfaces[narrowing.0 % lens.surfaces.size].width /= 1.0 + F64(narrowing.1) / 20.0
  (before, after) = (analysis.of(lens), analysis.of(narrower))
  expect after.score.total >= before.score.total
  for at, sent in after.beams {
    expect sent.aim == before.beams[at].aim
    for place, shot in sent.shots {
      expect shot.fate is :lost(_, _) or shot == before.beams[at].shots[place]
    }
  }
}
