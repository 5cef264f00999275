import ./catalog
import ./helpers { plain }

fn element(front: F64, thickness: F64, back: F64) -> List<Surface> {
  [
    Surface { curvature: front, width: 20.0, distance: thickness, glass: plain },
    Surface { curvature: back, width: 20.0, distance: 50.0 },
  ]
}

test "one element agrees with the lensmaker's equation" {
  front = each(0.03, 0.0, -0.01)
  back = each(0.02, -0.04)
  thickness = each(0.0, 6.0)
  expected = 1.0 / (0.5 * (front - back + 0.5 * thickness * front * back / 1.5))
  glass = element(front, thickness, back)
  expect focal_length(glass) is some(length) and length.is_near(expected, 1e-9)
  expect focus(glass, :green) is some(distance)
    and distance.is_near(expected * (1.0 - thickness * front / 3.0), 1e-9)
}

test "the triplet has its published focal length of 50 mm" {
  expect focal_length(catalog.triplet().surfaces) is some(length) and length.is_near(50.0, 0.05)
}

test "a window has no focal length and no focus" {
  window = element(0.0, 5.0, 0.0)
  expect focal_length(window) is none and focus(window, :green) is none
}

test "a focus inside glass is farther away, by the glass's index" {
  expect focus(element(0.02, 5.0, 0.0)[..1], :red) is some(distance)
    and distance.is_near(150.0, 1e-9)
}

test "a stop behind a window seems nearer than it is" {
  window = element(0.0, 6.0, 0.0)
  expect entrance_pupil(window, 0) == 0.0 and entrance_pupil(window, 1) == 4.0
}

test "a stop at the focus can't be aimed at" {
  expect entrance_pupil(element(0.03125, 96.0, 0.0), 1) is none
}

test "a shell whose faces all but cancel has no focal length" {
  expect focal_length(element(0.0005, 0.7, 0.0005)) is none
}
