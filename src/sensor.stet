// Where the sensor goes. Its place is the last row's distance.
import ./lens { Lens }
import ./paraxial
import ./sharpest { reach }
import ./surface { Distance }

// What puts the sensor where it is. Unless it's placed by hand, the last distance solves itself.
pub type Sensor = by_hand | at_focus | at_sharpest

// This doesn't use `reach`, which could then be shortened unnoticed.
pub spec fn is_at_sharpest(lens: Lens) -> Bool {
  if paraxial.focus(lens.surfaces, :green) is some(focus) and 0.0 <= focus <= 10_000.0 {
    best = sharpest.best_stretches(lens)
    best.is_empty() or sharpest.is_among(lens.surfaces[lens.surfaces.size - 1].distance, best)
  } else {
    true
  }
}

// If the sensor has nothing to follow, it stays put.
pub fn Sensor.placed_in(self, take lens: Lens) -> Lens {
  claim if self is :at_sharpest { is_at_sharpest(result) }

  distance = @target_in(lens) else return lens
  lens.with_sensor_at(distance)
}

// The distance that the sensor follows. There's none unless the focus is within its reach.
pub fn Sensor.target_in(self, lens: Lens) -> Distance? {
  focus = try paraxial.focus(lens.surfaces, :green)
  if not 0.0 <= focus <= reach { return none }
  match self {
    :by_hand => none
    :at_focus => focus
    :at_sharpest => sharpest.plane(lens)
  }
}
