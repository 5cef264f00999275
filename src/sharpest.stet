// Finds the sharpest plane: the distance from 0 to 10 m where the score is least, before rounding.
//
// Behind the lens every ray is straight. Over one stretch of distances it arrives less than 10 mm
// off, and its squared charge is a parabola. Anywhere else it's charged the worst. So between the
// ends of those stretches the sum is a parabola too, and the answer is the lowest point of one.
import ./beam { Offset, Source, rays_in_beam }
import ./blur
import ./lens { Lens }
import ./ray
import ./surface { Color, Distance }

// How far behind the last surface the sensor can go, to follow this plane or the focus.
pub const reach = 10_000.0

const worst_square = (F64(blur.worst) / 1e6).powi(2)

// Sums of squares that are this close, in mm², differ only by the arithmetic's rounding.
const tie = 1e-10

// So do slopes that are this close.
const parallel = 1e-12

// A range of distances behind the last surface, which may be a single one.
pub data Stretch { from: Distance, to: Distance } where from <= to

// A ray that has left the lens. It's at (x, y) in the plane of the last surface's center, and its
// slopes are how far it moves across for each mm along the axis. It misses a sensor that's nearer
// than `depth`.
data ExitRay { x: F64, y: F64, slope_x: F64, slope_y: F64, depth: F64 }

// From a beam's middle green ray to another of its rays. It's (x, y) at a distance of 0, and
// changes by its drifts for each mm along the axis.
data Gap { x: F64, y: F64, drift_x: F64, drift_y: F64 }

// A ray that arrives less than 10 mm off, and so counts by its gap, while the sensor is in
// `stretch`.
data CloseRay { gap: Gap, stretch: Stretch }

// Where the sum of the squared charges is least within some stretch, and that sum.
data Minimum { place: Stretch, sum: F64 }

// Of equals, it's the nearest to the sensor. It's none if only the middle rays are left to measure.
pub fn plane(lens: Lens) -> Distance? {
  claim (result is none) == best_stretches(lens).is_empty()
  claim if result is some(distance) { is_among(distance, best_stretches(lens)) }

  sensor = lens.surfaces[lens.surfaces.size - 1].distance
  nearest = try best_stretches(lens).min_by(best => (best.nearest_to(sensor) - sensor).abs())
  nearest.nearest_to(sensor)
}

pub spec fn is_among(distance: F64, stretches: [Stretch]) -> Bool {
  any best in stretches { best.from <= distance <= best.to }
}

fn Stretch.nearest_to(self, distance: F64) -> Distance {
  if distance > @to { @to } else if distance >= @from { distance } else { @from }
}

// Everywhere that the score is least. That's almost always one distance.
pub fn best_stretches(lens: Lens) -> List<Stretch> {
  // With the sensor as far back as it can go, every ray arrives that could arrive anywhere.
  rays = close_rays(lens.with_sensor_at(reach)) else return []
  least_scoring_stretches(rays)
}

pub proof fn moving_the_sensor_changes_none(lens: Lens, distance: Distance) {
  claim identical(best_stretches(lens.with_sensor_at(distance)), best_stretches(lens))
}

// Cuts the sensor's reach wherever a ray's charge changes form, and compares the pieces.
fn least_scoring_stretches(rays: [CloseRay]) -> List<Stretch> {
  var ends =
    [0.0, reach] + rays.map(close => close.stretch.from) + rays.map(close => close.stretch.to)
  ends.sort_by(end => end)
  ends.dedup()

  var minimums = List<Minimum>(), least = F64.infinity()
  for at in 1..ends.size {
    minimum = minimum_within(Stretch { from: ends[at - 1], to: ends[at] }, rays)
    minimums.push(minimum)
    least = min(least, minimum.sum)
  }

  minimums.filter_map(minimum => if minimum.sum <= least + tie { minimum.place } else { none })
}

// Each ray is close throughout the piece, or nowhere inside it. The sums are made afresh for each
// piece, since one steep ray would swamp a running one.
fn minimum_within(piece: Stretch, rays: [CloseRay]) -> Minimum {
  counted = rays.filter(close => close.stretch.from <= piece.from and piece.to <= close.stretch.to)
  linear = counted.sum(close => close.gap.linear())
  quadratic = counted.sum(close => close.gap.quadratic())
  distance = if quadratic > 0.0 { piece.nearest_to(-linear / quadratic) } else { piece.from }
  others = F64(3 * rays_in_beam - counted.size) * worst_square
  Minimum {
    place: if quadratic > 0.0 { Stretch { from: distance, to: distance } } else { piece },
    sum: others + counted.sum(close => close.gap.square_at(distance)),
  }
}

// At a distance d, a gap's square is a constant + 2 * linear * d + quadratic * d * d.
fn Gap.square_at(self, distance: F64) -> F64 {
  (@x + @drift_x * distance).powi(2) + (@y + @drift_y * distance).powi(2)
}

fn Gap.linear(self) -> F64 { @x * @drift_x + @y * @drift_y }

fn Gap.quadratic(self) -> F64 { @drift_x * @drift_x + @drift_y * @drift_y }

// The rays that are close somewhere. It's none if only the beams' middle rays are left to measure.
// A ray that arrives is left to measure however far off it is, even if it's close nowhere.
fn close_rays(lens: Lens) -> List<CloseRay>? {
  var rays = List<CloseRay>(), has_spot = false
  for source in Source.all {
    aimed = beam.aim(lens, source)
    center = exit_ray(lens, aimed, :green, beam.middle) else continue
    for color in Color.all {
      for offset in beam.pattern {
        other = exit_ray(lens, aimed, color, offset) else continue
        if offset != beam.middle { has_spot = true }
        gap = gap_between(center, other)
        stretch = gap.close_stretch(nearest: max(other.depth, center.depth)) else continue
        rays.push(CloseRay { gap, stretch })
      }
    }
  }

  if has_spot { rays } else { none }
}

// It's none if the ray is lost.
fn exit_ray(lens: Lens, aimed: ray.Ray, color: Color, offset: Offset) -> ExitRay? {
  ray.Trail { points, heading, fate } = beam.trail(lens, aimed, color, offset)
  if fate is :lost(_, _) { return none }
  from = points[points.size - 1]
  (slope_x, slope_y) = (heading.x / heading.z, heading.y / heading.z)
  ExitRay {
    x: from.x - from.z * slope_x,
    y: from.y - from.z * slope_y,
    slope_x,
    slope_y,
    depth: from.z,
  }
}

fn gap_between(center: ExitRay, other: ExitRay) -> Gap {
  gap = Gap {
    x: other.x - center.x,
    y: other.y - center.y,
    drift_x: other.slope_x - center.slope_x,
    drift_y: other.slope_y - center.slope_y,
  }

  if gap.quadratic() < parallel * parallel {
    Gap { ..gap, drift_x: 0.0, drift_y: 0.0 }
  } else {
    gap
  }
}

// Where the gap is less than 10 mm. One of its two rays would miss a sensor before `nearest`.
fn Gap.close_stretch(self, nearest: F64) -> Stretch? {
  closest = if @quadratic() > 0.0 { -@linear() / @quadratic() } else { 0.0 }
  room = worst_square - @square_at(closest)
  if not (room > 0.0) { return none }

  // This is infinite for a parallel ray.
  half = (room / @quadratic()).sqrt()
  (from, to) = (max(closest - half, max(nearest, 0.0)), min(closest + half, reach))
  if from < to { Stretch { from, to } } else { none }
}
