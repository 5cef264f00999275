// Finds the sharpest plane: the distance from 0 to 10 m where the score is least, before rounding.
//
// Behind the lens every ray is straight. Over one stretch of distances it arrives less than 10 mm
// off, and its squared charge is a parabola. Anywhere else it's charged the worst. So between the
// ends of those stretches the sum is a parabola too, and the answer is the lowest point of one.
import ./beam { Offset, Source, rays_in_beam }
import ./blur
import ./lens { Lens }
import ./ray
import ./surface { Color, Distance }

// How far behind the last surface the sensor can go, to follow this plane or the focus.
pub const reach = 10_000.0

const worst_square = (F64(blur.worst) / 1e6).powi(2)

// Sums of squares that are this close, in mm², differ only by the arithmetic's rounding.
const tie = 1e-10

// So do slopes that are this close.
const parallel = 1e-12

// A range of distances behind the last surface, which may be a single one.
pub data Stretch { from: Distance, to: Distance } where from <= to

// A ray that has left the lens. It's at (x, y) in the plane of the last surface's center, and its
// slopes are how far it moves across for each mm along the axis. It misses a sensor that's nearer
// than `depth`.
data Line { x: F64, y: F64, slope_x: F64, slope_y: F64, depth: F64 }

// A ray as it's measured from the middle green one, and where that makes it less than 10 mm off.
data Gap { line: Line, counts: Stretch }

// Of equals, it's the nearest to the sensor. It's none if only the middle rays are left to measure.
pub fn plane(lens: Lens) -> Distance? {
  claim (result is none) == stretches(lens).is_empty()
  claim if result is some(distance) { is_among(distance, stretches(lens)) }

  sensor = lens.surfaces[lens.surfaces.size - 1].distance
  nearest = try stretches(lens).min_by(best => (best.nearest_to(sensor) - sensor).abs())
  nearest.nearest_to(sensor)
}

pub spec fn is_among(distance: F64, stretches: [Stretch]) -> Bool {
  any best in stretches { best.from <= distance <= best.to }
}

fn Stretch.nearest_to(self, distance: F64) -> Distance {
  if distance > @to { @to } else if distance >= @from { distance } else { @from }
}

// Everywhere that the score is least. That's almost always one distance.
pub fn stretches(lens: Lens) -> List<Stretch> { lowest(lens.with_sensor_at(reach)) }

pub proof fn moving_the_sensor_changes_none(lens: Lens, distance: Distance) {
  claim identical(stretches(lens.with_sensor_at(distance)), stretches(lens))
}

// With the sensor as far back as it can go, every ray arrives that could arrive anywhere.
fn lowest(lens: Lens) -> List<Stretch> {
  gaps = gaps_of(lens) else return []
  var ends = [0.0, reach] + gaps.map(gap => gap.counts.from) + gaps.map(gap => gap.counts.to)
  ends.sort_by(end => end)
  ends.dedup()

  var found = List<(Stretch, F64)>(), least = F64.infinity()
  for at in 1..ends.size {
    (best, sum) = lowest_within(Stretch { from: ends[at - 1], to: ends[at] }, gaps)
    found.push((best, sum))
    least = min(least, sum)
  }

  found.filter_map(((best, sum)) => if sum <= least + tie { best } else { none })
}

// Returns where the sum of the squared charges is least, and that sum. No ray begins or stops
// counting inside the piece. The sums are made afresh, since one steep ray would swamp a running
// one.
fn lowest_within(piece: Stretch, gaps: [Gap]) -> (Stretch, F64) {
  counted = gaps.filter(gap => gap.counts.from <= piece.from and piece.to <= gap.counts.to)

  // At a distance d, the sum is a constant + 2 * linear * d + quadratic * d * d.
  linear = counted.sum(gap => gap.line.linear())
  quadratic = counted.sum(gap => gap.line.quadratic())
  distance = if quadratic > 0.0 { piece.nearest_to(-linear / quadratic) } else { piece.from }
  best = if quadratic > 0.0 { Stretch { from: distance, to: distance } } else { piece }
  others = F64(3 * rays_in_beam - counted.size) * worst_square
  (best, others + counted.sum(gap => gap.line.square_at(distance)))
}

fn Line.linear(self) -> F64 { @x * @slope_x + @y * @slope_y }

fn Line.quadratic(self) -> F64 { @slope_x * @slope_x + @slope_y * @slope_y }

fn Line.square_at(self, distance: F64) -> F64 {
  (@x + @slope_x * distance).powi(2) + (@y + @slope_y * distance).powi(2)
}

// The rays that count somewhere. It's none if only the beams' middle rays can be measured at all.
fn gaps_of(lens: Lens) -> List<Gap>? {
  var gaps = List<Gap>(), has_spot = false
  for source in Source.all {
    aimed = beam.aim(lens, source)
    center = leaving(lens, aimed, :green, beam.middle) else continue
    for color in Color.all {
      for offset in beam.pattern {
        line = (leaving(lens, aimed, color, offset) else continue).measured_from(center)
        if offset != beam.middle { has_spot = true }
        if line.counts() is some(counts) { gaps.push(Gap { line, counts }) }
      }
    }
  }

  if has_spot { gaps } else { none }
}

fn leaving(lens: Lens, aimed: ray.Ray, color: Color, offset: Offset) -> Line? {
  ray.Trail { points, heading, fate } = beam.trail(lens, aimed, color, offset)
  if fate is :lost(_, _) { return none }
  from = points[points.size - 1]
  (slope_x, slope_y) = (heading.x / heading.z, heading.y / heading.z)
  Line {
    x: from.x - from.z * slope_x,
    y: from.y - from.z * slope_y,
    slope_x,
    slope_y,
    depth: from.z,
  }
}

fn Line.measured_from(self, center: Line) -> Line {
  line = Line {
    x: @x - center.x,
    y: @y - center.y,
    slope_x: @slope_x - center.slope_x,
    slope_y: @slope_y - center.slope_y,
    depth: max(@depth, center.depth),
  }

  if line.quadratic() < parallel * parallel {
    Line { ..line, slope_x: 0.0, slope_y: 0.0 }
  } else {
    line
  }
}

// Where a ray that's measured from the middle one arrives less than 10 mm off.
fn Line.counts(self) -> Stretch? {
  closest = if @quadratic() > 0.0 { -@linear() / @quadratic() } else { 0.0 }
  room = worst_square - @square_at(closest)
  if not (room > 0.0) { return none }

  // This is infinite for a parallel ray.
  half = (room / @quadratic()).sqrt()
  (from, to) = (max(closest - half, max(@depth, 0.0)), min(closest + half, reach))
  if from < to { Stretch { from, to } } else { none }
}
