// The blur score: how far, as a root mean square, rays land from the central ray of their beam.
//
// The usual measure leaves lost rays out, so a rim that cuts off the worst rays makes a lens look
// sharper. Here a lost ray is charged as much as any ray can be. Each charge is in whole
// nanometers, so that rounding can't make an exception to that.
import ./beam { Beam, rays_in_beam }
import ./ray { Fate }

// 10 mm. It's the charge for a lost ray, and for one that lands at least this far off.
pub const worst = 10_000_000

pub type Nanometers = Int where 0 <= it <= worst

// Where a ray landed, in mm from its beam's central ray. It's none if either of them was lost.
pub fn offset(fate: Fate, center: Fate) -> (F64, F64)? {
  (:arrived(x, y), :arrived(center_x, center_y)) = (fate, center) else return none
  (x - center_x, y - center_y)
}

// How far each ray that arrived is from the central one, in mm.
pub fn distances(beam: Beam) -> List<F64> {
  beam.shots.filter_map(shot => offset(shot.fate, beam.center).map(((x, y)) => x.hypot(y)))
}

// The root mean square of those distances, in these beams together. It leaves lost rays out, so it
// must be shown with their count, and is no part of a Reading. It's none if there are no distances.
pub fn spot_size(beams: [Beam]) -> F64? {
  lengths = beams.flat_map(beam => distances(beam))
  if lengths.is_empty() { return none }
  var total = 0.0
  for length in lengths { total += length * length }
  (total / F64(lengths.size)).sqrt()
}

fn charge(fate: Fate, center: Fate) -> Nanometers {
  claim if fate is :lost(_, _) or center is :lost(_, _) { result == worst }

  (x, y) = offset(fate, center) else return worst
  ((x * x + y * y).sqrt() * 1e6).round().to_int_clamped(0, worst)
}

fn squared_charge(fate: Fate, center: Fate) -> Int {
  distance = charge(fate, center)
  distance * distance
}

fn squared_charges(beam: Beam) -> Int {
  beam.shots.sum(shot => squared_charge(shot.fate, beam.center))
}

// A ray that's less than half a nanometer from its charge has a square that's within this of the
// charge's. The worst charge is exact.
fn rounding_error(fate: Fate, center: Fate) -> Nanometers {
  distance = charge(fate, center)
  if distance < worst { distance + 1 } else { 0 }
}

fn rounding_errors(beam: Beam) -> Int {
  beam.shots.sum(shot => rounding_error(shot.fate, beam.center))
}

// The score before its root is taken, since in the root the lost rays drown out the rest.
pub data Score {
  // The sum of the squared charges.
  total: Size,
  // How far rounding the charges may have moved that sum.
  margin: Size,
}

pub fn score(beams: [Beam; 3]) -> Score {
  claim never panics

  Score {
    total: squared_charges(beams[0]) + squared_charges(beams[1]) + squared_charges(beams[2]),
    margin: rounding_errors(beams[0]) + rounding_errors(beams[1]) + rounding_errors(beams[2]),
  }
}

// The score as it's shown, rounded down.
pub fn Score.nanometers(self) -> Int { (@total / (3 * rays_in_beam)).isqrt() }

// The same, before it's rounded down.
pub fn Score.unrounded_nanometers(self) -> F64 { (F64(@total) / F64(3 * rays_in_beam)).sqrt() }

// By more than rounding could account for.
fn Score.is_below(self, other: Score) -> Bool { @total + @margin < other.total - other.margin }

pub data Reading { score: Score, lost: Int }

// What an edit did.
pub type Trend = better | same | worse | loses_rays

pub fn trend(before: Reading, after: Reading) -> Trend {
  // An edit that loses more rays is always called that, even if the rest are so much sharper that
  // the score falls.
  claim (result == :loses_rays) == (after.lost > before.lost)
  spec fall = before.score.total - after.score.total
  claim (result == :better)
    == (fall > before.score.margin + after.score.margin and after.lost <= before.lost)
  claim if result is :worse { fall < 0 }

  if after.lost > before.lost { return :loses_rays }
  if after.score.is_below(before.score) { return :better }
  if before.score.is_below(after.score) { :worse } else { :same }
}

// `after` is `before`, except that any of its rays may have been lost.
spec fn only_loses(before: Beam, after: Beam) -> Bool {
  (identical(after.center, before.center) or after.center is :lost(_, _))
    and every at in 0..rays_in_beam {
      identical(after.shots[at], before.shots[at]) or after.shots[at].fate is :lost(_, _)
    }
}

pub proof fn losing_rays_never_helps(before: [Beam; 3], after: [Beam; 3]) {
  require every at in 0..3 { only_loses(before[at], after[at]) }
  claim score(after).total >= score(before).total
  claim score(after).nanometers() >= score(before).nanometers()

  charges_only_grow(before[0], after[0], rays_in_beam)
  charges_only_grow(before[1], after[1], rays_in_beam)
  charges_only_grow(before[2], after[2], rays_in_beam)
}

proof fn charges_only_grow(before: Beam, after: Beam, count: Int) {
  require only_loses(before, after), 0 <= count <= rays_in_beam
  claim after.shots[..count].sum(shot => squared_charge(shot.fate, after.center))
    >= before.shots[..count].sum(shot => squared_charge(shot.fate, before.center))

  if count > 0 { charges_only_grow(before, after, count - 1) }
}
