// Finds a beam's chief ray, which is the green one that goes through the center of the stop.
//
// The rays that reach the stop may be a narrow band, anywhere in front of the lens. So the search
// goes the other way: it sends rays back out from the stop's center, at slants from 0 to 90°, until
// one leaves the lens at the beam's angle.
import math { pi }
import ./lens { Lens }
import ./ray { Face, Ray, Vector }
import ./surface { Surface }

// How near the stop's center the ray has to come, in mm.
const tolerance = 1e-6

// The range of slants is halved at least 6 times, to 1.4°, and more between rays that are lost at
// different faces. Around an answer, or the last ray to get out, it goes on until rounding ends it.
const fewest_halvings = 6
const halvings_among_lost = 14
const most_halvings = 60

// Most searches take about 100 rays. This ends one in a lens that scatters them chaotically.
const most_rays = 2000

// The ray gets to the last face, within 0.000001 mm of its center. This doesn't call the search's
// own check, which could then be loosened unnoticed.
spec fn is_centered(faces: [Face], angle: F64, y: F64) -> Bool {
  heading = Vector { x: 0.0, y: angle.sin(), z: angle.cos() }
  (passed, met) = ray.through(faces, Ray { from: Vector { x: 0.0, y, z: 0.0 }, heading })
  passed == faces.size and met.from.y.hypot(met.from.z) <= 0.000001
}

// Returns how far above the first surface's center a ray at this angle, in radians, has to come in.
// Of several such rays, it takes the one that slants least at the stop.
pub fn height(lens: Lens, angle: F64) -> F64? {
  claim if result is some(y) { is_centered(faces_to_stop(lens), angle, y) }

  inward = faces_to_stop(lens)
  var search = Search { outward: mirrored(inward), inward, angle }
  search.between(search.probe(0.0), search.probe(pi / 2.0), halvings: 0)
}

pub proof fn no_width_moves_it(lens: Lens, other: Lens, angle: F64) {
  require lens.stop == other.stop, lens.surfaces.size == other.surfaces.size
  require every row, surface in lens.surfaces {
    identical(other.surfaces[row], Surface { ..surface, width: other.surfaces[row].width })
  }

  claim identical(height(lens, angle), height(other, angle))

  prove identical(faces_to_stop(lens), faces_to_stop(other))
}

// The ray only has to meet the stop, so that face bends nothing and has nothing behind it.
fn faces_to_stop(lens: Lens) -> List<Face> {
  List.filled_by(lens.stop + 1, row => {
    surface = lens.surfaces[row]
    if row == lens.stop {
      return Face { curvature: surface.curvature, distance: 0.0, ratio: 1.0 }
    }

    index = if row > 0 { lens.surfaces[row - 1].glass.green } else { 1.0 }
    ratio = index / surface.glass.green
    Face { curvature: surface.curvature, distance: surface.distance, ratio }
  })
}

// The same faces, as a ray that goes the other way meets them.
fn mirrored(faces: [Face]) -> List<Face> {
  var result = List<Face>()
  for row, face in reverse faces {
    distance = if row > 0 { faces[row - 1].distance } else { 0.0 }
    result.push(Face { curvature: -face.curvature, distance, ratio: 1.0 / face.ratio })
  }

  result
}

type Search { inward: List<Face>, outward: List<Face>, angle: F64, rays_left: Int = most_rays }

// A ray that was sent back from the stop's center, and how many faces it got through. It has no
// exit if it was lost.
data Probe { slant: F64, passed: Size, exit: Exit? }

// `excess` is how much steeper than the beam a ray leaves the lens. `height` is where a ray of the
// beam comes in if it goes through the same point of the first surface.
data Exit { excess: F64, height: F64 }

fn heading_at(angle: F64) -> Vector { Vector { x: 0.0, y: angle.sin(), z: angle.cos() } }

fn Search.probe(self, slant: F64) -> Probe {
  start = Ray { from: Vector { x: 0.0, y: 0.0, z: 0.0 }, heading: heading_at(slant) }
  (passed, out) = ray.through(@outward, start)
  if passed < @outward.size { return Probe { slant, passed, exit: none } }

  // The beam comes from below. The lens is round, so a ray that leaves upward is turned over.
  y = if out.heading.y > 0.0 { -out.from.y } else { out.from.y }
  excess = out.heading.y.abs().atan2(out.heading.z) - @angle
  Probe { slant, passed, exit: Exit { excess, height: y + out.from.z * @angle.tan() } }
}

fn Search.between(edit self, low: Probe, high: Probe, halvings: Int) -> F64? {
  claim identical(self, Search { ..old self, rays_left: @rays_left })
  claim if result is some(y) { is_centered(@inward, @angle, y) }

  if halvings == most_halvings {
    exit = try low.exit
    return if meets_center(@inward, @angle, exit.height) { exit.height } else { none }
  }

  if @rays_left == 0 { return none }
  @rays_left -= 1
  middle = @probe((low.slant + high.slant) / 2.0)
  if not may_hold_answer(low, middle, high, halvings) { return none }
  @between(low, middle, halvings + 1) else @between(middle, high, halvings + 1)
}

fn may_hold_answer(low: Probe, middle: Probe, high: Probe, halvings: Int) -> Bool {
  if halvings < fewest_halvings { return true }

  // The last rays to get through a face can leave it at any angle, and then get through the rest.
  (some(a), some(b), some(c)) = (low.exit, middle.exit, high.exit) else {
    if [low, middle, high].any(probe => probe.exit is not none) { return true }
    return halvings < halvings_among_lost and not (low.passed == middle.passed == high.passed)
  }

  // A curve can reach 0 and turn back between its samples, if it bends enough.
  bulge = (b.excess - (a.excess + c.excess) / 2.0).abs()
  min(a.excess, min(b.excess, c.excess)) <= bulge
    and max(a.excess, max(b.excess, c.excess)) >= -bulge
}

// Every answer is checked by following it in, as the beam will go.
fn meets_center(faces: [Face], angle: F64, height: F64) -> Bool {
  start = Ray { from: Vector { x: 0.0, y: height, z: 0.0 }, heading: heading_at(angle) }
  (passed, met) = ray.through(faces, start)
  passed == faces.size and met.from.y.hypot(met.from.z) <= tolerance
}
