// The rays that are sent through a lens: a beam from each of three points of the subject.
import math { tau }
import ./chief_ray
import ./lens { Lens }
import ./paraxial
import ./ray { Fate, Ray, Trail, Vector }
import ./surface { Color }

// Where a beam comes from. `share` is its part of the lens's field angle.
pub table Source | share: F64 {
  center         | 0.0
  middle         | 0.7
  edge           | 1.0
}

// A place in a beam's cross section, where the rim is at a distance of 1.
pub data Offset { x: F64, y: F64 }

pub const middle = Offset { x: 0.0, y: 0.0 }

const rings = 4

// One ray in the middle, and rings of 6, 12, 18 and 24 around it.
pub const pattern: List<Offset> = ring_pattern()

fn ring_pattern() -> List<Offset> {
  var offsets: List<Offset> = [middle]
  for ring in 1..=rings {
    radius = F64(ring) / F64(rings)
    for spoke in 0..6 * ring {
      angle = tau * F64(spoke) / F64(6 * ring)
      offsets.push(Offset { x: radius * angle.sin(), y: radius * angle.cos() })
    }
  }

  offsets
}

pub data Shot { color: Color, fate: Fate }

// The pattern, in each of three colors.
pub const rays_in_beam = 183

pub data Beam {
  source: Source,
  // The ray in the middle of the beam, before it enters the lens. All three colors share it.
  aim: Ray,
  // The green ray in the middle of the beam, which blur is measured from.
  center: Fate,
  shots: List<Shot>,
} where shots.size == rays_in_beam

spec fn heads_at(start: Ray, degrees: F64) -> Bool {
  angle = degrees.to_radians()
  identical(start.heading, Vector { x: 0.0, y: angle.sin(), z: angle.cos() })
}

// The middle ray of a beam, before it enters the lens.
pub fn aim(lens: Lens, source: Source) -> Ray {
  // The beams come in at 0, 0.7 and 1 times the field angle.
  claim if source is :center { heads_at(result, lens.field * 0.0) }
  claim if source is :middle { heads_at(result, lens.field * 0.7) }
  claim if source is :edge { heads_at(result, lens.field * 1.0) }

  angle = (lens.field * source.share).to_radians()
  heading = Vector { x: 0.0, y: angle.sin(), z: angle.cos() }
  if angle > 0.0 and chief_ray.height(lens, angle) is some(y) {
    return Ray { from: Vector { x: 0.0, y, z: 0.0 }, heading }
  }

  // Any other beam goes to where the stop seems to be from near the axis, or else to the first row.
  depth = paraxial.entrance_pupil(lens.surfaces, lens.stop) else 0.0
  Ray { from: Vector { x: 0.0, y: 0.0, z: depth }, heading }
}

// Whether another aim in this beam's direction runs along its own, to within a nanometer.
pub fn Beam.has_aim(self, other: Ray) -> Bool {
  (rise, run) = (other.from.y - @aim.from.y, other.from.z - @aim.from.z)
  (rise * @aim.heading.z - run * @aim.heading.y).abs() <= 1e-6
}

// One ray of the beam that has this aim, before it enters the lens.
pub fn start(lens: Lens, aimed: Ray, offset: Offset) -> Ray {
  claim identical(result.heading, aimed.heading)

  radius = lens.beam / 2.0
  from = Vector { ..aimed.from, x: offset.x * radius, y: aimed.from.y + offset.y * radius }
  Ray { ..aimed, from }
}

pub fn trail(lens: Lens, aimed: Ray, color: Color, offset: Offset) -> Trail {
  ray.follow(lens.surfaces, color, start(lens, aimed, offset))
}

// The shot is of this color, and its fate is what the tracer says of that ray in this lens.
spec fn is_shot_of(shot: Shot, lens: Lens, aimed: Ray, color: Color, offset: Offset) -> Bool {
  shot.color == color
    and identical(shot.fate, ray.follow(lens.surfaces, color, start(lens, aimed, offset)).fate)
}

// The beam has each ray of the pattern once in each color, and its center is the middle green one.
pub spec fn is_traced(sent: Beam, lens: Lens, source: Source) -> Bool {
  sent.source == source
    and identical(sent.aim, aim(lens, source))
    and identical(
      sent.center,
      ray.follow(lens.surfaces, :green, start(lens, sent.aim, Offset { x: 0.0, y: 0.0 })).fate,
    )
    and every at in 0..61 {
      is_shot_of(sent.shots[at], lens, sent.aim, :red, pattern[at])
        and is_shot_of(sent.shots[61 + at], lens, sent.aim, :green, pattern[at])
        and is_shot_of(sent.shots[122 + at], lens, sent.aim, :blue, pattern[at])
    }
}

pub fn send(lens: Lens, source: Source) -> Beam {
  claim is_traced(result, lens, source)

  aimed = aim(lens, source)
  var shots = List<Shot>()
  for color in Color.all {
    shots.append(pattern.map(offset => Shot {
      color,
      fate: trail(lens, aimed, color, offset).fate,
    }))
  }

  Beam { source, aim: aimed, center: trail(lens, aimed, :green, middle).fate, shots }
}
