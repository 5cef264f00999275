// The rays that are sent through a lens: a beam from each of three points of the subject.
import math { tau }
import ./lens { Lens }
import ./paraxial
import ./ray { Fate, Ray, Trail, Vector }
import ./surface { Color }

// Where a beam comes from. `share` is its part of the lens's field angle.
pub table Source | share: F64 {
  center         | 0.0
  middle         | 0.7
  edge           | 1.0
}

// A place in a beam's cross section, where the rim is at a distance of 1.
pub data Offset { x: F64, y: F64 }

pub const middle = Offset { x: 0.0, y: 0.0 }

const rings = 4

// One ray in the middle, and rings of 6, 12, 18 and 24 around it.
const pattern: List<Offset> = ring_pattern()

fn ring_pattern() -> List<Offset> {
  var offsets: List<Offset> = [middle]
  for ring in 1..=rings {
    radius = F64(ring) / F64(rings)
    for spoke in 0..6 * ring {
      angle = tau * F64(spoke) / F64(6 * ring)
      offsets.push(Offset { x: radius * angle.sin(), y: radius * angle.cos() })
    }
  }

  offsets
}

pub data Shot { color: Color, fate: Fate }

// The pattern, in each of three colors.
pub const rays_in_beam = 183

pub data Beam {
  source: Source,
  // The green ray in the middle of the beam, which blur is measured from.
  center: Fate,
  shots: List<Shot>,
} where shots.size == rays_in_beam

spec fn heads_at(start: Ray, degrees: F64) -> Bool {
  angle = degrees.to_radians()
  identical(start.heading, Vector { x: 0.0, y: angle.sin(), z: angle.cos() })
}

// One ray of a beam, before it enters the lens.
pub fn aim(lens: Lens, source: Source, offset: Offset) -> Ray {
  // The beams come in at 0, 0.7 and 1 times the field angle.
  claim if source is :center { heads_at(result, lens.field * 0.0) }
  claim if source is :middle { heads_at(result, lens.field * 0.7) }
  claim if source is :edge { heads_at(result, lens.field * 1.0) }

  angle = (lens.field * source.share).to_radians()

  // If the stop can't be aimed at, the first surface is.
  depth = paraxial.entrance_pupil(lens.surfaces, lens.stop) else 0.0
  radius = lens.beam / 2.0
  Ray {
    from: Vector { x: offset.x * radius, y: offset.y * radius, z: depth },
    heading: Vector { x: 0.0, y: angle.sin(), z: angle.cos() },
  }
}

pub fn trail(lens: Lens, source: Source, color: Color, offset: Offset) -> Trail {
  ray.follow(lens.surfaces, color, aim(lens, source, offset))
}

// The shot is of this color, and its fate is what the tracer says of that ray in this lens.
spec fn is_shot_of(shot: Shot, lens: Lens, source: Source, color: Color, offset: Offset) -> Bool {
  shot.color == color
    and identical(shot.fate, ray.follow(lens.surfaces, color, aim(lens, source, offset)).fate)
}

// The beam has each ray of the pattern once in each color, and its center is the middle green one.
pub spec fn is_traced(sent: Beam, lens: Lens, source: Source) -> Bool {
  sent.source == source
    and identical(
      sent.center,
      ray.follow(lens.surfaces, :green, aim(lens, source, Offset { x: 0.0, y: 0.0 })).fate,
    )
    and every at in 0..61 {
      is_shot_of(sent.shots[at], lens, source, :red, pattern[at])
        and is_shot_of(sent.shots[61 + at], lens, source, :green, pattern[at])
        and is_shot_of(sent.shots[122 + at], lens, source, :blue, pattern[at])
    }
}

pub fn send(lens: Lens, source: Source) -> Beam {
  claim is_traced(result, lens, source)

  var shots = List<Shot>()
  for color in Color.all {
    shots.append(pattern.map(offset => Shot {
      color,
      fate: trail(lens, source, color, offset).fate,
    }))
  }

  Beam { source, center: trail(lens, source, :green, middle).fate, shots }
}
