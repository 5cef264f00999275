// All that tracing tells us about a lens. It's worked out once after each edit.
import ./beam { Beam, Shot }
import ./blur
import ./crossing
import ./fringe { Fringe }
import ./lens { Lens }
import ./tally { Tally }

pub data Analysis {
  // From the center of the picture to its edge.
  beams: [Beam; 3],
  tally: Tally,
  // The rays that each row lost, and last, those that left the lens but missed the sensor.
  by_row: List<Tally>,
  // For each row and then the sensor, the first row that it crosses.
  crossings: List<Int?>,
  score: Int,
  fringe: Fringe,
}

spec fn arrivals(sent: Beam) -> Int { sent.shots.count(shot => shot.fate is :arrived(_, _)) }

pub fn of(lens: Lens) -> Analysis {
  // The rays are those that the tracer followed through this lens.
  claim beam.is_traced(result.beams[0], lens, :center)
  claim beam.is_traced(result.beams[1], lens, :middle)
  claim beam.is_traced(result.beams[2], lens, :edge)

  // The report accounts for all 549 rays, and for the same ones that the score is of.
  claim result.tally.sent == 549
  claim result.tally.arrived
    == arrivals(result.beams[0]) + arrivals(result.beams[1]) + arrivals(result.beams[2])
  claim result.score == blur.score(result.beams)

  beams = [beam.send(lens, :center), beam.send(lens, :middle), beam.send(lens, :edge)]
  shots = beams[0].shots + beams[1].shots + beams[2].shots
  Analysis {
    tally: tally.of(shots),
    by_row: List.filled_by(lens.surfaces.size + 1, row => lost_at(shots, row)),
    crossings: crossing.partners(crossing.outlines(lens.surfaces)),
    score: blur.score(beams),
    fringe: fringe.of(lens),
    beams,
  }
}

pub fn Analysis.reading(self) -> blur.Reading {
  blur.Reading { score: @score, lost: @tally.lost() }
}

fn lost_at(shots: [Shot], row: Int) -> Tally {
  tally.of(shots.filter(shot => shot.fate is :lost(at, _) and at == row))
}
