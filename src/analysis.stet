// All that tracing tells us about a lens. It's worked out once after each edit.
import ./beam { Beam, Shot }
import ./blur
import ./crossing
import ./fringe { Fringe }
import ./lens { Lens }
import ./tally { Tally }

pub data Analysis {
  // From the center of the picture to its edge.
  beams: [Beam; 3],
  tally: Tally,
  // The rays that each row lost, and last, those that left the lens but missed the sensor.
  by_row: List<Tally>,
  // For each row and then the sensor, the first row that it crosses.
  crossings: List<Int?>,
  score: blur.Score,
  fringe: Fringe,
}

spec fn all_shots(beams: [Beam; 3]) -> [Shot] { beams[0].shots + beams[1].shots + beams[2].shots }

spec fn arrivals(sent: Beam) -> Int { sent.shots.count(shot => shot.fate is :arrived(_, _)) }

// `counted` has the misses and the reflections of this row.
spec fn counts_row(counted: Tally, shots: [Shot], row: Int) -> Bool {
  counted.missed == shots.count(shot => shot.fate is :lost(at, :missed) and at == row)
    and counted.reflected == shots.count(shot => shot.fate is :lost(at, :reflected) and at == row)
}

pub fn of(lens: Lens) -> Analysis {
  // The rays are those that the tracer followed through this lens.
  claim beam.is_traced(result.beams[0], lens, :center)
  claim beam.is_traced(result.beams[1], lens, :middle)
  claim beam.is_traced(result.beams[2], lens, :edge)

  // The report accounts for all 549 rays, and for the same ones that the score is of.
  claim result.tally.sent == 549
  claim result.tally.arrived
    == arrivals(result.beams[0]) + arrivals(result.beams[1]) + arrivals(result.beams[2])
  claim result.score == blur.score(result.beams)

  // A lost ray is reported as what it was, both in the total and at the row that lost it.
  spec sent = all_shots(result.beams)
  claim result.tally.missed == sent.count(shot => shot.fate is :lost(_, :missed))
  claim result.tally.reflected == sent.count(shot => shot.fate is :lost(_, :reflected))
  claim result.by_row.size == lens.surfaces.size + 1
  claim every row, counted in result.by_row { counts_row(counted, sent, row) }

  // The crossings and the fringes are this lens's too.
  claim crossing.are_flagged(lens.surfaces, result.crossings)
  claim identical(result.fringe, fringe.of(lens, beam.aim(lens, :edge)))

  beams = [beam.send(lens, :center), beam.send(lens, :middle), beam.send(lens, :edge)]
  shots = beams[0].shots + beams[1].shots + beams[2].shots
  Analysis {
    tally: tally.of(shots),
    by_row: List.filled_by(lens.surfaces.size + 1, row => lost_at(shots, row)),
    crossings: crossing.flags(lens.surfaces),
    score: blur.score(beams),
    fringe: fringe.of(lens, beams[2].aim),
    beams,
  }
}

pub fn Analysis.reading(self) -> blur.Reading {
  claim result.score == @score and result.lost == @tally.sent - @tally.arrived

  blur.Reading { score: @score, lost: @tally.lost() }
}

fn lost_at(shots: [Shot], row: Int) -> Tally {
  claim counts_row(result, shots, row)

  tally.of(shots.filter(shot => shot.fate is :lost(at, _) and at == row))
}
