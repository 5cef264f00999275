// Counts what became of the rays.
import ./beam { Shot }

pub type Tally {
  pub readonly sent: Size,
  pub readonly arrived: Size,
  pub readonly missed: Size,
  pub readonly reflected: Size,
}
  claim @arrived + @missed + @reflected == @sent

pub fn Tally.lost(self) -> Int {
  claim @arrived + result == @sent

  @missed + @reflected
}

pub fn of(shots: [Shot]) -> Tally {
  // Each ray is counted once, as what it was.
  claim result.sent == shots.size
  claim result.arrived == shots.count(shot => shot.fate is :arrived(_, _))
  claim result.missed == shots.count(shot => shot.fate is :lost(_, :missed))
  claim result.reflected == shots.count(shot => shot.fate is :lost(_, :reflected))

  var arrived = 0, missed = 0, reflected = 0
  for shot in shots {
    match shot.fate {
      :arrived(_, _) => arrived += 1
      :lost(_, :missed) => missed += 1
      :lost(_, :reflected) => reflected += 1
    }
  }

  Tally { sent: shots.size, arrived, missed, reflected }
}
