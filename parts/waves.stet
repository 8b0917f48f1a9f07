// Waves of pigment that run along the rim, as they do in cone and olive shells.

import random
import ./numbers { Fraction }

// A wave starts at a random point and runs both ways, by one point of the rim in each step. Where
// two meet, both end. So they draw tents and zigzags.
pub data Waves {
  chance: Fraction,  // The chance that one starts, at each point of the rim in each step.
  seed: Int = 0,     // The same seed always gives the same pattern.
}

// A point has to rest after it fires, which is what stops a wave from turning back.
type Cell = ready | firing | resting

internal type WaveFronts { chance: Fraction, rng: random.Rng, cells: List<Cell> }

internal fn WaveFronts.new(waves: Waves, points: Size) -> WaveFronts {
  WaveFronts {
    chance: waves.chance,
    rng: random.new(waves.seed),
    cells: List.filled(points, Cell.ready),
  }
}

internal fn WaveFronts.advance(edit self) {
  var sparks = List<Bool>()
  for _ in @cells { sparks.push(@rng.chance(@chance)) }
  @cells = next_cells(@cells, sparks)
}

internal fn WaveFronts.is_firing(self, point: Size) -> Bool { @cells[point] == :firing }

fn next_cells(cells: [Cell], sparks: [Bool]) -> List<Cell> {
  List.filled_by(cells.size, i => {
    neighbors = [cells[(i + cells.size - 1) % cells.size], cells[(i + 1) % cells.size]]
    match cells[i] {
      :ready => if sparks[i] or neighbors.has(:firing) { Cell.firing } else { :ready }
      :firing => :resting
      :resting => :ready
    }
  })
}
