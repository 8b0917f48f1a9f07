// How much of one pigment each point of the rim holds. The amounts are whole numbers, so that none
// is made or lost by rounding as it spreads.

internal const full = 1_000_000

// An amount or a rate, in millionths.
internal type Level = Int where 0 <= it <= full

// Evens out each point with its two neighbors around the rim. At the full rate, it takes their
// mean.
internal fn spread(levels: [Level], rate: Level) -> List<Level> {
  claim result.size == levels.size and result.sum() == levels.sum()
  claim if rate == 0 { result == levels }

  // Each point goes that far toward the mean, give or take what its two flows lose to rounding.
  claim every i, level in levels {
    (3 * full * (result[i] - level) - rate * (neighbors_total(levels, i) - 2 * level)).abs()
      < 2 * 3 * full
  }

  // A clean point stays clean unless pigment is right beside it.
  claim every i, level in levels {
    if level + neighbors_total(levels, i) == 0 { result[i] == 0 }
  }

  var evened = List<Level>()
  for i, level in levels {
    invariant evened.sum()
      == levels[..i].sum()
        + if i == 0 {
          0
        } else {
          flow_into(levels, 0, rate) - flow_into(levels, i % levels.size, rate)
        }

    evened.push(level + flow_into(levels, i, rate) - flow_into(levels, (i + 1) % levels.size, rate))
  }

  evened
}

spec fn neighbors_total(levels: [Level], i: Int) -> Int {
  require 0 <= i < levels.size

  levels[if i == 0 { levels.size - 1 } else { i - 1 }]
    + levels[if i == levels.size - 1 { 0 } else { i + 1 }]
}

// Returns how much moves to a point from the one before it. It's negative if it goes the other way.
fn flow_into(levels: [Level], i: Size, rate: Level) -> Int {
  before = levels[if i == 0 { levels.size - 1 } else { i - 1 }]
  (before - levels[i]) * rate / (3 * full)
}

// Takes away a share of a level. It rounds down, so that any fading at all ends in a clean rim.
internal fn faded(level: Level, rate: Level) -> Level {
  claim if rate > 0 and level > 0 { result < level } else { result == level }

  level * (full - rate) / full
}
