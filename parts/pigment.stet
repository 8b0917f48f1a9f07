// Pigment that's put on the rim, spreads and fades there, and colors each ring as it's laid.

import ./levels { Level, faded, full, spread }
import ./mesh { Color }
import ./numbers { Count, Finite, Fraction }
import ./opening { Opening }
import ./rhythm { Rhythm }
import ./waves { WaveFronts, Waves }

// In each step the pigment on the rim spreads, then fades, and then glands and waves top it up.
pub data Pigment {
  color: Color,
  glands: List<Gland> = [],
  waves: Waves? = none,
  spread: Fraction = 0.0,  // At 1, each point takes the mean of itself and its two neighbors.
  fade: Fraction = 1.0,    // The share that's lost in a step. At 1, it leaves no trail.
}

// Colors part of the rim. A steady one draws a stripe, and one with a rhythm draws spots or bands.
pub data Gland {
  place: Fraction = 0.0,  // How far around the rim its middle is, from the first point drawn.
  width: Fraction = 1.0,  // How much of the rim it covers. It always covers at least one point.
  copies: Count = 1,      // How many there are, evenly spaced around the rim.
  rhythm: Rhythm = Rhythm { period: 1 },
  drift: Finite = 0.0,  // How far around the rim it moves in each step.
}

// How much of one pigment is on the rim now.
internal type Stain { pigment: Pigment, levels: List<Level>, fronts: WaveFronts? }
  claim (@fronts is none) == (@pigment.waves is none)

internal fn Stain.new(pigment: Pigment, opening: Opening) -> Stain {
  points = opening.points.size
  fronts = pigment.waves.map(waves => WaveFronts(waves, points))
  Stain { pigment, levels: List<Level>.filled(points, 0), fronts }
}

internal fn Stain.advance(edit self, opening: Opening, step: Size) {
  spec is_fed = (old @fronts) is not none
    or (old @pigment).glands.any(gland => gland.rhythm.phase(step) is not none)

  // With no waves and no gland at work, none is made, and none is lost unless it fades.
  claim if not is_fed { @levels.sum() <= (old @levels).sum() }
  claim if not is_fed and @pigment.fade == 0.0 { @levels.sum() == (old @levels).sum() }

  fade = level_of(@pigment.fade)
  @levels = spread(@levels, level_of(@pigment.spread)).map(level => faded(level, fade))
  prove if @pigment.fade == 0.0 { fade == 0 }
  spec evened = spread(old @levels, level_of(@pigment.spread))
  prove if fade == 0 { @levels == evened }
  prove @levels.sum() <= evened.sum()

  for gland in @pigment.glands { gland.secrete(opening, step, edit @levels) }

  if edit @fronts is some(fronts) {
    fronts.advance()
    for point, edit level in @levels {
      if fronts.is_firing(point) { level = full }
    }
  }
}

// Returns the color at a point of the rim, with each pigment laid over the ones before it.
internal fn color_at(point: Size, ground: Color, stains: [Stain]) -> Color {
  var mixed = ground.levels()
  for stain in stains {
    mixed = mixed.mix(stain.pigment.color.levels(), F64(stain.levels[point]) / F64(full))
  }

  Color.nearest(mixed)
}

// A gland reaches this much of the rim farther each way, so that rounding never decides a tie.
const leeway = 1e-9

fn Gland.secrete(self, opening: Opening, step: Size, edit levels: [Level]) {
  claim if @rhythm.phase(step) is none { levels == old levels }

  if @rhythm.phase(step) is none { return }
  first = @place + @drift.floor_mod(1.0) * F64(step)
  copies = F64(@copies)
  for point, edit level in levels {
    // A copy covers this point if its middle is from `low` to `high`.
    (behind, ahead) = opening.gaps_around(point)
    low = opening.places[point] - max(behind, @width) / 2.0 - leeway
    high = opening.places[point] + max(ahead, @width) / 2.0 + leeway
    if ((low - first) * copies).ceil() <= (high - first) * copies { level = full }
  }
}

fn level_of(fraction: Fraction) -> Level {
  (fraction * F64(full)).ceil().to_int(0, full) else panic("a fraction is from 0 to 1")
}
