// A plain model of pigment, in floats, which places each copy of each gland by itself.

import random
import shells { Color, Pigment, Recipe, Vector, Waves }
import vectors { vec3 }
import ./rims { apart, beat_at, places_of }

// Returns the red, green and blue at each point of each rim, before rounding.
pub fn colors_of(recipe: Recipe, last: Size) -> List<List<Vector>> {
  places = places_of(recipe.opening.points)
  var rings = List.filled(last + 1, List.filled(places.size, levels(recipe.color)))
  for pigment in recipe.pigments {
    for step, amounts in amounts_of(pigment, places, last) {
      for i, amount in amounts {
        rings[step][i] = rings[step][i] * (1.0 - amount) + levels(pigment.color) * amount
      }
    }
  }

  rings
}

pub fn levels(color: Color) -> Vector { vec3(F64(color.red), F64(color.green), F64(color.blue)) }

// Returns how much of a pigment is at each point of each rim, from 0 to 1.
fn amounts_of(pigment: Pigment, places: [F64], last: Size) -> List<List<F64>> {
  count = places.size
  fired = firings(pigment.waves else Waves { chance: 0.0 }, count, last)
  var rings = List<List<F64>>()
  for step in 0..=last {
    before = rings.last() else List.filled(count, 0.0)
    var ring = List.filled_by(count, i => {
      mean = (before[(i + count - 1) % count] + before[i] + before[(i + 1) % count]) / 3.0
      (before[i] + (mean - before[i]) * pigment.spread) * (1.0 - pigment.fade)
    })

    for gland in pigment.glands.filter(gland => beat_at(gland.rhythm, step) is not none) {
      for nth in 0..gland.copies {
        middle = gland.place + gland.drift * F64(step) + F64(nth) / F64(gland.copies)
        nearest = places.find_min_by(place => apart(place, middle))
        for i, place in places {
          if i == nearest or apart(place, middle) <= gland.width / 2.0 { ring[i] = 1.0 }
        }
      }
    }

    for i in 0..count {
      if fired.has((step, i)) { ring[i] = 1.0 }
    }

    rings.push(ring)
  }

  rings
}

// Returns each step and point where a wave is. It draws its chances in the package's order, since
// a seed has to keep its pattern.
fn firings(waves: Waves, count: Size, last: Size) -> Set<(Int, Int)> {
  var rng = random.new(waves.seed), fired = Set<(Int, Int)>()
  for step in 0..=last {
    for i in 0..count {
      starts = rng.chance(waves.chance)
      arrives = [i + count - 1, i + 1].any(other => fired.has((step - 1, other % count)))
      is_tired = fired.has((step - 1, i)) or fired.has((step - 2, i))
      if (starts or arrives) and not is_tired { fired.add((step, i)) }
    }
  }

  fired
}
