// Small recipes for the tests in this folder to draw. They use round numbers, so that surfaces
// often touch exactly. A wild recipe starts from one of these, and has some settings that can be
// any numbers that their types allow.

import vectors { vec2 }
import ../../shells {
  Color, Growth, Opening, Pigment, Point, Recipe, Rhythm, Ribs, Spines, Spurts, Waves,
}
import ../draws { Notch }
import ../recipes { rectangle }

pub type Outline = oval | square | wedge | crescent

pub data Dials {
  outline: Outline,
  is_clockwise: Bool,
  is_left_handed: Bool,
  steps_per_turn: Notch,
  widening: Notch,
  radius: Notch,
  drop: Notch,
  twist: Notch,
  rib: Notch,
  spine: Notch,
  spine_place: Notch,
  has_spurts: Bool,
}

pub fn Outline.corners(self) -> List<Point> {
  match self {
    :oval => Opening.ellipse(2.0, 3.0, 5).points
    :square => rectangle(2.0, 2.0)
    :wedge => [vec2(0.0, 0.0), vec2(3.0, 2.0), vec2(0.0, 2.0)]
    :crescent => [vec2(0.0, 0.0), vec2(3.0, 1.0), vec2(0.0, 2.0), vec2(2.0, 1.0)]
  }
}

pub fn small_recipe(dials: Dials) -> Recipe {
  corners = dials.outline.corners()
  coil = Growth.coil(
    5 + dials.steps_per_turn,
    widening: 1.0 + 0.5 * F64(dials.widening),
    radius: 0.5 + 0.5 * F64(dials.radius),
    drop: 0.5 * F64(dials.drop),
  )

  rhythm = Rhythm { period: 3, start: 1 }
  spines = Spines {
    rhythm,
    place: F64(dials.spine_place) / 5.0,
    width: 0.1,
    length: 0.5 + F64(dials.spine),
  }

  Recipe {
    opening: Opening.polygon(if dials.is_clockwise { corners.reversed() } else { corners }, 3),
    growth: Growth { ..coil, twist: 7.5 * F64(dials.twist), is_left_handed: dials.is_left_handed },
    ribs: [Ribs { rhythm: Rhythm { period: 2 }, height: 0.125 * F64(dials.rib) }],
    spines: if dials.spine > 0 { [spines] } else { [] },
    spurts: if dials.has_spurts { Spurts { rhythm, pace: 1.2, flare: 0.25 } } else { none },
    pigments: [
      Pigment { color: Color.hex(0), waves: Waves { chance: 0.2 }, spread: 0.5, fade: 0.2 },
    ],
  }
}

pub type Age = Int where 0 <= it <= 14

pub type SizeInWalls = Int where 4 <= it <= 14
