// Finished recipes, to grow as they are or to start your own from.

pub module

import math { tau }
import vectors { vec2 }
import ./shells {
  BadOpening, Color, Gland, Growth, Opening, Pigment, Recipe, Rhythm, Ribs, Spines, Spurts, Waves,
}

pub table Specimen | adult_age: Size {
  snail            | 520
  nautilus         | 600
  wentletrap       | 760
  murex            | 620
  cone             | 1250
  ram              | 300
  tusk             | 240
}

pub fn Specimen.recipe(self) -> Recipe {
  match self {
    :snail => snail()
    :nautilus => nautilus()
    :wentletrap => wentletrap()
    :murex => murex()
    :cone => cone()
    :ram => ram()
    :tusk => tusk()
  } catch e {
    panic("a specimen's opening is badly drawn: {e}")
  }
}

// A garden snail, with dark stripes from steady glands.
fn snail() -> Recipe fails BadOpening {
  Recipe {
    opening: Opening.ellipse(2.2, 2.0),
    growth: Growth.coil(100, widening: 1.75, radius: 1.0, drop: 1.25),
    ribs: [Ribs { rhythm: Rhythm { period: 3 }, height: 0.008 }],
    color: Color.hex(0xe9c768),
    pigments: [
      Pigment {
        color: Color.hex(0x4a2412),
        glands: [
          Gland { place: 0.02, width: 0.04 },
          Gland { place: 0.12, width: 0.015 },
          Gland { place: 0.9, width: 0.025 },
        ],
        spread: 0.5,
        fade: 0.3,
      },
    ],
  }
}

// A flat coil whose last turn swallows the others, with bands that fade.
fn nautilus() -> Recipe fails BadOpening {
  Recipe {
    opening: Opening.ellipse(2.2, 1.7),
    growth: Growth.coil(200, widening: 3.1, radius: 1.15),
    pigments: [
      Pigment {
        color: Color.hex(0xa8481c),
        glands: [Gland { width: 0.5, rhythm: Rhythm { period: 11, lasts: 3 } }],
        spread: 1.0,
        fade: 0.35,
      },
    ],
  }
}

// A tall spire with a sharp rib every tenth of a turn.
fn wentletrap() -> Recipe fails BadOpening {
  Recipe {
    opening: Opening.ellipse(1.8, 1.9, 48),
    growth: Growth.coil(110, widening: 1.36, radius: 0.95, drop: 2.15),
    ribs: [Ribs { rhythm: Rhythm { period: 11, lasts: 3 }, height: 0.26 }],
    color: Color.hex(0xd9b8a0),
    pigments: [
      Pigment {
        color: Color.hex(0xffffff),
        glands: [Gland { rhythm: Rhythm { period: 11, lasts: 3 } }],
      },
    ],
  }
}

// A drawn opening with a long canal, which grows in spurts and bristles at the end of each.
fn murex() -> Recipe fails BadOpening {
  corners = [
    (1.3, 0.9),
    (0.5, 1.6),
    (-0.9, 1.7),
    (-1.1, 0.0),
    (-1.0, -3.2),
    (-0.6, -3.2),
    (-0.5, -1.2),
    (1.1, -0.5),
  ]
  bristling = Rhythm { period: 19, lasts: 7, start: 6 }
  rows = [(0.02, 1.6), (0.95, 0.9), (0.88, 1.0), (0.8, 0.6), (0.72, 0.7), (0.66, 0.5)]
  Recipe {
    opening: Opening.rounded(corners.map(((x, y)) => vec2(x, y)), 140),
    growth: Growth.coil(130, widening: 1.7, radius: 1.0, drop: 2.2),
    spurts: Spurts { rhythm: Rhythm { period: 19, lasts: 5, start: 4 }, pace: 1.5, flare: 0.07 },
    spines: rows.map(((place, length)) => Spines { rhythm: bristling, place, width: 0.06, length }),
    color: Color.hex(0xf4dfc8),
    pigments: [
      Pigment { color: Color.hex(0xd08a5a), glands: [Gland { width: 0.0, copies: 28 }] },
      Pigment {
        color: Color.hex(0x8a3a3a),
        glands: [Gland { rhythm: Rhythm { period: 19, start: 9 } }],
        fade: 0.4,
      },
    ],
  }
}

// A long, narrow opening, with tents drawn by waves of pigment.
fn cone() -> Recipe fails BadOpening {
  corners = [
    (1.0, 2.6),
    (0.9, 2.9),
    (-0.9, 3.3),
    (-1.0, 2.0),
    (-1.0, -3.0),
    (-0.6, -3.0),
    (0.6, 0.5),
  ]
  Recipe {
    opening: Opening.rounded(corners.map(((x, y)) => vec2(x, y)), 200),
    growth: Growth.coil(260, widening: 1.45, radius: 0.95, drop: 1.55),
    pigments: [
      Pigment {
        color: Color.hex(0xe0a050),
        glands: [Gland { place: 0.95, width: 0.06 }, Gland { place: 0.76, width: 0.06 }],
        spread: 1.0,
        fade: 0.05,
      },
      Pigment {
        color: Color.hex(0x4a200c),
        waves: Waves { chance: 0.012, seed: 7 },
        spread: 0.8,
        fade: 0.3,
      },
    ],
  }
}

// A ram's horn, which is three-sided and wrinkled, and never touches itself.
fn ram() -> Recipe fails BadOpening {
  corners = [vec2(1.2, -1.2), vec2(1.2, 1.2), vec2(-1.5, 0.2)]
  Recipe {
    opening: Opening.rounded(corners, 48),
    growth: Growth { advance: 0.085, widening: 1.007, turn: 1.6, drop: 0.035, twist: 0.2 },
    ribs: [
      Ribs { rhythm: Rhythm { period: 5, lasts: 3 }, height: 0.06 },
      Ribs { rhythm: Rhythm { period: 37, lasts: 3 }, height: -0.07 },
    ],
    color: Color.hex(0xc2a67c),
    pigments: [
      Pigment {
        color: Color.hex(0x6b5238),
        glands: [Gland { rhythm: Rhythm { period: 5, start: 3 } }],
        fade: 0.6,
      },
    ],
  }
}

// A nearly straight tusk, whose five flutes twist like a narwhal's.
fn tusk() -> Recipe fails BadOpening {
  fluted = List.filled_by(60, i => {
    angle = tau * F64(i) / 60.0
    vec2(angle.cos(), angle.sin()) * (1.0 + 0.12 * (5.0 * angle).cos())
  })

  Recipe {
    opening: Opening.polygon(fluted, 3),
    growth: Growth { advance: 0.26, widening: 1.009, turn: 0.15, twist: -3.0 },
    color: Color.hex(0xf6eed8),
    pigments: [
      Pigment {
        color: Color.hex(0xb89c68),
        glands: [Gland { place: 0.1, width: 0.0, copies: 5 }],
        spread: 1.0,
        fade: 0.25,
      },
    ],
  }
}
