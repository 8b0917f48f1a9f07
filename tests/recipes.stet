// The recipes that several tests and scripts share. A script can't import a .tests file.

import shells { Bulge, Growth, Opening, Point, Recipe, Rhythm, Ribs }
import vectors { vec2 }

pub fn rectangle(width: F64, height: F64) -> List<Point> {
  [vec2(0.0, 0.0), vec2(width, 0.0), vec2(width, height), vec2(0.0, height)]
}

// At age 35, size 41 and wall 1, its scale is 1, and it runs from z = -20 to z = 20. Its recorded
// checksums depend on which corner comes first.
pub fn square_tube() -> Recipe {
  corners = [vec2(5.0, 5.0), vec2(-5.0, 5.0), vec2(-5.0, -5.0), vec2(5.0, -5.0)]
  Recipe { opening: Opening.polygon(corners), growth: Growth { advance: 1.0 } }
}

// A straight tube of radius 1, with 8 points around its rim.
pub fn round_tube() -> Recipe {
  Recipe { opening: Opening.ellipse(2.0, 2.0, 8), growth: Growth { advance: 1.0 } }
}

// A groove that narrows a tube to a neck, which is at about z = 0 in its solid at age 35.
pub fn neck(height: Bulge) -> Ribs {
  Ribs { rhythm: Rhythm { period: 100, lasts: 9, start: 11 }, height }
}

// It has so few faces that the slow models can judge them all. Its turns overlap.
pub fn coarse_snail() -> Recipe {
  Recipe {
    opening: Opening.ellipse(2.0, 2.4, 7),
    growth: Growth.coil(9, widening: 1.7, radius: 1.3, drop: 1.5),
  }
}

// At age 1, its solid has few faces, even with a thin wall.
pub fn needle() -> Recipe {
  Recipe { opening: Opening.ellipse(1.0, 1.0, 3), growth: Growth { advance: 1e3 } }
}
