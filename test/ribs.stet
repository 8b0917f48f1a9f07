// Checks that fine ribs don't make a coil slow to grow, and that its surface is as it always was.

import shells { Growth, Mesh, Opening, Recipe, Rhythm, Ribs, grow }
import ../tests/model/triangles { area_vector, corners_of }

// Three turns of a coil that has a rib every three steps.
data Coil { steps_per_turn: Int, detail: Int, height: F64 }

const recorded = [
  (Coil { steps_per_turn: 2500, detail: 24, height: 0.1 }, 19_411.43),
  (Coil { steps_per_turn: 100, detail: 1000, height: 0.3 }, 2950.86),
  (Coil { steps_per_turn: 5000, detail: 24, height: 0.1 }, 38_468.70),
  (Coil { steps_per_turn: 100, detail: 10_000, height: 0.3 }, 2950.89),
]

fn main() -> u8 {
  var status: u8 = 0
  for (coil, area) in recorded {
    if fault_of(coil, area) is some(fault) {
      Log.line("{coil}: {fault}")
      status = 1
    }
  }

  status
}

fn fault_of(coil: Coil, area: F64) -> Text? {
  plain = Recipe {
    opening: Opening.ellipse(2.2, 2.0, coil.detail),
    growth: Growth.coil(coil.steps_per_turn, widening: 1.75, radius: 1.0, drop: 1.25),
  }

  ribs = Ribs { rhythm: Rhythm { period: 3 }, height: coil.height }
  (with_ribs, without) = race(Recipe { ..plain, ribs: [ribs] }, plain, 3 * coil.steps_per_turn)
  if not with_ribs.area.is_near(area, 0.01) { return "its area is {with_ribs.area}" }
  if is_slow(with_ribs, without) {
    "it took {with_ribs.time}, against {without.time}"
  } else {
    none
  }
}

data Run { time: Duration, area: F64 }

fn is_slow(run: Run, other: Run) -> Bool { run.time > other.time * 4 }

// Other scripts run beside this one, so a slow run gets a second try.
fn race(ribbed: Recipe, plain: Recipe, age: Size) -> (Run, Run) {
  (with_ribs, without) = (run_of(ribbed, age), run_of(plain, age))
  if is_slow(with_ribs, without) {
    (run_of(ribbed, age), run_of(plain, age))
  } else {
    (with_ribs, without)
  }
}

fn run_of(recipe: Recipe, age: Size) -> Run {
  start = Clock.monotonic()
  mesh = grow(recipe, age)
  Run { time: Clock.monotonic() - start, area: area_of(mesh) }
}

fn area_of(mesh: Mesh) -> F64 {
  mesh.faces.sum(face => area_vector(corners_of(mesh, face)).length())
}
