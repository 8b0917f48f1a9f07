// Checks that fine ribs don't make a coil slow to grow, and that it has its recorded surface.

import random
import shells { Growth, Opening, Recipe, Rhythm, Ribs, grow }
import ../tests/model/checksum { summary_of }
import ../tests/model/triangles { area_vector, corners_of }

// The snail's coil, with a rib every three steps, and the area of its first three turns.
data Coil { steps_per_turn: Int, detail: Int, height: F64, area: F64 }

const recorded = [
  Coil { steps_per_turn: 2500, detail: 24, height: 0.1, area: 19_411.43 },
  Coil { steps_per_turn: 100, detail: 1000, height: 0.3, area: 2950.86 },
  Coil { steps_per_turn: 5000, detail: 24, height: 0.1, area: 38_468.70 },
  Coil { steps_per_turn: 100, detail: 10_000, height: 0.3, area: 2950.89 },
]

// The first two coils are also held to the very faces that they're cut into.
const recorded_meshes = [
  "264801 vertices, 359530 faces, checksum f9ada7c6",
  "381597 vertices, 561331 faces, checksum 8fafcd6f",
]

fn main() -> u8 {
  var faults = recorded.filter_map(coil => fault_of(coil))
  for i, expected in recorded_meshes {
    found = summary_of(grow(recorded[i].recipe(), recorded[i].age()))
    if found != expected { faults.push("{recorded[i]} has {found}") }
  }

  for seed in 0..4 {
    if drawn_fault_of(seed) is some(fault) { faults.push(fault) }
  }

  for fault in faults { Log.line("{fault}") }
  if faults.is_empty() { 0 } else { 1 }
}

fn Coil.recipe(self) -> Recipe {
  Recipe {
    opening: Opening.ellipse(2.2, 2.0, @detail),
    growth: Growth.coil(@steps_per_turn, widening: 1.75, radius: 1.0, drop: 1.25),
    ribs: [Ribs { rhythm: Rhythm { period: 3 }, height: @height }],
  }
}

fn Coil.age(self) -> Size { 3 * @steps_per_turn }

fn fault_of(coil: Coil) -> Text? {
  (slowdown, area) = compare(coil.recipe(), coil.age(), run => run.seconds)
  if not area.is_near(coil.area, 0.01) { return "{coil} has an area of {area}" }
  if slowdown > 4.0 { "{coil} takes {slowdown.to_fixed(1)} times as long" } else { none }
}

// Other ribs can rightly cut many more faces, so these coils are timed by the face.
fn drawn_fault_of(seed: Int) -> Text? {
  var rng = random.new(u64(seed))
  (steps, detail) = if seed % 2 == 0 { (1200, 24) } else { (40, 5000) }
  coil = Growth.coil(steps, 1.5 + rng.float(), radius: 0.5 + rng.float(), drop: 1.5 * rng.float())
  lasts = 1 + rng.below(3)
  rhythm = Rhythm { period: lasts + 2 + rng.below(3), lasts }
  recipe = Recipe {
    opening: Opening.ellipse(1.5 + rng.float(), 1.5 + rng.float(), detail),
    growth: Growth { ..coil, twist: 90.0 * rng.float() / F64(steps) },
    ribs: [Ribs { rhythm, height: [-0.15, 0.1, 0.2][rng.below(3)] }],
  }

  (slowdown, _) = compare(recipe, 3 * steps, run => run.seconds / F64(run.faces))
  if slowdown > 4.0 { "seed {seed} takes {slowdown.to_fixed(1)} times as long" } else { none }
}

data Run { seconds: F64, faces: Size, area: F64 }

// Returns how many times as much the shell costs with its ribs as without, and its area with them.
fn compare(recipe: Recipe, age: Size, cost_of: fn(Run) -> F64) -> (F64, F64) {
  plain = Recipe { ..recipe, ribs: [] }
  var slowdown = F64.infinity(), area = 0.0

  // Other scripts run beside this one and can hold up a run, so a slow one is tried again.
  for _ in 0..3 {
    ribbed = run_of(recipe, age)
    (slowdown, area) = (cost_of(ribbed) / cost_of(run_of(plain, age)), ribbed.area)
    if slowdown <= 4.0 { break }
  }

  (slowdown, area)
}

fn run_of(recipe: Recipe, age: Size) -> Run {
  start = Clock.monotonic()
  mesh = grow(recipe, age)
  seconds = (Clock.monotonic() - start).float_seconds()
  area = mesh.faces.sum(face => area_vector(corners_of(mesh, face)).length())
  Run { seconds, faces: mesh.faces.size, area }
}
