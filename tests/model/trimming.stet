// A slow, plain judge of trimming. It shares no geometry with the package: its rims are the
// model's, it finds what's inside by adding up solid angles, and it cuts nothing.

import math { pi }
import shells { Count, Recipe, Vector, grow }
import ./rims { Rim, rims_of, tip_of }
import ./triangles {
  Triangle, area_vector, cone, corners_of, distance_to, half_angle_of, margin_at, untrimmed_band,
}

// How many sample points were rightly kept, rightly trimmed, left inside an older turn or flat on
// its surface, or lost.
pub data Verdict { kept: Int = 0, trimmed: Int = 0, intruding: Int = 0, missing: Int = 0 }

// The closed surface around what one step added, and the corners of a box that holds it. The panels
// are that surface without its ends.
pub data Slab { surface: List<Triangle>, panels: List<Triangle>, low: Vector, high: Vector }

// Judges the last step and every `stride`th one before it, each against all the older ones.
pub fn judge(recipe: Recipe, age: Size, stride: Count = 1) -> Verdict {
  mesh = grow(recipe, age)
  rims = rims_of(recipe, age)
  slabs = slabs_of(recipe, rims)
  var verdict = Verdict {}
  for step in 1..=age {
    if (age - step) % stride == 0 {
      faces = mesh.faces.filter(face => face.step == step).map(face => corners_of(mesh, face))
      verdict.add_step(faces, slabs[step].panels, slabs[..step], margin_at(rims[step]))
    }
  }

  verdict
}

// Returns a slab for each step. They're kept apart, since a band that's twisted against the pillar
// can fold inside out, and would cancel another in a single sum.
pub fn slabs_of(recipe: Recipe, rims: [Rim]) -> List<Slab> {
  var slabs: List<Slab> = [slab_of(cone(recipe, tip_of(recipe), rims[0]), lid(recipe, rims[0]))]
  for step in 1..rims.size {
    (back, front) = (rims[step - 1], rims[step])
    band = untrimmed_band(recipe, back, front)
    slabs.push(slab_of(band, lid(recipe, front) + cone(recipe, back[0], back)))
  }

  slabs
}

fn Verdict.add_step(edit self, faces: [Triangle], band: [Triangle], older: [Slab], margin: F64) {
  for face in faces {
    for point in samples([face]) {
      is_inside = older.any(slab => slab.holds(point) and not is_on(point, slab.surface, margin))
      if is_inside or older.any(slab => slab.is_coated(face, point, margin)) { @intruding += 1 }
    }
  }

  for point in samples(band) {
    if is_on(point, faces, margin) {
      @kept += 1
    } else if older.any(slab => slab.holds(point) or slab.touches(point, margin)) {
      @trimmed += 1
    } else {
      @missing += 1
    }
  }
}

fn lid(recipe: Recipe, rim: [Vector]) -> List<Triangle> {
  cone(recipe, rim[0], rim).map(t => [t[0], t[2], t[1]])
}

// A point near each corner of each triangle, since a wrong cut seldom reaches the middle.
fn samples(triangles: [Triangle]) -> List<Vector> {
  var points = List<Vector>()
  for t in triangles {
    if area_vector(t).length() <= 1e-9 * (t[1] - t[0]).length_squared() { continue }
    for i in 0..3 {
      points.push(t[i] * 0.87 + t[(i + 1) % 3] * 0.08 + t[(i + 2) % 3] * 0.05)
    }
  }

  points
}

fn is_on(point: Vector, triangles: [Triangle], margin: F64) -> Bool {
  triangles.any(t => distance_to(point, t) <= margin)
}

fn slab_of(panels: List<Triangle>, ends: List<Triangle>) -> Slab {
  surface = panels + ends
  var low = surface[0][0], high = surface[0][0]
  for t in surface {
    for corner in t { (low, high) = (low.min(corner), high.max(corner)) }
  }

  Slab { surface, panels, low, high }
}

fn Slab.is_near(self, point: Vector, margin: F64) -> Bool {
  (point.max(@low).min(@high) - point).length() <= margin
}

fn Slab.touches(self, point: Vector, margin: F64) -> Bool {
  @is_near(point, margin) and is_on(point, @surface, margin)
}

// Whether a face lies flat on one of the panels at this point, and doesn't just touch or cross it.
fn Slab.is_coated(self, face: Triangle, point: Vector, margin: F64) -> Bool {
  facing = area_vector(face).normalize_or_zero()
  @is_near(point, margin) and @panels.any(panel => {
    whole = area_vector(panel)
    distance_to(point, panel) <= margin
      and whole.length() > margin * margin
      and whole.normalize_or_zero().cross(facing).length() < 1e-9
      and [0, 1, 2].all(i => area_vector([point, panel[i], panel[(i + 1) % 3]]).dot(whole) >= 0.0)
  })
}

// A closed surface fills the whole view from inside it, and adds up to none of it from outside.
pub fn Slab.holds(self, point: Vector) -> Bool {
  if not @is_near(point, 0.0) { return false }
  var half_angle = 0.0
  for t in @surface { half_angle += half_angle_of(t, point) }
  half_angle.abs() > pi
}
