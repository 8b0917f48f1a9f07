// A judge of how faces look. Whole or cut, each has to face the way that the untrimmed surface does
// there, and have that surface's normals and colors. It mustn't cover another piece either.

import shells { Color, Count, Growth, Recipe, Shell, Vector, Vertex, grow }
import vectors { vec3 }
import ./rims { Rim, rims_of, runs_counterclockwise, tip_of }
import ./stains { levels }
import ./triangles { Triangle, area_vector, cone, distance_to, margin_at, untrimmed_band }

// How many faces are whole and right, and how many are cut and right. The rest say what's wrong.
pub data Looks { whole: Int = 0, cut: Int = 0, faults: List<Fault> = [] }

pub type Fault = astray | backward | wrong_normal | wrong_color | doubled

// A point of the untrimmed surface. It has no normal where the rim doubles back on itself.
data Spot { position: Vector, normal: Vector?, color: Vector }

// A triangle of the untrimmed surface.
type Panel = [Spot; 3]

// Judges the tip, the last step and every `stride`th one before that.
pub fn looks_of(recipe: Recipe, age: Size, stride: Count = 1) -> Looks {
  mesh = grow(recipe, age)
  rims = rims_of(recipe, age + 1)
  colors = ring_colors(recipe, age)
  var looks = Looks {}
  for step in 0..=age {
    if step > 0 and (age - step) % stride != 0 { continue }
    front = ring(recipe, rims, colors[step], step)
    panels = if step == 0 {
      cone(recipe, tip_spot(recipe), front)
    } else {
      untrimmed_band(recipe, ring(recipe, rims, colors[step - 1], step - 1), front)
    }

    faces = mesh.faces.filter(face => face.step == step).map(face => {
      [a, b, c] = face.corners
      [mesh.vertices[a], mesh.vertices[b], mesh.vertices[c]]
    })

    looks.add_step(faces, panels, margin_at(rims[step]))
  }

  looks
}

// Returns the color of each point of each rim. Color doesn't depend on a shell's form, so it's read
// from a straight tube, where nothing is trimmed.
pub fn ring_colors(recipe: Recipe, last: Size) -> List<List<Color>> {
  opening = recipe.opening
  growth = Growth { advance: tip_of(recipe).length() }
  var tube = Shell(Recipe { opening, growth, color: recipe.color, pigments: recipe.pigments })
  var rings = List<List<Color>>()
  for step in 0..=last {
    tube.grow_to(step)
    newest = tube.vertices().last_items(opening.points.size + if step == 0 { 1 } else { 0 })
    rings.push(opening.points.map(point => {
      // The tip is right behind a point at the drawing's middle, so z has to count too.
      position = vec3(point.x, point.y, F64(step) * growth.advance)
      vertex = newest.min_by(vertex => (vertex.position - position).length_squared())
      vertex?.color else panic("a ring has vertices")
    }))
  }

  rings
}

fn Looks.add_step(edit self, faces: [[Vertex; 3]], panels: [Panel], margin: F64) {
  shapes = faces.map(face => [face[0].position, face[1].position, face[2].position])
  for i, shape in shapes {
    // Panels can lie on each other at the pillar, and then it's enough to match one of them.
    under =
      panels.filter(panel => shape.all(corner => distance_to(corner, shape_of(panel)) <= margin))

    faults = under.map(panel => fault_on(panel, faces[i], margin))
    if not faults.has(none) {
      @faults.push(if faults.first() is some(some(fault)) { fault } else { :astray })
    } else if is_doubled(shape, shapes, panels, margin) {
      @faults.push(:doubled)
    } else if under.any(panel => shape.all(corner => is_corner(corner, panel, margin))) {
      @whole += 1
    } else {
      @cut += 1
    }
  }
}

fn fault_on(panel: Panel, face: [Vertex; 3], margin: F64) -> Fault? {
  facing = area_vector(shape_of(panel)).normalize_or_zero()
  area = area_vector([face[0].position, face[1].position, face[2].position]).dot(facing)
  if area < -margin * margin * 1e4 { return :backward }  // Less than that is rounding.

  for vertex in face {
    shares = shares_of(vertex.position, shape_of(panel))
    color = blend(shares, panel[0].color, panel[1].color, panel[2].color)
    if not ((levels(vertex.color) - color).max_abs_component() <= 0.501) { return :wrong_color }
    if normal_at(shares, panel) is some(normal)
        and not ((vertex.normal - normal).length() <= 1e-4) {
      return :wrong_normal
    }
  }

  none
}

// Whether more faces than panels cover the middle of this one.
fn is_doubled(shape: Triangle, shapes: [Triangle], panels: [Panel], margin: F64) -> Bool {
  middle = (shape[0] + shape[1] + shape[2]) / 3
  covering = shapes.count(other => {
    shares = shares_of(middle, other)
    distance_to(middle, other) <= margin and min(shares.x, min(shares.y, shares.z)) > 0.01
  })

  covering > panels.count(panel => distance_to(middle, shape_of(panel)) <= margin)
}

// A normal is square to the line between a point's neighbors on the rim, and to the line between
// the same point on the rims before and after.
fn ring(recipe: Recipe, rims: [Rim], colors: [Color], step: Size) -> List<Spot> {
  rim = rims[step]
  List.filled_by(rim.size, i => {
    around = rim[(i + 1) % rim.size] - rim[(i - 1).floor_mod(rim.size)]
    onward = rims[step + 1][i] - if step == 0 { tip_of(recipe) } else { rims[step - 1][i] }
    out = if runs_counterclockwise(recipe) { around.cross(onward) } else { onward.cross(around) }
    is_clear = out.length() > margin_at(rim) * onward.length()
    Spot {
      position: rim[i],
      normal: if is_clear { out.normalize() } else { none },
      color: levels(colors[i]),
    }
  })
}

// The tip has no pigment, and points straight back.
fn tip_spot(recipe: Recipe) -> Spot {
  Spot { position: tip_of(recipe), normal: tip_of(recipe).normalize(), color: levels(recipe.color) }
}

fn normal_at(shares: Vector, panel: Panel) -> Vector? {
  normal = blend(shares, try panel[0].normal, try panel[1].normal, try panel[2].normal)
  if normal.length() > 1e-3 { normal.normalize() } else { none }
}

// Returns each corner's share of a point, which is the share of the area that's across from it.
fn shares_of(point: Vector, t: Triangle) -> Vector {
  whole = area_vector(t)
  vec3(
    area_vector([point, t[1], t[2]]).dot(whole),
    area_vector([t[0], point, t[2]]).dot(whole),
    area_vector([t[0], t[1], point]).dot(whole),
  ) / whole.dot(whole)
}

fn blend(shares: Vector, a: Vector, b: Vector, c: Vector) -> Vector {
  a * shares.x + b * shares.y + c * shares.z
}

fn is_corner(point: Vector, panel: Panel, margin: F64) -> Bool {
  panel.any(spot => (spot.position - point).length() <= margin)
}

fn shape_of(panel: Panel) -> Triangle { [panel[0].position, panel[1].position, panel[2].position] }
