// A slow, plain judge of a solid's wall, colors and steps. It has no lattice: it measures from
// points on the solid's faces to the shell, and from the shell's vertices back to the solid.

import shells { Count, Face, Fill, Hole, Mesh, Recipe, Solid, Vector, Vertex, grow }
import vectors { vec3 }
import extra/space
import extra/space/shapes { closest_point_on_triangle }
import ./closed { holds, volume_of }
import ./holes { gap_to }
import ./rims { rims_of }
import ./sheets { Sheet, sheet_of }
import ./stains { levels }
import ./triangles { Triangle, area_vector, corners_of, samples_of }
import ./trimming { Slab, slabs_of }

pub data Order { recipe: Recipe, age: Size, size: F64, wall: F64, fill: Fill, hole: Hole? = none }

pub type Fault =
  | too_thin
  | too_thick
  | not_held
  | bad_normal
  | wrong_color
  | wrong_step
  | wrong_volume

// What the wall has to go around: the surface, or all the untrimmed bands and a lid.
type Target { sheet: Sheet, lid: Lid? }

// The front end of the last slab. `inward` is a short move into that slab.
type Lid { slab: Slab, point: Vector, inward: Vector }

// Judges every `stride`th face of the solid, and every `stride`th vertex of the shell. It works in
// the shell's own units, and takes it that the solid is closed. Within a wall of a hole, it leaves
// the shape to the judge of holes.
pub fn wall_fault_of(order: Order, solid: Solid, stride: Count = 1) -> Fault? {
  if (volume_of(solid.mesh) / solid.volume - 1.0).abs() > 1e-9 { return :wrong_volume }

  shell = grow(order.recipe, order.age)
  box = space.Bounds.from_points(shell.vertices.map(vertex => vertex.position))
  unit = max(box.size().x, max(box.size().y, box.size().z)) / (order.size - order.wall)
  wall = order.wall * unit
  var mesh = solid.mesh
  for edit vertex in mesh.vertices { vertex.position = box.center() + vertex.position * unit }

  hole = order.hole.map(given => {
    (from, to) = (box.center() + given.from * unit, box.center() + given.to * unit)
    Hole { from, to, width: given.width * unit }
  })

  kept = shell.vertices.map(vertex => vertex.position).filter(point => is_past(hole, wall, point))
  if kept.first() is some(point) and not holds(mesh, point) { return :not_held }
  skin = sheet_of(mesh.faces.map(face => corners_of(mesh, face)))
  for i, point in kept {
    if i % stride == 0 and skin.distance_to(point) < 0.5 * wall { return :too_thin }
  }

  surface = sheet_of(shell.faces.map(face => corners_of(shell, face)))
  target = if order.fill is :filled { swept(order) } else { Target { sheet: surface, lid: none } }
  for i, face in mesh.faces {
    if i % stride != 0 { continue }
    if target.fault_of(corners_of(mesh, face), wall, hole) is some(fault) { return fault }
    if history_fault_of(mesh, face, shell, surface, 1e-6 * wall) is some(fault) { return fault }
  }

  none
}

fn is_past(hole: Hole?, gap: F64, point: Vector) -> Bool {
  gap_to(hole else return true, point) > gap
}

fn swept(order: Order) -> Target {
  rims = rims_of(order.recipe, order.age)
  slabs = slabs_of(order.recipe, rims)
  (rim, last) = (rims[order.age], slabs[order.age])

  // The rim stands upright, so the line to its farthest point gives the way that it faces.
  widest = rim.max_by(point => (point - rim[0]).xz().length()) else panic("a rim has points")
  facing = (widest - rim[0]).cross(vec3(0.0, 1.0, 0.0)).normalize_or_zero()
  depth = last.panels.sum(t => (t[0] - rim[0]).dot(facing)) / F64(last.panels.size)
  Target {
    sheet: sheet_of(slabs.flat_map(slab => slab.panels)),
    lid: Lid { slab: last, point: rim[0], inward: facing * depth * 1e-5 },
  }
}

fn Target.fault_of(self, t: Triangle, wall: F64, hole: Hole?) -> Fault? {
  for point in samples_of(t) {
    if not is_past(hole, wall, point) { continue }
    nearest = @nearest(point)
    walls = (point - nearest).length() / wall
    if walls < 0.5 { return :too_thin }
    if walls <= 0.6 { continue }

    // It's in a crease or a narrow gap if a ball that's two walls wide can't touch the shell here.
    center = nearest + (point - nearest) / walls
    is_cramped = (@nearest(center) - center).length() < 0.999 * wall
    if walls > 1.0 or not is_cramped or t.has(point) { return :too_thick }
  }

  none
}

fn Target.nearest(self, point: Vector) -> Vector {
  on_sheet = @sheet.nearest(point)
  lid = @lid else return on_sheet
  facing = lid.inward.normalize_or_zero()
  foot = point - facing * (point - lid.point).dot(facing)
  is_nearer = (foot - point).length() < (on_sheet - point).length()
  if is_nearer and lid.slab.holds(foot + lid.inward) { foot } else { on_sheet }
}

// Faces of the shell that are within `tie` of being the nearest all count.
fn history_fault_of(mesh: Mesh, face: Face, shell: Mesh, surface: Sheet, tie: F64) -> Fault? {
  var has_step = false
  for corner in face.corners {
    vertex = mesh.vertices[corner]
    is_outward = vertex.normal.dot(area_vector(corners_of(mesh, face))) > 0.0
    if not is_outward or not vertex.normal.length().is_near(1.0, 1e-9) { return :bad_normal }
    nearest = surface.all_nearest(vertex.position, tie).map(i => shell.faces[i])
    if not nearest.any(source => has_color_of(vertex, shell, source)) { return :wrong_color }
    if nearest.any(source => source.step == face.step) { has_step = true }
  }

  if has_step { none } else { :wrong_step }
}

// Each corner of the face counts for the area that's across from it.
fn has_color_of(vertex: Vertex, shell: Mesh, source: Face) -> Bool {
  t = corners_of(shell, source)
  point = closest_point_on_triangle(vertex.position, t[0], t[1], t[2])
  var blend = Vector.zero(), total = 0.0
  for i, corner in source.corners {
    share = area_vector([point, t[(i + 1) % 3], t[(i + 2) % 3]]).length()
    blend += levels(shell.vertices[corner].color) * share
    total += share
  }

  (blend / total - levels(vertex.color)).max_abs_component() <= 0.501
}
