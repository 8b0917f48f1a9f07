// A slow, plain judge of whether a mesh would print without repair.

import graph { UnionFind }
import math { pi }
import shells { Mesh, Vector }
import extra/space
import extra/space/bvh
import ./triangles { Triangle, area_vector, corners_of, half_angle_of }

pub type Flaw = no_area | open_edge | shared_edge | pinched | not_one_piece | inside_out | crosses

// Returns the first flaw that it finds. One connected surface can have no sealed pocket.
pub fn flaw_of(mesh: Mesh) -> Flaw? {
  triangles = mesh.faces.map(face => corners_of(mesh, face))
  if not triangles.all(t => area_vector(t).length() > 0.0) { return :no_area }

  // Each edge has a direction, and leads on to the third corner of its face.
  var third = Map<(Size, Size), Size>(), faces_at = List.filled(mesh.vertices.size, 0)
  var pieces = UnionFind()
  for face in mesh.faces {
    [a, b, c] = face.corners
    for (from, to, next) in [(a, b, c), (b, c, a), (c, a, b)] {
      if third.has((from, to)) { return :shared_edge }
      third[(from, to)] = next
      faces_at[from] += 1
      _ = pieces.union(from, to)
    }
  }

  if third.any(((from, to), _) => not third.has((to, from))) { return :open_edge }
  if is_pinched(third, faces_at) { return :pinched }
  if Set.of(pieces.labels(mesh.vertices.size)).size != 1 { return :not_one_piece }
  if volume_of(mesh) <= 0.0 { return :inside_out }
  if has_crossing(triangles) { return :crosses }
  none
}

// Adds up the columns between each face and the plane where z is 0.
pub fn volume_of(mesh: Mesh) -> F64 {
  var volume = 0.0
  for face in mesh.faces {
    t = corners_of(mesh, face)
    volume += area_vector(t).z * (t[0].z + t[1].z + t[2].z) / 3.0
  }

  volume
}

// A closed mesh fills the whole view from inside it, and adds up to none of it from outside.
pub fn holds(mesh: Mesh, point: Vector) -> Bool {
  var half_angle = 0.0
  for face in mesh.faces { half_angle += half_angle_of(corners_of(mesh, face), point) }
  half_angle > pi
}

// Whether a walk around some vertex comes back before it has passed all the faces there.
fn is_pinched(third: Map<(Size, Size), Size>, faces_at: [Int]) -> Bool {
  var walked = Set<Size>()
  for (center, start), second in third {
    if walked.has(center) { continue }
    walked.add(center)
    var at = second, passed = 1
    while at != start {
      at = third.get((center, at)) else panic("no edge is open")
      passed += 1
    }

    if passed != faces_at[center] { return true }
  }

  false
}

fn has_crossing(triangles: [Triangle]) -> Bool {
  tree = bvh.new(triangles.map(t => space.Bounds.from_points(t)))
  var nearby = List<Int>()
  for t in triangles {
    for (from, to) in [(t[0], t[1]), (t[1], t[2]), (t[2], t[0])] {
      // The face on the edge's other side has it the other way around.
      if (from.x, from.y, from.z) > (to.x, to.y, to.z) { continue }
      tree.query_box(space.Bounds.from_points([from, to]), edit nearby)
      if nearby.any(other => pierces(from, to, triangles[other])) { return true }
    }
  }

  false
}

// Whether an edge goes from one side of a triangle to the other, by more than rounding.
fn pierces(from: Vector, to: Vector, t: Triangle) -> Bool {
  if t.has(from) or t.has(to) { return false }
  facing = area_vector(t)
  (start, end) = ((from - t[0]).dot(facing), (to - t[0]).dot(facing))
  margin = 1e-9 * (to - from).length() * facing.length()
  if min(start, end) >= -margin or max(start, end) <= margin { return false }
  point = from.mix(to, start / (start - end))
  [0, 1, 2].all(i => area_vector([point, t[i], t[(i + 1) % 3]]).dot(facing) >= 0.0)
}
