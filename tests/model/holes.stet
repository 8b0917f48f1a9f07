// A slow, plain judge of a hole. It knows nothing of how one is made, and only measures the drilled
// solid against the undrilled one. It takes it that both are closed.

import shells { Hole, Mesh, Vector }
import vectors { vec3 }
import ./closed { holds }
import ./joints { has_hanging_part }
import ./sheets { Sheet, sheet_of }
import ./triangles { Triangle, area_vector, corners_of, distance_to, samples_of }

pub type HoleFault =
  | blocks_the_cord
  | side_too_far
  | sticks_out
  | changed_far_away
  | no_ball_fits
  | thin_neck
  | hanging_part

// Lengths are in walls from here on.
pub fn hole_fault_of(given: Hole, wall: F64, undrilled: Mesh, drilled: Mesh) -> HoleFault? {
  if holds(drilled, given.from) { return :blocks_the_cord }

  hole = Hole { from: given.from / wall, to: given.to / wall, width: given.width / wall }
  (old_faces, new_faces) = (triangles_of(undrilled, wall), triangles_of(drilled, wall))
  (before, after) = (sheet_of(old_faces), sheet_of(new_faces))
  (old_keys, new_keys) = (Set.of(old_faces.map(key_of)), Set.of(new_faces.map(key_of)))
  if old_faces.any(t => not new_keys.has(key_of(t)) and is_far_change(hole, t, after)) {
    return :changed_far_away
  }

  for i, t in new_faces {
    if gap_to(hole, t[0]) < longest_side_of(t) and least_gap(hole, t) <= 0.0 {
      return :blocks_the_cord
    }

    if old_keys.has(key_of(t)) { continue }
    if is_far_change(hole, t, before) { return :changed_far_away }
    normals = drilled.faces[i].corners.map(corner => drilled.vertices[corner].normal)
    if is_thin_neck(t, normals, after) { return :thin_neck }
    for corner, point in t {
      if gap_to(hole, point) > 0.1 and is_on_side(hole, point, before) { return :side_too_far }
      if before.distance_to(point) > 0.05 and not before.encloses(point) { return :sticks_out }
      if not has_ball_behind(point, normals[corner], after) { return :no_ball_fits }
    }
  }

  if has_hanging_part(drilled, wall) { :hanging_part } else { none }
}

fn triangles_of(mesh: Mesh, wall: F64) -> List<Triangle> {
  mesh.faces.map(face => corners_of(mesh, face)).map(t => [t[0] / wall, t[1] / wall, t[2] / wall])
}

fn key_of(t: Triangle) -> List<(u64, u64, u64)> { t.map(p => (p.x.bits(), p.y.bits(), p.z.bits())) }

pub fn gap_to(hole: Hole, point: Vector) -> F64 {
  (point - foot_of(hole, point)).length() - hole.width / 2.0
}

fn foot_of(hole: Hole, point: Vector) -> Vector {
  line = hole.to - hole.from
  hole.from + line * ((point - hole.from).dot(line) / line.dot(line)).clamp(0.0, 1.0)
}

// Along a line, the distance to a triangle falls and then rises, so it can be searched by thirds.
fn least_gap(hole: Hole, t: Triangle) -> F64 {
  var low = hole.from, high = hole.to
  for _ in 0..30 {
    (first, second) = (low.mix(high, 1.0 / 3.0), low.mix(high, 2.0 / 3.0))
    if distance_to(first, t) < distance_to(second, t) { high = second } else { low = first }
  }

  distance_to(low, t) - hole.width / 2.0
}

fn longest_side_of(t: Triangle) -> F64 {
  max((t[0] - t[1]).length(), max((t[1] - t[2]).length(), (t[2] - t[0]).length()))
}

// The other solid doesn't have this face. One that's partly within a wall of the hole may tilt, but
// past that it has to stay within a twentieth of a wall.
fn is_far_change(hole: Hole, t: Triangle, other: Sheet) -> Bool {
  t.all(corner => gap_to(hole, corner) > 1.4)
    or samples_of(t).any(point => gap_to(hole, point) > 1.0 and other.distance_to(point) > 0.05)
}

// It's on an edge instead, if the metal behind it had no room for a ball that's 1.1 walls wide.
fn is_on_side(hole: Hole, point: Vector, undrilled: Sheet) -> Bool {
  center = point + (point - foot_of(hole, point)).normalize_or_zero() * (0.6 - gap_to(hole, point))
  gap_to(hole, point) < 0.6 and undrilled.distance_to(center) >= 0.55 and undrilled.encloses(center)
}

// Whether the solid holds a ball that's a wall wide, and comes within a tenth of a wall of the
// point. It tries rolling one in from straight behind, and then from each of 26 other directions.
fn has_ball_behind(point: Vector, normal: Vector, solid: Sheet) -> Bool {
  for i in 0..27 {
    direction =
      vec3(F64(i % 3), F64(i / 3 % 3), F64(i / 9)).map(x => if x == 2.0 { -1.0 } else { x })
    var center = point + (direction.normalize() else -normal) * 0.55
    for _ in 0..20 {
      away = center - solid.nearest(center)
      if away.length() >= 0.5 and solid.encloses(center) { return true }
      offset = center + away.normalize_or_zero() * (0.51 - away.length()) - point
      center = point + offset * min(1.0, 0.6 / offset.length())
    }
  }

  false
}

// Whether another face is back to back with this one, to within 20 degrees, and under a wall behind
// it. The faces in a crease lie every way, as they do without a hole, so those aren't judged.
fn is_thin_neck(t: Triangle, normals: [Vector], solid: Sheet) -> Bool {
  inward = -area_vector(t).normalize_or_zero()
  if normals.any(normal => -normal.dot(inward) < 0.94) { return false }
  (depth, facing) =
    solid.first_hit((t[0] + t[1] + t[2]) / 3 + inward * 1e-9, inward) else return true
  depth < 1.0 and facing.dot(inward) > 0.94
}
