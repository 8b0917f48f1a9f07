// Finds where a hole would leave a thin bridge, floor or skin between its side and the outside.
//
// Such a place isn't an edge, so rounding it off would break it, or narrow it to a neck. At its
// thinnest point, the undrilled skin faces straight away from the hole. Lengths are in walls.

import ./core { Core }
import ./hole { Hole }
import ./lattice { spacing }
import ./numbers { Vector }
import ./skin { Skin }

// The least gap between the hole and skin that faces away from it. The hole's side may take a tenth
// of a wall, and a whole wall has to be left, with a little to spare for the flatness of faces.
const least_gap = 1.125

// Two directions count as the same if they're within this many radians.
const slack = 0.1

// A face is quartered this many times at most, which brings even the normals across a sharp crease
// to within `slack` of each other.
const splits = 5

// A point of the skin, the way that the skin faces there, and the way that leads from the hole.
type Sample { position: Vector, normal: Vector, away: Vector }

// The skin is that of the undrilled solid.
internal fn leaves_thin_bridge(hole: Hole, core: Core, skin: Skin) -> Bool {
  skin.triangles.any(corners => {
    gap = hole.gap_to(skin.points[corners[0]].position)
    if not (-spacing < gap < least_gap + spacing) { return false }
    [a, b, c] = corners.map(corner => {
      point = skin.points[corner].position
      Sample(hole, point, point - (core.nearest(point) else panic("the skin is around the core")))
    }) else panic("a face has three corners")

    is_between(hole, a, b, c, splits)
  })
}

// allow(deep-input): It only goes `splits` deep.
fn is_between(hole: Hole, a: Sample, b: Sample, c: Sample, splits_left: Size) -> Bool {
  claim terminates

  miss = (a.normal - a.away).length()
  if miss <= slack and 0.0 < hole.gap_to(a.position) < least_gap { return true }
  if splits_left == 0 or miss > slack + a.turn_to(b) + a.turn_to(c) { return false }

  (ab, bc, ca) = (a.halfway_to(b, hole), b.halfway_to(c, hole), c.halfway_to(a, hole))
  [(a, ab, ca), (b, bc, ab), (c, ca, bc), (ab, bc, ca)].any(((first, second, third)) => {
    is_between(hole, first, second, third, splits_left - 1)
  })
}

fn Sample.new(hole: Hole, position: Vector, facing: Vector) -> Sample {
  away = hole.away_at(position) else Vector.zero()
  Sample { position, normal: facing.normalize_or_zero(), away }
}

fn Sample.halfway_to(self, other: Sample, hole: Hole) -> Sample {
  Sample(hole, @position.mix(other.position, 0.5), @normal + other.normal)
}

// Returns how much the two directions change in all.
fn Sample.turn_to(self, other: Sample) -> F64 {
  (other.normal - @normal).length() + (other.away - @away).length()
}
