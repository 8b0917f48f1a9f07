// Searches among a mesh's triangles, for the judges of solids.

import shells { Vector }
import vectors { vec3 }
import extra/space
import extra/space/bvh
import extra/space/shapes { Ray, closest_point_on_triangle }
import ./triangles { Triangle, area_vector, distance_to }

// Some triangles, with a tree to find the nearest by.
pub type Sheet { triangles: List<Triangle>, tree: bvh.Tree }

pub fn sheet_of(take triangles: List<Triangle>) -> Sheet {
  Sheet { tree: bvh.new(triangles.map(t => space.Bounds.from_points(t))), triangles }
}

pub fn Sheet.nearest(self, point: Vector) -> Vector {
  @nearest_within(point, F64.infinity())?.point else panic("a sheet has triangles")
}

pub fn Sheet.all_nearest(self, point: Vector, tie: F64) -> List<Int> {
  limit = (@nearest(point) - point).length() + tie
  var found = List<Int>()
  @tree.query_box(space.Bounds.from_points([point]).expand(limit), edit found)
  found.filter(i => distance_to(point, @triangles[i]) <= limit)
}

pub fn Sheet.distance_to(self, point: Vector) -> F64 { (@nearest(point) - point).length() }

// Returns `limit` if the sheet is farther than that, which is much quicker to find.
pub fn Sheet.distance_up_to(self, point: Vector, limit: F64) -> F64 {
  @nearest_within(point, limit)?.distance else limit
}

fn Sheet.nearest_within(self, point: Vector, limit: F64) -> bvh.NearestItem? {
  @tree.nearest(point, limit, i => {
    [a, b, c] = @triangles[i]
    closest_point_on_triangle(point, a, b, c)
  })
}

// Returns how far a ray goes before it hits a triangle, and the way that that one faces.
pub fn Sheet.first_hit(self, from: Vector, direction: Vector) -> (F64, Vector)? {
  ray = Ray(from, direction) else panic("a ray has a direction")
  hit = try @tree.cast_ray(ray, F64.infinity(), i => {
    [a, b, c] = @triangles[i]
    ray.intersect_triangle(a, b, c)
  })

  (hit.t, area_vector(@triangles[hit.item]).normalize_or_zero())
}

// From inside a closed sheet, a ray hits the back of a triangle first. This one is in no special
// direction, so that it's unlikely to hit an edge.
pub fn Sheet.encloses(self, point: Vector) -> Bool {
  direction = vec3(0.4137, 0.7219, 0.5547)
  @first_hit(point, direction) is some((_, facing)) and facing.dot(direction) > 0.0
}
