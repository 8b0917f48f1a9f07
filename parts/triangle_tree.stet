// Some triangles, with a tree to find the nearest point of them by.

import extra/space/bvh
import extra/space/shapes { closest_point_on_triangle }
import ./numbers { Vector }
import ./triangle { Box, Triangle }

internal type TriangleTree { pub readonly triangles: List<Triangle>, tree: bvh.Tree }

// A point, and the number of the triangle that it's on.
internal data Spot { position: Vector, face: Size }

internal fn TriangleTree.new(take triangles: List<Triangle>) -> TriangleTree {
  TriangleTree { tree: bvh.new(triangles.map(triangle => triangle.box())), triangles }
}

internal fn TriangleTree.box(self) -> Box { @tree.bounds() }

// Returns none if they're all farther than `limit`. A small limit makes the search quicker.
internal fn TriangleTree.nearest_within(self, point: Vector, limit: F64) -> Spot? {
  found = try @tree.nearest(point, limit, face => {
    triangle = @triangles[face]
    closest_point_on_triangle(point, triangle.a, triangle.b, triangle.c)
  })

  Spot { position: found.point, face: found.item }
}
