// Some points, with a tree to find the nearest by.

import extra/space
import extra/space/bvh
import ./numbers { Vector }

internal type Cloud { pub readonly points: List<Vector>, tree: bvh.Tree }

internal fn Cloud.new(take points: List<Vector>) -> Cloud {
  Cloud { tree: bvh.new(points.map(point => space.Bounds.from_points([point]))), points }
}

internal fn Cloud.nearest_within(self, point: Vector, limit: F64) -> Vector? {
  @tree.nearest(point, limit, i => @points[i])?.point
}
