// Collects the vertices and triangles that one step adds to the mesh.

import ./band { Band }
import ./history { are_below }
import ./mesh { Corners, Vertex }
import ./triangle { Weights, whole_piece }

internal type Patch {
  pub readonly first_number: Size,
  pub readonly vertices: List<Vertex> = [],
  pub readonly triangles: List<Corners> = [],

  // Where each of the band's vertices is in the mesh. One is only added once a face uses it.
  pub readonly numbers: List<Size?>,
}
  claim are_all_below(@numbers, @first_number + @vertices.size)
  claim every corners in @triangles { are_below(corners, @first_number + @vertices.size) }

internal spec fn are_all_below(numbers: [Size?], limit: Int) -> Bool {
  every number in numbers {
    if number is some(known) { known < limit }
  }
}

internal fn Patch.new(first_number: Size, take numbers: List<Size?>) -> Patch {
  proved require are_all_below(numbers, first_number)

  Patch { first_number, numbers }
}

internal fn Patch.add_whole(edit self, band: Band, corners: Corners) {
  [a, b, c] = corners
  triangle = [@number_of(band, a), @number_of(band, b), @number_of(band, c)]
  @triangles.push(triangle)
}

// Adds a convex piece of one of the band's triangles.
internal fn Patch.add_piece(edit self, band: Band, corners: Corners, piece: [Weights]) {
  originals = whole_piece()
  var outline = List<Size>()
  for weights in piece {
    outline.push(match originals.find(weights) {
      some(corner) => @number_of(band, corners[corner])
      none => @add_vertex(band.vertex_within(corners, weights))
    })
  }

  for i in 2..outline.size { @triangles.push([outline[0], outline[i - 1], outline[i]]) }
}

fn Patch.number_of(edit self, band: Band, index: Size) -> Size {
  number = @numbers[index] else @add_vertex(band.vertices[index])
  @numbers[index] = number
  number
}

fn Patch.add_vertex(edit self, vertex: Vertex) -> Size {
  @vertices.push(vertex)
  @first_number + @vertices.size - 1
}
