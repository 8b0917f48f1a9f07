// Everything that a shell has laid down. Steps can only be added, so the mesh for any age is just
// the start of the two lists.

import ./mesh { Corners, Face, Mesh, Vertex }

// How long the lists were when a step ended.
internal data Mark { vertices: Size, faces: Size }

internal type History {
  pub readonly vertices: List<Vertex> = [],
  pub readonly faces: List<Face> = [],
  marks: List<Mark> = [],
}
  claim every mark in @marks {
    mark.vertices <= @vertices.size and mark.faces <= @faces.size
  }
  claim every face in @faces {
    face.step < @marks.size and are_below(face.corners, @marks[face.step].vertices)
  }
  claim every early in 0..@marks.size {
    every late in early..@marks.size { @marks[early].vertices <= @marks[late].vertices }
  }
  claim if @marks.last() is some(mark) { mark.vertices == @vertices.size }
  claim every step, mark in @marks {
    every i, face in @faces { (i < mark.faces) == (face.step <= step) }
  }

internal fn History.new() -> History {
  claim result.steps() == 0 and result.vertices.is_empty() and result.faces.is_empty()

  History {}
}

internal fn History.steps(self) -> Size { @marks.size }

// Adds a step. Its triangles may use the new vertices, which are numbered after the older ones.
internal fn History.add_step(edit self, vertices: [Vertex], triangles: [Corners]) {
  proved require triangles.all(corners => are_below(corners, @vertices.size + vertices.size))

  claim @steps() == (old self).steps() + 1
  claim identical(@vertices, old @vertices + vertices)
  claim @faces == old @faces + triangles.map(corners => Face { corners, step: (old self).steps() })
  claim every age in 0..(old self).steps() { identical(@mesh_at(age), (old self).mesh_at(age)) }

  step = @marks.size
  @vertices.extend(vertices)
  @faces.extend(triangles.map(corners => Face { corners, step }))
  @marks.push(Mark { vertices: @vertices.size, faces: @faces.size })
}

// Returns the mesh as it was when step `age` ended, or none if that's still to come.
internal fn History.mesh_at(self, age: Size) -> Mesh? {
  claim (result is not none) == (age < @steps())
  claim if result is some(mesh) {
    identical(mesh.vertices, @vertices[..mesh.vertices.size])
      and mesh.faces == @faces[..mesh.faces.size]
  }

  claim if result is some(mesh) {
    every face in mesh.faces {
      face.step <= age and are_below(face.corners, mesh.vertices.size)
    }
  }

  mark = try @marks.get(age)
  Mesh { vertices: copy @vertices[..mark.vertices], faces: copy @faces[..mark.faces] }
}

internal fn are_below(corners: Corners, limit: Int) -> Bool {
  corners[0] < limit and corners[1] < limit and corners[2] < limit
}
