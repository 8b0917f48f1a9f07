import ./lattice { links, tetrahedra }

// Returns the radius of a ball that holds any one of the lattice's tetrahedra, and so any face of a
// skin.
pub fn tetrahedron_radius() -> F64 {
  var radius = 0.0
  for tetrahedron in tetrahedra {
    corners = tetrahedron.map(corner => links[corner].position())
    middle = (corners[0] + corners[1] + corners[2] + corners[3]) / 4
    for corner in corners { radius = max(radius, (corner - middle).length()) }
  }

  radius
}
