// Slow, plain definitions to judge the package by. They use nothing of its own but the Mesh type.

import handles { Mesh, Triangle }

// Whether a triangle's winding goes straight from a to b.
pub fn runs(triangle: Triangle, a: Int, b: Int) -> Bool {
  [0, 1, 2].any(i => triangle[i] == a and triangle[(i + 1) % 3] == b)
}

// Whether each triangle in a ring shares an edge with the next, in such a way that a winding comes
// back reversed when it's carried once around.
pub fn is_mobius_strip(mesh: Mesh, ring: [Int]) -> Bool {
  if Set.of(ring).size != ring.size { return false }
  var is_reversed = false
  for i, number in ring {
    here = mesh.triangles[number]
    next = mesh.triangles[ring[(i + 1) % ring.size]]
    common = here.filter(vertex => next.has(vertex))
    [a, b] = common else return false
    if runs(here, a, b) == runs(next, a, b) { is_reversed = not is_reversed }
  }

  is_reversed
}
