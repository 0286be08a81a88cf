// What it means for a mesh to be a surface. The claims are stated in these terms, which speak only
// of the triangles that the caller gave, and share no code with the package.

import ./mesh { Mesh }

pub spec fn has_corner(mesh: Mesh, triangle: Int, vertex: Int) -> Bool {
  0 <= triangle < mesh.triangles.size
    and (mesh.triangles[triangle][0] == vertex
      or mesh.triangles[triangle][1] == vertex
      or mesh.triangles[triangle][2] == vertex)
}

pub spec fn has_edge(mesh: Mesh, triangle: Int, a: Int, b: Int) -> Bool {
  a != b and has_corner(mesh, triangle, a) and has_corner(mesh, triangle, b)
}

// Whether no three triangles have the same edge.
pub spec fn has_no_pinched_edge(mesh: Mesh) -> Bool {
  every r: Int, s: Int, t: Int, a: Int, b: Int {
    if has_edge(mesh, r, a, b) and has_edge(mesh, s, a, b) and has_edge(mesh, t, a, b) {
      r == s or s == t or t == r
    }
  }
}

// Whether a triangle's winding goes straight from a to b.
pub spec fn runs(mesh: Mesh, triangle: Int, a: Int, b: Int) -> Bool {
  [x, y, z] = mesh.triangles.get(triangle) else return false
  (a == x and b == y) or (a == y and b == z) or (a == z and b == x)
}

// Whether reversing the flipped triangles has all neighbors run along their edges in opposite
// directions.
pub spec fn winds_alike(mesh: Mesh, is_flipped: [Bool]) -> Bool {
  is_flipped.size == mesh.triangles.size and every s: Int, t: Int, a: Int, b: Int {
    if s != t and has_edge(mesh, s, a, b) and has_edge(mesh, t, a, b) {
      (runs(mesh, s, a, b) == runs(mesh, t, a, b)) == (is_flipped[s] != is_flipped[t])
    }
  }
}

pub spec fn is_two_sided(mesh: Mesh) -> Bool {
  any is_flipped: List<Bool> { winds_alike(mesh, is_flipped) }
}
