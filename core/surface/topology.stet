// What it means for a mesh to be a surface. The claims are stated in these terms, which speak only
// of the triangles that the caller gave, and share no code with the package.

part proofs/topology

import ./mesh { Mesh, has_sound_corners }

pub spec fn is_orientable_surface(mesh: Mesh) -> Bool {
  has_sound_corners(mesh)
    and has_no_pinched_edge(mesh)
    and has_no_pinched_vertex(mesh)
    and is_two_sided(mesh)
}

pub spec fn has_corner(mesh: Mesh, triangle: Int, vertex: Int) -> Bool {
  0 <= triangle < mesh.triangles.size
    and (mesh.triangles[triangle][0] == vertex
      or mesh.triangles[triangle][1] == vertex
      or mesh.triangles[triangle][2] == vertex)
}

pub spec fn is_used(mesh: Mesh, vertex: Int) -> Bool {
  any triangle: Int { has_corner(mesh, triangle, vertex) }
}

pub spec fn has_edge(mesh: Mesh, triangle: Int, a: Int, b: Int) -> Bool {
  a != b and has_corner(mesh, triangle, a) and has_corner(mesh, triangle, b)
}

// Whether no three triangles have the same edge.
pub spec fn has_no_pinched_edge(mesh: Mesh) -> Bool {
  every r: Int, s: Int, t: Int, a: Int, b: Int {
    if has_edge(mesh, r, a, b) and has_edge(mesh, s, a, b) and has_edge(mesh, t, a, b) {
      r == s or s == t or t == r
    }
  }
}

// Whether two triangles share an edge that has a vertex as one of its ends.
pub spec fn meet_at(mesh: Mesh, vertex: Int, s: Int, t: Int) -> Bool {
  any other: Int {
    has_edge(mesh, s, vertex, other) and has_edge(mesh, t, vertex, other)
  }
}

// A list of any length, in which each item is somehow joined to the next.
pub spec data Chain { items: List<Int> }

pub spec fn Chain.leads(self, from: Int, to: Int) -> Bool {
  @items.size > 0 and @items[0] == from and @items[@items.size - 1] == to
}

pub spec fn goes_around(mesh: Mesh, vertex: Int, chain: Chain) -> Bool {
  every i in 1..chain.items.size { meet_at(mesh, vertex, chain.items[i - 1], chain.items[i]) }
}

// Whether you can get from one triangle to another by crossing only edges at a vertex.
pub spec fn are_joined_around(mesh: Mesh, vertex: Int, s: Int, t: Int) -> Bool {
  opaque

  any chain: Chain { chain.leads(s, t) and goes_around(mesh, vertex, chain) }
}

pub spec fn has_no_pinched_vertex(mesh: Mesh) -> Bool {
  every vertex: Int, s: Int, t: Int {
    if has_corner(mesh, s, vertex) and has_corner(mesh, t, vertex) {
      are_joined_around(mesh, vertex, s, t)
    }
  }
}

// Whether a triangle's winding goes straight from a to b.
pub spec fn runs(mesh: Mesh, triangle: Int, a: Int, b: Int) -> Bool {
  [x, y, z] = mesh.triangles.get(triangle) else return false
  (a == x and b == y) or (a == y and b == z) or (a == z and b == x)
}

// Whether reversing the flipped triangles has all neighbors run along their edges in opposite
// directions.
pub spec fn winds_alike(mesh: Mesh, is_flipped: [Bool]) -> Bool {
  is_flipped.size == mesh.triangles.size and every s: Int, t: Int, a: Int, b: Int {
    if s != t and has_edge(mesh, s, a, b) and has_edge(mesh, t, a, b) {
      (runs(mesh, s, a, b) == runs(mesh, t, a, b)) == (is_flipped[s] != is_flipped[t])
    }
  }
}

pub spec fn is_two_sided(mesh: Mesh) -> Bool {
  any is_flipped: List<Bool> { winds_alike(mesh, is_flipped) }
}

pub spec fn are_neighbors(mesh: Mesh, s: Int, t: Int) -> Bool {
  opaque

  s != t and any a: Int, b: Int { has_edge(mesh, s, a, b) and has_edge(mesh, t, a, b) }
}

pub spec fn is_strip(mesh: Mesh, triangles: [Int]) -> Bool {
  every i in 1..triangles.size { are_neighbors(mesh, triangles[i - 1], triangles[i]) }
}

pub spec fn are_connected(mesh: Mesh, s: Int, t: Int) -> Bool {
  opaque

  any chain: Chain { chain.leads(s, t) and is_strip(mesh, chain.items) }
}

// Whether the labels, one for each triangle, number the mesh's components from 0 to `count`.
pub spec fn are_components(mesh: Mesh, labels: [Int], count: Int) -> Bool {
  opaque

  labels.size == mesh.triangles.size
    and (every label in labels { 0 <= label < count })
    and (every s: Int, t: Int, vertex: Int {
      if has_corner(mesh, s, vertex) and has_corner(mesh, t, vertex) { labels[s] == labels[t] }
    })
    and every label in 0..count {
      any first in 0..labels.size {
        labels[first] == label and reaches_all_like_it(mesh, labels, first)
      }
    }
}

pub spec fn reaches_all_like_it(mesh: Mesh, labels: [Int], first: Int) -> Bool {
  every t, label in labels {
    if labels.get(first) == label { are_connected(mesh, first, t) }
  }
}

// Whether two triangles run along an edge in the same direction, and so are wound differently.
pub spec fn clash(mesh: Mesh, s: Int, t: Int) -> Bool {
  opaque

  any a: Int, b: Int { runs(mesh, s, a, b) and runs(mesh, t, a, b) }
}

// Whether the first triangle's winding, carried along a strip, is the reverse of the one at `at`.
pub spec fn is_twisted(mesh: Mesh, strip: [Int], at: Int) -> Bool {
  if not 1 <= at < strip.size { return false }
  is_twisted(mesh, strip, at - 1) != clash(mesh, strip[at - 1], strip[at])
}

// Whether a winding comes back reversed when it's carried once around a ring of neighbors.
pub spec fn is_mobius_strip(mesh: Mesh, ring: [Int]) -> Bool {
  last = ring.last() else return false
  has_no_repeats(ring)
    and is_strip(mesh, ring)
    and are_neighbors(mesh, last, ring[0])
    and is_twisted(mesh, ring, ring.size - 1) != clash(mesh, last, ring[0])
}

pub spec fn has_no_repeats(items: [Int]) -> Bool {
  every j in 0..items.size {
    every i in 0..j { items[i] != items[j] }
  }
}

pub spec fn is_edge(mesh: Mesh, a: Int, b: Int) -> Bool {
  any triangle: Int { has_edge(mesh, triangle, a, b) }
}

// Whether exactly one triangle has an edge.
pub spec fn is_border_edge(mesh: Mesh, a: Int, b: Int) -> Bool {
  is_edge(mesh, a, b) and every s: Int, t: Int {
    if has_edge(mesh, s, a, b) and has_edge(mesh, t, a, b) { s == t }
  }
}

// The vertex that follows the one at a position in a ring.
pub spec fn following(ring: [Int], at: Int) -> Int {
  require 0 <= at < ring.size

  ring[if at + 1 < ring.size { at + 1 } else { 0 }]
}

// Whether a ring goes straight from a to b, or from b to a.
pub spec fn runs_along(ring: [Int], a: Int, b: Int) -> Bool {
  any at in 0..ring.size {
    (ring[at] == a and following(ring, at) == b) or (ring[at] == b and following(ring, at) == a)
  }
}

// Whether a ring of vertices is a closed path along the mesh's edges, which never meets itself.
pub spec fn is_closed_path(mesh: Mesh, ring: [Int]) -> Bool {
  ring.size >= 3
    and has_no_repeats(ring)
    and every at in 0..ring.size { is_edge(mesh, ring[at], following(ring, at)) }
}

pub spec fn is_border(mesh: Mesh, ring: [Int]) -> Bool {
  is_closed_path(mesh, ring)
    and every at in 0..ring.size { is_border_edge(mesh, ring[at], following(ring, at)) }
}

// Whether a vertex is a corner of a triangle that has a label.
pub spec fn lies_in(mesh: Mesh, labels: [Int], label: Int, vertex: Int) -> Bool {
  any triangle in 0..labels.size {
    has_corner(mesh, triangle, vertex) and labels[triangle] == label
  }
}
