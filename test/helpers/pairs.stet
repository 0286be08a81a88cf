// Lists a mesh's edges as pairs of vertices, without the package's help.

import handles { Mesh }

// An edge, as its lower vertex and its higher one.
pub type Pair = (Int, Int)

pub fn pair(a: Int, b: Int) -> Pair { (min(a, b), max(a, b)) }

// The edges of a triangle, a border or a loop.
pub fn ring_edges(ring: [Int]) -> List<Pair> {
  List.filled_by(ring.size, i => pair(ring[i], ring[(i + 1) % ring.size]))
}

pub fn triangles_by_edge(mesh: Mesh) -> Map<Pair, List<Int>> {
  var found = Map<Pair, List<Int>>()
  for number, triangle in mesh.triangles {
    for edge in ring_edges(triangle) { found.get_or_insert(edge, []).push(number) }
  }

  found
}

pub fn border_edges(mesh: Mesh) -> List<Pair> {
  triangles_by_edge(mesh).filter_map((edge, sides) => if sides.size == 1 { edge } else { none })
}

// Each edge once, in the order that the triangles first mention them.
pub fn edges_of(mesh: Mesh) -> List<Pair> { triangles_by_edge(mesh).keys() }

pub fn edges_where(mesh: Mesh, is_wanted: fn(Pair) -> Bool) -> List<Pair> {
  edges_of(mesh).filter(is_wanted)
}
