// Finds a mesh's edges, and the triangles on either side of each.

import ./mesh { Fault, Mesh, PinchedEdge, Triangle, has_edge, has_sound_corners, is_real }

// The edge between the vertices low and high. It's on a border if it has no second triangle.
pub data Edge { low: Int, high: Int, first: Int, second: Int? }

pub fn Edge.is_border(self) -> Bool { @second is none }

pub fn Edge.touches(self, vertex: Int) -> Bool { vertex == @low or vertex == @high }

// Whether a triangle that has this edge runs along it from low to high.
pub fn Edge.rises_in(self, corners: Triangle) -> Bool {
  corners[(corner_at(corners, @low) + 1) % 3] == @high
}

// Returns the position of one of a triangle's vertices.
pub fn corner_at(corners: Triangle, vertex: Int) -> Int {
  corners.find(vertex) else panic("an edge's triangles have both of its ends")
}

// Lists the edges in the order that the triangles first mention them.
pub fn find_edges(mesh: Mesh) -> List<Edge> {
  proved require has_sound_corners(mesh)
  claim if fails Fault(fault) { is_real(fault, mesh) }

  var edges = List<Edge>(), numbers = Map<(Int, Int), Int>()
  for triangle, corners in mesh.triangles {
    for side in 0..3 {
      invariant is_index(numbers, edges)
      invariant every edge in edges {
        is_edge_of(edge, mesh) and (edge.second else edge.first) <= triangle
      }

      invariant every edge in edges {
        if (edge.second else edge.first) == triangle {
          any done in 0..side { is_side(edge, corners, done) }
        }
      }

      low = min(corners[side], corners[(side + 1) % 3])
      high = max(corners[side], corners[(side + 1) % 3])
      number = numbers.get_or_insert((low, high), edges.size)
      if number == edges.size {
        edges.push(Edge { low, high, first: triangle, second: none })
      } else if edges[number].second is some(second) {
        triangles = [edges[number].first, second, triangle]
        fail Fault.pinched_edge(PinchedEdge { ends: (low, high), triangles })
      } else {
        edges[number].second = triangle
      }
    }
  }

  edges
}

// Whether an edge's triangles are different ones, and have both of its ends.
spec fn is_edge_of(edge: Edge, mesh: Mesh) -> Bool {
  has_edge(mesh, edge.first, edge.low, edge.high)
    and if edge.second is some(second) {
      edge.first < second and has_edge(mesh, second, edge.low, edge.high)
    }
}

spec fn is_side(edge: Edge, corners: Triangle, side: Int) -> Bool {
  (a, b) = (corners[side % 3], corners[(side + 1) % 3])
  edge.low == min(a, b) and edge.high == max(a, b)
}

spec fn is_index(numbers: Map<(Int, Int), Int>, edges: [Edge]) -> Bool {
  every ends, number in numbers {
    0 <= number < edges.size and ends == (edges[number].low, edges[number].high)
  }
}
