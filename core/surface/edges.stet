// Finds a mesh's edges, and the triangles on either side of each.

import ./mesh { Fault, Mesh, PinchedEdge, Triangle, has_sound_corners, is_real }
import ./topology { has_edge, has_no_pinched_edge }

// The edge between the vertices low and high. It's on a border if it has no second triangle.
pub data Edge { low: Int, high: Int, first: Int, second: Int? }

pub fn Edge.is_border(self) -> Bool { @second is none }

pub fn Edge.touches(self, vertex: Int) -> Bool { vertex == @low or vertex == @high }

pub spec fn Edge.has_ends(self, a: Int, b: Int) -> Bool {
  (@low == a and @high == b) or (@low == b and @high == a)
}

// Whether a triangle that has this edge runs along it from low to high.
pub fn Edge.rises_in(self, corners: Triangle) -> Bool {
  corners[(corner_at(corners, @low) + 1) % 3] == @high
}

// Returns the position of one of a triangle's vertices.
pub fn corner_at(corners: Triangle, vertex: Int) -> Int {
  corners.find(vertex) else panic("an edge's triangles have both of its ends")
}

// Lists the edges in the order that the triangles first mention them.
pub fn find_edges(mesh: Mesh) -> List<Edge> {
  proved require has_sound_corners(mesh)
  claim if succeeds { are_edges_of(result, mesh) and has_no_pinched_edge(mesh) }
  claim if fails Fault(fault) { fault is :pinched_edge(_) and is_real(fault, mesh) }

  var edges = List<Edge>(), numbers = Map<(Int, Int), Int>()
  for triangle, corners in mesh.triangles {
    invariant is_index(numbers, edges)
    invariant has_filed(numbers, edges, mesh, triangle)

    for side in 0..3 {
      invariant is_index(numbers, edges)
      invariant has_filed(numbers, edges, mesh, triangle)
      invariant every done in 0..side {
        is_filed(
          numbers,
          edges,
          triangle,
          min(corners[done], corners[(done + 1) % 3]),
          max(corners[done], corners[(done + 1) % 3]),
        )
      }

      invariant every edge in edges {
        is_edge_of(edge, mesh) and (edge.second else edge.first) <= triangle
      }

      invariant every edge in edges {
        if (edge.second else edge.first) == triangle {
          any done in 0..side { is_side(edge, corners, done) }
        }
      }

      low = min(corners[side], corners[(side + 1) % 3])
      high = max(corners[side], corners[(side + 1) % 3])
      number = numbers.get_or_insert((low, high), edges.size)
      if number == edges.size {
        edges.push(Edge { low, high, first: triangle, second: none })
      } else if edges[number].second is some(second) {
        triangles = [edges[number].first, second, triangle]
        fail Fault.pinched_edge(PinchedEdge { ends: (low, high), triangles })
      } else {
        edges[number].second = triangle
      }
    }
  }

  edges
}

// Whether a list has each of a mesh's edges once, with all of its triangles.
pub spec fn are_edges_of(edges: [Edge], mesh: Mesh) -> Bool {
  (every edge in edges { is_edge_of(edge, mesh) })
    and (every j in 0..edges.size {
      every i in 0..j {
        edges[i].low != edges[j].low or edges[i].high != edges[j].high
      }
    })
    and (every edge in edges {
      every triangle: Int {
        if has_edge(mesh, triangle, edge.low, edge.high) {
          edge.first == triangle or edge.second == triangle
        }
      }
    })
    and every triangle: Int, low: Int, high: Int {
      if low < high and has_edge(mesh, triangle, low, high) {
        any edge in edges { edge.low == low and edge.high == high }
      }
    }
}

// Whether an edge's triangles are different ones, and have both of its ends.
pub spec fn is_edge_of(edge: Edge, mesh: Mesh) -> Bool {
  edge.low < edge.high
    and has_edge(mesh, edge.first, edge.low, edge.high)
    and if edge.second is some(second) {
      edge.first < second and has_edge(mesh, second, edge.low, edge.high)
    }
}

spec fn is_side(edge: Edge, corners: Triangle, side: Int) -> Bool {
  (a, b) = (corners[side % 3], corners[(side + 1) % 3])
  edge.low == min(a, b) and edge.high == max(a, b)
}

spec fn is_index(numbers: Map<(Int, Int), Int>, edges: [Edge]) -> Bool {
  (every ends, number in numbers {
    0 <= number < edges.size and ends == (edges[number].low, edges[number].high)
  }) and every number, edge in edges { numbers.get((edge.low, edge.high)) == number }
}

// Whether each of the first `count` triangles is named by all three of its edges.
spec fn has_filed(numbers: Map<(Int, Int), Int>, edges: [Edge], mesh: Mesh, count: Int) -> Bool {
  every triangle: Int, low: Int, high: Int {
    if triangle < count and low < high and has_edge(mesh, triangle, low, high) {
      is_filed(numbers, edges, triangle, low, high)
    }
  }
}

spec fn is_filed(
  numbers: Map<(Int, Int), Int>,
  edges: [Edge],
  triangle: Int,
  low: Int,
  high: Int,
) -> Bool {
  numbers.get((low, high)) is some(number)
    and 0 <= number < edges.size
    and (edges[number].first == triangle or edges[number].second == triangle)
}
