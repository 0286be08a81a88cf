// Opens a mesh along a seam, and pairs up the two sides of each edge that's cut.

import ./edges { Edge, are_edges_of, corner_at }
import ./fans { maps_onto, split_fans }
import ./graphs { Graph }
import ./mesh { Mesh, has_sound_corners }

// An edge that was cut. `ends` are its vertices in the original mesh, the lower first. `copies` are
// the two edges that it became in the opened mesh, each with its ends in that same order.
pub data SeamEdge { ends: (Int, Int), copies: [(Int, Int); 2] }

// Whether both copies of an edge came from its two ends, so that gluing them joins like with like.
pub spec fn is_paired(edge: SeamEdge, origins: [Int]) -> Bool {
  every side in edge.copies {
    origins.get(side.0) == edge.ends.0 and origins.get(side.1) == edge.ends.1
  }
}

pub data Opening { mesh: Mesh, origins: List<Int>, seam: List<SeamEdge> }

pub fn open_along(mesh: Mesh, edges: [Edge], is_seam: [Bool]) -> Opening {
  proved require has_sound_corners(mesh) and are_edges_of(edges, mesh)
  claim maps_onto(result.mesh, result.origins, mesh)
  claim every edge in result.seam { is_paired(edge, result.origins) }

  neighbors = Graph(mesh.triangles.size, edges.size, i => {
    if is_seam[i] { none } else { (edges[i].first, try edges[i].second) }
  })

  split = split_fans(mesh, edges, neighbors)
  var seam = List<SeamEdge>()
  for number, edge in edges {
    if not is_seam[number] { continue }
    second = edge.second else panic("a border edge is never cut")
    copies = [copy_in(mesh, split.mesh, edge, edge.first), copy_in(mesh, split.mesh, edge, second)]
    seam.push(SeamEdge { ends: (edge.low, edge.high), copies })
  }

  Opening { mesh: split.mesh, origins: split.origins, seam }
}

// Returns what an edge's ends became in one of its triangles.
fn copy_in(mesh: Mesh, opened: Mesh, edge: Edge, triangle: Int) -> (Int, Int) {
  before = mesh.triangles[triangle]
  after = opened.triangles[triangle]
  (after[corner_at(before, edge.low)], after[corner_at(before, edge.high)])
}
