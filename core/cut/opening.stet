// Opens a mesh along a seam, and pairs up the two sides of each edge that's cut.

part proofs/opening

import ../common/graphs { Graph }
import ../surface/components { Component }
import ../surface/edges { Edge, are_edges_of, corner_at }
import ../surface/fans { copy_of, maps_onto, split_fans, stays_shut }
import ../surface/mesh { Mesh, has_sound_corners }
import ../surface/topology {
  Chain, are_joined_around, goes_around, has_corner, has_edge, has_no_pinched_vertex,
  is_border_edge, is_used,
}

// An edge that was cut. `ends` are its vertices in the original mesh, the lower first. `copies` are
// the two edges that it became in the opened mesh, each with its ends in that same order.
pub data SeamEdge { ends: (Int, Int), copies: [(Int, Int); 2] }

// Whether both copies of an edge came from its two ends, so that gluing them joins like with like.
pub spec fn is_paired(edge: SeamEdge, origins: [Int]) -> Bool {
  every side in edge.copies {
    origins.get(side.0) == edge.ends.0 and origins.get(side.1) == edge.ends.1
  }
}

// Whether an edge of the original has become two different edges of the opened mesh's border.
pub spec fn is_open(edge: SeamEdge, opened: Mesh) -> Bool {
  edge.ends.0 < edge.ends.1
    and edge.copies[0] != edge.copies[1]
    and every side in edge.copies { is_border_edge(opened, side.0, side.1) }
}

// Whether the seam has each edge that was cut, once. So the opened mesh has no other new border.
pub spec fn lists_each_cut(seam: [SeamEdge], opened: Mesh, origins: [Int], original: Mesh) -> Bool {
  (every j in 0..seam.size {
    every i in 0..j { seam[i].ends != seam[j].ends }
  })
    and every a in 0..origins.size {
      every b in 0..origins.size {
        if origins[a] < origins[b] and is_border_edge(opened, a, b) {
          is_border_edge(original, origins[a], origins[b])
            or any edge in seam { edge.copies[0] == (a, b) or edge.copies[1] == (a, b) }
        }
      }
    }
}

// Whether gluing one of the seam's pairs would put two vertices together.
pub spec fn are_matched(seam: [SeamEdge], a: Int, b: Int) -> Bool {
  any edge in seam {
    [(p, q), (r, s)] = edge.copies
    (a == p and b == r) or (a == r and b == p) or (a == q and b == s) or (a == s and b == q)
  }
}

pub spec fn are_matched_in_turn(seam: [SeamEdge], vertices: [Int]) -> Bool {
  every i in 1..vertices.size {
    vertices[i - 1] == vertices[i] or are_matched(seam, vertices[i - 1], vertices[i])
  }
}

// Whether gluing all of the seam's pairs would.
pub spec fn are_glued(seam: [SeamEdge], a: Int, b: Int) -> Bool {
  opaque

  any chain: Chain { chain.leads(a, b) and are_matched_in_turn(seam, chain.items) }
}

// Whether gluing the pairs puts together all the copies of each vertex, and nothing else.
pub spec fn glues_back(seam: [SeamEdge], origins: [Int]) -> Bool {
  every a in 0..origins.size {
    every b in 0..origins.size { are_glued(seam, a, b) == (origins[a] == origins[b]) }
  }
}

// Whether each edge of the seam is an inner one that was chosen for it.
pub spec fn are_chosen(seam: [SeamEdge], edges: [Edge], is_seam: [Bool]) -> Bool {
  every cut in seam {
    any number, edge in edges {
      cut.ends == (edge.low, edge.high) and is_seam.get(number) == true and not edge.is_border()
    }
  }
}

pub data Opening { mesh: Mesh, origins: List<Int>, seam: List<SeamEdge> }

pub fn open_along(mesh: Mesh, edges: [Edge], is_seam: [Bool]) -> Opening {
  proved require has_sound_corners(mesh)
    and has_no_pinched_vertex(mesh)
    and are_edges_of(edges, mesh)
  claim maps_onto(result.mesh, result.origins, mesh)
  claim every edge in result.seam {
    is_paired(edge, result.origins) and is_open(edge, result.mesh)
  }

  claim lists_each_cut(result.seam, result.mesh, result.origins, mesh)
  claim glues_back(result.seam, result.origins)
  claim are_chosen(result.seam, edges, is_seam)

  neighbors = Graph(mesh.triangles.size, edges.size, i => {
    if is_seam[i] { none } else { (edges[i].first, try edges[i].second) }
  })

  split = split_fans(mesh, edges, neighbors)
  var seam = List<SeamEdge>()
  for number, edge in edges {
    invariant records_cuts(seam, edges[..number], mesh, split.mesh)

    if not is_seam[number] { continue }
    second = edge.second else panic("a border edge is never cut")
    copies = [copy_in(mesh, split.mesh, edge, edge.first), copy_in(mesh, split.mesh, edge, second)]
    if copies[0] == copies[1] { panic("cutting an edge doubles one of its ends") }
    opened = SeamEdge { ends: (edge.low, edge.high), copies }
    proof cut_edge_is_open(opened, edge, edges, mesh, split.mesh, split.origins)
    seam.push(opened)
  }

  proof cuts_are_listed(seam, edges, mesh, split.mesh, split.origins)
  proof pairs_glue_back(seam, edges, mesh, split.mesh, split.origins)
  Opening { mesh: split.mesh, origins: split.origins, seam }
}

// Returns what an edge's ends became in one of its triangles.
fn copy_in(mesh: Mesh, opened: Mesh, edge: Edge, triangle: Int) -> (Int, Int) {
  claim result
    == (
      copy_of(mesh, opened.triangles, triangle, edge.low),
      copy_of(mesh, opened.triangles, triangle, edge.high),
    )

  before = mesh.triangles[triangle]
  after = opened.triangles[triangle]
  (after[corner_at(before, edge.low)], after[corner_at(before, edge.high)])
}

// Checks that an opened mesh has a disk for each of the original's components.
pub fn check_disks(opened: [Component], count: Size) {
  claim opened.size == count
  claim every piece in opened { piece.handle_count == 0 and piece.borders.size == 1 }

  are_disks = opened.all(piece => piece.handle_count == 0 and piece.borders.size == 1)
  if not are_disks or opened.size != count { panic("a component didn't open into one disk") }
}
