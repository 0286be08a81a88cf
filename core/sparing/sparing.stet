// Finds the edges that the caller wants the seam kept off.

import ../surface/edges { Edge, are_edges_of }
import ../surface/mesh { Mesh }
import ../surface/topology { is_edge }

// A pair of vertices that no edge joins, as the caller wrote it.
pub data BadEdge { ends: (Int, Int) }

BadEdge is Shown {
  fn text(self) -> Text {
    "the mesh has no edge from vertex {@ends.0} to vertex {@ends.1}"
  }
}

// Whether a list has the pair a, b in either order.
pub spec fn names(pairs: [(Int, Int)], a: Int, b: Int) -> Bool {
  pairs.has((a, b)) or pairs.has((b, a))
}

pub spec fn are_all_edges(pairs: [(Int, Int)], mesh: Mesh) -> Bool {
  every ends in pairs { is_edge(mesh, ends.0, ends.1) }
}

// Whether a pair is the first in a list that isn't an edge.
pub spec fn is_first_bad(ends: (Int, Int), pairs: [(Int, Int)], mesh: Mesh) -> Bool {
  not is_edge(mesh, ends.0, ends.1)
    and any at in 0..pairs.size { pairs[at] == ends and are_all_edges(pairs[..at], mesh) }
}

// Says of each edge whether it's spared. A border edge never is, since it's open already.
pub fn mark_spared(mesh: Mesh, edges: [Edge], pairs: [(Int, Int)]) -> List<Bool> {
  proved require are_edges_of(edges, mesh)
  claim if succeeds { are_all_edges(pairs, mesh) and result.size == edges.size }
  claim if succeeds {
    every number, edge in edges {
      result[number] == (names(pairs, edge.low, edge.high) and not edge.is_border())
    }
  }

  claim if fails BadEdge(bad) { is_first_bad(bad.ends, pairs, mesh) }

  // Looking for each pair among a vertex's edges would be slow where a vertex has very many.
  var unmatched = Set.of(pairs.map(lower_first)), is_spared = List<Bool>()
  for at, edge in edges {
    invariant is_spared.size == at and every done in 0..at {
      is_spared[done]
        == (names(pairs, edges[done].low, edges[done].high) and not edges[done].is_border())
    }

    invariant every a: Int, b: Int {
      unmatched.has((a, b))
        == (a <= b
          and names(pairs, a, b)
          and every done in 0..at { not edges[done].has_ends(a, b) })
    }

    is_named = unmatched.swap_remove((edge.low, edge.high))
    is_spared.push(is_named and not edge.is_border())
  }

  prove every ends in pairs {
    unmatched.has(lower_first(ends)) != is_edge(mesh, ends.0, ends.1)
  }

  for at, ends in pairs {
    invariant are_all_edges(pairs[..at], mesh)

    if unmatched.has(lower_first(ends)) { fail BadEdge { ends } }
  }

  is_spared
}

fn lower_first(ends: (Int, Int)) -> (Int, Int) { (min(ends.0, ends.1), max(ends.0, ends.1)) }
