// Finds the edges that the caller wants the seam kept off.

import ./edges { Edge }

// A pair of vertices that no edge joins, as the caller wrote it.
pub data BadEdge { ends: (Int, Int) }

BadEdge is Shown {
  fn text(self) -> Text {
    "the mesh has no edge from vertex {@ends.0} to vertex {@ends.1}"
  }
}

// Says of each edge whether it's spared. A border edge never is, since it's open already.
pub fn mark_spared(edges: [Edge], pairs: [(Int, Int)]) -> List<Bool> {
  // Looking for each pair among a vertex's edges would be slow where a vertex has very many.
  var unmatched = Set.of(pairs.map(lower_first)), is_spared = List<Bool>()
  for edge in edges {
    is_named = unmatched.swap_remove((edge.low, edge.high))
    is_spared.push(is_named and not edge.is_border())
  }

  for ends in pairs {
    if unmatched.has(lower_first(ends)) { fail BadEdge { ends } }
  }

  is_spared
}

fn lower_first(ends: (Int, Int)) -> (Int, Int) { (min(ends.0, ends.1), max(ends.0, ends.1)) }
