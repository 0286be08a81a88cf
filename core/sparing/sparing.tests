import ../surface/edges { find_edges }

// The edges are 0-1, 1-2, 0-2, 1-3 and 2-3, and all but 1-2 are on the border.
fn mark_on_square(pairs: [(Int, Int)]) -> List<Bool> {
  mesh = Mesh { vertex_count: 4, triangles: [[0, 1, 2], [2, 1, 3]] }
  mark_spared(mesh, find_edges(mesh), pairs)
}

test "a named edge is spared, either way around, unless it's on a border" {
  pairs: List<(Int, Int)> = each([(1, 2)], [(2, 1)], [(2, 1), (0, 1), (1, 2), (3, 2)])
  expect mark_on_square(pairs) == [false, true, false, false, false]
}

test "the first pair that isn't an edge is refused, as it was written" {
  expect mark_on_square([(1, 0), (3, 0), (0, 3), (1, 1)]) fails BadEdge { ends: (3, 0) }

  expect "{BadEdge { ends: (3, 0) }}" == "the mesh has no edge from vertex 3 to vertex 0"
}
