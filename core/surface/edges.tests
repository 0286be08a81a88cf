test "an edge knows the triangles on both of its sides" {
  edges = find_edges(Mesh { vertex_count: 4, triangles: [[0, 1, 2], [2, 1, 3]] })
  expect edges.map(edge => (edge.low, edge.high)) == [(0, 1), (1, 2), (0, 2), (1, 3), (2, 3)]
  expect edges.filter(edge => not edge.is_border())
    == [Edge { low: 1, high: 2, first: 0, second: 1 }]
}
