// Edge 1 is left out, so nodes 0 to 3 make one tree and nodes 4 and 5 another.
fn sample() -> Graph {
  links = [(2, 0), (3, 4), (0, 1), (1, 3), (5, 4)]
  Graph(6, links.size, edge => if edge == 1 { none } else { links[edge] })
}

test "a graph lists each edge at both of its ends" {
  graph = sample()
  expect graph.arcs_from(0) == [Arc { edge: 0, to: 2 }, Arc { edge: 2, to: 1 }]
  expect graph.arcs_from(4) == [Arc { edge: 4, to: 5 }]
}

test "a forest finishes one tree before it starts the next" {
  expect Forest(sample()).order == [0, 2, 1, 3, 4, 5]
}

test "a path climbs only as far as it has to" {
  forest = Forest(sample())
  expect forest.path(2, 3).map(arc => (arc.edge, arc.to)) == [(0, 0), (2, 1), (3, 3)]
  expect forest.path(3, 1) == [Arc { edge: 3, to: 1 }]
  expect forest.path(5, 5).is_empty()
}
