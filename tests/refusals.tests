import handles { BadCorner, Mesh, PinchedEdge, Surface }
import ./model
import ./shapes

fn refusal(mesh: Mesh) -> Text {
  _ = Surface(mesh) catch fault { return "{fault}" }
  "accepted"
}

test "a vertex that doesn't exist is refused" {
  vertex = each(-1, 4, Int.min_value(), Int.max_value())
  mesh = Mesh { vertex_count: 4, triangles: [[0, 1, 2], [2, vertex, 3]] }
  expect Surface(mesh) fails :no_such_vertex(BadCorner { triangle: 1, vertex })
  expect refusal(mesh) == "triangle 1 uses vertex {vertex}, which doesn't exist"
}

test "a triangle that uses a vertex twice is refused" {
  mesh = Mesh { vertex_count: 2, triangles: [each([1, 1, 0], [1, 0, 1], [0, 1, 1], [1, 1, 1])] }
  expect Surface(mesh) fails :repeated_vertex(BadCorner { triangle: 0, vertex: 1 })
  expect refusal(mesh) == "triangle 0 uses vertex 1 more than once"
}

test "three triangles on one edge are refused" {
  mesh = Mesh { vertex_count: 6, triangles: [[1, 2, 0], [2, 1, 3], [0, 2, 5], [4, 2, 1]] }
  expect Surface(mesh) fails :pinched_edge(PinchedEdge { ends: (1, 2), triangles: [0, 1, 3] })
  expect refusal(mesh) == "the surface is pinched at edge 1-2, where triangles [0, 1, 3] meet"
}

test "a one-sided surface is refused with a Möbius strip that it contains" {
  one_sided = each(shapes.mobius_strip(6, 3), shapes.klein_bottle(5, 4), shapes.projective_plane())
  mesh = shapes.side_by_side([shapes.torus(3, 3), one_sided])
  _ = Surface(mesh) catch :one_sided(ring) {
    expect model.is_mobius_strip(mesh, ring)
    expect refusal(mesh) == "the surface is one-sided, since triangles {ring} form a Möbius strip"
    return
  }

  expect false
}
