import handles { BadCorner, Mesh, PinchedEdge, PinchedVertex, Surface }
import ../helpers/model { FaultKind }
import ../helpers/shapes

fn refusal(mesh: Mesh) -> Text {
  _ = Surface(mesh) catch fault { return "{fault}" }
  "accepted"
}

test "a vertex that doesn't exist is refused" {
  vertex = each(-1, 4, Int.min_value(), Int.max_value())
  mesh = Mesh { vertex_count: 4, triangles: [[0, 1, 2], [2, vertex, 3]] }
  expect Surface(mesh) fails :no_such_vertex(BadCorner { triangle: 1, vertex })
  expect refusal(mesh) == "triangle 1 uses vertex {vertex}, which doesn't exist"
}

test "a triangle that uses a vertex twice is refused" {
  mesh = Mesh { vertex_count: 2, triangles: [each([1, 1, 0], [1, 0, 1], [0, 1, 1], [1, 1, 1])] }
  expect Surface(mesh) fails :repeated_vertex(BadCorner { triangle: 0, vertex: 1 })
  expect refusal(mesh) == "triangle 0 uses vertex 1 more than once"
}

test "three triangles on one edge are refused" {
  mesh = Mesh { vertex_count: 6, triangles: [[1, 2, 0], [2, 1, 3], [0, 2, 5], [4, 2, 1]] }
  expect Surface(mesh) fails :pinched_edge(PinchedEdge { ends: (1, 2), triangles: [0, 1, 3] })
  expect refusal(mesh) == "triangles [0, 1, 3] pinch at edge 1-2"
}

test "two triangles that share only a vertex are refused" {
  mesh = Mesh { vertex_count: 5, triangles: [[0, 1, 2], [3, 2, 4]] }
  expect Surface(mesh) fails :pinched_vertex(PinchedVertex { vertex: 2, triangles: [0, 1] })
  expect refusal(mesh) == "triangles [0, 1] pinch at vertex 2"
}

test "a closed surface that touches itself at a vertex is refused" {
  var mesh = shapes.torus(6, 6)
  for edit corners in mesh.triangles {
    if corners.find(21) is some(corner) { corners[corner] = 0 }
  }

  expect Surface(mesh) fails :pinched_vertex(PinchedVertex { vertex: 0, triangles: [0, 28] })
}

test "a one-sided surface is refused with a Möbius strip that it contains" {
  one_sided = each(shapes.mobius_strip(6, 3), shapes.klein_bottle(5, 4), shapes.projective_plane())
  mesh = shapes.side_by_side([shapes.torus(3, 3), one_sided])
  _ = Surface(mesh) catch :one_sided(ring) {
    expect model.is_mobius_strip(mesh, ring)
    expect refusal(mesh) == "triangles {ring} form a one-sided strip"
    return
  }

  expect false
}

// A mesh that has just one kind of fault.
fn spoiled_by(kind: FaultKind) -> Mesh {
  match kind {
    :bad_corner => Mesh { vertex_count: 2, triangles: [each([0, 1, 1], [0, 1, 99])] }
    :pinched_edge => Mesh { vertex_count: 5, triangles: [[0, 1, 2], [0, 1, 3], [0, 1, 4]] }
    :pinched_vertex => Mesh { vertex_count: 5, triangles: [[0, 1, 2], [2, 3, 4]] }
    :one_sided => shapes.mobius_strip(5, 1)
  }
}

test "a mesh with two kinds of fault is refused for the earlier kind, wherever that is" {
  kinds = [each(FaultKind.all), each(FaultKind.all)]
  _ = Surface(shapes.side_by_side(kinds.map(spoiled_by))) catch fault {
    expect model.kind_of(fault) == kinds.min_by(kind => Int(kind))
    return
  }

  expect false
}
