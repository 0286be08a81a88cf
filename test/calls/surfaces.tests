import handles { Mesh, Surface }
import sim
import tasks
import ../helpers/inputs
import ../helpers/model
import ../helpers/pairs { border_edges, ring_edges, triangles_by_edge }
import ../helpers/shapes

test "components are numbered in the order of their first triangles" {
  surface = Surface(Mesh { vertex_count: 8, triangles: [[5, 6, 7], [0, 1, 2], [7, 6, 4]] })
  expect [0, 1, 2].map(triangle => surface.component_of(triangle)) == [0, 1, 0]
}

test "each of many components has a number of its own" {
  surface = Surface(shapes.side_by_side(List.filled(5, shapes.pillow())))
  expect List.filled_by(10, i => surface.component_of(i)) == [0, 0, 1, 1, 2, 2, 3, 3, 4, 4]
}

test "asking about a triangle that isn't there panics" {
  sim.allow_panics(2)
  surface = Surface(shapes.pillow())
  triangle = each(-1, 2)
  expect tasks.isolated(() => surface.component_of(triangle)) fails tasks.StopReport { .. }
  expect tasks.isolated(() => surface.is_flipped(triangle)) fails tasks.StopReport { .. }
}

test "mixed winding is accepted, and the triangles that disagree are known" {
  var mesh = shapes.side_by_side([shapes.torus(3, 3), shapes.tetrahedron()])
  for triangle in [4, 18] { mesh.triangles[triangle].reverse() }
  surface = Surface(mesh)
  expect List.filled_by(22, i => i).filter(i => surface.is_flipped(i)) == [4, 19, 20, 21]
}

// Returns the handles and borders of each component.
fn counts(mesh: Mesh) -> List<(Int, Int)> {
  Surface(mesh).components.map(component => (component.handle_count, component.borders.size))
}

test "familiar surfaces have their handles and borders" {
  expect counts(shapes.pillow()) == [(0, 0)]
  expect counts(shapes.tetrahedron()) == [(0, 0)]
  expect counts(shapes.sheet(3, 2)) == [(0, 1)]
  expect counts(shapes.tube(3, 2)) == [(0, 2)]
  expect counts(shapes.torus(3, 4)) == [(1, 0)]
}

test "a surface's counts are the totals of its components'" {
  var pretzel = shapes.torus(8, 8)
  shapes.add_tunnel(edit pretzel, 0, 72)
  _ = pretzel.triangles.remove(40)
  mesh = shapes.side_by_side([shapes.tube(4, 1), pretzel, shapes.torus(3, 3)])
  expect counts(mesh) == [(0, 2), (2, 1), (1, 0)]
  expect Surface(mesh).handle_count() == 3 and Surface(mesh).border_count() == 3
}

test "unused vertices count for nothing" {
  expect counts(Mesh { vertex_count: each(0, 5), triangles: [] }).is_empty()
  expect counts(Mesh { ..shapes.torus(3, 3), vertex_count: 11 }) == [(1, 0)]
}

test "a border runs the way that its component's first triangle is wound" {
  square = Surface(Mesh { vertex_count: 4, triangles: [[2, 1, 0], each([0, 3, 2], [0, 2, 3])] })
  expect square.components[0].borders == [[0, 3, 2, 1]]
}

// Expects the package to accept or refuse a mesh as the model does, and to describe it truly.
fn expect_agreement(mesh: Mesh) {
  surface = Surface(mesh) catch fault {
    expect model.first_fault(mesh) == model.kind_of(fault) and model.shows(mesh, fault)
    return
  }

  expect model.is_orientable_surface(mesh)
  expect counts(mesh) == model.counts(mesh)
  for number, piece in model.components(mesh) {
    traced = surface.components[number].borders.flat_map(border => ring_edges(border))
    expect traced.sorted() == border_edges(piece).sorted()
    for triangle, corners in mesh.triangles {
      expect (surface.component_of(triangle) == number) == piece.triangles.has(corners)
    }
  }

  for (a, b), sides in triangles_by_edge(mesh) {
    [s, t] = sides else continue
    clash = model.runs(mesh.triangles[s], a, b) == model.runs(mesh.triangles[t], a, b)
    expect clash == (surface.is_flipped(s) != surface.is_flipped(t))
  }
}

test "every mesh on five vertices is judged as the model judges it" {
  for mesh in inputs.small_meshes() { expect_agreement(mesh) }
}

type FewVertices = Int where -1 <= it <= 7

test "any triangles are judged as the model judges them" (corners: List<[FewVertices; 3]>) {
  expect_agreement(Mesh { vertex_count: 7, triangles: corners.map(([a, b, c]) => [a, b, c]) })
}

test "a random surface is described as the model describes it" (seed: u32) {
  expect_agreement(inputs.random_surface(seed))
}

test "a damaged surface is judged as the model judges it" (seed: u32, first: u8, second: u8) {
  var mesh = inputs.random_surface(seed)
  s = Int(first) % mesh.triangles.size
  t = Int(second) % mesh.triangles.size
  match seed % 3 {
    0 => mesh.triangles[s][0] = mesh.triangles[t][0]
    1 => mesh.triangles.retain(corners => corners[0] != first and corners[1] != second)
    else => shapes.add_tunnel(edit mesh, s, t)  // Mixed winding makes half of these one-sided.
  }

  expect_agreement(mesh)
}
