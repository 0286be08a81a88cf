// The cases that the owner gave for closing tunnels.

import handles { BadCost, BadLimit, Mesh, Repair, Surface }
import ../helpers/frames
import ../helpers/model
import ../helpers/pairs { edges_of }
import ../helpers/shapes

// The vertices, triangles, handles and borders of a repaired surface.
fn totals(repair: Repair) -> [Int; 4] {
  surface = repair.repaired
  mesh = surface.mesh
  [mesh.vertex_count, mesh.triangles.size, surface.handle_count(), surface.border_count()]
}

fn costs(repair: Repair) -> List<F64> { repair.tunnels.map(tunnel => tunnel.cost) }

fn expect_unchanged(repair: Repair, mesh: Mesh) {
  expect repair.repaired.mesh == mesh and repair.tunnels.is_empty()
  expect repair.origins == List<Int?>.filled_by(mesh.vertex_count, vertex => vertex)
}

// Runs a tube between the first triangles of each pair of squares.
fn with_tubes(take mesh: Mesh, squares: [(Int, Int)]) -> Mesh {
  for (near, far) in squares { shapes.add_tunnel(edit mesh, 2 * near, 2 * far) }
  mesh
}

test "a torus is closed along a row once the limit allows it" {
  surface = Surface(shapes.torus(4, 6))
  expect_unchanged(surface.repair(3.5), surface.mesh)

  repair = surface.repair(4.0)
  expect costs(repair) == [4.0] and totals(repair) == [30, 56, 0, 0]
  expect Set.of(repair.tunnels[0].vertices.map(vertex => vertex / 4)).size == 1
  for triangle in 0..56 { expect not repair.repaired.is_flipped(triangle) }
  expect model.counts(repair.repaired.cut().opened.mesh) == [(0, 1)]
}

test "a cheaper loop is closed, though it has more edges" {
  repair =
    Surface(shapes.torus(4, 6)).repair_by(10.0, (a, b) => if a % 4 == b % 4 { 1.0 } else { 2.0 })
  expect costs(repair) == [6.0] and totals(repair) == [32, 60, 0, 0]
  expect Set.of(repair.tunnels[0].vertices.map(vertex => vertex % 4)).size == 1
}

test "a loop may run along a border" {
  var mesh = shapes.torus(4, 6)
  expect mesh.triangles.remove(0) == [0, 1, 5]
  repair = Surface(mesh).repair_by(2.0, (_, high) => if high < 4 { 0.5 } else { 1.0 })
  expect costs(repair) == [2.0] and totals(repair) == [30, 55, 0, 1]
  expect repair.tunnels[0].vertices.sorted() == [0, 1, 2, 3]
  border = repair.repaired.components[0].borders[0]
  expect border.filter_map(vertex => repair.origins[vertex]).sorted() == [0, 1, 5]
}

test "a border isn't a tunnel" {
  var mesh = shapes.torus(8, 8)
  expect mesh.triangles.remove(0) == [0, 1, 9]
  expect_unchanged(Surface(mesh).repair(7.0), mesh)
}

test "the last neck between two parts is left" {
  tori = shapes.side_by_side([shapes.torus(8, 8), shapes.torus(8, 8)])
  surface = Surface(with_tubes(tori, [(0, 64), (4, 68), (32, 96)]))
  expect totals(surface.repair(0.0)) == [128, 268, 4, 0]

  repair = surface.repair(3.0)
  expect costs(repair) == [3.0, 3.0] and totals(repair) == [138, 280, 2, 0]
  expect repair.repaired.components.size == 1
}

test "a small limit closes a torus's tubes, and an infinite one leaves a sphere" {
  surface = Surface(with_tubes(shapes.torus(20, 20), [(0, 3), (210, 213)]))
  repair = surface.repair(3.0)
  expect costs(repair) == [3.0, 3.0] and totals(repair) == [410, 820, 1, 0]

  whole = surface.repair(F64.infinity())
  expect whole.tunnels.size == 3
    and costs(whole)[..2] == [3.0, 3.0]
    and totals(whole) is [_, _, 0, 0]
  expect whole.repaired.components.size == 1
}

test "every tube in a narrow ribbon is closed" {
  squares = List.filled_by(10, i => (20 * i + 8, 20 * i + 11))
  repair = Surface(with_tubes(shapes.sheet(200, 2), squares)).repair(3.0)
  expect costs(repair) == List.filled(10, 3.0) and totals(repair) == [653, 900, 0, 1]
  expect repair.repaired.components[0].borders[0].size == 404
}

test "a bad limit is refused before any cost is asked for" {
  surface = Surface(each(shapes.torus(4, 6), Mesh { vertex_count: 0, triangles: [] }))
  limit = each(-1.0, 0.0 / 0.0, -F64.infinity())
  expect surface.repair(limit) fails BadLimit { .. }
  expect surface.repair_by(limit, (_, _) => panic("a cost was asked for")) fails BadLimit { .. }
  expect "{BadLimit { limit: -1.0 }}" == "the limit is -1, but a limit has to be 0 or more"
}

test "a bad cost is refused" {
  cost = each(-1.0, 0.0 / 0.0, F64.infinity())
  expect Surface(shapes.torus(4, 6)).repair_by(4.0, (a, b) => {
    if (a, b) == (5, 6) { cost } else { 1.0 }
  }) fails BadCost { ends: (5, 6), .. }
}

test "each edge's cost is asked for once, with its lower vertex first" {
  mesh = each(shapes.torus(4, 6), shapes.sheet(2, 2))
  var asked = List<(Int, Int)>()
  _ = Surface(mesh).repair_by(4.0, (a, b) => {
    asked.push((a, b))
    1.0
  })

  expect asked.sorted() == edges_of(mesh).sorted()
}

test "if every edge is free, the loop with the fewest edges is closed" {
  zero = each(0.0, -0.0)
  repair = Surface(shapes.torus(4, 6)).repair_by(zero, (_, _) => zero)
  expect costs(repair) == [0.0] and repair.tunnels[0].vertices.size == 4
}

test "a mesh with no triangles comes back unchanged" {
  mesh = Mesh { vertex_count: each(0, 3), triangles: [] }
  expect_unchanged(Surface(mesh).repair(each(0.0, F64.infinity())), mesh)
}

test "unused vertices keep their numbers, and the centres come after them" {
  repair = Surface(Mesh { ..shapes.torus(4, 6), vertex_count: 30 }).repair(4.0)
  expect totals(repair) == [36, 56, 0, 0]
  for vertex in 24..30 { expect repair.origins[vertex] == vertex }
  expect repair.tunnels.map(tunnel => tunnel.centres) == [[30, 31]]
}

test "the caps are wound like the first triangle, even if no other is" {
  var mesh = shapes.torus(4, 6)
  mesh.triangles[0].reverse()
  repaired = Surface(mesh).repair(4.0).repaired
  expect repaired.mesh.triangles.size == 48 + 8
  for triangle in 0..56 { expect repaired.is_flipped(triangle) == (1 <= triangle < 48) }
}

test "a loop whose cost overflows is closed only under an infinite limit" {
  surface = Surface(shapes.torus(4, 6))
  expect_unchanged(surface.repair_by(F64.max_value(), (_, _) => F64.max_value()), surface.mesh)
  expect costs(surface.repair_by(F64.infinity(), (_, _) => F64.max_value())) == [F64.infinity()]
}

test "a grille's bars are closed once the limit allows it, which leaves a sphere" {
  surface = Surface(frames.grille(3).shape().mesh)
  expect surface.mesh.vertex_count == 944 and surface.mesh.triangles.size == 1920
  expect_unchanged(surface.repair(7.0), surface.mesh)

  repair = surface.repair(8.0)
  expect costs(repair) == List.filled(9, 8.0) and totals(repair) == [1034, 2064, 0, 0]
  expect repair.repaired.components.size == 1
}
