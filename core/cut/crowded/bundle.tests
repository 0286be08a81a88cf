import ../../../test/helpers/shapes
import ../../fixtures { Site, edge_loop_through, vertices_of }
import ../../surface/mesh { Mesh }
import ../loops { Tracer }
import ../trees { assign_roles }

// These are on a 4 by 4 torus.
const row: List<Int> = [0, 1, 2, 3]
const next_row: List<Int> = [4, 5, 6, 7]
const column: List<Int> = [0, 4, 8, 12]

fn bundle_of(terrain: Terrain, rings: [List<Int>]) -> Bundle {
  var bundle = Bundle(terrain)
  for ring in rings { bundle.offer(edge_loop_through(terrain, ring)) }
  bundle
}

fn fitting(mesh: Mesh, rings: [List<Int>]) -> Int {
  site = Site(mesh, (_, _) => 1.0)
  bundle_of(site.terrain(), rings).loops.size
}

test "a loop may meet each piece once, at a vertex or along a stretch" {
  torus = shapes.torus(4, 4)
  expect fitting(torus, [row, next_row, column]) == 3
  expect fitting(torus, [row, [0, 1, 5, 9, 13, 12]]) == 2
  expect fitting(torus, [row, [0, 5, 6, 2, 3]]) == 2
  expect fitting(torus, [row, [0, 5, 6, 2, 7, 4]]) == 1
  expect fitting(torus, [row, next_row, column, [2, 6, 10, 14]]) == 3
  expect fitting(torus, [row, row]) == 1
}

test "a border is a piece too" {
  sheet = shapes.sheet(3, 3)
  expect fitting(sheet, [[0, 1, 5]]) == 1
  expect fitting(sheet, [[1, 6, 7, 11, 10, 5]]) == 0
}

test "a loop may not take another's last edge" {
  // The first is a triangle, and each of the others is one of its neighbors.
  expect fitting(shapes.torus(4, 4), [[5, 6, 10], [5, 10, 9], [6, 11, 10], [1, 6, 5]]) == 3
}

test "the loops that add nothing to those before them are dropped" {
  site = Site(shapes.torus(4, 4), (_, _) => 1.0)
  terrain = site.terrain()
  var bundle = bundle_of(terrain, [[9, 10, 14], next_row, row, column])
  expect bundle.loops.size == 4
  bundle.keep_independent(terrain)
  expect bundle.loops.map(vertices_of) == [next_row, column]
}

test "a tree that starts with a bundle's edges has its loops" {
  // The other edges cost more, so that no other loop ties with these.
  rings: List<List<Int>> = [[5, 6, 7, 4], [2, 6, 10, 14]]
  site = Site(shapes.torus(4, 4), (a, b) => {
    if rings.any(ring => ring.has(a) and ring.has(b)) { 1.0 } else { 2.0 }
  })

  terrain = site.terrain()
  given = bundle_of(terrain, rings).tree_edges()
  roles = assign_roles(terrain, [each(0..16)], given)
  expect given.size == 6 and given.all(edge => roles[edge] == :tree)

  var traced = List<List<Int>>()
  for edge, role in roles {
    if role != :leftover { continue }
    traced.push(Tracer(terrain, roles).loop_through(terrain, edge).vertices.sorted())
  }

  expect traced.sorted() == rings.map(ring => ring.sorted()).sorted()
}
