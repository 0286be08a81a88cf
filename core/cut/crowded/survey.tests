import ../../../test/helpers/shapes
import ../../fixtures { Site, edge_loop_through, vertices_of }
import ../../surface/mesh { Mesh }
import ./bundle { Bundle }
import ./edge_prints { fingerprint_edges }

// Returns the loops that a survey finds, once the bundle has some.
fn found_on(mesh: Mesh, is_wanted: [Bool], held: [List<Int>] = []) -> List<List<Int>> {
  site = Site(mesh, (_, _) => 1.0)
  terrain = site.terrain()
  var bundle = Bundle(terrain), search = EdgeSearch(mesh.vertex_count)
  for ring in held { bundle.offer(edge_loop_through(terrain, ring)) }
  survey(terrain, fingerprint_edges(terrain, bundle), is_wanted, edit search).map(vertices_of)
}

test "a survey finds the shortest loop that the bundle lacks, and none that's much longer" {
  torus = shapes.torus(4, 20)
  expect found_on(torus, [true]).map(ring => ring.size) == [4]
  expect found_on(torus, [true], [[0, 1, 2, 3]]).map(ring => ring.size) == [20]
}

test "it finds each small tunnel's loops, however far apart they are" {
  var mesh = shapes.sheet(40, 40)
  for square in [205, 830, 1410] { shapes.add_tunnel(edit mesh, 2 * square, 2 * square + 6) }
  expect found_on(mesh, [true]).count(ring => ring.size <= 4) >= 6
}

test "it keeps to the components that are wanted" {
  mesh = shapes.side_by_side([shapes.torus(3, 12), shapes.torus(4, 16), shapes.tetrahedron()])
  expect found_on(mesh, [false, true, true]).map(ring => ring.size) == [4]
}
