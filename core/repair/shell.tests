import ../../test/helpers/inputs
import ../../test/helpers/model
import ../../test/helpers/pairs { border_edges, ring_edges }
import ../../test/helpers/shapes
import ../fixtures { shell_of, sides_through }

fn expect_closed(shell: Shell) {
  for number, side in shell.sides {
    expect shell.sides[side.twin]
      == Side { from: shell.end_of(number), twin: number, cost: side.cost }
  }

  for vertex in 0..shell.vertices.size {
    exits = shell.sides_from(vertex).list()
    expect exits.all(side => shell.sides[side].from == vertex)
    expect exits.size == shell.sides.count(side => side.from == vertex)
  }
}

test "a shell has no border, keeps the costs and gives its mesh back" (seed: u32) {
  mesh = inputs.random_surface(seed)
  shell = shell_of(mesh, (a, b) => inputs.random_cost(seed, a, b))
  expect_closed(shell)
  expect shell.to_mesh().mesh == mesh
  for number, side in shell.sides[..3 * mesh.triangles.size] {
    expect side.cost == inputs.random_cost(seed, side.from, shell.end_of(number))
  }
}

test "closing a torus's row leaves a sphere, with a fan around each centre" {
  var shell = shell_of(shapes.torus(4, 6), (_, _) => 1.0)
  centres = shell.close(sides_through(shell, [4, 5, 6, 7])).centres
  expect_closed(shell)

  capped = shell.to_mesh()
  expect model.is_orientable_surface(capped.mesh) and model.counts(capped.mesh) == [(0, 0)]
  expect capped.origins[24..].filter_map(origin => origin).sorted() == [4, 5, 6, 7]
  expect centres.map(centre => capped.mesh.triangles.count(t => t.has(centre))) == [4, 4]
}

test "a border keeps its vertices when a loop touches it or runs along it" {
  var mesh = shapes.torus(4, 6)
  hole = mesh.triangles.remove(each(0..16))
  var shell = shell_of(mesh, (_, _) => 1.0)
  _ = shell.close(sides_through(shell, each([4, 5, 6, 7], [7, 6, 5, 4])))

  capped = shell.to_mesh().mesh
  expect model.is_orientable_surface(capped) and model.counts(capped) == [(0, 1)]
  expect border_edges(capped).sorted() == ring_edges(hole).sorted()
}
