import handles { Mesh, Surface }
import ./shapes

test "components are numbered in the order of their first triangles" {
  surface = Surface(Mesh { vertex_count: 8, triangles: [[5, 6, 7], [0, 1, 2], [7, 6, 4]] })
  expect [0, 1, 2].map(triangle => surface.component_of(triangle)) == [0, 1, 0]
}

test "mixed winding is accepted, and the triangles that disagree are known" {
  var mesh = shapes.side_by_side([shapes.torus(3, 3), shapes.tetrahedron()])
  for triangle in [4, 18] { mesh.triangles[triangle].reverse() }
  surface = Surface(mesh)
  expect List.filled_by(22, i => i).filter(i => surface.is_flipped(i)) == [4, 19, 20, 21]
}
