import handles { Surface }

test "a ladder has a handle for each gap, and its known loops have the length that they should" {
  (thickness, gap) = (each(1, 2, 3), each(1, 6))
  shape = ladder(4, thickness, gap).shape()
  surface = Surface(shape.mesh)
  expect surface.handle_count() == 3 and surface.border_count() == 0
  expect shape.known.sum(((a, b)) => shape.distance(a, b)) == F64(3 * (2 * gap + 12))
}

test "so does a grille, however it's numbered" {
  var shape = grille(10).shape()
  shape.shuffle(1)
  expect shape.mesh.triangles.size == 16_368 and Surface(shape.mesh).handle_count() == 100
  expect shape.known.sum(((a, b)) => shape.distance(a, b)) == 2400.0
}
