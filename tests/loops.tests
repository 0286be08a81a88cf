import handles { Cut, Mesh, Surface }
import ./model
import ./shapes

fn expect_sound_loops(mesh: Mesh, cut: Cut) {
  pieces = model.components(mesh)
  expect cut.loops.all(ring => 0 <= ring.component < pieces.size)
  for number, (handle_count, _) in model.counts(mesh) {
    rings = cut.loops.filter(ring => ring.component == number).map(ring => ring.vertices)
    expect rings.size == 2 * handle_count
    expect rings.all(ring => model.is_simple_loop(pieces[number], ring))

    // They'd be independent even if the borders were filled in.
    borders = Surface(mesh).components[number].borders
    expect model.rank(pieces[number], borders + rings)
      == model.rank(pieces[number], borders) + rings.size
  }
}

test "a torus gets one loop each way around" {
  loops = Surface(shapes.torus(5, 9)).cut().loops
  expect loops.map(ring => ring.vertices.size).sorted() == [5, 9]
  expect loops.all(ring => ring.cost == F64(ring.vertices.size))
}

test "a sphere and a disk have no loops" {
  expect Surface(each(shapes.tetrahedron(), shapes.sheet(2, 2))).cut().loops.is_empty()
}

test "a random surface gets two independent loops for each handle" (seed: u32) {
  mesh = shapes.random_surface(seed)
  expect_sound_loops(mesh, Surface(mesh).cut())
}

test "a loop that meets a border goes the short way around it" {
  // The hole is 3 squares by 1, so going past it takes at most 3 edges more than going straight.
  var mesh = shapes.torus(12, 12)
  corner = 2 * each(0, 30, 77, 141)
  mesh.triangles.remove_range(corner, corner + 6)
  expect Surface(mesh).cut().loops.all(ring => 12 <= ring.vertices.size <= 15)
}

test "the model tells a loop that can shrink from one that can't" {
  torus = shapes.torus(3, 3)
  expect model.rank(torus, [[0, 1, 4, 3]]) == 0
  expect model.rank(torus, [[0, 1, 2], [3, 4, 5]]) == 1
  expect model.rank(torus, [[0, 1, 2], [0, 3, 6], [0, 4, 8]]) == 2
}
