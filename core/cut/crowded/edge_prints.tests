import ../../../handles { Surface }
import ../../../test/helpers/inputs
import ../../../test/helpers/model
import ../../../test/helpers/shapes
import ../../fixtures { Site, edge_loop_through }

test "a loop's fingerprint is blank just if it can be made from the bundle and the borders" (
  seed: u32,
) {
  mesh = inputs.random_surface(seed)
  site = Site(mesh, (_, _) => 1.0)
  terrain = site.terrain()
  loops = Surface(mesh).cut().loops.filter(ring => ring.around == :handle)
  var bundle = Bundle(terrain)
  for ring in loops[..loops.size / 2] { bundle.offer(edge_loop_through(terrain, ring.vertices)) }
  expect bundle.loops.size == loops.size / 2

  prints = fingerprint_edges(terrain, bundle)
  var span = model.Span(mesh)
  for border in terrain.borders { _ = span.add(border.vertices) }
  for ring in loops[..loops.size / 2] { _ = span.add(ring.vertices) }
  for piece in model.components(mesh) {
    for walk in model.walks_from(piece, piece.triangles[0][0], (_, _) => 1.0) {
      var wider = copy span
      expect print_of(edge_loop_through(terrain, walk), prints).is_blank() != wider.add(walk)
    }
  }
}

test "loops that go the same way around have the same fingerprint" {
  site = Site(shapes.torus(3, 3), (_, _) => 1.0)
  terrain = site.terrain()
  prints = fingerprint_edges(terrain, Bundle(terrain))
  rings: List<List<Int>> = [[0, 1, 2], [3, 4, 5], [0, 3, 6], [0, 4, 8]]
  [row, next_row, column, diagonal] = rings.map(
    ring => print_of(edge_loop_through(terrain, ring), prints)
  ) else panic("there are four")
  expect row == next_row and row != column and diagonal == row.plus(column)
}
