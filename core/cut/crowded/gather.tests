import ../../../test/helpers/frames
import ../../../test/helpers/shapes
import ../../fixtures { Site, edge_loop_through, vertices_of }

test "a grille gets a tight loop around each hole, and around one bar for each" {
  var shape = frames.grille(3).shape()
  shape.shuffle(each(1, 2, 3))
  site = Site(shape.mesh, (a, b) => shape.distance(a, b))
  sizes = gather(site.terrain(), [18]).loops.map(ring => ring.arcs.size)
  expect sizes.sorted() == List.filled(9, 8) + List.filled(9, 16)
}

test "a loop keeps off the bundle, though it would be a little cheaper to touch it" {
  // The cheap edges lead from row 1 to vertex 1 and back.
  site = Site(shapes.torus(8, 8), (a, b) => if a == 1 and b >= 9 { 0.25 } else { 1.0 })
  terrain = site.terrain()
  var bundle = Bundle(terrain), search = EdgeSearch(64)
  prints = fingerprint_edges(terrain, bundle)
  touching = edge_loop_through(terrain, [13, 14, 15, 8, 9, 1, 10, 11, 12])
  var lane = Lane { width: 4, has: List.filled(64, false) }
  lane.lay_along(touching, terrain.graph)
  expect tighten(touching, lane, terrain, prints, bundle, edit search) is none

  bundle.offer(edge_loop_through(terrain, [56, 57, 1]))
  clear = tighten(touching, lane, terrain, prints, bundle, edit search)
  expect clear.map(ring => vertices_of(ring).sorted()) == [8, 9, 10, 11, 12, 13, 14, 15]
}
