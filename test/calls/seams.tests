import handles { Surface }
import ../helpers/inputs
import ../helpers/shapes
import ../helpers/soundness { expect_sound_seam }

test "the seam and the borders hold every loop, and only a sphere has dead ends" (seed: u32) {
  mesh = inputs.random_surface(seed)
  expect_sound_seam(mesh, Surface(mesh).cut())
  expect_sound_seam(mesh, Surface(mesh).cut_by((a, b) => inputs.random_cost(seed, a, b)))
}

test "a disk needs no seam" { expect Surface(shapes.sheet(4, 3)).cut().seam.is_empty() }

test "a tube is cut along the cheapest path between its borders" {
  expect Surface(shapes.tube(5, 3)).cut().seam.size == 3

  cut = Surface(shapes.tube(5, 3))
    .cut_by((a, b) => if a % 5 == 2 and b % 5 == 2 { 1.0 } else { 2.0 })
  expect cut.seam.map(edge => edge.ends) == [(2, 7), (7, 12), (12, 17)]
}

test "a sphere is slit along the cheapest two edges that meet" {
  // The edges 0-1 and 2-3 are the cheapest, but they don't meet.
  costs = Map.of_pairs([((0, 1), 2.0), ((2, 3), 1.0), ((1, 3), 3.0)])
  cut = Surface(shapes.tetrahedron()).cut_by((a, b) => costs.get((a, b)) else 9.0)
  expect cut.seam.map(edge => edge.ends) == [(1, 3), (2, 3)]
}
