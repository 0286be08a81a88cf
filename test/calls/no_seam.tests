// Tests of the edges that a `NoSeam` lists.

import handles { BadEdge, Cut, Mesh, NoSeam, Surface }
import random
import ../helpers/inputs
import ../helpers/model
import ../helpers/pairs { Pair, edges_of, edges_where, triangles_by_edge }
import ../helpers/shapes
import ../helpers/soundness { expect_sound_cut }

fn refusal_of(surface: Surface, spared: [Pair]) -> NoSeam? {
  _ = surface.cut_sparing(spared) catch NoSeam(refusal) { return refusal }
  none
}

fn without(spared: [Pair], freed: [Pair]) -> List<Pair> {
  spared.filter(edge => not freed.has(edge))
}

// Returns the edges that are listed for a connected mesh, after trying it again without them.
fn blockers(mesh: Mesh, spared: [Pair]) -> List<Pair> {
  surface = Surface(mesh)
  listed = (refusal_of(surface, spared) else panic("the list wasn't refused")).edges
  rest = without(spared, listed)
  expect refusal_of(surface, rest) is none
  for edge in listed { expect refusal_of(surface, rest + [edge]) is not none }
  listed
}

// The edges of a grid whose ends both have an x and a y in a range.
fn label(mesh: Mesh, row_size: Int, low: Int, high: Int) -> List<Pair> {
  edges_where(mesh, ((a, b)) => {
    [a % row_size, a / row_size, b % row_size, b / row_size].all(at => low <= at <= high)
  })
}

test "a label with a hole is refused with a way to the hole" {
  mesh = shapes.sheet_with_hole()
  expect 1 <= blockers(mesh, label(mesh, 6, 1, 4)).size <= 2
}

test "a label with two holes is refused with a way to each" {
  set_time_limit(120s)
  var mesh = shapes.sheet(40, 40)
  for x in [24, 15] { _ = mesh.triangles.remove(2 * (20 * 40 + x)) }
  expect 10 <= blockers(mesh, label(mesh, 41, 10, 30)).size <= 20
}

test "a band is refused with one edge across it, however it's listed" {
  mesh = shapes.torus(4, 6)
  band = edges_where(mesh, ((a, b)) => 8 <= a and b < 16)
  listed = blockers(mesh, band)
  expect band.size == 16 and listed.map(((a, b)) => (a / 4, b / 4)) == [(2, 3)]
  for list in [band.reversed(), band.map(((a, b)) => (b, a)), band + band] {
    expect refusal_of(Surface(mesh), list)?.edges == listed
  }
}

test "a sphere is refused with what its slit lacks" {
  mesh = shapes.tetrahedron()
  ends = blockers(mesh, edges_of(mesh)).flat_map(((a, b)) => [a] + [b])
  expect ends.size == 4 and Set.of(ends).size == 3

  listed = blockers(mesh, edges_where(mesh, edge => edge != (2, 3)))
  expect listed.size == 1 and listed != [(0, 1)]
}

test "only the refused component's edges are listed" {
  mesh = shapes.side_by_side([shapes.tetrahedron(), shapes.tetrahedron()])
  refusal = refusal_of(Surface(mesh), edges_of(mesh)) else panic("it's refused")
  expect refusal.component == 0 and refusal.edges.size == 2
  expect refusal.edges.all(((_, b)) => b < 4)
}

test "a torus that's wholly spared is refused with a whole seam, but a bad pair comes first" {
  surface = Surface(shapes.torus(4, 6))
  all = edges_of(surface.mesh)
  listed = blockers(surface.mesh, all)
  expect listed
    == [(0, 1), (0, 3), (1, 2), (2, 3), (2, 7), (2, 21), (7, 8), (8, 13), (13, 17), (17, 21)]

  cut = surface.cut_sparing(without(all, listed))
  expect cut.seam.map(edge => edge.ends).sorted() == listed
  expect cut.loops.map(ring => ring.cost) == [4.0, 6.0]
  expect surface.cut_sparing_by(all + [(5, 5)], (_, _) => -1.0) fails BadEdge { ends: (5, 5) }
}

// This is README.md's example.
fn cut_sparing_most(surface: Surface, take spared: List<(Int, Int)>) -> Cut {
  loop {
    return surface.cut_sparing(spared) catch NoSeam(refusal) {
      freed = Set.of(refusal.edges)
      spared.retain(((a, b)) => not freed.has((min(a, b), max(a, b))))
      continue
    }
  }
}

test "trying again opens each component in turn" {
  mesh = shapes.side_by_side([shapes.tetrahedron(), shapes.tube(3, 2)])
  spared = edges_of(mesh).map(((a, b)) => (b, a))
  expect cut_sparing_most(Surface(mesh), spared).seam.size == 4
}

test "freeing what's listed opens the component, and none of it is needless" (seed: u32) {
  mesh = if seed % 4 == 0 { inputs.tangle(seed) } else { inputs.random_surface(seed) }
  surface = Surface(mesh)
  var spared = inputs.random_share(edges_of(mesh), seed), opened = -1
  while refusal_of(surface, spared) is some(refusal) {
    piece = model.components(mesh)[refusal.component]
    listed = refusal.edges
    expect refusal.component > replace(edit opened, refusal.component)
    expect listed.is_sorted() and Set.of(listed).size == listed.size
    expect listed.all(edge => spared.has(edge) and triangles_by_edge(piece).has(edge))
    expect refusal_of(surface, spared.reversed() + spared.map(((a, b)) => (b, a))) == refusal

    spared = without(spared, listed)
    expect model.can_open(piece, spared)
    for edge in listed { expect not model.can_open(piece, spared + [edge]) }
  }

  expect_sound_cut(mesh, spared, surface.cut_sparing(spared))
}

test "the costs make no difference to what's listed" (seed: u32) {
  surface = Surface(inputs.random_surface(seed))
  spared = edges_where(surface.mesh, ((a, b)) => (a + b) % 4 != 0)
  _ = surface.cut_sparing_by(
    spared,
    (a, b) => inputs.random_cost(seed, a, b),
  ) catch NoSeam(refusal) {
    expect refusal == refusal_of(surface, spared)
    return
  }

  expect refusal_of(surface, spared) is none
}

// Each hole or tunnel could get a straight way out of the label, and a tunnel needs 6 edges more.
test "no more edges are listed than twice what a plain answer needs" (seed: u32) {
  var rng = random.new(seed), plain = 0
  (columns, start) = if seed % 2 == 0 {
    (20, shapes.torus(20, 20))
  } else {
    (19, shapes.sheet(19, 19))
  }

  var mesh = start, holes = List<Int>()
  for (x, y) in rng.sample([(4, 4), (10, 4), (4, 8), (10, 8), (4, 12), (10, 12), (7, 15)], 3) {
    first = 2 * (y * columns + x)
    plain += min(min(x, y) - 2, 17 - max(x, y))
    if rng.chance(0.5) {
      holes.push(first)
    } else {
      shapes.add_tunnel(edit mesh, first, first + 6)
      plain += 6
    }
  }

  for hole in reverse holes.sorted() { _ = mesh.triangles.remove(hole) }
  listed = refusal_of(Surface(mesh), label(mesh, 20, 2, 17))?.edges else []
  expect 0 < listed.size <= 2 * plain
}
