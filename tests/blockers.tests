// Tests of the edges that a `NoSeam` lists.

import handles { Mesh, NoSeam, Surface }
import ./model { Pair }
import ./shapes
import ./sparing { edges_where, sheet_with_hole }

fn refusal_of(surface: Surface, spared: [Pair]) -> NoSeam? {
  _ = surface.cut_sparing(spared) catch NoSeam(refusal) { return refusal }
  none
}

fn without(spared: [Pair], freed: [Pair]) -> List<Pair> {
  spared.filter(edge => not freed.has(edge))
}

// Returns the edges that are listed for a connected mesh, after trying it again without them.
fn blockers(mesh: Mesh, spared: [Pair]) -> List<Pair> {
  surface = Surface(mesh)
  listed = (refusal_of(surface, spared) else panic("the list wasn't refused")).edges
  rest = without(spared, listed)
  expect refusal_of(surface, rest) is none
  for edge in listed { expect refusal_of(surface, rest + [edge]) is not none }
  listed
}

// The edges of a grid whose ends both have an x and a y in a range.
fn label(mesh: Mesh, row_size: Int, low: Int, high: Int) -> List<Pair> {
  edges_where(mesh, ((a, b)) => {
    [a % row_size, a / row_size, b % row_size, b / row_size].all(at => low <= at <= high)
  })
}

test "a label with a hole is refused with a way to the hole" {
  mesh = sheet_with_hole()
  expect 1 <= blockers(mesh, label(mesh, 6, 1, 4)).size <= 2
}

test "a label with two holes is refused with a way to each" {
  set_time_limit(120s)
  var mesh = shapes.sheet(40, 40)
  for x in [24, 15] { _ = mesh.triangles.remove(2 * (20 * 40 + x)) }
  expect 10 <= blockers(mesh, label(mesh, 41, 10, 30)).size <= 20
}

test "a band is refused with one edge across it, however it's listed" {
  mesh = shapes.torus(4, 6)
  band = edges_where(mesh, ((a, b)) => 8 <= a and b < 16)
  listed = blockers(mesh, band)
  expect band.size == 16 and listed.map(((a, b)) => (a / 4, b / 4)) == [(2, 3)]
  for list in [band.reversed(), band.map(((a, b)) => (b, a)), band + band] {
    expect refusal_of(Surface(mesh), list)?.edges == listed
  }
}

test "a sphere is refused with what its slit lacks" {
  mesh = shapes.tetrahedron()
  ends = blockers(mesh, edges_where(mesh, _ => true)).flat_map(((a, b)) => [a] + [b])
  expect ends.size == 4 and Set.of(ends).size == 3

  listed = blockers(mesh, edges_where(mesh, edge => edge != (2, 3)))
  expect listed.size == 1 and listed != [(0, 1)]
}

test "only the refused component's edges are listed" {
  mesh = shapes.side_by_side([shapes.tetrahedron(), shapes.tetrahedron()])
  refusal = refusal_of(Surface(mesh), edges_where(mesh, _ => true)) else panic("it's refused")
  expect refusal.component == 0 and refusal.edges.size == 2
  expect refusal.edges.all(((_, b)) => b < 4)
}
