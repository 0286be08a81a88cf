// Cuts large meshes of several awkward kinds, checks the results, and prints how long each took. An
// argument sets how many squares wide they are.

import handles { Mesh, NoSeam, Surface }
import ./helpers/judge { Mismatch, check_cut, check_rules }
import ./helpers/large_meshes {
  dust, lattice, ribbon, scattered_squares, uneven_cost, with_holes, with_tunnels,
}
import ./helpers/pairs { Pair, edges_where }
import ./helpers/shapes { spindle, torus }

// `known_length` is the number of edges in a full set of loops that's plain from the mesh's shape.
fn try_mesh(name: Str, mesh: Mesh, handle_count: Int, border_count: Int, known_length: Int) {
  start = Clock.monotonic()
  surface = Surface(mesh)
  examined = Clock.monotonic()
  cut = surface.cut_by(uneven_cost)
  times =
    "examined in {(examined - start).ms()} ms, cut in {(Clock.monotonic() - examined).ms()} ms"
  length = cut.loops.sum(ring => ring.vertices.size)
  Console.print(
    "{name}: {mesh.triangles.size} triangles {times}, {cut.loops.size} loops of {length} edges"
  )

  restored =
    cut.opened.mesh.triangles.map(([a, b, c]) => [cut.origins[a], cut.origins[b], cut.origins[c]])
  rules = [
    ("handles", surface.handle_count() == handle_count),
    ("borders", surface.border_count() == border_count),
    ("loops", cut.loops.size == 2 * handle_count + max(border_count - 1, 0)),
    ("short loops", length <= 2 * known_length),
    (
      "disks",
      cut.opened.border_count() == surface.components.size and cut.opened.handle_count() == 0,
    ),
    ("origins", restored == mesh.triangles),
  ]

  check_rules(name, rules)
  check_cut(name, surface, cut, uneven_cost)
}

// Spares the edges that pass a test, which should take about as long as sparing none.
fn try_sparing(name: Str, mesh: Mesh, known_length: Int, is_spared: fn(Int, Int) -> Bool) {
  spared = both_ways(edges_where(mesh, ((a, b)) => is_spared(a, b)))
  surface = Surface(mesh)
  start = Clock.monotonic()
  _ = surface.cut_by(uneven_cost)
  usual = Clock.monotonic() - start
  cut = surface.cut_sparing_by(spared, uneven_cost)
  time = Clock.monotonic() - start - usual
  length = cut.loops.sum(ring => ring.vertices.size)
  times = "{spared.size} pairs spared in {time.ms()} ms against {usual.ms()} ms"
  Console.print("{name}: {times}, {cut.loops.size} loops of {length} edges")

  rules = [
    ("spared edges", not cut.seam.any(edge => is_spared(edge.ends.0, edge.ends.1))),
    ("short loops", length <= 2 * known_length),
    ("time", time < usual * 5 + 2s),
  ]

  check_rules(name, rules)
  check_cut(name, surface, cut, uneven_cost)
}

// Spares the edges that pass a test, which leave no seam. Finding the ones in the way should take
// about as long as a cut, and `most` is twice as many as a plain answer has.
fn try_refusal(name: Str, mesh: Mesh, most: Int, is_spared: fn(Int, Int) -> Bool) {
  spared = both_ways(edges_where(mesh, ((a, b)) => is_spared(a, b)))
  surface = Surface(mesh)
  start = Clock.monotonic()
  _ = surface.cut()
  usual = Clock.monotonic() - start
  _ = surface.cut_sparing(spared) catch NoSeam(refusal) {
    time = Clock.monotonic() - start - usual
    times = "refused in {time.ms()} ms against {usual.ms()} ms"
    Console.print("{name}: {spared.size} pairs {times}, with {refusal.edges.size} in the way")

    freed = Set.of(refusal.edges)
    _ = surface.cut_sparing(spared.filter(((a, b)) => not freed.has((min(a, b), max(a, b)))))
    check_rules(name, [("few edges", freed.size <= most), ("time", time < usual * 3 + 2s)])
    return
  }

  fail Mismatch { mesh: name, rule: "refusal" }
}

// A caller who lists each triangle's sides names most edges twice.
fn both_ways(edges: [Pair]) -> List<Pair> { edges + edges.map(((a, b)) => (b, a)) }

// Whether a vertex is in the first quarter of a torus.
fn is_in_patch(vertex: Int, width: Int) -> Bool {
  vertex % width < width / 2 and vertex / width < width / 2
}

fn main() {
  width = if Env.args() is [arg] { arg.to_int() else panic("the width is a number") } else { 300 }
  squares = width * width
  scattered = scattered_squares(width).size
  try_mesh("torus", torus(width, width), 1, 0, 2 * width)
  try_mesh("thin torus", torus(3, squares / 3), 1, 0, 3 + squares / 3)
  try_mesh("tunnels", with_tunnels(width), scattered + 1, 0, 6 * scattered + 2 * width)
  try_mesh("lattice", lattice(width), scattered + 1, 0, 15 * scattered + 4 * width)
  try_mesh("holes", with_holes(width), 1, scattered, 3 * scattered + 2 * width)
  try_mesh("ribbon", ribbon(squares / 3), squares / 60, 1, 6 * (squares / 60))
  try_mesh("spindle", spindle(squares), 0, 0, 0)
  try_mesh("dust", dust(squares), 0, 0, 0)

  try_sparing("patch", torus(width, width), 2 * width, (a, b) => {
    is_in_patch(a, width) and is_in_patch(b, width)
  })

  try_sparing("islands", torus(width, width), 2 * width, (a, b) => {
    is_in_patch(a, width) and is_in_patch(b, width) and a / 2 != b / 2
  })

  // These run between the rows of tunnels.
  try_sparing("stripes", with_tunnels(width), 6 * scattered + 2 * width, (a, b) => {
    [a, b].all(vertex => vertex / width % 5 >= 3 and vertex % width < width / 2)
  })

  try_sparing("poles", spindle(squares), 0, (a, b) => max(a, b) >= squares)

  try_refusal("whole torus", torus(width, width), 4 * width, (_, _) => true)
  try_refusal("label with holes", with_holes(width), 2 * scattered, (a, b) => {
    is_in_patch(a, width) and is_in_patch(b, width)
  })

  try_refusal("all tunnels", with_tunnels(width), 2 * (10 * scattered + 2 * width), (_, _) => true)
}
