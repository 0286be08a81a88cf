import handles { BadCost, BadEdge, Cut, Mesh, NoSeam, Surface }
import ../helpers/inputs
import ../helpers/model
import ../helpers/pairs { Pair, border_edges, edges_of, edges_where }
import ../helpers/shapes
import ../helpers/soundness { expect_sound_cut }

fn seam_of(cut: Cut) -> List<Pair> { cut.seam.map(edge => edge.ends).sorted() }

// The vertices of a cut's first disk, and the edges on its border.
fn disk_size(cut: Cut) -> (Int, Int) {
  (cut.opened.mesh.vertex_count, cut.opened.components[0].borders[0].size)
}

fn expect_same_cut(cut: Cut, wanted: Cut) {
  expect cut.loops == wanted.loops and cut.seam == wanted.seam
  expect cut.opened.mesh == wanted.opened.mesh and cut.origins == wanted.origins
}

test "the seam keeps off a patch, however its edges are listed" {
  mesh = shapes.torus(20, 20)
  spared = edges_where(mesh, ((a, b)) => [a, b].all(vertex => vertex % 20 < 10 and vertex < 200))
  surface = Surface(mesh)
  cut = surface.cut_sparing(spared)
  expect_sound_cut(mesh, spared, cut)

  // The first vertex is the patch's corner, and a loop through it takes one step to get around.
  expect cut.loops.size == 2 and cut.loops.all(ring => ring.cost <= 21.0)
  for list in [spared.reversed(), spared.map(((a, b)) => (b, a)), spared + spared] {
    expect_same_cut(surface.cut_sparing(list), cut)
  }
}

// Whether an edge of the 4 by 6 torus is within row 2 or column 1.
fn is_on_cross(edge: Pair) -> Bool {
  (a, b) = edge
  (a / 4 == 2 and b / 4 == 2) or (a % 4 == 1 and b % 4 == 1)
}

test "if only a row and a column are left, they're the seam and the loops" {
  mesh = shapes.torus(4, 6)
  cut = Surface(mesh).cut_sparing(edges_where(mesh, edge => not is_on_cross(edge)))
  expect seam_of(cut) == edges_where(mesh, is_on_cross).sorted() and cut.seam.size == 10
  expect cut.loops.map(ring => ring.vertices.sorted()) == [[8, 9, 10, 11], [1, 5, 9, 13, 17, 21]]
  expect cut.loops.map(ring => ring.cost) == [4.0, 6.0]
  expect disk_size(cut) == (35, 20)
}

test "that's so however much they cost, though the spared edges are free" {
  mesh = shapes.torus(4, 6)
  spared = edges_where(mesh, edge => not is_on_cross(edge))
  cost = each(1000.0, F64.max_value())
  cut = Surface(mesh).cut_sparing_by(spared, (a, b) => if is_on_cross((a, b)) { cost } else { 0.0 })
  expect seam_of(cut) == edges_where(mesh, is_on_cross).sorted()
  expect cut.loops.map(ring => ring.cost) == [4.0 * cost, 6.0 * cost]
}

test "a loop runs along a border whose edges are named" {
  mesh = shapes.sheet_with_hole()
  cut = Surface(mesh).cut_sparing(edges_where(mesh, edge => edge != (12, 13) and edge != (13, 14)))
  expect seam_of(cut) == [(12, 13), (13, 14)]
  expect cut.loops.map(ring => (ring.vertices.sorted(), ring.cost)) == [([14, 15, 21], 3.0)]
  expect disk_size(cut) == (39, 27)
}

test "a sphere is slit along two edges that aren't spared" {
  cut = Surface(shapes.tetrahedron()).cut_sparing([(0, 1), (0, 2), (0, 3), (1, 2)])
  expect seam_of(cut) == [(1, 3), (2, 3)]
  expect disk_size(cut) == (5, 4)
}

test "naming no edge, or only border edges, gives the usual cut" {
  expect border_edges(shapes.sheet_with_hole()).size == 23
  mesh = each(shapes.sheet_with_hole(), Mesh { vertex_count: 0, triangles: [] })
  surface = Surface(mesh)
  expect_same_cut(surface.cut_sparing([]), surface.cut())
  expect_same_cut(surface.cut_sparing(border_edges(mesh)), surface.cut())
}

test "it does on a random surface, with any costs" (seed: u32) {
  surface = Surface(inputs.random_surface(seed))
  wanted = surface.cut_by((a, b) => inputs.random_cost(seed, a, b))
  for spared in [List<Pair>(), border_edges(surface.mesh)] {
    expect_same_cut(surface.cut_sparing(spared), surface.cut())
    cut = surface.cut_sparing_by(spared, (a, b) => inputs.random_cost(seed, a, b))
    expect_same_cut(cut, wanted)
  }
}

test "the first pair that isn't an edge is refused, before any cost is asked for" {
  surface = Surface(shapes.torus(4, 6))
  var asked = 0
  expect surface.cut_sparing_by([(0, 1), (2, 0), (3, 3)], (_, _) => {
    asked += 1
    -1.0
  }) fails BadEdge { ends: (2, 0) }

  expect asked == 0
  expect surface.cut_sparing([(3, 3)]) fails BadEdge { ends: (3, 3) }
  expect surface.cut_sparing([(0, 24)]) fails BadEdge { ends: (0, 24) }
  expect surface.cut_sparing([(-1, 0)]) fails BadEdge { ends: (-1, 0) }
}

test "a spared edge's cost is asked for and refused like any other's" {
  surface = Surface(shapes.torus(4, 6))
  expect surface.cut_sparing_by([(0, 1)], (a, b) => if (a, b) == (0, 1) {
    -1.0
  } else {
    1.0
  }) fails BadCost { ends: (0, 1), .. }

  var asked = List<Pair>()
  _ = surface.cut_sparing_by([(1, 0)], (a, b) => {
    asked.push((a, b))
    1.0
  })

  expect asked == edges_of(surface.mesh)
}

test "a list that every seam would cross is refused" {
  // The edges between rows 1 and 2 make a band around the mesh.
  mesh = each(shapes.tube(4, 3), shapes.torus(4, 6))
  band = edges_where(mesh, ((a, b)) => a / 4 == 1 and b / 4 == 2)
  expect Surface(mesh).cut_sparing(band) fails NoSeam { component: 0, .. }
  for at in 0..band.size {
    with_gap = band[..at] + band[at + 1..]
    expect_sound_cut(mesh, with_gap, Surface(mesh).cut_sparing(with_gap))
  }

  message = "{NoSeam { component: 2, edges: [(4, 8), (5, 9)] }}"
  expect message == "component 2 can't be opened without cutting a spared edge, such as 4-8"
}

test "so is one that parts two handles, though each still has its loops" {
  var mesh = shapes.side_by_side([shapes.torus(4, 4), shapes.torus(4, 4)])
  shapes.add_tunnel(edit mesh, 0, 32)
  neck = edges_where(mesh, ((a, b)) => a < 16 <= b)
  expect Surface(mesh).cut_sparing(neck) fails NoSeam { component: 0, .. }
  expect_sound_cut(mesh, neck[1..], Surface(mesh).cut_sparing(neck[1..]))
}

test "so is one that leaves a sphere no two edges that meet, but a bad cost comes first" {
  surface = Surface(shapes.side_by_side([shapes.sheet(1, 1), shapes.tetrahedron()]))
  spared = [(0, 3), (4, 6), (4, 7), (5, 6), (5, 7)]
  expect surface.cut_sparing(spared) fails NoSeam { component: 1, .. }
  expect surface.cut_sparing_by(spared, (_, _) => 1.0) fails NoSeam { component: 1, .. }
  expect surface.cut_sparing_by(spared, (_, _) => -1.0) fails BadCost { .. }
}

test "spared edges may wall off a place that the seam doesn't need, even the first vertex" {
  mesh = shapes.torus(7, 7)
  inside = [0, 1, 7, 8]
  wall = edges_where(mesh, ((a, b)) => inside.has(a) != inside.has(b))
  expect_sound_cut(mesh, wall, Surface(mesh).cut_sparing(wall))
}

test "a random list is kept out of the seam, or is refused just if it has to be" (seed: u32) {
  mesh = inputs.random_surface(seed)
  spared = inputs.random_share(edges_of(mesh), seed)
  blocked = model.components(mesh).find_where(piece => not model.can_open(piece, spared))
  cut = Surface(mesh)
      .cut_sparing_by(spared, (a, b) => inputs.random_cost(seed, a, b)) catch NoSeam(refusal) {
    expect blocked == refusal.component
    return
  }

  expect blocked is none
  expect_sound_cut(mesh, spared, cut)
  for ring in cut.loops {
    expect ring.cost == model.ring_cost(ring.vertices, (a, b) => inputs.random_cost(seed, a, b))
  }
}

// This doesn't rely on the model's idea of when there's a seam.
test "a list is never refused if some other cut keeps off it" (seed: u32) {
  mesh = if seed % 4 == 0 { inputs.tangle(seed) } else { inputs.random_surface(seed) }
  known = seam_of(Surface(mesh).cut_by((a, b) => inputs.random_cost(seed, a, b)))
  spared = inputs.random_share(edges_where(mesh, edge => not known.has(edge)), seed)
  cut = Surface(mesh).cut_sparing_by(spared, (a, b) => inputs.extremes[(a + b) % 5])
  expect_sound_cut(mesh, spared, cut)
}

test "the loops are as cheap as any through the first vertex that keep off the list" (seed: u32) {
  mesh = inputs.random_surface(seed)
  known = seam_of(Surface(mesh).cut())
  spared = inputs.random_share(edges_where(mesh, edge => not known.has(edge)), seed)
  cut = Surface(mesh).cut_sparing_by(spared, (a, b) => inputs.random_cost(seed, a, b))
  for number, piece in model.components(mesh) {
    if not border_edges(piece).is_empty() { continue }
    root = piece.triangles[0][0]
    bound = model.cheapest_loops_from(piece, root, (a, b) => inputs.random_cost(seed, a, b), spared)
    expect cut.loops.filter(ring => ring.component == number).sum(ring => ring.cost) <= bound
  }
}

test "small tunnels still get small loops, on every side of a patch" {
  var mesh = each(shapes.sheet(39, 39), shapes.torus(40, 40))
  columns = if mesh.triangles.size == 3200 { 40 } else { 39 }
  for (x, y) in [(5, 5), (18, 8), (31, 20), (5, 20), (18, 31)] {
    shapes.add_tunnel(edit mesh, 2 * (y * columns + x), 2 * (y * columns + x + 3))
  }

  patch = edges_where(mesh, ((a, b)) => [a, b].all(v => 10 <= v % 40 < 30 and 10 <= v / 40 < 30))
  expect Surface(mesh).cut_sparing(patch).loops.count(ring => ring.vertices.size <= 4) == 10
}

test "a sphere's slit is the cheapest that's left, even if spared edges wall it off" {
  // Only the ring 0-1-2-3-4-5 is left, and two of its edges are spared too.
  mesh = shapes.spindle(6)
  spared = edges_where(mesh, ((_, b)) => b >= 6) + [(2, 3), (0, 5)]
  cut = Surface(mesh).cut_sparing_by(spared, (a, b) => if b >= 6 { 0.0 } else { F64(9 - a) })
  expect seam_of(cut) == [(3, 4), (4, 5)]
}
