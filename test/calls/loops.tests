import handles { BadCost, Cut, Mesh, Surface }
import ../helpers/frames
import ../helpers/inputs
import ../helpers/model
import ../helpers/pairs { border_edges, edges_of, ring_edges }
import ../helpers/shapes
import ../helpers/soundness { expect_sound_loops, rings_around }

test "a torus gets one loop each way around" {
  loops = Surface(shapes.torus(5, 9)).cut().loops
  expect loops.map(ring => ring.vertices.size).sorted() == [5, 9]
  expect loops.all(ring => ring.cost == F64(ring.vertices.size))
}

test "a sphere and a disk have no loops" {
  expect Surface(each(shapes.tetrahedron(), shapes.sheet(2, 2))).cut().loops.is_empty()
}

test "a sheet with holes gets a loop around each hole" {
  var mesh = shapes.sheet(6, 6)
  mesh.triangles.remove_range(50, 54)
  _ = mesh.triangles.remove(14)
  loops = Surface(mesh).cut().loops
  expect loops.map(ring => ring.vertices) == [[8, 16, 9], [29, 36, 37, 38, 31, 30]]
  expect loops.all(ring => ring.around == :border)
}

test "the border that gets no loop is the costliest, however few vertices it has" {
  var mesh = shapes.sheet(3, 3)
  _ = mesh.triangles.remove(8)
  cut = Surface(mesh).cut_by((a, b) => if (a, b) == (5, 6) { 100.0 } else { 1.0 })
  expect cut.loops.map(ring => (ring.vertices.size, ring.cost)) == [(12, 12.0)]
}

test "of borders that cost the same, the one with the lowest vertex gets no loop" {
  expect Surface(shapes.tube(3, 2)).cut().loops.map(ring => ring.vertices) == [[6, 8, 7]]
}

test "each component of a random surface leaves out its own costliest border" (seed: u32) {
  surface = Surface(inputs.random_surface(seed))
  cut = surface.cut_by((a, b) => inputs.random_cost(seed, a, b))
  for number, component in surface.components {
    var costs = component.borders.map(border => random_ring_cost(seed, border)).sorted()
    _ = costs.pop()
    expect rings_around(cut, number, :border).map(ring => random_ring_cost(seed, ring)) == costs
  }
}

fn random_ring_cost(seed: u32, ring: [Int]) -> F64 {
  model.ring_cost(ring, (a, b) => inputs.random_cost(seed, a, b))
}

test "a random surface gets two independent loops for each handle" (seed: u32) {
  mesh = inputs.random_surface(seed)
  expect_sound_loops(mesh, Surface(mesh).cut())

  cut = Surface(mesh).cut_by((a, b) => inputs.random_cost(seed, a, b))
  expect_sound_loops(mesh, cut)
  for ring in cut.loops { expect ring.cost == random_ring_cost(seed, ring.vertices) }
}

test "the loops are at least as cheap as any that all pass through the first vertex" (seed: u32) {
  mesh = inputs.random_surface(seed)
  cut = Surface(mesh).cut_by((a, b) => inputs.random_cost(seed, a, b))
  for number, piece in model.components(mesh) {
    if not border_edges(piece).is_empty() { continue }
    root = piece.triangles[0][0]
    bound = model.cheapest_loops_from(piece, root, (a, b) => inputs.random_cost(seed, a, b))
    expect cut.loops.filter(ring => ring.component == number).sum(ring => ring.cost) <= bound
  }
}

test "loops follow the cheap edges, wherever they are" {
  (row, column) = (each(0..7), each(0..7))
  cut = Surface(shapes.torus(7, 7)).cut_by((a, b) => {
    is_cheap = (a / 7 == row and b / 7 == row) or (a % 7 == column and b % 7 == column)
    if is_cheap { 0.5 } else { 100.0 }
  })

  expect cut.loops.map(ring => ring.cost) == [3.5, 3.5]
}

test "small tunnels get small loops, however far apart they are" {
  var mesh = shapes.sheet(60, 60)
  for square in [615, 1830, 2500, 3040] { shapes.add_tunnel(edit mesh, 2 * square, 2 * square + 6) }
  loops = Surface(mesh).cut().loops
  expect loops.size == 8 and loops.all(ring => ring.vertices.size <= 4)
}

test "so do many that are close together" {
  var mesh = shapes.torus(40, 40)
  for block in 0..64 {
    square = block / 8 * 200 + block % 8 * 5
    shapes.add_tunnel(edit mesh, 2 * square, 2 * (square + 43))
  }

  // Only the torus's own two loops have to be long.
  expect Surface(mesh).cut().loops.count(ring => ring.vertices.size > 6) == 2
}

test "so do tunnels in a ribbon, whose border is near on both sides" {
  var mesh = shapes.sheet(200, 3)
  for square in 208..400 by 20 { shapes.add_tunnel(edit mesh, 2 * square, 2 * (square + 3)) }
  expect Surface(mesh).cut().loops.map(ring => ring.vertices.size).max() == 3
}

// The edges in each handle's loop, fewest first. The costs vary, as the lengths of a scan's edges
// do.
fn loop_sizes(mesh: Mesh, seed: u32) -> List<Int> {
  cut = Surface(mesh).cut_by((a, b) => 16.0 + inputs.random_cost(seed, a, b))
  cut.loops.filter(ring => ring.around == :handle).map(ring => ring.vertices.size).sorted()
}

// The search may miss a tunnel's tight loop now and then, so this judges many meshes together.
test "tunnels scattered over a torus get loops of under 3.5 edges, on average" {
  squares = List.filled_by(36, block => block / 6 * 150 + block % 6 * 5)
  var on_tunnels = List<Int>()
  for seed in 0..50 {
    mesh = inputs.with_random_tunnels(shapes.torus(30, 30), squares, u32(seed))
    sizes = loop_sizes(mesh, u32(seed))
    on_tunnels.extend(sizes[..sizes.size - 2])
  }

  expect 2 * on_tunnels.sum() < 7 * on_tunnels.size
}

test "so do tunnels that keep off a sheet's border, however near it they come" {
  rows = each(3, 4, 5, 7)
  var on_tunnels = List<Int>()
  for seed in 0..20 {
    squares = List.filled_by(30, i => (1 + (seed + i) % (rows - 2)) * 300 + 10 * i + 3)
    mesh = inputs.with_random_tunnels(shapes.sheet(300, rows), squares, u32(seed))
    on_tunnels.extend(loop_sizes(mesh, u32(seed)))
  }

  expect 2 * on_tunnels.sum() < 7 * on_tunnels.size
}

test "a loop doesn't wander where cutting is free" {
  loops = Surface(shapes.torus(20, 30)).cut_by((_, _) => 0.0).loops
  expect loops.map(ring => ring.vertices.size) == [20, 30]
}

fn expect_same_choices(cut: Cut, wanted: Cut) {
  expect cut.seam == wanted.seam
  for number in 0..wanted.opened.components.size {
    expect rings_around(cut, number, :handle) == rings_around(wanted, number, :handle)
  }
}

test "ties go to fewer edges, just as if each edge cost a trifle more" (seed: u32) {
  surface = Surface(inputs.random_surface(seed))
  floor = each(0.0, 7.0)  // With 7, most edges are free.
  cut = surface.cut_by((a, b) => max(inputs.random_cost(seed, a, b) - floor, 0.0))
  trifle = 1.0 / 65536.0
  wanted = surface.cut_by((a, b) => max(inputs.random_cost(seed, a, b) - floor, 0.0) + trifle)
  expect_same_choices(cut, wanted)
}

test "if all edges cost the same, it doesn't matter how little or how much" (seed: u32) {
  surface = Surface(inputs.random_surface(seed))
  cost = each(0.0, -0.0, F64.from_bits(1), 0.5, F64.max_value())
  expect_same_choices(surface.cut_by((_, _) => cost), surface.cut())
}

test "the smallest and the largest costs still give sound loops" (seed: u32) {
  mesh = inputs.random_surface(seed)
  cost = each(0.0, -0.0, F64.from_bits(1), F64.max_value())
  expect_sound_loops(mesh, Surface(mesh).cut_by((_, _) => cost))
}

test "so does a mix of them" (seed: u32) {
  mesh = inputs.random_surface(seed)
  cut = Surface(mesh)
    .cut_by((a, b) => inputs.extremes[inputs.random_cost(seed, a, b).to_int_clamped(0, 9) / 2])
  expect_sound_loops(mesh, cut)
}

// With this many handles, the loops often overlap enough to be gathered one by one.
fn crowded_surface(seed: u32) -> Mesh {
  shapes.side_by_side([inputs.tangle(seed), inputs.random_surface(seed)])
}

test "crowded loops are sound, whatever the costs" (seed: u32) {
  mesh = crowded_surface(seed)
  cut = Surface(mesh).cut_by((a, b) => {
    if seed % 2 == 0 { inputs.extremes[(a + b) % 5] } else { inputs.random_cost(seed, a, b) }
  })

  expect_sound_loops(mesh, cut)
}

test "their ties go to fewer edges too" (seed: u32) {
  surface = Surface(crowded_surface(seed))
  cost = each(0.0, F64.from_bits(1), F64.max_value())
  expect_same_choices(surface.cut_by((_, _) => cost), surface.cut())
}

test "a ladder gets its shortest loops, and so does a torus beside it" {
  ladder = frames.ladder(100, 3, 6).shape()
  cut = Surface(shapes.side_by_side([ladder.mesh, shapes.torus(4, 6)])).cut_by((a, b) => {
    if b < ladder.mesh.vertex_count { ladder.distance(a, b) } else { 1.0 }
  })

  expect cut.loops.map(ring => (ring.component, ring.cost))
    == List.filled(99, (0, 8.0)) + List.filled(99, (0, 16.0)) + [(1, 4.0), (1, 6.0)]
}

test "so does a ladder with a hole in it" {
  var ladder = frames.ladder(100, 3, 6).shape()
  hole = ladder.mesh.triangles.remove(0)
  expect hole.map(vertex => ladder.points[vertex])
    == [[0.0, 0.0, 1.0], [0.0, 1.0, 1.0], [0.0, 1.0, 0.0]]

  surface = Surface(ladder.mesh)
  expect surface.handle_count() == 99 and surface.border_count() == 1

  cut = surface.cut_by((a, b) => ladder.distance(a, b))
  expect cut.opened.components.map(disk => (disk.handle_count, disk.borders.size)) == [(0, 1)]
  expect cut.loops.size == 198 and cut.loops.sum(ring => ring.cost) == 2376.0
}

// The package and the model both count handles by Euler's formula, and this doesn't use it.
test "every closed path can be made from the loops" (seed: u32) {
  mesh = inputs.random_surface(seed)
  loops = Surface(mesh).cut().loops.map(ring => ring.vertices)
  for piece in model.components(mesh) {
    walks = model.walks_from(piece, piece.triangles[0][0], (_, _) => 1.0)
    expect model.rank(mesh, loops + walks) == loops.size
  }
}

test "a cost that's negative or not finite is refused" {
  surface = Surface(shapes.tetrahedron())
  bad = each(-0.5, -F64.from_bits(1), F64.infinity(), -F64.infinity(), 0.0 / 0.0)
  expect surface.cut_by((a, b) => if (a, b) == (1, 3) { bad } else { 1.0 }) fails BadCost {
    ends: (1, 3),
    ..,
  }

  message = "{BadCost { ends: (1, 3), cost: -0.5 }}"
  expect message == "edge 1-3 costs -0.5, but a cost has to be finite and not negative"
}

test "each edge's cost is asked for once" {
  mesh = shapes.tube(4, 2)
  var asked = List<(Int, Int)>()
  _ = Surface(mesh).cut_by((a, b) => {
    asked.push((a, b))
    1.0
  })

  expect asked.sorted() == edges_of(mesh).sorted()
}

test "a loop that meets a border goes the short way around it" {
  // The hole is 3 squares by 1, so going past it takes at most 3 edges more than going straight.
  var mesh = shapes.torus(12, 12)
  corner = 2 * each(0, 30, 77, 141)
  mesh.triangles.remove_range(corner, corner + 6)
  expect Surface(mesh).cut().loops.all(ring => 12 <= ring.vertices.size <= 15)
}

test "a handle's loop never runs along more than half of a border's cost" (seed: u32) {
  surface = Surface(inputs.random_surface(seed))
  for ring in surface.cut_by((a, b) => inputs.random_cost(seed, a, b)).loops {
    if ring.around == :border { continue }
    for border in surface.components[ring.component].borders {
      common = ring_edges(border).filter(edge => ring_edges(ring.vertices).has(edge))
      whole = random_ring_cost(seed, border)
      expect 2.0 * common.sum(((a, b)) => inputs.random_cost(seed, a, b)) <= whole
    }
  }
}

test "the model tells a loop that can shrink from one that can't" {
  torus = shapes.torus(3, 3)
  expect model.rank(torus, [[0, 1, 4, 3]]) == 0
  expect model.rank(torus, [[0, 1, 2], [3, 4, 5]]) == 1
  expect model.rank(torus, [[0, 1, 2], [0, 3, 6], [0, 4, 8]]) == 2
}
