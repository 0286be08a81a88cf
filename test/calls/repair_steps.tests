// Judges a repair by undoing it a tunnel at a time. That gives each surface that it went through,
// whichever way it broke ties, and the model says whether it closed the right loop on each.

import handles { Mesh, Repair, Surface, Tunnel }
import random
import ../helpers/inputs
import ../helpers/model
import ../helpers/pairs { border_edges }
import ../helpers/shapes

// The vertices around a centre, in the direction that its triangles are wound.
fn rim_of(mesh: Mesh, centre: Int) -> List<Int> {
  var following = Map<Int, Int>()
  for corners in mesh.triangles {
    at = corners.find(centre) else continue
    following[corners[(at + 1) % 3]] = corners[(at + 2) % 3]
  }

  var rim: List<Int> = [following.keys()[0]]
  while rim.size < following.size { rim.push(following[rim[rim.size - 1]]) }
  rim
}

// A ring, from each of its starting points and in both directions.
fn readings(ring: [Int]) -> List<List<Int>> {
  turns = List.filled_by(ring.size, at => ring[at..] + ring[..at])
  turns + turns.map(turn => turn.reversed())
}

// Drops a tunnel's caps, glues their rims together and returns the loop that they make.
fn reopen(edit mesh: Mesh, tunnel: Tunnel, origins: [Int?]) -> List<Int> {
  rims = tunnel.centres.map(centre => {
    readings(rim_of(mesh, centre))
        .first_where(rim => { rim.filter_map(vertex => origins[vertex]) == tunnel.vertices })
      else panic("a cap's rim isn't a copy of its loop")
  })

  expect rims.all(rim => rim.size == tunnel.vertices.size)
  mesh.triangles.retain(corners => not tunnel.centres.any(centre => corners.has(centre)))
  ring = List.filled_by(rims[0].size, at => min(rims[0][at], rims[1][at]))
  for edit corners in mesh.triangles {
    for edit vertex in corners {
      if (rims[0].find(vertex) else rims[1].find(vertex)) is some(at) { vertex = ring[at] }
    }
  }

  ring
}

// With whole costs and small meshes, this orders loops by cost and then by their number of edges.
fn score(cost: F64, edges: Int) -> F64 { 1000.0 * cost + F64(edges) }

// Whether a component has a loop around a handle that passes no centre, and scores below a bound.
fn has_loop_below(piece: Mesh, bound: F64, origins: [Int?], cost_of: fn(Int, Int) -> F64) -> Bool {
  model.has_handle_loop_below(piece, min(bound, 1e9), (a, b) => {
    if origins[a] is some(p) and origins[b] is some(q) { score(cost_of(p, q), 1) } else { 1e9 }
  })
}

fn expect_cheapest_first(mesh: Mesh, repair: Repair, limit: F64, cost_of: fn(Int, Int) -> F64) {
  var stage = copy repair.repaired.mesh
  for piece in model.components(stage) {
    expect not has_loop_below(piece, score(limit.floor() + 1.0, 0), repair.origins, cost_of)
  }

  for tunnel in reverse repair.tunnels {
    ring = reopen(edit stage, tunnel, repair.origins)
    piece = model.components(stage)[tunnel.component]
    expect model.is_simple_loop(piece, ring) and model.goes_around_handle(piece, ring)
    expect tunnel.cost == model.ring_cost(tunnel.vertices, cost_of) and tunnel.cost <= limit
    expect not has_loop_below(piece, score(tunnel.cost, ring.size), repair.origins, cost_of)
  }

  expect stage.triangles == mesh.triangles
}

fn expect_sound(surface: Surface, repair: Repair) {
  (mesh, repaired) = (surface.mesh, repair.repaired.mesh)
  expect model.is_orientable_surface(repaired)
  expect repair.tunnels.map(tunnel => tunnel.component).is_sorted()
  var counts = model.counts(mesh)
  for tunnel in repair.tunnels { counts[tunnel.component].0 -= 1 }
  expect model.counts(repaired) == counts
  expect border_edges(repaired).sorted() == border_edges(mesh).sorted()

  edges = repair.tunnels.sum(tunnel => tunnel.vertices.size)
  expect repaired.triangles.size == mesh.triangles.size + 2 * edges
  expect repaired.vertex_count == mesh.vertex_count + edges + 2 * repair.tunnels.size
  expect repair.origins.size == repaired.vertex_count
  expect repair.origins.count(origin => origin is none) == 2 * repair.tunnels.size
  for vertex in 0..mesh.vertex_count { expect repair.origins[vertex] == vertex }
  for number, corners in repaired.triangles {
    if mesh.triangles.get(number) is some(original) {
      expect corners.filter_map(vertex => repair.origins[vertex]) == original
      expect repair.repaired.component_of(number) == surface.component_of(number)
    } else {
      expect not repair.repaired.is_flipped(number)
    }
  }
}

fn expect_right_repair(mesh: Mesh, limit: F64, cost_of: fn(Int, Int) -> F64) {
  surface = Surface(mesh)
  repair = surface.repair_by(limit, cost_of)
  expect_sound(surface, repair)
  expect_cheapest_first(mesh, repair, limit, cost_of)
  expect surface.repair_by(limit, cost_of).tunnels == repair.tunnels
}

type Limit = u8 where it <= 24

test "a repair agrees with the model when costs vary" (seed: u32, limit: Limit) {
  set_time_limit(120s)
  expect_right_repair(inputs.random_surface(seed), F64(limit), (a, b) => {
    inputs.random_cost(seed, a, b)
  })
}

test "a repair agrees with the model when ties are everywhere" (seed: u32, limit: Limit) {
  set_time_limit(120s)
  expect_right_repair(inputs.random_surface(seed), F64(limit / 3), (a, b) => {
    if seed % 2 == 0 { 1.0 } else { (inputs.random_cost(seed, a, b) / 7.0).floor() }
  })
}

test "an infinite limit closes every handle, the cheapest first" (seed: u32) {
  set_time_limit(120s)
  expect_right_repair(inputs.tangle(seed), F64.infinity(), (a, b) => inputs.random_cost(seed, a, b))
}

// These are too large for a search to finish at its first try.
test "a repair agrees with the model around vertices with many edges, and in a ribbon" {
  set_time_limit(120s)
  seed = u32(each(0..12))
  spindles = shapes.side_by_side([shapes.spindle(34), shapes.spindle(34)])
  mesh = inputs.tangled(if seed % 2 == 0 { spindles } else { shapes.sheet(30, 2) }, seed)
  expect_right_repair(mesh, 16.0, (a, b) => inputs.random_cost(seed, a, b))
}

test "costs whose sums are rounded, or overflow, still give a sound repair" (seed: u32) {
  sizes = [0.0, 5e-324, 0.1, 0.3, 1e17, 1e308, F64.max_value()]
  var rng = random.new(seed)
  choices = rng.sample(sizes, rng.between(1, 4))
  limit = each(0.7, F64.max_value(), F64.infinity())
  surface = Surface(inputs.tangle(seed))
  repair = surface.repair_by(limit, (_, _) => choices[rng.below(choices.size)])
  expect_sound(surface, repair)
  expect repair.tunnels.all(tunnel => tunnel.cost <= limit)
  expect limit.is_finite() or repair.repaired.handle_count() == 0
}

test "a repaired surface can be cut, or repaired again" (seed: u32) {
  first = Surface(inputs.tangle(seed)).repair(3.0).repaired
  expect first.cut().loops.count(ring => ring.around == :handle) == 2 * first.handle_count()
  expect_sound(first, first.repair(F64.infinity()))
}

test "some loops pass two copies of a vertex, and name it twice" {
  var count = 0
  for seed in 0..100 {
    tunnels = Surface(inputs.tangle(u32(seed)))
      .repair_by(F64.infinity(), (a, b) => inputs.random_cost(u32(seed), a, b)).tunnels
    count += tunnels.count(tunnel => Set.of(tunnel.vertices).size < tunnel.vertices.size)
  }

  expect count > 0
}
