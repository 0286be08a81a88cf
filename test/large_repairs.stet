// Repairs large meshes of several awkward kinds, checks the results, and prints how long each took.
// The first has a million triangles and 20,000 tunnels. An argument sets how many squares wide the
// others are, and 710 makes them that large too.

import handles { Mesh, Surface }
import random
import ./helpers/judge { check_rules }
import ./helpers/large_meshes {
  beads, dust, joined_spindles, lattice, ribbon, scattered_squares, with_tunnels, wormholes,
}
import ./helpers/shapes { shuffle, torus }

// Any three edges cost less than any four.
fn nearly_even_cost(a: Int, b: Int) -> F64 { 1.0 + F64((a * 31 + b * 17) % 101) / 512.0 }

// `count` is how many tunnels are plain from the mesh's shape.
fn try_mesh(name: Str, mesh: Mesh, limit: F64, count: Int, cost_of: fn(Int, Int) -> F64) {
  surface = Surface(mesh)
  start = Clock.monotonic()
  repair = surface.repair_by(limit, cost_of)
  time = Clock.monotonic() - start
  tunnels = repair.tunnels
  Console.print(
    "{name}: {mesh.triangles.size} triangles, {tunnels.size} tunnels closed in {time.ms()} ms"
  )

  restored = repair.repaired.mesh.triangles[..mesh.triangles.size].flat_map(
    corners => corners.filter_map(vertex => repair.origins[vertex])
  )
  rules = [
    ("tunnels", tunnels.size == count),
    ("limit", tunnels.all(tunnel => tunnel.cost <= limit)),
    ("order", tunnels.map(tunnel => (tunnel.component, tunnel.cost)).is_sorted()),
    ("handles", repair.repaired.handle_count() == surface.handle_count() - count),
    ("borders", repair.repaired.border_count() == surface.border_count()),
    ("origins", restored == mesh.triangles.flat_map(corners => corners[..])),
    ("time", time < 1m),
  ]

  check_rules(name, rules)
}

fn main() {
  width = if Env.args() is [arg] { arg.to_int() else panic("the width is a number") } else { 300 }
  squares = width * width
  scattered = scattered_squares(width).size
  var shuffled = with_tunnels(width), rng = random.new(1)
  _ = shuffle(edit shuffled, edit rng)

  try_mesh("tunnels", with_tunnels(710), 5.0, scattered_squares(710).size, nearly_even_cost)
  try_mesh("shuffled", shuffled, 5.0, scattered, nearly_even_cost)
  try_mesh("wormholes", wormholes(width), 5.0, scattered, nearly_even_cost)
  try_mesh("lattice", lattice(width), 5.0, scattered - 1, nearly_even_cost)
  try_mesh("ribbon", ribbon(squares / 3), 5.0, squares / 60, nearly_even_cost)
  try_mesh("necks", beads(scattered, 1), 4.0, 0, nearly_even_cost)
  try_mesh("double necks", beads(scattered, 2), 4.0, scattered - 1, nearly_even_cost)
  try_mesh("thin torus", torus(3, squares / 3), 5.0, 1, nearly_even_cost)
  try_mesh("spindles", joined_spindles(squares / 2, scattered), 5.0, scattered, nearly_even_cost)
  try_mesh("dust", dust(squares), 5.0, 0, nearly_even_cost)

  // A large limit is slower, so this one is always small.
  all = scattered_squares(150).size + 1
  try_mesh("every handle", with_tunnels(150), F64.infinity(), all, nearly_even_cost)
}
