// Random and exhaustive inputs to test with.

import handles { Mesh, Surface }
import random
import ./model
import ./pairs { Pair }
import ./shapes { add_tunnel, pillow, sheet, shuffle, side_by_side, tetrahedron, torus, tube }

// Changes a mesh's numbering, order and winding, but not its shape.
fn scramble(edit mesh: Mesh, edit rng: random.Rng) {
  _ = shuffle(edit mesh, edit rng)
  for edit corners in mesh.triangles { rng.shuffle(edit corners) }
}

// A small orientable surface of any shape, with mixed winding and with its numbers shuffled.
pub fn random_surface(seed: u32) -> Mesh {
  var rng = random.new(seed), pieces = List<Mesh>()
  for _ in 0..rng.between(1, 2) { pieces.push(random_piece(edit rng)) }
  var mesh = side_by_side(pieces)
  mesh.vertex_count += rng.below(2)
  scramble(edit mesh, edit rng)
  mesh
}

// Gives a grid a tunnel at about half of the squares, which have to be at least 5 apart. Each ends
// 3 squares to the right, and has two loops of 3 edges. The mesh is then shuffled.
pub fn with_random_tunnels(take mesh: Mesh, squares: [Int], seed: u32) -> Mesh {
  var rng = random.new(seed)
  for square in squares {
    if rng.below(2) == 0 { add_tunnel(edit mesh, 2 * square, 2 * (square + 3)) }
  }

  scramble(edit mesh, edit rng)
  mesh
}

// A small torus with so many tunnels and holes that its loops often cross, and share vertices.
pub fn tangle(seed: u32) -> Mesh { tangled(torus(5, 5), seed) }

// Adds up to 20 tunnels and 4 holes at random, and shuffles the mesh.
pub fn tangled(take mesh: Mesh, seed: u32) -> Mesh {
  var rng = random.new(seed)
  for attempt in 0..24 {
    var changed = copy mesh
    at = rng.below(mesh.triangles.size)
    if attempt < 20 {
      add_tunnel(edit changed, at, rng.below(mesh.triangles.size))
    } else {
      _ = changed.triangles.remove(at)
    }

    _ = Surface(changed) catch _ { continue }
    mesh = changed
  }

  scramble(edit mesh, edit rng)
  mesh
}

// Makes random changes to a simple shape, and keeps the ones that leave it a surface.
fn random_piece(edit rng: random.Rng) -> Mesh {
  starts = [pillow(), tetrahedron(), sheet(3, 3), tube(3, 4), torus(3, 3), torus(6, 5), torus(6, 5)]
  var mesh = copy starts[rng.below(starts.size)]
  kinds = rng.between(2, 3)  // With 2, a closed shape stays closed.
  for _ in 0..rng.below(12) {
    var changed = copy mesh
    at = rng.below(mesh.triangles.size)
    match rng.below(kinds) {
      0 => subdivide(edit changed, at)
      1 => add_tunnel(edit changed, at, rng.below(mesh.triangles.size))
      else => _ = changed.triangles.remove(at)
    }

    if changed.triangles.size > 0 and model.is_orientable_surface(changed) { mesh = changed }
  }

  mesh
}

// Splits a triangle in three, around a new vertex.
fn subdivide(edit mesh: Mesh, number: Int) {
  [a, b, c] = mesh.triangles[number]
  middle = mesh.vertex_count
  mesh.vertex_count += 1
  mesh.triangles[number] = [a, b, middle]
  mesh.triangles.extend([[b, c, middle], [c, a, middle]])
}

// Every mesh of different triangles on five vertices. A few are Möbius strips.
pub fn small_meshes() -> List<Mesh> {
  var all: List<Mesh> = [Mesh { vertex_count: 5, triangles: [] }]
  for a in 0..5 {
    for b in 0..a {
      for c in 0..b {
        all.append(all.map(mesh => Mesh {
          vertex_count: 5,
          triangles: mesh.triangles + [[a, b, c]],
        }))
      }
    }
  }

  all
}

// A cost from 0 to 9 for an edge. They're whole numbers, so that sums are exact and ties are
// common.
pub fn random_cost(seed: u32, a: Int, b: Int) -> F64 {
  var rng = random.stream(seed, min(a, b) * 1000 + max(a, b))
  F64(rng.below(10))
}

// The smallest and the largest costs, and an ordinary one.
pub const extremes = [0.0, -0.0, F64.from_bits(1), 1.0, F64.max_value()]

// Picks a share of some edges, which may be anything from none to all.
pub fn random_share(edges: [Pair], seed: u32) -> List<Pair> {
  var rng = random.stream(seed, 0)
  tenths = rng.between(0, 10)
  edges.filter(_ => rng.below(10) < tenths)
}
