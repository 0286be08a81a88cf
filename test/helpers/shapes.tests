// Meshes to test with.

import handles { Mesh, Surface, Triangle }
import random
import ./model

// A grid of squares, each split in two. `vertex` numbers the point in a column and a row, and joins
// the grid's sides by giving their points the same numbers.
fn grid(columns: Int, rows: Int, vertex_count: Size, vertex: fn(Int, Int) -> Int) -> Mesh {
  var triangles = List<Triangle>()
  for y in 0..rows {
    for x in 0..columns {
      triangles.push([vertex(x, y), vertex(x + 1, y), vertex(x + 1, y + 1)])
      triangles.push([vertex(x, y), vertex(x + 1, y + 1), vertex(x, y + 1)])
    }
  }

  Mesh { vertex_count, triangles }
}

pub fn sheet(columns: Int, rows: Int) -> Mesh {
  grid(columns, rows, (columns + 1) * (rows + 1), (x, y) => y * (columns + 1) + x)
}

pub fn tube(columns: Int, rows: Int) -> Mesh {
  grid(columns, rows, columns * (rows + 1), (x, y) => y * columns + x % columns)
}

pub fn torus(columns: Int, rows: Int) -> Mesh {
  grid(columns, rows, columns * rows, (x, y) => y % rows * columns + x % columns)
}

pub fn mobius_strip(columns: Int, rows: Int) -> Mesh {
  grid(columns, rows, columns * (rows + 1), (x, y) => {
    if x == columns { (rows - y) * columns } else { y * columns + x }
  })
}

pub fn klein_bottle(columns: Int, rows: Int) -> Mesh {
  grid(columns, rows, columns * rows, (x, y) => {
    if x == columns { (rows - y) % rows * columns } else { y % rows * columns + x }
  })
}

pub fn tetrahedron() -> Mesh {
  Mesh { vertex_count: 4, triangles: [[0, 1, 2], [0, 3, 1], [1, 3, 2], [2, 3, 0]] }
}

pub fn projective_plane() -> Mesh {
  var triangles = List<Triangle>()
  for i in 0..5 {
    triangles.push([5, i, (i + 1) % 5])
    triangles.push([i, (i + 1) % 5, (i + 3) % 5])
  }

  Mesh { vertex_count: 6, triangles }
}

// Makes one mesh of several, which don't touch.
pub fn side_by_side(meshes: [Mesh]) -> Mesh {
  var all = Mesh { vertex_count: 0, triangles: [] }
  for mesh in meshes {
    base = all.vertex_count
    all.triangles.append(mesh.triangles.map(([a, b, c]) => [base + a, base + b, base + c]))
    all.vertex_count += mesh.vertex_count
  }

  all
}

// Removes two triangles, which mustn't share a vertex or be joined by an edge, and runs a tube
// between the holes. That adds a handle. The mesh has to be wound consistently.
pub fn add_tunnel(edit mesh: Mesh, first: Int, second: Int) {
  near = mesh.triangles[first]
  [a, b, c] = mesh.triangles[second]
  far = [c, b, a]
  walls = [0, 1, 2].map(i => [near[i], near[(i + 1) % 3], far[(i + 1) % 3]])
  mesh.triangles[first] = walls[0]
  mesh.triangles[second] = walls[1]
  mesh.triangles.push(walls[2])
  for i in 0..3 { mesh.triangles.push([near[i], far[(i + 1) % 3], far[i]]) }
}

// The smallest sphere: two triangles, back to back.
pub fn pillow() -> Mesh { Mesh { vertex_count: 3, triangles: [[0, 1, 2], [2, 1, 0]] } }

// A small orientable surface of any shape, with mixed winding and with its numbers shuffled.
pub fn random_surface(seed: u32) -> Mesh {
  var rng = random.new(seed), pieces = List<Mesh>()
  for _ in 0..rng.between(1, 2) { pieces.push(random_piece(edit rng)) }
  var mesh = side_by_side(pieces)
  mesh.vertex_count += rng.below(2)
  shuffle(edit mesh, edit rng)
  mesh
}

// Changes a mesh's numbering, order and winding, but not its shape.
fn shuffle(edit mesh: Mesh, edit rng: random.Rng) {
  var numbers = List.filled_by(mesh.vertex_count, v => v)
  rng.shuffle(edit numbers)
  rng.shuffle(edit mesh.triangles)
  for edit corners in mesh.triangles {
    for edit vertex in corners { vertex = numbers[vertex] }
    rng.shuffle(edit corners)
  }
}

// Gives a grid a tunnel at about half of the squares, which have to be at least 5 apart. Each ends
// 3 squares to the right, and has two loops of 3 edges. The mesh is then shuffled.
pub fn with_random_tunnels(take mesh: Mesh, squares: [Int], seed: u32) -> Mesh {
  var rng = random.new(seed)
  for square in squares {
    if rng.below(2) == 0 { add_tunnel(edit mesh, 2 * square, 2 * (square + 3)) }
  }

  shuffle(edit mesh, edit rng)
  mesh
}

// A small torus with so many tunnels and holes that its loops often cross, and share vertices.
pub fn tangle(seed: u32) -> Mesh { tangled(torus(5, 5), seed) }

// A sphere whose two poles each touch half of its triangles.
pub fn spindle(count: Int) -> Mesh {
  top = List<Triangle>.filled_by(count, i => [count, i, (i + 1) % count])
  bottom = List<Triangle>.filled_by(count, i => [count + 1, (i + 1) % count, i])
  Mesh { vertex_count: count + 2, triangles: top + bottom }
}

// Adds up to 20 tunnels and 4 holes at random, and shuffles the mesh.
pub fn tangled(take mesh: Mesh, seed: u32) -> Mesh {
  var rng = random.new(seed)
  for attempt in 0..24 {
    var changed = copy mesh
    at = rng.below(mesh.triangles.size)
    if attempt < 20 {
      add_tunnel(edit changed, at, rng.below(mesh.triangles.size))
    } else {
      _ = changed.triangles.remove(at)
    }

    _ = Surface(changed) catch _ { continue }
    mesh = changed
  }

  shuffle(edit mesh, edit rng)
  mesh
}

// Makes random changes to a simple shape, and keeps the ones that leave it a surface.
fn random_piece(edit rng: random.Rng) -> Mesh {
  starts = [pillow(), tetrahedron(), sheet(3, 3), tube(3, 4), torus(3, 3), torus(6, 5), torus(6, 5)]
  var mesh = copy starts[rng.below(starts.size)]
  kinds = rng.between(2, 3)  // With 2, a closed shape stays closed.
  for _ in 0..rng.below(12) {
    var changed = copy mesh
    at = rng.below(mesh.triangles.size)
    match rng.below(kinds) {
      0 => subdivide(edit changed, at)
      1 => add_tunnel(edit changed, at, rng.below(mesh.triangles.size))
      else => _ = changed.triangles.remove(at)
    }

    if changed.triangles.size > 0 and model.is_orientable_surface(changed) { mesh = changed }
  }

  mesh
}

// Splits a triangle in three, around a new vertex.
fn subdivide(edit mesh: Mesh, number: Int) {
  [a, b, c] = mesh.triangles[number]
  middle = mesh.vertex_count
  mesh.vertex_count += 1
  mesh.triangles[number] = [a, b, middle]
  mesh.triangles.extend([[b, c, middle], [c, a, middle]])
}

// Every mesh of different triangles on five vertices. A few are Möbius strips.
pub fn small_meshes() -> List<Mesh> {
  var all: List<Mesh> = [Mesh { vertex_count: 5, triangles: [] }]
  for a in 0..5 {
    for b in 0..a {
      for c in 0..b {
        all.append(all.map(mesh => Mesh {
          vertex_count: 5,
          triangles: mesh.triangles + [[a, b, c]],
        }))
      }
    }
  }

  all
}

// A cost from 0 to 9 for an edge. They're whole numbers, so that sums are exact and ties are
// common.
pub fn random_cost(seed: u32, a: Int, b: Int) -> F64 {
  var rng = random.stream(seed, min(a, b) * 1000 + max(a, b))
  F64(rng.below(10))
}
