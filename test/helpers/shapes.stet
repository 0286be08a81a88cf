// Simple meshes, and ways to change one.

import handles { Mesh, Triangle }
import random

// A grid of squares, each split in two. `vertex` numbers the point in a column and a row, and joins
// the grid's sides by giving their points the same numbers. Square s has triangles 2s and 2s + 1.
fn grid(columns: Int, rows: Int, vertex_count: Size, vertex: fn(Int, Int) -> Int) -> Mesh {
  var triangles = List<Triangle>()
  for y in 0..rows {
    for x in 0..columns {
      triangles.push([vertex(x, y), vertex(x + 1, y), vertex(x + 1, y + 1)])
      triangles.push([vertex(x, y), vertex(x + 1, y + 1), vertex(x, y + 1)])
    }
  }

  Mesh { vertex_count, triangles }
}

pub fn sheet(columns: Int, rows: Int) -> Mesh {
  grid(columns, rows, (columns + 1) * (rows + 1), (x, y) => y * (columns + 1) + x)
}

// A 5 by 5 sheet that lacks one triangle.
pub fn sheet_with_hole() -> Mesh {
  var mesh = sheet(5, 5)
  mesh.triangles.retain(corners => corners != [14, 15, 21])
  mesh
}

pub fn tube(columns: Int, rows: Int) -> Mesh {
  grid(columns, rows, columns * (rows + 1), (x, y) => y * columns + x % columns)
}

pub fn torus(columns: Int, rows: Int) -> Mesh {
  grid(columns, rows, columns * rows, (x, y) => y % rows * columns + x % columns)
}

pub fn mobius_strip(columns: Int, rows: Int) -> Mesh {
  grid(columns, rows, columns * (rows + 1), (x, y) => {
    if x == columns { (rows - y) * columns } else { y * columns + x }
  })
}

pub fn klein_bottle(columns: Int, rows: Int) -> Mesh {
  grid(columns, rows, columns * rows, (x, y) => {
    if x == columns { (rows - y) % rows * columns } else { y % rows * columns + x }
  })
}

pub fn tetrahedron() -> Mesh {
  Mesh { vertex_count: 4, triangles: [[0, 1, 2], [0, 3, 1], [1, 3, 2], [2, 3, 0]] }
}

pub fn projective_plane() -> Mesh {
  var triangles = List<Triangle>()
  for i in 0..5 {
    triangles.push([5, i, (i + 1) % 5])
    triangles.push([i, (i + 1) % 5, (i + 3) % 5])
  }

  Mesh { vertex_count: 6, triangles }
}

// Makes one mesh of several, which don't touch.
pub fn side_by_side(meshes: [Mesh]) -> Mesh {
  var all = Mesh { vertex_count: 0, triangles: [] }
  for mesh in meshes {
    base = all.vertex_count
    all.triangles.append(mesh.triangles.map(([a, b, c]) => [base + a, base + b, base + c]))
    all.vertex_count += mesh.vertex_count
  }

  all
}

// The triangles whose corners all pass a test.
pub fn patch(mesh: Mesh, is_inside: fn(Int) -> Bool) -> Mesh {
  Mesh { ..mesh, triangles: mesh.triangles.filter(corners => corners.all(is_inside)) }
}

// Removes two triangles, which mustn't share a vertex or be joined by an edge, and runs a tube
// between the holes. That adds a handle. The mesh has to be wound consistently.
pub fn add_tunnel(edit mesh: Mesh, first: Int, second: Int) {
  near = mesh.triangles[first]
  [a, b, c] = mesh.triangles[second]
  far = [c, b, a]
  walls = [0, 1, 2].map(i => [near[i], near[(i + 1) % 3], far[(i + 1) % 3]])
  mesh.triangles[first] = walls[0]
  mesh.triangles[second] = walls[1]
  mesh.triangles.push(walls[2])
  for i in 0..3 { mesh.triangles.push([near[i], far[(i + 1) % 3], far[i]]) }
}

// The smallest sphere: two triangles, back to back.
pub fn pillow() -> Mesh { Mesh { vertex_count: 3, triangles: [[0, 1, 2], [2, 1, 0]] } }

// A sphere whose two poles each touch half of its triangles.
pub fn spindle(count: Int) -> Mesh {
  top = List<Triangle>.filled_by(count, i => [count, i, (i + 1) % count])
  bottom = List<Triangle>.filled_by(count, i => [count + 1, (i + 1) % count, i])
  Mesh { vertex_count: count + 2, triangles: top + bottom }
}

// Gives a mesh's vertices and triangles random numbers, and returns each vertex's new one.
pub fn shuffle(edit mesh: Mesh, edit rng: random.Rng) -> List<Int> {
  var numbers = List.filled_by(mesh.vertex_count, vertex => vertex)
  rng.shuffle(edit numbers)
  rng.shuffle(edit mesh.triangles)
  for edit corners in mesh.triangles {
    for edit vertex in corners { vertex = numbers[vertex] }
  }

  numbers
}
