// Large meshes of several awkward kinds.

import handles { Mesh, Triangle }
import random

// A grid of squares that wraps around both ways. Square s has the triangles 2s and 2s + 1.
pub fn torus(columns: Int, rows: Int) -> Mesh {
  var triangles = List<Triangle>()
  for y in 0..rows {
    for x in 0..columns {
      (right, above) = ((x + 1) % columns, (y + 1) % rows * columns)
      triangles.push([y * columns + x, y * columns + right, above + right])
      triangles.push([y * columns + x, above + right, above + x])
    }
  }

  Mesh { vertex_count: columns * rows, triangles }
}

// One square in each block of 5 by 5.
pub fn scattered_squares(width: Int) -> List<Int> {
  blocks = width / 5
  List.filled_by(blocks * blocks, i => i / blocks * 5 * width + i % blocks * 5)
}

// Replaces two triangles by a tube between them.
pub fn add_tunnel(edit mesh: Mesh, mouths: [Int; 2]) {
  near = mesh.triangles[mouths[0]]
  far = mesh.triangles[mouths[1]].reversed()
  for i in 0..3 {
    wall: Triangle = [near[i], near[(i + 1) % 3], far[(i + 1) % 3]]
    if i < 2 { mesh.triangles[mouths[i]] = wall } else { mesh.triangles.push(wall) }
    mesh.triangles.push([near[i], far[(i + 1) % 3], far[i]])
  }
}

pub fn with_tunnels(width: Int) -> Mesh {
  var mesh = torus(width, width)
  for square in scattered_squares(width) {
    add_tunnel(edit mesh, [2 * square, 2 * (square + width + 3)])
  }

  mesh
}

// Two tori, one inside the other, with many tunnels between them.
pub fn lattice(width: Int) -> Mesh {
  var mesh = torus(width, width)
  (vertices, triangles) = (mesh.vertex_count, mesh.triangles.size)
  mesh.triangles.append(mesh.triangles.map(([a, b, c]) => [
    vertices + c,
    vertices + b,
    vertices + a,
  ]))
  mesh.vertex_count *= 2
  for square in scattered_squares(width) {
    add_tunnel(edit mesh, [2 * square, triangles + 2 * square])
  }

  mesh
}

pub fn with_holes(width: Int) -> Mesh {
  var mesh = torus(width, width)
  for square in reverse scattered_squares(width) { _ = mesh.triangles.swap_remove(2 * square) }
  mesh
}

// A sheet that's 3 squares wide, with a tunnel every 20 squares along its middle.
pub fn ribbon(length: Int) -> Mesh {
  // Dropping a torus's last row and last column leaves a sheet.
  var mesh = torus(length + 1, 4)
  mesh.triangles = List.filled_by(6 * length, i => mesh.triangles[i + i / (2 * length) * 2])
  for i in 0..length / 20 {
    square = length + 20 * i + 8
    add_tunnel(edit mesh, [2 * square, 2 * (square + 3)])
  }

  mesh
}

// A sphere whose two poles each touch half of its triangles.
pub fn spindle(count: Int) -> Mesh {
  top = List<Triangle>.filled_by(count, i => [count, i, (i + 1) % count])
  bottom = List<Triangle>.filled_by(count, i => [count + 1, (i + 1) % count, i])
  Mesh { vertex_count: count + 2, triangles: top + bottom }
}

// Many tiny spheres, each of two triangles.
pub fn dust(count: Int) -> Mesh {
  triangles = List<Triangle>.filled_by(2 * count, i => [i / 2 * 3, i / 2 * 3 + 1, i / 2 * 3 + 2])
  Mesh { vertex_count: 3 * count, triangles }
}

// These are in 128ths, so that their sums are exact.
pub fn uneven_cost(a: Int, b: Int) -> F64 { 1.0 + F64((a * 31 + b * 17) % 101) / 128.0 }

// A torus whose tunnels each join two places that are far apart.
pub fn wormholes(width: Int) -> Mesh {
  var mesh = torus(width, width), mouths = scattered_squares(width)
  mouths.append(mouths.map(square => square + 2 * width + 3))
  var rng = random.new(1)
  rng.shuffle(edit mouths)
  for pair in mouths[..mouths.size / 2 * 2].chunks(2) {
    add_tunnel(edit mesh, [2 * pair[0], 2 * pair[1]])
  }

  mesh
}

// A row of small tori, each joined to the next by some tubes. All but one of them are tunnels, and
// the last is a neck with up to half of the mesh on each side.
pub fn beads(count: Int, tubes: Int) -> Mesh {
  bead = torus(5, 5)
  var mesh = Mesh { vertex_count: 25 * count, triangles: [] }
  for i in 0..count {
    mesh.triangles.append(bead.triangles.map(([a, b, c]) => [25 * i + a, 25 * i + b, 25 * i + c]))
  }

  for i in 1..count {
    for tube in 0..tubes {
      add_tunnel(edit mesh, [50 * (i - 1) + 4 * tube, 50 * i + 20 + 4 * tube])
    }
  }

  mesh
}

// Gives a mesh's vertices and triangles random numbers.
pub fn shuffled(take mesh: Mesh) -> Mesh {
  var rng = random.new(1), numbers = List.filled_by(mesh.vertex_count, vertex => vertex)
  rng.shuffle(edit numbers)
  rng.shuffle(edit mesh.triangles)
  for edit corners in mesh.triangles {
    for edit vertex in corners { vertex = numbers[vertex] }
  }

  mesh
}

// Two spindles, with tunnels between them whose every small loop passes a pole.
pub fn joined_spindles(count: Int, tunnels: Int) -> Mesh {
  var mesh = spindle(count)
  (vertices, triangles) = (mesh.vertex_count, mesh.triangles.size)
  mesh.triangles.append(mesh.triangles.map(([a, b, c]) => [
    vertices + a,
    vertices + b,
    vertices + c,
  ]))
  mesh.vertex_count *= 2
  for i in 0..=tunnels {
    at = i * (count / (tunnels + 1))
    add_tunnel(edit mesh, [at, triangles + at])
  }

  mesh
}
