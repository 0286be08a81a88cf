// Large meshes of several awkward kinds.

import handles { Mesh, Triangle }

// A grid of squares that wraps around both ways. Square s has the triangles 2s and 2s + 1.
pub fn torus(columns: Int, rows: Int) -> Mesh {
  var triangles = List<Triangle>()
  for y in 0..rows {
    for x in 0..columns {
      (right, above) = ((x + 1) % columns, (y + 1) % rows * columns)
      triangles.push([y * columns + x, y * columns + right, above + right])
      triangles.push([y * columns + x, above + right, above + x])
    }
  }

  Mesh { vertex_count: columns * rows, triangles }
}

// One square in each block of 5 by 5.
pub fn scattered_squares(width: Int) -> List<Int> {
  blocks = width / 5
  List.filled_by(blocks * blocks, i => i / blocks * 5 * width + i % blocks * 5)
}

// Replaces two triangles by a tube between them.
pub fn add_tunnel(edit mesh: Mesh, mouths: [Int; 2]) {
  near = mesh.triangles[mouths[0]]
  far = mesh.triangles[mouths[1]].reversed()
  for i in 0..3 {
    wall: Triangle = [near[i], near[(i + 1) % 3], far[(i + 1) % 3]]
    if i < 2 { mesh.triangles[mouths[i]] = wall } else { mesh.triangles.push(wall) }
    mesh.triangles.push([near[i], far[(i + 1) % 3], far[i]])
  }
}

pub fn with_tunnels(width: Int) -> Mesh {
  var mesh = torus(width, width)
  for square in scattered_squares(width) {
    add_tunnel(edit mesh, [2 * square, 2 * (square + width + 3)])
  }

  mesh
}

// Two tori, one inside the other, with many tunnels between them.
pub fn lattice(width: Int) -> Mesh {
  var mesh = torus(width, width)
  (vertices, triangles) = (mesh.vertex_count, mesh.triangles.size)
  mesh.triangles.append(mesh.triangles.map(([a, b, c]) => [
    vertices + c,
    vertices + b,
    vertices + a,
  ]))
  mesh.vertex_count *= 2
  for square in scattered_squares(width) {
    add_tunnel(edit mesh, [2 * square, triangles + 2 * square])
  }

  mesh
}

pub fn with_holes(width: Int) -> Mesh {
  var mesh = torus(width, width)
  for square in reverse scattered_squares(width) { _ = mesh.triangles.swap_remove(2 * square) }
  mesh
}

// A sheet that's 3 squares wide, with a tunnel every 20 squares along its middle.
pub fn ribbon(length: Int) -> Mesh {
  // Dropping a torus's last row and last column leaves a sheet.
  var mesh = torus(length + 1, 4)
  mesh.triangles = List.filled_by(6 * length, i => mesh.triangles[i + i / (2 * length) * 2])
  for i in 0..length / 20 {
    square = length + 20 * i + 8
    add_tunnel(edit mesh, [2 * square, 2 * (square + 3)])
  }

  mesh
}

// A sphere whose two poles each touch half of its triangles.
pub fn spindle(count: Int) -> Mesh {
  top = List<Triangle>.filled_by(count, i => [count, i, (i + 1) % count])
  bottom = List<Triangle>.filled_by(count, i => [count + 1, (i + 1) % count, i])
  Mesh { vertex_count: count + 2, triangles: top + bottom }
}

// Many tiny spheres, each of two triangles.
pub fn dust(count: Int) -> Mesh {
  triangles = List<Triangle>.filled_by(2 * count, i => [i / 2 * 3, i / 2 * 3 + 1, i / 2 * 3 + 2])
  Mesh { vertex_count: 3 * count, triangles }
}

// These are in 128ths, so that their sums are exact.
pub fn uneven_cost(a: Int, b: Int) -> F64 { 1.0 + F64((a * 31 + b * 17) % 101) / 128.0 }
