// Large meshes of several awkward kinds.

import handles { Mesh, Triangle }
import random
import ./shapes { add_tunnel, sheet, side_by_side, spindle, torus }

// One square in each block of 5 by 5.
pub fn scattered_squares(width: Int) -> List<Int> {
  blocks = width / 5
  List.filled_by(blocks * blocks, i => i / blocks * 5 * width + i % blocks * 5)
}

pub fn with_tunnels(width: Int) -> Mesh {
  var mesh = torus(width, width)
  for square in scattered_squares(width) {
    add_tunnel(edit mesh, 2 * square, 2 * (square + width + 3))
  }

  mesh
}

// Two tori, one inside the other, with many tunnels between them.
pub fn lattice(width: Int) -> Mesh {
  outer = torus(width, width)
  inner = Mesh { ..outer, triangles: outer.triangles.map(([a, b, c]) => [c, b, a]) }
  var mesh = side_by_side([outer, inner])
  for square in scattered_squares(width) {
    add_tunnel(edit mesh, 2 * square, outer.triangles.size + 2 * square)
  }

  mesh
}

pub fn with_holes(width: Int) -> Mesh {
  var mesh = torus(width, width)
  for square in reverse scattered_squares(width) { _ = mesh.triangles.swap_remove(2 * square) }
  mesh
}

// A sheet that's 3 squares wide, with a tunnel every 20 squares along its middle.
pub fn ribbon(length: Int) -> Mesh {
  var mesh = sheet(length, 3)
  for i in 0..length / 20 {
    square = length + 20 * i + 8
    add_tunnel(edit mesh, 2 * square, 2 * (square + 3))
  }

  mesh
}

// Many tiny spheres, each of two triangles.
pub fn dust(count: Int) -> Mesh {
  triangles = List<Triangle>.filled_by(2 * count, i => [i / 2 * 3, i / 2 * 3 + 1, i / 2 * 3 + 2])
  Mesh { vertex_count: 3 * count, triangles }
}

// These are in 128ths, so that their sums are exact.
pub fn uneven_cost(a: Int, b: Int) -> F64 { 1.0 + F64((a * 31 + b * 17) % 101) / 128.0 }

// A torus whose tunnels each join two places that are far apart.
pub fn wormholes(width: Int) -> Mesh {
  var mesh = torus(width, width), mouths = scattered_squares(width)
  mouths.append(mouths.map(square => square + 2 * width + 3))
  var rng = random.new(1)
  rng.shuffle(edit mouths)
  for pair in mouths[..mouths.size / 2 * 2].chunks(2) {
    add_tunnel(edit mesh, 2 * pair[0], 2 * pair[1])
  }

  mesh
}

// A row of small tori, each joined to the next by some tubes. All but one of them are tunnels, and
// the last is a neck with up to half of the mesh on each side.
pub fn beads(count: Int, tubes: Int) -> Mesh {
  var mesh = side_by_side(List.filled(count, torus(5, 5)))
  for i in 1..count {
    for tube in 0..tubes {
      add_tunnel(edit mesh, 50 * (i - 1) + 4 * tube, 50 * i + 20 + 4 * tube)
    }
  }

  mesh
}

// Two spindles, with tunnels between them whose every small loop passes a pole.
pub fn joined_spindles(count: Int, tunnels: Int) -> Mesh {
  var mesh = side_by_side([spindle(count), spindle(count)])
  for i in 0..=tunnels {
    at = i * (count / (tunnels + 1))
    add_tunnel(edit mesh, at, 2 * count + at)
  }

  mesh
}
