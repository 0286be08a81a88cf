// Cuts large meshes of several awkward kinds, checks the results, and prints how long each took. An
// argument sets how many squares wide they are.

import handles { Mesh, Surface, Triangle }
import ./audit

// A grid of squares that wraps around both ways. Square s has the triangles 2s and 2s + 1.
fn torus(columns: Int, rows: Int) -> Mesh {
  var triangles = List<Triangle>()
  for y in 0..rows {
    for x in 0..columns {
      (right, above) = ((x + 1) % columns, (y + 1) % rows * columns)
      triangles.push([y * columns + x, y * columns + right, above + right])
      triangles.push([y * columns + x, above + right, above + x])
    }
  }

  Mesh { vertex_count: columns * rows, triangles }
}

// One square in each block of 5 by 5.
fn scattered_squares(width: Int) -> List<Int> {
  blocks = width / 5
  List.filled_by(blocks * blocks, i => i / blocks * 5 * width + i % blocks * 5)
}

// Replaces two triangles by a tube between them.
fn add_tunnel(edit mesh: Mesh, mouths: [Int; 2]) {
  near = mesh.triangles[mouths[0]]
  far = mesh.triangles[mouths[1]].reversed()
  for i in 0..3 {
    wall: Triangle = [near[i], near[(i + 1) % 3], far[(i + 1) % 3]]
    if i < 2 { mesh.triangles[mouths[i]] = wall } else { mesh.triangles.push(wall) }
    mesh.triangles.push([near[i], far[(i + 1) % 3], far[i]])
  }
}

fn with_tunnels(width: Int) -> Mesh {
  var mesh = torus(width, width)
  for square in scattered_squares(width) {
    add_tunnel(edit mesh, [2 * square, 2 * (square + width + 3)])
  }

  mesh
}

// Two tori, one inside the other, with many tunnels between them.
fn lattice(width: Int) -> Mesh {
  var mesh = torus(width, width)
  (vertices, triangles) = (mesh.vertex_count, mesh.triangles.size)
  mesh.triangles.append(mesh.triangles.map(([a, b, c]) => [
    vertices + c,
    vertices + b,
    vertices + a,
  ]))
  mesh.vertex_count *= 2
  for square in scattered_squares(width) {
    add_tunnel(edit mesh, [2 * square, triangles + 2 * square])
  }

  mesh
}

fn with_holes(width: Int) -> Mesh {
  var mesh = torus(width, width)
  for square in reverse scattered_squares(width) { _ = mesh.triangles.swap_remove(2 * square) }
  mesh
}

// A sheet that's 3 squares wide, with a tunnel every 20 squares along its middle.
fn ribbon(length: Int) -> Mesh {
  // Dropping a torus's last row and last column leaves a sheet.
  var mesh = torus(length + 1, 4)
  mesh.triangles = List.filled_by(6 * length, i => mesh.triangles[i + i / (2 * length) * 2])
  for i in 0..length / 20 {
    square = length + 20 * i + 8
    add_tunnel(edit mesh, [2 * square, 2 * (square + 3)])
  }

  mesh
}

// A sphere whose two poles each touch half of its triangles.
fn spindle(count: Int) -> Mesh {
  top = List<Triangle>.filled_by(count, i => [count, i, (i + 1) % count])
  bottom = List<Triangle>.filled_by(count, i => [count + 1, (i + 1) % count, i])
  Mesh { vertex_count: count + 2, triangles: top + bottom }
}

// Many tiny spheres, each of two triangles.
fn dust(count: Int) -> Mesh {
  triangles = List<Triangle>.filled_by(2 * count, i => [i / 2 * 3, i / 2 * 3 + 1, i / 2 * 3 + 2])
  Mesh { vertex_count: 3 * count, triangles }
}

data Mismatch { mesh: Text, rule: Text }

// These are in 128ths, so that their sums are exact.
fn uneven_cost(a: Int, b: Int) -> F64 { 1.0 + F64((a * 31 + b * 17) % 101) / 128.0 }

// `known_length` is the number of edges in a full set of loops that's plain from the mesh's shape.
fn try_mesh(name: Str, mesh: Mesh, handle_count: Int, border_count: Int, known_length: Int) {
  start = Clock.monotonic()
  surface = Surface(mesh)
  examined = Clock.monotonic()
  cut = surface.cut_by(uneven_cost)
  times =
    "examined in {(examined - start).ms()} ms, cut in {(Clock.monotonic() - examined).ms()} ms"
  length = cut.loops.sum(ring => ring.vertices.size)
  Console.print(
    "{name}: {mesh.triangles.size} triangles {times}, {cut.loops.size} loops of {length} edges"
  )

  restored =
    cut.opened.mesh.triangles.map(([a, b, c]) => [cut.origins[a], cut.origins[b], cut.origins[c]])
  rules = [
    ("handles", surface.handle_count() == handle_count),
    ("borders", surface.border_count() == border_count),
    ("loops", cut.loops.size == 2 * handle_count + max(border_count - 1, 0)),
    ("short loops", length <= 2 * known_length),
    (
      "disks",
      cut.opened.border_count() == surface.components.size and cut.opened.handle_count() == 0,
    ),
    ("origins", restored == mesh.triangles),
  ]

  for (rule, holds) in rules {
    if not holds { fail Mismatch { mesh: name, rule } }
  }

  if audit.broken_rule(surface, cut, uneven_cost) is some(rule) {
    fail Mismatch { mesh: name, rule }
  }
}

fn main() {
  width = if Env.args() is [arg] { arg.to_int() else panic("the width is a number") } else { 300 }
  squares = width * width
  scattered = scattered_squares(width).size
  try_mesh("torus", torus(width, width), 1, 0, 2 * width)
  try_mesh("thin torus", torus(3, squares / 3), 1, 0, 3 + squares / 3)
  try_mesh("tunnels", with_tunnels(width), scattered + 1, 0, 6 * scattered + 2 * width)
  try_mesh("lattice", lattice(width), scattered + 1, 0, 15 * scattered + 4 * width)
  try_mesh("holes", with_holes(width), 1, scattered, 3 * scattered + 2 * width)
  try_mesh("ribbon", ribbon(squares / 3), squares / 60, 1, 6 * (squares / 60))
  try_mesh("spindle", spindle(squares), 0, 0, 0)
  try_mesh("dust", dust(squares), 0, 0, 0)
}
