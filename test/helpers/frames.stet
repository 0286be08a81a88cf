// Ladders and grilles, which are made of unit cubes. They have many handles, whose short loops are
// plain from their shapes.

import handles { Mesh, Triangle }
import random
import ./shapes

// A point of the grid, or the cube whose lowest corner it is.
type Corner = [Int; 3]

// The cubes that a part takes up across its length, and along z.
pub data Section { width: Int, depth: Int }

// Rails run along x and rungs along y, around holes that are `hole[0]` by `hole[1]`.
pub data Frame { columns: Int, rows: Int, hole: [Int; 2], rung: Section, rail: Section }

pub fn ladder(rungs: Int, thickness: Int, gap: Int) -> Frame {
  Frame {
    columns: rungs - 1,
    rows: 1,
    hole: [2, gap],
    rung: Section { width: 2, depth: 2 },
    rail: Section { width: thickness, depth: thickness },
  }
}

pub fn grille(size: Int) -> Frame {
  bar = Section { width: 2, depth: 2 }
  Frame { columns: size, rows: size, hole: [4, 4], rung: bar, rail: bar }
}

// How far it is from one hole to the next, along x and y.
fn Frame.pitch(self) -> (Int, Int) { (@hole[0] + @rung.width, @hole[1] + @rail.width) }

fn Frame.size(self) -> Corner {
  (x, y) = @pitch()
  [@columns * x + @rung.width, @rows * y + @rail.width, max(@rung.depth, @rail.depth)]
}

fn Frame.has(self, cube: Corner) -> Bool {
  size = @size()
  if not [0, 1, 2].all(axis => 0 <= cube[axis] < size[axis]) { return false }
  [x, y, z] = cube
  if y % @pitch().1 < @rail.width { return z < @rail.depth }
  x % @pitch().0 < @rung.width and z < @rung.depth
}

// `known` has the edges of a loop around each hole, and of one around the rung before it. Those
// loops fit in one seam.
pub data Shape { mesh: Mesh, points: List<[F64; 3]>, known: List<(Int, Int)> }

pub fn Frame.shape(self) -> Shape {
  var numbers = Map<Corner, Int>(), triangles = List<Triangle>()
  [length, width, depth] = @size()
  for i in 0..length * width * depth {
    cube = [i / depth / width, i / depth % width, i % depth]
    if not @has(cube) { continue }
    for face in 0..6 {
      (axis, far) = (face / 2, face % 2)
      if @has(moved(cube, axis, 2 * far - 1)) { continue }
      var square = rectangle(moved(cube, axis, far), ((axis + 1) % 3, 1), ((axis + 2) % 3, 1))
        .map(corner => numbers.get_or_insert(corner, numbers.size))
      if far == 0 { square.reverse() }
      triangles.extend([[square[0], square[1], square[2]], [square[0], square[2], square[3]]])
    }
  }

  var known = List<(Int, Int)>()
  for i in 0..@columns * @rows {
    foot = [i % @columns * @pitch().0, i / @columns * @pitch().1 + @rail.width, 0]
    around_rung = rectangle(foot, (0, @rung.width), (2, @rung.depth))
    around_hole = rectangle(moved(foot, 0, @rung.width), (0, @hole[0]), (1, @hole[1]))
    for ring in [around_rung, around_hole] {
      for at, corner in ring {
        known.push((numbers[corner], numbers[ring[(at + 1) % ring.size]]))
      }
    }
  }

  points = numbers.keys().map(([x, y, z]) => [F64(x), F64(y), F64(z)])
  Shape { mesh: Mesh { vertex_count: numbers.size, triangles }, points, known }
}

fn moved(take corner: Corner, axis: Int, distance: Int) -> Corner {
  corner[axis] += distance
  corner
}

// The points around a rectangle, from its lowest corner. Each side is an axis and a length.
fn rectangle(start: Corner, first: (Int, Int), second: (Int, Int)) -> List<Corner> {
  var ring = List<Corner>(), corner = copy start
  for step in [1, -1] {
    for (axis, length) in [first, second] {
      for _ in 0..length {
        ring.push(corner)
        corner[axis] += step
      }
    }
  }

  ring
}

pub fn Shape.distance(self, a: Int, b: Int) -> F64 {
  [0, 1, 2].sum(axis => (@points[a][axis] - @points[b][axis]).powi(2)).sqrt()
}

// Moves each coordinate by up to 0.05.
pub fn Shape.shake(edit self, seed: u64) {
  var rng = random.new(seed)
  for edit point in @points {
    for edit coordinate in point { coordinate += 0.1 * rng.float() - 0.05 }
  }
}

// Shuffles the mesh, and keeps the points and the known set in step with it.
pub fn Shape.shuffle(edit self, seed: u64) {
  var rng = random.new(seed)
  numbers = shapes.shuffle(edit @mesh, edit rng)
  @known = @known.map(((a, b)) => (numbers[a], numbers[b]))
  for vertex, point in copy @points { @points[numbers[vertex]] = point }
}
