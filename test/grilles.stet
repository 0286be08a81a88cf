// Cuts grilles, whose loops should cost at most three times a known set.

import handles { Surface }
import ./helpers/frames { grille }
import ./helpers/judge { check_rules, try_cut }

fn try_grille(size: Int, triangle_count: Int, most: F64) {
  var shape = grille(size).shape()
  check_rules("{size} cells", [("triangles", shape.mesh.triangles.size == triangle_count)])
  for name in ["{size} cells", "{size} cells, shuffled"] {
    surface = Surface(copy shape.mesh)
    _ = try_cut(name, 2 * size * size, most, () => surface.cut())
    _ = try_cut("{name}, by length", 2 * size * size, most, () => {
      surface.cut_by((a, b) => shape.distance(a, b))
    })

    shape.shuffle(1)
  }
}

fn main() {
  try_grille(10, 16_368, 7200.0)
  try_grille(74, 802_800, 394_272.0)
}
