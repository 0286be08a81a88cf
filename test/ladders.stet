// Cuts long ladders, whose loops should cost at most three times a known set.

import handles { Surface }
import ./helpers/frames { ladder }
import ./helpers/judge { check_rules, try_cut }
import ./helpers/pairs { edges_of }
import ./helpers/shapes { patch }

// Returns how long the cut by length took.
fn try_plain(rungs: Int, triangle_count: Int, most: F64) -> Duration {
  shape = ladder(rungs, 3, 6).shape()
  check_rules("{rungs} rungs", [("triangles", shape.mesh.triangles.size == triangle_count)])
  surface = Surface(shape.mesh)
  _ = try_cut("{rungs} rungs", 2 * rungs - 2, most, () => surface.cut())
  try_cut("{rungs} rungs by length", 2 * rungs - 2, most, () => {
    surface.cut_by((a, b) => shape.distance(a, b))
  })
}

fn try_shaken(seed: u64) {
  var shape = ladder(1000, 3, 6).shape()
  shape.shake(seed)
  surface = Surface(shape.mesh)
  _ = try_cut("shaken", 1998, 75_000.0, () => surface.cut_by((a, b) => shape.distance(a, b)))
}

fn try_spared() {
  shape = ladder(1000, 2, 10).shape()
  surface = Surface(shape.mesh)
  tip = patch(shape.mesh, v => shape.points[v][0] <= 2.0 and shape.points[v][1] <= 2.0)
  spared = edges_of(tip)
  _ = try_cut("spared tip", 1998, 95_904.0, () => {
    cut = surface.cut_sparing_by(spared, (a, b) => shape.distance(a, b))
    is_clear = cut.seam.all(edge => not spared.has(edge.ends))
    check_rules("spared tip", [("patch", tip.triangles.size == 32), ("spared edges", is_clear)])
    cut
  })
}

fn main() {
  short = try_plain(1000, 271_976, 71_928.0)
  long = try_plain(4000, 1_087_976, 287_928.0)
  check_rules("4000 rungs", [("time", long < short * 8 + 3s)])
  for seed in 0..3 { try_shaken(u64(seed)) }
  try_spared()
}
