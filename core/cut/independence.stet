// What it means for loops to be independent.

part proofs/independence

import ../surface/mesh { Mesh }
import ../surface/topology { following, has_edge, is_border, is_border_edge, lies_in, runs_along }
import ./loops { Loop, can_step, is_traced }
import ./terrain { Terrain }
import ./trees { Role, holds_cotree, is_leftover }

// Whether no handle's loop is among any that add up to the outline of a region. A loop that could
// shrink away would outline one alone, and a loop that's made from others would together with them.
pub spec fn are_independent(loops: [Loop], mesh: Mesh) -> Bool {
  opaque

  every is_chosen: List<Bool>, region: List<Bool> {
    if add_up_to_outline(loops, is_chosen, mesh, region) {
      every at, ring in loops {
        if is_chosen.get(at) == true { ring.around == :border }
      }
    }
  }
}

// Whether the edges that the chosen loops use an odd number of times are just those that lead out
// of a region of triangles. Border edges don't count, so it's as if the borders were filled in.
pub spec fn add_up_to_outline(
  loops: [Loop],
  is_chosen: [Bool],
  mesh: Mesh,
  region: [Bool],
) -> Bool {
  region.size == mesh.triangles.size and every s: Int, t: Int, a: Int, b: Int {
    if s != t and has_edge(mesh, s, a, b) and has_edge(mesh, t, a, b) {
      (uses_of(loops, is_chosen, a, b) % 2 == 1) == (region[s] != region[t])
    }
  }
}

pub spec fn uses_of(loops: [Loop], is_chosen: [Bool], a: Int, b: Int) -> Int {
  last = loops.last() else return 0
  is_use = is_chosen.get(loops.size - 1) == true and runs_along(last.vertices, a, b)
  uses_of(loops[..loops.size - 1], is_chosen, a, b) + Int(is_use)
}
