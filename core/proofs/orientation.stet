// Why a winding either suits every edge, or shows a Möbius strip.

part of orientation

spec fn agrees_across(mesh: Mesh, is_flipped: [Bool], edge: Edge) -> Bool {
  if edge.second is some(second) {
    (runs(mesh, edge.first, edge.low, edge.high) == runs(mesh, second, edge.low, edge.high))
      == (is_flipped.get(edge.first) != is_flipped.get(second))
  }
}

proof fn edges_settle_winding(mesh: Mesh, edges: [Edge], is_flipped: [Bool]) {
  require has_sound_corners(mesh), are_edges_of(edges, mesh), is_flipped.size == mesh.triangles.size
  require every edge in edges { agrees_across(mesh, is_flipped, edge) }
  claim winds_alike(mesh, is_flipped)

  prove every t: Int, a: Int, b: Int {
    if has_edge(mesh, t, a, b) {
      has_edge(mesh, t, b, a) and runs(mesh, t, a, b) != runs(mesh, t, b, a)
    }
  }
}

// Whether two triangles are neighbors, and are wound alike once the flipped ones are reversed.
spec fn agree(mesh: Mesh, is_flipped: [Bool], s: Int, t: Int) -> Bool {
  are_neighbors(mesh, s, t)
    and 0 <= s < is_flipped.size
    and 0 <= t < is_flipped.size
    and clash(mesh, s, t) == (is_flipped[s] != is_flipped[t])
}

proof fn flips_follow_twists(mesh: Mesh, is_flipped: [Bool], strip: [Int]) {
  require every i in 1..strip.size { agree(mesh, is_flipped, strip[i - 1], strip[i]) }
  claim every i in 0..strip.size {
    is_twisted(mesh, strip, i) == (is_flipped.get(strip[i]) != is_flipped.get(strip[0]))
  }
}
