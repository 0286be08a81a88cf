// Why a winding that suits each edge in the list suits the whole mesh.

part of orientation

spec fn agrees_across(mesh: Mesh, is_flipped: [Bool], edge: Edge) -> Bool {
  if edge.second is some(second) {
    (runs(mesh, edge.first, edge.low, edge.high) == runs(mesh, second, edge.low, edge.high))
      == (is_flipped.get(edge.first) != is_flipped.get(second))
  }
}

proof fn edges_settle_winding(mesh: Mesh, edges: [Edge], is_flipped: [Bool]) {
  require has_sound_corners(mesh), are_edges_of(edges, mesh), is_flipped.size == mesh.triangles.size
  require every edge in edges { agrees_across(mesh, is_flipped, edge) }
  claim winds_alike(mesh, is_flipped)

  prove every t: Int, a: Int, b: Int {
    if has_edge(mesh, t, a, b) {
      has_edge(mesh, t, b, a) and runs(mesh, t, a, b) != runs(mesh, t, b, a)
    }
  }
}
