// Why the cotree joins the two sides of each leftover edge, and the tree has no spared edge.

part of trees

// Whether no vertex was reached along a spared edge.
spec fn avoid_spared(reaches: [Reach?], terrain: Terrain) -> Bool {
  every reach in reaches {
    if reach?.edge is some(edge) { terrain.is_spared.get(edge) == false }
  }
}

spec fn are_together(sets: UnionFind, s: Int, t: Int) -> Bool {
  sets.smallest_in_set(s) == sets.smallest_in_set(t)
}

spec fn has_both_sides(sets: UnionFind, edge: Edge) -> Bool {
  edge.second is some(second) and are_together(sets, edge.first, second)
}

// Whether triangles are only in the same set if the cotree joins them.
spec fn follows_cotree(sets: UnionFind, terrain: Terrain, roles: [Role]) -> Bool {
  labels = terrain.orientation.components
  (every s: Int, t: Int {
    if are_together(sets, s, t) { labels.get(s) == labels.get(t) }
  })
    and every region: List<Bool>, component: Int, s: Int, t: Int {
      if holds_cotree(region, terrain, roles, component)
          and labels.get(s) == component
          and are_together(sets, s, t) {
        region.get(s) == region.get(t)
      }
    }
}

proof fn sides_share_a_component(terrain: Terrain) {
  require terrain.is_sound()
  claim every edge in terrain.edges {
    labels = terrain.orientation.components
    0 <= edge.first < labels.size
      and if edge.second is some(second) { labels.get(second) == labels[edge.first] }
  }
}
