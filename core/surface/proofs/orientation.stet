// Why a winding that suits each edge in the list suits the whole mesh, and why the trees are its
// components.

part of orientation

spec fn agrees_across(mesh: Mesh, is_flipped: [Bool], edge: Edge) -> Bool {
  if edge.second is some(second) {
    (runs(mesh, edge.first, edge.low, edge.high) == runs(mesh, second, edge.low, edge.high))
      == (is_flipped.get(edge.first) != is_flipped.get(second))
  }
}

proof fn edges_settle_winding(mesh: Mesh, edges: [Edge], is_flipped: [Bool]) {
  require has_sound_corners(mesh), are_edges_of(edges, mesh), is_flipped.size == mesh.triangles.size
  require every edge in edges { agrees_across(mesh, is_flipped, edge) }
  claim winds_alike(mesh, is_flipped)
}

// Whether each of the first `count` triangles in the order has the number of its tree's root, and
// is connected to it. `firsts` are the roots so far.
spec fn are_numbered(
  mesh: Mesh,
  forest: Forest,
  count: Int,
  components: [Int],
  firsts: [Int],
) -> Bool {
  components.size == forest.up.size
    and 0 <= count <= forest.order.size
    and (every number, first in firsts {
      0 <= first < components.size and forest.ranks[first] < count and components[first] == number
    })
    and (every triangle, number in components {
      if forest.ranks[triangle] < count {
        firsts.get(number) == forest.roots[triangle]
          and are_connected(mesh, forest.roots[triangle], triangle)
      }
    })
    and if count > 0 { components[forest.order[count - 1]] == firsts.size - 1 }
}

proof fn trees_are_components(
  mesh: Mesh,
  edges: [Edge],
  forest: Forest,
  components: [Int],
  firsts: [Int],
) {
  require are_edges_of(edges, mesh),
    cross_all_edges(forest.links, edges, mesh),
    has_no_pinched_vertex(mesh)
  require components.size == mesh.triangles.size

  // The forest's claims are about edges that an Int can number.
  require edges.size <= Int.max_value()
  require are_numbered(mesh, forest, forest.order.size, components, firsts)
  claim are_components(mesh, components, firsts.size)

  prove every s: Int, t: Int, a: Int, b: Int {
    if has_edge(mesh, s, a, b) and has_edge(mesh, t, a, b) {
      components.get(s) == components.get(t)
    }
  } by {
    neighbors_are_linked(mesh, edges, forest.links, s, t, a, b)
    prove forest.roots[s] == forest.roots[t]
  }

  topology.labels_spread_around(mesh, components)
  prove every first in firsts { topology.reaches_all_like_it(mesh, components, first) }
}

proof fn neighbors_are_linked(
  mesh: Mesh,
  edges: [Edge],
  links: [Link],
  s: Int,
  t: Int,
  a: Int,
  b: Int,
) {
  require are_edges_of(edges, mesh), cross_all_edges(links, edges, mesh)
  require has_edge(mesh, s, a, b), has_edge(mesh, t, a, b)
  claim s == t or any edge in 0..links.size { joins(links, edge, s, t) }
}
