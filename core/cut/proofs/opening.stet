// Why gluing the seam's pairs restores the mesh. Each step around a vertex crosses an edge that's
// either still shut or in the seam, so it leads to the same copy of that vertex or to a matched
// one.

part of opening

spec fn is_copy_in(side: (Int, Int), edge: Edge, triangle: Int, mesh: Mesh, opened: Mesh) -> Bool {
  side.0 == copy_of(mesh, opened.triangles, triangle, edge.low)
    and side.1 == copy_of(mesh, opened.triangles, triangle, edge.high)
}

spec fn is_cut_of(cut: SeamEdge, edge: Edge, mesh: Mesh, opened: Mesh) -> Bool {
  cut.ends == (edge.low, edge.high)
    and edge.second is some(second)
    and is_copy_in(cut.copies[0], edge, edge.first, mesh, opened)
    and is_copy_in(cut.copies[1], edge, second, mesh, opened)
}

// Whether the seam is made of these edges, and has each one that isn't shut.
spec fn records_cuts(seam: [SeamEdge], edges: [Edge], mesh: Mesh, opened: Mesh) -> Bool {
  (every cut in seam {
    any edge in edges { cut.ends == (edge.low, edge.high) }
  })
    and every edge in edges {
      stays_shut(mesh, opened.triangles, edge)
        or any cut in seam { is_cut_of(cut, edge, mesh, opened) }
    }
}

// A triangle of the opened mesh has a copy of each vertex that it had, and has nothing else.
proof fn corners_are_copies(mesh: Mesh, opened: Mesh, origins: [Int]) {
  require has_sound_corners(mesh), maps_onto(opened, origins, mesh)
  claim every t: Int, vertex: Int {
    if has_corner(mesh, t, vertex) {
      has_corner(opened, t, copy_of(mesh, opened.triangles, t, vertex))
        and origins.get(copy_of(mesh, opened.triangles, t, vertex)) == vertex
    }
  }

  claim every t: Int, vertex: Int {
    if has_corner(opened, t, vertex) {
      0 <= vertex < origins.size
        and has_corner(mesh, t, origins[vertex])
        and copy_of(mesh, opened.triangles, t, origins[vertex]) == vertex
    }
  }
}

proof fn cut_edge_is_open(
  cut: SeamEdge,
  edge: Edge,
  edges: [Edge],
  mesh: Mesh,
  opened: Mesh,
  origins: [Int],
) {
  require has_sound_corners(mesh), maps_onto(opened, origins, mesh), are_edges_of(edges, mesh)
  require edges.has(edge), is_cut_of(cut, edge, mesh, opened), cut.copies[0] != cut.copies[1]
  claim is_paired(cut, origins) and is_open(cut, opened)

  corners_are_copies(mesh, opened, origins)
  second = edge.second else return
  [(p, q), (r, s)] = cut.copies
  prove has_edge(opened, edge.first, p, q) and has_edge(opened, second, r, s)
  prove every t: Int {
    if has_edge(opened, t, p, q) or has_edge(opened, t, r, s) {
      has_edge(mesh, t, edge.low, edge.high)
    }
  }

  prove is_border_edge(opened, p, q) and is_border_edge(opened, r, s)
}

proof fn cuts_are_listed(
  seam: [SeamEdge],
  edges: [Edge],
  mesh: Mesh,
  opened: Mesh,
  origins: [Int],
) {
  require has_sound_corners(mesh), maps_onto(opened, origins, mesh), are_edges_of(edges, mesh)
  require records_cuts(seam, edges, mesh, opened)
  require every j in 0..seam.size {
    every i in 0..j { seam[i].ends != seam[j].ends }
  }

  claim lists_each_cut(seam, opened, origins, mesh)

  corners_are_copies(mesh, opened, origins)
  prove every t: Int, a: Int, b: Int {
    if has_edge(opened, t, a, b) and origins[a] < origins[b] and is_border_edge(opened, a, b) {
      is_border_edge(mesh, origins[a], origins[b])
        or any cut in seam { cut.copies[0] == (a, b) or cut.copies[1] == (a, b) }
    }
  } by {
    prove every edge in edges {
      if edge.low == origins[a]
          and edge.high == origins[b]
          and edge.second is some(second)
          and stays_shut(mesh, opened.triangles, edge) {
        has_edge(opened, edge.first, a, b) and has_edge(opened, second, a, b)
      }
    }
  }
}

proof fn chain_glues(seam: [SeamEdge], a: Int, b: Int, chain: Chain) {
  require chain.leads(a, b), are_matched_in_turn(seam, chain.items)
  claim are_glued(seam, a, b)
}

proof fn fan_glues(
  seam: [SeamEdge],
  edges: [Edge],
  mesh: Mesh,
  opened: Mesh,
  vertex: Int,
  s: Int,
  t: Int,
) {
  require are_edges_of(edges, mesh), records_cuts(seam, edges, mesh, opened)
  require are_joined_around(mesh, vertex, s, t)
  claim are_glued(
    seam,
    copy_of(mesh, opened.triangles, s, vertex),
    copy_of(mesh, opened.triangles, t, vertex),
  )

  prove every a: Int, b: Int, other: Int {
    if has_edge(mesh, a, vertex, other) and has_edge(mesh, b, vertex, other) {
      here = copy_of(mesh, opened.triangles, a, vertex)
      there = copy_of(mesh, opened.triangles, b, vertex)
      here == there or are_matched(seam, here, there)
    }
  }

  (from, to) =
    (copy_of(mesh, opened.triangles, s, vertex), copy_of(mesh, opened.triangles, t, vertex))
  prove every chain: Chain {
    if chain.leads(s, t) and goes_around(mesh, vertex, chain) { are_glued(seam, from, to) }
  } by {
    chain_glues(seam, from, to, Chain {
      items: chain.items.map(u => copy_of(mesh, opened.triangles, u, vertex)),
    })
  }
}

proof fn pairs_glue_back(
  seam: [SeamEdge],
  edges: [Edge],
  mesh: Mesh,
  opened: Mesh,
  origins: [Int],
) {
  require has_sound_corners(mesh), has_no_pinched_vertex(mesh), are_edges_of(edges, mesh)
  require maps_onto(opened, origins, mesh), records_cuts(seam, edges, mesh, opened)
  require every cut in seam { is_paired(cut, origins) }
  require every added in mesh.vertex_count..origins.size {
    is_used(opened, added) and is_used(opened, origins[added])
  }

  claim glues_back(seam, origins)

  corners_are_copies(mesh, opened, origins)
  prove every a in 0..origins.size { are_glued(seam, a, a) } by {
    chain_glues(seam, a, a, Chain { items: [a] })
  }

  prove every s: Int, t: Int, a: Int, b: Int {
    if has_corner(opened, s, a) and has_corner(opened, t, b) and origins[a] == origins[b] {
      are_glued(seam, a, b)
    }
  } by {
    fan_glues(seam, edges, mesh, opened, origins[a], s, t)
  }

  prove every a: Int, b: Int, chain: Chain {
    if chain.leads(a, b) and are_matched_in_turn(seam, chain.items) {
      origins.get(a) == origins.get(b)
    }
  } by {
    prove every i in 0..chain.items.size { origins.get(chain.items[i]) == origins.get(a) }
  }
}
