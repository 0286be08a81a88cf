// What's true of the borders while they're being traced.

part of components

spec fn leads(onward: [Arc?], from: Int, to: Int) -> Bool {
  0 <= from < onward.size and onward[from] is some(arc) and arc.to == to
}

// Whether the arcs are the border edges among the first `count` edges, each in one direction.
spec fn are_directed(mesh: Mesh, edges: [Edge], onward: [Arc?], count: Int) -> Bool {
  onward.size == mesh.vertex_count
    and count <= edges.size
    and (every from, step in onward {
      if step is some(arc) {
        0 <= arc.edge < count
          and edges[arc.edge].second is none
          and edges[arc.edge].has_ends(from, arc.to)
          and not leads(onward, arc.to, from)
      }
    })
    and every number in 0..count {
      edge = edges[number]
      if edge.second is none {
        leads(onward, edge.low, edge.high) or leads(onward, edge.high, edge.low)
      }
    }
}

// Whether the arcs that are gone from `left` are those of the borders and of the open path.
spec fn have_traced(borders: [Border], path: [Int], all: [Arc?], left: [Arc?]) -> Bool {
  left.size == all.size
    and are_apart(borders)
    and (every vertex in path { 0 <= vertex < left.size and left[vertex] is none })
    and (every border in borders {
      every at, vertex in border.vertices {
        leads(all, vertex, following(border.vertices, at))
          and left[vertex] is none
          and not path.has(vertex)
      }
    })
    and every vertex, step in left {
      step == all[vertex]
        or (step is none
          and (path.has(vertex) or any border in borders { border.vertices.has(vertex) }))
    }
}

proof fn ring_is_border(mesh: Mesh, edges: [Edge], onward: [Arc?], ring: [Int]) {
  require are_edges_of(edges, mesh), are_directed(mesh, edges, onward, edges.size)
  require ring.size > 0, has_no_repeats(ring)
  require every at, vertex in ring { leads(onward, vertex, following(ring, at)) }
  claim is_border(mesh, ring)

  prove every from, step in onward {
    if step is some(arc) {
      has_edge(mesh, edges[arc.edge].first, from, arc.to) and is_border_edge(mesh, from, arc.to)
    }
  }
}

proof fn rings_cover_borders(
  mesh: Mesh,
  edges: [Edge],
  all: [Arc?],
  left: [Arc?],
  borders: [Border],
) {
  require are_edges_of(edges, mesh), are_directed(mesh, edges, all, edges.size)
  require have_traced(borders, [], all, left), every step in left { step is none }
  claim every a: Int, b: Int {
    if is_border_edge(mesh, a, b) {
      any border in borders { runs_along(border.vertices, a, b) }
    }
  }

  prove every a: Int, b: Int {
    if leads(all, a, b) {
      any border in borders {
        runs_along(border.vertices, a, b) and runs_along(border.vertices, b, a)
      }
    }
  }
}
