// What's true of the fans while they're being found.

part of fans

spec fn Fans.has_found(self, mesh: Mesh, triangle: Int, vertex: Int) -> Bool {
  has_corner(mesh, triangle, vertex)
    and triangle < @is_done.size
    and @is_done[triangle][position_of(mesh, triangle, vertex)]
}

spec fn Fans.fit(self, mesh: Mesh) -> Bool {
  @triangles.size == mesh.triangles.size and @is_done.size == mesh.triangles.size
}

spec fn links_at(edges: [Edge], links: [Link], edge: Int, vertex: Int, s: Int, t: Int) -> Bool {
  joins(links, edge, s, t)
    and edge < edges.size
    and (vertex == edges[edge].low or vertex == edges[edge].high)
}

// Whether each fan that's been started is finished, and has one number.
spec fn Fans.are_whole(self, mesh: Mesh, edges: [Edge], links: [Link]) -> Bool {
  @fit(mesh) and every edge: Int, vertex: Int, s: Int, t: Int {
    if links_at(edges, links, edge, vertex, s, t) and @has_found(mesh, s, vertex) {
      @has_found(mesh, t, vertex)
        and copy_of(mesh, @triangles, s, vertex) == copy_of(mesh, @triangles, t, vertex)
    }
  }
}

// The same, except that one fan still has to spread to the triangles that are waiting.
spec fn Fans.are_spreading(
  self,
  mesh: Mesh,
  edges: [Edge],
  links: [Link],
  center: Int,
  fan_vertex: Int,
) -> Bool {
  @fit(mesh) and every edge: Int, vertex: Int, s: Int, t: Int {
    if links_at(edges, links, edge, vertex, s, t) and @has_found(mesh, s, vertex) {
      if @has_found(mesh, t, vertex) {
        copy_of(mesh, @triangles, s, vertex) == copy_of(mesh, @triangles, t, vertex)
      } else {
        vertex == center and copy_of(mesh, @triangles, s, vertex) == fan_vertex and @waiting.has(t)
      }
    }
  }
}

// Whether the only change is that some corners in the fan of `start` have been given its number.
spec fn Fans.have_grown(
  self,
  before: Fans,
  mesh: Mesh,
  start: Int,
  vertex: Int,
  fan_vertex: Int,
) -> Bool {
  @fit(mesh) and before.fit(mesh) and every t in 0..mesh.triangles.size {
    every corner in 0..3 {
      if @is_done[t][corner] == before.is_done[t][corner] {
        @triangles[t][corner] == before.triangles[t][corner]
      } else {
        @is_done[t][corner]
          and mesh.triangles[t][corner] == vertex
          and @triangles[t][corner] == fan_vertex
          and are_joined_around(mesh, vertex, start, t)
      }
    }
  }
}

spec fn Fans.have_taken(self, mesh: Mesh, is_taken: [Bool]) -> Bool {
  every t: Int, vertex: Int {
    if @has_found(mesh, t, vertex) { is_taken.get(vertex) == true }
  }
}

// Whether each number that's been given out is in some triangle.
spec fn Fans.use_numbers(self, mesh: Mesh, origins: [Int], is_taken: [Bool]) -> Bool {
  every number, origin in origins {
    if number >= mesh.vertex_count or is_taken.get(number) == true {
      is_taken.get(origin) == true and any t: Int {
        @has_found(mesh, t, origin) and copy_of(mesh, @triangles, t, origin) == number
      }
    }
  }
}

spec fn Fans.are_unpinched(self, mesh: Mesh) -> Bool {
  every vertex: Int, s: Int, t: Int {
    if @has_found(mesh, s, vertex) and @has_found(mesh, t, vertex) {
      are_joined_around(mesh, vertex, s, t)
    }
  }
}

// What's true between one fan and the next.
spec fn Fans.are_sound(
  self,
  mesh: Mesh,
  edges: [Edge],
  links: [Link],
  origins: [Int],
  is_taken: [Bool],
) -> Bool {
  triangles_map_onto(@triangles, origins, mesh)
    and @waiting.is_empty()
    and @are_whole(mesh, edges, links)
    and @have_taken(mesh, is_taken)
    and @use_numbers(mesh, origins, is_taken)
    and if origins.size == mesh.vertex_count { @are_unpinched(mesh) }
}

proof fn crosses_at(
  mesh: Mesh,
  edges: [Edge],
  links: [Link],
  edge: Int,
  vertex: Int,
  s: Int,
  t: Int,
) {
  require cross_edges(links, edges, mesh), links_at(edges, links, edge, vertex, s, t)
  claim meet_at(mesh, vertex, s, t) and has_corner(mesh, t, vertex)
}

// If no edge is opened, a vertex's copy is carried along any chain of triangles around it.
proof fn joined_triangles_share_a_copy(
  mesh: Mesh,
  triangles: [Triangle],
  edges: [Edge],
  vertex: Int,
  s: Int,
  t: Int,
) {
  require are_edges_of(edges, mesh), every edge in edges { stays_shut(mesh, triangles, edge) }
  claim if are_joined_around(mesh, vertex, s, t) {
    copy_of(mesh, triangles, s, vertex) == copy_of(mesh, triangles, t, vertex)
  }

  prove every a: Int, b: Int, other: Int {
    if has_edge(mesh, a, vertex, other) and has_edge(mesh, b, vertex, other) {
      copy_of(mesh, triangles, a, vertex) == copy_of(mesh, triangles, b, vertex)
    }
  }

  prove every chain: Chain {
    if chain.leads(s, t) and topology.goes_around(mesh, vertex, chain) {
      copy_of(mesh, triangles, s, vertex) == copy_of(mesh, triangles, t, vertex)
    }
  } by {
    prove every i in 0..chain.items.size {
      copy_of(mesh, triangles, chain.items[i], vertex) == copy_of(mesh, triangles, s, vertex)
    }
  }
}
