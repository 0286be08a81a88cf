// Why a leftover edge and the path between its ends make a closed path.

part of loops

// Whether two vertices are joined by an edge of the tree or of a border.
pub spec fn can_step(terrain: Terrain, roles: [Role], a: Int, b: Int) -> Bool {
  opaque

  is_border_edge(terrain.mesh, a, b)
    or any number, edge in terrain.edges { roles.get(number) == :tree and edge.has_ends(a, b) }
}

// Whether a path takes only such steps, and visits no vertex twice.
pub spec fn is_trail(terrain: Terrain, roles: [Role], path: [Int]) -> Bool {
  path.size > 0
    and has_no_repeats(path)
    and every at in 1..path.size { can_step(terrain, roles, path[at - 1], path[at]) }
}

// Whether a loop is a trail between the ends of a leftover edge.
pub spec fn is_traced(ring: Loop, terrain: Terrain, roles: [Role], leftover: Int) -> Bool {
  is_leftover(terrain, roles, leftover)
    and ring.around == :handle
    and terrain.orientation.components.get(terrain.edges[leftover].first) == ring.component
    and is_trail(terrain, roles, ring.vertices)
    and ring.vertices[0] == terrain.edges[leftover].low
    and ring.vertices.last() == terrain.edges[leftover].high
}

// Whether each place is right, and its vertex has that border's node.
spec fn are_placed(nodes: [Int], places: Map<Int, Place>, borders: [Border]) -> Bool {
  every vertex, place in places {
    0 <= place.border < borders.size
      and borders[place.border].vertices.get(place.position) == vertex
      and nodes.get(vertex) == borders[place.border].vertices[0]
  }
}

pub spec fn Tracer.fits(self, terrain: Terrain) -> Bool {
  are_placed(@nodes, @places, terrain.borders)
    and (every border in terrain.borders {
      every vertex in border.vertices { @nodes.get(vertex) == border.vertices[0] }
    })
    and @tree.links.size == @roles.size == terrain.edges.size
    and every number, edge in terrain.edges {
      if @tree.links[number] is some((a, b)) {
        @roles[number] == :tree and @nodes.get(edge.low) == a and @nodes.get(edge.high) == b
      }
    }
}

// Whether a path's last vertex is at a node, and no earlier one is.
spec fn Tracer.has_just_entered(self, path: [Int], node: Int) -> Bool {
  path.size > 0
    and every at, vertex in path { (@nodes.get(vertex) == node) == (at == path.size - 1) }
}

// Where you are on a ring after some steps, which go less than once around.
spec fn moved(from: Int, steps: Int, size: Int, is_forward: Bool) -> Int {
  to = if is_forward { from + steps } else { from - steps }
  if to < 0 { to + size } else if to >= size { to - size } else { to }
}

spec fn steps_between(from: Int, to: Int, size: Int, is_forward: Bool) -> Int {
  steps = if is_forward { to - from } else { from - to }
  if steps < 0 { steps + size } else { steps }
}

proof fn border_step(terrain: Terrain, roles: [Role], ring: [Int], at: Int, is_forward: Bool) {
  require is_border(terrain.mesh, ring), 0 <= at < ring.size
  claim can_step(terrain, roles, ring[at], ring[moved(at, 1, ring.size, is_forward)])
}

proof fn traced_loop_is_closed(terrain: Terrain, roles: [Role], leftover: Int, ring: Loop) {
  require terrain.is_sound(), is_traced(ring, terrain, roles, leftover)
  claim ring.lies_on(terrain.mesh, terrain.orientation.components)

  closing = terrain.edges[leftover]

  // The trail has more than one step, since the leftover edge is the only one between its ends.
  prove not can_step(terrain, roles, closing.low, closing.high)

  prove every a: Int, b: Int {
    if can_step(terrain, roles, a, b) { is_edge(terrain.mesh, a, b) }
  }
}
