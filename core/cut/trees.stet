// The tree-cotree decomposition (Eppstein, 2003), with the greedy choice of trees that makes its
// loops short (Erickson and Whittlesey, 2005).
//
// The tree spans the vertices, counting each border as one vertex. The cotree spans the triangles
// without crossing the tree. That leaves two edges over for each handle.
//
// The cotree's edges are never cut, so it starts with all the spared ones. They may close rings in
// it, and whatever a ring surrounds gets a tree of its own, which the seam trims away.

part proofs/trees

import graph { UnionFind }
import ../common/frontiers { Frontier }
import ../common/graphs { Forest, Graph }
import ../common/lengths { Length, sort_shortest_first }
import ../surface/edges { Edge }
import ./ruler { Ruler }
import ./terrain { Terrain }

pub type Role = border | tree | cotree | leftover

// Whether an edge is left over: it's in neither tree, and the cotree already joins its two sides.
// So any region of triangles that the cotree never leaves has both of them, or neither.
pub spec fn is_leftover(terrain: Terrain, roles: [Role], number: Int) -> Bool {
  edge = terrain.edges.get(number) else return false
  component = terrain.orientation.components.get(edge.first) else return false
  second = edge.second else return false
  roles.size == terrain.edges.size and roles[number] == :leftover and every region: List<Bool> {
    if holds_cotree(region, terrain, roles, component) {
      region.get(edge.first) == region.get(second)
    }
  }
}

// Whether none of a component's cotree edges leads out of a region, which has a Bool for each
// triangle.
pub spec fn holds_cotree(region: [Bool], terrain: Terrain, roles: [Role], component: Int) -> Bool {
  every number, edge in terrain.edges {
    if roles.get(number) == :cotree
        and terrain.orientation.components.get(edge.first) == component
        and edge.second is some(second) {
      region.get(edge.first) == region.get(second)
    }
  }
}

// Whether the cotree has every spared edge.
pub spec fn keeps_spared(terrain: Terrain, roles: [Role]) -> Bool {
  every edge, is_spared in terrain.is_spared {
    if is_spared { roles.get(edge) == :cotree }
  }
}

// Whether each edge has a role, no spared one is cut, and those that are left over really are.
pub spec fn are_roles(roles: [Role], terrain: Terrain) -> Bool {
  roles.size == terrain.edges.size
    and keeps_spared(terrain, roles)
    and every number, role in roles {
      if role == :leftover { is_leftover(terrain, roles, number) }
    }
}

// How the tree gets to a vertex: from which source, at what weighted distance, and by which last
// edge.
data Reach { source: Int, distance: Length, edge: Int? }

// Returns the role of each edge. The tree starts with any `given_edges`, and grows outward from
// them, from the borders and from the seeds, which are vertices. Every closed component needs a
// seed. The given edges mustn't be spared, or close a ring with each other and the borders.
pub fn assign_roles(terrain: Terrain, seeds: [Int], given_edges: [Int] = []) -> List<Role> {
  proved require terrain.is_sound()
  claim are_roles(result, terrain)

  var roles = fixed_roles(terrain)
  grow_tree(terrain, seeds, given_edges, edit roles)
  grow_cotree(terrain, price_loops(terrain, roles), edit roles)
  roles
}

// Marks the borders, and puts the spared edges in the cotree. The rest are left over for now.
fn fixed_roles(terrain: Terrain) -> List<Role> {
  proved require terrain.omits_spared()
  claim result.size == terrain.edges.size and keeps_spared(terrain, result)

  var roles = terrain.edges.map(edge => if edge.is_border() { Role.border } else { Role.leftover })
  for number, is_spared in terrain.is_spared {
    if is_spared { roles[number] = :cotree }
  }

  roles
}

// Grows a small tree of shortest paths from each source, and then joins those into one.
fn grow_tree(terrain: Terrain, seeds: [Int], given_edges: [Int], edit roles: [Role]) {
  proved require terrain.omits_spared() and keeps_spared(terrain, roles)
  claim keeps_spared(terrain, roles)

  var starts = copy seeds
  for number in given_edges {
    starts.extend([terrain.edges[number].low, terrain.edges[number].high])
  }

  reaches = grow_shortest_paths(terrain, starts)
  for reach in reaches {
    if reach?.edge is some(edge) { roles[edge] = :tree }
  }

  join_sources(terrain, reaches, given_edges, edit roles)
}

// Joins the sources' trees by the given edges first, and then by the cheapest bridges.
fn join_sources(terrain: Terrain, reaches: [Reach?], given_edges: [Int], edit roles: [Role]) {
  proved require keeps_spared(terrain, roles)
  claim keeps_spared(terrain, roles)

  var sources = UnionFind()
  for number in given_edges {
    if terrain.is_spared[number] { panic("a given edge isn't spared") }
    (low, high) = reaches_of(terrain.edges[number], reaches)
    if sources.union(low.source, high.source) { roles[number] = :tree }
  }

  for bridge in price_bridges(terrain, reaches) {
    if sources.union(bridge.sources.0, bridge.sources.1) { roles[bridge.edge] = :tree }
  }
}

// Returns a bridge for each edge whose ends have different sources, cheapest first.
fn price_bridges(terrain: Terrain, reaches: [Reach?]) -> List<Bridge> {
  claim every bridge in result { terrain.is_spared.get(bridge.edge) == false }

  var bridges = List<Bridge>()
  for number, edge in terrain.edges {
    if terrain.is_spared[number] { continue }
    (low, high) = reaches_of(edge, reaches)
    if low.source == high.source { continue }
    weight = max(weight_of(terrain, low.source), weight_of(terrain, high.source))
    length = low.distance.plus(terrain.length_of(number).times(weight)).plus(high.distance)
    bridges.push(Bridge { edge: number, length, sources: (low.source, high.source) })
  }

  sort_shortest_first(edit bridges, bridge => bridge.length)
  bridges
}

// How the tree gets to each end of an edge that isn't spared.
fn reaches_of(edge: Edge, reaches: [Reach?]) -> (Reach, Reach) {
  low = reaches[edge.low] else panic("every component has a source")
  high = reaches[edge.high] else panic("every component has a source")
  (low, high)
}

// Returns the loop that each leftover edge would close, cheapest first. It may pass many sources
// and run along borders, so the distances to the nearest sources wouldn't tell its cost.
fn price_loops(terrain: Terrain, roles: [Role]) -> List<Route> {
  claim every number, role in roles {
    if role == :leftover {
      any route in result { route.edge == number }
    }
  }

  // The forest leaves out one edge of each border, so a loop may be priced the long way around it.
  edges = terrain.edges
  tree_and_borders = Graph(terrain.mesh.vertex_count, edges.size, i => {
    if roles[i] is :tree | :border { (edges[i].low, edges[i].high) } else { none }
  })

  ruler = Ruler(Forest(tree_and_borders), terrain.costs)
  var routes = List<Route>()
  for number, role in roles {
    invariant every done in 0..number {
      if roles[done] == :leftover {
        any route in routes { route.edge == done }
      }
    }

    if role != :leftover { continue }
    length = ruler.between(edges[number].low, edges[number].high).plus(terrain.length_of(number))
    routes.push(Route { edge: number, length })
  }

  sort_shortest_first(edit routes, route => route.length)
  routes
}

// The cotree takes the costliest routes, so that cheap ones are left over.
fn grow_cotree(terrain: Terrain, routes: [Route], edit roles: [Role]) {
  proved require terrain.is_sound() and roles.size == terrain.edges.size
  proved require every number, role in roles {
    if role == :leftover {
      any route in routes { route.edge == number }
    }
  }

  claim if keeps_spared(terrain, old roles) { keeps_spared(terrain, roles) }
  claim every number, role in roles {
    if role == :leftover { is_leftover(terrain, roles, number) }
  }

  proof sides_share_a_component(terrain)
  var triangles = UnionFind()
  for number, role in roles {
    if role != :cotree { continue }
    edge = terrain.edges[number]
    _ = triangles.union(edge.first, edge.second else panic("a border edge isn't spared"))
  }

  for at, route in reverse routes {
    invariant every number, role in roles {
      if role == :leftover { (old roles)[number] == :leftover }
    }

    invariant follows_cotree(triangles, terrain, roles)
    invariant every done in at..routes.size {
      if roles.get(routes[done].edge) == :leftover {
        has_both_sides(triangles, terrain.edges[routes[done].edge])
      }
    }

    edge = terrain.edges[route.edge]
    second = edge.second else panic("a border edge isn't a route")
    if triangles.union(edge.first, second) { roles[route.edge] = :cotree }
  }
}

// The loop that an edge closes.
data Route { edge: Int, length: Length }

// The path between two sources, through an edge where their regions meet.
data Bridge { edge: Int, length: Length, sources: (Int, Int) }

// The borders are the first sources.
fn weight_of(terrain: Terrain, source: Int) -> Int {
  if source < terrain.borders.size { terrain.border_weight } else { 1 }
}

// Dijkstra's search, from all the sources at once. A whole border is one source, since it's already
// open and so costs nothing to cut along. A vertex isn't reached if it has no edge to cut.
fn grow_shortest_paths(terrain: Terrain, seeds: [Int]) -> List<Reach?> {
  proved require terrain.omits_spared()
  claim avoid_spared(result, terrain)

  var reaches = List<Reach?>.filled(terrain.mesh.vertex_count, none), frontier = Frontier()
  sources = terrain.borders.map(border => border.vertices) + seeds.map(seed => List.filled(1, seed))
  for source, vertices in sources {
    for vertex in vertices {
      if reaches[vertex] is not none { continue }
      reaches[vertex] = Reach { source, distance: Length {}, edge: none }
      frontier.push(Length {}, vertex)
    }
  }

  spread(terrain, edit reaches, edit frontier)

  // Spared edges may wall some vertices off from every source. Such islands never meet each other,
  // so they can all count as one more.
  for vertex in 0..reaches.size {
    if reaches[vertex] is not none or terrain.graph.arcs_from(vertex).is_empty() { continue }
    reaches[vertex] = Reach { source: sources.size, distance: Length {}, edge: none }
    frontier.push(Length {}, vertex)
    spread(terrain, edit reaches, edit frontier)
  }

  reaches
}

// Carries the search on until its frontier is empty.
fn spread(terrain: Terrain, edit reaches: [Reach?], edit frontier: Frontier) {
  proved require terrain.omits_spared() and avoid_spared(reaches, terrain)
  claim avoid_spared(reaches, terrain)

  while frontier.pop() is some(visit) {
    here = reaches[visit.vertex] else panic("a vertex is reached before it's visited")
    if here.distance < visit.distance { continue }
    weight = weight_of(terrain, here.source)
    for arc in terrain.graph.arcs_from(visit.vertex) {
      distance = here.distance.plus(terrain.length_of(arc.edge).times(weight))
      if reaches[arc.to] is some(known) and known.distance <= distance { continue }
      reaches[arc.to] = Reach { source: here.source, distance, edge: arc.edge }
      frontier.push(distance, arc.to)
    }
  }
}
