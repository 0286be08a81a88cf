// Forms the loops. A handle's are each a leftover edge and the path between its ends in the tree.

part proofs/loops

import ../common/graphs { Forest, Graph, joins, node_after }
import ../common/lengths { Length }
import ../surface/components { Border, Component }
import ../surface/mesh { Mesh }
import ../surface/topology {
  has_no_repeats, is_border, is_border_edge, is_closed_path, is_edge, lies_in,
}
import ./terrain { Terrain }
import ./trees { Role, is_leftover }

// A closed path that visits no vertex twice. An edge joins each vertex to the next, and the last to
// the first. The cost is the sum of those edges' costs.
pub data Loop { component: Int, around: Feature, vertices: List<Int>, cost: F64 }

pub type Feature = handle | border

pub fn length_of(ring: Loop) -> Length { Length { cost: ring.cost, steps: ring.vertices.size } }

// Whether a loop is a closed path in its own component, and is a border if it says so. `labels` has
// each triangle's component.
pub spec fn Loop.lies_on(self, mesh: Mesh, labels: [Int]) -> Bool {
  opaque

  is_closed_path(mesh, @vertices)
    and lies_in(mesh, labels, @component, @vertices[0])
    and if @around == :border { is_border(mesh, @vertices) }
}

pub spec fn are_sound(loops: [Loop], terrain: Terrain) -> Bool {
  every ring in loops { ring.lies_on(terrain.mesh, terrain.orientation.components) }
}

// Returns a loop along every border but each component's costliest, which is the sum of the others.
pub fn border_loops(terrain: Terrain) -> List<Loop> {
  proved require terrain.is_sound()
  claim are_sound(result, terrain) and every ring in result { ring.around == :border }

  var loops = List<Loop>()
  var costliest = List<Loop?>.filled(terrain.orientation.component_count, none)
  for border in terrain.borders {
    invariant are_sound(loops, terrain)
    invariant every held in costliest {
      if held is some(ring) { ring.lies_on(terrain.mesh, terrain.orientation.components) }
    }

    cost = border.edges.sum(edge => terrain.costs[edge])
    var ring = Loop {
      component: border.component,
      around: :border,
      vertices: border.vertices,
      cost,
    }

    if edit costliest[border.component] is some(rival) {
      if ring.cost > rival.cost { swap(edit ring, edit rival) }
      loops.push(ring)
    } else {
      costliest[border.component] = ring
    }
  }

  loops
}

pub spec fn count_around(loops: [Loop], component: Int, feature: Feature) -> Int {
  loops.count(ring => ring.component == component and ring.around == feature)
}

// Whether each component has two loops for each handle, and one for each border but one.
pub spec fn have_right_counts(loops: [Loop], components: [Component]) -> Bool {
  every number, piece in components {
    count_around(loops, number, :handle) == 2 * piece.handle_count
      and count_around(loops, number, :border) == max(piece.borders.size - 1, 0)
  }
}

// The handles were counted by Euler's formula and the loops came from the trees, so each is a check
// on the other.
pub fn check_counts(loops: [Loop], components: [Component]) {
  claim have_right_counts(loops, components)

  var on_handles = List.filled(components.size, 0), on_borders = List.filled(components.size, 0)
  for at, ring in loops {
    invariant every number in 0..components.size {
      on_handles[number] == count_around(loops[..at], number, :handle)
        and on_borders[number] == count_around(loops[..at], number, :border)
    }

    match ring.around {
      :handle => on_handles[ring.component] += 1
      :border => on_borders[ring.component] += 1
    }
  }

  for number, piece in components {
    if on_handles[number] != 2 * piece.handle_count { panic("a handle has two loops") }
    if on_borders[number] != max(piece.borders.size - 1, 0) {
      panic("all borders but one have a loop")
    }
  }
}

// Where a vertex is on a border, and what it costs to get there from that border's start.
data Place { border: Int, position: Int, cost_from_start: F64 }

pub type Tracer {
  // Each vertex's node in the tree. All of a border's vertices have the same one.
  nodes: List<Int>,
  tree: Forest,
  places: Map<Int, Place>,
  border_costs: List<F64>,
  pub readonly roles: ProofOnly<List<Role>>,
}

pub fn Tracer.new(terrain: Terrain, roles: [Role]) -> Tracer {
  proved require terrain.is_sound() and roles.size == terrain.edges.size
  claim result.fits(terrain) and result.roles == roles

  var nodes = List.filled_by(terrain.mesh.vertex_count, vertex => vertex)
  var places = Map<Int, Place>(), border_costs = List<F64>()
  for number, border in terrain.borders {
    invariant are_placed(nodes, places, terrain.borders)

    var cost = 0.0
    for position, vertex in border.vertices {
      invariant every done in 0..number {
        every other in terrain.borders[done].vertices {
          nodes.get(other) == terrain.borders[done].vertices[0]
        }
      }

      invariant every done in 0..position { nodes.get(border.vertices[done]) == border.vertices[0] }

      nodes[vertex] = border.vertices[0]
      places[vertex] = Place { border: number, position, cost_from_start: cost }
      cost += terrain.costs[border.edges[position]]
    }

    border_costs.push(cost)
  }

  edges = terrain.edges
  tree = Graph(nodes.size, edges.size, i => {
    if roles[i] == :tree { (nodes[edges[i].low], nodes[edges[i].high]) } else { none }
  })

  Tracer { nodes, tree: Forest(tree), places, border_costs, roles: proof_only(roles) }
}

pub fn Tracer.loop_through(self, terrain: Terrain, leftover: Int) -> Loop {
  proved require terrain.is_sound() and @fits(terrain) and is_leftover(terrain, @roles, leftover)
  claim result.lies_on(terrain.mesh, terrain.orientation.components)
  claim is_traced(result, terrain, @roles, leftover)

  closing = terrain.edges[leftover]
  var path = Loop {
    component: terrain.component_of(leftover),
    around: :handle,
    vertices: [closing.low],
    cost: terrain.costs[leftover],
  }

  start = @nodes[closing.low]
  arcs = @tree.path(start, @nodes[closing.high])
  for step, arc in arcs {
    invariant @has_just_entered(path.vertices, node_after(start, arcs, step))
    invariant every vertex in path.vertices {
      any earlier in 0..=step { @nodes.get(vertex) == node_after(start, arcs, earlier) }
    }

    edge = terrain.edges[arc.edge]
    (near, far) = if @nodes[edge.high] == arc.to {
      (edge.low, edge.high)
    } else {
      (edge.high, edge.low)
    }

    prove joins(@tree.links, arc.edge, node_after(start, arcs, step), arc.to)
    prove @nodes.get(near) == node_after(start, arcs, step) and @nodes.get(far) == arc.to
    prove can_step(terrain, @roles, near, far)
    @follow_border(terrain, edit path, near)
    prove every vertex in path.vertices { @nodes.get(vertex) != arc.to }
    path.vertices.push(far)
    path.cost += terrain.costs[arc.edge]
  }

  @follow_border(terrain, edit path, closing.high)
  proof traced_loop_is_closed(terrain, @roles, leftover, path)
  path
}

// A path may arrive at one vertex of a border and leave from another. This extends it to the one
// that it leaves from, by the cheaper way around.
fn Tracer.follow_border(self, terrain: Terrain, edit path: Loop, exit: Int) {
  proved require terrain.is_sound() and @fits(terrain) and is_trail(terrain, @roles, path.vertices)
  proved require 0 <= exit < @nodes.size and @has_just_entered(path.vertices, @nodes[exit])
  claim path.around == old path.around and path.component == old path.component
  claim is_trail(terrain, @roles, path.vertices) and path.vertices.last() == exit
  claim (old path.vertices).is_prefix_of(path.vertices)
  claim every at in old path.vertices.size..path.vertices.size {
    @nodes.get(path.vertices[at]) == @nodes[exit]
  }

  entry = path.vertices[path.vertices.size - 1]
  if entry == exit { return }
  from = @places[entry]
  to = @places[exit]
  border = terrain.borders[from.border]

  // The direct way is the one that doesn't pass the border's start. The way with fewer edges is
  // taken if the costs tie, or if an overflow has made one of them NaN.
  direct_cost = (to.cost_from_start - from.cost_from_start).abs()
  other_cost = @border_costs[from.border] - direct_cost
  has_fewer_edges = 2 * (to.position - from.position).abs() <= border.vertices.size
  is_direct = direct_cost < other_cost or (has_fewer_edges and not (other_cost < direct_cost))
  is_forward = is_direct == (from.position < to.position)
  var position = from.position
  spec (size, first) = (border.vertices.size, path.vertices.size - 1)
  prove from.border == to.border
  while position != to.position {
    invariant 0 <= position < size and (old path.vertices).is_prefix_of(path.vertices)
    invariant path.vertices.size - 1 - first
      == steps_between(from.position, position, size, is_forward)
    invariant path.vertices.size - 1 - first
      <= steps_between(from.position, to.position, size, is_forward)
    invariant every at in first..path.vertices.size {
      path.vertices[at] == border.vertices[moved(from.position, at - first, size, is_forward)]
    }

    invariant every at in first..path.vertices.size {
      @nodes.get(path.vertices[at]) == @nodes[exit]
    }

    next = (position + if is_forward { 1 } else { -1 }).floor_mod(border.vertices.size)
    prove next == moved(position, 1, size, is_forward)
    prove next == moved(from.position, path.vertices.size - first, size, is_forward)
    proof border_step(terrain, @roles, border.vertices, position, is_forward)
    prove not path.vertices.has(border.vertices[next])
    path.vertices.push(border.vertices[next])
    path.cost += terrain.costs[border.edges[if is_forward { position } else { next }]]
    position = next
  }
}
