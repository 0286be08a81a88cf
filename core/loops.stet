// Forms the loops. A handle's are each a leftover edge and the path between its ends in the tree.

import ./graphs { Forest, Graph }
import ./terrain { Terrain }
import ./trees { Role }

// A closed path that visits no vertex twice. An edge joins each vertex to the next, and the last to
// the first. The cost is the sum of those edges' costs.
pub data Loop { component: Int, around: Feature, vertices: List<Int>, cost: F64 }

pub type Feature = handle | border

// Returns a loop along every border but each component's costliest, which is the sum of the others.
pub fn border_loops(terrain: Terrain) -> List<Loop> {
  var loops = List<Loop>()
  var costliest = List<Loop?>.filled(terrain.orientation.component_count, none)
  for border in terrain.borders {
    cost = border.edges.sum(edge => terrain.costs[edge])
    var ring = Loop {
      component: border.component,
      around: :border,
      vertices: border.vertices,
      cost,
    }

    if edit costliest[border.component] is some(rival) {
      if ring.cost > rival.cost { swap(edit ring, edit rival) }
      loops.push(ring)
    } else {
      costliest[border.component] = ring
    }
  }

  loops
}

// Where a vertex is on a border, and what it costs to get there from that border's start.
data Place { border: Int, position: Int, cost_from_start: F64 }

pub type Tracer {
  // Each vertex's node in the tree. All of a border's vertices have the same one.
  nodes: List<Int>,
  tree: Forest,
  places: Map<Int, Place>,
  border_costs: List<F64>,
}

pub fn Tracer.new(terrain: Terrain, roles: [Role]) -> Tracer {
  var nodes = List.filled_by(terrain.mesh.vertex_count, vertex => vertex)
  var places = Map<Int, Place>(), border_costs = List<F64>()
  for number, border in terrain.borders {
    var cost = 0.0
    for position, vertex in border.vertices {
      nodes[vertex] = border.vertices[0]
      places[vertex] = Place { border: number, position, cost_from_start: cost }
      cost += terrain.costs[border.edges[position]]
    }

    border_costs.push(cost)
  }

  edges = terrain.edges
  branches = Graph(nodes.size, edges.size, i => {
    if roles[i] == :tree { (nodes[edges[i].low], nodes[edges[i].high]) } else { none }
  })

  Tracer { nodes, tree: Forest(branches), places, border_costs }
}

pub fn Tracer.loop_through(self, terrain: Terrain, leftover: Int) -> Loop {
  closing = terrain.edges[leftover]
  var path = Loop {
    component: terrain.component_of(leftover),
    around: :handle,
    vertices: [closing.low],
    cost: terrain.costs[leftover],
  }

  for arc in @tree.path(@nodes[closing.low], @nodes[closing.high]) {
    edge = terrain.edges[arc.edge]
    (near, far) = if @nodes[edge.high] == arc.to {
      (edge.low, edge.high)
    } else {
      (edge.high, edge.low)
    }

    @follow_border(terrain, edit path, near)
    path.vertices.push(far)
    path.cost += terrain.costs[arc.edge]
  }

  @follow_border(terrain, edit path, closing.high)
  path
}

// A path may arrive at one vertex of a border and leave from another. This extends it to the one
// that it leaves from, by the cheaper way around.
fn Tracer.follow_border(self, terrain: Terrain, edit path: Loop, exit: Int) {
  entry = path.vertices[path.vertices.size - 1]
  if entry == exit { return }
  from = @places[entry]
  to = @places[exit]
  border = terrain.borders[from.border]

  // The direct way is the one that doesn't pass the border's start.
  direct_cost = (to.cost_from_start - from.cost_from_start).abs()
  is_direct = direct_cost <= @border_costs[from.border] - direct_cost
  is_forward = is_direct == (from.position < to.position)
  var position = from.position
  while position != to.position {
    next = (position + if is_forward { 1 } else { -1 }).floor_mod(border.vertices.size)
    path.vertices.push(border.vertices[next])
    path.cost += terrain.costs[border.edges[if is_forward { position } else { next }]]
    position = next
  }
}
