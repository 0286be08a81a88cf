// Slow, plain definitions to judge the package by. They use only its data types.

import handles { Fault, Mesh, Triangle }
import ./pairs { Pair, border_edges, edges_of, ring_edges, triangles_by_edge }

// Labels each number below `size` with the lowest one that the links connect it to.
pub fn labels(size: Size, links: [(Int, Int)]) -> List<Int> {
  var found = List.filled_by(size, i => i)
  while links.any(((a, b)) => found[a] != found[b]) {
    for (a, b) in links {
      lowest = min(found[a], found[b])
      found[a] = lowest
      found[b] = lowest
    }
  }

  found
}

// Labels the triangles by which are connected across the edges that pass a test.
fn triangle_labels(mesh: Mesh, may_cross: fn(Pair) -> Bool) -> List<Int> {
  var links = List<(Int, Int)>()
  for edge, sides in triangles_by_edge(mesh) {
    if sides.size == 2 and may_cross(edge) { links.push((sides[0], sides[1])) }
  }

  labels(mesh.triangles.size, links)
}

// The components, each as a mesh with the whole one's vertex numbers.
pub fn components(mesh: Mesh) -> List<Mesh> {
  var found = Map<Int, List<Triangle>>()
  for number, label in triangle_labels(mesh, _ => true) {
    found.get_or_insert(label, []).push(mesh.triangles[number])
  }

  found.map((_, triangles) => Mesh { vertex_count: mesh.vertex_count, triangles })
}

// The handles and borders of each component.
pub fn counts(mesh: Mesh) -> List<(Int, Int)> {
  components(mesh).map(piece => {
    rim = border_edges(piece)
    rings = labels(piece.vertex_count, rim)
    borders = Set.of(rim.map(edge => rings[edge.0])).size
    vertices = Set.of(piece.triangles.flat_map(([a, b, c]) => [a] + [b, c])).size
    capped = vertices - triangles_by_edge(piece).size + piece.triangles.size + borders
    (1 - capped / 2, borders)
  })
}

// The kinds of fault, in the order that they're reported.
pub type FaultKind = bad_corner | pinched_edge | pinched_vertex | one_sided

pub fn kind_of(fault: Fault) -> FaultKind {
  match fault {
    :no_such_vertex(_) | :repeated_vertex(_) => :bad_corner
    :pinched_edge(_) => :pinched_edge
    :pinched_vertex(_) => :pinched_vertex
    :one_sided(_) => :one_sided
  }
}

pub fn first_fault(mesh: Mesh) -> FaultKind? {
  vertices = List.filled_by(mesh.vertex_count, v => v)
  if mesh.triangles.any(t => Set.of(t).size < 3 or not t.all(v => vertices.has(v))) {
    return :bad_corner
  }

  if triangles_by_edge(mesh).any((_, sides) => sides.size > 2) { return :pinched_edge }
  if not vertices.all(v => has_one_fan(mesh, v)) { return :pinched_vertex }
  if is_two_sided(mesh) { none } else { :one_sided }
}

pub fn is_orientable_surface(mesh: Mesh) -> Bool { first_fault(mesh) is none }

fn has_one_fan(mesh: Mesh, vertex: Int) -> Bool {
  star = Mesh {
    vertex_count: mesh.vertex_count,
    triangles: mesh.triangles.filter(t => t.has(vertex)),
  }

  triangle_labels(star, ((a, b)) => a == vertex or b == vertex).all(label => label == 0)
}

// Paints the front (2t) and the back (2t + 1) of each triangle t, and sees whether the paint meets.
fn is_two_sided(mesh: Mesh) -> Bool {
  var links = List<(Int, Int)>()
  for (a, b), sides in triangles_by_edge(mesh) {
    [s, t] = sides else continue
    twist = Int(runs(mesh.triangles[s], a, b) == runs(mesh.triangles[t], a, b))
    links.push((2 * s, 2 * t + twist))
    links.push((2 * s + 1, 2 * t + 1 - twist))
  }

  labels(2 * mesh.triangles.size, links).chunks(2).all(paint => paint[0] != paint[1])
}

// Whether the place that a fault names really shows it.
pub fn shows(mesh: Mesh, fault: Fault) -> Bool {
  match fault {
    :no_such_vertex(at) =>
      mesh.triangles[at.triangle].has(at.vertex) and not 0 <= at.vertex < mesh.vertex_count
    :repeated_vertex(at) => mesh.triangles[at.triangle].count(v => v == at.vertex) > 1
    :pinched_edge(at) => Set.of(at.triangles).size == 3
      and at.triangles.all(t => ring_edges(mesh.triangles[t]).has(at.ends))
    :pinched_vertex(at) => {
      fans = triangle_labels(mesh, ((a, b)) => a == at.vertex or b == at.vertex)
      [s, t] = at.triangles
      mesh.triangles[s].has(at.vertex) and mesh.triangles[t].has(at.vertex) and fans[s] != fans[t]
    }
    :one_sided(ring) => is_mobius_strip(mesh, ring)
  }
}

// Whether a triangle's winding goes straight from a to b.
pub fn runs(triangle: Triangle, a: Int, b: Int) -> Bool {
  [0, 1, 2].any(i => triangle[i] == a and triangle[(i + 1) % 3] == b)
}

// Whether each triangle in a ring shares an edge with the next, in such a way that a winding comes
// back reversed when it's carried once around.
pub fn is_mobius_strip(mesh: Mesh, ring: [Int]) -> Bool {
  if Set.of(ring).size != ring.size { return false }
  var is_reversed = false
  for i, number in ring {
    here = mesh.triangles[number]
    next = mesh.triangles[ring[(i + 1) % ring.size]]
    common = here.filter(vertex => next.has(vertex))
    [a, b] = common else return false
    if runs(here, a, b) == runs(next, a, b) { is_reversed = not is_reversed }
  }

  is_reversed
}

pub fn is_simple_loop(mesh: Mesh, ring: [Int]) -> Bool {
  edges = triangles_by_edge(mesh)
  ring.size >= 3
    and Set.of(ring).size == ring.size
    and ring_edges(ring).all(edge => edges.has(edge))
}

// The sums of some closed walks, where an edge that's used twice cancels out. Each row is filed
// under its highest edge, as in Gaussian elimination.
pub type Span { rows: Map<Pair, Set<Pair>> }

// The sums of a mesh's triangles, which include every loop that can shrink away.
pub fn Span.new(mesh: Mesh) -> Span {
  var span = Span { rows: Map() }
  for triangle in mesh.triangles { _ = span.add(triangle) }
  span
}

// The same, as if the borders were filled in.
fn Span.with_borders(mesh: Mesh) -> Span {
  var span = Span(mesh)
  rim = border_edges(mesh)
  rings = labels(mesh.vertex_count, rim)
  for _, border in rim.group_by(edge => rings[edge.0]) { _ = span.add_edges(border) }
  span
}

// Adds a closed walk, and returns false if it was already a sum of the others.
pub fn Span.add(edit self, walk: [Int]) -> Bool { @add_edges(ring_edges(walk)) }

fn Span.add_edges(edit self, edges: [Pair]) -> Bool {
  var row = Set<Pair>()
  for edge in edges { toggle(edit row, edge) }
  while row.keys().max() is some(highest) {
    if not @rows.has(highest) {
      @rows[highest] = row
      return true
    }

    for edge in @rows[highest] { toggle(edit row, edge) }
  }

  false
}

fn toggle(edit row: Set<Pair>, edge: Pair) {
  if not row.swap_remove(edge) { row.add(edge) }
}

// How many of the loops are independent.
pub fn rank(mesh: Mesh, rings: [List<Int>]) -> Int {
  var span = Span(mesh)
  rings.count(ring => span.add(ring))
}

pub fn ring_cost(ring: [Int], cost_of: fn(Int, Int) -> F64) -> F64 {
  ring_edges(ring).sum(((a, b)) => cost_of(a, b))
}

// For each edge of a connected mesh, the cheapest walk that leaves the root, runs along that edge
// and comes back. Every closed path is a sum of these.
pub fn walks_from(mesh: Mesh, root: Int, cost_of: fn(Int, Int) -> F64) -> List<List<Int>> {
  walks_along(edges_of(mesh), root, cost_of)
}

// The same, along just some edges. Those that don't lead to the root get no walk.
fn walks_along(edges: [Pair], root: Int, cost_of: fn(Int, Int) -> F64) -> List<List<Int>> {
  var paths = Map<Int, List<Int>>(), costs = Map<Int, F64>(), is_settled = false
  paths[root] = [root]
  costs[root] = 0.0
  while not is_settled {
    is_settled = true
    for (from, to) in edges + edges.map(((a, b)) => (b, a)) {
      cost = (costs.get(from) else continue) + cost_of(from, to)
      if costs.get(to) is some(known) and known <= cost { continue }
      costs[to] = cost
      paths[to] = paths[from] + [to]
      is_settled = false
    }
  }

  edges.filter(((a, _)) => paths.has(a)).map(((a, b)) => paths[a] + paths[b][1..].reversed())
}

// The edges that a seam or a loop may run along.
fn usable_edges(mesh: Mesh, spared: [Pair]) -> List<Pair> {
  rim = border_edges(mesh)
  edges_of(mesh).filter(edge => rim.has(edge) or not spared.has(edge))
}

// Whether a connected mesh can be opened without cutting a spared edge. A sphere needs two others
// that meet. Elsewhere, they have to lead from one vertex to every border and around every handle.
pub fn can_open(mesh: Mesh, spared: [Pair]) -> Bool {
  usable = usable_edges(mesh, spared)
  if counts(mesh) == [(0, 0)] {
    ends = usable.flat_map(((a, b)) => [a] + [b])
    return Set.of(ends).size < ends.size
  }

  (handle_count, border_count) = counts(mesh)[0]
  islands = labels(mesh.vertex_count, usable)
  Set.of(usable.map(edge => islands[edge.0])).any(root => {
    border_edges(mesh).all(edge => islands[edge.0] == root)
      and rank(mesh, walks_along(usable, root, (_, _) => 1.0))
        == 2 * handle_count + max(border_count - 1, 0)
  })
}

// The least that a full set of independent loops can cost, if each has to start and end at the
// root and keep off the spared edges. It's infinite if there's no such set. The mesh has to be
// closed and connected.
pub fn cheapest_loops_from(
  mesh: Mesh,
  root: Int,
  cost_of: fn(Int, Int) -> F64,
  spared: [Pair] = [],
) -> F64 {
  walks = walks_along(usable_edges(mesh, spared), root, cost_of)
  if rank(mesh, walks) < 2 * counts(mesh)[0].0 { return F64.infinity() }
  var span = Span(mesh), total = 0.0
  for walk in walks.sorted_by(ring => ring_cost(ring, cost_of)) {
    if span.add(walk) { total += ring_cost(walk, cost_of) }
  }

  total
}

// Whether cutting along a loop would leave its component in one piece, with the borders filled in.
// A loop that would divide it is a sum of triangles and borders.
pub fn goes_around_handle(mesh: Mesh, ring: [Int]) -> Bool {
  var span = Span.with_borders(mesh)
  span.add(ring)
}

// Whether any closed walk that costs less than a bound goes around a handle of a connected mesh. If
// one does, then so does a loop that visits no vertex twice and costs no more.
pub fn has_handle_loop_below(mesh: Mesh, bound: F64, cost_of: fn(Int, Int) -> F64) -> Bool {
  var span = Span.with_borders(mesh)
  Set.of(edges_of(mesh).map(edge => edge.0)).any(root => {
    walks_from(mesh, root, cost_of).any(walk => {
      walk.size >= 3 and ring_cost(walk, cost_of) < bound and span.add(walk)
    })
  })
}
