// A set of loops that can all be in one seam, just as they are.
//
// A cut's loops each have one edge of their own, and the rest of their edges are in one tree. So a
// loop fits if it adds just one ring to the others, and leaves each of them an edge to itself.

import graph { UnionFind }
import ../../common/graphs { Arc }
import ../../common/lengths { Length }
import ../terrain { Terrain }

// A closed path that visits no vertex twice. It starts where its last arc ends. Unlike a caller's
// `Loop`, it names its edges, and a repair's `SideLoop` does the same job on a shell.
pub data EdgeLoop { arcs: List<Arc> }

// `weigh` is given each arc, and the vertex that it leaves.
pub fn EdgeLoop.length_by(self, weigh: fn(Int, Arc) -> Length) -> Length {
  var length = Length {}, from = @arcs[@arcs.size - 1].to
  for arc in @arcs { length = length.plus(weigh(replace(edit from, arc.to), arc)) }
  length
}

pub fn EdgeLoop.length(self, terrain: Terrain) -> Length {
  @length_by((_, arc) => terrain.length_of(arc.edge))
}

pub fn EdgeLoop.component(self, terrain: Terrain) -> Int { terrain.component_of(@arcs[0].edge) }

// Which loops have an edge. A border's edges count as shared, since none can be a loop's own.
type Owner = nobody | only(Int) | several

pub type Bundle {
  pub readonly loops: List<EdgeLoop> = [],
  // How many edges each loop has to itself.
  own_counts: List<Int> = [],
  owners: List<Owner>,
  is_passed: List<Bool>,
  // The sets of vertices that the loops and the borders connect.
  pieces: UnionFind = UnionFind(),
}

// A new bundle has just the borders.
pub fn Bundle.new(terrain: Terrain) -> Bundle {
  var bundle = Bundle {
    owners: List.filled(terrain.edges.size, Owner.nobody),
    is_passed: List.filled(terrain.mesh.vertex_count, false),
  }

  for border in terrain.borders {
    for edge in border.edges { bundle.owners[edge] = :several }
    for vertex in border.vertices { bundle.connect(vertex, border.vertices[0]) }
  }

  bundle
}

fn Bundle.connect(edit self, vertex: Int, other: Int) {
  @is_passed[vertex] = true
  _ = @pieces.union(vertex, other)
}

pub fn Bundle.has(self, edge: Int) -> Bool { @owners[edge] != :nobody }

pub fn Bundle.passes(self, vertex: Int) -> Bool { @is_passed[vertex] }

// How many times an arc steps onto the bundle or off it.
pub fn Bundle.contacts(self, from: Int, arc: Arc) -> Int {
  if @has(arc.edge) { 0 } else { Int(@passes(from)) + Int(@passes(arc.to)) }
}

// Adds a loop if it fits.
pub fn Bundle.offer(edit self, take ring: EdgeLoop) {
  // A loop that stepped onto one piece twice would close two rings.
  var entered = Set<Int>(), borrowed = Map<Int, Int>()
  for arc in ring.arcs {
    match @owners[arc.edge] {
      :nobody => if not entered.add(@pieces.find(arc.to)) { return }
      :only(owner) => borrowed.increment(owner)
      :several => {}
    }
  }

  if entered.is_empty() or borrowed.any((owner, count) => count == @own_counts[owner]) { return }
  for owner, count in borrowed { @own_counts[owner] -= count }
  for arc in ring.arcs {
    @owners[arc.edge] = if @has(arc.edge) { :several } else { :only(@loops.size) }
    @connect(arc.to, ring.arcs[0].to)
  }

  @own_counts.push(entered.size)
  @loops.push(ring)
}

// The edge that a loop leaves out of the tree.
fn Bundle.closing_edge(self, number: Int) -> Int {
  @loops[number].arcs.first_where(arc => @owners[arc.edge] == :only(number))?.edge
    else panic("each loop has an edge to itself")
}

// Drops each loop that can shrink away, or be made from the borders and the loops before it. Those
// are the ones that a cotree has to cross.
pub fn Bundle.keep_independent(edit self, terrain: Terrain) {
  var regions = UnionFind(), kept = List<EdgeLoop>()
  for number, edge in terrain.edges {
    if not @has(number) { _ = regions.union(edge.first, edge.second else continue) }
  }

  for number, ring in reverse @loops {
    edge = terrain.edges[@closing_edge(number)]
    second = edge.second else panic("a border edge isn't a loop's own")
    if not regions.union(edge.first, second) { kept.push(ring) }
  }

  self = Bundle(terrain)
  for ring in reverse kept { @offer(ring) }
}

// The edges that a tree needs in order to have these loops. One may be listed more than once.
pub fn Bundle.tree_edges(self) -> List<Int> {
  var edges = List<Int>()
  for number, ring in @loops {
    closing = @closing_edge(number)
    edges.append(ring.arcs.map(arc => arc.edge).filter(edge => edge != closing))
  }

  edges
}
