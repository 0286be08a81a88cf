// A cut's search for the loops near one vertex. It goes a step at a time, so that its caller can
// decide how far. common/loop_search.stet has what it shares with a repair's `SideSearch`.

import ../../common/graphs { Arc, Graph }
import ../../common/hubs { cut_hub_threshold }
import ../../common/lengths { Length }
import ../../common/loop_search { LoopSearch, Meeting }
import ./bundle { EdgeLoop }
import ./edge_prints { EdgePrint }

pub type EdgeSearch {
  // The vertices that this search has visited, nearest first.
  pub readonly visited: List<Int> = [],
  inner: LoopSearch<1>,
}

pub fn EdgeSearch.new(vertex_count: Size) -> EdgeSearch {
  var search = EdgeSearch { inner: LoopSearch.new(F64.infinity()) }
  search.inner.grow_to(vertex_count)
  search
}

pub fn EdgeSearch.start(edit self, root: Int) {
  @visited.clear()
  @inner.start(root)
}

// The shortest loop that it has met with each fingerprint that isn't blank.
pub fn EdgeSearch.meetings(self) -> read Map<EdgePrint, Meeting> { @inner.meetings }

// The arcs that a search follows from a vertex. A hub has none.
pub fn exits(graph: Graph, vertex: Int) -> [Arc] {
  arcs = graph.arcs_from(vertex)
  if arcs.size > cut_hub_threshold { arcs[..0] } else { arcs }
}

// Visits the next vertex and returns its distance, or none if there's none left. `weigh` is given
// an arc and the vertex that it leaves, and returns its length, or none to keep off it.
pub fn EdgeSearch.advance(
  edit self,
  graph: Graph,
  prints: [EdgePrint],
  weigh: fn(Int, Arc) -> Length?,
) -> Length? {
  here = try @inner.visit_next()
  @visited.push(here.vertex)
  for arc in exits(graph, here.vertex) {
    @inner.follow(here, arc, weigh(here.vertex, arc) else continue, prints[arc.edge])
  }

  here.distance
}

// Returns a meeting's loop, which starts on the far side from the root.
pub fn EdgeSearch.trace(self, meeting: Meeting) -> EdgeLoop {
  legs = @inner.legs_of(meeting)
  EdgeLoop { arcs: [legs.across] + legs.homeward + legs.outward }
}
