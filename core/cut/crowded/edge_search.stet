// Finds the loops near one vertex whose fingerprints aren't blank, by Dijkstra's search. It goes a
// step at a time, so that its caller can decide how far.

import ../../common/graphs { Arc, Graph }
import ../../common/hubs { cut_hub_threshold }
import ../../common/lengths { Length }
import ./bundle { EdgeLoop }
import ./edge_prints { EdgePrint }

// The shortest path that a search knows to a vertex. `back` leads to the vertex before.
data Path { round: Int, length: Length, print: EdgePrint, back: Arc, is_final: Bool = false }

// A loop that goes out along one path, across an arc and back along another path.
pub data Meeting { length: Length, from: Int, arc: Arc }

data Visit { length: Length, vertex: Int }

fn is_nearer(a: Visit, b: Visit) -> Bool { a.length < b.length }

// One value makes many searches, so that each only pays for the vertices that it gets to.
pub type EdgeSearch {
  // The vertices that this search has visited, nearest first.
  pub readonly visited: List<Int> = [],
  // The shortest loop that it has met with each fingerprint that isn't blank.
  pub readonly meetings: Map<EdgePrint, Meeting> = Map(),
  round: Int = 0,
  paths: List<Path>,
  frontier: Heap<Visit> = Heap(),
}

fn empty_path(round: Int) -> Path {
  Path { round, length: Length {}, print: EdgePrint {}, back: Arc { edge: 0, to: 0 } }
}

pub fn EdgeSearch.new(vertex_count: Size) -> EdgeSearch {
  EdgeSearch { paths: List.filled(vertex_count, empty_path(0)) }
}

pub fn EdgeSearch.start(edit self, root: Int) {
  @round += 1
  @visited.clear()
  @meetings.clear()
  @frontier.clear()
  @paths[root] = empty_path(@round)
  @frontier.push(Visit { length: Length {}, vertex: root }, is_nearer)
}

// The arcs that a search follows from a vertex. A hub has none, or else every search near it would
// look at all of its edges.
pub fn exits(graph: Graph, vertex: Int) -> [Arc] {
  arcs = graph.arcs_from(vertex)
  if arcs.size > cut_hub_threshold { arcs[..0] } else { arcs }
}

// Visits the next vertex and returns its distance, or none if there's none left. `weigh` is given
// an arc and the vertex that it leaves, and returns its length, or none to keep off it.
pub fn EdgeSearch.advance(
  edit self,
  graph: Graph,
  prints: [EdgePrint],
  weigh: fn(Int, Arc) -> Length?,
) -> Length? {
  var from = (try @frontier.pop(is_nearer)).vertex
  while @paths[from].is_final { from = (try @frontier.pop(is_nearer)).vertex }
  @paths[from].is_final = true
  @visited.push(from)
  here = @paths[from]
  for arc in exits(graph, from) {
    length = here.length.plus(weigh(from, arc) else continue)
    print = here.print.plus(prints[arc.edge])
    edit there = @paths[arc.to]
    if there.round == @round and there.is_final {
      if print == there.print { continue }
      meeting = Meeting { length: length.plus(there.length), from, arc }
      edit shortest = @meetings.get_or_insert(print.plus(there.print), meeting)
      if meeting.length < shortest.length { shortest = meeting }
    } else if there.round != @round or length < there.length {
      there = Path { round: @round, length, print, back: Arc { edge: arc.edge, to: from } }
      @frontier.push(Visit { length, vertex: arc.to }, is_nearer)
    }
  }

  here.length
}

// Returns a meeting's loop, without any stretch from the root that its two paths share. It starts
// with the meeting's arc, which is on the far side from the root.
pub fn EdgeSearch.trace(self, meeting: Meeting) -> EdgeLoop {
  var homeward: List<Arc> = [meeting.arc], outward = List<Arc>()
  var out = meeting.from, home = meeting.arc.to
  while out != home {
    if @paths[out].length.steps >= @paths[home].length.steps {
      outward.push(Arc { edge: @paths[out].back.edge, to: out })
      out = @paths[out].back.to
    } else {
      homeward.push(@paths[home].back)
      home = @paths[home].back.to
    }
  }

  EdgeLoop { arcs: homeward + outward.reversed() }
}
