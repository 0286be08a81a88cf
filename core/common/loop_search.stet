// Finds the shortest loops that can be made from one vertex, which is their root.
//
// Dijkstra's search grows a tree of shortest paths, and every other edge closes a loop with two of
// them. Any loop through the root is a sum of such loops, none of which is longer than it is. So if
// its fingerprint isn't blank, then neither is one of theirs (Thomassen, 1990).
//
// The caller feeds it the arcs, and decides when to stop. A cut's `EdgeSearch` does that for a
// terrain's edges, and stops when its own caller has seen enough. A repair's `SideSearch` does it
// for a shell's sides, which change between searches, and has to say how far it got.

import ./fingerprints { Fingerprint }
import ./frontiers { Frontier }
import ./graphs { Arc }
import ./lengths { Length }

// The shortest path that's known from the root to a vertex. `back` leads to the vertex before. It's
// stale unless its `round` is the search's.
data Path<size> {
  round: Int = 0,
  length: Length = Length {},
  print: Fingerprint<size> = Fingerprint {},
  back: Arc = Arc { edge: 0, to: 0 },
  is_final: Bool = false,
}

// A vertex that's being visited, and the path that leads to it.
pub type Stop<size> {
  pub readonly vertex: Int,
  pub readonly distance: Length,
  print: Fingerprint<size>,
}

// A loop that goes out along one path, across an arc and home along another path.
pub type Meeting { pub readonly length: Length, from: Int, across: Arc }

// A meeting's loop, from where its two paths part. `homeward` runs against the way that its edges
// were followed.
pub data Legs { outward: List<Arc>, across: Arc, homeward: List<Arc> }

// One value makes many searches, so that each only pays for the vertices that it gets to.
pub type LoopSearch<size> {
  // The shortest loop that this search has met with each fingerprint that isn't blank.
  pub readonly meetings: Map<Fingerprint<size>, Meeting> = Map(),
  // No loop that costs more is looked for.
  limit: F64,
  // How many searches have begun.
  round: Int = 0,
  // There's one for each vertex.
  paths: List<Path<size>> = [],
  frontier: Frontier = Frontier(),
}

pub fn LoopSearch.new(limit: F64) -> LoopSearch<size> { LoopSearch { limit } }

// Makes room for the vertices that are numbered below a count.
pub fn LoopSearch.grow_to(edit self, vertex_count: Size) { @paths.grow_to(vertex_count, Path {}) }

// Forgets the last search, and begins another.
pub fn LoopSearch.start(edit self, root: Int) {
  @round += 1
  @meetings.clear()
  @frontier.clear()
  @paths[root] = Path { round: @round }
  @frontier.push(Length {}, root)
}

// Moves on to the nearest vertex that hasn't been visited. It's none if there's none left.
pub inline fn LoopSearch.visit_next(edit self) -> Stop<size>? {
  loop {
    vertex = (try @frontier.pop()).vertex
    edit path = @paths[vertex]
    if not replace(edit path.is_final, true) {
      return Stop { vertex, distance: path.length, print: path.print }
    }
  }
}

// Follows an arc from the vertex that's being visited, given the arc's length and fingerprint. It's
// inline because the call would slow a crowded cut.
pub inline fn LoopSearch.follow(
  edit self,
  here: Stop<size>,
  arc: Arc,
  arc_length: Length,
  arc_print: Fingerprint<size>,
) {
  length = here.distance.plus(arc_length)
  print = here.print.plus(arc_print)
  edit there = @paths[arc.to]
  if there.round == @round and there.is_final {
    loop_print = print.plus(there.print)
    if loop_print.is_blank() { return }
    meeting = Meeting { length: length.plus(there.length), from: here.vertex, across: arc }
    if meeting.length.cost > @limit { return }
    edit shortest = @meetings.get_or_insert(loop_print, meeting)
    if meeting.length < shortest.length { shortest = meeting }
  } else if (there.round != @round or length < there.length) and 2.0 * length.cost <= @limit {
    there = Path { round: @round, length, print, back: Arc { edge: arc.edge, to: here.vertex } }
    @frontier.push(length, arc.to)
  }
}

// Leaves out any stretch from the root that the two paths share.
pub fn LoopSearch.legs_of(self, meeting: Meeting) -> Legs {
  var outward = List<Arc>(), homeward = List<Arc>(), out = meeting.from, home = meeting.across.to
  while out != home {
    if @paths[out].length.steps >= @paths[home].length.steps {
      outward.push(Arc { edge: @paths[out].back.edge, to: out })
      out = @paths[out].back.to
    } else {
      homeward.push(@paths[home].back)
      home = @paths[home].back.to
    }
  }

  outward.reverse()
  Legs { outward, across: meeting.across, homeward }
}
