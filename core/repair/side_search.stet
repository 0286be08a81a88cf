// A repair's search for the shortest loops around handles that can be made from one vertex.
// common/loop_search.stet has what it shares with a cut's `EdgeSearch`.

import ../common/graphs { Arc }
import ../common/lengths { Length }
import ../common/loop_search { LoopSearch, Meeting }
import ./shell { Shell }
import ./side_prints { SidePrints }

// A loop that visits no vertex twice. A cut's `EdgeLoop` won't do here, since closing other loops
// renumbers vertices but never sides. Its length includes the way from the root.
pub data SideLoop { length: Length, sides: List<Int> }

// `loops` has the shortest loop with each fingerprint, and the shortest of all comes last. If the
// search gave up, there may be others, but none that's shorter than `horizon`. `work` is how many
// sides it looked at.
pub data Finding { loops: List<SideLoop> = [], horizon: Length?, work: Int = 0 }

// No loop from the root is shorter than this. It's none if there's no loop at all.
pub fn Finding.least(self) -> Length? { @loops.last()?.length else @horizon }

pub type SideSearch {
  // How many sides all of the searches have looked at.
  pub readonly work: Int = 0,
  // It knows an edge by the side's number, and a vertex by its place in `met`.
  inner: LoopSearch<2>,
  // The vertices that this search has met, and each vertex's place among them. A repair's roots are
  // all over the mesh, so this keeps its paths in the cache. It would only slow a cut's searches.
  met: List<Int> = [],
  places: List<Int?> = [],
}

// No loop that costs more than the limit is looked for.
pub fn SideSearch.new(limit: F64) -> SideSearch { SideSearch { inner: LoopSearch.new(limit) } }

// A search only passes vertices that are open, and gives up once it has looked at as many sides as
// its budget.
pub fn SideSearch.run(
  edit self,
  shell: Shell,
  prints: SidePrints,
  root: Int,
  budget: Int,
  is_open: fn(Int) -> Bool,
) -> Finding {
  @start(shell, root)
  var work = 0, horizon: Length? = none
  while horizon is none and @inner.visit_next() is some(here) {
    for side in shell.sides_from(@met[here.vertex]) {
      if work == budget {
        // A loop that's yet to be met has to get at least this far, and then come back.
        horizon = here.distance.times(2)
        break
      }

      work += 1
      end = shell.end_of(side)
      if not is_open(end) { continue }
      arc = Arc { edge: side, to: @place_of(end) }
      @inner.follow(here, arc, Length.of_edge(shell.sides[side].cost), prints.of_sides[side])
    }
  }

  var loops = @inner.meetings.filter_map((_, meeting) => {
    if horizon is some(far) and meeting.length > far { none } else { @trace(shell, meeting) }
  })

  loops.sort_with((a, b) => a.length > b.length)
  @work += work
  Finding { loops, horizon, work }
}

fn SideSearch.start(edit self, shell: Shell, root: Int) {
  for vertex in @met { @places[vertex] = none }
  @places.grow_to(shell.vertices.size, none)
  @met.clear()
  place = @place_of(root)
  @inner.start(place)
}

// Adds a vertex to `met` if it's new.
inline fn SideSearch.place_of(edit self, vertex: Int) -> Int {
  if @places[vertex] is some(place) { return place }
  @places[vertex] = @met.size
  @met.push(vertex)
  @inner.grow_to(@met.size)
  @met.size - 1
}

// Returns a meeting's loop, which starts at its nearest vertex to the root.
fn SideSearch.trace(self, shell: Shell, meeting: Meeting) -> SideLoop {
  legs = @inner.legs_of(meeting)
  var sides = legs.outward.map(arc => arc.edge)
  sides.push(legs.across.edge)
  for arc in legs.homeward { sides.push(shell.sides[arc.edge].twin) }
  SideLoop { length: meeting.length, sides }
}
