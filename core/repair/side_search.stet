// Finds the shortest loops around handles that can be made from one vertex, which is their root.
//
// Dijkstra's search grows a tree of shortest paths, and every other edge closes a loop with two of
// them. Any loop through the root is a sum of such loops, none of which is longer than it is. So if
// it goes around a handle, then so does one of those (Thomassen, 1990).

import ../common/lengths { Length }
import ./shell { Shell }
import ./side_prints { SidePrint, SidePrints }

// The shortest path that's known from the root to a vertex.
data Path { vertex: Int, length: Length, print: SidePrint, last: Step?, is_final: Bool = false }

// A side, and the number of the path that leads to its start.
data Step { after: Int, side: Int }

// A loop that goes out along one path, across a side and back along another path.
data Meeting { length: Length, out: Int, side: Int, back: Int }

data Visit { length: Length, path: Int }

fn is_nearer(a: Visit, b: Visit) -> Bool { a.length < b.length }

// A loop that visits no vertex twice. A cut's `EdgeLoop` won't do here, since closing other loops
// renumbers vertices but never sides. Its length includes the way from the root.
pub data SideLoop { length: Length, sides: List<Int> }

// `loops` has the shortest loop with each fingerprint, and the shortest of all comes last. If the
// search gave up, there may be others, but none that's shorter than `horizon`. `work` is how many
// sides it looked at.
pub data Finding { loops: List<SideLoop> = [], horizon: Length?, work: Int = 0 }

// No loop from the root is shorter than this. It's none if there's no loop at all.
pub fn Finding.least(self) -> Length? { @loops.last()?.length else @horizon }

// One value makes many searches, so that each only pays for the vertices that it gets to.
pub type SideSearch {
  // No loop that costs more is looked for.
  limit: F64,
  // How many sides all of the searches have looked at.
  pub readonly work: Int = 0,
  paths: List<Path> = [],
  // The number of each vertex's path.
  numbers: List<Int?> = [],
  frontier: Heap<Visit> = Heap(),
}

pub fn SideSearch.new(limit: F64) -> SideSearch { SideSearch { limit } }

// A search only passes vertices that are open, and gives up once it has looked at as many sides as
// its budget.
pub fn SideSearch.run(
  edit self,
  shell: Shell,
  prints: SidePrints,
  root: Int,
  budget: Int,
  is_open: fn(Int) -> Bool,
) -> Finding {
  @restart(shell)
  @offer(Path { vertex: root, length: Length {}, print: SidePrint {}, last: none })
  work_before = @work
  var meetings = Map<SidePrint, Meeting>(), horizon: Length? = none
  while @frontier.pop(is_nearer) is some(visit) {
    here = @paths[visit.path]
    if here.is_final { continue }
    @paths[visit.path].is_final = true
    for side in shell.sides_from(here.vertex) {
      if @work - work_before == budget {
        // A loop that's yet to be met has to get at least this far, and then come back.
        horizon = here.length.times(2)
        @frontier.clear()
        break
      }

      @work += 1
      vertex = shell.end_of(side)
      if not is_open(vertex) { continue }
      length = here.length.plus(Length.of_edge(shell.sides[side].cost))
      print = here.print.plus(prints.of_sides[side])
      if @numbers[vertex] is some(back) and @paths[back].is_final {
        meeting = Meeting { length: length.plus(@paths[back].length), out: visit.path, side, back }
        if print == @paths[back].print or meeting.length.cost > @limit { continue }
        edit shortest = meetings.get_or_insert(print.plus(@paths[back].print), meeting)
        if meeting.length < shortest.length { shortest = meeting }
      } else if 2.0 * length.cost <= @limit {
        @offer(Path { vertex, length, print, last: Step { after: visit.path, side } })
      }
    }
  }

  var loops = meetings.filter_map((_, meeting) => {
    if horizon is some(far) and meeting.length > far { none } else { @trace(shell, meeting) }
  })

  loops.sort_with((a, b) => a.length > b.length)
  Finding { loops, horizon, work: @work - work_before }
}

fn SideSearch.restart(edit self, shell: Shell) {
  for path in @paths { @numbers[path.vertex] = none }
  @numbers.grow_to(shell.vertices.size, none)
  @paths.clear()
}

// Keeps a path, unless one that's as short is known.
fn SideSearch.offer(edit self, path: Path) {
  number = @numbers[path.vertex] else @paths.size
  if number == @paths.size {
    @numbers[path.vertex] = number
    @paths.push(path)
  } else if path.length < @paths[number].length {
    @paths[number] = path
  } else {
    return
  }

  @frontier.push(Visit { length: path.length, path: number }, is_nearer)
}

// Leaves out any stretch from the root that the two paths share.
fn SideSearch.trace(self, shell: Shell, meeting: Meeting) -> SideLoop {
  var outward = List<Int>(), homeward = List<Int>(), out = meeting.out, back = meeting.back
  while out != back {
    if @paths[out].length.steps >= @paths[back].length.steps {
      step = @paths[out].last else panic("only the root's path is empty")
      outward.push(step.side)
      out = step.after
    } else {
      step = @paths[back].last else panic("only the root's path is empty")
      homeward.push(shell.sides[step.side].twin)
      back = step.after
    }
  }

  SideLoop { length: meeting.length, sides: outward.reversed() + [meeting.side] + homeward }
}
