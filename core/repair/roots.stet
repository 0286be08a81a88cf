// Chooses the vertices to search from, so that every loop around a handle passes one.
//
// The roots are ranked, and a search keeps off those that come before its own. So a loop belongs to
// the first root that it passes.

import ../common/hubs { repair_hub_threshold }
import ./shell { Duplicate, Shell }
import ./side_prints { SidePrints }

// Each vertex's rank. A centre comes before every root, so that no search passes it, and any other
// vertex that isn't a root comes after them all.
pub type Roots { ranks: List<Int> }

const centre_rank = -1
const last_rank = Int.max_value()

// A loop around a handle has an edge that isn't blank, so it's enough to take an end of each. The
// hubs are roots too, and come first, or every search near one would look at all of its edges.
pub fn Roots.new(shell: Shell, prints: SidePrints) -> Roots {
  var ranks = List.filled_by(shell.vertices.size, vertex => {
    if shell.is_centre(vertex) { centre_rank } else { last_rank }
  })

  var degrees = List.filled(ranks.size, 0)
  for side in shell.sides { degrees[side.from] += 1 }
  var hubs = List<Int>()
  for vertex, degree in degrees {
    if degree > repair_hub_threshold and not shell.is_centre(vertex) { hubs.push(vertex) }
  }

  hubs.sort_by_int(hub => -degrees[hub])
  for rank, hub in hubs { ranks[hub] = rank }

  for side, print in prints.of_sides {
    (from, to) = (shell.sides[side].from, shell.end_of(side))
    if not print.is_blank() and ranks[from] == last_rank and ranks[to] == last_rank {
      ranks[from] = hubs.size + side
    }
  }

  Roots { ranks }
}

pub fn Roots.has(self, vertex: Int) -> Bool { centre_rank < @ranks[vertex] < last_rank }

// Whether a search from a root may pass a vertex.
pub fn Roots.admits(self, root: Int, vertex: Int) -> Bool { @ranks[vertex] >= @ranks[root] }

// Catches up with a shell that has just closed a loop. Each copy gets its vertex's rank.
pub fn Roots.follow_closing(edit self, shell: Shell, copies: [Duplicate]) {
  @ranks.grow_to(shell.vertices.size, centre_rank)
  for duplicate in copies { @ranks[duplicate.vertex] = @ranks[duplicate.source] }
}
