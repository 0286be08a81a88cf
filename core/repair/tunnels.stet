// Closes the cheapest small loop, again and again until none is left.
//
// Every loop around a handle passes a root. Each root waits in a queue, with what its last search
// found. Any loop on a later surface was a loop then too, and so a sum of those that were found. So
// it's no shorter than the first of them that's still not blank, and that one is closed when its
// root comes first. The root is only searched from again if that loop has been cut apart, or if
// the search gave up before it got so far.

import ../common/lengths { Length }
import ./roots { Roots }
import ./shell { Closing, Shell }
import ./side_prints { SidePrints }
import ./side_search { Finding, SideLoop, SideSearch }

// A loop that was closed. `vertices` are the caller's, so one is named twice if the loop passed two
// of its copies. `centres` are vertices of the repaired mesh, in the middle of the two caps.
pub data Tunnel { component: Int, cost: F64, vertices: List<Int>, centres: [Int; 2] }

// A root in the queue. No loop of its own is shorter than `least`.
data Lead { least: Length, root: Int, finding: Finding, budget: Int = first_budget }

// A root that hasn't been searched from.
fn Lead.new(root: Int, least: Length) -> Lead {
  Lead { least, root, finding: Finding { horizon: least } }
}

// A search gives up early at first, and gets twice as far each time that its root comes first. So
// one that's far from any small loop doesn't cross the whole mesh, however large the limit is.
const first_budget = 256

// In a tie, a loop is closed before any more are looked for.
fn comes_first(a: Lead, b: Lead) -> Bool {
  (a.least, a.finding.loops.is_empty()) < (b.least, b.finding.loops.is_empty())
}

// Choosing the roots takes about as long as looking at every side this many times.
const work_of_choosing = 8

// `handles` has the number that are left in each component.
type Closer { handles: List<Int>, search: SideSearch, tunnels: List<Tunnel> = [] }

// Returns the tunnels by component, and then in the order of closing. `handles` has the number in
// each component.
pub fn close_tunnels(edit shell: Shell, take handles: List<Int>, limit: F64) -> List<Tunnel> {
  var closer = Closer { handles, search: SideSearch(limit) }
  while closer.close_some(edit shell, work_of_choosing * shell.sides.size) == :stale_roots {}
  closer.tunnels.sorted_by(tunnel => tunnel.component)
}

type Ending = finished | stale_roots

// Chooses the roots, and closes loops. The roots of handles that have gone are no more use, and if
// the next loop is long, searching from them all would take n² steps. So once a loop is closed,
// this stops when the work has doubled, and has grown by the allowance too.
fn Closer.close_some(edit self, edit shell: Shell, allowance: Int) -> Ending {
  var prints = SidePrints(shell), roots = Roots(shell, prints), leads = Heap<Lead>()
  for root in 0..shell.vertices.size {
    if roots.has(root) { leads.push(Lead(root, Length {}), comes_first) }
  }

  var most_work: Int? = none
  while leads.pop(comes_first) is some(first) {
    var lead = first
    if @handles[shell.component_of(shell.exit_of(lead.root))] == 0 { continue }
    if most_work is some(most) and @search.work > most { return :stale_roots }

    next = lead.finding.loops.pop()
    if next is some(ring) and shell.is_ring(ring.sides) {
      if not prints.of_ring(ring.sides).is_blank() {
        closing = @close(edit shell, ring)
        prints.follow_closing(shell, ring.sides, closing.centres)
        roots.follow_closing(shell, closing.copies)
        for duplicate in closing.copies {
          if roots.has(duplicate.vertex) {
            leads.push(Lead(duplicate.vertex, ring.length), comes_first)
          }
        }

        most_work = most_work else (2 * @search.work + allowance)
      }
    } else {
      if next is none { lead.budget = max(2 * lead.finding.work, first_budget) }
      lead.finding = @search.run(shell, prints, lead.root, lead.budget, vertex => {
        roots.admits(lead.root, vertex)
      })
    }

    lead.least = lead.finding.least() else continue
    leads.push(lead, comes_first)
  }

  :finished
}

fn Closer.close(edit self, edit shell: Shell, ring: SideLoop) -> Closing {
  component = shell.component_of(ring.sides[0])
  vertices = ring.sides.map(side => shell.origin_of(shell.sides[side].from))
  closing = shell.close(ring.sides)
  centres = [shell.final_number(closing.centres[0]), shell.final_number(closing.centres[1])]
  @handles[component] -= 1
  @tunnels.push(Tunnel { component, cost: ring.length.cost, vertices, centres })
  closing
}
