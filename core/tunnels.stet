// Closes the cheapest small loop, again and again until none is left.
//
// Every loop around a handle passes a root. Each root waits in a queue with a length that none of
// its loops is shorter than. Closing a loop never makes a shorter one, so those lengths stay true,
// and only the first root is searched from. If its loop is as short as it said, none is shorter.

import ./fingerprints { Fingerprints }
import ./lengths { Length }
import ./probe { Probe }
import ./roots { Roots }
import ./shell { Closing, Shell }

// A loop that was closed. `vertices` are the caller's, so one is named twice if the loop passed two
// of its copies. `centres` are vertices of the repaired mesh, in the middle of the two caps.
pub data Tunnel { component: Int, cost: F64, vertices: List<Int>, centres: [Int; 2] }

// A search that's still to be made.
data Lead { least: Length, root: Int, budget: Int = first_budget }

// A search gives up early at first, and gets twice as far each time that its root comes first. So
// one that's far from any small loop doesn't cross the whole mesh, however large the limit is.
const first_budget = 256

fn comes_first(a: Lead, b: Lead) -> Bool { a.least < b.least }

// Choosing the roots takes about as long as looking at every side this many times.
const work_of_choosing = 8

// `handles` has the number that are left in each component.
type Closer { handles: List<Int>, probe: Probe, tunnels: List<Tunnel> = [] }

// Returns the tunnels by component, and then in the order of closing. `handles` has the number in
// each component.
pub fn close_tunnels(edit shell: Shell, take handles: List<Int>, limit: F64) -> List<Tunnel> {
  var closer = Closer { handles, probe: Probe(limit) }
  while closer.close_some(edit shell, work_of_choosing * shell.sides.size) == :stale_roots {}
  closer.tunnels.sorted_by(tunnel => tunnel.component)
}

type Ending = finished | stale_roots

// Chooses the roots, and closes loops. The roots of handles that have gone are no more use, and if
// the next loop is long, searching from them all would take n² steps. So once a loop is closed,
// this stops when the work has doubled, and has grown by the allowance too.
fn Closer.close_some(edit self, edit shell: Shell, allowance: Int) -> Ending {
  var prints = Fingerprints(shell), roots = Roots(shell, prints), leads = Heap<Lead>()
  for root in 0..shell.vertices.size {
    if roots.has(root) { leads.push(Lead { least: Length {}, root }, comes_first) }
  }

  var most_work: Int? = none
  while leads.pop(comes_first) is some(lead) {
    if @handles[shell.component_of(shell.exit_of(lead.root))] == 0 { continue }
    work_before = @probe.work
    if most_work is some(most) and work_before > most { return :stale_roots }
    finding = @probe.search(shell, prints, lead.root, lead.budget, vertex => {
      roots.admits(lead.root, vertex)
    }) else continue

    budget = max(lead.budget, 2 * (@probe.work - work_before))
    leads.push(Lead { least: finding.length, root: lead.root, budget }, comes_first)
    ring = finding.ring else continue
    if finding.length > lead.least { continue }

    closing = @close(edit shell, ring, finding.length.cost)
    prints.follow_closing(shell, ring, closing.centres)
    roots.follow_closing(shell, closing.copies)
    for duplicate in closing.copies {
      root = duplicate.vertex
      if roots.has(root) {
        leads.push(Lead { least: finding.length, root }, comes_first)
      }
    }

    most_work = most_work else (2 * @probe.work + allowance)
  }

  :finished
}

fn Closer.close(edit self, edit shell: Shell, ring: [Int], cost: F64) -> Closing {
  component = shell.component_of(ring[0])
  vertices = ring.map(side => shell.origin_of(shell.sides[side].from))
  closing = shell.close(ring)
  centres = [shell.final_number(closing.centres[0]), shell.final_number(closing.centres[1])]
  @handles[component] -= 1
  @tunnels.push(Tunnel { component, cost, vertices, centres })
  closing
}
