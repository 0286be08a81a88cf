// Closes the cheapest small loop, again and again until none is left.
//
// Every loop around a handle passes a root. Each root waits in a queue with a length that none of
// its loops is shorter than. Closing a loop never makes a shorter one, so those lengths stay true,
// and only the first root is searched from. If its loop is as short as it said, none is shorter.

import ./fingerprints { Fingerprints }
import ./lengths { Length }
import ./probe { Probe }
import ./roots { Roots }
import ./shell { Closing, Shell }

// A loop that was closed. `vertices` are the caller's, so one is named twice if the loop passed two
// of its copies. `centres` are vertices of the repaired mesh, in the middle of the two caps.
pub data Tunnel { component: Int, cost: F64, vertices: List<Int>, centres: [Int; 2] }

// A search that's still to be made.
data Lead { least: Length, root: Int, budget: Int = first_budget }

// A search gives up early at first, and gets twice as far each time that its root comes first. So
// one that's far from any small loop doesn't cross the whole mesh, however large the limit is.
const first_budget = 256

fn comes_first(a: Lead, b: Lead) -> Bool { a.least < b.least }

// Returns the tunnels by component, and then in the order of closing. `handles` has the number in
// each component.
pub fn close_tunnels(edit shell: Shell, take handles: List<Int>, limit: F64) -> List<Tunnel> {
  var tunnels = List<Tunnel>(), probe = Probe(limit)
  var prints = Fingerprints(shell), roots = Roots(shell, prints)
  var leads = Heap<Lead>()
  for root in 0..shell.vertices.size {
    if roots.has(root) { leads.push(Lead { least: Length {}, root }, comes_first) }
  }

  while leads.pop(comes_first) is some(lead) {
    component = shell.component_of(shell.exit_of(lead.root))
    if handles[component] == 0 { continue }
    work_before = probe.work
    finding = probe.search(
      shell,
      prints,
      lead.root,
      lead.budget,
      vertex => roots.admits(lead.root, vertex),
    ) else continue

    budget = max(lead.budget, 2 * (probe.work - work_before))
    leads.push(Lead { least: finding.length, root: lead.root, budget }, comes_first)
    ring = finding.ring else continue
    if finding.length > lead.least { continue }

    vertices = ring.map(side => shell.origin_of(shell.sides[side].from))
    Closing { centres, copies } = shell.close(ring)
    prints.follow_closing(shell, ring, centres)
    roots.follow_closing(shell, copies)
    for duplicate in copies {
      root = duplicate.vertex
      if roots.has(root) {
        leads.push(Lead { least: finding.length, root }, comes_first)
      }
    }

    handles[component] -= 1
    tunnels.push(Tunnel {
      component,
      cost: finding.length.cost,
      vertices,
      centres: [shell.final_number(centres[0]), shell.final_number(centres[1])],
    })
  }

  tunnels.sort_by_int(tunnel => tunnel.component)
  tunnels
}
