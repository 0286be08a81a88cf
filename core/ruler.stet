// Measures the paths in a spanning forest without walking along them.

import ./graphs { Forest }

// A climb to one of a node's ancestors.
data Hop { to: Int, cost: F64 }

// `step` goes to a node's parent, and `leap` may go further. A root's go to itself.
data Rung { depth: Int, step: Hop, leap: Hop }

// The leaps are skew-binary (Myers, 1983), so a path takes a logarithmic number of hops. Costs are
// only ever added, since the difference of two sums would lose cheap edges behind a costly one.
pub type Ruler { rungs: List<Rung> }

// `costs` has the cost of each edge, by its number.
pub fn Ruler.new(forest: Forest, costs: [F64]) -> Ruler {
  var rungs = List.filled_by(forest.up.size, node => {
    stay = Hop { to: node, cost: 0.0 }
    Rung { depth: 0, step: stay, leap: stay }
  })

  for node in forest.order {
    arc = forest.up[node] else continue
    step = Hop { to: arc.to, cost: costs[arc.edge] }
    parent = rungs[arc.to]
    above = rungs[parent.leap.to]
    leap = if parent.depth - above.depth == above.depth - rungs[above.leap.to].depth {
      Hop { to: above.leap.to, cost: step.cost + parent.leap.cost + above.leap.cost }
    } else {
      step
    }

    rungs[node] = Rung { depth: parent.depth + 1, step, leap }
  }

  Ruler { rungs }
}

// Returns the cost of the path between two nodes in the same tree.
pub fn Ruler.between(self, from: Int, to: Int) -> F64 {
  var a = from, b = to, cost = 0.0
  while a != b {
    if @rungs[a].depth < @rungs[b].depth { swap(edit a, edit b) }
    (deeper, other) = (@rungs[a], @rungs[b])
    if deeper.depth == 0 { panic("a path's ends are in the same tree") }

    // A leap mustn't pass the node where the two ends' climbs meet.
    if deeper.depth > other.depth {
      hop = if @rungs[deeper.leap.to].depth >= other.depth { deeper.leap } else { deeper.step }
      a = hop.to
      cost += hop.cost
    } else {
      is_apart = deeper.leap.to != other.leap.to
      (from_a, from_b) = if is_apart {
        (deeper.leap, other.leap)
      } else {
        (deeper.step, other.step)
      }

      a = from_a.to
      b = from_b.to
      cost += from_a.cost + from_b.cost
    }
  }

  cost
}
