// Measures the paths in a spanning forest without walking along them.

import ../common/graphs { Forest }
import ../common/lengths { Length }

// A climb to one of a node's ancestors.
data Hop { to: Int, length: Length }

// `step` goes to a node's parent, and `leap` may go further. A root's go to itself.
data Rung { depth: Int, step: Hop, leap: Hop }

// The leaps are skew-binary (Myers, 1983), so a path takes a logarithmic number of hops. Costs are
// only ever added, since the difference of two sums would lose cheap edges behind a costly one.
pub type Ruler { rungs: List<Rung> }

// `costs` has the cost of each edge, by its number.
pub fn Ruler.new(forest: Forest, costs: [F64]) -> Ruler {
  var rungs = List.filled_by(forest.up.size, node => {
    stay = Hop { to: node, length: Length {} }
    Rung { depth: 0, step: stay, leap: stay }
  })

  for node in forest.order {
    arc = forest.up[node] else continue
    step = Hop { to: arc.to, length: Length.of_edge(costs[arc.edge]) }
    parent = rungs[arc.to]
    above = rungs[parent.leap.to]
    leap = if parent.depth - above.depth == above.depth - rungs[above.leap.to].depth {
      Hop {
        to: above.leap.to,
        length: step.length.plus(parent.leap.length).plus(above.leap.length),
      }
    } else {
      step
    }

    rungs[node] = Rung { depth: parent.depth + 1, step, leap }
  }

  Ruler { rungs }
}

// Returns the length of the path between two nodes in the same tree.
pub fn Ruler.between(self, from: Int, to: Int) -> Length {
  var a = from, b = to, length = Length {}
  while a != b {
    if @rungs[a].depth < @rungs[b].depth { swap(edit a, edit b) }
    (deeper, other) = (@rungs[a], @rungs[b])
    if deeper.depth == 0 { panic("a path's ends are in the same tree") }

    // A leap mustn't pass the node where the two ends' climbs meet.
    if deeper.depth > other.depth {
      hop = if @rungs[deeper.leap.to].depth >= other.depth { deeper.leap } else { deeper.step }
      a = hop.to
      length = length.plus(hop.length)
    } else {
      is_apart = deeper.leap.to != other.leap.to
      (from_a, from_b) = if is_apart {
        (deeper.leap, other.leap)
      } else {
        (deeper.step, other.step)
      }

      a = from_a.to
      b = from_b.to
      length = length.plus(from_a.length).plus(from_b.length)
    }
  }

  length
}
