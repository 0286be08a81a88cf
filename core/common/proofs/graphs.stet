// What's true of a graph, a forest and a path while they're being built.

part of graphs

// Whether arcs[start..end] are the arcs from a node, leaving out the edges before `first_edge`.
spec fn holds_arcs(
  arcs: [Arc],
  start: Int,
  end: Int,
  links: [Link],
  node: Int,
  first_edge: Int,
) -> Bool {
  0 <= start <= end <= arcs.size
    and (every at in start..end { joins(links, arcs[at].edge, node, arcs[at].to) })
    and every edge: Int, to: Int {
      if edge >= first_edge and joins(links, edge, node, to) {
        any at in start..end { arcs[at].edge == edge and arcs[at].to == to }
      }
    }
}

spec fn degree(links: [Link], node: Int) -> Int {
  claim result >= 0

  links.sum(link => if link is some((a, b)) { Int(a == node) + Int(b == node) } else { 0 })
}

// Where a node's arcs start, which is after those of all the lower nodes.
spec fn first_arc(links: [Link], node: Int) -> Int {
  claim result >= 0

  if node <= 0 { 0 } else { first_arc(links, node - 1) + degree(links, node - 1) }
}

proof fn runs_are_apart(links: [Link], a: Int, b: Int) {
  claim if a < b { first_arc(links, a + 1) <= first_arc(links, b) }
  claim if b < a { first_arc(links, b + 1) <= first_arc(links, a) }
}

proof fn adds_arcs(
  before: [Arc],
  after: [Arc],
  old_start: Int,
  start: Int,
  end: Int,
  links: [Link],
  node: Int,
  edge: Int,
) {
  require holds_arcs(before, old_start, end, links, node, edge + 1)
  require before.size == after.size, 0 <= start <= old_start
  require every at in old_start..end { after[at] == before[at] }
  require every at in start..old_start { joins(links, after[at].edge, node, after[at].to) }
  require every to: Int {
    if joins(links, edge, node, to) {
      any at in start..old_start { after[at].edge == edge and after[at].to == to }
    }
  }

  claim holds_arcs(after, start, end, links, node, edge)
}

// Whether each arc to a parent is one of the links, and climbs by one level.
spec fn are_branches(up: [Arc?], depths: [Int], links: [Link]) -> Bool {
  depths.size == up.size and every node, step in up {
    if step is some(arc) {
      joins(links, arc.edge, node, arc.to) and depths.get(arc.to) == depths[node] - 1
    }
  }
}

// Whether the order has just the nodes that have been seen, each at its rank and after its parent.
spec fn are_ranked(order: [Int], ranks: [Int], up: [Arc?], is_seen: [Bool]) -> Bool {
  ranks.size == up.size == is_seen.size
    and (every rank, node in order { ranks.get(node) == rank and is_seen[node] })
    and (every node, rank in ranks {
      if is_seen[node] { order.get(rank) == node }
    })
    and every node, step in up {
      if step is some(arc) {
        is_seen[node] and is_seen.get(arc.to) == true and ranks[arc.to] < ranks[node]
      }
    }
}

// Whether each node in the order either is a root, or is in the same tree as the one before it.
spec fn are_rooted(order: [Int], up: [Arc?], roots: [Int]) -> Bool {
  roots.size == up.size and every rank, node in order {
    0 <= node < up.size
      and if up[node] is none {
        roots[node] == node
      } else {
        rank > 0 and roots.get(order[rank - 1]) == roots[node]
      }
  }
}

// Whether everything that's linked to one of these nodes has been seen, and is in the same tree.
spec fn have_spread(nodes: [Int], roots: [Int], is_seen: [Bool], links: [Link]) -> Bool {
  every node in nodes {
    every edge: Int, to: Int {
      if joins(links, edge, node, to) {
        is_seen.get(to) == true and roots.get(to) == roots.get(node)
      }
    }
  }
}

// Whether a forest is right so far, when the first `done` nodes of its order have been looked at.
spec fn is_growing(
  order: [Int],
  up: [Arc?],
  depths: [Int],
  is_seen: [Bool],
  ranks: [Int],
  roots: [Int],
  links: [Link],
  done: Int,
) -> Bool {
  are_branches(up, depths, links)
    and are_ranked(order, ranks, up, is_seen)
    and are_rooted(order, up, roots)
    and 0 <= done <= order.size
    and have_spread(order[..done], roots, is_seen, links)
}

// Whether neither a nor b is at a node, or can get to it by climbing.
spec fn Forest.is_below(self, node: Int, a: Int, b: Int) -> Bool {
  node != a
    and node != b
    and 0 <= node < @depths.size
    and 0 <= a < @depths.size
    and 0 <= b < @depths.size
    and @depths[node] >= @depths[a]
    and @depths[node] >= @depths[b]
}
