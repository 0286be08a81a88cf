// Graphs and spanning forests. Their nodes may be vertices or triangles, but their edges always
// keep the numbers that they have in the mesh.

part proofs/graphs

// One direction of an edge.
pub data Arc { edge: Int, to: Int }

// The two nodes that an edge joins, or none if the graph leaves that edge out.
pub type Link = (Int, Int)?

// The arcs that leave node n are arcs[starts[n]..starts[n + 1]].
pub type Graph { starts: List<Int>, arcs: List<Arc>, pub readonly links: ProofOnly<List<Link>> }
  claim every node in 0..@starts.size - 1 {
    holds_arcs(@arcs, @starts[node], @starts[node + 1], @links, node, 0)
  }

pub spec fn joins(links: [Link], edge: Int, a: Int, b: Int) -> Bool {
  0 <= edge < links.size
    and links[edge] is some((x, y))
    and ((x == a and y == b) or (x == b and y == a))
}

// `ends` returns the two nodes that an edge joins, or none to leave the edge out.
pub fn Graph.new(node_count: Size, edge_count: Size, ends: fn(Int) -> Link) -> Graph {
  claim result.node_count() == node_count and result.links.size == edge_count
  claim every edge in 0..edge_count { result.links[edge] == ends(edge) }

  spec var links = List<Link>()
  var starts = List.filled(node_count + 1, 0)
  for edge in 0..edge_count {
    invariant links.size == edge and every done in 0..edge { links[done] == ends(done) }
    invariant every node in 0..=node_count { starts[node] == degree(links, node) }

    link = ends(edge)
    spec links = links + [link]
    (a, b) = link else continue
    starts[a] += 1
    starts[b] += 1
  }

  // Each start begins just past its node's arcs, and moves back as they're filled in.
  for node in 0..node_count {
    invariant every done in 0..=node { starts[done] == first_arc(links, done + 1) }
    invariant every left in node + 1..=node_count { starts[left] == degree(links, left) }

    starts[node + 1] += starts[node]
  }

  var arcs = List.filled(starts[node_count], Arc { edge: 0, to: 0 })
  for edge in reverse 0..edge_count {
    invariant every node in 0..=node_count {
      starts[node] == first_arc(links, node) + degree(links[..edge], node)
    }

    invariant every node in 0..node_count {
      holds_arcs(arcs, starts[node], first_arc(links, node + 1), links, node, edge)
    }

    prove every node in 0..=node_count { degree(links[..edge + 1], node) <= degree(links, node) }
    (a, b) = ends(edge) else continue
    prove links[edge] == (a, b)
    prove every node in 0..=node_count {
      degree(links[..edge + 1], node)
        == degree(links[..edge], node) + Int(a == node) + Int(b == node)
    }

    spec (old_starts, old_arcs) = (starts, arcs)
    starts[a] -= 1
    spec at_a = starts[a]
    arcs[starts[a]] = Arc { edge, to: b }
    starts[b] -= 1
    spec at_b = starts[b]
    arcs[starts[b]] = Arc { edge, to: a }
    prove first_arc(links, a) <= at_a < first_arc(links, a + 1)
    prove first_arc(links, b) <= at_b < first_arc(links, b + 1)
    prove every node in 0..node_count {
      holds_arcs(arcs, starts[node], first_arc(links, node + 1), links, node, edge)
    } by {
      runs_are_apart(links, node, a)
      runs_are_apart(links, node, b)
      runs_are_apart(links, a, b)
      adds_arcs(
        old_arcs,
        arcs,
        old_starts[node],
        starts[node],
        first_arc(links, node + 1),
        links,
        node,
        edge,
      )
    }
  }

  Graph { starts, arcs, links: proof_only(links) }
}

pub fn Graph.node_count(self) -> Size { @starts.size - 1 }

pub fn Graph.arcs_from(self, node: Int) -> [Arc] {
  claim every arc in result { joins(@links, arc.edge, node, arc.to) }
  claim every edge: Int, to: Int {
    if joins(@links, edge, node, to) {
      any arc in result { arc.edge == edge and arc.to == to }
    }
  }

  @arcs[@starts[node]..@starts[node + 1]]
}

// A breadth-first tree for each connected part of a graph, rooted at the part's lowest node.
pub type Forest {
  // Every node, a whole tree at a time, and each after its parent.
  pub readonly order: List<Int>,
  // The arc from each node to its parent. A root has none.
  pub readonly up: List<Arc?>,
  depths: List<Int>,
  // The links of the graph that it spans.
  pub readonly links: ProofOnly<List<Link>>,
  // Where each node is in `order`.
  pub readonly ranks: ProofOnly<List<Int>>,
  // The root of each node's tree.
  pub readonly roots: ProofOnly<List<Int>>,
}
  claim @roots.size == @up.size and are_rooted(@order, @up, @roots)
  claim every edge: Int, a: Int, b: Int {
    if 0 <= a < @up.size and joins(@links, edge, a, b) { @roots.get(b) == @roots[a] }
  }
  claim are_branches(@up, @depths, @links)
  claim @ranks.size == @up.size and every rank, node in @order { @ranks.get(node) == rank }
  claim every node, rank in @ranks { @order.get(rank) == node }
  claim every node, step in @up {
    if step is some(arc) { @ranks.get(arc.to) is some(rank) and rank < @ranks[node] }
  }

pub fn Forest.new(graph: Graph) -> Forest {
  claim result.up.size == graph.node_count() and result.links == graph.links

  size = graph.node_count()
  var order = List<Int>(), up = List<Arc?>.filled(size, none), depths = List.filled(size, 0)
  var is_seen = List.filled(size, false), done = 0
  spec var ranks = List.filled(size, 0), roots = List.filled(size, 0)
  for root in 0..size {
    invariant is_growing(order, up, depths, is_seen, ranks, roots, graph.links, done)
    invariant done == order.size and every earlier in 0..root { is_seen[earlier] }

    if is_seen[root] { continue }
    is_seen[root] = true
    spec ranks = ranks.with_item_at(root, order.size)
    spec roots = roots.with_item_at(root, root)
    order.push(root)
    while done < order.size {
      invariant is_growing(order, up, depths, is_seen, ranks, roots, graph.links, done)
      invariant every rank in done..order.size { roots[order[rank]] == root }

      node = order[done]
      done += 1
      arcs = graph.arcs_from(node)
      for at, arc in arcs {
        invariant is_growing(order, up, depths, is_seen, ranks, roots, graph.links, done - 1)
        invariant every rank in done - 1..order.size { roots[order[rank]] == root }
        invariant every earlier in 0..at {
          is_seen.get(arcs[earlier].to) == true and roots[arcs[earlier].to] == root
        }

        prove joins(graph.links, arc.edge, arc.to, node)
        if is_seen[arc.to] { continue }
        is_seen[arc.to] = true
        up[arc.to] = Arc { edge: arc.edge, to: node }
        depths[arc.to] = depths[node] + 1
        spec ranks = ranks.with_item_at(arc.to, order.size)
        spec roots = roots.with_item_at(arc.to, root)
        order.push(arc.to)
      }
    }
  }

  Forest {
    order,
    up,
    depths,
    links: graph.links,
    ranks: proof_only(ranks),
    roots: proof_only(roots),
  }
}

// Whether an edge joins two nodes, one of which is the other's parent.
pub spec fn Forest.has_branch(self, edge: Int, a: Int, b: Int) -> Bool {
  is_parent(@up, edge, a, b) or is_parent(@up, edge, b, a)
}

pub spec fn is_parent(up: [Arc?], edge: Int, parent: Int, child: Int) -> Bool {
  0 <= child < up.size and up[child] is some(arc) and arc.edge == edge and arc.to == parent
}

// Where a path has got to, after some of its arcs.
pub spec fn node_after(from: Int, path: [Arc], steps: Int) -> Int {
  if 1 <= steps <= path.size { path[steps - 1].to } else { from }
}

// Returns the arcs that lead from one node to another in the same tree.
pub fn Forest.path(self, from: Int, to: Int) -> List<Arc> {
  claim node_after(from, result, result.size) == to
  claim every step, arc in result {
    @has_branch(arc.edge, node_after(from, result, step), arc.to)
  }

  // It visits no node twice.
  claim every step, arc in result {
    every earlier in 0..=step { node_after(from, result, earlier) != arc.to }
  }

  var rising = List<Arc>(), falling = List<Arc>(), a = from, b = to
  while a != b {
    invariant node_after(from, rising, rising.size) == a
    invariant every step, arc in rising {
      @has_branch(arc.edge, node_after(from, rising, step), arc.to)
    }

    invariant if falling.is_empty() { b == to } else { falling[0].to == to }
    invariant every step, arc in falling {
      @has_branch(arc.edge, if step + 1 < falling.size { falling[step + 1].to } else { b }, arc.to)
    }

    invariant every step in 0..rising.size { @is_below(node_after(from, rising, step), a, b) }
    invariant every arc in falling { @is_below(arc.to, a, b) }
    invariant every step, arc in rising {
      every earlier in 0..=step { node_after(from, rising, earlier) != arc.to }
    }

    invariant every step, arc in falling {
      (every earlier in 0..step { falling[earlier].to != arc.to })
        and every other in 0..rising.size { node_after(from, rising, other) != arc.to }
    }

    if @depths[a] >= @depths[b] {
      arc = @up[a] else panic("a path's ends are in the same tree")
      rising.push(arc)
      a = arc.to
    } else {
      arc = @up[b] else panic("only a root has no parent")
      falling.push(Arc { edge: arc.edge, to: b })
      b = arc.to
    }
  }

  falling.reverse()
  rising + falling
}
