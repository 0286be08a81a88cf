// Graphs and spanning forests. Their nodes may be vertices or triangles, but their edges always
// keep the numbers that they have in the mesh.

// One direction of an edge.
pub data Arc { edge: Int, to: Int }

// The arcs that leave node n are arcs[starts[n]..starts[n + 1]].
pub type Graph { starts: List<Int>, arcs: List<Arc> }

// `ends` returns the two nodes that an edge joins, or none to leave the edge out.
pub fn Graph.new(node_count: Size, edge_count: Size, ends: fn(Int) -> (Int, Int)?) -> Graph {
  var starts = List.filled(node_count + 1, 0)
  for edge in 0..edge_count {
    (a, b) = ends(edge) else continue
    starts[a] += 1
    starts[b] += 1
  }

  // Each start begins just past its node's arcs, and moves back as they're filled in.
  for node in 0..node_count { starts[node + 1] += starts[node] }
  var arcs = List.filled(starts[node_count], Arc { edge: 0, to: 0 })
  for edge in reverse 0..edge_count {
    (a, b) = ends(edge) else continue
    starts[a] -= 1
    arcs[starts[a]] = Arc { edge, to: b }
    starts[b] -= 1
    arcs[starts[b]] = Arc { edge, to: a }
  }

  Graph { starts, arcs }
}

pub fn Graph.node_count(self) -> Size { @starts.size - 1 }

pub fn Graph.arcs_from(self, node: Int) -> [Arc] { @arcs[@starts[node]..@starts[node + 1]] }

// A breadth-first tree for each connected part of a graph, rooted at the part's lowest node.
pub type Forest {
  // Every node, a whole tree at a time, and each after its parent.
  pub readonly order: List<Int>,
  // The arc from each node to its parent. A root has none.
  pub readonly up: List<Arc?>,
  depths: List<Int>,
}

pub fn Forest.new(graph: Graph) -> Forest {
  size = graph.node_count()
  var order = List<Int>(), up = List<Arc?>.filled(size, none), depths = List.filled(size, 0)
  var is_seen = List.filled(size, false), done = 0
  for root in 0..size {
    if is_seen[root] { continue }
    is_seen[root] = true
    order.push(root)
    while done < order.size {
      node = order[done]
      done += 1
      for arc in graph.arcs_from(node) {
        if is_seen[arc.to] { continue }
        is_seen[arc.to] = true
        up[arc.to] = Arc { edge: arc.edge, to: node }
        depths[arc.to] = depths[node] + 1
        order.push(arc.to)
      }
    }
  }

  Forest { order, up, depths }
}

// Returns the arcs that lead from one node to another in the same tree.
pub fn Forest.path(self, from: Int, to: Int) -> List<Arc> {
  var rising = List<Arc>(), falling = List<Arc>(), a = from, b = to
  while a != b {
    if @depths[a] >= @depths[b] {
      arc = @up[a] else panic("a path's ends are in the same tree")
      rising.push(arc)
      a = arc.to
    } else {
      arc = @up[b] else panic("only a root has no parent")
      falling.push(Arc { edge: arc.edge, to: b })
      b = arc.to
    }
  }

  falling.reverse()
  rising + falling
}
