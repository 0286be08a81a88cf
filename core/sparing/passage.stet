// Tells whether the spared edges leave room for a seam.
//
// The other edges fall into islands, which are the sets that they connect. The seam and the borders
// are all in one piece, so one island has to have every border, and two loops for each handle. That
// is also enough, except that a sphere needs two edges that meet.

import graph { UnionFind }
import ../surface/components { Component }
import ../surface/edges { Edge }

// A component that can't be opened into one disk without cutting a spared edge. It can be once
// `edges` aren't spared, and none of those is needless. They're sorted, with the lower vertex
// first.
pub data NoSeam { component: Int, edges: List<(Int, Int)> }

NoSeam is Shown {
  fn text(self) -> Text {
    reason = "component {@component} can't be opened without cutting a spared edge"
    (low, high) = @edges.first() else return reason
    "{reason}, such as {low}-{high}"
  }
}

// What a component's edges offer, if they aren't spared. `stops` has a vertex of each loop and each
// border, which the seam would have to join.
data Room { loop_count: Int = 0, stops: List<Int> = [], has_slit: Bool = false }

// Returns the first component that has no seam. `labels` has each triangle's component.
pub fn find_blocked(
  vertex_count: Size,
  edges: [Edge],
  is_spared: [Bool],
  labels: [Int],
  components: [Component],
) -> Int? {
  var rooms = components.map(piece => Room { stops: piece.borders.map(border => border[0]) })

  // Any tree and cotree leave the same number of loops, so these take the edges as they come.
  var islands = UnionFind(), regions = UnionFind()
  for number, edge in edges {
    if edge.second is some(second) {
      if is_spared[number] { _ = regions.union(edge.first, second) }
    } else {
      _ = islands.union(edge.low, edge.high)
    }
  }

  var is_met = List.filled(vertex_count, false)
  for number, edge in edges {
    if is_spared[number] { continue }
    second = edge.second else continue
    edit room = rooms[labels[edge.first]]
    for vertex in [edge.low, edge.high] {
      if replace(edit is_met[vertex], true) { room.has_slit = true }
    }

    if islands.union(edge.low, edge.high) or regions.union(edge.first, second) { continue }
    room.loop_count += 1
    room.stops.push(edge.low)
  }

  for component, room in rooms {
    is_joined = room.stops.all(stop => islands.find(stop) == islands.find(room.stops[0]))
    can_open = if room.stops.is_empty() { room.has_slit } else { is_joined }
    if not can_open or room.loop_count < 2 * components[component].handle_count { return component }
  }

  none
}
