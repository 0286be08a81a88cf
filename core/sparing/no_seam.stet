// Refuses a list of spared edges that leaves no room for a seam, with a few that are in the way.

import graph { UnionFind }
import ../cut/plan { first_tree, second_tree }
import ../cut/seam { find_seam }
import ../cut/terrain { Terrain }
import ../cut/trees { Role }
import ../surface/anatomy { Anatomy }
import ../surface/components { Component }
import ../surface/edges { Edge }
import ../surface/mesh { Mesh }

// A component that can't be opened into one disk without cutting a spared edge. It can be once
// `edges` aren't spared, and none of those is needless. They're sorted, with the lower vertex
// first.
pub data NoSeam { component: Int, edges: List<(Int, Int)> }

NoSeam is Shown {
  fn text(self) -> Text {
    reason = "component {@component} can't be opened without cutting a spared edge"
    (low, high) = @edges.first() else return reason
    "{reason}, such as {low}-{high}"
  }
}

pub spec fn are_in_order(pairs: [(Int, Int)]) -> Bool {
  every at in 1..pairs.size { pairs[at - 1] < pairs[at] }
}

// Whether each pair is a spared edge of a component. `labels` has each triangle's component.
pub spec fn are_among(
  pairs: [(Int, Int)],
  edges: [Edge],
  is_spared: [Bool],
  labels: [Int],
  component: Int,
) -> Bool {
  every ends in pairs {
    any number, edge in edges {
      ends == (edge.low, edge.high)
        and is_spared.get(number) == true
        and labels.get(edge.first) == component
    }
  }
}

// Fails for the first component that has no seam.
pub fn check_room(mesh: Mesh, anatomy: Anatomy, components: [Component], is_spared: [Bool]) {
  proved require anatomy.describes(mesh)
  claim if fails NoSeam(refusal) {
    labels = anatomy.orientation.components
    are_in_order(refusal.edges)
      and are_among(refusal.edges, anatomy.edges, is_spared, labels, refusal.component)
  }

  component = first_without_room(mesh, anatomy, components, is_spared) else return
  fail NoSeam { component, edges: edges_in_the_way(mesh, anatomy, is_spared, component) }
}

// What a component's edges offer, if they aren't spared. `stops` has a vertex of each loop and each
// border, which the seam would have to join.
data Room { loop_count: Int = 0, stops: List<Int> = [], has_slit: Bool = false }

// Returns the first component that has no seam.
//
// The edges that aren't spared fall into islands, which are the sets that they connect. The seam
// and the borders are all in one piece, so one island has to have every border, and two loops for
// each handle. That is also enough, except that a sphere needs two edges that meet.
fn first_without_room(
  mesh: Mesh,
  anatomy: Anatomy,
  components: [Component],
  is_spared: [Bool],
) -> Int? {
  var rooms = components.map(piece => Room { stops: piece.borders.map(border => border[0]) })

  // Any tree and cotree leave the same number of loops, so these take the edges as they come.
  var islands = UnionFind(), regions = UnionFind()
  for number, edge in anatomy.edges {
    if edge.second is some(second) {
      if is_spared[number] { _ = regions.union(edge.first, second) }
    } else {
      _ = islands.union(edge.low, edge.high)
    }
  }

  var is_met = List.filled(mesh.vertex_count, false)
  for number, edge in anatomy.edges {
    if is_spared[number] { continue }
    second = edge.second else continue
    edit room = rooms[anatomy.orientation.components[edge.first]]
    for vertex in [edge.low, edge.high] {
      if replace(edit is_met[vertex], true) { room.has_slit = true }
    }

    if islands.union(edge.low, edge.high) or regions.union(edge.first, second) { continue }
    room.loop_count += 1
    room.stops.push(edge.low)
  }

  for component, room in rooms {
    is_joined = room.stops.all(stop => islands.find(stop) == islands.find(room.stops[0]))
    can_open = if room.stops.is_empty() { room.has_slit } else { is_joined }
    if not can_open or room.loop_count < 2 * components[component].handle_count { return component }
  }

  none
}

// Returns the ends of a few spared edges that would let a component open, sorted.
fn edges_in_the_way(
  mesh: Mesh,
  anatomy: Anatomy,
  is_spared: [Bool],
  component: Int,
) -> List<(Int, Int)> {
  proved require anatomy.describes(mesh)
  claim are_in_order(result)
  claim are_among(result, anatomy.edges, is_spared, anatomy.orientation.components, component)

  is_seam = seam_through_spared(mesh, anatomy, is_spared)
  labels = anatomy.orientation.components
  var found = List<(Int, Int)>()
  for number, edge in anatomy.edges {
    invariant are_among(found, anatomy.edges[..number], is_spared, labels, component)
    invariant every j in 0..found.size {
      every i in 0..j { found[i] != found[j] }
    }

    if is_seam[number] and is_spared[number] and labels[edge.first] == component {
      found.push((edge.low, edge.high))
    }
  }

  found.sorted()
}

// Says of each edge whether it's in a seam that cuts few spared edges, and none needlessly.
//
// A seam for which only the spared edges cost anything has few of them. Its trees are then chosen
// again, so that one of those is cut only where no other edge would do. Each that's still in the
// trimmed seam is then the only way to a handle or a border, or makes a loop that would be missing.
fn seam_through_spared(mesh: Mesh, anatomy: Anatomy, is_spared: [Bool]) -> List<Bool> {
  proved require anatomy.describes(mesh)

  // Here a spared edge may be cut, at a cost. Only the seam counts, and not how long its loops are,
  // so the borders get no extra weight and no third tree is tried.
  costs = is_spared.map(spared => if spared { 1.0 } else { 0.0 })
  none_spared = List.filled(anatomy.edges.size, false)
  terrain = Terrain(mesh, anatomy, costs, none_spared, border_weight: 1)

  first = first_tree(terrain)
  roles = second_tree(terrain, first) else first
  find_seam(terrain, cut_spared_last(anatomy.edges, is_spared, find_seam(terrain, roles)))
}

// Returns roles that cut no spared edge but those of a seam, and as few of those as they can. The
// tree takes them last, and the cotree takes them first.
fn cut_spared_last(edges: [Edge], is_spared: [Bool], is_seam: [Bool]) -> List<Role> {
  claim result.size == edges.size

  var roles = List.filled(edges.size, Role.leftover)
  var tree = UnionFind(), cotree = UnionFind(), offered = List<Int>(), free = List<Int>()
  for number, edge in edges {
    if edge.second is some(second) {
      if not is_spared[number] {
        free.push(number)
      } else if is_seam[number] {
        offered.push(number)
      } else {
        roles[number] = :cotree
        _ = cotree.union(edge.first, second)
      }
    } else {
      roles[number] = :border
      _ = tree.union(edge.low, edge.high)
    }
  }

  for number in free + offered {
    if tree.union(edges[number].low, edges[number].high) { roles[number] = :tree }
  }

  for number in offered + free {
    edge = edges[number]
    second = edge.second else panic("a border edge is in neither list")
    if roles[number] != :tree and cotree.union(edge.first, second) { roles[number] = :cotree }
  }

  roles
}
