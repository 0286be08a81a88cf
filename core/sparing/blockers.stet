// Finds a few spared edges that would let a component open, none of which is needless.
//
// A seam for which only the spared edges cost anything has few of them. Its trees are then chosen
// again, so that one of those is cut only where no other edge would do. Each that's still in the
// trimmed seam is then the only way to a handle or a border, or makes a loop that would be missing.

import graph { UnionFind }
import ../cut/plan { first_tree, second_tree }
import ../cut/seam { find_seam }
import ../cut/terrain { Terrain }
import ../cut/trees { Role }
import ../surface/edges { Edge }

pub spec fn are_in_order(pairs: [(Int, Int)]) -> Bool {
  every at in 1..pairs.size { pairs[at - 1] < pairs[at] }
}

// Whether each pair is a spared edge of a component. `labels` has each triangle's component.
pub spec fn are_among(
  pairs: [(Int, Int)],
  edges: [Edge],
  is_spared: [Bool],
  labels: [Int],
  component: Int,
) -> Bool {
  every ends in pairs {
    any number, edge in edges {
      ends == (edge.low, edge.high)
        and is_spared.get(number) == true
        and labels.get(edge.first) == component
    }
  }
}

// Returns their ends, sorted. The terrain spares nothing, and its costs are 1 for the edges of
// `is_spared` and 0 for the rest.
pub fn find_blockers(terrain: Terrain, is_spared: [Bool], component: Int) -> List<(Int, Int)> {
  proved require terrain.is_sound() and not terrain.is_spared.has(true)
  claim are_in_order(result)
  claim are_among(result, terrain.edges, is_spared, terrain.orientation.components, component)

  first = first_tree(terrain)
  roles = second_tree(terrain, first) else first
  is_seam = find_seam(terrain, avoid_spared(terrain, is_spared, find_seam(terrain, roles)))
  var blockers = List<(Int, Int)>()
  for number, edge in terrain.edges {
    invariant are_among(
      blockers,
      terrain.edges[..number],
      is_spared,
      terrain.orientation.components,
      component,
    )
    invariant every j in 0..blockers.size {
      every i in 0..j { blockers[i] != blockers[j] }
    }

    if is_seam[number] and is_spared[number] and terrain.component_of(number) == component {
      blockers.push((edge.low, edge.high))
    }
  }

  blockers.sorted()
}

// Returns roles that cut no spared edge but those of a seam, and as few of those as they can. The
// tree takes them last, and the cotree takes them first.
fn avoid_spared(terrain: Terrain, is_spared: [Bool], is_seam: [Bool]) -> List<Role> {
  claim result.size == terrain.edges.size

  var roles = List.filled(terrain.edges.size, Role.leftover)
  var tree = UnionFind(), cotree = UnionFind(), offered = List<Int>(), free = List<Int>()
  for number, edge in terrain.edges {
    if edge.second is some(second) {
      if not is_spared[number] {
        free.push(number)
      } else if is_seam[number] {
        offered.push(number)
      } else {
        roles[number] = :cotree
        _ = cotree.union(edge.first, second)
      }
    } else {
      roles[number] = :border
      _ = tree.union(edge.low, edge.high)
    }
  }

  for number in free + offered {
    if tree.union(terrain.edges[number].low, terrain.edges[number].high) { roles[number] = :tree }
  }

  for number in offered + free {
    edge = terrain.edges[number]
    second = edge.second else panic("a border edge is in neither list")
    if roles[number] != :tree and cotree.union(edge.first, second) { roles[number] = :cotree }
  }

  roles
}
