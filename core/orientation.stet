// Sorts the triangles into components, and finds a consistent winding for each component.

import ./edges { Edge, are_edges_of, is_edge_of }
import ./graphs { Forest, Graph }
import ./mesh { Fault, Mesh, has_sound_corners }
import ./topology { has_edge, runs, winds_alike }

// Both lists have an item for each triangle. Components are numbered in the order of their first
// triangles, and a triangle is flipped if it's wound against the first one in its component.
pub data Orientation { component_count: Size, components: List<Int>, is_flipped: List<Bool> }

// `neighbors` joins the triangles that share an edge.
pub fn orient(mesh: Mesh, edges: [Edge], neighbors: Graph) -> Orientation {
  proved require has_sound_corners(mesh) and are_edges_of(edges, mesh)
  claim if succeeds { winds_alike(mesh, result.is_flipped) }

  forest = Forest(neighbors)
  var component_count = 0
  var components = List.filled(mesh.triangles.size, 0)
  var is_flipped = List.filled(mesh.triangles.size, false)
  for triangle in forest.order {
    if forest.up[triangle] is some(arc) {
      is_flipped[triangle] = is_flipped[arc.to] != windings_clash(mesh, edges[arc.edge])
    } else {
      component_count += 1
    }

    components[triangle] = component_count - 1
  }

  // The forest's own edges agree by now. Any other that doesn't closes a Möbius strip.
  for at, edge in edges {
    invariant every done in 0..at { agrees_across(mesh, is_flipped, edges[done]) }

    second = edge.second else continue
    if (is_flipped[edge.first] != is_flipped[second]) != windings_clash(mesh, edge) {
      fail Fault.one_sided([edge.first] + forest.path(edge.first, second).map(arc => arc.to))
    }
  }

  proof edges_settle_winding(mesh, edges, is_flipped)
  Orientation { component_count, components, is_flipped }
}

// Two neighbors that are wound alike run along their shared edge in opposite directions.
fn windings_clash(mesh: Mesh, edge: Edge) -> Bool {
  proved require has_sound_corners(mesh)
  claim if is_edge_of(edge, mesh) and edge.second is some(second) {
    result
      == (runs(mesh, edge.first, edge.low, edge.high) == runs(mesh, second, edge.low, edge.high))
  }

  second = edge.second else return false
  edge.rises_in(mesh.triangles[edge.first]) == edge.rises_in(mesh.triangles[second])
}

spec fn agrees_across(mesh: Mesh, is_flipped: [Bool], edge: Edge) -> Bool {
  if edge.second is some(second) {
    (runs(mesh, edge.first, edge.low, edge.high) == runs(mesh, second, edge.low, edge.high))
      == (is_flipped.get(edge.first) != is_flipped.get(second))
  }
}

proof fn edges_settle_winding(mesh: Mesh, edges: [Edge], is_flipped: [Bool]) {
  require has_sound_corners(mesh), are_edges_of(edges, mesh), is_flipped.size == mesh.triangles.size
  require every edge in edges { agrees_across(mesh, is_flipped, edge) }
  claim winds_alike(mesh, is_flipped)

  prove every t: Int, a: Int, b: Int {
    if has_edge(mesh, t, a, b) {
      has_edge(mesh, t, b, a) and runs(mesh, t, a, b) != runs(mesh, t, b, a)
    }
  }
}
