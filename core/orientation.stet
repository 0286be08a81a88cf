// Sorts the triangles into components, and finds a consistent winding for each component.

import ./edges { Edge }
import ./graphs { Forest, Graph }
import ./mesh { Fault, Mesh }

// Both lists have an item for each triangle. Components are numbered in the order of their first
// triangles, and a triangle is flipped if it's wound against the first one in its component.
pub data Orientation { component_count: Size, components: List<Int>, is_flipped: List<Bool> }

// `neighbors` joins the triangles that share an edge.
pub fn orient(mesh: Mesh, edges: [Edge], neighbors: Graph) -> Orientation {
  forest = Forest(neighbors)
  var component_count = 0
  var components = List.filled(mesh.triangles.size, 0)
  var is_flipped = List.filled(mesh.triangles.size, false)
  for triangle in forest.order {
    if forest.up[triangle] is some(arc) {
      is_flipped[triangle] = is_flipped[arc.to] != windings_clash(mesh, edges[arc.edge])
    } else {
      component_count += 1
    }

    components[triangle] = component_count - 1
  }

  // The forest's own edges agree by now. Any other that doesn't closes a Möbius strip.
  for edge in edges {
    second = edge.second else continue
    if (is_flipped[edge.first] != is_flipped[second]) != windings_clash(mesh, edge) {
      fail Fault.one_sided([edge.first] + forest.path(edge.first, second).map(arc => arc.to))
    }
  }

  Orientation { component_count, components, is_flipped }
}

// Two neighbors that are wound alike run along their shared edge in opposite directions.
fn windings_clash(mesh: Mesh, edge: Edge) -> Bool {
  second = edge.second else return false
  edge.rises_in(mesh.triangles[edge.first]) == edge.rises_in(mesh.triangles[second])
}
