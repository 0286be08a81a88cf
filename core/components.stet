// Traces the borders of each component, and counts its handles.

import ./edges { Edge }
import ./graphs { Arc }
import ./mesh { Mesh }
import ./orientation { Orientation }

// A connected piece of a surface. Each border is a ring of vertices, in the direction that the
// component's first triangle is wound, and the first vertex isn't repeated at the end.
pub data Component { handle_count: Size, borders: List<List<Int>> }

// A ring of border edges. edges[i] leads from vertices[i] to the next vertex.
pub data Border { component: Int, vertices: List<Int>, edges: List<Int> }

// The borders come in the order of their lowest vertices, and each starts at that vertex.
pub fn trace_borders(mesh: Mesh, edges: [Edge], orientation: Orientation) -> List<Border> {
  // No vertex is pinched, so each has at most one border edge that leaves it.
  var onward = List<Arc?>.filled(mesh.vertex_count, none)
  for number, edge in edges {
    if not edge.is_border() { continue }
    if edge.rises_in(mesh.triangles[edge.first]) != orientation.is_flipped[edge.first] {
      onward[edge.low] = Arc { edge: number, to: edge.high }
    } else {
      onward[edge.high] = Arc { edge: number, to: edge.low }
    }
  }

  var borders = List<Border>()
  for start in 0..mesh.vertex_count {
    first = onward[start] else continue
    component = orientation.components[edges[first.edge].first]
    var border = Border { component, vertices: [], edges: [] }, vertex = start
    while onward[vertex].take() is some(arc) {
      border.vertices.push(vertex)
      border.edges.push(arc.edge)
      vertex = arc.to
    }

    borders.push(border)
  }

  borders
}

// Euler's formula says that vertices - edges + triangles = 2 - 2 * handles - borders.
pub fn describe_components(
  mesh: Mesh,
  edges: [Edge],
  orientation: Orientation,
  borders: [Border],
) -> List<Component> {
  var characteristics = List.filled(orientation.component_count, 0)
  var is_counted = List.filled(mesh.vertex_count, false)
  for triangle, corners in mesh.triangles {
    edit characteristic = characteristics[orientation.components[triangle]]
    characteristic += 1
    for vertex in corners {
      if not replace(edit is_counted[vertex], true) { characteristic += 1 }
    }
  }

  for edge in edges { characteristics[orientation.components[edge.first]] -= 1 }

  var components =
    List.filled(orientation.component_count, Component { handle_count: 0, borders: [] })
  for border in borders { components[border.component].borders.push(border.vertices) }
  for number, edit component in components {
    component.handle_count = (2 - component.borders.size - characteristics[number]) / 2
  }

  components
}
