// Traces the borders of each component, and counts its handles.

part proofs/components

import ../common/graphs { Arc }
import ./edges { Edge, are_edges_of }
import ./mesh { Mesh, has_sound_corners }
import ./orientation { Orientation }
import ./topology {
  following, has_edge, has_no_repeats, is_border, is_border_edge, lies_in, runs_along,
}

// A connected piece of a surface. Each border is a ring of vertices, in the direction that the
// component's first triangle is wound, and the first vertex isn't repeated at the end.
pub data Component { handle_count: Size, borders: List<List<Int>> }

// A ring of border edges. edges[i] leads from vertices[i] to the next vertex.
pub data Border { component: Int, vertices: List<Int>, edges: List<Int> }

// Whether a list has each of a mesh's borders once, with the label of the component that it's in.
pub spec fn are_borders_of(borders: [Border], mesh: Mesh, labels: [Int]) -> Bool {
  (every border in borders {
    is_border(mesh, border.vertices) and lies_in(mesh, labels, border.component, border.vertices[0])
  })
    and are_apart(borders)
    and every a: Int, b: Int {
      if is_border_edge(mesh, a, b) {
        any border in borders { runs_along(border.vertices, a, b) }
      }
    }
}

// Whether no two borders have a vertex in common.
pub spec fn are_apart(borders: [Border]) -> Bool {
  every j in 0..borders.size {
    every i in 0..j {
      every vertex in borders[i].vertices { not borders[j].vertices.has(vertex) }
    }
  }
}

// The borders come in the order of their lowest vertices, and each starts at that vertex.
pub fn trace_borders(mesh: Mesh, edges: [Edge], orientation: Orientation) -> List<Border> {
  proved require has_sound_corners(mesh) and are_edges_of(edges, mesh)
  claim are_borders_of(result, mesh, orientation.components)

  var onward = direct_border_edges(mesh, edges, orientation.is_flipped)
  spec all = onward
  var borders = List<Border>()
  for start in 0..mesh.vertex_count {
    invariant every earlier in 0..start { onward[earlier] is none }

    first = onward[start] else continue
    component = orientation.components[edges[first.edge].first]
    var border = Border { component, vertices: [], edges: [] }, vertex = start
    while onward[vertex].take() is some(arc) {
      invariant have_traced(borders, border.vertices, all, onward)
      invariant every earlier in 0..start { onward[earlier] is none }
      invariant if border.vertices.is_empty() {
        vertex == start and onward[start] is not none
      } else {
        border.vertices[0] == start
      }

      invariant every at, here in border.vertices {
        leads(all, here, border.vertices.get(at + 1) else vertex)
      }

      border.vertices.push(vertex)
      border.edges.push(arc.edge)
      vertex = arc.to
    }

    if vertex != start { panic("a border is a ring") }
    proof ring_is_border(mesh, edges, all, border.vertices)
    prove lies_in(mesh, orientation.components, component, start)
    borders.push(border)
  }

  proof rings_cover_borders(mesh, edges, all, onward, borders)
  borders
}

// Returns the border edge that leaves each vertex, in the direction of its component's winding.
fn direct_border_edges(mesh: Mesh, edges: [Edge], is_flipped: [Bool]) -> List<Arc?> {
  proved require has_sound_corners(mesh) and are_edges_of(edges, mesh)
  claim are_directed(mesh, edges, result, edges.size)

  var onward = List<Arc?>.filled(mesh.vertex_count, none)
  for number, edge in edges {
    invariant are_directed(mesh, edges, onward, number)

    if not edge.is_border() { continue }
    rises = edge.rises_in(mesh.triangles[edge.first]) != is_flipped[edge.first]
    (from, to) = if rises { (edge.low, edge.high) } else { (edge.high, edge.low) }
    if onward[from] is not none {
      panic("only a pinched vertex has two border edges that leave it")
    }

    onward[from] = Arc { edge: number, to }
  }

  onward
}

pub spec fn rings_in(borders: [Border], component: Int) -> [List<Int>] {
  borders.filter(border => border.component == component).map(border => border.vertices)
}

// Euler's formula says that vertices - edges + triangles = 2 - 2 * handles - borders.
pub fn describe_components(
  mesh: Mesh,
  edges: [Edge],
  orientation: Orientation,
  borders: [Border],
) -> List<Component> {
  claim result.size == orientation.component_count
  claim every number, component in result { component.borders == rings_in(borders, number) }

  var characteristics = List.filled(orientation.component_count, 0)
  var is_counted = List.filled(mesh.vertex_count, false)
  for triangle, corners in mesh.triangles {
    edit characteristic = characteristics[orientation.components[triangle]]
    characteristic += 1
    for vertex in corners {
      if not replace(edit is_counted[vertex], true) { characteristic += 1 }
    }
  }

  for edge in edges { characteristics[orientation.components[edge.first]] -= 1 }

  var components =
    List.filled(orientation.component_count, Component { handle_count: 0, borders: [] })
  for at, border in borders {
    invariant every number, component in components {
      component.borders == rings_in(borders[..at], number)
    }

    components[border.component].borders.push(border.vertices)
  }

  for number, edit component in components {
    component.handle_count = (2 - component.borders.size - characteristics[number]) / 2
  }

  components
}
