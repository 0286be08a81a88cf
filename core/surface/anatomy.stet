// Examines a mesh, step by step. A cut and a repair both start from what this finds.

import ../common/graphs { Graph }
import ./components { Border, are_borders_of, trace_borders }
import ./edges { Edge, are_edges_of, find_edges }
import ./fans { check_fans }
import ./mesh { Fault, Mesh, check_corners, comes_first, is_real }
import ./orientation { Orientation, orient }
import ./topology { are_components, is_orientable_surface, winds_alike }

// How a surface's triangles fit together.
pub data Anatomy { edges: List<Edge>, orientation: Orientation, borders: List<Border> }

// Whether a mesh is a surface, and these are its edges, components, borders and winding.
pub spec fn Anatomy.describes(self, mesh: Mesh) -> Bool {
  is_orientable_surface(mesh)
    and are_edges_of(@edges, mesh)
    and are_components(mesh, @orientation.components, @orientation.component_count)
    and are_borders_of(@borders, mesh, @orientation.components)
    and winds_alike(mesh, @orientation.is_flipped)
}

// Refuses a mesh that isn't an orientable surface, with the place that shows it.
pub fn examine(mesh: Mesh) -> Anatomy {
  claim succeeds == is_orientable_surface(mesh)
  claim if succeeds { result.describes(mesh) }
  claim if fails Fault(fault) { is_real(fault, mesh) and comes_first(fault, mesh) }

  check_corners(mesh)
  edges = find_edges(mesh)
  neighbors = Graph(mesh.triangles.size, edges.size, i => (edges[i].first, try edges[i].second))
  check_fans(mesh, edges, neighbors)
  orientation = orient(mesh, edges, neighbors)
  borders = trace_borders(mesh, edges, orientation)
  Anatomy { edges, orientation, borders }
}
