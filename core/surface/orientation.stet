// Sorts the triangles into components, and finds a consistent winding for each component.

part proofs/orientation

import ../common/graphs { Forest, Graph, Link, joins, node_after }
import ./edges { Edge, are_edges_of, is_edge_of }
import ./fans { cross_all_edges }
import ./mesh { Fault, Mesh, has_sound_corners, is_real }
import ./topology {
  agree, are_components, are_connected, has_edge, has_no_pinched_vertex, is_two_sided, runs,
  winds_alike,
}

// Both lists have an item for each triangle. Components are numbered in the order of their first
// triangles, and a triangle is flipped if it's wound against the first one in its component.
pub data Orientation { component_count: Size, components: List<Int>, is_flipped: List<Bool> }

// `neighbors` joins the triangles that share an edge.
pub fn orient(mesh: Mesh, edges: [Edge], neighbors: Graph) -> Orientation {
  proved require has_sound_corners(mesh) and are_edges_of(edges, mesh)
  proved require neighbors.node_count() == mesh.triangles.size
  proved require cross_all_edges(neighbors.links, edges, mesh) and has_no_pinched_vertex(mesh)
  claim if succeeds {
    are_components(mesh, result.components, result.component_count)
  }

  claim if succeeds { winds_alike(mesh, result.is_flipped) }
  claim if fails Fault(fault) { fault is :one_sided(_) and is_real(fault, mesh) }
  claim if fails { not is_two_sided(mesh) }

  forest = Forest(neighbors)
  var component_count = 0
  var components = List.filled(mesh.triangles.size, 0)
  var is_flipped = List.filled(mesh.triangles.size, false)
  spec var firsts = List<Int>()
  for rank, triangle in forest.order {
    invariant firsts.size == component_count
      and are_numbered(mesh, forest, rank, components, firsts)
    invariant every node, step in forest.up {
      if step is some(arc) and forest.ranks[node] < rank {
        agree(mesh, is_flipped, node, arc.to) and agree(mesh, is_flipped, arc.to, node)
      }
    }

    if forest.up[triangle] is some(arc) {
      proof topology.one_edge_decides(
        mesh,
        triangle,
        arc.to,
        edges[arc.edge].low,
        edges[arc.edge].high,
      )
      is_flipped[triangle] = is_flipped[arc.to] != windings_clash(mesh, edges[arc.edge])
      proof topology.connected_one_further(mesh, forest.roots[triangle], arc.to, triangle)
    } else {
      component_count += 1
      spec firsts = firsts + [triangle]
      proof topology.connected_to_itself(mesh, triangle)
    }

    components[triangle] = component_count - 1
  }

  proof trees_are_components(mesh, edges, forest, components, firsts)

  // The forest's own edges agree by now. Any other that doesn't closes a Möbius strip.
  for edge in edges {
    second = edge.second else continue
    if (is_flipped[edge.first] != is_flipped[second]) != windings_clash(mesh, edge) {
      path = forest.path(edge.first, second)
      ring = [edge.first] + path.map(arc => arc.to)
      prove every i in 0..ring.size { ring[i] == node_after(edge.first, path, i) }
      proof topology.one_edge_decides(mesh, second, edge.first, edge.low, edge.high)
      proof topology.flips_follow_twists(mesh, is_flipped, ring)
      proof topology.mobius_strip_has_one_side(mesh, ring)
      fail Fault.one_sided(ring)
    }
  }

  proof edges_settle_winding(mesh, edges, is_flipped)
  Orientation { component_count, components, is_flipped }
}

// Two neighbors that are wound alike run along their shared edge in opposite directions.
fn windings_clash(mesh: Mesh, edge: Edge) -> Bool {
  proved require has_sound_corners(mesh)
  claim if is_edge_of(edge, mesh) and edge.second is some(second) {
    result
      == (runs(mesh, edge.first, edge.low, edge.high) == runs(mesh, second, edge.low, edge.high))
  }

  second = edge.second else return false
  edge.rises_in(mesh.triangles[edge.first]) == edge.rises_in(mesh.triangles[second])
}
