// What a caller gives the package, and the reasons that it may be refused.

import ./topology {
  are_joined_around, has_corner, has_edge, has_no_pinched_edge, has_no_pinched_vertex,
  is_mobius_strip,
}

// Three vertex numbers. Their order is the triangle's winding.
pub type Triangle = [Int; 3]

// The vertices are numbered from 0. Where they are in space makes no difference to the topology.
pub data Mesh { vertex_count: Size, triangles: List<Triangle> }

// Why a mesh isn't a surface. A triangle is named by its position in the mesh's list.
pub type Fault =
  | no_such_vertex(BadCorner)
  | repeated_vertex(BadCorner)
  | pinched_edge(PinchedEdge)
  | pinched_vertex(PinchedVertex)
  // A Möbius strip: a ring of triangles, each of which shares an edge with the next.
  | one_sided(List<Int>)

pub data BadCorner { triangle: Int, vertex: Int }

// Three triangles that all have the edge between two vertices.
pub data PinchedEdge { ends: (Int, Int), triangles: [Int; 3] }

// Two triangles that have a vertex, though no chain of triangles around that vertex joins them.
pub data PinchedVertex { vertex: Int, triangles: [Int; 2] }

Fault is Shown {
  fn text(self) -> Text {
    match self {
      :no_such_vertex(at) => "triangle {at.triangle} uses vertex {at.vertex}, which doesn't exist"
      :repeated_vertex(at) => "triangle {at.triangle} uses vertex {at.vertex} more than once"
      :pinched_edge(at) => "triangles {at.triangles} pinch at edge {at.ends.0}-{at.ends.1}"
      :pinched_vertex(at) => "triangles {at.triangles} pinch at vertex {at.vertex}"
      :one_sided(ring) => "triangles {ring} form a one-sided strip"
    }
  }
}

// Whether every triangle is made of three different vertices of the mesh.
pub spec fn has_sound_corners(mesh: Mesh) -> Bool {
  every corners in mesh.triangles {
    (every corner in 0..3 { 0 <= corners[corner] < mesh.vertex_count })
      and corners[0] != corners[1]
      and corners[1] != corners[2]
      and corners[2] != corners[0]
  }
}

// Whether the place that a fault names really shows it.
pub spec fn is_real(fault: Fault, mesh: Mesh) -> Bool {
  match fault {
    :no_such_vertex(at) =>
      corners_at(mesh, at.triangle, at.vertex) >= 1 and not 0 <= at.vertex < mesh.vertex_count
    :repeated_vertex(at) => corners_at(mesh, at.triangle, at.vertex) >= 2
    :pinched_edge(at) => at.ends.0 != at.ends.1
      and at.triangles[0] < at.triangles[1] < at.triangles[2]
      and every triangle in at.triangles { has_edge(mesh, triangle, at.ends.0, at.ends.1) }
    :pinched_vertex(at) => (every triangle in at.triangles {
      has_corner(mesh, triangle, at.vertex)
    }) and not are_joined_around(mesh, at.vertex, at.triangles[0], at.triangles[1])
    :one_sided(ring) => is_mobius_strip(mesh, ring)
  }
}

// Whether a mesh has none of the kinds of fault that are reported ahead of this one.
pub spec fn comes_first(fault: Fault, mesh: Mesh) -> Bool {
  match fault {
    :no_such_vertex(_) | :repeated_vertex(_) => true
    :pinched_edge(_) => has_sound_corners(mesh)
    :pinched_vertex(_) => has_sound_corners(mesh) and has_no_pinched_edge(mesh)
    :one_sided(_) =>
      has_sound_corners(mesh) and has_no_pinched_edge(mesh) and has_no_pinched_vertex(mesh)
  }
}

// How many of a triangle's corners are at a vertex.
pub spec fn corners_at(mesh: Mesh, triangle: Int, vertex: Int) -> Int {
  [a, b, c] = mesh.triangles.get(triangle) else return 0
  Int(a == vertex) + Int(b == vertex) + Int(c == vertex)
}

// Refuses the first triangle that isn't made of three different vertices of the mesh.
pub fn check_corners(mesh: Mesh) {
  claim succeeds == has_sound_corners(mesh)
  claim if fails Fault(fault) { is_real(fault, mesh) }

  for triangle, corners in mesh.triangles {
    for vertex in corners {
      if not 0 <= vertex < mesh.vertex_count {
        fail Fault.no_such_vertex(BadCorner { triangle, vertex })
      }
    }

    [a, b, c] = corners
    if a == b or a == c {
      fail Fault.repeated_vertex(BadCorner { triangle, vertex: a })
    }

    if b == c {
      fail Fault.repeated_vertex(BadCorner { triangle, vertex: b })
    }
  }
}
