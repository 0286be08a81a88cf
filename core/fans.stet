// A fan is a group of triangles at a vertex that are joined by edges at that vertex. On a surface,
// each vertex has just one. A second shows a pinch, or else is made by cutting.

import ./edges { Edge, corner_at }
import ./graphs { Graph }
import ./mesh { Fault, Mesh, PinchedVertex, Triangle, has_sound_corners }

// A mesh with a vertex for each fan, and the original vertex that each of those came from.
pub data Split { mesh: Mesh, origins: List<Int> }

// Whether replacing each vertex by its origin turns a mesh into the original, triangle by triangle.
pub spec fn maps_onto(mesh: Mesh, origins: [Int], original: Mesh) -> Bool {
  origins.size == mesh.vertex_count and triangles_map_onto(mesh.triangles, origins, original)
}

spec fn triangles_map_onto(triangles: [Triangle], origins: [Int], original: Mesh) -> Bool {
  triangles.size == original.triangles.size
    and origins.size >= original.vertex_count
    and (every vertex in 0..original.vertex_count { origins[vertex] == vertex })
    and every triangle in 0..triangles.size {
      every corner in 0..3 {
        0 <= triangles[triangle][corner] < origins.size
          and origins[triangles[triangle][corner]] == original.triangles[triangle][corner]
      }
    }
}

// Gives each fan a vertex of its own. A vertex's first fan keeps its number, and the others get new
// numbers at the end. `neighbors` joins the triangles that are to stay together.
pub fn split_fans(mesh: Mesh, edges: [Edge], neighbors: Graph) -> Split {
  proved require has_sound_corners(mesh)
  claim maps_onto(result.mesh, result.origins, mesh)

  var triangles = copy mesh.triangles, origins = List.filled_by(mesh.vertex_count, vertex => vertex)
  var is_taken = List.filled(mesh.vertex_count, false)
  var is_done = List.filled(mesh.triangles.size, [false; 3])
  var waiting = List<Int>()
  for start, corners in mesh.triangles {
    invariant triangles_map_onto(triangles, origins, mesh)

    for start_corner, vertex in corners {
      invariant triangles_map_onto(triangles, origins, mesh)

      if is_done[start][start_corner] { continue }
      fan_vertex = if is_taken[vertex] { origins.size } else { vertex }
      if is_taken[vertex] { origins.push(vertex) }
      is_taken[vertex] = true

      waiting.push(start)
      while waiting.pop() is some(triangle) {
        invariant triangles_map_onto(triangles, origins, mesh)

        corner = corner_at(mesh.triangles[triangle], vertex)
        if is_done[triangle][corner] { continue }
        is_done[triangle][corner] = true
        triangles[triangle][corner] = fan_vertex
        for arc in neighbors.arcs_from(triangle) {
          if edges[arc.edge].touches(vertex) { waiting.push(arc.to) }
        }
      }
    }
  }

  Split { mesh: Mesh { vertex_count: origins.size, triangles }, origins }
}

// Refuses a mesh that has a vertex with more than one fan.
pub fn check_fans(mesh: Mesh, edges: [Edge], neighbors: Graph) {
  proved require has_sound_corners(mesh)

  split = split_fans(mesh, edges, neighbors)
  vertex = split.origins.get(mesh.vertex_count) else return
  triangles = [
    first_triangle_at(split.mesh, vertex),
    first_triangle_at(split.mesh, mesh.vertex_count),
  ]
  fail Fault.pinched_vertex(PinchedVertex { vertex, triangles })
}

fn first_triangle_at(mesh: Mesh, vertex: Int) -> Int {
  mesh.triangles.find_where(corners => corners.has(vertex)) else panic("a fan has a triangle")
}
