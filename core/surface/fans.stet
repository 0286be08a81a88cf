// A fan is a group of triangles at a vertex that are joined by edges at that vertex. On a surface,
// each vertex has just one. A second shows a pinch, or else is made by cutting.

part proofs/fans

import ../common/graphs { Graph, Link, joins }
import ./edges { Edge, are_edges_of, corner_at, is_edge_of }
import ./mesh { Fault, Mesh, PinchedVertex, Triangle, has_sound_corners, is_real }
import ./topology {
  Chain, are_joined_around, has_corner, has_edge, has_no_pinched_vertex, is_used, meet_at,
}

// A mesh with a vertex for each fan, and the original vertex that each of those came from.
pub data Split { mesh: Mesh, origins: List<Int> }

// Whether replacing each vertex by its origin turns a mesh into the original, triangle by triangle.
pub spec fn maps_onto(mesh: Mesh, origins: [Int], original: Mesh) -> Bool {
  origins.size == mesh.vertex_count and triangles_map_onto(mesh.triangles, origins, original)
}

spec fn triangles_map_onto(triangles: [Triangle], origins: [Int], original: Mesh) -> Bool {
  triangles.size == original.triangles.size
    and origins.size >= original.vertex_count
    and (every vertex in 0..original.vertex_count { origins[vertex] == vertex })
    and every triangle in 0..triangles.size {
      every corner in 0..3 {
        0 <= triangles[triangle][corner] < origins.size
          and origins[triangles[triangle][corner]] == original.triangles[triangle][corner]
      }
    }
}

// Where a vertex is in a triangle that has it.
pub spec fn position_of(mesh: Mesh, triangle: Int, vertex: Int) -> Int {
  corners = mesh.triangles.get(triangle) else return 0
  if corners[0] == vertex { 0 } else if corners[1] == vertex { 1 } else { 2 }
}

// What one of a triangle's vertices became, in the new triangles.
pub spec fn copy_of(mesh: Mesh, triangles: [Triangle], triangle: Int, vertex: Int) -> Int {
  corners = triangles.get(triangle) else return -1
  corners[position_of(mesh, triangle, vertex)]
}

// Whether each link is an edge's two triangles, though some edges may have no link.
pub spec fn cross_edges(links: [Link], edges: [Edge], mesh: Mesh) -> Bool {
  links.size == edges.size and every number, edge in edges {
    is_edge_of(edge, mesh)
      and if links[number] is some((s, t)) { edge.first == s and edge.second == t }
  }
}

pub spec fn cross_all_edges(links: [Link], edges: [Edge], mesh: Mesh) -> Bool {
  cross_edges(links, edges, mesh)
    and every number, edge in edges { (links[number] is none) == (edge.second is none) }
}

// Whether an edge's triangles still share it, in the new triangles.
pub spec fn stays_shut(mesh: Mesh, triangles: [Triangle], edge: Edge) -> Bool {
  if edge.second is some(second) {
    copy_of(mesh, triangles, edge.first, edge.low) == copy_of(mesh, triangles, second, edge.low)
      and copy_of(mesh, triangles, edge.first, edge.high)
        == copy_of(mesh, triangles, second, edge.high)
  }
}

// Gives each fan a vertex of its own. A vertex's first fan keeps its number, and the others get new
// numbers at the end. `neighbors` joins the triangles that are to stay together.
pub fn split_fans(mesh: Mesh, edges: [Edge], neighbors: Graph) -> Split {
  proved require has_sound_corners(mesh) and cross_edges(neighbors.links, edges, mesh)
  claim maps_onto(result.mesh, result.origins, mesh)
  claim every number, edge in edges {
    if neighbors.links[number] is not none { stays_shut(mesh, result.mesh.triangles, edge) }
  }

  // A new vertex is in use, and so is the one that it came from.
  claim every added in mesh.vertex_count..result.origins.size {
    is_used(result.mesh, added) and is_used(result.mesh, result.origins[added])
  }

  // No vertex is added unless one is pinched or cut.
  claim if result.origins.size == mesh.vertex_count { has_no_pinched_vertex(mesh) }

  var origins = List.filled_by(mesh.vertex_count, vertex => vertex)
  var is_taken = List.filled(mesh.vertex_count, false)
  var fans = Fans {
    triangles: mesh.triangles,
    is_done: List.filled(mesh.triangles.size, [false; 3]),
    waiting: [],
  }

  for start, corners in mesh.triangles {
    invariant fans.are_sound(mesh, edges, neighbors.links, origins, is_taken)
    invariant every done in 0..start {
      every corner in 0..3 { fans.is_done[done][corner] }
    }

    for start_corner, vertex in corners {
      if fans.is_done[start][start_corner] { continue }
      fan_vertex = if is_taken[vertex] { origins.size } else { vertex }
      if is_taken[vertex] { origins.push(vertex) }
      is_taken[vertex] = true
      fans.renumber(mesh, edges, neighbors, start, vertex, fan_vertex)
      prove every s: Int, t: Int {
        if are_joined_around(mesh, vertex, start, s) and are_joined_around(mesh, vertex, start, t) {
          are_joined_around(mesh, vertex, s, t)
        }
      } by {
        topology.joined_through(mesh, vertex, start, s, t)
      }
    }
  }

  Split { mesh: Mesh { vertex_count: origins.size, triangles: fans.triangles }, origins }
}

// The triangles, with the fans that have been found so far. `is_done` says which corners are in
// them.
type Fans { triangles: List<Triangle>, is_done: List<[Bool; 3]>, waiting: List<Int> }

// Finds the fan that a triangle is in at a vertex, and gives it `fan_vertex` in place of that one.
fn Fans.renumber(
  edit self,
  mesh: Mesh,
  edges: [Edge],
  neighbors: Graph,
  start: Int,
  vertex: Int,
  fan_vertex: Int,
) {
  proved require has_sound_corners(mesh) and cross_edges(neighbors.links, edges, mesh)
  proved require @are_whole(mesh, edges, neighbors.links) and @waiting.is_empty()
  proved require has_corner(mesh, start, vertex)
  claim @are_whole(mesh, edges, neighbors.links) and @waiting.is_empty()
  claim @have_grown(old self, mesh, start, vertex, fan_vertex) and @has_found(mesh, start, vertex)

  proof topology.joined_to_itself(mesh, vertex, start)
  @waiting.push(start)
  while @waiting.pop() is some(triangle) {
    invariant @are_spreading(mesh, edges, neighbors.links, vertex, fan_vertex)
    invariant @has_found(mesh, start, vertex) or @waiting == [start]
    invariant every next in @waiting {
      has_corner(mesh, next, vertex) and are_joined_around(mesh, vertex, start, next)
    }

    corner = corner_at(mesh.triangles[triangle], vertex)
    prove corner == position_of(mesh, triangle, vertex)
    if @is_done[triangle][corner] { continue }
    @is_done[triangle][corner] = true
    @triangles[triangle][corner] = fan_vertex
    arcs = neighbors.arcs_from(triangle)
    for at, arc in arcs {
      invariant every done in 0..at {
        if edges[arcs[done].edge].touches(vertex) { @waiting.has(arcs[done].to) }
      }

      if edges[arc.edge].touches(vertex) {
        proof crosses_at(mesh, edges, neighbors.links, arc.edge, vertex, triangle, arc.to)
        proof topology.joined_one_further(mesh, vertex, start, triangle, arc.to)
        @waiting.push(arc.to)
      }
    }
  }
}

// Refuses a mesh that has a vertex with more than one fan.
pub fn check_fans(mesh: Mesh, edges: [Edge], neighbors: Graph) {
  proved require has_sound_corners(mesh) and are_edges_of(edges, mesh)
  proved require cross_all_edges(neighbors.links, edges, mesh)
  claim if succeeds { has_no_pinched_vertex(mesh) }
  claim if fails Fault(fault) { fault is :pinched_vertex(_) and is_real(fault, mesh) }

  split = split_fans(mesh, edges, neighbors)
  vertex = split.origins.get(mesh.vertex_count) else return
  triangles = [
    first_triangle_at(split.mesh, vertex),
    first_triangle_at(split.mesh, mesh.vertex_count),
  ]
  proof joined_triangles_share_a_copy(
    mesh,
    split.mesh.triangles,
    edges,
    vertex,
    triangles[0],
    triangles[1],
  )
  fail Fault.pinched_vertex(PinchedVertex { vertex, triangles })
}

fn first_triangle_at(mesh: Mesh, vertex: Int) -> Int {
  mesh.triangles.find_where(corners => corners.has(vertex)) else panic("a fan has a triangle")
}
