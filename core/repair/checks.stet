// What a repair has to keep, and the checks that it has.

import ../surface/components { Component }
import ../surface/mesh { Mesh }
import ./tunnels { Tunnel }

// Whether the components have the same borders, and one handle fewer for each of their tunnels.
pub spec fn lose_tunnels(before: [Component], after: [Component], tunnels: [Tunnel]) -> Bool {
  after.size == before.size
    and (every tunnel in tunnels { 0 <= tunnel.component < before.size })
    and every number, piece in before {
      after[number].borders == piece.borders
        and after[number].handle_count
          == piece.handle_count - tunnels.count(tunnel => tunnel.component == number)
    }
}

pub fn check_components(before: [Component], after: [Component], tunnels: [Tunnel]) {
  claim lose_tunnels(before, after, tunnels)

  var closed = List.filled(before.size, 0)
  for at, tunnel in tunnels {
    invariant every number in 0..before.size {
      closed[number] == tunnels[..at].count(done => done.component == number)
    }

    closed[tunnel.component] += 1
  }

  if after.size != before.size { panic("a repair keeps the components") }
  for number, piece in before {
    if after[number].borders != piece.borders { panic("a repair keeps the borders") }
    if after[number].handle_count != piece.handle_count - closed[number] {
      panic("closing a tunnel takes away one handle")
    }
  }
}

// Whether no tunnel costs more than the limit, and an infinite limit leaves no handle.
pub spec fn keeps_to_limit(tunnels: [Tunnel], after: [Component], limit: F64) -> Bool {
  (every tunnel in tunnels { tunnel.cost <= limit })
    and (limit.is_finite() or every piece in after { piece.handle_count == 0 })
}

pub fn check_tunnels(tunnels: [Tunnel], after: [Component], limit: F64) {
  claim keeps_to_limit(tunnels, after, limit)

  if not tunnels.all(tunnel => tunnel.cost <= limit) { panic("a loop cost more than the limit") }
  if not limit.is_finite() and after.any(piece => piece.handle_count > 0) {
    panic("an infinite limit left a handle")
  }
}

// Whether dropping the caps, which are the triangles that have a centre, and replacing each vertex
// by its origin turns a mesh into the original. The original's vertices keep their numbers.
pub spec fn uncaps_to(mesh: Mesh, origins: [Int?], original: Mesh) -> Bool {
  origins.size == mesh.vertex_count
    and origins.size >= original.vertex_count
    and mesh.triangles.size >= original.triangles.size
    and (every vertex in 0..original.vertex_count { origins[vertex] == vertex })
    and every triangle, corners in mesh.triangles {
      (every corner in 0..3 { 0 <= corners[corner] < origins.size })
        and if triangle < original.triangles.size {
          every corner in 0..3 {
            origins[corners[corner]] == original.triangles[triangle][corner]
          }
        } else {
          any corner in 0..3 { origins[corners[corner]] is none }
        }
    }
}

pub fn check_origins(mesh: Mesh, origins: [Int?], original: Mesh) {
  claim uncaps_to(mesh, origins, original)

  if origins.size != mesh.vertex_count { panic("each vertex has an origin, or is a centre") }
  for vertex in 0..original.vertex_count {
    if origins[vertex] != vertex { panic("a repair keeps the vertices' numbers") }
  }

  if mesh.triangles.size < original.triangles.size { panic("a repair drops no triangle") }
  for triangle, corners in mesh.triangles {
    (a, b, c) = (origins[corners[0]], origins[corners[1]], origins[corners[2]])
    if original.triangles.get(triangle) is some([x, y, z]) {
      if a != x or b != y or c != z { panic("a repair keeps the triangles") }
    } else if a is not none and b is not none and c is not none {
      panic("a repair adds only caps")
    }
  }
}
