// Chooses the edges to cut.

import ./terrain { Terrain }
import ./trees { Role, keeps_spared }

// Whether a seam has no spared edge.
pub spec fn is_clear(terrain: Terrain, is_seam: [Bool]) -> Bool {
  every edge, is_spared in terrain.is_spared {
    if is_spared { is_seam.get(edge) == false }
  }
}

// Says of each edge whether it's in the seam. The triangles that the cotree joins form a disk, so
// the seam starts as all the other edges that aren't open already.
pub fn find_seam(terrain: Terrain, roles: [Role]) -> List<Bool> {
  proved require terrain.omits_spared() and keeps_spared(terrain, roles)
  claim is_clear(terrain, result)

  var is_seam = roles.map(role => role is :tree | :leftover)
  trim_dead_ends(terrain, edit is_seam)
  slit_spheres(terrain, edit is_seam)
  is_seam
}

// A dead end is a vertex that has one seam edge and isn't on a border. Closing that edge again
// leaves a disk a disk, and may make a dead end of its other vertex.
fn trim_dead_ends(terrain: Terrain, edit is_seam: [Bool]) {
  proved require is_clear(terrain, is_seam)
  claim is_clear(terrain, is_seam)

  var degrees = List.filled(terrain.mesh.vertex_count, 0)
  for number, edge in terrain.edges {
    if is_seam[number] or edge.is_border() {
      degrees[edge.low] += 1
      degrees[edge.high] += 1
    }
  }

  for start in 0..degrees.size {
    var tip = start
    while degrees[tip] == 1 {
      arc = terrain.graph.arcs_from(tip).first_where(out => is_seam[out.edge])
        else panic("a border vertex has two border edges")
      is_seam[arc.edge] = false
      degrees[tip] -= 1
      degrees[arc.to] -= 1
      tip = arc.to
    }
  }
}

data Slit { edges: [Int; 2], cost: F64 }

// Trimming closes a sphere completely, so this opens each along the cheapest two edges that meet.
// One edge wouldn't do, since it would double no vertex, and so its triangles would still share it.
fn slit_spheres(terrain: Terrain, edit is_seam: [Bool]) {
  proved require terrain.omits_spared() and is_clear(terrain, is_seam)
  claim is_clear(terrain, is_seam)

  var is_open = List.filled(terrain.orientation.component_count, false)
  for number, edge in terrain.edges {
    if is_seam[number] or edge.is_border() { is_open[terrain.component_of(number)] = true }
  }

  var slits = List<Slit?>.filled(is_open.size, none)
  for vertex in 0..terrain.mesh.vertex_count {
    invariant every held in slits {
      if held is some(slit) {
        every edge in slit.edges { terrain.is_spared.get(edge) == false }
      }
    }

    arcs = terrain.graph.arcs_from(vertex)
    if arcs.size < 2 { continue }
    component = terrain.component_of(arcs[0].edge)
    if is_open[component] { continue }
    cheapest = arcs.map(arc => arc.edge).sorted_by(edge => terrain.costs[edge])
    cost = terrain.costs[cheapest[0]] + terrain.costs[cheapest[1]]
    if slits[component] is some(best) and best.cost <= cost { continue }
    slits[component] = Slit { edges: [cheapest[0], cheapest[1]], cost }
  }

  for slit in slits {
    for edge in (slit else continue).edges { is_seam[edge] = true }
  }
}
