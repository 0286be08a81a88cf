// Shells and terrains, for the tests of the modules that work on one.

import ./common/costs { collect_costs }
import ./cut/crowded/bundle { EdgeLoop }
import ./cut/terrain { Terrain }
import ./repair/shell { Shell }
import ./surface/anatomy { Anatomy, examine }
import ./surface/mesh { Mesh }

// What a terrain borrows. No edge is spared.
pub type Site { mesh: Mesh, anatomy: Anatomy, costs: List<F64>, is_spared: List<Bool> }

pub fn Site.new(take mesh: Mesh, cost_of: fn(Int, Int) -> F64) -> Site {
  anatomy = examine(mesh)
  costs = collect_costs(anatomy.edges, cost_of)
  is_spared = anatomy.edges.map(_ => false)
  Site { mesh, anatomy, costs, is_spared }
}

pub fn Site.terrain(self) -> Terrain { Terrain(@mesh, @anatomy, @costs, @is_spared) }

pub fn shell_of(mesh: Mesh, cost_of: fn(Int, Int) -> F64) -> Shell {
  site = Site(mesh, cost_of)
  Shell(mesh, site.anatomy, site.costs)
}

// The loop around a ring of vertices.
pub fn edge_loop_through(terrain: Terrain, vertices: [Int]) -> EdgeLoop {
  arcs = List.filled_by(vertices.size, at => {
    from = vertices[(at - 1).floor_mod(vertices.size)]
    terrain.graph.arcs_from(from).first_where(arc => arc.to == vertices[at])
      else panic("an edge joins each vertex to the next")
  })

  EdgeLoop { arcs }
}

pub fn vertices_of(ring: EdgeLoop) -> List<Int> { ring.arcs.map(arc => arc.to) }

// The sides that lead around a ring of vertices.
pub fn sides_through(shell: Shell, vertices: [Int]) -> List<Int> {
  List.filled_by(vertices.size, at => {
    to = vertices[(at + 1) % vertices.size]
    shell.sides_from(vertices[at]).first_where(side => shell.end_of(side) == to)
      else panic("an edge joins each vertex to the next")
  })
}
