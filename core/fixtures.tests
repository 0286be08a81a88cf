// Shells and terrains, for the tests of the modules that work on one.

import ./common/graphs { Graph }
import ./cut/crowded/bundle { Circuit }
import ./cut/terrain { Terrain }
import ./repair/shell { Shell }
import ./surface/components { Border, trace_borders }
import ./surface/edges { Edge, find_edges }
import ./surface/mesh { Mesh }
import ./surface/orientation { Orientation, orient }

// What a terrain borrows. No edge is spared.
pub type Site {
  mesh: Mesh,
  edges: List<Edge>,
  orientation: Orientation,
  borders: List<Border>,
  costs: List<F64>,
  is_spared: List<Bool>,
}

pub fn Site.new(take mesh: Mesh, cost_of: fn(Int, Int) -> F64) -> Site {
  edges = find_edges(mesh)
  neighbors = Graph(mesh.triangles.size, edges.size, i => (edges[i].first, try edges[i].second))
  orientation = orient(mesh, edges, neighbors)
  borders = trace_borders(mesh, edges, orientation)
  costs = edges.map(edge => cost_of(edge.low, edge.high))
  is_spared = edges.map(_ => false)
  Site { mesh, edges, orientation, borders, costs, is_spared }
}

pub fn Site.terrain(self) -> Terrain {
  Terrain {
    mesh: @mesh,
    edges: @edges,
    orientation: @orientation,
    borders: @borders,
    costs: @costs,
    is_spared: @is_spared,
    graph: Graph(@mesh.vertex_count, @edges.size, i => (@edges[i].low, @edges[i].high)),
  }
}

pub fn shell_of(mesh: Mesh, cost_of: fn(Int, Int) -> F64) -> Shell {
  site = Site(mesh, cost_of)
  Shell(mesh, site.edges, site.orientation, site.borders, site.costs)
}

pub fn circuit_through(terrain: Terrain, vertices: [Int]) -> Circuit {
  arcs = List.filled_by(vertices.size, at => {
    from = vertices[(at - 1).floor_mod(vertices.size)]
    terrain.graph.arcs_from(from).first_where(arc => arc.to == vertices[at])
      else panic("an edge joins each vertex to the next")
  })

  Circuit { arcs }
}

pub fn vertices_of(circuit: Circuit) -> List<Int> { circuit.arcs.map(arc => arc.to) }

// The sides that lead around a ring of vertices.
pub fn ring_through(shell: Shell, vertices: [Int]) -> List<Int> {
  List.filled_by(vertices.size, at => {
    to = vertices[(at + 1) % vertices.size]
    shell.sides_from(vertices[at]).first_where(side => shell.end_of(side) == to)
      else panic("an edge joins each vertex to the next")
  })
}
