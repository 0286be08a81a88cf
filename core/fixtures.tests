// Shells for the tests of the modules that work on one.

import ./components { trace_borders }
import ./edges { find_edges }
import ./graphs { Graph }
import ./mesh { Mesh }
import ./orientation { orient }
import ./shell { Shell }

pub fn shell_of(mesh: Mesh, cost_of: fn(Int, Int) -> F64) -> Shell {
  edges = find_edges(mesh)
  neighbors = Graph(mesh.triangles.size, edges.size, i => (edges[i].first, try edges[i].second))
  orientation = orient(mesh, edges, neighbors)
  costs = edges.map(edge => cost_of(edge.low, edge.high))
  Shell(mesh, edges, orientation, trace_borders(mesh, edges, orientation), costs)
}

// The sides that lead around a ring of vertices.
pub fn ring_through(shell: Shell, vertices: [Int]) -> List<Int> {
  List.filled_by(vertices.size, at => {
    to = vertices[(at + 1) % vertices.size]
    shell.sides_from(vertices[at]).first_where(side => shell.end_of(side) == to)
      else panic("an edge joins each vertex to the next")
  })
}
