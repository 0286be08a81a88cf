// A surface with a cost on each edge, which is what the search for loops and a seam works on.

import ./components { Border }
import ./edges { Edge }
import ./graphs { Graph }
import ./mesh { Mesh }
import ./orientation { Orientation }

pub data Terrain {
  mesh: read Mesh,
  edges: [Edge],
  orientation: read Orientation,
  borders: [Border],
  // There's one for each edge, and each is finite and not negative.
  costs: [F64],
  // Joins the vertices along every edge.
  graph: Graph,
}

pub fn Terrain.component_of(self, edge: Int) -> Int { @orientation.components[@edges[edge].first] }
