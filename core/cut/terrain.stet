// A surface with a cost on each edge, which is what the search for loops and a seam works on.

import ../common/graphs { Graph }
import ../common/lengths { Length }
import ../surface/anatomy { Anatomy }
import ../surface/components { Border, are_borders_of }
import ../surface/edges { Edge, are_edges_of }
import ../surface/mesh { Mesh, has_sound_corners }
import ../surface/orientation { Orientation }
import ../surface/topology { are_components }

pub data Terrain {
  mesh: read Mesh,
  edges: [Edge],
  orientation: read Orientation,
  borders: [Border],
  // There's one for each edge, and each is finite and not negative.
  costs: [F64],
  // Whether the seam has to keep off each edge. No border edge is spared.
  is_spared: [Bool],
  // Joins the vertices along every edge that isn't spared.
  graph: Graph,
  // How many times its length an edge counts for, on the way from a border.
  border_weight: Int,
}

// A border is free to the seam, but a loop that runs along it may be very long. So edges count for
// more on the way from a border, which leaves a nearby tunnel to its own seeds. Much more than this
// would lengthen the seam, by joining tunnels to each other when a border is nearer.
const usual_border_weight = 4

pub fn Terrain.new(
  mesh: Mesh,
  anatomy: Anatomy,
  costs: [F64],
  is_spared: [Bool],
  border_weight: Int = usual_border_weight,
) -> Terrain {
  edges = anatomy.edges
  graph = Graph(mesh.vertex_count, edges.size, i => {
    if is_spared[i] { none } else { (edges[i].low, edges[i].high) }
  })

  Terrain {
    mesh,
    edges,
    orientation: anatomy.orientation,
    borders: anatomy.borders,
    costs,
    is_spared,
    graph,
    border_weight,
  }
}

pub fn Terrain.component_of(self, edge: Int) -> Int { @orientation.components[@edges[edge].first] }

pub fn Terrain.length_of(self, edge: Int) -> Length { Length.of_edge(@costs[edge]) }

// Whether the graph has no spared edge.
pub spec fn Terrain.omits_spared(self) -> Bool {
  @is_spared.size == @graph.links.size == @edges.size and every edge, is_spared in @is_spared {
    if is_spared { @graph.links[edge] is none }
  }
}

// Whether the edges, the components and the borders are the mesh's.
pub spec fn Terrain.is_sound(self) -> Bool {
  has_sound_corners(@mesh)
    and are_edges_of(@edges, @mesh)
    and are_components(@mesh, @orientation.components, @orientation.component_count)
    and are_borders_of(@borders, @mesh, @orientation.components)
    and @omits_spared()
}
