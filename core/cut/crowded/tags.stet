// Tells whether a loop would add anything to a bundle, by looking at nothing but its own edges.
//
// Each edge gets a tag, and a loop's is the exclusive or of its edges'. That's 0 if the loop can
// shrink away or be made from the bundle, and two loops have the same one if they differ only by
// such loops. Otherwise they agree only by chance. Unlike a repair's fingerprints, tags decide
// nothing but which loops are tried, so that chance can only make a cut's loops longer.

import graph { UnionFind }
import random
import ../terrain { Terrain }
import ./bundle { Bundle, Circuit }

pub type Tag = u64

pub fn tag_of(circuit: Circuit, tags: [Tag]) -> Tag {
  var total: Tag = 0
  for arc in circuit.arcs { total ^= tags[arc.edge] }
  total
}

// A triangle's sides. `degree` counts those in the cotree that have no tag yet, `untagged` is the
// exclusive or of their numbers, and `total` is that of the others' tags.
data Sides { degree: Int = 0, untagged: Int = 0, total: Tag = 0 }

// Returns each edge's tag. The bundle's loops have to be independent.
pub fn tag_edges(terrain: Terrain, bundle: Bundle) -> List<Tag> {
  var tags = List<Tag>.filled(terrain.edges.size, 0), rng = random.new(0)
  var triangles = List.filled(terrain.mesh.triangles.size, Sides {})

  // The tree starts as the bundle, and the edges that it and a cotree leave over draw a tag each.
  var tree = UnionFind(), cotree = UnionFind()
  for number, edge in terrain.edges {
    if bundle.has(number) { _ = tree.union(edge.low, edge.high) }
  }

  for number, edge in terrain.edges {
    if bundle.has(number) { continue }
    second = edge.second else panic("a bundle has every border edge")
    if cotree.union(edge.first, second) {
      for triangle in [edge.first, second] {
        triangles[triangle].degree += 1
        triangles[triangle].untagged ^= number
      }
    } else if not tree.union(edge.low, edge.high) {
      tags[number] = rng.next()
      for triangle in [edge.first, second] { triangles[triangle].total ^= tags[number] }
    }
  }

  // From the cotree's tips inward, each triangle's last side gets the tag that cancels the others.
  for start in 0..triangles.size {
    var tip = start
    while triangles[tip].degree == 1 {
      Sides { untagged, total, .. } = replace(edit triangles[tip], Sides {})
      tags[untagged] = total
      edge = terrain.edges[untagged]
      tip = if tip == edge.first {
        edge.second else panic("it's in the cotree")
      } else {
        edge.first
      }

      triangles[tip].degree -= 1
      triangles[tip].untagged ^= untagged
      triangles[tip].total ^= total
    }
  }

  tags
}
