// A cut's fingerprints, which tell whether a loop would add anything to a bundle. A loop's is blank
// if it can shrink away or be made from the bundle, and two loops have the same one if they differ
// only by such loops. common/fingerprints.stet says how they differ from a repair's.

import graph { UnionFind }
import random
import ../../common/fingerprints { Fingerprint }
import ../terrain { Terrain }
import ./bundle { Bundle, EdgeLoop }

pub type EdgePrint = Fingerprint<1>

pub fn print_of(ring: EdgeLoop, prints: [EdgePrint]) -> EdgePrint {
  var total = EdgePrint {}
  for arc in ring.arcs { total = total.plus(prints[arc.edge]) }
  total
}

// A triangle's sides. `degree` counts those in the cotree that have no fingerprint yet, `unsettled`
// is the exclusive or of their numbers, and `total` is the sum of the others' fingerprints.
data Sides { degree: Int = 0, unsettled: Int = 0, total: EdgePrint = EdgePrint {} }

// Returns each edge's fingerprint. The bundle's loops have to be independent.
pub fn fingerprint_edges(terrain: Terrain, bundle: Bundle) -> List<EdgePrint> {
  var prints = List.filled(terrain.edges.size, EdgePrint {}), rng = random.new(0)
  var triangles = List.filled(terrain.mesh.triangles.size, Sides {})

  // The tree starts as the bundle, and the edges that it and a cotree leave over draw a fingerprint
  // each.
  var tree = UnionFind(), cotree = UnionFind()
  for number, edge in terrain.edges {
    if bundle.has(number) { _ = tree.union(edge.low, edge.high) }
  }

  for number, edge in terrain.edges {
    if bundle.has(number) { continue }
    second = edge.second else panic("a bundle has every border edge")
    if cotree.union(edge.first, second) {
      for triangle in [edge.first, second] {
        triangles[triangle].degree += 1
        triangles[triangle].unsettled ^= number
      }
    } else if not tree.union(edge.low, edge.high) {
      prints[number] = EdgePrint { words: [rng.next()] }
      for triangle in [edge.first, second] {
        triangles[triangle].total = triangles[triangle].total.plus(prints[number])
      }
    }
  }

  // From the cotree's tips inward, each triangle's last side gets the fingerprint that cancels the
  // others.
  for start in 0..triangles.size {
    var tip = start
    while triangles[tip].degree == 1 {
      Sides { unsettled, total, .. } = replace(edit triangles[tip], Sides {})
      prints[unsettled] = total
      edge = terrain.edges[unsettled]
      tip = if tip == edge.first {
        edge.second else panic("it's in the cotree")
      } else {
        edge.first
      }

      triangles[tip].degree -= 1
      triangles[tip].unsettled ^= unsettled
      triangles[tip].total = triangles[tip].total.plus(total)
    }
  }

  prints
}
