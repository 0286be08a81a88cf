// Checks a whole cut in about linear time, for meshes that are too large for the plain model.

import graph { UnionFind }
import handles { Cut, Mesh, Surface }
import ./pairs { Pair, border_edges, pair, ring_edges, triangles_by_edge }

// The triangles that have each edge.
type Sides = Map<Pair, List<Int>>

// Returns the name of the first rule that a cut breaks. The surface's counts are taken on trust.
pub fn broken_rule(surface: Surface, cut: Cut, cost_of: fn(Int, Int) -> F64) -> Text? {
  sides = triangles_by_edge(surface.mesh)
  borders = border_edges(surface.mesh)
  if not are_closed(surface, sides, cut) { return "closed loops" }
  if not are_enough(surface, cut) { return "number of loops" }
  if not are_independent(surface, sides, cut) { return "independent loops" }
  if not are_priced(cut, cost_of) { return "costs" }
  if not holds_loops(borders, cut) { return "loops in the seam" }
  if not is_trimmed(surface, sides, borders, cut) { return "dead ends" }
  if not is_on_rim(borders, cut) { return "seam on the border" }
  if glued(cut) != surface.mesh { return "gluing" }
  none
}

// Whether each loop runs along its own component's edges, and visits no vertex twice.
fn are_closed(surface: Surface, sides: Sides, cut: Cut) -> Bool {
  cut.loops.all(ring => {
    Set.of(ring.vertices).size == ring.vertices.size >= 3
      and ring_edges(ring.vertices).all(edge => {
        sides.get(edge) is some(triangles) and surface.component_of(triangles[0]) == ring.component
      })
  })
}

fn are_enough(surface: Surface, cut: Cut) -> Bool {
  var counts = List.filled(surface.components.size, [0, 0])
  for ring in cut.loops { counts[ring.component][Int(ring.around == :border)] += 1 }
  counts
    == surface.components.map(piece => [2 * piece.handle_count, max(piece.borders.size - 1, 0)])
}

// If some loops added up to nothing, or to the outline of some triangles, they'd either cancel or
// divide a component. They can't cancel if each handle's loop has an inner edge to itself, as its
// leftover edge is, and the rest are different borders. So this tests that, and that none divide.
fn are_independent(surface: Surface, sides: Sides, cut: Cut) -> Bool {
  var crossings = Map<Pair, Int>(), on_borders = Set<Pair>()
  for ring in cut.loops {
    for edge in ring_edges(ring.vertices) {
      crossings.increment(edge)
      if ring.around == :border and not (sides[edge].size == 1 and on_borders.add(edge)) {
        return false
      }
    }
  }

  var regions = UnionFind(), region_count = surface.mesh.triangles.size
  for edge, triangles in sides {
    [s, t] = triangles else continue
    if not crossings.has(edge) and regions.union(s, t) { region_count -= 1 }
  }

  region_count == surface.components.size and cut.loops.all(ring => {
    ring.around == :border
      or ring_edges(ring.vertices).any(edge => crossings[edge] == 1 and sides[edge].size == 2)
  })
}

// The costs have to add up exactly, in any order.
fn are_priced(cut: Cut, cost_of: fn(Int, Int) -> F64) -> Bool {
  cut.loops.map(ring => (ring.component, ring.cost)).is_sorted()
    and cut.loops.all(ring => ring.cost == ring_edges(ring.vertices).sum(((a, b)) => cost_of(a, b)))
}

fn holds_loops(borders: [Pair], cut: Cut) -> Bool {
  open = Set.of(cut.seam.map(edge => edge.ends) + borders)
  cut.loops.all(ring => ring_edges(ring.vertices).all(edge => open.has(edge)))
}

// Whether each sphere has two dead ends, and no other component has any.
fn is_trimmed(surface: Surface, sides: Sides, borders: [Pair], cut: Cut) -> Bool {
  open = cut.seam.map(edge => edge.ends) + borders
  var degrees = List.filled(surface.mesh.vertex_count, 0)
  for (a, b) in open {
    degrees[a] += 1
    degrees[b] += 1
  }

  var tips = List.filled(surface.components.size, 0)
  for (a, b) in open {
    tips[surface.component_of(sides[(a, b)][0])] += Int(degrees[a] == 1) + Int(degrees[b] == 1)
  }

  tips == surface.components.map(piece => {
    if piece.handle_count == 0 and piece.borders.is_empty() { 2 } else { 0 }
  })
}

// Whether the opened mesh's border is the old borders and each copy of a seam edge, once.
fn is_on_rim(borders: [Pair], cut: Cut) -> Bool {
  rim = Set.of(border_edges(cut.opened.mesh))
  copies = cut.seam.flat_map(edge => edge.copies.map(((a, b)) => pair(a, b)))
  Set.of(copies).size == copies.size
    and copies.all(edge => rim.has(edge))
    and rim.size == copies.size + borders.size
}

// Glues the opened mesh together, going by nothing but the seam's pairs.
fn glued(cut: Cut) -> Mesh {
  var groups = UnionFind()
  for edge in cut.seam {
    [(a, b), (c, d)] = edge.copies
    _ = groups.union(a, c)
    _ = groups.union(b, d)
  }

  lowest = groups.labels(cut.opened.mesh.vertex_count).map(label => Int(label))
  triangles = cut.opened.mesh.triangles.map(([a, b, c]) => [lowest[a], lowest[b], lowest[c]])
  Mesh { vertex_count: Set.of(lowest).size, triangles }
}
