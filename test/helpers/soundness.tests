// Judges a small cut by the plain model. audit.stet does that job for a large one.

import handles { Cut, Feature, Mesh, Surface }
import ./model
import ./pairs { Pair, border_edges, pair, ring_edges, triangles_by_edge }

pub fn expect_sound_cut(mesh: Mesh, spared: [Pair], cut: Cut) {
  expect not cut.seam.any(edge => spared.has(edge.ends))
  expect_sound_loops(mesh, cut)
  expect_sound_seam(mesh, cut)
  expect_sound_opening(mesh, cut)
}

pub fn expect_sound_loops(mesh: Mesh, cut: Cut) {
  pieces = model.components(mesh)
  expect cut.loops.all(ring => 0 <= ring.component < pieces.size)
  expect cut.loops.map(ring => (ring.component, ring.cost)).is_sorted()
  for number, (handle_count, border_count) in model.counts(mesh) {
    piece = pieces[number]
    on_handles = rings_around(cut, number, :handle)
    on_borders = rings_around(cut, number, :border)
    expect on_handles.size == 2 * handle_count and on_borders.size == max(border_count - 1, 0)

    all = on_handles + on_borders
    expect all.all(ring => model.is_simple_loop(piece, ring))
    expect model.rank(piece, all) == all.size

    // The handles' loops would be independent even if the borders were filled in.
    borders = Surface(mesh).components[number].borders
    expect model.rank(piece, borders + on_handles) == all.size
    expect on_borders.all(ring => borders.has(ring))
  }
}

// The vertices of a component's loops of one kind.
pub fn rings_around(cut: Cut, component: Int, feature: Feature) -> List<List<Int>> {
  cut.loops
    .filter(ring => ring.component == component and ring.around == feature)
    .map(ring => ring.vertices)
}

pub fn expect_sound_seam(mesh: Mesh, cut: Cut) {
  seam = cut.seam.map(edge => edge.ends)
  sides = triangles_by_edge(mesh)
  expect Set.of(seam).size == seam.size and seam.all(edge => sides[edge].size == 2)

  open = seam + border_edges(mesh)
  expect cut.loops.all(ring => ring_edges(ring.vertices).all(edge => open.has(edge)))

  tips = dead_ends(mesh, cut)
  for piece in model.components(mesh) {
    own_edges = triangles_by_edge(piece)
    own_tips = tips.filter(tip => piece.triangles.any(corners => corners.has(tip)))
    if model.counts(piece) == [(0, 0)] {
      expect own_tips.size == 2 and seam.count(edge => own_edges.has(edge)) == 2
    } else {
      expect own_tips.is_empty()
    }
  }
}

// Returns the vertices that have just one edge of the seam or of a border.
fn dead_ends(mesh: Mesh, cut: Cut) -> List<Int> {
  open = cut.seam.map(edge => edge.ends) + border_edges(mesh)
  List
    .filled_by(mesh.vertex_count, v => v)
    .filter(v => open.count(((a, b)) => a == v or b == v) == 1)
}

pub fn expect_sound_opening(mesh: Mesh, cut: Cut) {
  opened = cut.opened.mesh
  expect model.is_orientable_surface(opened)
  expect model.counts(opened) == List.filled(model.components(mesh).size, (0, 1))
  expect glued(cut) == mesh

  // The new border is the old ones and both sides of the seam, and nothing else.
  sides = cut.seam.flat_map(edge => edge.copies.map(((a, b)) => pair(a, b)))
  rim = border_edges(opened)
  expect Set.of(sides).size == sides.size and sides.all(side => rim.has(side))
  expect rim.size == sides.size + border_edges(mesh).size

  expect cut.origins.size == opened.vertex_count
  for number, corners in opened.triangles {
    expect corners.map(vertex => cut.origins[vertex]) == mesh.triangles[number]
  }

  for edge in cut.seam {
    expect edge.copies.all(((a, b)) => (cut.origins[a], cut.origins[b]) == edge.ends)
  }
}

// Glues the opened mesh together, going by nothing but the seam's pairs.
fn glued(cut: Cut) -> Mesh {
  var links = List<(Int, Int)>()
  for edge in cut.seam {
    [(a, b), (c, d)] = edge.copies
    links.extend([(a, c), (b, d)])
  }

  merged = model.labels(cut.opened.mesh.vertex_count, links)
  triangles = cut.opened.mesh.triangles.map(([a, b, c]) => [merged[a], merged[b], merged[c]])
  Mesh { vertex_count: Set.of(merged).size, triangles }
}
