// Finds the shortest loops whose fingerprints aren't blank, all over a surface.
//
// Each search goes a little past the first loop that it meets. The vertices nearest to its root
// would find the same ones, so they're covered, and no search starts from those. How far that is
// goes by counting vertices, since a distance could take in any number where the costs are uneven.

import ../../common/ratios { Ratio }
import ../terrain { Terrain }
import ./bundle { EdgeLoop }
import ./edge_prints { EdgePrint }
import ./edge_search { EdgeSearch }

// A search gives way to one that covered this many times as many vertices as it has visited. Or
// else each pocket behind costly edges would get a large search of its own.
const give_way_ratio = 128

// These are multiples of a search's bare count, which is how many vertices it visits before it
// meets a loop. The first is how many it visits in all, and the second how many it covers. Covering
// more would miss some loops, and take longer ones around two handles in their place.
const visit_ratio = Ratio { numerator: 3, denominator: 2 }
const cover_ratio = Ratio { numerator: 3, denominator: 8 }

// `covers` has, for each vertex, how many were covered along with it.
type Survey { covers: List<Int>, found: Map<EdgePrint, EdgeLoop> = Map() }

// Returns loops that have different fingerprints, shortest first, in the components that are
// wanted.
pub fn survey(
  terrain: Terrain,
  prints: [EdgePrint],
  is_wanted: [Bool],
  edit search: EdgeSearch,
) -> List<EdgeLoop> {
  var state = Survey { covers: List.filled(terrain.mesh.vertex_count, 0) }
  for root in 0..terrain.mesh.vertex_count {
    if state.covers[root] > 0 { continue }
    arc = terrain.graph.arcs_from(root).first() else continue
    if not is_wanted[terrain.component_of(arc.edge)] { continue }
    state.explore(terrain, prints, root, edit search)
    state.collect(terrain, search)
  }

  var measured = state.found.map((_, ring) => (ring.length(terrain), ring))
  measured.sort_by(entry => entry.0)
  measured.map(entry => entry.1)
}

fn Survey.explore(
  edit self,
  terrain: Terrain,
  prints: [EdgePrint],
  root: Int,
  edit search: EdgeSearch,
) {
  var bare_count = 0
  search.start(root)
  while search.advance(terrain.graph, prints, (_, arc) => terrain.length_of(arc.edge)) is not none {
    count = search.visited.size
    if search.meetings().is_empty() {
      bare_count = count
      if @covers[search.visited[count - 1]] > give_way_ratio * count { break }
    } else if count > visit_ratio.of_count(bare_count) {
      break
    }
  }

  cover = if search.meetings().is_empty() { bare_count } else { cover_ratio.of_count(bare_count) }
  for vertex in search.visited[..cover] { @covers[vertex] = max(@covers[vertex], cover) }
}

// Keeps the shortest loop with each fingerprint. A search's loops can add up to far more edges than
// it visited, so the farthest may be left for another.
fn Survey.collect(edit self, terrain: Terrain, search: EdgeSearch) {
  var traced = 0
  for print, meeting in search.meetings() {
    if traced > search.visited.size { break }
    ring = search.trace(meeting)
    traced += ring.arcs.size
    if @found.get(print) is some(known) and known.length(terrain) <= ring.length(terrain) {
      continue
    }

    @found[print] = ring
  }
}
