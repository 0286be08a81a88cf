// Gathers short loops that fit in one seam, by looking for each near its own handle.
//
// Each round surveys the surface for loops that the bundle lacks, and offers them to it, shortest
// first. On a grille, the first round finds those around the bars, and the second those around the
// holes.

import ../../common/graphs { Arc, Graph }
import ../../common/lengths { Length }
import ../terrain { Terrain }
import ./bundle { Bundle, EdgeLoop }
import ./edge_prints { EdgePrint, fingerprint_edges, print_of }
import ./edge_search { EdgeSearch, exits }
import ./survey { survey }

// A component is given up once it lacks this many times as many loops as its last round added. So
// the number of rounds is logarithmic.
const give_up_ratio = 2

// `wanted` has the number of loops to look for in each component. Some may not be found, or not
// fit.
pub fn gather(terrain: Terrain, wanted: [Int]) -> Bundle {
  var bundle = Bundle(terrain), search = EdgeSearch(terrain.mesh.vertex_count)
  var lacking = copy wanted, is_wanted = wanted.map(count => count > 0)
  while is_wanted.has(true) {
    add_round(terrain, is_wanted, edit bundle, edit search)
    before = replace(edit lacking, copy wanted)
    for ring in bundle.loops { lacking[ring.component(terrain)] -= 1 }
    for component, count in lacking {
      is_wanted[component] = 0 < count <= give_up_ratio * (before[component] - count)
    }
  }

  bundle
}

// A loop is tightened in a lane of at least this many vertices for each of its own, and up to this
// many times.
const least_lane_width = 4
const most_tightenings = 3

fn add_round(terrain: Terrain, is_wanted: [Bool], edit bundle: Bundle, edit search: EdgeSearch) {
  prints = fingerprint_edges(terrain, bundle)
  found = survey(terrain, prints, is_wanted, edit search)
  if found.is_empty() { return }

  // If there are few loops, their lanes can be wide.
  width = max(least_lane_width, terrain.mesh.vertex_count / found.sum(ring => ring.arcs.size))
  var lane = Lane { width, has: List.filled(terrain.mesh.vertex_count, false) }
  for rough in take found {
    var ring = rough
    for _ in 0..most_tightenings {
      lane.lay_along(ring, terrain.graph)
      ring = tighten(ring, lane, terrain, prints, bundle, edit search) else break
    }

    bundle.offer(ring)
  }

  bundle.keep_independent(terrain)
}

// The vertices near a loop, of which there are about `width` for each of its own.
type Lane { width: Int, vertices: List<Int> = [], has: List<Bool> }

fn Lane.lay_along(edit self, ring: EdgeLoop, graph: Graph) {
  for vertex in @vertices { @has[vertex] = false }
  @vertices = ring.arcs.map(arc => arc.to)
  for vertex in @vertices { @has[vertex] = true }

  var done = 0
  while done < @vertices.size < @width * ring.arcs.size {
    for arc in exits(graph, @vertices[done]) {
      if not replace(edit @has[arc.to], true) { @vertices.push(arc.to) }
    }

    done += 1
  }
}

// Returns a better loop with the same fingerprint, if it finds one in the lane.
//
// A loop that touches another for no need joins two pieces of the bundle. Some loop that has to
// cross them both then won't fit, and goes the long way around. So each step onto the bundle or off
// it counts for a quarter of the loop's length.
fn tighten(
  ring: EdgeLoop,
  lane: Lane,
  terrain: Terrain,
  prints: [EdgePrint],
  bundle: Bundle,
  edit search: EdgeSearch,
) -> EdgeLoop? {
  toll = ring.length(terrain)
  print = print_of(ring, prints)
  known = ring.length_by((from, arc) => tolled(terrain, bundle, toll, from, arc))

  // A loop is tightest on the far side from its last root, which is where it starts.
  search.start((ring.arcs.first_where(arc => not bundle.passes(arc.to)) else ring.arcs[0]).to)
  while search.advance(terrain.graph, prints, (from, arc) => {
    if lane.has[arc.to] { tolled(terrain, bundle, toll, from, arc) } else { none }
  }) is some(distance) {
    if distance.times(2) >= (search.meetings().get(print)?.length else known) { break }
  }

  better = search.trace(try search.meetings().get(print))
  length = better.length_by((from, arc) => tolled(terrain, bundle, toll, from, arc))
  if length < known { better } else { none }
}

// An arc's length and its tolls, all times 4. A toll may be infinite, so it's never multiplied
// by 0.
fn tolled(terrain: Terrain, bundle: Bundle, toll: Length, from: Int, arc: Arc) -> Length {
  var length = terrain.length_of(arc.edge).times(4)
  for _ in 0..bundle.contacts(from, arc) { length = length.plus(toll) }
  length
}
