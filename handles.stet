// Counts the handles and borders of a triangle surface, finds short loops around them, and cuts the
// mesh open into a disk. It also closes stray tunnels.

pub module

import ./core/common/costs { check_limit, collect_costs, unit_costs }
import ./core/cut/independence { are_independent, traced_loops_are_independent }
import ./core/cut/loops { border_loops, check_counts, have_right_counts, length_of }
import ./core/cut/opening {
  are_chosen, check_disks, glues_back, is_open, is_paired, lists_each_cut, open_along,
}
import ./core/cut/plan as search { choose_plan }
import ./core/cut/seam { find_seam }
import ./core/cut/terrain { Terrain }
import ./core/repair/checks {
  check_components, check_origins, check_tunnels, keeps_to_limit, lose_tunnels, uncaps_to,
}
import ./core/repair/shell { Shell }
import ./core/repair/tunnels { close_tunnels }
import ./core/sparing/no_seam { are_in_order, check_room }
import ./core/sparing/sparing { mark_spared }
import ./core/surface/anatomy { Anatomy, examine }
import ./core/surface/components { describe_components, rings_in }
import ./core/surface/fans { maps_onto }
import ./core/surface/mesh { comes_first, is_real }
import ./core/surface/topology

pub type Triangle = mesh.Triangle
pub type Mesh = mesh.Mesh
pub type Fault = mesh.Fault
pub type BadCorner = mesh.BadCorner
pub type PinchedEdge = mesh.PinchedEdge
pub type PinchedVertex = mesh.PinchedVertex
pub type Component = components.Component
pub type Loop = loops.Loop
pub type Feature = loops.Feature
pub type SeamEdge = opening.SeamEdge
pub type BadCost = costs.BadCost
pub type BadEdge = sparing.BadEdge
pub type NoSeam = no_seam.NoSeam
pub type BadLimit = costs.BadLimit
pub type Tunnel = tunnels.Tunnel

// A mesh that's known to be an orientable surface.
pub type Surface {
  pub readonly mesh: Mesh,
  // These are in the order of their first triangles. A vertex that no triangle uses is in none.
  pub readonly components: List<Component>,
  anatomy: Anatomy,
}
  claim @anatomy.describes(@mesh)
  claim @components.size == @anatomy.orientation.component_count
  claim every number, piece in @components { piece.borders == rings_in(@anatomy.borders, number) }

// Examines a mesh, and refuses one that's pinched or one-sided with the place that shows it.
pub fn Surface.new(take mesh: Mesh) -> Surface fails Fault {
  claim succeeds == topology.is_orientable_surface(old mesh)
  claim if succeeds { result.mesh == old mesh }
  claim if fails Fault(fault) { is_real(fault, old mesh) and comes_first(fault, old mesh) }

  anatomy = examine(mesh)
  components = describe_components(mesh, anatomy.edges, anatomy.orientation, anatomy.borders)
  Surface { mesh, components, anatomy }
}

pub fn Surface.handle_count(self) -> Int { @components.sum(component => component.handle_count) }

pub fn Surface.border_count(self) -> Int { @anatomy.borders.size }

// Returns the number of the component that a triangle is in.
pub fn Surface.component_of(self, triangle: Int) -> Int {
  @anatomy.orientation.components[triangle]
}

// Whether a triangle is wound against the first one in its component. Reversing every such triangle
// makes the winding consistent.
pub fn Surface.is_flipped(self, triangle: Int) -> Bool { @anatomy.orientation.is_flipped[triangle] }

pub data Cut {
  // Two for each handle, and one for each border but a component's costliest. They're in the order
  // of their components, and then cheapest first.
  loops: List<Loop>,
  // The edges that are cut. Together with the borders, they include every loop.
  seam: List<SeamEdge>,
  // A disk for each component. Its triangles have the order and the winding of the original's.
  // Every vertex keeps its number, and the extra copies of those on the seam come at the end.
  opened: Surface,
  // The original vertex that each of the opened mesh's came from.
  origins: List<Int>,
}

// Whether a cut is a disk for each of the surface's components, and gluing the seam's pairs gives
// back its mesh.
pub spec fn Cut.opens(self, surface: Surface) -> Bool {
  @opened.components.size == surface.components.size
    and (every piece in @opened.components { piece.handle_count == 0 and piece.borders.size == 1 })
    and maps_onto(@opened.mesh, @origins, surface.mesh)
    and (every edge in @seam { is_paired(edge, @origins) and is_open(edge, @opened.mesh) })
    and lists_each_cut(@seam, @opened.mesh, @origins, surface.mesh)
    and glues_back(@seam, @origins)
}

// Whether a cut has two loops for each handle, and one for each of a component's borders but one.
// Each is a closed path along the edges of the component that it names, and visits no vertex twice.
// None of a handle's can shrink away, or be made from the others.
pub spec fn Cut.has_loops_of(self, surface: Surface) -> Bool {
  have_right_counts(@loops, surface.components)
    and are_independent(@loops, surface.mesh)
    and every ring in @loops {
      ring.lies_on(surface.mesh, surface.anatomy.orientation.components)
    }
}

// Whether the seam has none of a list's edges, either way around.
pub spec fn Cut.spares(self, spared: [(Int, Int)]) -> Bool {
  every edge in @seam { not sparing.names(spared, edge.ends.0, edge.ends.1) }
}

// Whether a refusal lists only spared edges of its component, sorted and each once, with the lower
// vertex first.
pub spec fn Surface.are_listed(self, refusal: NoSeam, spared: [(Int, Int)]) -> Bool {
  are_in_order(refusal.edges) and every ends in refusal.edges {
    ends.0 < ends.1
      and sparing.names(spared, ends.0, ends.1)
      and topology.lies_in(@mesh, @anatomy.orientation.components, refusal.component, ends.0)
  }
}

// Cuts the surface open, with a cost of 1 for each edge.
pub fn Surface.cut(self) -> Cut {
  claim result.opens(self) and result.has_loops_of(self)

  @cut_with(unit_costs(@anatomy.edges), List.filled(@anatomy.edges.size, false))
}

// Cuts the surface open, and prefers cheap edges. `cost_of` is called once for each edge, with its
// lower vertex first. For loops that are short in space, return the distance between the two.
pub fn Surface.cut_by(self, cost_of: fn(Int, Int) -> F64) -> Cut fails BadCost {
  claim if succeeds { result.opens(self) and result.has_loops_of(self) }

  @cut_with(collect_costs(@anatomy.edges, cost_of), List.filled(@anatomy.edges.size, false))
}

// Cuts the surface open with a cost of 1 for each edge, and keeps the seam off the spared ones.
// Each is named by its two vertices, in either order. It fails with `NoSeam` if every seam has one,
// and that lists some to stop sparing.
pub fn Surface.cut_sparing(self, spared: [(Int, Int)]) -> Cut fails BadEdge | NoSeam {
  claim if succeeds {
    result.opens(self) and result.has_loops_of(self) and result.spares(spared)
  }

  claim (fails BadEdge(_)) == not sparing.are_all_edges(spared, @mesh)
  claim if fails BadEdge(bad) { sparing.is_first_bad(bad.ends, spared, @mesh) }
  claim if fails NoSeam(refusal) { @are_listed(refusal, spared) }
  claim if succeeds and spared.all(((a, b)) => topology.is_border_edge(@mesh, a, b)) {
    identical(result, @cut())
  }

  is_spared = mark_spared(@mesh, @anatomy.edges, spared)
  prove if spared.all(((a, b)) => topology.is_border_edge(@mesh, a, b)) {
    is_spared == List.filled(@anatomy.edges.size, false)
  }

  check_room(@mesh, @anatomy, @components, is_spared)
  @cut_with(unit_costs(@anatomy.edges), is_spared)
}

// The same, with your own costs. `cost_of` is called as it is by `cut_by`, for spared edges too.
pub fn Surface.cut_sparing_by(self, spared: [(Int, Int)], cost_of: fn(Int, Int) -> F64) -> Cut
    fails BadEdge | BadCost | NoSeam {
  claim if succeeds {
    result.opens(self) and result.has_loops_of(self) and result.spares(spared)
  }

  claim (fails BadEdge(_)) == not sparing.are_all_edges(spared, @mesh)
  claim if fails BadEdge(bad) { sparing.is_first_bad(bad.ends, spared, @mesh) }
  claim if fails NoSeam(refusal) { @are_listed(refusal, spared) }

  is_spared = mark_spared(@mesh, @anatomy.edges, spared)
  costs = collect_costs(@anatomy.edges, cost_of)
  check_room(@mesh, @anatomy, @components, is_spared)
  @cut_with(costs, is_spared)
}

fn Surface.cut_with(self, costs: [F64], is_spared: [Bool]) -> Cut {
  proved require is_spared.size == @anatomy.edges.size
  claim result.opens(self) and result.has_loops_of(self)
  claim are_chosen(result.seam, @anatomy.edges, is_spared.map(spared => not spared))

  terrain = Terrain(@mesh, @anatomy, costs, is_spared)
  plan = choose_plan(terrain)
  spec roles = plan.roles
  var loops = plan.loops + border_loops(terrain)
  loops.sort_by(ring => (ring.component, length_of(ring)))
  check_counts(loops, @components)
  proof traced_loops_are_independent(loops, terrain, roles)

  opening = open_along(@mesh, @anatomy.edges, find_seam(terrain, plan.roles))
  Cut {
    loops,
    seam: opening.seam,
    opened: as_disks(opening.mesh, @components.size),
    origins: opening.origins,
  }
}

// Examining the opened mesh gives the caller each disk's border, and also checks the cut.
fn as_disks(take mesh: Mesh, count: Size) -> Surface {
  opened = Surface(mesh) catch fault { panic("cutting spoiled the surface: {fault}") }
  check_disks(opened.components, count)
  opened
}

pub data Repair {
  // The original's triangles come first, in their order and winding, and then the caps', which are
  // wound like their component's first. Its vertices, components and borders keep their numbers.
  repaired: Surface,
  // The original vertex that each of the repaired mesh's came from, or none for a cap's centre.
  origins: List<Int?>,
  // These are in the order of their components, and then in the order that they were closed.
  tunnels: List<Tunnel>,
}

// Whether a repair has a surface's triangles, components and borders, and one handle fewer for each
// tunnel. No tunnel costs more than the limit, and an infinite limit leaves no handle.
pub spec fn Repair.mends(self, surface: Surface, limit: F64) -> Bool {
  uncaps_to(@repaired.mesh, @origins, surface.mesh)
    and lose_tunnels(surface.components, @repaired.components, @tunnels)
    and keeps_to_limit(@tunnels, @repaired.components, limit)
}

// Closes every tunnel that a loop of at most `limit` edges goes around, the shortest first. To
// close one, it cuts along the loop and caps both sides. An infinite limit closes every handle.
pub fn Surface.repair(self, limit: F64) -> Repair fails BadLimit {
  claim succeeds == (limit >= 0.0)
  claim if succeeds { result.mends(self, limit) }

  check_limit(limit)
  @repair_with(limit, unit_costs(@anatomy.edges))
}

// The same, for loops that cost at most `limit`. `cost_of` is called as it is by `cut_by`.
pub fn Surface.repair_by(self, limit: F64, cost_of: fn(Int, Int) -> F64) -> Repair
    fails BadLimit | BadCost {
  claim (fails BadLimit(_)) == not (limit >= 0.0)
  claim if succeeds { result.mends(self, limit) }

  check_limit(limit)
  @repair_with(limit, collect_costs(@anatomy.edges, cost_of))
}

fn Surface.repair_with(self, limit: F64, costs: [F64]) -> Repair {
  claim result.mends(self, limit)

  var shell = Shell(@mesh, @anatomy, costs)
  tunnels = close_tunnels(edit shell, @components.map(piece => Int(piece.handle_count)), limit)
  capped = shell.to_mesh()
  repaired = Surface(capped.mesh) catch fault { panic("capping spoiled the surface: {fault}") }
  check_origins(repaired.mesh, capped.origins, @mesh)
  check_components(@components, repaired.components, tunnels)
  check_tunnels(tunnels, repaired.components, limit)
  Repair { repaired, origins: capped.origins, tunnels }
}
