// Chooses where the tree grows from, which decides how short the loops are.
//
// A tree that grows from one vertex drags every loop toward that vertex, so even a tiny tunnel can
// get loops that cross the whole mesh. But its leftover edges lie on the handles, where the growing
// fronts met. So a second tree is grown from those.
//
// That tree may still pass a handle on both sides without crossing over, as it would along a
// ladder's two rails. Many loops then take the same long way around. Where they overlap that much,
// short loops are gathered one by one, and a third tree is grown from them. Each component keeps
// whichever tree gives it the cheapest loops.

import ../common/lengths { Length }
import ../surface/topology
import ./crowded/gather { gather }
import ./independence { come_from, has_leftover, other_components_may_change }
import ./loops { Loop, Tracer, are_sound, is_traced, length_of }
import ./seam { find_seam }
import ./terrain { Terrain }
import ./trees { Role, are_roles, assign_roles, keeps_spared }

// Each edge's role, and two loops for each handle.
pub data Plan { roles: List<Role>, loops: List<Loop> }

pub spec fn Plan.suits(self, terrain: Terrain) -> Bool {
  are_sound(@loops, terrain)
    and come_from(@loops, terrain, @roles)
    and @roles.size == terrain.edges.size
    and keeps_spared(terrain, @roles)
}

pub fn search(terrain: Terrain) -> Plan {
  proved require terrain.is_sound()
  claim result.suits(terrain)

  first = assign_roles(terrain, seeds_for(terrain, []))
  leftovers = leftover_edges(first)
  if leftovers.is_empty() { return Plan { roles: first, loops: [] } }

  seeds = seeds_for(terrain, leftovers)
  second = assign_roles(terrain, seeds)
  is_crowded = find_crowded(terrain, second)
  if not is_crowded.has(true) {
    return cheaper_of(terrain, plan_from(terrain, second), first)
  }

  var wanted = List.filled(is_crowded.size, 0)
  for edge in leftovers {
    component = terrain.component_of(edge)
    if is_crowded[component] { wanted[component] += 1 }
  }

  third = assign_roles(terrain, seeds, gather(terrain, wanted).branches())
  cheaper_of(terrain, cheaper_of(terrain, plan_from(terrain, third), second), first)
}

// Says of each component whether its loops are over half as long again as its seam and its borders.
fn find_crowded(terrain: Terrain, roles: [Role]) -> List<Bool> {
  proved require terrain.is_sound() and are_roles(roles, terrain)

  var outlines = List.filled(terrain.orientation.component_count, Length {})
  for edge, is_seam in find_seam(terrain, roles) {
    if not is_seam and roles[edge] != :border { continue }
    edit outline = outlines[terrain.component_of(edge)]
    outline = outline.plus(terrain.length_of(edge))
  }

  budgets = outlines.map(whole => Length { cost: 1.5 * whole.cost, steps: 3 * whole.steps / 2 })
  trace_within(terrain, roles, budgets).is_over
}

// Gives each component the loops of the other roles, unless they're longer than the plan's.
fn cheaper_of(terrain: Terrain, take plan: Plan, roles: [Role]) -> Plan {
  proved require terrain.is_sound() and plan.suits(terrain) and are_roles(roles, terrain)
  claim result.suits(terrain)

  var budgets = List.filled(terrain.orientation.component_count, Length {})
  for ring in plan.loops {
    budgets[ring.component] = budgets[ring.component].plus(length_of(ring))
  }

  var rival = trace_within(terrain, roles, budgets)
  spec old_roles = plan.roles
  for edge, role in roles {
    if not rival.is_over[terrain.component_of(edge)] { plan.roles[edge] = role }
  }

  plan.loops.retain(ring => rival.is_over[ring.component])
  rival.loops.retain(ring => not rival.is_over[ring.component])
  prove every ring in plan.loops {
    if ring.around == :handle { has_leftover(ring, terrain, plan.roles) }
  } by {
    other_components_may_change(ring, terrain, old_roles, plan.roles)
  }

  prove every ring in rival.loops { has_leftover(ring, terrain, plan.roles) } by {
    other_components_may_change(ring, terrain, roles, plan.roles)
  }

  plan.loops.append(rival.loops)
  plan
}

// `is_over` says of each component whether it went over its budget, and so may lack some loops.
data Tracing { loops: List<Loop>, is_over: List<Bool> }

// A tree's loops can add up to far more edges than the mesh has, so a component stops tracing them
// as soon as they're longer than its budget.
fn trace_within(terrain: Terrain, roles: [Role], budgets: [Length]) -> Tracing {
  proved require terrain.is_sound() and are_roles(roles, terrain)
  claim are_sound(result.loops, terrain) and come_from(result.loops, terrain, roles)

  tracer = Tracer(terrain, roles)
  leftovers = leftover_edges(roles)
  var loops = List<Loop>(), is_over = List.filled(budgets.size, false)
  var spent = List.filled(budgets.size, Length {})
  for at, edge in leftovers {
    invariant are_sound(loops, terrain) and come_from(loops, terrain, roles)
    invariant every traced in loops {
      any done in 0..at { is_traced(traced, terrain, roles, leftovers[done]) }
    }

    component = terrain.component_of(edge)
    if is_over[component] { continue }
    ring = tracer.loop_through(terrain, edge)
    spent[component] = spent[component].plus(length_of(ring))
    is_over[component] = spent[component] > budgets[component]
    loops.push(ring)
  }

  Tracing { loops, is_over }
}

fn plan_from(terrain: Terrain, take roles: List<Role>) -> Plan {
  proved require terrain.is_sound() and are_roles(roles, terrain)
  claim result.suits(terrain)

  tracer = Tracer(terrain, roles)
  loops = leftover_edges(roles).map(edge => tracer.loop_through(terrain, edge))
  Plan { roles, loops }
}

// Returns an end of each leftover edge, and the first vertex of each component that has neither one
// of those nor a border.
pub fn seeds_for(terrain: Terrain, leftovers: [Int]) -> List<Int> {
  var seeds = leftovers.map(edge => terrain.edges[edge].low)
  var has_source = List.filled(terrain.orientation.component_count, false)
  for edge in leftovers { has_source[terrain.component_of(edge)] = true }
  for border in terrain.borders { has_source[border.component] = true }
  for triangle, component in terrain.orientation.components {
    if not replace(edit has_source[component], true) {
      seeds.push(terrain.mesh.triangles[triangle][0])
    }
  }

  seeds
}

pub fn leftover_edges(roles: [Role]) -> List<Int> {
  claim every edge in result { roles.get(edge) == :leftover }
  claim topology.has_no_repeats(result)

  var leftovers = List<Int>()
  for edge, role in roles {
    if role == :leftover { leftovers.push(edge) }
  }

  leftovers
}
