// Chooses where the tree grows from, which decides how short the loops are.
//
// A tree that grows from one vertex drags every loop toward that vertex, so even a tiny tunnel can
// get loops that cross the whole mesh. But its leftover edges lie on the handles, where the growing
// fronts met. So a second tree is grown from those, and each component keeps whichever tree gives
// it the cheaper loops.

import ./independence { come_from, has_leftover, other_components_may_change }
import ./lengths { Length }
import ./loops { Loop, Tracer, are_sound, is_traced, length_of }
import ./terrain { Terrain }
import ./topology
import ./trees { Role, assign_roles, keeps_spared }

// Each edge's role, and two loops for each handle.
pub data Plan { roles: List<Role>, loops: List<Loop> }

pub fn search(terrain: Terrain) -> Plan {
  proved require terrain.is_sound()
  claim are_sound(result.loops, terrain) and come_from(result.loops, terrain, result.roles)
  claim result.roles.size == terrain.edges.size and keeps_spared(terrain, result.roles)

  first_roles = assign_roles(terrain, seeds_for(terrain, []))
  leftovers = leftover_edges(first_roles)
  if leftovers.is_empty() { return Plan { roles: first_roles, loops: [] } }

  var plan = plan_from(terrain, seeds_for(terrain, leftovers))
  var budgets = List.filled(terrain.orientation.component_count, Length {})
  for ring in plan.loops {
    budgets[ring.component] = budgets[ring.component].plus(length_of(ring))
  }

  // The first tree's loops can add up to far more edges than the mesh has, so a component stops
  // tracing them as soon as they've lost.
  tracer = Tracer(terrain, first_roles)
  var first_loops = List<Loop>(), has_lost = List.filled(budgets.size, false)
  var spent = List.filled(budgets.size, Length {})
  for at, edge in leftovers {
    invariant are_sound(first_loops, terrain) and come_from(first_loops, terrain, first_roles)
    invariant every traced in first_loops {
      any done in 0..at { is_traced(traced, terrain, first_roles, leftovers[done]) }
    }

    component = terrain.component_of(edge)
    if has_lost[component] { continue }
    ring = tracer.loop_through(terrain, edge)
    spent[component] = spent[component].plus(length_of(ring))
    has_lost[component] = spent[component] > budgets[component]
    first_loops.push(ring)
  }

  spec second_roles = plan.roles
  for edge, role in first_roles {
    if not has_lost[terrain.component_of(edge)] { plan.roles[edge] = role }
  }

  plan.loops.retain(ring => has_lost[ring.component])
  first_loops.retain(ring => not has_lost[ring.component])
  prove every ring in plan.loops {
    if ring.around == :handle { has_leftover(ring, terrain, plan.roles) }
  } by {
    other_components_may_change(ring, terrain, second_roles, plan.roles)
  }

  prove every ring in first_loops { has_leftover(ring, terrain, plan.roles) } by {
    other_components_may_change(ring, terrain, first_roles, plan.roles)
  }

  plan.loops.append(first_loops)
  plan
}

fn plan_from(terrain: Terrain, seeds: [Int]) -> Plan {
  proved require terrain.is_sound()
  claim are_sound(result.loops, terrain) and come_from(result.loops, terrain, result.roles)
  claim result.roles.size == terrain.edges.size and keeps_spared(terrain, result.roles)

  roles = assign_roles(terrain, seeds)
  tracer = Tracer(terrain, roles)
  loops = leftover_edges(roles).map(edge => tracer.loop_through(terrain, edge))
  Plan { roles, loops }
}

// Returns an end of each leftover edge, and the first vertex of each component that has neither one
// of those nor a border.
fn seeds_for(terrain: Terrain, leftovers: [Int]) -> List<Int> {
  var seeds = leftovers.map(edge => terrain.edges[edge].low)
  var has_source = List.filled(terrain.orientation.component_count, false)
  for edge in leftovers { has_source[terrain.component_of(edge)] = true }
  for border in terrain.borders { has_source[border.component] = true }
  for triangle, component in terrain.orientation.components {
    if not replace(edit has_source[component], true) {
      seeds.push(terrain.mesh.triangles[triangle][0])
    }
  }

  seeds
}

fn leftover_edges(roles: [Role]) -> List<Int> {
  claim every edge in result { roles.get(edge) == :leftover }
  claim topology.has_no_repeats(result)

  var leftovers = List<Int>()
  for edge, role in roles {
    if role == :leftover { leftovers.push(edge) }
  }

  leftovers
}
