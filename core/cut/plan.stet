// Chooses where the tree grows from, which decides how short the loops are. Up to three are tried,
// and each is given as the role of every edge.
//
// A tree that grows from one vertex drags every loop toward that vertex, so even a tiny tunnel can
// get loops that cross the whole mesh. But its leftover edges lie on the handles, where the growing
// fronts met. So a second tree is grown from those.
//
// That tree may still pass a handle on both sides without crossing over, as it would along a
// ladder's two rails. Many loops then take the same long way around. Where they overlap that much,
// short loops are gathered one by one, and a third tree is grown from them. Each component keeps
// whichever tree gives it the cheapest loops.

import ../common/lengths { Length }
import ../common/ratios { Ratio }
import ../surface/topology
import ./crowded/gather { gather }
import ./independence { come_from, has_leftover, other_components_may_change }
import ./loops { Loop, Tracer, are_sound, is_traced, length_of }
import ./seam { find_seam }
import ./terrain { Terrain }
import ./trees { Role, are_roles, assign_roles, keeps_spared }

// Each edge's role, and two loops for each handle.
pub data Plan { roles: List<Role>, loops: List<Loop> }

pub spec fn Plan.suits(self, terrain: Terrain) -> Bool {
  are_sound(@loops, terrain)
    and come_from(@loops, terrain, @roles)
    and @roles.size == terrain.edges.size
    and keeps_spared(terrain, @roles)
}

pub fn choose_plan(terrain: Terrain) -> Plan {
  proved require terrain.is_sound()
  claim result.suits(terrain)

  first = first_tree(terrain)
  second = second_tree(terrain, first) else return Plan { roles: first, loops: [] }
  is_crowded = find_crowded(terrain, second)
  if not is_crowded.has(true) { return cheapest_of(terrain, [first, second]) }
  third = third_tree(terrain, first, is_crowded)
  cheapest_of(terrain, [first, second, third])
}

// Grows from the borders, or from the first vertex of a component that has none.
pub fn first_tree(terrain: Terrain) -> List<Role> {
  proved require terrain.is_sound()
  claim are_roles(result, terrain)

  assign_roles(terrain, seeds_for(terrain, []))
}

// Grows from the handles that the first tree found. It's none if there are no handles.
pub fn second_tree(terrain: Terrain, first: [Role]) -> List<Role>? {
  proved require terrain.is_sound()
  claim if result is some(roles) { are_roles(roles, terrain) }

  leftovers = leftover_edges(first)
  if leftovers.is_empty() { return none }
  assign_roles(terrain, seeds_for(terrain, leftovers))
}

// Grows as the second does, but starts with loops that are gathered in the crowded components.
fn third_tree(terrain: Terrain, first: [Role], is_crowded: [Bool]) -> List<Role> {
  proved require terrain.is_sound()
  claim are_roles(result, terrain)

  leftovers = leftover_edges(first)
  bundle = gather(terrain, count_wanted(terrain, leftovers, is_crowded))
  assign_roles(terrain, seeds_for(terrain, leftovers), bundle.tree_edges())
}

// Returns how many loops to gather in each component. A crowded one wants all of its own, and has
// a leftover edge for each.
fn count_wanted(terrain: Terrain, leftovers: [Int], is_crowded: [Bool]) -> List<Int> {
  var wanted = List.filled(is_crowded.size, 0)
  for edge in leftovers {
    component = terrain.component_of(edge)
    if is_crowded[component] { wanted[component] += 1 }
  }

  wanted
}

// A component is crowded if its loops are over this many times as long as its seam and its borders.
const crowding_ratio = Ratio { numerator: 3, denominator: 2 }

// Says of each component whether it's crowded.
fn find_crowded(terrain: Terrain, roles: [Role]) -> List<Bool> {
  proved require terrain.is_sound() and are_roles(roles, terrain)

  var outlines = List.filled(terrain.orientation.component_count, Length {})
  for edge, is_seam in find_seam(terrain, roles) {
    if not is_seam and roles[edge] != :border { continue }
    edit outline = outlines[terrain.component_of(edge)]
    outline = outline.plus(terrain.length_of(edge))
  }

  trace_within(terrain, roles, outlines.map(outline => outline.scaled(crowding_ratio))).is_over
}

// Gives each component the tree whose loops are shortest there. In a tie, the earliest tree wins.
fn cheapest_of(terrain: Terrain, take trees: List<List<Role>>) -> Plan {
  proved require terrain.is_sound() and every roles in trees { are_roles(roles, terrain) }
  claim result.suits(terrain)

  // The latest is usually the best, so it's the one whose loops are all traced.
  var plan = plan_from(terrain, trees.pop() else panic("there's a tree to choose"))
  for earlier in reverse trees { plan = adopt_unless_longer(terrain, plan, earlier) }

  plan
}

// Gives each component the loops of the other roles, unless they're longer than the plan's.
fn adopt_unless_longer(terrain: Terrain, take plan: Plan, roles: [Role]) -> Plan {
  proved require terrain.is_sound() and plan.suits(terrain) and are_roles(roles, terrain)
  claim result.suits(terrain)

  var budgets = List.filled(terrain.orientation.component_count, Length {})
  for ring in plan.loops {
    budgets[ring.component] = budgets[ring.component].plus(length_of(ring))
  }

  var rival = trace_within(terrain, roles, budgets)
  spec old_roles = plan.roles
  for edge, role in roles {
    if not rival.is_over[terrain.component_of(edge)] { plan.roles[edge] = role }
  }

  plan.loops.retain(ring => rival.is_over[ring.component])
  rival.loops.retain(ring => not rival.is_over[ring.component])
  prove every ring in plan.loops {
    if ring.around == :handle { has_leftover(ring, terrain, plan.roles) }
  } by {
    other_components_may_change(ring, terrain, old_roles, plan.roles)
  }

  prove every ring in rival.loops { has_leftover(ring, terrain, plan.roles) } by {
    other_components_may_change(ring, terrain, roles, plan.roles)
  }

  plan.loops.append(rival.loops)
  plan
}

// `is_over` says of each component whether it went over its budget, and so may lack some loops.
data Tracing { loops: List<Loop>, is_over: List<Bool> }

// A tree's loops can add up to far more edges than the mesh has, so a component stops tracing them
// as soon as they're longer than its budget.
fn trace_within(terrain: Terrain, roles: [Role], budgets: [Length]) -> Tracing {
  proved require terrain.is_sound() and are_roles(roles, terrain)
  claim are_sound(result.loops, terrain) and come_from(result.loops, terrain, roles)

  tracer = Tracer(terrain, roles)
  leftovers = leftover_edges(roles)
  var loops = List<Loop>(), is_over = List.filled(budgets.size, false)
  var spent = List.filled(budgets.size, Length {})
  for at, edge in leftovers {
    invariant are_sound(loops, terrain) and come_from(loops, terrain, roles)
    invariant every traced in loops {
      any done in 0..at { is_traced(traced, terrain, roles, leftovers[done]) }
    }

    component = terrain.component_of(edge)
    if is_over[component] { continue }
    ring = tracer.loop_through(terrain, edge)
    spent[component] = spent[component].plus(length_of(ring))
    is_over[component] = spent[component] > budgets[component]
    loops.push(ring)
  }

  Tracing { loops, is_over }
}

fn plan_from(terrain: Terrain, take roles: List<Role>) -> Plan {
  proved require terrain.is_sound() and are_roles(roles, terrain)
  claim result.suits(terrain)

  tracer = Tracer(terrain, roles)
  loops = leftover_edges(roles).map(edge => tracer.loop_through(terrain, edge))
  Plan { roles, loops }
}

// Returns an end of each leftover edge, and the first vertex of each component that has neither one
// of those nor a border.
fn seeds_for(terrain: Terrain, leftovers: [Int]) -> List<Int> {
  var seeds = leftovers.map(edge => terrain.edges[edge].low)
  var has_source = List.filled(terrain.orientation.component_count, false)
  for edge in leftovers { has_source[terrain.component_of(edge)] = true }
  for border in terrain.borders { has_source[border.component] = true }
  for triangle, component in terrain.orientation.components {
    if not replace(edit has_source[component], true) {
      seeds.push(terrain.mesh.triangles[triangle][0])
    }
  }

  seeds
}

fn leftover_edges(roles: [Role]) -> List<Int> {
  claim every edge in result { roles.get(edge) == :leftover }
  claim topology.has_no_repeats(result)

  var leftovers = List<Int>()
  for edge, role in roles {
    if role == :leftover { leftovers.push(edge) }
  }

  leftovers
}
