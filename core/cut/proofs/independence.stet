// Why the loops that come from the two trees are independent.
//
// No loop crosses the cotree, so any region that some of them outline has both sides of a leftover
// edge, or neither. That edge is then not on the outline, and no other loop has it to cancel it. So
// its loop can't be one of them.

part of independence

// Whether each handle's loop was traced from a leftover edge of its own.
pub spec fn come_from(loops: [Loop], terrain: Terrain, roles: [Role]) -> Bool {
  (every ring in loops {
    if ring.around == :handle { has_leftover(ring, terrain, roles) }
  })
    and every j in 0..loops.size {
      every i in 0..j { not close_alike(loops[i], loops[j]) }
    }
}

pub spec fn has_leftover(ring: Loop, terrain: Terrain, roles: [Role]) -> Bool {
  any edge in 0..roles.size { is_traced(ring, terrain, roles, edge) }
}

// Whether two loops around handles are closed by the same edge.
pub spec fn close_alike(a: Loop, b: Loop) -> Bool {
  a.around == :handle
    and b.around == :handle
    and a.vertices.first() == b.vertices.first()
    and a.vertices.last() == b.vertices.last()
}

pub proof fn traced_loops_are_independent(loops: [Loop], terrain: Terrain, roles: [Role]) {
  require terrain.is_sound(), come_from(loops, terrain, roles)
  require every ring in loops {
    if ring.around == :border { is_border(terrain.mesh, ring.vertices) }
  }

  claim are_independent(loops, terrain.mesh)

  prove every is_chosen: List<Bool>, region: List<Bool>, at: Int, number: Int {
    if add_up_to_outline(loops, is_chosen, terrain.mesh, region)
        and 0 <= at < loops.size
        and is_traced(loops[at], terrain, roles, number) {
      is_chosen.get(at) != true
    }
  } by {
    outline_misses_loop(loops, terrain, roles, is_chosen, region, at, number)
  }
}

proof fn outline_misses_loop(
  loops: [Loop],
  terrain: Terrain,
  roles: [Role],
  is_chosen: [Bool],
  region: List<Bool>,
  at: Int,
  number: Int,
) {
  require terrain.is_sound(), come_from(loops, terrain, roles)
  require every ring in loops {
    if ring.around == :border { is_border(terrain.mesh, ring.vertices) }
  }

  require add_up_to_outline(loops, is_chosen, terrain.mesh, region)
  require 0 <= at < loops.size, is_traced(loops[at], terrain, roles, number)
  claim is_chosen.get(at) != true

  prove every other, edge in terrain.edges {
    if roles[other] != :tree and edge.second is not none {
      every ring in loops {
        if runs_along(ring.vertices, edge.low, edge.high) { is_traced(ring, terrain, roles, other) }
      }
    }
  } by {
    prove every ring in loops {
      if runs_along(ring.vertices, edge.low, edge.high) { is_traced(ring, terrain, roles, other) }
    } by {
      only_its_leftover_is_off_the_tree(ring, terrain, roles, other)
    }
  }

  prove every other, edge in terrain.edges {
    if roles[other] == :cotree and edge.second is not none {
      uses_of(loops, is_chosen, edge.low, edge.high) == 0
    }
  } by {
    count_uses(loops, is_chosen, edge.low, edge.high, -1)
  }

  // No loop has a cotree edge, so none of those leads out of the region.
  prove holds_cotree(region, terrain, roles, loops[at].component)

  // This loop is the only one that has its leftover edge, so nothing cancels it there.
  closing = terrain.edges[number]
  prove every other, ring in loops {
    runs_along(ring.vertices, closing.low, closing.high) == (other == at)
  }

  count_uses(loops, is_chosen, closing.low, closing.high, at)
}

proof fn only_its_leftover_is_off_the_tree(
  ring: Loop,
  terrain: Terrain,
  roles: [Role],
  number: Int,
) {
  require terrain.is_sound(), 0 <= number < terrain.edges.size == roles.size
  require roles[number] != :tree, terrain.edges[number].second is not none
  require runs_along(ring.vertices, terrain.edges[number].low, terrain.edges[number].high)
  require if ring.around == :handle {
    has_leftover(ring, terrain, roles)
  } else {
    is_border(terrain.mesh, ring.vertices)
  }

  claim is_traced(ring, terrain, roles, number)

  edge = terrain.edges[number]
  prove not can_step(terrain, roles, edge.low, edge.high)
    and not can_step(terrain, roles, edge.high, edge.low)
}

// `only` is the position of the one loop that has an edge, or is -1 if none has.
proof fn count_uses(loops: [Loop], is_chosen: [Bool], a: Int, b: Int, only: Int) {
  require every at, ring in loops { runs_along(ring.vertices, a, b) == (at == only) }
  claim uses_of(loops, is_chosen, a, b)
    == Int(0 <= only < loops.size and is_chosen.get(only) == true)

  if loops.size > 0 { count_uses(loops[..loops.size - 1], is_chosen, a, b, only) }
}

// A loop depends only on the roles in its own component.
pub proof fn other_components_may_change(
  ring: Loop,
  terrain: Terrain,
  roles: [Role],
  changed: [Role],
) {
  require terrain.is_sound(), changed.size == roles.size == terrain.edges.size
  require every number, edge in terrain.edges {
    if terrain.orientation.components.get(edge.first) == ring.component {
      changed[number] == roles[number]
    }
  }

  claim if has_leftover(ring, terrain, roles) { has_leftover(ring, terrain, changed) }

  labels = terrain.orientation.components
  prove every number: Int {
    if is_traced(ring, terrain, roles, number) { is_traced(ring, terrain, changed, number) }
  } by {
    prove is_leftover(terrain, changed, number)
    prove every a: Int, b: Int {
      if can_step(terrain, roles, a, b) and lies_in(terrain.mesh, labels, ring.component, a) {
        can_step(terrain, changed, a, b) and lies_in(terrain.mesh, labels, ring.component, b)
      }
    }

    prove every at in 0..ring.vertices.size {
      lies_in(terrain.mesh, labels, ring.component, ring.vertices[at])
    }
  }
}
