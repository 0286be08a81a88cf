// Facts that follow from the definitions alone.

part of topology

proof fn chain_joins(mesh: Mesh, vertex: Int, s: Int, t: Int, chain: Chain) {
  require chain.leads(s, t), goes_around(mesh, vertex, chain)
  claim are_joined_around(mesh, vertex, s, t)
}

pub proof fn joined_to_itself(mesh: Mesh, vertex: Int, s: Int) {
  claim are_joined_around(mesh, vertex, s, s)

  chain_joins(mesh, vertex, s, s, Chain { items: [s] })
}

// A chain can grow by one triangle at its end.
pub proof fn joined_one_further(mesh: Mesh, vertex: Int, s: Int, t: Int, next: Int) {
  require meet_at(mesh, vertex, t, next)
  claim if are_joined_around(mesh, vertex, s, t) { are_joined_around(mesh, vertex, s, next) }

  prove every chain: Chain {
    if chain.leads(s, t) and goes_around(mesh, vertex, chain) {
      are_joined_around(mesh, vertex, s, next)
    }
  } by {
    chain_joins(mesh, vertex, s, next, Chain { items: chain.items + [next] })
  }
}

pub proof fn joined_through(mesh: Mesh, vertex: Int, middle: Int, s: Int, t: Int) {
  require are_joined_around(mesh, vertex, middle, s), are_joined_around(mesh, vertex, middle, t)
  claim are_joined_around(mesh, vertex, s, t)

  prove every a: Chain, b: Chain {
    if a.leads(middle, s)
        and goes_around(mesh, vertex, a)
        and b.leads(middle, t)
        and goes_around(mesh, vertex, b) {
      are_joined_around(mesh, vertex, s, t)
    }
  } by {
    chain_joins(mesh, vertex, s, t, Chain { items: a.items.reversed() + b.items[1..] })
  }
}

// Any edge that two triangles share tells whether they clash, even if they share all three.
pub proof fn one_edge_decides(mesh: Mesh, s: Int, t: Int, a: Int, b: Int) {
  require has_sound_corners(mesh), s != t, has_edge(mesh, s, a, b), has_edge(mesh, t, a, b)
  claim are_neighbors(mesh, s, t) and are_neighbors(mesh, t, s)
  claim clash(mesh, s, t) == (runs(mesh, s, a, b) == runs(mesh, t, a, b))
  claim clash(mesh, t, s) == clash(mesh, s, t)

  prove runs(mesh, s, a, b) != runs(mesh, s, b, a) and runs(mesh, t, a, b) != runs(mesh, t, b, a)
}

// Whether two triangles are neighbors, and are wound alike once the flipped ones are reversed.
pub spec fn agree(mesh: Mesh, is_flipped: [Bool], s: Int, t: Int) -> Bool {
  are_neighbors(mesh, s, t)
    and 0 <= s < is_flipped.size
    and 0 <= t < is_flipped.size
    and clash(mesh, s, t) == (is_flipped[s] != is_flipped[t])
}

pub proof fn flips_follow_twists(mesh: Mesh, is_flipped: [Bool], strip: [Int]) {
  require every i in 1..strip.size { agree(mesh, is_flipped, strip[i - 1], strip[i]) }
  claim every i in 0..strip.size {
    is_twisted(mesh, strip, i) == (is_flipped.get(strip[i]) != is_flipped.get(strip[0]))
  }
}

pub proof fn mobius_strip_has_one_side(mesh: Mesh, ring: [Int]) {
  require has_sound_corners(mesh)
  claim if is_mobius_strip(mesh, ring) { not is_two_sided(mesh) }

  prove every is_flipped: List<Bool> {
    if winds_alike(mesh, is_flipped) { not is_mobius_strip(mesh, ring) }
  } by {
    prove every s: Int, t: Int, a: Int, b: Int {
      if s != t and has_edge(mesh, s, a, b) and has_edge(mesh, t, a, b) {
        agree(mesh, is_flipped, s, t)
      }
    } by {
      one_edge_decides(mesh, s, t, a, b)
    }

    if is_mobius_strip(mesh, ring) { flips_follow_twists(mesh, is_flipped, ring) }
  }
}

proof fn strip_connects(mesh: Mesh, s: Int, t: Int, chain: Chain) {
  require chain.leads(s, t), is_strip(mesh, chain.items)
  claim are_connected(mesh, s, t)
}

pub proof fn connected_to_itself(mesh: Mesh, s: Int) {
  claim are_connected(mesh, s, s)

  strip_connects(mesh, s, s, Chain { items: [s] })
}

pub proof fn connected_one_further(mesh: Mesh, s: Int, t: Int, next: Int) {
  require are_connected(mesh, s, t), are_neighbors(mesh, t, next)
  claim are_connected(mesh, s, next)

  prove every chain: Chain {
    if chain.leads(s, t) and is_strip(mesh, chain.items) { are_connected(mesh, s, next) }
  } by {
    strip_connects(mesh, s, next, Chain { items: chain.items + [next] })
  }
}

// Where no vertex is pinched, a label that's shared across edges is shared across vertices too.
pub proof fn labels_spread_around(mesh: Mesh, labels: [Int]) {
  require has_no_pinched_vertex(mesh)
  require every s: Int, t: Int, a: Int, b: Int {
    if has_edge(mesh, s, a, b) and has_edge(mesh, t, a, b) { labels.get(s) == labels.get(t) }
  }

  claim every s: Int, t: Int, vertex: Int {
    if has_corner(mesh, s, vertex) and has_corner(mesh, t, vertex) {
      labels.get(s) == labels.get(t)
    }
  }

  prove every s: Int, t: Int, vertex: Int, chain: Chain {
    if chain.leads(s, t) and goes_around(mesh, vertex, chain) { labels.get(s) == labels.get(t) }
  } by {
    prove every i in 0..chain.items.size { labels.get(chain.items[i]) == labels.get(s) }
  }
}
