// A repair's fingerprints, which tell whether a loop goes around a handle. common/fingerprints.stet
// says how they differ from a cut's.
//
// Any loop that divides its component has a blank one. Any other's is a sum of numbers that were
// drawn for the handles, so it's blank only by a chance of 1 in 2^128. Those numbers come from a
// hash of the whole shell. So they're the same on every run, and yet nobody can shape a mesh or its
// costs to suit them.

import graph { UnionFind }
import sha256 { Sha256 }
import ../common/fingerprints { Fingerprint }
import ../common/graphs { Forest, Graph }
import ./shell { Shell, sides_of, triangle_of }

pub type SidePrint = Fingerprint<2>

pub type SidePrints {
  // A side has the same one as its twin.
  pub readonly of_sides: List<SidePrint>,
  // Scratch space for `bridge`: which flood has got to each triangle. It's small, to fit a cache.
  owners: List<u8>,
}

const dry: u8 = 2

// A triangle that a flood has got to, by crossing one of its sides from an earlier one in its list.
data Flooded { entry: Int, earlier: Int }

// This uses two trees, as a cut does. The edges that they leave over draw a number each, and those
// spread along the tree of triangles. That's breadth-first, so that most edges stay blank.
pub fn SidePrints.new(shell: Shell) -> SidePrints {
  cotree = Forest(Graph(shell.triangle_count(), shell.sides.size, side => {
    twin = shell.sides[side].twin
    if side < twin { (triangle_of(side), triangle_of(twin)) } else { none }
  }))

  var is_in_cotree = List.filled(shell.sides.size, false)
  for step in cotree.up {
    if step is some(arc) { is_in_cotree[arc.edge] = true }
  }

  var prints = SidePrints { of_sides: List.filled(shell.sides.size, SidePrint {}), owners: [] }
  var tree = UnionFind()
  seed = hash_of(shell)
  for triangle in reverse cotree.order {
    for number in sides_of(triangle) {
      side = shell.sides[number]
      if side.twin < number or is_in_cotree[number] { continue }
      if not tree.union(side.from, shell.end_of(number)) {
        prints.add(shell, number, draw(seed, number))
      }
    }
  }

  for triangle in reverse cotree.order {
    arc = cotree.up[triangle] else continue
    prints.add(shell, arc.edge, prints.of_ring(sides_of(triangle)))
  }

  prints
}

fn hash_of(shell: Shell) -> Sha256 {
  var hash = Sha256()
  for side in shell.sides {
    hash.add(u64(side.from).le_bytes())
    hash.add(side.cost.bits().le_bytes())
  }

  hash
}

fn draw(seed: Sha256, side: Int) -> SidePrint {
  digest = seed.digest_with(u64(side).le_bytes())
  SidePrint { words: [digest.load_le64(0), digest.load_le64(8)] }
}

pub fn SidePrints.of_ring(self, ring: [Int]) -> SidePrint {
  var total = SidePrint {}
  for side in ring { total = total.plus(@of_sides[side]) }
  total
}

fn SidePrints.add(edit self, shell: Shell, side: Int, print: SidePrint) {
  @of_sides[side] = @of_sides[side].plus(print)
  @of_sides[shell.sides[side].twin] = @of_sides[side]
}

// Catches up with a shell that has just closed a ring. Each cap then has the ring's fingerprint,
// and needs a blank one. Adding it to every edge that a path between the caps crosses blanks them
// both, and changes no other face's. A cap counts as one face, since no loop uses its spokes.
pub fn SidePrints.follow_closing(edit self, shell: Shell, ring: [Int], centres: [Int; 2]) {
  first_new = @of_sides.size
  @of_sides.grow_to(shell.sides.size, SidePrint {})
  for side in first_new..shell.sides.size { @of_sides[side] = @of_sides[shell.sides[side].twin] }

  print = @of_ring(ring)
  caps = [shell.exit_of(centres[0]), shell.exit_of(centres[1])]
  for side in @bridge(shell, caps) { @add(shell, side, print) }
}

// Returns the sides that a path between two triangles crosses, given a side of each. Two floods
// take turns to spread from them, until they meet.
fn SidePrints.bridge(edit self, shell: Shell, starts: [Int; 2]) -> List<Int> {
  @owners.grow_to(shell.triangle_count(), dry)
  var floods = starts.map(entry => List.filled(1, Flooded { entry, earlier: 0 }))
  for flood, start in starts { @owners[triangle_of(start)] = u8(flood) }

  var turn = 0, middle: Int? = none
  while middle is none {
    (flood, earlier) = (turn % 2, turn / 2)
    here = floods[flood].get(earlier) else panic("a closed loop divided its component")
    turn += 1
    for side in sides_of(triangle_of(here.entry)) {
      entry = shell.sides[side].twin
      owner = @owners[triangle_of(entry)]
      if owner == dry {
        @owners[triangle_of(entry)] = u8(flood)
        floods[flood].push(Flooded { entry, earlier })
        shell.sides.prefetch(3 * triangle_of(entry))
        shell.sides.prefetch(3 * triangle_of(entry) + 2)
      } else if owner != u8(flood) {
        middle = side
      }
    }
  }

  crossing = middle else panic("the floods have met")
  var path: List<Int> = [crossing]
  for side in [crossing, shell.sides[crossing].twin] {
    flooded = floods[@owners[triangle_of(side)]]
    var at = flooded.find_last_where(each => triangle_of(each.entry) == triangle_of(side))
      else panic("a flood lists its triangles")
    while at > 0 {
      path.push(flooded[at].entry)
      at = flooded[at].earlier
    }
  }

  for flooded in floods {
    for each in flooded { @owners[triangle_of(each.entry)] = dry }
  }

  path
}
