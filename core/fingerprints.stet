// Tells whether a loop goes around a handle, by looking at nothing but its own edges.
//
// Each edge gets a fingerprint, and a loop's is the exclusive or of its edges'. They're chosen so
// that every triangle's is blank, and so any loop that divides its component has a blank one too.
// Any other loop's is a sum of numbers that were drawn for the handles, so it's blank only by a
// chance of 1 in 2^128. Those numbers come from a hash of the whole shell. So they're the same on
// every run, and yet nobody can shape a mesh or its costs to suit them.

import graph { UnionFind }
import sha256 { Sha256 }
import ./graphs { Forest, Graph }
import ./shell { Shell, sides_of, triangle_of }

pub data Fingerprint { low: u64 = 0, high: u64 = 0 }

pub fn Fingerprint.plus(self, other: Fingerprint) -> Fingerprint {
  Fingerprint { low: @low ^ other.low, high: @high ^ other.high }
}

pub fn Fingerprint.is_blank(self) -> Bool { @low == 0 and @high == 0 }

pub type Fingerprints {
  // A side has the same one as its twin.
  pub readonly of_sides: List<Fingerprint>,
  // Scratch space for `bridge`, with an item for each triangle.
  trails: List<Trail?>,
}

// Which of two floods got to a triangle, and by crossing which of its sides.
data Trail { flood: Int, entry: Int? }

// This uses two trees, as a cut does. The edges that they leave over draw a number each, and those
// spread along the tree of triangles. That's breadth-first, so that most edges stay blank.
pub fn Fingerprints.new(shell: Shell) -> Fingerprints {
  cotree = Forest(Graph(shell.triangle_count(), shell.sides.size, side => {
    twin = shell.sides[side].twin
    if side < twin { (triangle_of(side), triangle_of(twin)) } else { none }
  }))

  var is_in_cotree = List.filled(shell.sides.size, false)
  for step in cotree.up {
    if step is some(arc) { is_in_cotree[arc.edge] = true }
  }

  var prints = Fingerprints { of_sides: List.filled(shell.sides.size, Fingerprint {}), trails: [] }
  var tree = UnionFind()
  seed = hash_of(shell)
  for triangle in reverse cotree.order {
    for number in sides_of(triangle) {
      side = shell.sides[number]
      if side.twin < number or is_in_cotree[number] { continue }
      if not tree.union(side.from, shell.end_of(number)) {
        prints.add(shell, number, draw(seed, number))
      }
    }
  }

  for triangle in reverse cotree.order {
    arc = cotree.up[triangle] else continue
    prints.add(shell, arc.edge, prints.of_ring(sides_of(triangle)))
  }

  prints
}

fn hash_of(shell: Shell) -> Sha256 {
  var hash = Sha256()
  for side in shell.sides {
    hash.add(u64(side.from).le_bytes())
    hash.add(side.cost.bits().le_bytes())
  }

  hash
}

fn draw(seed: Sha256, side: Int) -> Fingerprint {
  digest = seed.digest_with(u64(side).le_bytes())
  Fingerprint { low: digest.load_le64(0), high: digest.load_le64(8) }
}

pub fn Fingerprints.of_ring(self, ring: [Int]) -> Fingerprint {
  var total = Fingerprint {}
  for side in ring { total = total.plus(@of_sides[side]) }
  total
}

fn Fingerprints.add(edit self, shell: Shell, side: Int, print: Fingerprint) {
  @of_sides[side] = @of_sides[side].plus(print)
  @of_sides[shell.sides[side].twin] = @of_sides[side]
}

// Catches up with a shell that has just closed a ring. Each cap then has the ring's fingerprint,
// and needs a blank one. Adding it to every edge that a path between the caps crosses blanks them
// both, and changes no other face's. A cap counts as one face, since no loop uses its spokes.
pub fn Fingerprints.follow_closing(edit self, shell: Shell, ring: [Int], centres: [Int; 2]) {
  first_new = @of_sides.size
  @of_sides.grow_to(shell.sides.size, Fingerprint {})
  for side in first_new..shell.sides.size { @of_sides[side] = @of_sides[shell.sides[side].twin] }

  print = @of_ring(ring)
  caps = centres.map(centre => triangle_of(shell.exit_of(centre)))
  for side in @bridge(shell, caps[0], caps[1]) { @add(shell, side, print) }
}

// Returns the sides that a path from one triangle to another crosses. Two floods take turns to
// spread from them, until they meet.
fn Fingerprints.bridge(edit self, shell: Shell, from: Int, to: Int) -> List<Int> {
  @trails.grow_to(shell.triangle_count(), none)
  var floods: [List<Int>; 2] = [[from], [to]], turn = 0, meeting: Int? = none
  @trails[from] = Trail { flood: 0, entry: none }
  @trails[to] = Trail { flood: 1, entry: none }
  while meeting is none {
    flood = turn % 2
    triangle = floods[flood].get(turn / 2) else panic("a closed loop divided its component")
    turn += 1
    for side in sides_of(triangle) {
      entry = shell.sides[side].twin
      if @trails[triangle_of(entry)] is some(trail) {
        if trail.flood != flood { meeting = side }
      } else {
        @trails[triangle_of(entry)] = Trail { flood, entry }
        floods[flood].push(triangle_of(entry))
      }
    }
  }

  middle = meeting else panic("the floods have met")
  var path: List<Int> = [middle]
  for start in [middle, shell.sides[middle].twin] {
    var side = start
    while @trails[triangle_of(side)]?.entry is some(entry) {
      path.push(entry)
      side = shell.sides[entry].twin
    }
  }

  for flooded in floods {
    for triangle in flooded { @trails[triangle] = none }
  }

  path
}
