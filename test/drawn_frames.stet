// Cuts ladders and grilles of random sizes and proportions, in each way that a cut can be asked
// for. The loops should cost at most three times the known set, by the same costs. An argument sets
// how many are drawn.

import handles { Surface }
import random
import ./helpers/frames { Frame, Section, Shape, ladder }
import ./helpers/judge { check_cut, check_rules }
import ./helpers/pairs { edges_of }
import ./helpers/shapes { patch }

type Pricing = unit | by_length | shaken | stretched | rough

// A small length is likelier than a large one.
fn draw_length(edit rng: random.Rng, most: Int) -> Int { rng.between(1, rng.between(1, most)) }

fn draw_frame(edit rng: random.Rng) -> Frame {
  if rng.chance(0.5) {
    return ladder(rng.between(2, 150), draw_length(edit rng, 6), draw_length(edit rng, 30))
  }

  rung = Section { width: draw_length(edit rng, 3), depth: draw_length(edit rng, 5) }
  Frame {
    columns: rng.between(1, 30),
    rows: rng.between(1, 30),
    hole: [draw_length(edit rng, 10), draw_length(edit rng, 10)],
    rung,
    rail: Section { ..rung, width: draw_length(edit rng, 3) },
  }
}

// These are in 1024ths, so that their sums are exact.
fn cost_of(shape: Shape, pricing: Pricing, a: Int, b: Int) -> F64 {
  var rng = random.stream(u64(min(a, b)), max(a, b))
  cost = match pricing {
    :unit => 1.0
    :by_length | :shaken => shape.distance(a, b)
    :stretched => shape.distance(a, b) + 3.0 * (shape.points[a][1] - shape.points[b][1]).abs()
    :rough => F64(rng.between(1, 10))
  }

  (cost * 1024.0).round() / 1024.0
}

// Returns what the loops cost, as a multiple of the known set.
fn try_seed(seed: u64) -> F64 {
  var rng = random.new(seed), shape = draw_frame(edit rng).shape()
  if rng.chance(0.5) { shape.shuffle(seed) }
  known = Set.of(shape.known.flat_map(((a, b)) => [(a, b)] + [(b, a)]))
  spared = if rng.chance(0.3) {
    draw_patch(shape, edit rng).filter(e => not known.has(e))
  } else {
    []
  }

  pricing = Pricing.all[rng.below(Pricing.all.size)]
  if pricing == :shaken { shape.shake(seed) }

  surface = Surface(shape.mesh)
  cut = match (pricing, spared.is_empty()) {
    (:unit, true) => surface.cut()
    (:unit, false) => surface.cut_sparing(spared)
    (_, true) => surface.cut_by((a, b) => cost_of(shape, pricing, a, b))
    (_, false) => surface.cut_sparing_by(spared, (a, b) => cost_of(shape, pricing, a, b))
  }

  check_cut("seed {seed}", surface, cut, (a, b) => cost_of(shape, pricing, a, b))
  cut.loops.sum(ring => ring.cost) / shape.known.sum(((a, b)) => cost_of(shape, pricing, a, b))
}

// The edges of the triangles near a vertex, which is often the first.
fn draw_patch(shape: Shape, edit rng: random.Rng) -> List<(Int, Int)> {
  middle = if rng.chance(0.5) { 0 } else { rng.below(shape.points.size) }
  edges_of(patch(shape.mesh, vertex => shape.distance(vertex, middle) < 2.0))
}

fn main() {
  count = if Env.args() is [arg] { arg.to_int() else panic("the count is a number") } else { 150 }
  ratios = List.filled_by(count, seed => try_seed(u64(seed)))
  worst = ratios.find_max_by(ratio => ratio) else return
  Console.print("seed {worst} was the worst, at {ratios[worst].to_fixed(2)} times the known set")
  Console.print("{ratios.count(ratio => ratio > 3.0)} of {count} were over 3 times")
  check_rules("seed {worst}", [("cost", ratios[worst] <= 3.0)])
}
