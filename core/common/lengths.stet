// How paths are compared.

import ./ratios { Ratio }

// The cheaper of two paths is the shorter. If they cost the same, the one with fewer edges is, or
// else paths would wander wherever edges are free, or too cheap to change a huge sum.
pub data Length { cost: F64 = 0.0, steps: Int = 0 }

Length is Ordered

pub fn Length.of_edge(cost: F64) -> Length { Length { cost, steps: 1 } }

pub fn Length.plus(self, other: Length) -> Length {
  Length { cost: @cost + other.cost, steps: @steps + other.steps }
}

pub fn Length.times(self, factor: Int) -> Length {
  Length { cost: @cost * F64(factor), steps: @steps * factor }
}

pub fn Length.scaled(self, ratio: Ratio) -> Length {
  Length { cost: ratio.of_cost(@cost), steps: ratio.of_count(@steps) }
}

// Gives the order that `sort_by` would, but two sorts by an Int are several times faster on a long
// list. They're stable, so the first settles the second's ties.
pub inline fn sort_shortest_first<T>(edit items: [T], length_of: pure fn(T) -> Length) {
  items.sort_by_int(item => length_of(item).steps)

  // Floats that aren't negative are in the same order as their bits, once -0 has lost its sign.
  items.sort_by_int(item => Int(length_of(item).cost.abs().bits()))
}
