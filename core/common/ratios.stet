// Lets a threshold be named once, and applied exactly to both counts and costs.

pub data Ratio { numerator: Int, denominator: Int }

// This rounds down.
pub fn Ratio.of_count(self, count: Int) -> Int { count * @numerator / @denominator }

// It divides first, so that a cost only overflows if the answer does.
pub fn Ratio.of_cost(self, cost: F64) -> F64 { F64(@numerator) / F64(@denominator) * cost }

expect Ratio { numerator: 3, denominator: 8 }.of_count(10) == 3
expect Ratio { numerator: 3, denominator: 2 }.of_cost(1e308) == 1.5 * 1e308
