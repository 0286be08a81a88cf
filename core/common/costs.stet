// Collects the caller's cost for each edge, and checks a limit on a loop's cost.

import ../surface/edges { Edge }

// A cost that's negative, infinite or NaN, with which "cheapest" would mean nothing.
pub data BadCost { ends: (Int, Int), cost: F64 }

BadCost is Shown {
  fn text(self) -> Text {
    "edge {@ends.0}-{@ends.1} costs {@cost}, but a cost has to be finite and not negative"
  }
}

// The costs of a call that takes none.
pub fn unit_costs(edges: [Edge]) -> List<F64> { List.filled(edges.size, 1.0) }

pub fn collect_costs(edges: [Edge], cost_of: fn(Int, Int) -> F64) -> List<F64> {
  var costs = List<F64>()
  for edge in edges {
    cost = cost_of(edge.low, edge.high)
    if not (cost.is_finite() and cost >= 0.0) { fail BadCost { ends: (edge.low, edge.high), cost } }
    costs.push(cost)
  }

  costs
}

// A limit that's negative or NaN.
pub data BadLimit { limit: F64 }

BadLimit is Shown {
  fn text(self) -> Text { "the limit is {@limit}, but a limit has to be 0 or more" }
}

pub fn check_limit(limit: F64) {
  if limit.is_nan() or limit < 0.0 { fail BadLimit { limit } }
}
