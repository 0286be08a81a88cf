import random
import ../common/graphs { Graph }

test "a ruler agrees with walking along the path" (seed: u32) {
  // Each node hangs from one of the few before it, which makes the tree deep.
  var rng = random.new(seed)
  size = rng.between(1, 40)
  parents = List.filled_by(size - 1, edge => max(edge - rng.below(3), 0))
  costs = List.filled_by(size - 1, _ => F64(rng.below(1000)))
  forest = Forest(Graph(size, size - 1, edge => (parents[edge], edge + 1)))
  ruler = Ruler(forest, costs)
  for a in 0..size {
    for b in 0..size {
      path = forest.path(a, b)
      expect ruler.between(a, b)
        == Length { cost: path.sum(arc => costs[arc.edge]), steps: path.size }
    }
  }
}

test "a costly edge doesn't hide the cheap ones beyond it" {
  forest = Forest(Graph(4, 3, edge => (edge, edge + 1)))
  expect Ruler(forest, [F64.max_value(), 1.0, 2.0]).between(1, 3).cost == 3.0
}
