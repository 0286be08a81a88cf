import ../../test/helpers/shapes
import ../fixtures { shell_of }

// Searches a 5 by 7 torus from vertex 0, and returns the length and the vertices that were found.
fn found(limit: F64, budget: Int, is_open: fn(Int) -> Bool) -> (Length, List<Int>)? {
  shell = shell_of(shapes.torus(5, 7), (_, _) => 1.0)
  var search = SideSearch(limit)
  finding = search.run(shell, SidePrints(shell), 0, budget, is_open)
  sides = finding.loops.last()?.sides else []
  (try finding.least(), sides.map(side => shell.sides[side].from).sorted())
}

test "the shortest loop is found if it's within the limit" {
  expect found(5.0, 1000, _ => true) == (Length { cost: 5.0, steps: 5 }, [0, 1, 2, 3, 4])
  expect found(4.9, 1000, _ => true) is none
}

test "a search keeps to the open vertices" {
  expect found(9.0, 1000, vertex => vertex % 5 == 0)
    == (Length { cost: 7.0, steps: 7 }, [0, 5, 10, 15, 20, 25, 30])
}

test "the way from the root to a loop counts in the length, but isn't in the ring" {
  expect found(9.0, 1000, vertex => vertex == 0 or vertex == 5 or (10 <= vertex < 15))
    is some((Length { steps: 8, .. }, [5, 10, 11, 12, 13, 14]))
}

test "a search that runs out of budget says how long a loop has to be" {
  expect found(9.0, 6, _ => true) == (Length { cost: 2.0, steps: 2 }, [])
  expect found(9.0, 42, _ => true) == (Length { cost: 4.0, steps: 4 }, [])
}

test "a search keeps the shortest loop with each fingerprint" {
  // The diagonals go around both ways at once, in as many steps as a column.
  shell = shell_of(shapes.torus(5, 7), (_, _) => 1.0)
  var search = SideSearch(F64.infinity())
  finding = search.run(shell, SidePrints(shell), 0, 1000, _ => true)
  expect finding.loops.map(ring => ring.sides.size) == [7, 7, 5] and finding.horizon is none
}
