import handles { Loop, SeamEdge }
import ./inputs
import ./shapes

// The torus's vertices are in rows of 4, so 0-1-2-3 and 4-5-6-7 go the same way around.
fn verdict(spoil: fn(edit Cut)) -> Text? {
  surface = Surface(shapes.torus(4, 5))
  var cut = surface.cut()
  spoil(edit cut)
  broken_rule(surface, cut, (_, _) => 1.0)
}

fn loops_along(rings: [List<Int>]) -> List<Loop> {
  rings.map(vertices => Loop { component: 0, around: :handle, vertices, cost: F64(vertices.size) })
}

test "a sound cut passes" (seed: u32) {
  surface = Surface(inputs.random_surface(seed))
  cut = surface.cut_by((a, b) => inputs.random_cost(seed, a, b))
  expect broken_rule(surface, cut, (a, b) => inputs.random_cost(seed, a, b)) is none
}

test "bad loops are caught" {
  expect verdict((edit cut) => { _ = cut.loops[0].vertices.pop() }) == "closed loops"
  expect verdict((edit cut) => { _ = cut.loops.pop() }) == "number of loops"
  expect verdict((edit cut) => cut.loops[0].cost = 3.0) == "costs"

  // The second loop repeats the first, runs beside it, or can shrink away.
  second: List<Int> = each([0, 1, 2, 3], [4, 5, 6, 7], [8, 9, 13, 12])
  expect verdict((edit cut) => cut.loops = loops_along([[0, 1, 2, 3], second]))
    == "independent loops"
}

test "a bad seam is caught" {
  expect verdict((edit cut) => cut.seam.clear()) == "loops in the seam"

  spur = SeamEdge { ends: (0, 5), copies: [(0, 5), (0, 5)] }
  expect verdict((edit cut) => cut.seam.push(spur)) == "dead ends"
  expect verdict((edit cut) => cut.seam[0].copies[1] = cut.seam[0].copies[0])
    == "seam on the border"
  expect verdict((edit cut) => {
    (a, b) = cut.seam[0].copies[0]
    cut.seam[0].copies[0] = (b, a)
  }) == "gluing"
}
