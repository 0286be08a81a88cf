import random
import ../../test/helpers/inputs
import ../../test/helpers/model
import ../../test/helpers/shapes
import ../fixtures { shell_of, sides_through }

// Walks at random, never turning straight back, until it meets its own path. Returns that loop.
fn random_ring(shell: Shell, edit rng: random.Rng) -> List<Int> {
  var path: List<Int> = [shell.sides[rng.below(3)].from]
  loop {
    ends = shell.sides_from(path[path.size - 1]).map(side => shell.end_of(side))
    onward = ends.filter(end => not shell.is_centre(end) and end != path.get(path.size - 2))
    next = onward[rng.below(onward.size)]
    if path.find(next) is some(at) { return path[at..] }
    path.push(next)
  }
}

test "a loop's fingerprint is blank just when it would divide its component" (seed: u32) {
  mesh = inputs.random_surface(seed)
  shell = shell_of(mesh, (_, _) => 1.0)
  prints = SidePrints(shell)
  var rng = random.new(seed)
  for _ in 0..10 {
    ring = random_ring(shell, edit rng)
    expect prints.of_ring(sides_through(shell, ring)).is_blank()
      != model.goes_around_handle(mesh, ring)
  }
}

test "closing a row blanks every other row, and leaves a tunnel's loops alone" {
  var mesh = shapes.torus(8, 4)
  shapes.add_tunnel(edit mesh, 16, 22)
  var shell = shell_of(mesh, (_, _) => 1.0), prints = SidePrints(shell)
  rows = [0, 1, 2, 3].map(y => sides_through(shell, List.filled_by(8, x => 8 * y + x)))
  mouth = sides_through(shell, [8, 9, 17])
  expect rows.all(row => not prints.of_ring(row).is_blank())

  centres = shell.close(rows[0]).centres
  prints.follow_closing(shell, rows[0], centres)
  expect rows.all(row => prints.of_ring(row).is_blank())
  expect not prints.of_ring(mouth).is_blank()
}
