import random
import ../../test/helpers/inputs
import ../../test/helpers/model
import ../fixtures { shell_of }

test "choosing the roots again after every loop closes the same loops" (seed: u32) {
  // These costs all differ, so that no tie is broken another way.
  mesh = inputs.tangle(seed)
  var rng = random.new(seed)
  var shell = shell_of(mesh, (_, _) => F64(rng.below(1 << 40))), other = copy shell
  handles = model.counts(mesh).map(counts => counts.0)
  var closer = Closer { handles, search: SideSearch(F64.infinity()) }, rounds = 1
  while closer.close_some(edit shell, -1_000_000_000) == :stale_roots { rounds += 1 }
  expect rounds == handles.sum()

  tunnels = close_tunnels(edit other, handles, F64.infinity())
  expect closer.tunnels.map(tunnel => tunnel.cost) == tunnels.map(tunnel => tunnel.cost)
}
