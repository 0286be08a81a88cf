import sim
import tasks

test "a loop too few or too many is caught" {
  sim.allow_panics(1)
  handle = Loop { component: 0, around: :handle, vertices: [0, 1, 2], cost: 3.0 }
  border = Loop { ..handle, around: :border }
  components = [Component { handle_count: 1, borders: [[0, 1, 2], [3, 4, 5]] }]
  check_counts([handle, border, handle], components)

  loops: List<Loop> = each(
    [handle, border],
    [handle, handle],
    [handle, border, border],
    [handle, handle, handle, border],
  )
  expect tasks.isolated(() => check_counts(loops, components)) fails tasks.StopReport { .. }
}
