import sim
import tasks

test "a wrong count of handles, or a changed border, is caught" {
  sim.allow_panics(1)
  before = Component { handle_count: 2, borders: [[0, 1, 2]] }
  right = Component { ..before, handle_count: 1 }
  tunnels = [Tunnel { component: 0, cost: 3.0, vertices: [3, 4, 5], centres: [9, 10] }]
  check_components([before], [right], tunnels)

  after: List<Component> = each(
    [before],
    [Component { ..right, handle_count: 0 }],
    [Component { ..right, borders: [[0, 1, 8]] }],
    [right, right],
  )
  expect tasks.isolated(() => check_components([before], after, tunnels)) fails tasks.StopReport {
    ..,
  }
}

test "a changed, lost or stray triangle is caught" {
  sim.allow_panics(1)
  original = Mesh { vertex_count: 3, triangles: [[0, 1, 2]] }
  origins: List<Int?> = [0, 1, 2, 2, none]
  check_origins(Mesh { vertex_count: 5, triangles: [[0, 1, 3], [1, 0, 4]] }, origins, original)

  triangles: List<[Int; 3]> = each([[1, 0, 3]], [[0, 1, 4]], [], [[0, 1, 3], [1, 0, 2]])
  mesh = Mesh { vertex_count: 5, triangles }
  expect tasks.isolated(() => check_origins(mesh, origins, original)) fails tasks.StopReport { .. }
}

test "a tunnel over the limit, or a handle that an infinite limit left, is caught" {
  sim.allow_panics(1)
  after = [Component { handle_count: 1, borders: [] }]
  tunnels = [Tunnel { component: 0, cost: 3.0, vertices: [3, 4, 5], centres: [9, 10] }]
  check_tunnels(tunnels, after, 3.0)

  limit = each(2.5, F64.infinity())
  expect tasks.isolated(() => check_tunnels(tunnels, after, limit)) fails tasks.StopReport { .. }
}
