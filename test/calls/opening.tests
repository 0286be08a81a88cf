import handles { Mesh, Surface }
import ../helpers/inputs
import ../helpers/model
import ../helpers/shapes
import ../helpers/soundness { expect_sound_opening }

test "a random surface opens into disks, which glue back together" (seed: u32) {
  mesh = inputs.random_surface(seed)
  expect_sound_opening(mesh, Surface(mesh).cut())
  expect_sound_opening(mesh, Surface(mesh).cut_by((a, b) => inputs.random_cost(seed, a, b)))
  for cost in [0.0, F64.max_value()] {
    expect_sound_opening(mesh, Surface(mesh).cut_by((_, _) => cost))
  }
}

test "so does every surface on five vertices" {
  for mesh in inputs.small_meshes() {
    if model.is_orientable_surface(mesh) { expect_sound_opening(mesh, Surface(mesh).cut()) }
  }
}

test "the smallest sphere opens into two triangles that share an edge" {
  cut = Surface(shapes.pillow()).cut()
  expect cut.opened.mesh == Mesh { vertex_count: 4, triangles: [[0, 1, 2], [2, 1, 3]] }
  expect cut.origins == [0, 1, 2, 0]
}

test "a disk is left as it is" {
  mesh = shapes.sheet(3, 3)
  expect Surface(mesh).cut().opened.mesh == mesh
}

test "a torus opens into a square" {
  cut = Surface(shapes.torus(5, 7)).cut()
  expect cut.opened.mesh.vertex_count == 6 * 8
  expect cut.opened.components[0].borders[0].size == 2 * (5 + 7)
}

test "the same mesh and costs give the same cut" (seed: u32) {
  surface = Surface(inputs.random_surface(seed))
  first = surface.cut()
  again = Surface(surface.mesh).cut_by((_, _) => 1.0)
  expect first.loops == again.loops and first.seam == again.seam
  expect first.opened.mesh == again.opened.mesh and first.origins == again.origins
}

test "unused vertices keep their numbers, and an opened surface needs no more cutting" {
  cut = Surface(Mesh { ..shapes.torus(4, 6), vertex_count: 30 }).cut()
  expect cut.seam.size == 10 and cut.opened.mesh.vertex_count == 41
  expect cut.origins[24..30] == [24, 25, 26, 27, 28, 29]

  again = cut.opened.cut()
  expect again.loops.is_empty() and again.seam.is_empty() and again.opened.mesh == cut.opened.mesh
}
