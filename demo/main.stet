// A program that uses the package. It cuts a doughnut open along short loops, closes its tunnel,
// and then shows how a Möbius strip is refused.

import handles { Mesh, Repair, Surface, Triangle }
import math { tau }

data Point { x: F64, y: F64, z: F64 }

fn distance(a: Point, b: Point) -> F64 {
  ((a.x - b.x).powi(2) + (a.y - b.y).powi(2) + (a.z - b.z).powi(2)).sqrt()
}

fn mean(points: [Point]) -> Point {
  count = F64(points.size)
  Point {
    x: points.sum(point => point.x) / count,
    y: points.sum(point => point.y) / count,
    z: points.sum(point => point.z) / count,
  }
}

// A copy goes where its origin is, and a centre goes in the middle of its loop.
fn repaired_points(repair: Repair, points: [Point]) -> List<Point> {
  var placed = repair.origins.map(origin => origin.map(vertex => points[vertex]))
  for tunnel in repair.tunnels {
    middle = mean(tunnel.vertices.map(vertex => points[vertex]))
    for centre in tunnel.centres { placed[centre] = middle }
  }

  placed.map(point => point else panic("each centre belongs to a tunnel"))
}

// A tube of radius 1, bent around a circle of radius 3. It's made of rings of points.
fn doughnut(rings: Int, ring_size: Int) -> (List<Point>, List<Triangle>) {
  var points = List<Point>(), triangles = List<Triangle>()
  for ring in 0..rings {
    for step in 0..ring_size {
      turn = tau * F64(ring) / F64(rings)
      tilt = tau * F64(step) / F64(ring_size)
      radius = 3.0 + tilt.cos()
      points.push(Point { x: radius * turn.cos(), y: radius * turn.sin(), z: tilt.sin() })

      (here, next) = (ring * ring_size, (ring + 1) % rings * ring_size)
      next_step = (step + 1) % ring_size
      triangles.push([here + step, next + step, next + next_step])
      triangles.push([here + step, next + next_step, here + next_step])
    }
  }

  (points, triangles)
}

fn main() {
  (points, triangles) = doughnut(24, 12)
  surface = Surface(Mesh { vertex_count: points.size, triangles })
  Console.print("Doughnut: handles {surface.handle_count()}, borders {surface.border_count()}")

  cut = surface.cut_by((a, b) => distance(points[a], points[b]))
  for ring in cut.loops {
    Console.print("  A loop of {ring.vertices.size} edges is {ring.cost.to_fixed(2)} long.")
  }

  // Anything that's kept for each vertex carries over to the opened mesh through `origins`.
  opened_points = cut.origins.map(vertex => points[vertex])
  outline = cut.opened.components[0].borders[0]
  Console.print(
    "  Cutting {cut.seam.size} edges turns {points.size} points into {opened_points.size}."
  )
  Console.print("  That leaves a disk with {outline.size} edges on its border.")

  repair = surface.repair_by(7.0, (a, b) => distance(points[a], points[b]))
  placed = repaired_points(repair, points)
  for tunnel in repair.tunnels {
    radius = distance(placed[tunnel.centres[0]], points[tunnel.vertices[0]]).to_fixed(2)
    Console.print("  A tunnel {tunnel.cost.to_fixed(2)} around gets two caps of radius {radius}.")
  }

  Console.print("  That leaves {placed.size} points and {repair.repaired.handle_count()} handles.")

  strip = Mesh {
    vertex_count: 5,
    triangles: [[0, 1, 2], [1, 2, 3], [2, 3, 4], [3, 4, 0], [4, 0, 1]],
  }

  _ = Surface(strip) catch fault { Console.print("Möbius strip: {fault}") }
}
