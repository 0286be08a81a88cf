# handles
A Stet package that counts the handles and borders of a triangle surface, finds short loops around them, and cuts each component open into one disk. Use it before flattening a surface, or to find stray tunnels in a scan.

## Using it
Add this folder to your project with `stet add DIR geometry/handles`.

```stet
import geometry/handles { Mesh, Surface, Triangle }

fn main() {
  // The smallest torus, which has 7 vertices.
  var triangles = List<Triangle>()
  for i in 0..7 {
    triangles.push([i, (i + 1) % 7, (i + 3) % 7])
    triangles.push([i, (i + 3) % 7, (i + 2) % 7])
  }

  surface = Surface(Mesh { vertex_count: 7, triangles })  // This fails if it isn't a surface.
  Console.print("{surface.handle_count()} handle, {surface.border_count()} borders")

  cut = surface.cut()
  for ring in cut.loops { Console.print("loop {ring.vertices}") }
  Console.print("the disk's border is {cut.opened.components[0].borders[0]}")
}
```

demo/main.stet is a longer example, which uses the edges' lengths as their costs. Build it with `stet build demo/main.stet -o tmp/demo`.

| Call | What it does |
|-|-|
| `Surface(mesh)` | Examines a mesh, or fails with a `Fault`. The mesh may have borders, several components, unused vertices and mixed winding. |
| `surface.handle_count()`, `.border_count()` | The totals for the whole surface. |
| `surface.components` | Each component's `handle_count`, and its `borders` as rings of vertices. |
| `surface.component_of(triangle)` | The component that a triangle is in. |
| `surface.is_flipped(triangle)` | Whether a triangle is wound against the first one in its component. |
| `surface.cut()` | Returns a `Cut`, with a cost of 1 for each edge. |
| `surface.cut_by((a, b) => cost)` | The same with your own costs. It fails with `BadCost` if one is negative, infinite or NaN. |

| A `Cut` has | Which is |
|-|-|
| `loops` | Two loops for each handle, and each border but a component's costliest. Each has its `component`, what it's `around`, its `vertices` and its `cost`. A component's cheapest come first, so look there for stray tunnels. |
| `seam` | The edges that were cut. Each has its `ends` in your mesh, and the two `copies` that it became. The seam has no dead ends, except that a sphere is slit along two edges. |
| `opened` | A `Surface` with a disk for each component. `opened.mesh` has your triangles, in the same order and winding. Your vertices keep their numbers, and the extra copies come after them. |
| `origins` | The vertex of yours that each opened vertex came from. `cut.origins.map(v => points[v])` carries positions over. |

| A `Fault` is | And names |
|-|-|
| `:no_such_vertex`, `:repeated_vertex` | A triangle and the vertex. |
| `:pinched_edge` | An edge, and three triangles that have it. |
| `:pinched_vertex` | A vertex, and two of its triangles that aren't joined around it. |
| `:one_sided` | A ring of triangles that form a Möbius strip. |

## How it works
A shortest-path tree spans the vertices, and a second tree spans the triangles without crossing it. Each edge that's in neither closes a loop. The trees are then grown again from those edges, which lie on the handles, and each component keeps the cheaper set of loops.

The loops are short, but needn't be the shortest. On a closed component they cost no more in total than any full set that passes through its first triangle's first vertex. Isolated tunnels usually get tight loops. In a dense lattice, some loops go around many cells.

Examining and cutting two million triangles took about 5 seconds and 1 GB. The time grows as n log n, plus the length of the loops.

## What's proved, and what isn't
**Proved,** for calls that return:
- Replacing each opened vertex by its origin gives back exactly your triangles, and your vertices keep their numbers.
- Both copies of each seam edge come from that edge's two ends.
- In a mesh that's accepted, each triangle has three different vertices that exist. If a mesh is refused for a missing or repeated vertex, or for a pinched edge, the place that's named really shows the fault.

**Checked on every call:** the opened mesh has as many components as yours, and each has one border and no handles. If that ever failed, the call would panic.

**Only tested,** against a plain model, on random surfaces and on small meshes:
- The counts of handles and borders, which the check above relies on too.
- The number of loops, and that they're simple, independent and as short as is said above.
- The seam has no dead ends, and gluing its pairs, with no help from `origins`, restores your mesh.
- Every pinched or one-sided mesh is refused, and no sound one is. The places that are named for a pinched vertex and a one-sided surface show the fault.
- A bad cost is refused, and no mesh makes `Surface` or a cut panic.

test/large.stet also cuts large meshes of several awkward kinds. NOTES.md has the questions that the spec left open.
