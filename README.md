# handles
A Stet package that counts the handles and borders of a triangle surface, finds short loops around them, and cuts each component open into one disk. Use it before flattening a surface, or to find stray tunnels in a scan.

## Using it
Add this folder to your project with `stet add DIR geometry/handles`.

```stet
import geometry/handles { Mesh, Surface, Triangle }

fn main() {
  // The smallest torus, which has 7 vertices.
  var triangles = List<Triangle>()
  for i in 0..7 {
    triangles.push([i, (i + 1) % 7, (i + 3) % 7])
    triangles.push([i, (i + 3) % 7, (i + 2) % 7])
  }

  surface = Surface(Mesh { vertex_count: 7, triangles })  // This fails if it isn't a surface.
  Console.print("{surface.handle_count()} handle, {surface.border_count()} borders")

  cut = surface.cut()
  for ring in cut.loops { Console.print("loop {ring.vertices}") }
  Console.print("the disk's border is {cut.opened.components[0].borders[0]}")
}
```

demo/main.stet is a longer example, which uses the edges' lengths as their costs. Build it with `stet build demo/main.stet -o tmp/demo`.

| Call | What it does |
|-|-|
| `Surface(mesh)` | Examines a mesh, or fails with a `Fault`. The mesh may have borders, several components, unused vertices and mixed winding. |
| `surface.handle_count()`, `.border_count()` | The totals for the whole surface. |
| `surface.components` | Each component's `handle_count`, and its `borders` as rings of vertices. |
| `surface.component_of(triangle)` | The component that a triangle is in. |
| `surface.is_flipped(triangle)` | Whether a triangle is wound against the first one in its component. |
| `surface.cut()` | Returns a `Cut`, with a cost of 1 for each edge. |
| `surface.cut_by((a, b) => cost)` | The same with your own costs. It fails with `BadCost` if one is negative, infinite or NaN. |

| A `Cut` has | Which is |
|-|-|
| `loops` | Two for each handle, and one for each border but a component's costliest. Each has its `component`, what it's `around`, its `vertices` and its `cost`. A component's cheapest come first, so look there for stray tunnels. |
| `seam` | The edges that were cut. Each has its `ends` in your mesh, and the two `copies` that it became. The seam has no dead ends, except that a sphere is slit along two edges. |
| `opened` | A `Surface` with a disk for each component. `opened.mesh` has your triangles, in the same order and winding. Your vertices keep their numbers, and the extra copies come after them. |
| `origins` | The vertex of yours that each opened vertex came from. `cut.origins.map(v => points[v])` carries positions over. |

| A `Fault` is | And names |
|-|-|
| `:no_such_vertex`, `:repeated_vertex` | A triangle and the vertex. |
| `:pinched_edge` | An edge, and three triangles that have it. |
| `:pinched_vertex` | A vertex, and two of its triangles that aren't joined around it. |
| `:one_sided` | A ring of triangles that form a Möbius strip. |

## How it works
A shortest-path tree spans the vertices, and a second tree spans the triangles without crossing it. The second takes the edges that would close the costliest loops, and each edge that's in neither closes one that's kept. The trees are then grown again from those edges, which lie on the handles, and each component keeps the cheaper set of loops.

The loops are short, but needn't be the shortest. On a closed component they cost no more in total than any full set whose loops all pass through its first triangle's first vertex. A component with borders has no such bound. Small tunnels usually get tight loops, but now and then one doesn't, so the cheapest loops may not show every tunnel. The worst case is a tunnel in a narrow neck between two stretches of border. If it touches one of them, or if the costs there vary widely, its loop may run half way around that border.

Examining and cutting two million triangles took about 5 seconds and 1 GB, or 20 seconds with their numbers shuffled. The time grows as n log n, plus the length of the loops that are tried. With many tunnels in narrow necks, that length can grow as n².

## What's proved, and what isn't
The claims are in handles.stet, and core/topology.stet, core/independence.stet and core/opening.stet define their terms. They're about calls that return or fail. It isn't proved that a call ends, or that it doesn't panic. `cut_by` is proved for the cost functions in this project, by a proof that holds for any list of costs.

**Proved:**
- A mesh is accepted exactly when each triangle has three different vertices that exist, no edge or vertex is pinched, and the triangles can all be wound alike. The winding that's found does that.
- The place that a refusal names really shows the fault, and the mesh has no fault of a kind that's earlier in the table above.
- The components are the mesh's connected pieces.
- Each loop around a handle is a closed path along its component's edges, and visits no vertex twice. Each loop around a border is one of its component's borders.
- No handle's loop can shrink away or be made from the other loops, even with the borders filled in. That is, no set of loops that includes it adds up to the outline of some triangles, where an edge that's used twice cancels out.
- Replacing each opened vertex by its origin gives back exactly your triangles, and your vertices keep their numbers.
- Gluing the seam's pairs, with no help from `origins`, puts together all the copies of each vertex and nothing else.
- The seam lists each edge that was cut, once. Both copies come from that edge's ends, and are on the opened mesh's border.

**Checked on every call,** which would panic if one failed. The proofs above rely on these checks.
- At most one border edge leaves a vertex, and each border ends where it began. From that it's proved that the borders are separate rings that have every border edge, so their number is right.
- A component has two loops for each handle that was counted, and one for each border but one.
- A seam edge's two copies are different edges.
- The opened mesh is a surface with as many components as yours, and each has one border and no handles.

**Only tested,** against a plain model, on random surfaces and on small meshes:
- The count of handles, which two of those checks rely on, and that every closed path can be made from the loops.
- The loops' costs, their order, that they're as short as is said above, and that ties go to fewer edges. The borders that get a loop are different ones, and the costliest is left out.
- The seam and the borders include every loop, and the seam has no dead ends but a sphere's.
- The order of the components, the direction of the borders, and that a component's first triangle isn't flipped.
- `component_of`, `is_flipped` and the two totals, which just read out what was found.
- A bad cost is refused, and no mesh makes `Surface` or a cut panic, unless it runs out of memory. Unused vertices take memory too.

test/large.stet also cuts large meshes of several awkward kinds, and checks their counts, loops, seams and gluing, and that the loops have at most twice the edges of a known set. NOTES.md has the questions that the spec left open.
