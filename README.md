# handles
A Stet package that counts the handles and borders of a triangle surface, finds short loops around them, and cuts each component open into one disk. It also closes stray tunnels. Use it before flattening a surface, or to repair a scan.

## Using it
Add this folder to your project with `stet add DIR geometry/handles`.

```stet
import geometry/handles { Mesh, Surface, Triangle }

fn main() {
  // The smallest torus, which has 7 vertices.
  var triangles = List<Triangle>()
  for i in 0..7 {
    triangles.push([i, (i + 1) % 7, (i + 3) % 7])
    triangles.push([i, (i + 3) % 7, (i + 2) % 7])
  }

  surface = Surface(Mesh { vertex_count: 7, triangles })  // This fails if it isn't a surface.
  Console.print("{surface.handle_count()} handle, {surface.border_count()} borders")

  cut = surface.cut()
  for ring in cut.loops { Console.print("loop {ring.vertices}") }
  Console.print("the disk's border is {cut.opened.components[0].borders[0]}")
}
```

demo/main.stet is a longer example, which uses the edges' lengths as their costs. Build it with `stet build demo/main.stet -o tmp/demo`.

| Call | What it does |
|-|-|
| `Surface(mesh)` | Examines a mesh, or fails with a `Fault`. The mesh may have borders, several components, unused vertices and mixed winding. |
| `surface.handle_count()`, `.border_count()` | The totals for the whole surface. |
| `surface.components` | Each component's `handle_count`, and its `borders` as rings of vertices. |
| `surface.component_of(triangle)` | The component that a triangle is in. |
| `surface.is_flipped(triangle)` | Whether a triangle is wound against the first one in its component. |
| `surface.cut()` | Returns a `Cut`, with a cost of 1 for each edge. |
| `surface.cut_by((a, b) => cost)` | The same with your own costs. It fails with `BadCost` if one is negative, infinite or NaN. |
| `surface.cut_sparing(spared)` | Returns a `Cut` whose seam has none of a list's edges, with a cost of 1 for each edge. It fails with `BadEdge` or `NoSeam`. |
| `surface.cut_sparing_by(spared, (a, b) => cost)` | The same with your own costs, which are asked for and refused as `cut_by`'s are, for spared edges too. |
| `surface.repair(limit)` | Returns a `Repair`, which closes each tunnel that's at most `limit` edges around. It fails with `BadLimit` if that's negative or NaN. |
| `surface.repair_by(limit, (a, b) => cost)` | The same with your own costs, which are asked for and refused as a cut's are, once the limit has passed. |

| A `Cut` has | Which is |
|-|-|
| `loops` | Two for each handle, and one for each border but a component's costliest. Each has its `component`, what it's `around`, its `vertices` and its `cost`. A component's cheapest come first. |
| `seam` | The edges that were cut. Each has its `ends` in your mesh, and the two `copies` that it became. The seam has no dead ends, except that a sphere is slit along two edges. |
| `opened` | A `Surface` with a disk for each component. `opened.mesh` has your triangles, in the same order and winding. Your vertices keep their numbers, and the extra copies come after them. |
| `origins` | The vertex of yours that each opened vertex came from. `cut.origins.map(v => points[v])` carries positions over. |

| A `Fault` is | And names |
|-|-|
| `:no_such_vertex`, `:repeated_vertex` | A triangle and the vertex. |
| `:pinched_edge` | An edge, and three triangles that have it. |
| `:pinched_vertex` | A vertex, and two of its triangles that aren't joined around it. |
| `:one_sided` | A ring of triangles that form a Möbius strip. |

## Keeping the seam off some edges
Name each edge by its two vertices, in either order. The list's order and any repeats make no difference.

```stet
// Keeps the seam off a label. `label` has the numbers of its triangles.
var spared = List<(Int, Int)>()
for triangle in label {
  [a, b, c] = surface.mesh.triangles[triangle]
  spared.extend([(a, b), (b, c), (c, a)])
}

cut = surface.cut_sparing(spared)
by_length = surface.cut_sparing_by(spared, (a, b) => distance(points[a], points[b]))
```

The seam has no spared edge, whatever the costs, though it may pass through one's ends. The loops keep off them too, and have their usual costs. Naming a border edge changes nothing, and a loop may still run along it. It takes about as long as any other cut.

| It fails with | If |
|-|-|
| `BadEdge` | A pair isn't an edge. Its `ends` are the first such pair, as you wrote it. No cost has been asked for. |
| `BadCost` | A cost is negative, infinite or NaN. |
| `NoSeam` | Every seam that would open its `component` has a spared edge. That happens if they make a band around a handle, wall one border or handle off from another, or leave a sphere no two edges that meet. Its `edges` are some that you could stop sparing. |

The component opens once you stop sparing all of a refusal's `edges`, and not if you go on sparing any one of them. They're few, but needn't be the fewest. For a label around a hole, they're a path that leads to it. They're sorted, each has its lower vertex first, and your costs make no difference to them. A refusal takes no longer than about one cut. It's for one component, so try again until none is refused:

```stet
// Spares as much of a list as the seam allows.
fn cut_sparing_most(surface: Surface, take spared: List<(Int, Int)>) -> Cut {
  loop {
    return surface.cut_sparing(spared) catch NoSeam(refusal) {
      freed = Set.of(refusal.edges)
      spared.retain(((a, b)) => not freed.has((min(a, b), max(a, b))))
      continue
    }
  }
}
```

## Repairing a scan
A *small loop* is a closed path along edges that visits no vertex twice, costs no more than the limit, and goes around a handle. A border isn't one, and nor is the only neck between two parts. A repair cuts along the cheapest small loop and caps both sides, each with a fan of triangles around a new centre. It then does the same on the surface that results, until none is left. Ties go to fewer edges. A loop may run along a border or a cap's rim, but never through a centre. An infinite limit closes every handle.

```stet
// Closes the tunnels that are at most 7 units around. `points` has each vertex's position.
repair = surface.repair_by(7.0, (a, b) => distance(points[a], points[b]))

// A copy goes where its origin is, and a centre goes in the middle of its loop.
var placed = repair.origins.map(origin => origin.map(vertex => points[vertex]))
for tunnel in repair.tunnels {
  middle = mean(tunnel.vertices.map(vertex => points[vertex]))
  for centre in tunnel.centres { placed[centre] = middle }
}

new_points = placed.map(point => point else panic("each centre belongs to a tunnel"))
new_triangles = repair.repaired.mesh.triangles
```

demo/main.stet does this, and has `distance` and `mean`.

| A `Repair` has | Which is |
|-|-|
| `repaired` | A `Surface` with your components and borders. Your triangles come first, in the same order and winding, and then the caps', which are wound like their component's first triangle. Your vertices keep their numbers, and the new ones come after them. |
| `origins` | The vertex of yours that each repaired vertex came from, or none if it's a centre. |
| `tunnels` | Those that were closed, by component and then in the order of closing. Each has its `component`, its `cost`, its loop's `vertices` in your numbers, and its two `centres`. A loop that passes two copies of one vertex names it twice. |

The time depends on how many vertices are within half the limit of each other, so free edges count as a large limit does. It stops growing once every handle is closed. These are for a torus of a million triangles with 20,000 tunnels, whose own two loops have 710 edges. Its edges cost from 1 to 1.8, and a finite limit took about 0.4 GB.

| Limit | 4 | 10 | 30 | 100 | 300 | Infinite |
|-|-|-|-|-|-|-|
| Time | 2 s | 10 s | 13 s | 22 s | 2 minutes | 21 minutes |

An infinite limit took 0.2 seconds for 10,000 such triangles and 16 seconds for 100,000. So expect 30 to 100 times as long for ten times the triangles, if a handle is as large as the mesh. With a limit of a few edges, a million triangles took about 10 seconds with their numbers shuffled, and 25 if each tunnel also joined two far places. The slowest that was found took 67 seconds with a limit of 8, and had all of its tunnels between two vertices of 250,000 edges each.

## How a cut works
A shortest-path tree spans the vertices, and a second tree spans the triangles without crossing it. The second takes the edges that would close the costliest loops, and each edge that's in neither closes one that's kept. The trees are then grown again from those edges, which lie on the handles, and each component keeps the cheaper set of loops. The first tree keeps off any spared edges, and the second starts with them.

If a component's loops are over half as long again as its seam and borders, they're *crowded*: many take the same long way around. Small searches all over that component then find short loops one by one, and keep those that fit in one seam. A third pair of trees is grown from them, and is used if its loops are the cheapest.

The loops are short, but needn't be the shortest. On a closed component they cost no more in total than any full set whose loops all pass through its first triangle's first vertex, and keep off any spared edges. A component with borders has no such bound. On a closed ladder or grille, they cost at most three times as much as a loop around each hole and one around a bar beside it, and usually about the same.

Long loops can still happen in these places, so the cheapest loops may not show every tunnel. A repair doesn't rely on them.
- **Where handles are packed in three dimensions,** as in a foam, or join places that are far apart. Only some of their short loops fit in one seam, and the rest can have hundreds of edges.
- **In a narrow neck between two stretches of border.** If a tunnel touches one of them, or if the costs there vary widely, its loop may run half way around that border. With many such tunnels, the loops' length, and the time and memory, can grow as n².
- **On a few handles among many,** since it's the total that's kept low. That's likelier if the costs vary widely from edge to edge, if the holes are long slots, or beside a vertex of over 64 edges.

Examining and cutting two million triangles took about 5 seconds and 1 GB, or 20 seconds with their numbers shuffled. The time grows as n log n, plus the length of the loops that are tried. Crowded loops make a cut take about twice as long on a ladder or a grille, and 3 to 6 times as long on a foam, or if the holes are a hundred times as long as they're wide. A ladder of 1.1 million triangles took 4 seconds and 0.4 GB, and one four times as long took 18 seconds and 1.5 GB.

## How a repair works
It fills in the borders, and gives each edge a 128-bit fingerprint, so that those of a loop cancel out if it would divide its component. Every other loop passes one of a set of roots. Dijkstra's search finds the shortest from each root, and a queue takes the shortest of them all.

A loop that's closed is certain to go around a handle. One that does could be overlooked if its fingerprints cancelled by chance, which is 1 in 2^128 for each loop that's tried. They're drawn from a SHA-256 hash of the mesh and its costs, so a repair is the same on every run, and it isn't feasible to build a mesh that suits them.

## What's proved, and what isn't
The proofs say what's true of an answer or a refusal. They don't show that a call ends, or that it doesn't panic. Nor do they rule out a needless `BadCost` or `NoSeam`. The calls that take your costs are proved with the cost functions in this project, but the proofs don't depend on what the costs are.

**Proved of a surface:**
- A mesh is accepted exactly when each triangle has three different vertices that exist, no edge or vertex is pinched, and the triangles can all be wound alike. Reversing the triangles that were found to be flipped does wind them alike.
- The place that a refusal names really shows the fault. If there are several kinds, a missing or repeated vertex is reported first, then a pinched edge, a pinched vertex and one-sidedness.
- The components are the mesh's connected pieces.
- The borders are separate rings that have every border edge, so their number is right.

**Proved of every cut,** with or without spared edges:
- Each loop around a handle is a closed path along its component's edges, and visits no vertex twice. Each loop around a border is one of its component's borders.
- No handle's loop can shrink away or be made from the other loops, even with the borders filled in. That is, no set of loops that includes it adds up to the outline of some triangles, where an edge that's used twice cancels out.
- Replacing each opened vertex by its origin gives back exactly your triangles, and your vertices keep their numbers.
- Gluing each seam edge's two copies together joins all the copies of each vertex, and nothing else.
- The seam lists each edge that was cut, once. Both copies come from that edge's ends, and are on the opened mesh's border.

**Proved of sparing edges:**
- The seam has no edge that you spared, whatever the costs.
- A list is refused with `BadEdge` exactly when one of its pairs isn't an edge, and the error has the first such pair.
- A `NoSeam` lists only edges that you spared in its component. They're sorted, and each is there once, with its lower vertex first. That they're enough, and that none is needless, is only tested.
- If you name no edge, or only border edges, a cut that `cut_sparing` returns is exactly `cut`'s.

**Proved of a repair:**
- It fails with `BadLimit` exactly when the limit is negative or NaN, and `repair` fails in no other way. Which tunnels it closes is only tested.

**Checked on every call.** A call panics rather than return an answer that breaks one of these, and some of the proofs above rely on that. The checks use the package's own count of handles, which is only tested.
- At most one border edge leaves a vertex, and each border ends where it began.
- A cut gives each component two loops for each handle, and one for each border but one.
- A seam edge's two copies are different edges.
- The opened mesh is a surface with as many components as yours, and each is a disk: it has one border and no handles.
- A repaired mesh is a surface with as many components as yours. Each has the same borders, and one handle fewer for each of its tunnels.
- Dropping a repair's caps and replacing each vertex by its origin gives back exactly your triangles, and your vertices keep their numbers.
- No tunnel's reported `cost` is over the limit, and an infinite limit leaves no handle.

**Only tested,** against a plain model, on random surfaces and on small meshes:
- The count of handles is right, and every closed path can be made from the loops.
- The loops have the right costs and order, and are as short as "How a cut works" says. Ties go to fewer edges. Each border but a component's costliest gets one loop.
- Every loop runs along the seam or a border, and so keeps off the spared edges inside the mesh. The seam has no dead ends but a sphere's.
- A list of spared edges is refused with `NoSeam` only if there's no seam, and the first such component is named. The list's order and repeats make no difference.
- Freeing the edges that a `NoSeam` lists opens its component, and none of them is needless. They're few, and don't depend on the costs.
- A list with no edge, or only border edges, is never refused. With your own costs it gives `cut_by`'s cut.
- The components are in the order of their first triangles. Those aren't flipped, and the borders run the way that they're wound.
- `component_of`, `is_flipped`, `handle_count` and `border_count` report what was found.
- A repair closes only small loops, and leaves none. It takes the cheapest first, and in a tie the one with fewer edges. The test undoes each repair a tunnel at a time, and searches every surface that it went through.
- Each tunnel has the right loop, cost, centres and place in the list, and the caps have the right shape and winding. Your triangles stay in their components, and a repair is the same on every run.
- A bad cost is refused, and a good one isn't. A bad limit or pair is refused before any cost is asked for.
- No mesh makes `Surface`, a cut or a repair panic, unless it runs out of memory. Unused vertices take memory too.

The claims are in handles.stet. Their terms are defined in core/, mostly in topology.stet, independence.stet, opening.stet, sparing.stet, no_seam.stet and checks.stet.

test/large_cuts.stet also cuts large meshes of several awkward kinds, and checks their counts, loops, seams and gluing, and that the loops have at most twice the edges of a known set. It does that with edges spared too, and checks the time of those cuts and of refusals. The bound on ladders and grilles is only tested: test/ladders.stet and test/grilles.stet cut large ones, and test/drawn_frames.stet draws their sizes, proportions and costs at random. test/large_repairs.stet repairs large meshes, and checks their tunnels, counts and time. NOTES.md has the rules that the spec left open.
