# handles
This Stet package counts the handles and borders of a triangle surface, finds short loops around them, and cuts each component open into one disk. It can also close stray tunnels. Use it before you flatten a surface, or to repair a scan.

## Cutting a surface open
From this folder, make a program and add the package to it:

```sh
stet new ../try_handles tool empty
cd ../try_handles
stet add "$OLDPWD" geometry/handles
```

Put this in src/main.stet:

```stet
import geometry/handles { Mesh, Surface, Triangle }

fn main() {
  // The smallest torus, which has 7 vertices.
  var triangles = List<Triangle>()
  for i in 0..7 {
    triangles.push([i, (i + 1) % 7, (i + 3) % 7])
    triangles.push([i, (i + 3) % 7, (i + 2) % 7])
  }

  surface = Surface(Mesh { vertex_count: 7, triangles })  // This fails if it isn't a surface.
  Console.print("{surface.handle_count()} handle, {surface.border_count()} borders")

  cut = surface.cut()
  for ring in cut.loops { Console.print("loop {ring.vertices}") }
  Console.print("the disk's border is {cut.opened.components[0].borders[0]}")
}
```

Then `stet run` prints:

```text
1 handle, 0 borders
loop [1, 0, 2]
loop [2, 0, 4]
the disk's border is [0, 1, 7, 4, 10, 12, 11, 9, 8, 2]
```

For a longer example, run `stet run demo/main.stet` in this folder. It uses the edges' lengths as costs, repairs a surface, and places the new vertices.

## The calls
In this folder, `stet doc ./handles.stet` prints every call and type, with its fields.

**`Surface(mesh)`** accepts borders, several components, unused vertices and mixed winding. It tells you each component's handles and borders, and which triangles are wound against their component's first. It refuses a pinched or one-sided mesh with a `Fault` that names the place.

**`surface.cut()`** returns the `loops`, the `seam` of edges that were cut, the `opened` surface, and the `origins` of its vertices in your mesh. Each handle gets two loops, and each border but a component's costliest is a loop too. Your triangles keep their order and winding.

**`surface.cut_sparing(spared)`** keeps the seam off a list of edges, such as a label's, though it may pass through their ends. The loops keep off them too, except on a border. Name each by its two vertices, in either order. It fails with `BadEdge` if a pair isn't an edge, and with `NoSeam` if every seam would cut a spared edge. That refusal lists a few edges to stop sparing in one component, so try again until none is refused:

```stet
fn cut_sparing_most(surface: Surface, take spared: List<(Int, Int)>) -> Cut {
  loop {
    return surface.cut_sparing(spared) catch NoSeam(refusal) {
      freed = Set.of(refusal.edges)
      spared.retain(((a, b)) => not freed.has((min(a, b), max(a, b))))
      continue
    }
  }
}
```

**`surface.repair(limit)`** closes each *small loop*, which is one that goes around a handle and costs no more than the limit. A border isn't one, and nor is the only neck between two parts. It cuts along the cheapest and caps each side with a fan of triangles around a new centre, until none is left. A loop may run along a border or a cap's rim, but never through a centre. You get the `repaired` surface, its `origins` and the `tunnels` that were closed. An infinite limit closes every handle.

In those calls, each edge costs 1. **`cut_by`, `cut_sparing_by` and `repair_by`** take your own costs as a last argument, such as `(a, b) => distance(points[a], points[b])`. They ask once for every edge, spared or not, and fail with `BadCost` if a cost is negative, infinite or NaN.

## What's proved, and what's only tested
The proofs say what's true of an answer or a refusal. They don't show that a call ends or doesn't panic, and they don't rule out a needless `BadCost` or `NoSeam`. The calls that take costs are proved with this project's cost functions, but no proof depends on what the costs are.

**These are proved:**
- A mesh is accepted exactly when each triangle has three different vertices that exist, no edge or vertex is pinched, and the triangles can all be wound alike. A refusal reports the first of those kinds of fault, at a place that really shows it.
- The components are the mesh's connected pieces, and the borders are separate rings that have every border edge. Reversing the triangles that were found to be flipped winds them all alike.
- Each of a cut's loops is a closed path along its component's edges, and visits no vertex twice. A border's loop is that border. No handle's loop can shrink away or be made from the other loops, even with the borders filled in.
- Replacing each opened vertex by its origin gives back exactly your triangles, and your vertices keep their numbers. The seam lists each cut edge once, with its two copies, and gluing those joins all the copies of each vertex and nothing else.
- The seam has no edge that you spared. If you spare none, or only border edges, a cut that `cut_sparing` returns is exactly `cut`'s.
- A list fails with `BadEdge` exactly when a pair isn't an edge, and the error has the first such pair, as you wrote it. A `NoSeam` lists only edges that you spared in its component, sorted and each once, with the lower vertex first.
- A repair fails with `BadLimit` exactly when the limit is negative or NaN, and `repair` fails in no other way.

**These are checked on every call,** which panics rather than break one. Some proofs rely on that, and the checks use the count of handles, which is only tested.
- Each border closes into a ring, and a seam edge's two copies differ.
- A cut has the right number of loops, and opens each component into one disk.
- A repair is a surface with your components and borders, and one handle fewer for each tunnel. Dropping its caps and replacing each vertex by its origin gives back your triangles, and your vertices keep their numbers.
- No tunnel's reported cost is over the limit, and an infinite limit leaves no handle.

**These are only tested,** mostly against a slow, plain model on random surfaces:
- The count of handles is right, and every closed path can be made from the loops. The calls that describe a surface report what was found, in the documented order.
- The loops have the right costs and order, leave out the costliest border, and are as short as "Limits" says. They run along the seam or a border, and the seam has no dead ends but a sphere's.
- `NoSeam` comes only when there's no seam. Freeing its edges opens the component, and none of them is needless. They don't depend on the costs, and a list's order and repeats make no difference.
- A list with no edge, or only border edges, is never refused, and gives the usual cut with your own costs too.
- A repair closes only small loops, the cheapest first, and leaves none. Its tunnels and caps are as documented.
- Just the bad costs are refused, and a bad limit or pair is refused before any cost is asked for.
- No mesh makes a call panic, unless it runs out of memory.

## Limits
**A cut's loops are short, but needn't be the shortest.** On a closed component, they cost no more in total than any full set that keeps off the spared edges and whose loops all pass through its first triangle's first vertex. On a closed ladder or grille, they cost at most three times as much as a loop around each hole and one around a bar beside it. Long loops can still happen in these places, so use a repair to find every small tunnel:
- Where handles are packed in three dimensions, as in a foam, or join distant places, some loops have hundreds of edges.
- In a narrow neck between two stretches of border, a tunnel's loop may run half way around that border. With many such tunnels, the loops' length, the time and the memory can grow as n².
- A few handles among many may get long loops, mostly if the costs vary widely, the holes are long slots, or a vertex has over 64 edges.

**A cut is usually quick.** Two million triangles take about 5 seconds and 1 GB, or 20 seconds if they're numbered at random. Sparing edges, or being refused, takes about as long. Where many loops crowd together, it takes about twice as long on a ladder or a grille, and 3 to 6 times as long on a foam or with very long slots.

**A repair is slow if the limit is large or many edges are free,** since its time depends on how many vertices are within half the limit of each other. On a million triangles, a limit of a few edges takes from 2 seconds to about a minute. A limit of 300 took 2 minutes, and an infinite one took 21. A repair may also overlook a small loop, by a chance of 1 in 2^128 for each that it tries.

**Every vertex takes memory, used or not.** A huge `vertex_count` isn't refused, so one from a damaged file can run the program out of memory.

NOTES.md has the finer rules. To work on the package, start with AGENTS.md.
