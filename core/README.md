# How the package works
AGENTS.md has the map of the folders. This page follows each job through its modules, each of which begins with a comment that says more.

## Examining a surface (surface/)
`examine`, in anatomy.stet, checks the corners (mesh), finds the edges, looks for pinched vertices (fans), winds each component (orientation) and traces the borders (components). The handles are then counted by Euler's formula. topology.stet defines the terms that the claims use.

## A cut (cut/)
A *terrain* is a surface with a cost on each edge. A shortest-path tree spans its vertices, and a *cotree* spans the triangles without crossing it (trees, ruler). The cotree takes the edges that would close the costliest loops, and each edge that's in neither closes one that's kept (loops, independence). The tree keeps off any spared edges, and the cotree starts with them.

plan.stet grows those trees up to three times, and each component keeps its cheapest set of loops:
1. The first grows from the borders, or from one vertex.
2. The second grows from the first's leftover edges, which lie on the handles.
3. The third is only for a *crowded* component, where many loops take the same long way around. In crowded/, gather.stet has a *survey* find short loops one by one, and keeps those that fit in one seam as a *bundle*. The tree starts from those.

The edges outside the cotree are then trimmed of dead ends (seam), and the mesh is split along the rest (opening).

The time grows as n log n, plus the length of the loops that are tried. A ladder of 1.1 million triangles took 4 seconds and 0.4 GB, and one four times as long took 18 seconds and 1.5 GB.

## A refusal (sparing/)
sparing.stet turns the caller's pairs into edges, or fails with `BadEdge`. no_seam.stet then tells whether they leave room for a seam. If they don't, it plans a seam that cuts few of them, and lists those in a `NoSeam`.

## A repair (repair/)
A *shell* is the surface with its borders filled in, and each of its edges is two *sides*. Each side gets a fingerprint, so that a loop's cancel out if it would divide its component (side_prints). Every other loop passes one of a set of *roots*. A search finds the shortest from each root (side_search), and a queue closes the shortest of them all (tunnels). checks.stet then checks the result.

A loop that's closed is certain to go around a handle, and only a chance match of fingerprints can hide one. They're drawn from a SHA-256 hash of the mesh and its costs, so it isn't feasible to build a mesh that suits them.

These times are for a torus of a million triangles with 20,000 tunnels, whose own two loops have 710 edges. Its edges cost from 1 to 1.8, and a finite limit took about 0.4 GB.

| Limit | 4 | 10 | 30 | 100 | 300 | Infinite |
|-|-|-|-|-|-|-|
| Time | 2 s | 10 s | 13 s | 22 s | 2 minutes | 21 minutes |

The time stops growing once every handle is closed. If a handle is as large as the mesh, an infinite limit takes 30 to 100 times as long for ten times the triangles. With a limit of a few edges, a million triangles took about 10 seconds with their numbers shuffled, and 25 if each tunnel also joined two far places. The slowest that was found took 67 seconds with a limit of 8, and had all of its tunnels between two vertices of 250,000 edges each.

## What a cut and a repair share (common/)
Both use graphs, costs and lengths, and both search for the loops near a vertex. A cut works on edges and a repair on sides, so these names come in pairs. The file in the last column says why each pair differs.

| | A cut's | A repair's | See |
|-|-|-|-|
| A search | `EdgeSearch` | `SideSearch` | common/loop_search.stet |
| A fingerprint | `EdgePrint` | `SidePrint` | common/fingerprints.stet |
| A loop that was found | `EdgeLoop` | `SideLoop` | repair/side_search.stet |
| What counts as a hub | `cut_hub_threshold` | `repair_hub_threshold` | common/hubs.stet |

A caller only sees a `Loop` or a `Tunnel`, which list vertices. `loop` is a keyword, so a variable that holds any kind of loop is called `ring`.
