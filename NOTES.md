# Notes

## Open questions about the spec
None.

## Rules that must always hold
1. The counts of handles and borders are right.
2. I get exactly two loops for each handle. Each is a closed path along my edges, and none can shrink away or be made from the others.
3. Each component opens into one disk with one border.
4. Cutting loses nothing: gluing the paired seam edges gives me back my mesh.
5. The seam has no dead ends, apart from a sphere's slit.
6. A pinched or one-sided mesh is refused, and the place that's named really shows the fault. No sound mesh is refused.
7. A repair leaves no small loop, however narrow the neck or uneven the costs, and closes nothing but small loops. A small loop is a closed path along edges that visits no vertex twice and no cap's centre, costs no more than the limit, and wouldn't divide its component even with every border filled in.
8. A repair is a sound surface with my components and my borders, and exactly one handle fewer for each tunnel listed.
9. Dropping a repair's caps and replacing each vertex by its origin gives back exactly my triangles.
10. No edge that I spare is in the seam, whatever the costs.
11. If I spare no edge, or only border edges, I get exactly the cut that I'd get with no list.
12. On a closed ladder or grille, the loops cost at most three times the known set, with or without my own costs. That set has a loop around each hole, and one around a rung or a bar beside it.
13. A list of spared edges that leaves no seam is refused, and none of them is ever cut instead.
14. Freeing the edges that a refusal lists lets that component open, and none of them is needless.

## Other rules
- A closed component with no handles is slit along the cheapest two edges that meet and aren't spared, so that it opens into a disk. That slit's two tips are the only dead ends that a seam ever has.
- "Orientable" means only that the triangles could be wound alike. Mixed winding is accepted and kept, and the caller is told which triangles disagree.
- The loop around a border is the border itself. A component's costliest border gets no loop, since it's the sum of the others.
- A cut's loops needn't be the shortest that exist.
- A cut's loops needn't be short in a narrow neck between borders, even around a small tunnel.
- A huge `vertex_count` isn't refused. Every vertex takes memory, used or not, so a count from a damaged file can run the program out of memory.
- A mesh with several faults is refused for the first kind in this order: a bad corner, a pinched edge, a pinched vertex, one-sidedness.
- A mesh with no triangles is a surface with no components.
- Two triangles on the same three vertices, and with no other neighbors, are a sphere.
- If a component's costliest borders tie, the one with the lowest vertex gets no loop.
- A border edge is free to the seam, which never cuts it, but its cost counts in a loop that runs along it.
- Of paths that cost the same, the one with fewer edges is preferred. Loops that cost the same are listed that way too.
- Costs so large that four times their sum overflows still give a sound cut, but its loops needn't be short, and their `cost` may be infinite.
- The same mesh and costs always give the same cut.
- A spared edge is named by its two vertices, in either order. The list's order and any repeats make no difference.
- The seam may pass through a spared edge's ends. A loop never runs along a spared edge, unless that's on a border, and its cost is the sum of its edges' usual costs.
- A pair that isn't an edge is refused before any cost is asked for. The error has the first such pair, as it was written.
- A spared edge's cost is asked for and refused like any other's. A bad cost is reported ahead of `NoSeam`.
- `NoSeam` is only for a list that every seam would cross, and names the first component where that's so. Spared edges may surround others, so long as the seam needn't get in or out.
- The edges that `NoSeam` lists are few, but needn't be the fewest. They're the same whatever the costs.
- Asking about a triangle that the mesh doesn't have is the caller's mistake, and panics as a bad index does.
- A repair closes the cheapest small loop, then the cheapest on the surface that results, and so on. Ties go to fewer edges, and then by a fixed choice. Only sums within rounding of each other, or of the limit, may go either way.
- A repair tells that a loop divides its component by a fingerprint, and so may overlook a small loop by a chance of 1 in 2^128. That's exact enough for rule 7.
- A small loop may touch a border or run along it, at those edges' usual cost, and may run along an earlier cap's rim. An edge's copies cost what it did.
- Closing a loop gives each of its vertices one copy, and each side a fan of triangles around a new centre. The borders stay open.
- An infinite limit closes every handle. A negative or NaN limit is refused before any cost is asked for.
- The same mesh, costs and limit always give the same repair.
- When a loop splits a vertex that's on a border, the copy on the border keeps the number, so a repair's borders are the same lists as before.
- Loops whose costs overflow are closed only under an infinite limit, after the others and in any fixed order, and their `cost` is infinite.
- A repaired surface doesn't remember its centres, so a second repair may pass through those of the first.
