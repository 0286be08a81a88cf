# Notes

## Open questions about the spec
None.

## Rules that must always hold
1. The counts of handles and borders are right.
2. I get exactly two loops for each handle. Each is a closed path along my edges, and none can shrink away or be made from the others.
3. Each component opens into one disk with one border.
4. Cutting loses nothing: gluing the paired seam edges gives me back my mesh.
5. The seam has no dead ends but the two tips of a sphere's slit. A sphere is a closed component with no handles, and it's slit along the cheapest two edges that meet and aren't spared.
6. A pinched or one-sided mesh is refused, and the place that's named really shows the fault. No sound mesh is refused.
7. A repair leaves no small loop, however narrow the neck or uneven the costs, and closes nothing but small loops. A small loop is a closed path along edges that visits no vertex twice and no cap's centre, costs no more than the limit, and wouldn't divide its component even with every border filled in. Overlooking one by a chance of 1 in 2^128 is exact enough.
8. A repair is a sound surface with my components and my borders, and exactly one handle fewer for each tunnel listed.
9. Dropping a repair's caps and replacing each vertex by its origin gives back exactly my triangles.
10. No edge that I spare is in the seam, whatever the costs.
11. If I spare no edge, or only border edges, I get exactly the cut that I'd get with no list.
12. On a closed ladder or grille, the loops cost at most three times the known set, with or without my own costs. That set has a loop around each hole, and one around a rung or a bar beside it.
13. A list of spared edges is refused with `NoSeam` exactly when every seam would cross it, and the first component where that's so is named. Spared edges may surround others, so long as the seam needn't get in or out.
14. Freeing the edges that a refusal lists lets that component open, and none of them is needless.

## Other rules
**Surfaces**
- A mesh with no triangles is a surface with no components.
- Two triangles on the same three vertices, and with no other neighbors, are a sphere.
- Asking about a triangle that the mesh doesn't have is the caller's mistake, and panics as a bad index does.

**Costs**
- A border edge is free to a seam, which never cuts it, but its cost counts in any loop that runs along it.
- Of paths or loops that cost the same, the one with fewer edges is preferred, so a cut lists it first and a repair closes it first. Any other tie is settled by a fixed choice, so the same call always gives the same answer.

**Cuts**
- If a component's costliest borders tie, the one with the lowest vertex gets no loop.
- Costs so large that four times their sum overflows still give a sound cut, but its loops needn't be short, and their `cost` may be infinite.
- A bad cost is reported ahead of `NoSeam`.

**Repairs**
- Loops whose costs are within rounding of each other may be closed in either order, and one within rounding of the limit may be closed or left.
- Loops whose costs overflow are closed only under an infinite limit, after the others and in any fixed order, and their `cost` is infinite.
- Closing a loop gives each of its vertices one copy, and an edge's copies cost what it did.
- When a loop splits a vertex that's on a border, the copy on the border keeps the number, so a repair's borders are the same lists as the original's. They stay open.
- A repaired surface doesn't remember its centres, so a second repair may pass through those of the first.
