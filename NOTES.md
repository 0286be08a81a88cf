# Notes

## Open questions about the spec
- **A sphere has no loops, so trimming its seam leaves nothing, and yet it has to open into a disk.** The disk wins: a closed component with no handles is slit along the cheapest two edges that meet. That slit's two tips are the only dead ends that a seam ever has. (One edge wouldn't do, since no vertex would be doubled and the triangles would stay joined.)
- **Does "orientable" mean that the triangles are already wound alike?** It's taken to mean only that they could be. Mixed winding is accepted and kept, and the caller is told which triangles disagree.
- **What's a short loop around a border?** It's taken to be the border itself, which needs no cutting. A component's costliest border gets no loop, since it's the sum of the others, so the loops stay independent.
- **How short is "short"?** The loops come from the two trees, as the spec says, and needn't be the shortest that exist.
- **Must a small tunnel get a small loop even in a narrow neck between borders?** It usually does, but not always (README.md says when). On a ribbon two squares wide, 2,000 tunnels that touch its border get loops of 20 million edges in all, and take 0.5 GB. A sure answer needs a search from each handle, which is slower than the spec's two trees, and its loops might not all fit in one seam.
- **Should a huge `vertex_count` be refused?** It isn't, since the spec sets no limit. A cut takes about 45 bytes for each vertex, used or not, so a count from a damaged file can run the program out of memory.

## Rules that must always hold
1. The counts of handles and borders are right.
2. I get exactly two loops for each handle. Each is a closed path along my edges, and none can shrink away or be made from the others.
3. Each component opens into one disk with one border.
4. Cutting loses nothing: gluing the paired seam edges gives me back my mesh.
5. The seam has no dead ends, apart from a sphere's slit.
6. A pinched or one-sided mesh is refused, and the place that's named really shows the fault. No sound mesh is refused.

## Other rules
- A mesh with several faults is refused for the first kind in this order: a bad corner, a pinched edge, a pinched vertex, one-sidedness.
- A mesh with no triangles is a surface with no components.
- Two triangles on the same three vertices, and with no other neighbors, are a sphere.
- If a component's costliest borders tie, the one with the lowest vertex gets no loop.
- A border edge is free to the seam, which never cuts it, but its cost counts in a loop that runs along it.
- Of paths that cost the same, the one with fewer edges is preferred. Loops that cost the same are listed that way too.
- Costs so large that four times their sum overflows still give a sound cut, but its loops needn't be short, and their `cost` may be infinite.
- The same mesh and costs always give the same cut.
- Asking about a triangle that the mesh doesn't have is the caller's mistake, and panics as a bad index does.
