# Reviews

## 2027-01-09, at 4f0afed: no bug found
The library was called from a throwaway program, and judged by a separate model that uses exact homology and no fingerprints.

**What was tried**
- 19,700 random surfaces, with tunnels, holes, hubs, several components, mixed winding and shuffled numbers. The costs were equal, zero, tied, tiny or spread over 40 powers of ten. Each got a cut, a cut with spared edges and a repair. The model checked the loops, seams and disks, that each of 2,500 `NoSeam`s was right, and that each of 24,600 tunnels was the cheapest at its turn, with none left.
- 6,000 more with costs up to the largest float, and 6,000 random heaps of triangles. None panicked or hung.
- About 12,000 sheets, tubes and tori with small tunnels, sparing patches that miss the usual cut's loops or its seam. The handles' loops grew by at most half in total. On 500,000 triangles, sparing 10% to 100% of the edges off the usual seam took at most 1.1 times as long as a usual cut.
- Shapes made from voxels, of 0.5 to 2.5 million triangles: a noisy shell, foam, a gyroid, a wire grid and a ladder. Cuts took under 6 seconds. A foam of a million triangles and 16,000 handles was repaired in 3 to 17 seconds, with limits of 4 to 8 edges.
- README.md's three examples, in a new project that added the package with `stet add`.

**Known gaps that could hurt a user, for the owner to decide.** README.md or NOTES.md allows each of them.
1. **A label around a hole is refused.** On a 5 by 5 sheet without the triangle [14, 15, 21], sparing the edges of the middle 3 by 3 squares gives `NoSeam { component: 0 }`. No seam exists, so that's right. But a face with eye holes is such a label, and the error doesn't say which edges are in the way.
2. **A large limit, or free edges, makes a repair take minutes.** On a plain 400 by 400 torus, `repair` with an infinite limit took 142 seconds to close the one handle, where a cut takes 0.5. With every cost 0, a limit of 0 took 118 seconds. An infinite limit took about 3 minutes on 900,000 triangles of foam.
3. **A cut's loops can be long where there are many handles, even with no border.** On a closed wire grid of 74 by 74 cells, a loop around a cell needs about 30 edges, but a tenth of the loops had 245 or more, and the longest had 1,482.
4. **In narrow necks, the loops' length grows as n².** A sheet of 80,000 by 1 squares with a small tunnel every 20 has 176,000 triangles. Its loops had 160 million edges, which is over 1 GB. The owner has accepted this.
5. **Unused vertices take memory.** Cutting one triangle with a `vertex_count` of 100 million took nearly 7 GB, and a count of 10^12 ended the program. The owner has accepted this too.
