# Reviews

## 2027-01-09, at 4f0afed: no bug found
The library was called from a throwaway program, and judged by a separate model that uses exact homology and no fingerprints.

**What was tried**
- 19,700 random surfaces, with tunnels, holes, hubs, several components, mixed winding and shuffled numbers. The costs were equal, zero, tied, tiny or spread over 40 powers of ten. Each got a cut, a cut with spared edges and a repair. The model checked the loops, seams and disks, that each of 2,500 `NoSeam`s was right, and that each of 24,600 tunnels was the cheapest at its turn, with none left.
- 6,000 more with costs up to the largest float, and 6,000 random heaps of triangles. None panicked or hung.
- About 12,000 sheets, tubes and tori with small tunnels, sparing patches that miss the usual cut's loops or its seam. The handles' loops grew by at most half in total. On 500,000 triangles, sparing 10% to 100% of the edges off the usual seam took at most 1.1 times as long as a usual cut.
- Shapes made from voxels, of 0.5 to 2.5 million triangles: a noisy shell, foam, a gyroid, a wire grid and a ladder. Cuts took under 6 seconds. A foam of a million triangles and 16,000 handles was repaired in 3 to 17 seconds, with limits of 4 to 8 edges.
- README.md's three examples, in a new project that added the package with `stet add`.

**Known gaps that could hurt a user, for the owner to decide.** README.md or NOTES.md allows each of them.
1. **A label around a hole is refused.** On a 5 by 5 sheet without the triangle [14, 15, 21], sparing the edges of the middle 3 by 3 squares gives `NoSeam { component: 0 }`. No seam exists, so that's right. But a face with eye holes is such a label, and the error doesn't say which edges are in the way.
2. **A large limit, or free edges, makes a repair take minutes.** On a plain 400 by 400 torus, `repair` with an infinite limit took 142 seconds to close the one handle, where a cut takes 0.5. With every cost 0, a limit of 0 took 118 seconds. An infinite limit took about 3 minutes on 900,000 triangles of foam.
3. **A cut's loops can be long where there are many handles, even with no border.** On a closed wire grid of 74 by 74 cells, a loop around a cell needs about 30 edges, but a tenth of the loops had 245 or more, and the longest had 1,482.
4. **In narrow necks, the loops' length grows as n².** A sheet of 80,000 by 1 squares with a small tunnel every 20 has 176,000 triangles. Its loops had 160 million edges, which is over 1 GB. The owner has accepted this.
5. **Unused vertices take memory.** Cutting one triangle with a `vertex_count` of 100 million took nearly 7 GB, and a count of 10^12 ended the program. The owner has accepted this too.

## 2027-01-09, at 0b002d6: one bug found
This looked where the review above didn't. The library was called from throwaway projects that added it with `stet add`.

### Bug: on a closed ladder or grille, a cut's loops, time and memory grow as n²
**Input.** The surface of a ladder made of unit cubes, given to `cut_by` with each edge's length as its cost. It has two rails that are 3 by 3 thick and 6 apart, and a rung that's 2 by 2 thick every 4 cubes. It has no border. The code below builds it.

**Right answer.** Each handle needs a loop of 8 edges around a rung, and one of about 20 around the gap beside it. SPEC.md and README.md promise short loops, and such loops do fit in one seam, since `cut()` finds them on the same mesh. With 1,000 rungs, its loops are 33,000 long in all, by those same costs.

**What it did.** `cut_by`'s loops were 4,020,000 long, and 988 of the 999 handles had a loop of over 100 edges. The longest go twice the length of the ladder. Nothing warns the caller.

| Rungs | Triangles | `cut()`: edges in its loops | Time, memory | `cut_by`: edges in its loops | Time, memory |
|-|-|-|-|-|-|
| 100 | 27,176 | 2,920 | 0.02 s | 41,821 | 0.03 s |
| 1,000 | 271,976 | 28,820 | 0.4 s, 0.1 GB | 4,019,364 | 1 s, 0.2 GB |
| 4,000 | 1,087,976 | 115,039 | 1.6 s, 0.4 GB | 64,090,664 | 8 s, 1.6 GB |
| 8,000 | 2,175,976 | 230,287 | 3 s, 0.7 GB | 256,166,540 | 32 s, 5.7 GB |
| 16,000 | 4,351,976 | 462,396 | 8 s, 1.4 GB | No answer | Stopped at 200 s and 19 GB |

- **It doesn't need exact ties.** With each coordinate moved at random by up to 0.05, 1,000 rungs gave 1.6 million edges, and 4,000 gave 34 million. Several other proportions do it too, though many don't.
- **Sparing a small patch can set it off.** Take 1,000 rungs, with rails that are 2 by 2 thick and 10 apart. `cut_by`'s loops have 81,945 edges. Spare the 32 triangles at one tip, whose corners all have x ≤ 2 and y ≤ 2, and `cut_sparing_by`'s have 4,061,167. Short loops are still there, since the same list gives 45,287 when each edge costs 1.
- **Why it counts, though it's akin to gaps 3 and 4 above.** The loops needn't be the shortest, and README.md does warn of n² "in narrow necks". But what the owner accepted, and what README.md calls the worst case, is a narrow neck *between borders*. This mesh is closed, and at 4,000 rungs its loops are over 500 times as long as those that the package finds without costs.

```stet
fn is_solid(cube: [Int; 3], rungs: Int) -> Bool {
  [x, y, z] = cube
  is_rail = (0 <= y < 3 or 9 <= y < 12) and 0 <= z < 3
  is_rung = 3 <= y < 9 and 0 <= z < 2 and x % 4 < 2
  0 <= x < 4 * rungs - 2 and (is_rail or is_rung)
}

// Returns each vertex's position, and the mesh.
fn ladder(rungs: Int) -> (List<[Int; 3]>, Mesh) {
  var numbers = Map<[Int; 3], Int>(), triangles = List<Triangle>()
  for i in 0..4 * rungs * 36 {
    cube = [i / 36, i / 3 % 12, i % 3]
    for face in 0..6 {
      (axis, far) = (face / 2, face % 2)
      var beyond = copy cube
      beyond[axis] += 2 * far - 1
      if not is_solid(cube, rungs) or is_solid(beyond, rungs) { continue }
      var q = List<Int>()
      for (u, w) in [(0, 0), (1, 0), (1, 1), (0, 1)] {
        var point = copy cube
        point[axis] += far
        point[(axis + 1) % 3] += u
        point[(axis + 2) % 3] += w
        q.push(numbers.get_or_insert(point, numbers.size))
      }

      if far == 0 { q.reverse() }
      triangles.extend([[q[0], q[1], q[2]], [q[0], q[2], q[3]]])
    }
  }

  (numbers.keys(), Mesh { vertex_count: numbers.size, triangles })
}
```

### What else was tried, with no bug found
- Every set of inner edges was spared on eight small meshes, from a two-triangle sphere to the 7-vertex torus with up to two holes. That's 2.9 million lists, and each got `NoSeam` exactly when a brute-force search found no seam.
- 5,000 random surfaces went through a chain of repairs and cuts, each on the last one's result, and so did one of a million triangles. None panicked, and an opened mesh needed no further cut.
- On those random surfaces, scaling the costs and the limit by 2^-1000, 2^-30 or 2^900 changed no resulting mesh. Costs of -0.0 kept the loops in order. README.md's bound on a closed component's loops held in all 2,400 cases where it applied, many of them with spared edges.
- Raising a repair's limit, or adding another component before a cut, changed only how ties were settled, and where a tunnel's loop starts and which way it runs.
- Cuts of about a million triangles took under 3 seconds on 30,000 small tori, on two plates joined by 10,000 pillars, and on a torus with 21,000 holes. On that torus, the holes doubled the length of the handle's loops. Repairs of those and of a ladder, with limits of 4 to 9, were as quick. The slowest repair took 13 seconds, with 8,000 tunnels beside a vertex of 80,000 free edges.
- `stet release` passed on a copy of the package, and on a program that uses it.
