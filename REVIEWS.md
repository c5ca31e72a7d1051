# Reviews

## 2027-01-08, at 20faf5f

### Bug: a distance across a junction can be many times too long

The vertices are 0 (-10, 0, 0), 1 (10, 0, 0), 2 (0, 1, 0), 3 (0, -1, 0) and 4 (0, 0, 1). The faces are
[0, 1, 2] and [1, 0, 3], which lie flat, and [0, 1, 4], a fin that stands on the edge between them.

| Call | Right answer | What it gives |
|-|-|-|
| `distances_from([2]).distance(3)` | 2 | 10.05 |
| `distances_near([2], 5.0).vertices()` | [2, 3] | [2] |
| `distances_from([2, 0]).nearest_source(3)` | 2 | 0, which is five times as far |

The straight line from vertex 2 to vertex 3 is on the surface and is 2 long, and adding a face can't
lengthen it. No bound on accuracy is promised, but SPEC.md says that wide angles are coped with, README.md
allows three faces to an edge, and NOTES.md says that distances pass through junctions. Without the fin,
all three answers are right. With it, the field contradicts itself: the route from vertex 3 is 2 long, and
`:face(1, [0.0005, 0.0005, 0.999])`, which is 0.001 from that vertex, reads 1.999. With vertices 0 and 1
at x = ±100 the distance is 100.005, and at ±2 it's 2.24.

It also happens on a double-sided mesh, and there the routes are wrong too. Take `sheared(20, 3.0)` from
tests/shapes.tests, and append each face again, reversed. From vertex 220, vertex 274 is 3 away, but reads
15.49 and has a route of 12.86. A limit of 5.01 lists 22 vertices and not 63. The single-sided sheet is
exact.

### Named gaps that could hurt, for the owner to decide

1. **Errors among slivers go far beyond the 45% that README.md reports.** Take a flat disk with vertex i of
   1,024 at (cos, sin) of 2πi/1024, and faces [0, i, i + 1]. From `:edge(0, 128, 0.5)`, vertex 65 is 0.076
   away, but its reading and its route are both 0.382. A limit of 0.2 lists 1 of the 63 vertices that are
   that near. On a closed can of 128 sides, readings were up to 22% out.
2. **Reading with a limit can take minutes where a whole spread takes half a second.** To the grid of the
   ticket's case 7, add a vertex at (350, -1000, 0) and a face that joins it to vertices 350 and 351. Spread
   from vertex 350 with a limit of 10, and read 300 places on that face that are within 3.1 of the source.
   That took 153 s, against 0.5 s for a whole spread and the same readings. The answers were the same.
   README.md says to use a `Field` for such places, but no call says which they are.
3. **Rounding decides the order of ties in the list.** In case 7, the vertices at (342, 344) and (342, 356)
   are both 10 away. They read 9.999999999999998 and 9.999999999999996, so the higher number comes first.
   That's so for 47 neighboring pairs of the 317. NOTES.md allows it, but a caller who expects the ticket's
   "equal distances go by lower vertex number" on a regular mesh won't get it.

### Tried, with nothing more found

- 4,000 meshes: grids, terrains, globes, cans, pipes, cones, tori and fans, some with cracks, repeated
  faces, F32 coordinates or an offset of millions. Each had 1 to 40 sources, 300 places, and four limits
  that were exactly a reading. Limited readings and lists always equalled a whole spread's, and limited
  routes were no longer. Rule 6 of NOTES.md held, and so did rule 12's bound through a corner. Paths'
  points and lengths agreed with their places, and nothing panicked.
- Accuracy on 18 kinds of shape, against Dijkstra's algorithm over finely divided edges.
- `route_between` against a whole spread's route, for 18,000 close pairs. It was at most 4.6% longer.
- 2,800 closest points, against a search of every face.
- About 400,000 walks with known ends, on folded and cracked sheets scaled from 1e-9 to 1e9. I couldn't
  reproduce the turn beside a very short edge that README.md describes.
- Limits on eight meshes of a million faces, and from 2,000 sources. Spreading and listing took under a
  tenth of the time of a whole spread.

## 2027-01-08, a second review, at 38d7076

The code hasn't changed since the review above, so its findings stand. `rolled` and `sheet` are from
tests/shapes.tests. A pipe is `rolled(sides, 1, (a, z) => vec3(a.cos(), a.sin(), length * z))`. Its faces
run its whole length, as a CAD program would export them.

### Bug 1: on a pipe, a place gets a source that's 15 times as far as its nearest

Take a pipe of 128 sides and length 100. S is `:edge(0, 128, 0.25)`, T is `:edge(0, 128, 0.6)`, and P is
`:edge(48, 176, 0.25)`. P is level with S and 48 sides round from it, so they're 96 sin(π/128) = 2.356
apart. T is 35 farther along the pipe.

| Call | Right answer | What it gives |
|-|-|-|
| `distances_from_places([S, T]).read_at(P)` | 2.356, from source 0 | 35.08, from source 1 |
| The same field's `route_from(P)` | 2.356 long, to S | 35.08 long, to T |
| `distances_from_places([S]).read_at(P)` | 2.356 | 4.68 |
| `distances_near_places([S], 3.0).read_at(P)` | 2.356 | none |

No bound on accuracy is promised, and these errors are less than the pipe's long edges. But the package
contradicts itself: `route_between(P, S)` is 2.356 long, and so is the route in the field that reads 4.68.
README.md reports 30 to 45% for slivers, and its exception for a source that's nearest to no vertex doesn't
apply, since S is nearest to 128. Unlike the first review's disk, one source's routes are right here, and a
flat strip of such faces read exactly. With a length of 20, P still gets T, at 7.39. With the pipe cut into
8 rings, readings from one source were still 30% too long.

### Bug 2: a route's time grows with the square of the number of slivers

Take a pipe of n sides and length 20, and call `route_between` from `:edge(n / 4, n + n / 4, 0.5)` to
`:edge(0, n, 0.5)`. The route crosses a quarter of the faces, and its length is right.

| Sides | Faces | One route | A whole spread from its end |
|-|-|-|-|
| 1,024 | 2,048 | 0.5 s | 2 ms |
| 4,096 | 8,192 | 7 s | 5 ms |
| 16,384 | 32,768 | 84 s, in 600 MB | 23 ms |

It should take milliseconds. README.md gives 10 ms for a route across 2,000,000 faces, and says that
`route_between` takes as long as a spread if the places are far apart. On the largest pipe, a route from
the same start to vertex 0 takes 28 ms. On the two smaller ones I also timed `route_from`, which is as slow.
So is a flat strip, such as the wall of an extruded outline: 3.9 s on
`sheet(4096, 1, (x, y) => vec3(x * tau / 4096.0, 20.0 * y, 0.0))`, from `:edge(1024, 5121, 0.5)` to
`:edge(2048, 6145, 0.5)`.

### Bug 3: one distant vertex makes a mesh refuse every walk

Take a flat `sheet(10, 10, …)` of unit cells, and give its corner at (10, 10) a height of -3.4028235e38.
That's a usual "no data" value in a height map, and is well within the 1e100 that's allowed.

`walk(:vertex(12), vec3(1.0, 0.0, 0.0), 3.0)` goes over flat ground from (1, 1, 0), nowhere near that
corner, so it should finish at (4, 1, 0). It fails with `:bad_direction`, "that direction doesn't lead along
the surface". So did all 200 walks from random places, and the same on a sheet of 300 by 300. A height of
-1e14 is enough, and at -1e13 none is refused. The distance between those two points still reads 3.

By the letter of README.md's definition, all of the ground's vertices are then twins. But it says that twins
differ only by rounding, and these are whole cells apart.

### Named gaps that could hurt, for the owner to decide

1. **A source that's nearest to no vertex is lost close by.** README.md says that it's found from about
   three edges away. Take a pipe of 64 sides and length 100, with sources at 0.5, 0.1 and 0.9 along the edge
   from vertex 0 to vertex 64. `:edge(25, 89, 0.5)` is 2.45 from the first, but reads 40.08 from the second.
2. **Very wide angles cost far more accuracy and memory than README.md's figures suggest.** On
   `sheared(500, 40.0)`, from its middle, a vertex read 24 times its distance. Its 500,000 faces took 4.6 s
   and 1.3 GB to prepare, against 0.6 s and 140 MB for an uneven grid of that size.

### Tried, with nothing more found

- 30,000 walks on bumpy tori, Möbius strips and rough terrain, some with fins, against a separate model.
  Their ends, stops and headings matched. 10,000 more set off along an edge and were split at a vertex or an
  edge, and ended where the whole walk did.
- 54,000 readings and routes on 400 polygons with no inner vertices, as in a navigation mesh, against exact
  distances. None was too short. The worst reading was 26% too long, and the worst route 15%.
- Meshes of 500,000 faces: an uneven grid, a long tube and a globe. Errors didn't build up, and were under 0.6%.
- Renumbering the vertices of 150 meshes changed nothing. Changing their unit, from 1e-100 to 1e98, changed
  routes by up to 2% and readings by up to 0.03%.
- 100,000 sources on eight faces took 3 s to spread, and 4 ms a reading.
- Closest points on a globe of a million faces took under 2 ms each, from 0.01 to 1e9 from its center. At the
  very center they took 0.15 s.
