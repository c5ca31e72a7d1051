# Reviews

## 2027-01-08, at 20faf5f

### Bug: a distance across a junction can be many times too long

The vertices are 0 (-10, 0, 0), 1 (10, 0, 0), 2 (0, 1, 0), 3 (0, -1, 0) and 4 (0, 0, 1). The faces are
[0, 1, 2] and [1, 0, 3], which lie flat, and [0, 1, 4], a fin that stands on the edge between them.

| Call | Right answer | What it gives |
|-|-|-|
| `distances_from([2]).distance(3)` | 2 | 10.05 |
| `distances_near([2], 5.0).vertices()` | [2, 3] | [2] |
| `distances_from([2, 0]).nearest_source(3)` | 2 | 0, which is five times as far |

The straight line from vertex 2 to vertex 3 is on the surface and is 2 long, and adding a face can't
lengthen it. No bound on accuracy is promised, but SPEC.md says that wide angles are coped with, README.md
allows three faces to an edge, and NOTES.md says that distances pass through junctions. Without the fin,
all three answers are right. With it, the field contradicts itself: the route from vertex 3 is 2 long, and
`:face(1, [0.0005, 0.0005, 0.999])`, which is 0.001 from that vertex, reads 1.999. With vertices 0 and 1
at x = ±100 the distance is 100.005, and at ±2 it's 2.24.

It also happens on a double-sided mesh, and there the routes are wrong too. Take `sheared(20, 3.0)` from
tests/shapes.tests, and append each face again, reversed. From vertex 220, vertex 274 is 3 away, but reads
15.49 and has a route of 12.86. A limit of 5.01 lists 22 vertices and not 63. The single-sided sheet is
exact.

### Named gaps that could hurt, for the owner to decide

1. **Errors among slivers go far beyond the 45% that README.md reports.** Take a flat disk with vertex i of
   1,024 at (cos, sin) of 2πi/1024, and faces [0, i, i + 1]. From `:edge(0, 128, 0.5)`, vertex 65 is 0.076
   away, but its reading and its route are both 0.382. A limit of 0.2 lists 1 of the 63 vertices that are
   that near. On a closed can of 128 sides, readings were up to 22% out.
2. **Reading with a limit can take minutes where a whole spread takes half a second.** To the grid of the
   ticket's case 7, add a vertex at (350, -1000, 0) and a face that joins it to vertices 350 and 351. Spread
   from vertex 350 with a limit of 10, and read 300 places on that face that are within 3.1 of the source.
   That took 153 s, against 0.5 s for a whole spread and the same readings. The answers were the same.
   README.md says to use a `Field` for such places, but no call says which they are.
3. **Rounding decides the order of ties in the list.** In case 7, the vertices at (342, 344) and (342, 356)
   are both 10 away. They read 9.999999999999998 and 9.999999999999996, so the higher number comes first.
   That's so for 47 neighboring pairs of the 317. NOTES.md allows it, but a caller who expects the ticket's
   "equal distances go by lower vertex number" on a regular mesh won't get it.

### Tried, with nothing more found

- 4,000 meshes: grids, terrains, globes, cans, pipes, cones, tori and fans, some with cracks, repeated
  faces, F32 coordinates or an offset of millions. Each had 1 to 40 sources, 300 places, and four limits
  that were exactly a reading. Limited readings and lists always equalled a whole spread's, and limited
  routes were no longer. Rule 6 of NOTES.md held, and so did rule 12's bound through a corner. Paths'
  points and lengths agreed with their places, and nothing panicked.
- Accuracy on 18 kinds of shape, against Dijkstra's algorithm over finely divided edges.
- `route_between` against a whole spread's route, for 18,000 close pairs. It was at most 4.6% longer.
- 2,800 closest points, against a search of every face.
- About 400,000 walks with known ends, on folded and cracked sheets scaled from 1e-9 to 1e9. I couldn't
  reproduce the turn beside a very short edge that README.md describes.
- Limits on eight meshes of a million faces, and from 2,000 sources. Spreading and listing took under a
  tenth of the time of a whole spread.
