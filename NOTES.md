# Notes

## Open questions about the spec
- Rules 9 and 16 clash if a vertex is moved far away beside one that's already far off in another direction, so that all three sides of their face are 1e12 cells long. But for its unit, that's the same mesh as an ordinary face with a cluster of twins at one corner. Rule 9 is kept there, so the ground counts as twins. Should it be?
- Does the 5% bound cover a pipe whose rings are so short that their faces are under four times as long as they're thick? It's taken to be an evenly shaped mesh, with no bound.

## Rules that must always hold
1. A source reads exactly zero, wherever it lies.
2. No vertex is farther than going straight from a source to a corner of its face, and then along edges.
3. A place is unreachable exactly when no faces join it to a source.
4. A route never jumps: each point shares a face with the next, and the last is the source that's read at its start.
5. A walk never jumps or leaves the surface: it goes the length that was asked for, or else says what stopped it.
6. No distance is shorter than the straight line through space to its source, except by rounding.
7. No route is longer than a way downhill along edges to its source, except by rounding.
8. A face with no area that closes a crack doesn't change where a walk goes.
9. Moving a vertex off its exact twin by rounding alone changes neither why a walk stops nor, beyond rounding, where it ends. README.md says what twins are.
10. No point of the surface is closer to a given point than the place that's found for it, except by rounding.
11. A place reads the same distance however it's written, except by rounding. A vertex reads its own.
12. No place is farther than the straight line to a source on its own face, or than the way through one of that face's corners, except by rounding.
13. Within a limit, a place reads what it would without one, except by rounding.
14. No distance that's given is more than the limit.
15. The list of vertices within a limit has each of them once, and no others.
16. Moving one vertex far away doesn't change a walk that touches none of that vertex's faces, except by rounding.
17. Distances and routes cross an edge of three or more faces as accurately as an edge of two.

## Other rules
- A field with a limit gives none for any place that isn't within it, and doesn't say whether that place is unreachable. An unreachable place isn't within even an infinite limit.
- A limit is on distances, and not on the lengths of routes. A route may be longer than the limit, or stray beyond it, and needn't be the one that a whole spread gives.
- A limit and the list's order compare distances exactly as they're given. Two that differ by rounding aren't equal.
- If both the limit and the sources are bad, it's the limit that's refused.
- A walk stops at a border only when going on would leave the surface. So it may follow a straight border, and graze the corner of a hole.
- A walk stops at a junction, where no way is straight ahead. Distances and routes go straight over it, into any of its faces.
- A walk goes through a vertex by the way that leaves the same angle on both sides.
- Distances and nearest sources are approximate. On a pipe of long faces or a disk that's cut into a fan, of up to 1,024 sides, readings and routes are within 5%. Other meshes have no promised bound. README.md gives the worst errors seen.
- Distances and routes pass between faces that share only a vertex. A walk stays on the faces that it can reach by turning over edges.
- A source may be listed twice, and a place then goes by its first index, however it's written. Otherwise a source is always its own nearest, even if another is at the same point. Other ties go to whichever front came first.
- To tell whether two places are the same, sources and readings take a fraction along an edge to 14 decimal places, and count a weight that rounds to zero there as zero.
- A route begins and ends at places as the caller wrote them. If one is written as a `:face` but lies on its rim, the route may have a step of no length there, to get to or from another face.
- A walk from a `:face` place uses its direction's shadow on that face's plane. From a vertex, an edge or a face with no area, it takes the closest direction on any face at that point, which may be along a crease. Its path begins with steps of no length if it has to cross faces with no area to get there. A direction that points straight off the surface is refused.
- A face has no area if its thickness is under 1e-12 of its length, or is under 1e-6 and within the rounding of its coordinates. On a mesh that has twins, nor has one that's no thicker than twins may be apart.
- A walk that starts on a border and heads out has length zero, and stops with `:border`.
- A `:face` place in a face that names a vertex twice becomes the `:edge` or `:vertex` that's at the same point, and a path from it begins there.
- A walk that misses a vertex by less than 1e-9 radians passes through it. On a mesh that has twins, so does one that misses by less than 1e-13 of its face's largest coordinate.
- A walk takes a cluster of twins to be at the one whose coordinates have the fewest digits, or else the lowest number. Its `points` are still at the positions that were given.
- On a mesh that has twins, angles that differ by no more than their rounding could cause, up to 1e-4 radians for each edge, count as equal. So a border that's bent by that much is straight.
- A walk is `:stuck` once it has taken six steps in a row for each face of the mesh, each no more than a billionth of its face. It's also `:stuck` if it has taken a million steps plus six for each face, and at its average rate would need more than ten times that to finish. That holds even if a border lies farther on, and the caller doesn't choose the limit.
- A place's weights may be off by 1e-6, and are then corrected. An `:edge` place at either end of its edge becomes that `:vertex`.
- The two ends of an `:edge` in a path may be in either order.
- A walk may be turned beside an edge that's barely too long for twins, and rounding may add up along a walk, despite rule 9. README.md gives both limits.
- Despite rule 17, an edge of more than 64 faces may be crossed less accurately, unless only slivers lie between it and the source. README.md says what slivers are.
