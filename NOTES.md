# Notes

README.md explains the words that are used here, such as place, piece, junction, sliver and twin.

## Rules that must always hold
1. A source reads exactly zero, wherever it lies.
2. A place is unreachable exactly when no faces join it to a source.
3. No vertex is farther than going straight from a source to a corner of its face, and then along edges. Except by rounding, no place is farther than the straight line to a source on its own face or the way through one of that face's corners, and none is nearer than the straight line through space to its source.
4. A place reads the same distance however it's written, except by rounding. A vertex reads its own.
5. Distances and routes cross a junction as accurately as a fold. The exception is an edge of more than 64 faces, unless only slivers lie between it and the source.
6. Within a limit, a place reads what it would without one, except by rounding. No distance that's given is more than the limit, and the list of vertices has each one that's within it once, and no others.
7. A route never jumps: each point shares a face with the next, and the last is the source that's read at its start. It's no longer than a way downhill along edges to that source, except by rounding.
8. A walk never jumps or leaves the surface: it goes the length that was asked for, or else says what stopped it.
9. These change neither why a walk stops nor, beyond rounding, where it ends. README.md gives the limits of the last two, under Twins.
   - Closing a crack with a face that has no area.
   - Moving a vertex off its exact twin by rounding alone.
   - Moving one vertex far away, if the walk touches none of that vertex's faces.
10. No point of the surface is closer to a given point than the place that's found for it, except by rounding.

## Other rules

### Places and sources
- A place's weights may be off by 1e-6, and are then corrected. An `:edge` place at either end of its edge becomes that `:vertex`.
- A `:face` place in a face that names a vertex twice becomes the `:edge` or `:vertex` that's at the same point, and a path from it begins there.
- To tell whether two places are the same, sources and readings take a fraction along an edge to 14 decimal places, and count a weight that rounds to zero there as zero.
- A source may be listed twice, and a place then goes by its first index, however it's written. Otherwise a source is always its own nearest, even if another is at the same point. Other ties go to whichever front came first.

### Distances and routes
- Distances and routes pass between faces that share only a vertex. A walk stays on the faces that it can reach by turning over edges.
- A route begins and ends at places as the caller wrote them. If one is written as a `:face` but lies on its rim, the route may have a step of no length there, to get to or from another face. The two ends of any other `:edge` in a path may be in either order.
- A limit is on distances, which it and the list's order compare exactly as they're given, so two that differ by rounding aren't equal. An unreachable place isn't within even an infinite limit. A route may be longer than the limit, or stray beyond it, and needn't be the one that a whole spread gives.
- If both the limit and the sources are bad, it's the limit that's refused.

### Walks
- A walk from a `:face` place uses its direction's shadow on that face's plane. From a vertex, an edge or a face with no area, it takes the closest direction on any face at that point, which may be along a crease. Its path begins with steps of no length if it has to cross faces with no area to get there. A direction that points straight off the surface is refused.
- A walk stops at a border only when going on would leave the surface. So it may follow a straight border, and graze the corner of a hole. One that starts on a border and heads out has length zero, and stops with `:border`.
- A walk goes through a vertex by the way that leaves the same angle on both sides. It passes through one that it misses by less than 1e-9 radians or, on a mesh that has twins, by less than 1e-13 of its face's largest coordinate.
- A face has no area if its thickness is under 1e-12 of its length, or is under 1e-6 and within the rounding of its coordinates. On a mesh that has twins, nor has one that's no thicker than twins may be apart.
- A walk takes a cluster of twins to be at the one whose coordinates have the fewest digits, or else the lowest number. Its `points` are still at the positions that were given.
- On a mesh that has twins, angles that differ by no more than their rounding could cause, up to 1e-4 radians for each edge, count as equal. So a border that's bent by that much is straight.
- A walk is `:stuck` once it has taken six steps in a row for each face of the mesh, each no more than a billionth of its face. It's also `:stuck` if it has taken a million steps plus six for each face, and at its average rate would need more than ten times that to finish. That holds even if a border lies farther on, and the caller doesn't choose the limit.
