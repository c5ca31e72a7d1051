# Notes

## Open questions about the spec
- **Should two joined vertices count as one if they differ only by rounding?** Here they don't. The tiny faces between them have angles like any others, so a walk that starts at one, or hits it exactly, can be turned aside, even back from a border. `Mesh.new` could merge them, but then it wouldn't keep the positions that it was given.

## Rules that must always hold
1. A source is at distance exactly zero.
2. No vertex is farther than its shortest route along edges.
3. A vertex is marked unreachable exactly when no faces join it to a source.
4. A route never jumps: each point shares a face with the next, and the last is the nearest source.
5. A walk never jumps or leaves the surface: it goes the length that was asked for, or else says what stopped it.
6. No distance is shorter than the straight line through space to its source, except by rounding.
7. No route is longer than a way downhill along edges to its source, except by rounding.
8. A face with no area that closes a crack doesn't change where a walk goes.

## Other rules
- A walk stops at a border only when going on would leave the surface. So it may follow a straight border, and graze the corner of a hole.
- A walk stops at a junction, where no way is straight ahead. Distances and routes pass through.
- A walk goes through a vertex by the way that leaves the same angle on both sides.
- Distances and nearest sources are approximate, with no promised bound. README.md gives the worst errors seen.
- Distances and routes pass between faces that share only a vertex. A walk stays on the faces that it can reach by turning over edges.
- A source may be listed twice. A source is always its own nearest, even if another is at the same point. Other ties go to whichever front came first.
- A walk from a `:face` place uses its direction's shadow on that face's plane. From a vertex, an edge or a face with no area, it takes the closest direction on any face at that point, which may be along a crease. Its path begins with steps of no length if it has to cross faces with no area to get there. A direction that points straight off the surface is refused.
- A face has no area if its thickness is under 1e-12 of its length, or is under 1e-6 and within the rounding of its coordinates.
- A walk that starts on a border and heads out has length zero, and stops with `:border`.
- A `:face` place in a face that names a vertex twice becomes the `:edge` or `:vertex` that's at the same point, and a path from it begins there.
- A walk that misses a vertex by less than 1e-9 radians passes through it. Vertices that an edge of no length joins count as one.
- A walk is `:stuck` once it has taken six steps in a row for each face of the mesh, each no more than a billionth of its face. It's also `:stuck` if it has taken a million steps plus six for each face, and at its average rate would need more than ten times that to finish. That holds even if a border lies farther on, and the caller doesn't choose the limit.
- A place's weights may be off by 1e-6, and are then corrected. An `:edge` place at either end of its edge becomes that `:vertex`.
- The two ends of an `:edge` in a path may be in either order.
