# Notes

## Open questions about the spec
- **Does a walk stop when it only touches a border, or runs along one?** Here it stops when going on would leave the surface. So it can follow a straight border, and graze the corner of a hole.
- **What is straight ahead where three or more faces share an edge?** Nothing is, so a walk stops there and says why. Distances and routes pass through.
- **What is straight ahead through a vertex?** Here, the way that leaves the same angle on both sides.

## Rules that must always hold
1. A source is at distance exactly zero.
2. No vertex is farther than its shortest route along edges.
3. A vertex is marked unreachable exactly when no faces join it to a source.
4. A route never jumps: each point shares a face with the next, and the last is the nearest source.
5. A walk never jumps or leaves the surface: it goes the length that was asked for, or else says what stopped it.
6. No distance is shorter than the straight line through space to its source.
