// Says when a line that crosses an edge near its end is taken to go through the vertex. A margin is
// a fraction of the edge's length.

import ./surface { Side }

// For a line to a source whose own position was laid flat, as in a beam or an outlook.
pub const straight_margin = 1e-12

// For a line to a source that's estimated from two distances, whose rounding has added up all the
// way from there. With the smaller margin, routes on a large grid just miss vertices on their line.
pub const estimated_margin = 1e-9

// Returns the end of the edge that a crossing is within the margin of, if there is one.
pub fn end_near(side: Side, fraction: F64, margin: F64) -> Int? {
  nearer_end = if fraction < 0.5 { side.from } else { side.to }
  if min(fraction, 1.0 - fraction) < margin { nearer_end } else { none }
}
