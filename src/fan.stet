// Measures angles around a vertex, on the surface.
//
// A side is used here as a wedge. Its tip is side.from, and it opens from side.to to side.apex.

import math { pi }

import ./flat { lay_flat }
import ./surface { Side, Surface }

// A vertex of n faces would otherwise take n * n steps. Stopping early only costs accuracy.
const max_faces_searched = 32

// A direction from the tip of a wedge, at an angle to its first edge.
pub data Bearing { wedge: Side, angle: F64 }

fn width(surface: Surface, wedge: Side) -> F64 {
  apex = lay_flat(surface, wedge).apex
  apex.y.atan2(apex.x)
}

// The same wedge, opening the other way.
fn mirrored(wedge: Side) -> Side { Side { ..wedge, to: wedge.apex, apex: wedge.to } }

// Returns the same direction, measured from the wedge's other edge.
fn Bearing.mirrored(self, surface: Surface) -> Bearing {
  Bearing { wedge: mirrored(@wedge), angle: width(surface, @wedge) - @angle }
}

// Returns the angle to the edge that leads to a neighbor, or a half turn if it's not found sooner.
pub fn Bearing.angle_to(self, surface: Surface, neighbor: Int) -> F64 {
  min(@angle_onward_to(surface, neighbor), @mirrored(surface).angle_onward_to(surface, neighbor))
}

fn Bearing.angle_onward_to(self, surface: Surface, neighbor: Int) -> F64 {
  var wedge = @wedge, angle = -@angle
  for _ in 0..max_faces_searched {
    angle += width(surface, wedge)
    if angle >= pi { break }
    if wedge.apex == neighbor { return angle }
    :fold(next) = surface.beyond(mirrored(wedge)) else break
    wedge = next
  }

  pi
}
