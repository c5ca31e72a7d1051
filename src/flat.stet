// Plane geometry, for faces that have been laid flat.
//
// A side's frame has its origin at side.from and its x axis toward side.to, and its face is above.

import vectors { Vec2, vec2 }

import ./surface { Side, Surface }

// A face in the frame of one of its sides.
pub data Flat { length: F64, apex: Vec2<F64> }

pub fn lay_flat(surface: Surface, side: Side) -> Flat {
  from = surface.positions[side.from]
  edge = surface.positions[side.to] - from
  to_apex = surface.positions[side.apex] - from
  along = edge.normalize() else return Flat { length: 0.0, apex: vec2(0.0, to_apex.length()) }
  Flat { length: edge.length(), apex: vec2(along.dot(to_apex), along.cross(to_apex).length()) }
}

// An edge, as seen from a point that's above it in its frame. Only the stretch between the
// fractions low and high can be reached in a straight line.
pub data Window { length: F64, eye: Vec2<F64>, low: F64 = 0.0, high: F64 = 1.0 }

pub fn Window.shows(self, fraction: F64) -> Bool { @low <= fraction <= @high }

pub fn Window.distance_to(self, fraction: F64) -> F64 {
  (@eye - vec2(fraction * @length, 0.0)).length()
}

// A straight way from a window's eye to a source, which crosses the edge this fraction along it.
pub data Crossing { fraction: F64, distance: F64 }

// Takes the distances of the edge's two ends, and finds the point below the edge that's as far from
// each. Returns the way to that point, if there is one and it can be seen through the window.
//
// This treats the front as a circle. The usual straight front is never exact, and is worst near a
// source.
pub fn Window.look(self, from_distance: F64, to_distance: F64) -> Crossing? {
  x = (@length + (from_distance - to_distance) * (from_distance + to_distance) / @length) / 2.0
  depth = ((from_distance - x) * (from_distance + x)).sqrt()
  fraction = (x + (@eye.x - x) * (depth / (depth + @eye.y))) / @length

  // If there's no such point, or the edge has no length, the fraction is NaN and fails this test.
  if not @shows(fraction) { return none }
  Crossing { fraction, distance: (@eye - vec2(x, -depth)).length() }
}

// The side's edge, as seen from its apex.
pub fn window_of(surface: Surface, side: Side) -> Window {
  flat = lay_flat(surface, side)
  Window { length: flat.length, eye: flat.apex }
}
