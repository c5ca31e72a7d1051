// Plane geometry, for faces that have been laid flat.
//
// A side's frame has its origin at side.from and its x axis toward side.to, and its face is above.

import vectors { Vec2, Vec3, vec2 }

import ./surface { Side, Surface }

// A face in the frame of one of its sides.
pub data Flat { length: F64, apex: Vec2<F64> }

pub fn lay_flat(surface: Surface, side: Side) -> Flat {
  from = surface.positions[side.from]
  edge = surface.positions[side.to] - from
  to_apex = surface.positions[side.apex] - from
  along = edge.normalize() else return Flat { length: 0.0, apex: vec2(0.0, to_apex.length()) }
  length = edge.length()

  // Rounding mustn't open a gap between two vertices that coincide, or a walk could go through it.
  if to_apex == edge { return Flat { length, apex: vec2(length, 0.0) } }
  Flat { length, apex: vec2(along.dot(to_apex), along.cross(to_apex).length()) }
}

// Where the side's from, to and apex are. They go counterclockwise.
pub fn Flat.corners(self) -> [Vec2<F64>; 3] { [Vec2.zero(), vec2(@length, 0.0), @apex] }

pub fn angle_of(direction: Vec2<F64>) -> F64 { direction.y.atan2(direction.x) }

pub fn direction_at(angle: F64) -> Vec2<F64> { vec2(angle.cos(), angle.sin()) }

// The axes of a side's frame, in space. If the face has no area then up is zero, and if the edge
// has no length then both are.
pub data Axes { along: Vec3<F64>, up: Vec3<F64> }

// A face that's thinner than this for its length lies in a plane that only rounding has chosen.
const least_thickness = 1e-12

// One that's thicker than this has a plane, however few digits its coordinates have left for it.
const sure_thickness = 1e-6

// How thick rounding may have made a face with no area, given its longest side. That's more if it's
// far from the origin, or its vertices are blurred.
pub fn rounding_margin(surface: Surface, longest: Side) -> F64 {
  length = surface.length(longest.from, longest.to)
  error = 8.0 * F64.epsilon() * surface.positions[longest.from].max_abs_component()
  max(error.clamp(least_thickness * length, sure_thickness * length), surface.blur(longest.face))
}

pub fn axes_of(surface: Surface, side: Side) -> Axes {
  from = surface.positions[side.from]
  along = (surface.positions[side.to] - from).normalize_or_zero()
  to_apex = surface.positions[side.apex] - from
  up = along.cross(to_apex).cross(along)
  has_area = up.length() > least_thickness * to_apex.length()
  Axes { along, up: if has_area { up.normalize_or_zero() } else { Vec3.zero() } }
}

pub fn Axes.project(self, direction: Vec3<F64>) -> Vec2<F64> {
  vec2(@along.dot(direction), @up.dot(direction))
}

pub fn Axes.in_space(self, direction: Vec2<F64>) -> Vec3<F64> {
  @along * direction.x + @up * direction.y
}

// An edge, as seen from a point that's above it in its frame. Only the stretch between the
// fractions low and high can be reached in a straight line.
pub data Window { length: F64, eye: Vec2<F64>, low: F64 = 0.0, high: F64 = 1.0 }

pub fn Window.shows(self, fraction: F64) -> Bool { @low <= fraction <= @high }

pub fn Window.distance_to(self, fraction: F64) -> F64 {
  (@eye - vec2(fraction * @length, 0.0)).length()
}

// A straight way from a window's eye to a source, which crosses the edge this fraction along it.
pub data Crossing { fraction: F64, distance: F64 }

// The point above an edge that's these distances from its two ends. It's NaN if there's none.
pub fn point_above(length: F64, from_distance: F64, to_distance: F64) -> Vec2<F64> {
  x = (length + (from_distance - to_distance) * (from_distance + to_distance) / length) / 2.0
  vec2(x, ((from_distance - x) * (from_distance + x)).sqrt())
}

// Takes the distances of the edge's two ends, and finds the point below the edge that's as far from
// each. Returns the way to that point, if there is one and it can be seen through the window.
//
// This treats the front as a circle. The usual straight front is never exact, and is worst near a
// source.
pub fn Window.look(self, from_distance: F64, to_distance: F64) -> Crossing? {
  Vec2 { x, y: depth } = point_above(@length, from_distance, to_distance)
  fraction = (x + (@eye.x - x) * (depth / (depth + @eye.y))) / @length

  // If there's no such point, or the edge has no length, the fraction is NaN and fails this test.
  if not @shows(fraction) { return none }
  Crossing { fraction, distance: (@eye - vec2(x, -depth)).length() }
}

// The side's edge, as seen from its apex.
pub fn window_of(surface: Surface, side: Side) -> Window {
  flat = lay_flat(surface, side)
  Window { length: flat.length, eye: flat.apex }
}
