// Finds the place on one face that's closest to a point in space.

import vectors { Vec3 }

import ./flat { axes_of }
import ./place { Place, Spot, along_edge, longest_side, position_of }
import ./rules { lies_on, point_of }
import ./surface { Side, Surface }

// A place, its point in space, and how far that is from the point that was given.
pub data Closest { place: Place, point: Vec3<F64>, gap: F64 }

pub fn closest_on(surface: Surface, face: Int, target: Vec3<F64>) -> Closest {
  claim is_found_on(surface, face, target, result)

  if shadow_inside(surface, face, target) is some(place) { return measured(surface, place, target) }

  var best = closest_on_edge(surface, surface.side(3 * face), target)
  for k in 1..3 {
    other = closest_on_edge(surface, surface.side(3 * face + k), target)
    if other.gap < best.gap { best = other }
  }

  best
}

// Returns none if the point's shadow on the face's plane isn't inside it, or it has no plane.
fn shadow_inside(surface: Surface, face: Int, target: Vec3<F64>) -> Place? {
  // The usual formula multiplies four lengths, which can overflow, and loses a sliver's width.
  side = longest_side(surface, face)
  (axes, from) = (axes_of(surface, side), surface.positions[side.from])
  (shadow, apex) = (axes.project(target - from), axes.project(surface.positions[side.apex] - from))
  up = shadow.y / apex.y
  along = (shadow.x - up * apex.x) / surface.length(side.from, side.to)
  weights = [1.0 - along - up, along, up]

  // With no plane, the weights are NaN and fail this test.
  if weights.all(weight => weight > 0.0) { Spot { side, weights }.place(surface) } else { none }
}

fn closest_on_edge(surface: Surface, side: Side, target: Vec3<F64>) -> Closest {
  from = surface.positions[side.from]
  edge = surface.positions[side.to] - from
  (reach, whole) = (edge.dot(target - from), edge.length_squared())
  fraction = if reach <= 0.0 { 0.0 } else if reach >= whole { 1.0 } else { reach / whole }
  measured(surface, along_edge(side.from, side.to, fraction), target)
}

fn measured(surface: Surface, place: Place, target: Vec3<F64>) -> Closest {
  point = position_of(surface, place)
  Closest { place, point, gap: (point - target).length() }
}

// Whether the place is on this face, and the point and the gap are its own.
pub spec fn is_found_on(surface: Surface, face: Int, target: Vec3<F64>, found: Closest) -> Bool {
  lies_on(surface.faces, found.place, face)
    and identical(found.point, point_of(surface.positions, surface.faces, found.place))
    and identical(found.gap, (found.point - target).length())
}
