// Turns a direction in space into one on the surface.

import vectors { Vec3 }

import ./flat { angle_of, axes_of }
import ./place { Place, Spot, spots_at }
import ./surface { Surface }
import ./walk { Ray }

// If less than this of a unit direction lies along the surface, rounding would choose the way.
const least_fit = 1e-9

// Returns none if the direction is zero, isn't finite or points straight off the surface.
pub fn closest_ray(surface: Surface, place: Place, direction: Vec3<F64>) -> Ray? {
  unit = try (direction / direction.max_abs_component()).normalize()
  projected(surface, try spots_at(surface, place).first(), unit)
}

// Returns the direction's shadow on the plane of the spot's face.
fn projected(surface: Surface, given: Spot, unit: Vec3<F64>) -> Ray? {
  spot = given.from_longest_side(surface)
  shadow = axes_of(surface, spot.side).project(unit)
  if shadow.length() < least_fit { return none }
  Ray { spot, angle: angle_of(shadow) }
}
