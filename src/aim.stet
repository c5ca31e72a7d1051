// Turns a direction in space into one on the surface.

import math { pi }
import vectors { Vec3 }

import ./flat { angle_of, axes_of }
import ./place { Place, Spot, spots_at }
import ./surface { Side, Surface }
import ./walk { Ray }

// If less than this of a unit direction lies along the surface, rounding would choose the way.
const least_fit = 1e-9

// A way to set off, and the cosine of its angle to the direction that was asked for.
data Choice {
  ray: Ray?,
  fit: F64,

  // Where it starts, if it was turned along that spot's edge to keep it on the face.
  turned_at: Spot? = none,
}

// Returns none if the direction is zero, isn't finite or points straight off the surface.
pub fn closest_ray(surface: Surface, place: Place, direction: Vec3<F64>) -> Ray? {
  claim if result is some(ray) { ray.spot.is_beside(surface.faces, place) }

  unit = try (direction / direction.max_abs_component()).normalize()
  spots = spots_at(surface, place)

  // A caller who names a face means that face's plane, even on its outline.
  if place is :face(_, _) { return shadow_on(surface, spots[0], unit).ray }

  with_area = spots.filter(spot => has_area(surface, spot.side))
  usable = if with_area.is_empty() { spots } else { with_area }
  choices = usable.flat_map(spot => choices_from(surface, spot, unit))
  best = try choices.max_by(choice => choice.fit)

  // An edge is only the closest way if it's a crease, whose other face has a say too. Beside a
  // border the walk has to stop and not be turned along it, and a face with no area is crossed.
  if best.turned_at is some(spot) and not is_crease(surface, spot.side) {
    return shadow_on(surface, spot, unit).ray
  }

  best.ray
}

fn is_crease(surface: Surface, side: Side) -> Bool {
  surface.sides_around(side).count(each => has_area(surface, each)) > 1
}

fn has_area(surface: Surface, side: Side) -> Bool { axes_of(surface, side).up != Vec3.zero() }

// The direction's shadow on the plane of the spot's face, even if that leads out of the face.
fn shadow_on(surface: Surface, given: Spot, unit: Vec3<F64>) -> Choice {
  claim result.is_on(given.side)

  spot = given.from_longest_side(surface)
  shadow = axes_of(surface, spot.side).project(unit)
  fit = shadow.length()
  Choice { ray: if fit < least_fit { none } else { Ray { spot, angle: angle_of(shadow) } }, fit }
}

// Returns the shadow if it leads into the face, and otherwise each way along the face's outline.
fn choices_from(surface: Surface, spot: Spot, unit: Vec3<F64>) -> List<Choice> {
  claim every choice in result { choice.is_on(spot.side) }

  on_edges = spot.from_each_side().filter(each => each.weights[2] == 0.0)
  if on_edges.all(each => axes_of(surface, each.side).up.dot(unit) >= 0.0) {
    return [shadow_on(surface, spot, unit)]
  }

  var choices = List<Choice>()
  for on_edge in on_edges {
    along = axes_of(surface, on_edge.side).along.dot(unit)
    for (end, angle, fit) in [(1, 0.0, along), (0, pi, -along)] {
      if on_edge.weights[end] == 1.0 { continue }
      ray = if fit < least_fit { none } else { Ray { spot: on_edge, angle } }
      choices.push(Choice { ray, fit, turned_at: on_edge })
    }
  }

  choices
}

// Whether a choice starts on this side's face.
spec fn Choice.is_on(self, side: Side) -> Bool {
  (@ray is not some(ray) or ray.spot.side.is_a_turn_of(side))
    and (@turned_at is not some(spot) or spot.side.is_a_turn_of(side))
}
