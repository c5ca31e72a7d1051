// Turns a direction in space into one on the surface.

import math { pi }
import vectors { Vec3 }

import ./alias { aliases_of }
import ./flat { angle_of, axes_of }
import ./path { Path }
import ./place { Place, Spot }
import ./surface { Side, Surface }
import ./visit { Visit, path_to }
import ./walk { Ray }

// If less than this of a unit direction lies along the surface, rounding would choose the way.
const least_fit = 1e-9

// A way to set off, and the cosine of its angle to the direction that was asked for.
data Choice {
  ray: Ray?,
  fit: F64,

  // Where it starts, if it was turned along that spot's edge to keep it on the face.
  turned_at: Spot? = none,
}

// Returns the ray to set off on, and the way to its face, which has no length. Returns none if the
// direction is zero, isn't finite or points straight off the surface.
pub fn closest_ray(surface: Surface, place: Place, direction: Vec3<F64>) -> (Path, Ray)? {
  claim if result is some((trail, ray)) {
    ray.carries_on(surface.faces, trail) and identical(trail.places[0], place)
  }

  unit = try (direction / direction.max_abs_component()).normalize()
  aliases = aliases_of(surface, place)

  // A caller who names a face means that face's plane, even on its outline.
  if place is :face(_, _) and aliases[0].spot.has_area(surface) {
    return (path.start_at(surface, place), try shadow_on(surface, aliases[0].spot, unit).ray)
  }

  (position, best) = try best_choice(surface, aliases, unit)

  // An edge is only the closest way if it's a crease, whose other face has a say too. Beside a
  // border the walk has to stop and not be turned along it.
  ray = if best.turned_at is some(spot) and not is_crease(surface, spot) {
    try shadow_on(surface, spot, unit).ray
  } else {
    try best.ray
  }

  (path_to(surface, place, aliases, position), ray)
}

// Returns the choice that fits best, and the position of the alias that it's from.
fn best_choice(surface: Surface, aliases: [Visit], unit: Vec3<F64>) -> (Int, Choice)? {
  claim if result is some((position, choice)) {
    0 <= position < aliases.size and choice.is_on(aliases[position].spot.side)
  }

  needs_area = aliases.any(alias => alias.spot.has_area(surface))
  var best: (Int, Choice)? = none
  for position, alias in aliases {
    if needs_area and not alias.spot.has_area(surface) { continue }
    for choice in choices_from(surface, alias.spot, unit) {
      if best is not some((_, other)) or choice.beats(other, surface, unit) {
        best = (position, choice)
      }
    }
  }

  best
}

// Blur mustn't decide between two ways that are equally close, so the one that was found first
// stays. A fit can't show so small an angle, since a cosine is level near 1.
fn Choice.beats(self, other: Choice, surface: Surface, unit: Vec3<F64>) -> Bool {
  if @ray is some(ray) and other.ray is some(rival) {
    slack = surface.slack(ray.spot.side) + surface.slack(rival.spot.side)
    if slack > 0.0 {
      return (ray.heading(surface) - unit).length() + slack
        < (rival.heading(surface) - unit).length()
    }
  }

  @fit > other.fit
}

// The spot is on its side's edge. It may be at a vertex, whose other faces have no say, so this
// looks a little way along. Much farther, it could meet faces that the walk never touches.
fn is_crease(surface: Surface, spot: Spot) -> Bool {
  fraction = spot.toward([0.5, 0.5, 0.0], 0.01).weights[1]
  beside: Place = :edge(spot.side.from, spot.side.to, fraction)
  aliases_of(surface, beside).count(alias => alias.spot.has_area(surface)) > 1
}

// The direction's shadow on the plane of the spot's face, even if that leads out of the face.
fn shadow_on(surface: Surface, given: Spot, unit: Vec3<F64>) -> Choice {
  claim result.is_on(given.side)

  spot = given.from_longest_side(surface)
  shadow = axes_of(surface, spot.side).project(unit)
  fit = shadow.length()
  Choice { ray: if fit < least_fit { none } else { Ray { spot, angle: angle_of(shadow) } }, fit }
}

// Returns the shadow if it leads into the face, and otherwise each way along the face's outline.
fn choices_from(surface: Surface, spot: Spot, unit: Vec3<F64>) -> List<Choice> {
  claim every choice in result { choice.is_on(spot.side) }

  on_edges = spot.from_each_side().filter(each => each.weights[2] == 0.0)
  if on_edges.all(each => axes_of(surface, each.side).up.dot(unit) >= 0.0) {
    return [shadow_on(surface, spot, unit)]
  }

  var choices = List<Choice>()
  for on_edge in on_edges {
    along = axes_of(surface, on_edge.side).along.dot(unit)
    for (end, angle, fit) in [(1, 0.0, along), (0, pi, -along)] {
      if on_edge.weights[end] == 1.0 { continue }
      ray = if fit < least_fit { none } else { Ray { spot: on_edge, angle } }
      choices.push(Choice { ray, fit, turned_at: on_edge })
    }
  }

  choices
}

// Whether a choice starts on this side's face.
spec fn Choice.is_on(self, side: Side) -> Bool {
  (@ray is not some(ray) or ray.spot.side.is_a_turn_of(side))
    and (@turned_at is not some(spot) or spot.side.is_a_turn_of(side))
}
