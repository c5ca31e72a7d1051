// Finds the other places that are the same point as a given one.
//
// A face with no area has its edges on top of each other, and may have its vertices so too. A point
// on one of those is on the others, and so it's also on the faces beyond them.

import vectors { vec2 }

import ./flat { lay_flat, rounding_margin }
import ./place { Place, Spot }
import ./rules { face_count, lies_on }
import ./surface { Surface }
import ./visit { Visit, ends_of, spread_from, visits_to }

// Returns the place in each face that it's on, and in each that faces with no area lead to.
pub fn aliases_of(surface: Surface, start: Place) -> List<Visit> {
  claim spread_from(surface.faces, start, result) and keep_to_folds(surface.faces, result)

  var aliases = visits_to(surface, start, none)
  var seen = Set.of([ends_of(start)]), at = 0
  while at < aliases.size {
    invariant at >= 0
      and spread_from(surface.faces, start, aliases)
      and keep_to_folds(surface.faces, aliases)

    for place in places_across(surface, aliases[at].spot) {
      invariant at < aliases.size
        and spread_from(surface.faces, start, aliases)
        and keep_to_folds(surface.faces, aliases)

      if seen.has(ends_of(place)) { continue }
      seen.add(ends_of(place))
      aliases.extend(visits_to(surface, place, at))
    }

    at += 1
  }

  aliases
}

// If a spot's face has no area, returns those of its vertices and folds that are at the spot.
fn places_across(surface: Surface, given: Spot) -> List<Place> {
  proved require given.side.is_in(surface.faces)

  claim every place in result {
    lies_on(surface.faces, place, given.side.face) and is_passable(surface.faces, place)
  }

  if given.has_area(surface) { return [] }
  spot = given.from_longest_side(surface)
  offsets = spot.offsets(lay_flat(surface, spot.side).corners(), vec2(1.0, 0.0))
  margin = rounding_margin(surface, spot.side)

  var places = List<Place>()
  for corner, turned in spot.from_each_side() {
    (side, from, to) = (turned.side, offsets[corner], offsets[(corner + 1) % 3])
    if from.abs() <= margin {
      places.push(:vertex(side.from))
    } else if min(from, to) < -margin
        and max(from, to) > margin
        and surface.beyond(side) is :fold(_) {
      places.push(:edge(side.from, side.to, from / (from - to)))
    }
  }

  places
}

// The claims above are written in these terms.

spec fn is_passable(faces: [[Int; 3]], place: Place) -> Bool {
  place is not :edge(from, to, _) or face_count(faces, from, to) == 2
}

pub spec fn keep_to_folds(faces: [[Int; 3]], aliases: [Visit]) -> Bool {
  every alias in aliases { alias.parent is none or is_passable(faces, alias.place) }
}
