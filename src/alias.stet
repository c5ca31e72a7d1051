// Finds the other places that are the same point as a given one.
//
// A face with no area has its edges on top of each other, and may have its vertices so too. A point
// on one of those is on the others, and so it's also on the faces beyond them.

import vectors { vec2 }

import ./flat { lay_flat, rounding_margin }
import ./path { Path }
import ./place { Place, Spot, spots_at }
import ./rules { count_ignores_direction, face_count, is_unbroken, lies_on }
import ./surface { Side, Surface }

// A place, and the spot that it is in one of its faces. Unless it's the given place, it was found
// in the face of the alias at position parent in the list.
pub data Alias { place: Place, spot: Spot, parent: Int? }

// Returns the place in each face that it's on, and in each that faces with no area lead to.
pub fn aliases_of(surface: Surface, start: Place) -> List<Alias> {
  claim spread_from(surface.faces, start, result)

  var aliases = spots_at(surface, start).map(spot => Alias { place: start, spot, parent: none })
  var seen = Set.of([ends_of(start)]), at = 0
  while at < aliases.size {
    invariant at >= 0 and spread_from(surface.faces, start, aliases)

    for place in places_across(surface, aliases[at].spot) {
      invariant at < aliases.size and spread_from(surface.faces, start, aliases)

      if seen.has(ends_of(place)) { continue }
      seen.add(ends_of(place))
      aliases.extend(spots_at(surface, place).map(spot => Alias { place, spot, parent: at }))
    }

    at += 1
  }

  aliases
}

// Tells vertices and edges apart, whatever the fraction and whichever way around.
fn ends_of(place: Place) -> (Int, Int)? {
  match place {
    :vertex(vertex) => (vertex, vertex)
    :edge(from, to, _) => (min(from, to), max(from, to))
    :face(_, _) => none
  }
}

// If a spot's face has no area, returns those of its vertices and folds that are at the spot.
fn places_across(surface: Surface, given: Spot) -> List<Place> {
  proved require given.side.is_in(surface.faces)

  claim every place in result {
    lies_on(surface.faces, place, given.side.face) and is_passable(surface.faces, place)
  }

  if given.has_area(surface) { return [] }
  spot = given.from_longest_side(surface)
  offsets = spot.offsets(lay_flat(surface, spot.side).corners(), vec2(1.0, 0.0))
  margin = rounding_margin(surface, spot.side)

  var places = List<Place>()
  for corner, turned in spot.from_each_side() {
    (side, from, to) = (turned.side, offsets[corner], offsets[(corner + 1) % 3])
    if from.abs() <= margin {
      places.push(:vertex(side.from))
    } else if min(from, to) < -margin
        and max(from, to) > margin
        and surface.beyond(side) is :fold(_) {
      places.push(on_edge(surface, side, from / (from - to)))
    }
  }

  places
}

// An edge's faces are looked for among those of its first vertex, so the one with fewer goes first.
fn on_edge(surface: Surface, side: Side, fraction: F64) -> Place {
  if surface.corners_at[side.from].size <= surface.corners_at[side.to].size {
    :edge(side.from, side.to, fraction)
  } else {
    proof count_ignores_direction(surface.faces, side.from, side.to)
    :edge(side.to, side.from, 1.0 - fraction)
  }
}

// Returns the way from the given place to one of its aliases, which has no length.
pub fn path_to(surface: Surface, start: Place, aliases: [Alias], position: Int) -> Path {
  proved require spread_from(surface.faces, start, aliases)

  claim is_unbroken(surface.faces, result) and identical(result.places[0], start)
  claim identical(result.places[result.faces.size], aliases[position].place)
  claim every at in 1..result.places.size { is_passable(surface.faces, result.places[at]) }

  var chain: List<Int> = [position]
  while aliases[chain[chain.size - 1]].parent is some(parent) {
    invariant chain.size > 0 and chain[0] == position
    invariant every at in 1..chain.size { aliases.get(chain[at - 1])?.parent == chain[at] }

    chain.push(parent)
  }

  var trail = path.start_at(surface, start)
  for at in reverse 1..chain.size {
    invariant is_unbroken(surface.faces, trail) and identical(trail.places[0], start)
    invariant identical(trail.places[trail.faces.size], aliases[chain[at - 1]].place)
    invariant every each in 1..trail.places.size { is_passable(surface.faces, trail.places[each]) }

    path.extend(
      edit trail,
      surface,
      aliases[chain[at]].spot.side.face,
      aliases[chain[at - 1]].place,
    )
  }

  trail
}

// The claims above are written in these terms.

pub spec fn is_passable(faces: [[Int; 3]], place: Place) -> Bool {
  place is not :edge(from, to, _) or face_count(faces, from, to) == 2
}

// Whether each alias is the start, or is a vertex or a fold of an earlier one's face.
pub spec fn spread_from(faces: [[Int; 3]], start: Place, aliases: [Alias]) -> Bool {
  every position, alias in aliases {
    alias.spot.is_beside(faces, alias.place)
      and if alias.parent is some(parent) {
        0 <= parent < position
          and lies_on(faces, alias.place, aliases[parent].spot.side.face)
          and is_passable(faces, alias.place)
      } else {
        identical(alias.place, start)
      }
  }
}
