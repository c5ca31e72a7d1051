// The record of a search that spreads from one place to others, a face at a time.

import ./path { Path }
import ./place { Place, Spot, spots_at }
import ./rules { is_unbroken, lies_on }
import ./surface { Surface }

// A place, and the spot that it is in one of its faces. Unless it's the start, it was found in the
// face of the visit at position parent in the list.
pub data Visit { place: Place, spot: Spot, parent: Int? }

// Returns a visit to each face that a place is on.
pub fn visits_to(surface: Surface, place: Place, parent: Int?) -> List<Visit> {
  spots_at(surface, place).map(spot => Visit { place, spot, parent })
}

// Tells vertices and edges apart, whatever the fraction and whichever way around.
pub fn ends_of(place: Place) -> (Int, Int)? {
  match place {
    :vertex(vertex) => (vertex, vertex)
    :edge(from, to, _) => (min(from, to), max(from, to))
    :face(_, _) => none
  }
}

// Returns the way from the start to one of the visits.
pub fn path_to(surface: Surface, start: Place, visits: [Visit], position: Int) -> Path {
  proved require spread_from(surface.faces, start, visits)

  claim is_unbroken(surface.faces, result) and identical(result.places[0], start)
  claim identical(result.places[result.faces.size], visits[position].place)
  claim every at in 1..result.places.size { was_found(visits, result.places[at]) }

  var chain: List<Int> = [position]
  while visits[chain[chain.size - 1]].parent is some(parent) {
    invariant chain.size > 0 and chain[0] == position
    invariant every at in 1..chain.size { visits.get(chain[at - 1])?.parent == chain[at] }

    chain.push(parent)
  }

  var trail = path.start_at(surface, start)
  for at in reverse 1..chain.size {
    invariant is_unbroken(surface.faces, trail) and identical(trail.places[0], start)
    invariant identical(trail.places[trail.faces.size], visits[chain[at - 1]].place)
    invariant every each in 1..trail.places.size { was_found(visits, trail.places[each]) }

    path.extend(edit trail, surface, visits[chain[at]].spot.side.face, visits[chain[at - 1]].place)
  }

  trail
}

// The claims above are written in these terms.

// Whether each visit is the start, or is on an earlier one's face.
pub spec fn spread_from(faces: [[Int; 3]], start: Place, visits: [Visit]) -> Bool {
  every position, visit in visits {
    visit.spot.is_beside(faces, visit.place)
      and if visit.parent is some(parent) {
        0 <= parent < position and lies_on(faces, visit.place, visits[parent].spot.side.face)
      } else {
        identical(visit.place, start)
      }
  }
}

pub spec fn was_found(visits: [Visit], place: Place) -> Bool {
  any visit in visits { visit.parent is not none and identical(visit.place, place) }
}
