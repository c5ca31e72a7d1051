// Reads a front at a place. A vertex has its own mark. Any other place reads the least of three:
// the estimate from the vertices around it, a beam that comes to its face, and a straight line to a
// source that's in sight.
//
// A front that stopped early is read from what it has settled. within.stet sees that that's enough.

import ./beams { Lead }
import ./downhill { Descent, Move, has_source }
import ./march { Front, is_reached, is_readable, is_whole }
import ./path { Path }
import ./place { Place, position_of }
import ./rules { joins, lies_on, vertex_beside }
import ./surface { Surface }

// How far a place is from its nearest source, and which that is.
pub data Reading { distance: F64, source: Int }

// What's read at a place, and what gave it.
pub data Measure { reading: Reading, basis: Basis }

// A vertex's estimate has no move, since its mark has its way back.
pub type Basis = estimate(Move?) | beam(Lead) | line(Path)

// The place has to be in its simplest form. Returns none if it's unreachable.
pub fn read_at(surface: Surface, front: Front, place: Place) -> Reading? {
  proved require is_readable(surface, front, place)

  claim if is_whole(surface, front) {
    (result is not none) == is_reached(front.marks, vertex_beside(surface.faces, place))
  }

  claim if result is some(reading) { 0 <= reading.source < front.sources.places.size }
  claim if place is not :vertex(_) and front.sources.places.has(place) {
    if result is some(reading) { reading.distance == 0.0 } else { front.is_finished() }
  }

  if place is :vertex(vertex) { return at_vertex(front, vertex) }
  between_vertices(surface, front, place)?.reading
}

// The same, with what a route needs to set off.
pub fn at(surface: Surface, front: Front, place: Place) -> Measure? {
  proved require is_readable(surface, front, place)

  claim result?.reading.source == read_at(surface, front, place)?.source
  claim if result is some(found) { found.leaves_from(surface.faces, place, front) }

  :vertex(vertex) = place else return between_vertices(surface, front, place)
  Measure { reading: try at_vertex(front, vertex), basis: :estimate(none) }
}

fn at_vertex(front: Front, vertex: Int) -> Reading? {
  mark = try front.marks[vertex]
  Reading { distance: mark.distance, source: mark.source }
}

fn between_vertices(surface: Surface, front: Front, start: Place) -> Measure? {
  proved require is_readable(surface, front, start), start is not :vertex(_)

  claim if is_whole(surface, front) {
    (result is not none) == is_reached(front.marks, vertex_beside(surface.faces, start))
  }

  claim if result is some(found) { found.leaves_from(surface.faces, start, front) }

  claim if front.sources.places.has(start) {
    if result is some(found) { found.reading.distance == 0.0 } else { front.is_finished() }
  }

  var best: Measure? = none
  if downhill.best_descent(surface, front, start) is some(Descent { source, distance, move }) {
    best = Measure { reading: Reading { distance, source }, basis: :estimate(move) }
  } else if front.is_finished() {
    return none
  }

  // A source may be in sight before the front has passed any edge that is.
  if front.beams.lead_from(surface, start) is some(lead) {
    Lead { source, way, .. } = lead
    distance = max(way.distance, front.sources.gap(surface, source, position_of(surface, start)))
    if best is not some(other) or distance < other.reading.distance {
      best = Measure { reading: Reading { distance, source }, basis: :beam(lead) }
    }
  }

  most = best?.reading.distance else F64.infinity()
  line = front.sources.nearest_in_sight(surface, start, most) else return best
  Measure {
    reading: Reading { distance: line.route.length, source: line.source },
    basis: :line(line.route),
  }
}

// The claims above are written in these terms.

pub spec fn Measure.leaves_from(self, faces: [[Int; 3]], start: Place, front: Front) -> Bool {
  places = front.sources.places
  0 <= @reading.source < places.size and match @basis {
    :line(route) => joins(faces, route, start, places[@reading.source])
    :beam(lead) => lead.source == @reading.source
      and front.beams.has_lead(faces, lead)
      and lies_on(faces, start, lead.face)
    :estimate(some(move)) => move.spot.is_beside(faces, start)
    :estimate(none) => start is :vertex(own) and has_source(front, own, @reading.source)
  }
}
