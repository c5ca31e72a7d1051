// Reads a front at a place, and traces a route from there to its source.
//
// A front that stopped early is read from what it has settled. within.stet sees that that's enough.

import ./beams { Lead }
import ./downhill { Descent, Move, has_source }
import ./march { Front, is_reached, is_readable, is_traceable, is_whole }
import ./path { Path }
import ./place { Place, position_of }
import ./retrace
import ./rules { joins, lies_on, vertex_beside }
import ./shorten { shorter_than }
import ./sources { Line }
import ./surface { Surface }

// A beam and an estimate that are within this factor of each other are taken for the same way.
const beam_allowance = 1.0001

// How far a place is from its nearest source, and which that is.
pub data Reading { distance: F64, source: Int }

// What's read on an edge or a face, and how its route sets off.
data Outset { reading: Reading, plan: Plan }

type Plan = direct(Path) | beamed(Lead) | traced(Move)

// The place has to be in its simplest form. Returns none if it's unreachable.
pub fn read_at(surface: Surface, front: Front, place: Place) -> Reading? {
  proved require is_readable(surface, front, place)

  claim if is_whole(surface, front) {
    (result is not none) == is_reached(front.marks, vertex_beside(surface.faces, place))
  }

  claim if result is some(reading) { 0 <= reading.source < front.sources.places.size }
  claim if place is not :vertex(_) and front.sources.places.has(place) {
    if result is some(reading) { reading.distance == 0.0 } else { front.is_finished() }
  }

  if place is :vertex(vertex) {
    mark = try front.marks[vertex]
    return Reading { distance: mark.distance, source: mark.source }
  }

  best_outset(surface, front, place)?.reading
}

// The start has to be in its simplest form. Returns none if it's unreachable.
pub fn trace(surface: Surface, front: Front, start: Place) -> Line? {
  proved require is_traceable(surface, front.sources.places, front.marks),
    is_readable(surface, front, start)

  claim if is_whole(surface, front) {
    (result is not none) == is_reached(front.marks, vertex_beside(surface.faces, start))
  }

  claim result?.source == read_at(surface, front, start)?.source
  claim if result is some(line) { line.leads_from(surface.faces, start, front.sources.places) }

  var line = try rough_route(surface, front, start)
  end = front.sources.places[line.source]
  if shorter_than(surface, front, line.route, end) is some(shorter) { line.route = shorter }

  // An estimate can beat a beam by being too short, so the beam may still be the better route.
  lead = front.beams.lead_from(surface, start, line.source) else return line
  if beam_allowance * lead.way.distance < line.route.length {
    along_beams(surface, front, start, lead)
  } else {
    line
  }
}

fn rough_route(surface: Surface, front: Front, start: Place) -> Line? {
  proved require is_traceable(surface, front.sources.places, front.marks),
    is_readable(surface, front, start)

  claim if is_whole(surface, front) {
    (result is not none) == is_reached(front.marks, vertex_beside(surface.faces, start))
  }

  claim result?.source == read_at(surface, front, start)?.source
  claim if result is some(line) { line.leads_from(surface.faces, start, front.sources.places) }

  var first: Move? = none
  Reading { distance, source } = if start is :vertex(_) {
    try read_at(surface, front, start)
  } else {
    outset = try best_outset(surface, front, start)
    match outset.plan {
      :direct(whole) => return Line { source: outset.reading.source, route: whole }
      :beamed(lead) => return along_beams(surface, front, start, lead)
      :traced(move) => first = move
    }

    outset.reading
  }

  if front.beams.lead_from(surface, start, source) is some(lead)
      and lead.way.distance < beam_allowance * distance {
    return along_beams(surface, front, start, lead)
  }

  Line { source, route: by_estimates(surface, front, start, source, first) }
}

fn along_beams(surface: Surface, front: Front, start: Place, lead: Lead) -> Line {
  proved require is_readable(surface, front, start), front.beams.has_lead(surface.faces, lead)
  proved require lies_on(surface.faces, start, lead.face)

  claim result.source == lead.source
    and result.leads_from(surface.faces, start, front.sources.places)

  var route = path.start_at(surface, start)
  retrace.finish(edit route, surface, front, lead)
  Line { source: lead.source, route }
}

// Goes downhill, and finishes in the way that its last vertex was measured. There's a first move
// unless the start is a vertex.
fn by_estimates(surface: Surface, front: Front, start: Place, source: Int, first: Move?) -> Path {
  proved require is_traceable(surface, front.sources.places, front.marks),
    is_readable(surface, front, start)
  proved require 0 <= source < front.sources.places.size
  proved require if first is some(move) {
    move.spot.is_beside(surface.faces, start)
  } else {
    start is :vertex(own) and has_source(front, own, source)
  }

  claim joins(surface.faces, result, start, front.sources.places[source])

  var route = downhill.follow(surface, front, start, source, first)
  if route.end() is :vertex(last) and front.mark(last).back is :beamed(_) {
    lead = front.beams.lead_from(surface, :vertex(last), source) else panic("a beam measured it")
    retrace.finish(edit route, surface, front, lead)
  } else if route.end() is not :vertex(last) or front.mark(last).back is :direct(_) {
    sources.finish(edit route, surface, front.sources.places[source])
  }

  route
}

fn best_outset(surface: Surface, front: Front, start: Place) -> Outset? {
  proved require is_readable(surface, front, start), start is not :vertex(_)

  claim if is_whole(surface, front) {
    (result is not none) == is_reached(front.marks, vertex_beside(surface.faces, start))
  }

  claim if result is some(outset) { outset.leaves_from(surface.faces, start, front) }

  claim if front.sources.places.has(start) {
    if result is some(outset) { outset.reading.distance == 0.0 } else { front.is_finished() }
  }

  var best: Outset? = none
  if downhill.best_descent(surface, front, start) is some(Descent { source, distance, move }) {
    best = Outset { reading: Reading { distance, source }, plan: :traced(move) }
  } else if front.is_finished() {
    return none
  }

  // A source may be in sight before the front has passed any edge that is.
  if front.beams.lead_from(surface, start) is some(lead) {
    Lead { source, way, .. } = lead
    distance = max(way.distance, front.sources.gap(surface, source, position_of(surface, start)))
    if best is not some(other) or distance < other.reading.distance {
      best = Outset { reading: Reading { distance, source }, plan: :beamed(lead) }
    }
  }

  most = best?.reading.distance else F64.infinity()
  line = front.sources.nearest_in_sight(surface, start, most) else return best
  Outset {
    reading: Reading { distance: line.route.length, source: line.source },
    plan: :direct(line.route),
  }
}

// The claims above are written in these terms.

spec fn Outset.leaves_from(self, faces: [[Int; 3]], start: Place, front: Front) -> Bool {
  places = front.sources.places
  0 <= @reading.source < places.size and match @plan {
    :direct(route) => joins(faces, route, start, places[@reading.source])
    :beamed(lead) => lead.source == @reading.source
      and front.beams.has_lead(faces, lead)
      and lies_on(faces, start, lead.face)
    :traced(move) => move.spot.is_beside(faces, start)
  }
}
