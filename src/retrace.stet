// Takes a route back along beams, from each to the one that led to it.

import ./beams { Lead }
import ./march { Front }
import ./path { Path }
import ./place { Place, is_on_face }
import ./rules { is_unbroken, leads_to }
import ./snap { end_near, straight_margin }
import ./surface { Surface }

// Takes a route and a lead from its end, and follows the beams back to their source's place. It
// only stops at a vertex that's no higher than the last, since rounding can put one above.
pub fn finish(edit route: Path, surface: Surface, front: Front, first: Lead) {
  proved require front.has_own_beams(surface), front.beams.has_lead(surface.faces, first)
  proved require leads_to(surface.faces, route, first.face), front.sources.are_on(surface.faces)

  claim is_unbroken(surface.faces, route) and identical(route.places[0], old route.places[0])
  claim front.sources.places.get(first.source) == route.end()

  goal = front.sources.places[first.source]
  var lead = first
  var height = if route.end() is :vertex(start) { front.height(start) } else { F64.infinity() }
  loop {
    (side, fraction) = (front.beams.side_of(lead), lead.way.fraction)
    var place = Place.edge(side.from, side.to, fraction)
    if end_near(side, fraction, straight_margin) is some(end) and front.height(end) <= height {
      (place, height) = (:vertex(end), front.height(end))
    }

    if route.end() != place { path.extend(edit route, surface, lead.face, place) }
    if is_on_face(surface, goal, side.face) {
      if route.end() != goal { path.extend(edit route, surface, side.face, goal) }
      return
    }

    lead = front.beams.lead_after(surface, lead) else panic("an earlier beam led to this one")
  }
}
