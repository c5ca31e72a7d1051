// Reads a front that has only gone as far as a limit.
//
// A place is read from the ends of the edges that are in view of it, and those may be any distance
// beyond the limit. Settling them all beforehand could take a whole spread for the sake of one long
// edge. So if a place needs ends that aren't settled, a copy of the front is taken on for it alone.

import ./march { Front }
import ./measure { Reading }
import ./place { Place, position_of, spots_at }
import ./route
import ./rules { is_sound, vertex_beside }
import ./sources { Line }
import ./surface { Surface }
import ./unfold { Shortcuts, views_from }

// What's ruled out has to be beyond the limit by this factor, so that rounding can't bring it back.
const leeway = 1.000001

// The place has to be in its simplest form. Returns none unless it's within the limit.
pub fn read_at(
  surface: Surface,
  shortcuts: Shortcuts,
  front: Front,
  limit: F64,
  place: Place,
) -> Reading? {
  proved require shortcuts.stay_on_their_pieces(surface.faces), front.is_under_way(surface)
  proved require is_sound(surface.faces, place)

  claim if result is some(reading) {
    reading.distance <= limit and 0 <= reading.source < front.sources.places.size
  }

  claim if limit >= 0.0
      and front.sources.places.has(place)
      and march.is_reached(front.marks, vertex_beside(surface.faces, place)) {
    result?.distance == 0.0
  }

  wider = widened(surface, shortcuts, front, limit, place)
  proof march.finishing_covers_faces(surface, wider else front)
  read_as_it_is(surface, wider else front, limit, place)
}

// The start has to be in its simplest form. Returns none unless it's within the limit.
pub fn trace(
  surface: Surface,
  shortcuts: Shortcuts,
  front: Front,
  limit: F64,
  start: Place,
) -> Line? {
  proved require shortcuts.stay_on_their_pieces(surface.faces), front.is_under_way(surface)
  proved require is_sound(surface.faces, start)

  claim result?.source == read_at(surface, shortcuts, front, limit, start)?.source
  claim if result is some(line) { line.leads_from(surface.faces, start, front.sources.places) }

  wider = widened(surface, shortcuts, front, limit, start)
  if read_as_it_is(surface, wider else front, limit, start) is none { return none }
  route.trace(surface, wider else front, start)
}

fn read_as_it_is(surface: Surface, front: Front, limit: F64, place: Place) -> Reading? {
  proved require front.is_under_way(surface), is_sound(surface.faces, place)

  reading = try measure.read_at(surface, front, place)
  if reading.distance <= limit { reading } else { none }
}

// Returns a front that has gone far enough to read a place, or none if this one has.
fn widened(
  surface: Surface,
  shortcuts: Shortcuts,
  front: Front,
  limit: F64,
  place: Place,
) -> Front? {
  proved require shortcuts.stay_on_their_pieces(surface.faces), front.is_under_way(surface)

  claim if result is some(further) {
    place is not :vertex(_)
      and further.is_under_way(surface)
      and identical(further.sources, front.sources)
      and march.is_no_worse(front.marks, further.marks)
  }

  if place is :vertex(_) or front.is_finished() { return none }

  // No way through an edge is shorter than the distance of either end, less the edge's length.
  needed = leeway * (limit + try longest_unsettled(surface, front, place, leeway * limit))
  if needed < front.frontier() { return none }

  // Nor is any shorter than the straight line, which rules out the large faces that are far away.
  if not front.sources.any_within(surface, position_of(surface, place), leeway * limit) {
    return none
  }

  var wider = front
  wider.advance(surface, shortcuts, needed)
  wider
}

// The length of the longest edge in view of a place that has an end which isn't settled. An edge is
// left out if its line doesn't come within the radius.
fn longest_unsettled(surface: Surface, front: Front, place: Place, radius: F64) -> F64? {
  turned = spots_at(surface, place).flat_map(spot => spot.from_each_side())
  views = turned.flat_map(spot => views_from(surface, spot))
  windows = views.filter(view => not front.has_passed(view.side)).map(view => view.window())
  windows.filter(window => window.eye.y <= radius).map(window => window.length).max()
}
