// Reads a front that has only gone as far as a limit.
//
// A place is read from the ends of the edges that are in view of it, and those may be any distance
// beyond the limit. Settling them all beforehand could take a whole spread for the sake of one long
// edge. So if a place needs ends that aren't settled, a copy of the front is taken on for it alone.

import ./march { Front }
import ./place { Place, position_of, spots_at }
import ./route { Reading }
import ./sources { Line }
import ./surface { Surface }
import ./unfold { Shortcuts, views_from }

// What's ruled out has to be beyond the limit by this factor, so that rounding can't bring it back.
const leeway = 1.000001

// The place has to be in its simplest form. Returns none unless it's within the limit.
pub fn read_at(
  surface: Surface,
  shortcuts: Shortcuts,
  front: Front,
  limit: F64,
  place: Place,
) -> Reading? {
  wider = widened(surface, shortcuts, front, limit, place)
  reading = try route.read_at(surface, wider else front, place)
  if reading.distance <= limit { reading } else { none }
}

// The start has to be in its simplest form. Returns none unless it's within the limit.
pub fn trace(
  surface: Surface,
  shortcuts: Shortcuts,
  front: Front,
  limit: F64,
  start: Place,
) -> Line? {
  wider = widened(surface, shortcuts, front, limit, start)
  reading = try route.read_at(surface, wider else front, start)
  if reading.distance <= limit { route.trace(surface, wider else front, start) } else { none }
}

// Returns a front that has gone far enough to read a place, or none if this one has.
fn widened(
  surface: Surface,
  shortcuts: Shortcuts,
  front: Front,
  limit: F64,
  place: Place,
) -> Front? {
  if place is :vertex(_) or front.is_finished() { return none }

  // No way through an edge is shorter than the distance of either end, less the edge's length.
  needed = leeway * (limit + try longest_unsettled(surface, front, place, leeway * limit))
  if needed < front.frontier() { return none }

  // Nor is any shorter than the straight line, which rules out the large faces that are far away.
  if not front.sources.any_within(surface, position_of(surface, place), leeway * limit) {
    return none
  }

  var wider = front
  wider.advance(surface, shortcuts, needed)
  wider
}

// The length of the longest edge in view of a place that has an end which isn't settled. An edge is
// left out if its line doesn't come within the radius.
fn longest_unsettled(surface: Surface, front: Front, place: Place, radius: F64) -> F64? {
  turned = spots_at(surface, place).flat_map(spot => spot.from_each_side())
  views = turned.flat_map(spot => views_from(surface, spot))
  windows = views.filter(view => not front.has_passed(view.side)).map(view => view.window())
  windows.filter(window => window.eye.y <= radius).map(window => window.length).max()
}
