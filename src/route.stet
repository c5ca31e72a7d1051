// Traces a route from a place to the source that's read there.
//
// There are three ways to go: straight to a source that's in sight, along beams, or downhill by the
// front's estimates. `trace` chooses among them. A beam's way is a real line across the surface,
// where an estimate may be too short, so a beam wins a close call.

import ./beams { Lead }
import ./downhill { Move, has_source }
import ./march { Front, is_reached, is_readable, is_traceable, is_whole }
import ./measure { Measure, read_at }
import ./path { Path }
import ./place { Place }
import ./retrace
import ./rules { joins, lies_on, vertex_beside }
import ./shorten { shorter_than }
import ./sources { Line }
import ./surface { Surface }

// Two lengths that are within this factor of each other are taken for the same way.
const same_way = 1.0001

// The start has to be in its simplest form. Returns none if it's unreachable.
pub fn trace(surface: Surface, front: Front, start: Place) -> Line? {
  proved require is_traceable(surface, front.sources.places, front.marks),
    is_readable(surface, front, start)

  claim if is_whole(surface, front) {
    (result is not none) == is_reached(front.marks, vertex_beside(surface.faces, start))
  }

  claim result?.source == read_at(surface, front, start)?.source
  claim if result is some(line) { line.leads_from(surface.faces, start, front.sources.places) }

  Measure { reading, basis } = try measure.at(surface, front, start)
  lead = front.beams.lead_from(surface, start, reading.source)
  var route = match basis {
    :line(whole) => whole
    :beam(own) => along_beams(surface, front, start, own)
    :estimate(first) => if lead is some(beam)
        and compare(beam, reading.distance) is :shorter | :same {
      along_beams(surface, front, start, beam)
    } else {
      by_estimates(surface, front, start, reading.source, first)
    }
  }

  end = front.sources.places[reading.source]
  if shorter_than(surface, front, route, end) is some(shorter) { route = shorter }

  // A beam may have lost to an estimate that was too short. Now there's a real length to go by.
  if lead is some(beam) and compare(beam, route.length) is :shorter {
    route = along_beams(surface, front, start, beam)
  }

  Line { source: reading.source, route }
}

type Comparison = shorter | same | longer

// How the way along beams compares with another. Beside a way of no length, it's always longer.
fn compare(lead: Lead, other: F64) -> Comparison {
  length = lead.way.distance
  if same_way * length < other {
    :shorter
  } else if length < same_way * other {
    :same
  } else {
    :longer
  }
}

fn along_beams(surface: Surface, front: Front, start: Place, lead: Lead) -> Path {
  proved require is_readable(surface, front, start), front.beams.has_lead(surface.faces, lead)
  proved require lies_on(surface.faces, start, lead.face)

  claim front.sources.places.get(lead.source) is some(end)
    and joins(surface.faces, result, start, end)

  var route = path.start_at(surface, start)
  retrace.finish(edit route, surface, front, lead)
  route
}

// Goes downhill, and finishes in the way that its last vertex was measured. There's a first move
// unless the start is a vertex.
fn by_estimates(surface: Surface, front: Front, start: Place, source: Int, first: Move?) -> Path {
  proved require is_traceable(surface, front.sources.places, front.marks),
    is_readable(surface, front, start)
  proved require 0 <= source < front.sources.places.size
  proved require if first is some(move) {
    move.spot.is_beside(surface.faces, start)
  } else {
    start is :vertex(own) and has_source(front, own, source)
  }

  claim joins(surface.faces, result, start, front.sources.places[source])

  var route = downhill.follow(surface, front, start, source, first)
  if route.end() is :vertex(last) and front.mark(last).back is :beamed(_) {
    lead = front.beams.lead_from(surface, :vertex(last), source) else panic("a beam measured it")
    retrace.finish(edit route, surface, front, lead)
  } else if route.end() is not :vertex(last) or front.mark(last).back is :direct(_) {
    sources.finish(edit route, surface, front.sources.places[source])
  }

  route
}
