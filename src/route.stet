// Traces a route downhill to a source.
//
// From a vertex, it goes back the way that the front came. From an edge, it takes whichever
// straight line promises the shortest route, by the same estimate that moved the front.
//
// Once it's in sight of a source that's between vertices, it goes straight there.
//
// The estimates needn't agree from one face to the next, so they alone could lead it in circles.
// It always arrives because of three rules. Each vertex that it visits was settled before the last.
// It only goes to an edge that ends at such a vertex, so that it always has somewhere to go. And
// between two vertices it never goes to the same edge twice.
//
// A front that stopped early is read from what it has settled. within.stet sees that that's enough.

import ./beams { Lead }
import ./estimate { Care }
import ./march { Front, covers_whole_faces, is_reached, is_traceable }
import ./path { Path }
import ./place { Place, Spot, is_on_face, position_of, spots_at }
import ./retrace
import ./rules { is_sound, is_unbroken, joins, leads_to, lies_on, vertex_beside }
import ./shorten { shorter_than }
import ./snap { end_near, estimated_margin }
import ./sources { Line }
import ./surface { Side, Surface }
import ./unfold { View, crossings_to, views_from }

// A beam and an estimate that are within this factor of each other are taken for the same way.
const beam_allowance = 1.0001

// A straight line from a spot to a point on one of its views, and how far the source is that way.
data Move { spot: Spot, view: Int, fraction: F64, cost: F64 }

// The part of a route that's between two vertices. It has the rank of the first, unless it starts
// elsewhere.
data Leg { source: Int, rank: Int?, visited_edges: Set<(Int, Int)> = Set() }

// How far a place is from its nearest source, and which that is.
pub data Reading { distance: F64, source: Int }

// What's read on an edge or a face, and how its route sets off.
data Outset { reading: Reading, plan: Plan }

type Plan = direct(Path) | beamed(Lead) | traced(Move)

// The place has to be in its simplest form. Returns none if it's unreachable.
pub fn read_at(surface: Surface, front: Front, place: Place) -> Reading? {
  proved require is_readable(surface, front, place)

  claim if is_whole(surface, front) {
    (result is not none) == is_reached(front.marks, vertex_beside(surface.faces, place))
  }

  claim if result is some(reading) { 0 <= reading.source < front.sources.places.size }
  claim if place is not :vertex(_) and front.sources.places.has(place) {
    if result is some(reading) { reading.distance == 0.0 } else { front.is_finished() }
  }

  if place is :vertex(vertex) {
    mark = try front.marks[vertex]
    return Reading { distance: mark.distance, source: mark.source }
  }

  best_outset(surface, front, place)?.reading
}

// The start has to be in its simplest form. Returns none if it's unreachable.
pub fn trace(surface: Surface, front: Front, start: Place) -> Line? {
  proved require is_traceable(surface, front.sources.places, front.marks),
    is_readable(surface, front, start)

  claim if is_whole(surface, front) {
    (result is not none) == is_reached(front.marks, vertex_beside(surface.faces, start))
  }

  claim result?.source == read_at(surface, front, start)?.source
  claim if result is some(line) { line.leads_from(surface.faces, start, front.sources.places) }

  var line = try rough_route(surface, front, start)
  end = front.sources.places[line.source]
  if shorter_than(surface, front, line.route, end) is some(shorter) { line.route = shorter }

  // An estimate can beat a beam by being too short, so the beam may still be the better route.
  lead = front.beams.lead_from(surface, start, line.source) else return line
  if beam_allowance * lead.way.distance < line.route.length {
    along_beams(surface, front, start, lead)
  } else {
    line
  }
}

fn rough_route(surface: Surface, front: Front, start: Place) -> Line? {
  proved require is_traceable(surface, front.sources.places, front.marks),
    is_readable(surface, front, start)

  claim if is_whole(surface, front) {
    (result is not none) == is_reached(front.marks, vertex_beside(surface.faces, start))
  }

  claim result?.source == read_at(surface, front, start)?.source
  claim if result is some(line) { line.leads_from(surface.faces, start, front.sources.places) }

  var first: Move? = none
  Reading { distance, source } = if start is :vertex(_) {
    try read_at(surface, front, start)
  } else {
    outset = try best_outset(surface, front, start)
    match outset.plan {
      :direct(whole) => return Line { source: outset.reading.source, route: whole }
      :beamed(lead) => return along_beams(surface, front, start, lead)
      :traced(move) => first = move
    }

    outset.reading
  }

  if front.beams.lead_from(surface, start, source) is some(lead)
      and lead.way.distance < beam_allowance * distance {
    return along_beams(surface, front, start, lead)
  }

  Line { source, route: downhill(surface, front, start, source, first) }
}

fn along_beams(surface: Surface, front: Front, start: Place, lead: Lead) -> Line {
  proved require is_readable(surface, front, start), front.beams.has_lead(surface.faces, lead)
  proved require lies_on(surface.faces, start, lead.face)

  claim result.source == lead.source
    and result.leads_from(surface.faces, start, front.sources.places)

  var route = path.start_at(surface, start)
  retrace.finish(edit route, surface, front, lead)
  Line { source: lead.source, route }
}

// Follows the estimates. There's a first move unless the start is a vertex.
fn downhill(surface: Surface, front: Front, start: Place, source: Int, first: Move?) -> Path {
  proved require is_traceable(surface, front.sources.places, front.marks),
    is_readable(surface, front, start)
  proved require 0 <= source < front.sources.places.size
  proved require if first is some(move) {
    move.spot.is_beside(surface.faces, start)
  } else {
    start is :vertex(own) and has_source(front, own, source)
  }

  claim joins(surface.faces, result, start, front.sources.places[source])

  var route = path.start_at(surface, start)
  if first is some(move) {
    var leg = Leg.first(start, source)
    leg.follow(surface, front, move, edit route)
  }

  while route.end() is :vertex(vertex) and front.mark(vertex).back is :traced(sight) {
    invariant is_on_its_way(surface, front, route, source) and identical(route.places[0], start)

    spot = Spot.at_apex(surface.side(sight.corner))
    move = Move {
      spot,
      view: sight.view,
      fraction: sight.fraction,
      cost: front.mark(vertex).distance,
    }

    var leg = Leg { source, rank: front.rank(vertex) }
    leg.follow(surface, front, move, edit route)
  }

  if route.end() is :vertex(last) and front.mark(last).back is :beamed(_) {
    lead = front.beams.lead_from(surface, :vertex(last), source) else panic("a beam measured it")
    retrace.finish(edit route, surface, front, lead)
  } else if route.end() is not :vertex(last) or front.mark(last).back is :direct(_) {
    sources.finish(edit route, surface, front.sources.places[source])
  }

  route
}

fn best_outset(surface: Surface, front: Front, start: Place) -> Outset? {
  proved require is_readable(surface, front, start), start is not :vertex(_)

  claim if is_whole(surface, front) {
    (result is not none) == is_reached(front.marks, vertex_beside(surface.faces, start))
  }

  claim if result is some(outset) { outset.leaves_from(surface.faces, start, front) }

  claim if front.sources.places.has(start) {
    if result is some(outset) { outset.reading.distance == 0.0 } else { front.is_finished() }
  }

  var best = traced_outset(surface, front, start)
  if best is none and front.is_finished() { return none }

  // A source may be in sight before the front has passed any edge that is.
  if front.beams.lead_from(surface, start) is some(lead) {
    Lead { source, way, .. } = lead
    distance = max(way.distance, front.sources.gap(surface, source, position_of(surface, start)))
    if best is not some(other) or distance < other.reading.distance {
      best = Outset { reading: Reading { distance, source }, plan: :beamed(lead) }
    }
  }

  most = best?.reading.distance else F64.infinity()
  line = front.sources.nearest_in_sight(surface, start, most) else return best
  Outset {
    reading: Reading { distance: line.route.length, source: line.source },
    plan: :direct(line.route),
  }
}

// Tries the sources of all the vertices that are in view, since a place's nearest needn't be that
// of any corner of its face. An edge is only looked through for its own ends' sources, since there
// may be any number of faces.
fn traced_outset(surface: Surface, front: Front, start: Place) -> Outset? {
  proved require is_readable(surface, front, start), start is not :vertex(_)

  claim if is_whole(surface, front) {
    (result is not none) == is_reached(front.marks, vertex_beside(surface.faces, start))
  }

  claim if result is some(outset) { outset.leaves_from(surface.faces, start, front) }

  turned = spots_at(surface, start).flat_map(spot => spot.from_each_side())
  outsets = turned.flat_map(spot => outsets_from(surface, front, start, spot))
  outsets.min_by(outset => outset.reading.distance)
}

fn outsets_from(surface: Surface, front: Front, start: Place, spot: Spot) -> List<Outset> {
  claim if is_whole(surface, front) and spot.side.is_in(surface.faces) {
    (result.size > 0) == is_reached(front.marks, spot.side.from)
  }

  claim every outset in result {
    0 <= outset.reading.source < front.sources.places.size
      and outset.plan is :traced(move)
      and move.spot.side == spot.side
  }

  if front.is_finished() and front.marks[spot.side.from] is none { return [] }
  point = position_of(surface, start)
  var outsets = List<Outset>()
  spec is_surrounded = is_whole(surface, front) and spot.side.is_in(surface.faces)
  prove if is_surrounded { front.has_passed(spot.side) }
  for position, view in views_from(surface, spot) {
    invariant if is_surrounded { position == 0 or outsets.size > 0 }

    if not front.has_passed(view.side) { continue }
    (from, to) = (front.mark(view.side.from), front.mark(view.side.to))
    for index, source in [from.source, to.source] {
      invariant if is_surrounded { (position == 0 and index == 0) or outsets.size > 0 }

      if index == 1 and source == from.source { break }
      leg = Leg.first(start, source)
      move = leg.move_to(surface, front, spot, position, view, :thorough) else continue

      // Where a source is nearly in line with an edge, the estimate loses half of its digits.
      distance = max(move.cost, front.sources.gap(surface, source, point))
      outsets.push(Outset { reading: Reading { distance, source }, plan: :traced(move) })
    }
  }

  outsets
}

fn Leg.first(start: Place, source: Int) -> Leg {
  var leg = Leg { source, rank: none }
  if start is :edge(from, to, _) { leg.visited_edges.add((min(from, to), max(from, to))) }
  leg
}

// Makes the first move and goes on across faces until it comes to a vertex or to its source.
fn Leg.follow(edit self, surface: Surface, front: Front, first: Move, edit route: Path) {
  proved require first.spot.side.is_in(surface.faces),
    leads_to(surface.faces, route, first.spot.side.face)

  claim is_on_its_way(surface, front, route, old @source)
  claim identical(route.places[0], old route.places[0])

  goal = front.sources.places[@source]
  var move = first
  loop {
    invariant move.spot.side.is_in(surface.faces)
      and leads_to(surface.faces, route, move.spot.side.face)

    views = views_from(surface, move.spot)
    crossings = crossings_to(proof_only(surface.faces), views, move.view, move.fraction)
    for at, (side, fraction) in crossings {
      invariant is_unbroken(surface.faces, route)
      invariant if at == 0 {
        leads_to(surface.faces, route, move.spot.side.face)
      } else {
        route.end() is :edge(from, to, _)
          and from == crossings[at - 1].0.from
          and to == crossings[at - 1].0.to
      }

      // The estimates would lead it on past the source, as if that were always beyond the next
      // edge.
      if goal is not :vertex(_) and is_on_face(surface, goal, side.face) {
        path.extend(edit route, surface, side.face, goal)
        return
      }

      if end_near(side, fraction, estimated_margin) is some(end) and @may_visit(front, end) {
        path.extend(edit route, surface, side.face, :vertex(end))
        return
      }

      path.extend(edit route, surface, side.face, :edge(side.from, side.to, fraction))
    }

    // An edge's two distances don't say which side the source is on, so the way on may be back
    // through the face that it came by.
    side = views[move.view].side
    @visited_edges.add(side.edge())
    var spots: List<Spot> = [Spot.on_edge(side, move.fraction)]
    for next in surface.neighbors(side) {
      invariant _rest.are_at(surface.faces, side)
      invariant every spot in spots { spot.is_beside(surface.faces, route.end()) }

      spots.push(Spot.on_edge(next.side, move.fraction))
    }

    move = @best_move(surface, front, spots) else panic("one end of the edge may be visited")
  }
}

fn Leg.may_visit(self, front: Front, vertex: Int) -> Bool {
  rank = front.marks[vertex]?.rank else return false
  front.mark(vertex).source == @source and (@rank is not some(limit) or rank < limit)
}

fn Leg.best_move(self, surface: Surface, front: Front, spots: [Spot]) -> Move? {
  claim if result is some(move) {
    any spot in spots { move.spot.side.is_a_turn_of(spot.side) }
  }

  turned = spots.flat_map(spot => spot.from_each_side())
  turned.flat_map(spot => @moves_from(surface, front, spot)).min_by(move => move.cost)
}

fn Leg.moves_from(self, surface: Surface, front: Front, spot: Spot) -> List<Move> {
  claim every move in result { move.spot.side == spot.side }

  var moves = List<Move>()
  for position, view in views_from(surface, spot) {
    if @move_to(surface, front, spot, position, view, :quick) is some(move) { moves.push(move) }
  }

  moves
}

// Returns the best move to one of a spot's views, which is at this position among them.
fn Leg.move_to(
  self,
  surface: Surface,
  front: Front,
  spot: Spot,
  position: Int,
  view: View,
  care: Care,
) -> Move? {
  claim if result is some(move) { move.spot.side == spot.side }
  claim if @rank is none
      and has_source(front, view.side.from, @source)
      and front.marks[view.side.from]?.rank is not none
      and view.low == 0.0
      and view.high == 1.0 {
    result is not none
  }

  window = view.window()
  var best: Move? = none
  for (end, fraction) in [(view.side.from, 0.0), (view.side.to, 1.0)] {
    if not (window.shows(fraction) and @may_visit(front, end)) { continue }
    cost = window.distance_to(fraction) + front.mark(end).distance
    if best is not some(other) or cost < other.cost {
      best = Move { spot, view: position, fraction, cost }
    }
  }

  if not @may_go_to(front, view.side) { return best }
  crossing = estimate.look(surface, front, view.side, window, @source, care) else return best
  if best is some(other) and other.cost <= crossing.distance { return best }
  Move { spot, view: position, fraction: crossing.fraction, cost: crossing.distance }
}

fn Leg.may_go_to(self, front: Front, side: Side) -> Bool {
  (@may_visit(front, side.from) or @may_visit(front, side.to))
    and not @visited_edges.has(side.edge())
}

// The claims above are written in these terms.

// Whether a front has gone everywhere that it can.
pub spec fn is_whole(surface: Surface, front: Front) -> Bool {
  front.is_finished() and covers_whole_faces(surface, front.marks)
}

spec fn is_readable(surface: Surface, front: Front, place: Place) -> Bool {
  front.marks.size == surface.positions.size
    and front.sources.are_on(surface.faces)
    and front.has_own_beams(surface)
    and is_sound(surface.faces, place)
}

spec fn Outset.leaves_from(self, faces: [[Int; 3]], start: Place, front: Front) -> Bool {
  places = front.sources.places
  0 <= @reading.source < places.size and match @plan {
    :direct(route) => joins(faces, route, start, places[@reading.source])
    :beamed(lead) => lead.source == @reading.source
      and front.beams.has_lead(faces, lead)
      and lies_on(faces, start, lead.face)
    :traced(move) => move.spot.is_beside(faces, start)
  }
}

spec fn has_source(front: Front, vertex: Int, source: Int) -> Bool {
  front.marks.get(vertex) is some(some(mark)) and mark.source == source
}

// Whether a route is unbroken, and any vertex that it has stopped at is one of this source's.
spec fn is_on_its_way(surface: Surface, front: Front, route: Path, source: Int) -> Bool {
  is_unbroken(surface.faces, route)
    and (route.places[route.faces.size] is not :vertex(vertex) or has_source(front, vertex, source))
}
