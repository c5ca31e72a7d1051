// Follows the front's estimates downhill.
//
// From a vertex, it goes back the way that the front came. From an edge, it takes whichever
// straight line promises the shortest route, by the same estimate that moved the front.
//
// The estimates needn't agree from one face to the next, so they alone could lead it in circles.
// It always arrives because of three rules. Each vertex that it visits was settled before the last.
// It only goes to an edge that ends at such a vertex, so that it always has somewhere to go. And
// between two vertices it never goes to the same edge twice.

import ./estimate { Care }
import ./march { Front, is_reached, is_readable, is_traceable, is_whole }
import ./path { Path }
import ./place { Place, Spot, is_on_face, position_of, spots_at }
import ./rules { is_unbroken, leads_to, vertex_beside }
import ./snap { end_near, estimated_margin }
import ./surface { Side, Surface }
import ./unfold { View, crossings_to, views_from }

// A straight line from a spot to a point on one of its views, and how far the source is that way.
pub data Move { spot: Spot, view: Int, fraction: F64, cost: F64 }

// The part of a route that's between two vertices. It has the rank of the first, unless it starts
// elsewhere.
data Leg { source: Int, rank: Int?, visited_edges: Set<(Int, Int)> = Set() }

// How far a source is estimated to be from an edge or a face, and the first move toward it.
pub data Descent { source: Int, distance: F64, move: Move }

// Tries the sources of all the vertices that are in view, since a place's nearest needn't be that
// of any corner of its face. An edge is only looked through for its own ends' sources, since there
// may be any number of faces.
pub fn best_descent(surface: Surface, front: Front, start: Place) -> Descent? {
  proved require is_readable(surface, front, start), start is not :vertex(_)

  claim if is_whole(surface, front) {
    (result is not none) == is_reached(front.marks, vertex_beside(surface.faces, start))
  }

  claim if result is some(descent) {
    0 <= descent.source < front.sources.places.size
      and descent.move.spot.is_beside(surface.faces, start)
  }

  turned = spots_at(surface, start).flat_map(spot => spot.from_each_side())
  descents = turned.flat_map(spot => descents_from(surface, front, start, spot))
  descents.min_by(descent => descent.distance)
}

fn descents_from(surface: Surface, front: Front, start: Place, spot: Spot) -> List<Descent> {
  claim if is_whole(surface, front) and spot.side.is_in(surface.faces) {
    (result.size > 0) == is_reached(front.marks, spot.side.from)
  }

  claim every descent in result {
    0 <= descent.source < front.sources.places.size and descent.move.spot.side == spot.side
  }

  if front.is_finished() and front.marks[spot.side.from] is none { return [] }
  point = position_of(surface, start)
  var descents = List<Descent>()
  spec is_surrounded = is_whole(surface, front) and spot.side.is_in(surface.faces)
  prove if is_surrounded { front.has_passed(spot.side) }
  for position, view in views_from(surface, spot) {
    invariant if is_surrounded { position == 0 or descents.size > 0 }

    if not front.has_passed(view.side) { continue }
    (from, to) = (front.mark(view.side.from), front.mark(view.side.to))
    for index, source in [from.source, to.source] {
      invariant if is_surrounded { (position == 0 and index == 0) or descents.size > 0 }

      if index == 1 and source == from.source { break }
      leg = Leg.first(start, source)
      move = leg.move_to(surface, front, spot, position, view, :thorough) else continue

      // Where a source is nearly in line with an edge, the estimate loses half of its digits.
      distance = max(move.cost, front.sources.gap(surface, source, point))
      descents.push(Descent { source, distance, move })
    }
  }

  descents
}

// Follows the estimates until it comes to the source, or to a vertex that they didn't measure.
// There's a first move unless the start is a vertex.
pub fn follow(surface: Surface, front: Front, start: Place, source: Int, first: Move?) -> Path {
  proved require is_traceable(surface, front.sources.places, front.marks),
    is_readable(surface, front, start)
  proved require 0 <= source < front.sources.places.size
  proved require if first is some(move) {
    move.spot.is_beside(surface.faces, start)
  } else {
    start is :vertex(own) and has_source(front, own, source)
  }

  claim is_on_its_way(surface, front, result, source) and identical(result.places[0], start)
  claim if result.places.last() is some(:vertex(last)) {
    front.marks.get(last) is some(some(mark)) and mark.back is not :traced(_)
  }

  var route = path.start_at(surface, start)
  if first is some(move) {
    var leg = Leg.first(start, source)
    leg.follow(surface, front, move, edit route)
  }

  while route.end() is :vertex(vertex) and front.mark(vertex).back is :traced(sight) {
    invariant is_on_its_way(surface, front, route, source) and identical(route.places[0], start)

    spot = Spot.at_apex(surface.side(sight.corner))
    move = Move {
      spot,
      view: sight.view,
      fraction: sight.fraction,
      cost: front.mark(vertex).distance,
    }

    var leg = Leg { source, rank: front.rank(vertex) }
    leg.follow(surface, front, move, edit route)
  }

  route
}

fn Leg.first(start: Place, source: Int) -> Leg {
  var leg = Leg { source, rank: none }
  if start is :edge(from, to, _) { leg.visited_edges.add((min(from, to), max(from, to))) }
  leg
}

// Makes the first move and goes on across faces until it comes to a vertex or to its source.
fn Leg.follow(edit self, surface: Surface, front: Front, first: Move, edit route: Path) {
  proved require first.spot.side.is_in(surface.faces),
    leads_to(surface.faces, route, first.spot.side.face)

  claim is_on_its_way(surface, front, route, old @source)
  claim identical(route.places[0], old route.places[0])

  goal = front.sources.places[@source]
  var move = first
  loop {
    invariant move.spot.side.is_in(surface.faces)
      and leads_to(surface.faces, route, move.spot.side.face)

    views = views_from(surface, move.spot)
    crossings = crossings_to(proof_only(surface.faces), views, move.view, move.fraction)
    for at, (side, fraction) in crossings {
      invariant is_unbroken(surface.faces, route)
      invariant if at == 0 {
        leads_to(surface.faces, route, move.spot.side.face)
      } else {
        route.end() is :edge(from, to, _)
          and from == crossings[at - 1].0.from
          and to == crossings[at - 1].0.to
      }

      // The estimates would lead it on past the source, as if that were always beyond the next
      // edge.
      if goal is not :vertex(_) and is_on_face(surface, goal, side.face) {
        path.extend(edit route, surface, side.face, goal)
        return
      }

      if end_near(side, fraction, estimated_margin) is some(end) and @may_visit(front, end) {
        path.extend(edit route, surface, side.face, :vertex(end))
        return
      }

      path.extend(edit route, surface, side.face, :edge(side.from, side.to, fraction))
    }

    // An edge's two distances don't say which side the source is on, so the way on may be back
    // through the face that it came by.
    side = views[move.view].side
    @visited_edges.add(side.edge())
    var spots: List<Spot> = [Spot.on_edge(side, move.fraction)]
    for next in surface.neighbors(side) {
      invariant every spot in spots { spot.is_beside(surface.faces, route.end()) }

      spots.push(Spot.on_edge(next.side, move.fraction))
    }

    move = @best_move(surface, front, spots) else panic("one end of the edge may be visited")
  }
}

fn Leg.may_visit(self, front: Front, vertex: Int) -> Bool {
  rank = front.marks[vertex]?.rank else return false
  front.mark(vertex).source == @source and (@rank is not some(limit) or rank < limit)
}

fn Leg.best_move(self, surface: Surface, front: Front, spots: [Spot]) -> Move? {
  claim if result is some(move) {
    any spot in spots { move.spot.side.is_a_turn_of(spot.side) }
  }

  turned = spots.flat_map(spot => spot.from_each_side())
  turned.flat_map(spot => @moves_from(surface, front, spot)).min_by(move => move.cost)
}

fn Leg.moves_from(self, surface: Surface, front: Front, spot: Spot) -> List<Move> {
  claim every move in result { move.spot.side == spot.side }

  var moves = List<Move>()
  for position, view in views_from(surface, spot) {
    if @move_to(surface, front, spot, position, view, :quick) is some(move) { moves.push(move) }
  }

  moves
}

// Returns the best move to one of a spot's views, which is at this position among them.
fn Leg.move_to(
  self,
  surface: Surface,
  front: Front,
  spot: Spot,
  position: Int,
  view: View,
  care: Care,
) -> Move? {
  claim if result is some(move) { move.spot.side == spot.side }
  claim if @rank is none
      and has_source(front, view.side.from, @source)
      and front.marks[view.side.from]?.rank is not none
      and view.low == 0.0
      and view.high == 1.0 {
    result is not none
  }

  window = view.window()
  var best: Move? = none
  for (end, fraction) in [(view.side.from, 0.0), (view.side.to, 1.0)] {
    if not (window.shows(fraction) and @may_visit(front, end)) { continue }
    cost = window.distance_to(fraction) + front.mark(end).distance
    if best is not some(other) or cost < other.cost {
      best = Move { spot, view: position, fraction, cost }
    }
  }

  if not @may_go_to(front, view.side) { return best }
  crossing = estimate.look(surface, front, view.side, window, @source, care) else return best
  if best is some(other) and other.cost <= crossing.distance { return best }
  Move { spot, view: position, fraction: crossing.fraction, cost: crossing.distance }
}

fn Leg.may_go_to(self, front: Front, side: Side) -> Bool {
  (@may_visit(front, side.from) or @may_visit(front, side.to))
    and not @visited_edges.has(side.edge())
}

// The claims above are written in these terms.

pub spec fn has_source(front: Front, vertex: Int, source: Int) -> Bool {
  front.marks.get(vertex) is some(some(mark)) and mark.source == source
}

// Whether a route is unbroken, and any vertex that it has stopped at is one of this source's.
pub spec fn is_on_its_way(surface: Surface, front: Front, route: Path, source: Int) -> Bool {
  is_unbroken(surface.faces, route)
    and (route.places[route.faces.size] is not :vertex(vertex) or has_source(front, vertex, source))
}
