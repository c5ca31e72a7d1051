// Traces a route downhill to a source.
//
// From a vertex, it goes back the way that the front came. From an edge, it takes whichever
// straight line promises the shortest route, by the same estimate that moved the front.
//
// Those estimates needn't agree from one face to the next, so they alone could lead it in circles.
// It always arrives because of three rules. Each vertex that it visits was settled before the last.
// It only goes to an edge that ends at such a vertex, so that it always has somewhere to go. And
// between two vertices it never goes to the same edge twice.

import ./march { Front }
import ./path { Path }
import ./place { Spot }
import ./surface { Side, Surface }
import ./unfold { crossings_before, views_from }

// A crossing that's nearer than this fraction of an edge to its end is taken to be at the vertex.
const at_the_end = 1e-9

// A straight line from a spot to a point on one of its views, and how far the source is that way.
data Move { spot: Spot, view: Int, fraction: F64, cost: F64 }

// The part of a route that's between two vertices.
data Leg { source: Int, rank: Int, visited_edges: Set<(Int, Int)> = Set() }

// Returns none if the vertex is unreachable.
pub fn trace(surface: Surface, front: Front, start: Int) -> Path? {
  _ = try front.marks[start]
  var route = path.start_at(surface, :vertex(start)), vertex = start
  while front.mark(vertex).back is some(sight) {
    mark = front.mark(vertex)
    spot = Spot.at_apex(surface.side(sight.corner))
    move = Move { spot, view: sight.view, fraction: sight.fraction, cost: mark.distance }
    var leg = Leg { source: mark.source, rank: front.rank(vertex) }
    vertex = leg.follow(surface, front, move, edit route)
  }

  route
}

// Makes the first move and goes on across faces until it comes to a vertex, which it returns.
fn Leg.follow(edit self, surface: Surface, front: Front, first: Move, edit route: Path) -> Int {
  var move = first
  loop {
    views = views_from(surface, move.spot)
    for (crossed, along) in crossings_before(views, move.view, move.fraction) {
      path.extend(edit route, surface, crossed.face, :edge(crossed.from, crossed.to, along))
    }

    (side, fraction) = (views[move.view].side, move.fraction)
    nearer_end = if fraction < 0.5 { side.from } else { side.to }
    if min(fraction, 1.0 - fraction) < at_the_end and @may_visit(front, nearer_end) {
      path.extend(edit route, surface, side.face, :vertex(nearer_end))
      return nearer_end
    }

    path.extend(edit route, surface, side.face, :edge(side.from, side.to, fraction))
    @visited_edges.add(side.edge())
    spots = surface.others_around(side).map(next => Spot.on_edge(next, fraction))
    move = @best_move(surface, front, spots) else panic("one end of the edge may be visited")
  }
}

fn Leg.may_visit(self, front: Front, vertex: Int) -> Bool {
  front.mark(vertex).source == @source and front.rank(vertex) < @rank
}

fn Leg.best_move(self, surface: Surface, front: Front, spots: [Spot]) -> Move? {
  var moves = List<Move>()
  for spot in spots.flat_map(each => each.from_each_side()) {
    for position, view in views_from(surface, spot) {
      window = view.window()
      for (end, fraction) in [(view.side.from, 0.0), (view.side.to, 1.0)] {
        if window.shows(fraction) and @may_visit(front, end) {
          cost = window.distance_to(fraction) + front.mark(end).distance
          moves.push(Move { spot, view: position, fraction, cost })
        }
      }

      if not @may_go_to(front, view.side) { continue }
      crossing = front.look(surface, view.side, window, @source) else continue
      moves.push(Move {
        spot,
        view: position,
        fraction: crossing.fraction,
        cost: crossing.distance,
      })
    }
  }

  moves.min_by(move => move.cost)
}

fn Leg.may_go_to(self, front: Front, side: Side) -> Bool {
  (@may_visit(front, side.from) or @may_visit(front, side.to))
    and not @visited_edges.has(side.edge())
}
