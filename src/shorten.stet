// Cuts the detours out of a route that was traced.
//
// Tracing goes by estimates, and where fronts meet they can lead it to a dead end that it has to
// climb out of. So this looks for a shorter way downhill, by Dijkstra's algorithm, among the mesh's
// vertices and the points where the route crosses edges. A vertex's distance is never more than its
// way along edges, which rules out all but those that are near the route.

import ./march { Front }
import ./path { Path }
import ./place { Place, Spot, is_on_face, position_of }
import ./rules { is_unbroken, lies_on }
import ./surface { Surface }
import ./visit { Visit, ends_of, path_to, spread_from, visits_to }

// Lengths that differ by less than this fraction of a route may only do so by rounding.
const tolerance = 1e-9

// A way from the start to a place, whose last step is in the face of the visit at position parent.
// Its height is the distance of the last vertex on it.
data Way { place: Place, parent: Int?, length: F64, height: F64 }

// How far from its lower vertex a route last crosses each edge, as a fraction.
type Crossings = Map<(Int, Int), F64>

// Takes a route and the source that it ends at. Returns a shorter one, if it finds any.
pub fn shorter_than(surface: Surface, front: Front, route: Path, source: Place) -> Path? {
  claim if result is some(shorter) {
    is_unbroken(surface.faces, shorter)
      and identical(shorter.places[0], route.places[0])
      and shorter.places[shorter.faces.size] == source
  }

  if route.length == 0.0 { return none }
  (start, crossings) = (route.places[0], crossings_of(route))
  margin = tolerance * route.length
  height = height_at(front, start) else F64.infinity()

  var visits = List<Visit>(), seen = Set<(Int, Int)?>(), queue = Heap<Way>()
  queue.push(Way { place: start, parent: none, length: 0.0, height }, is_shorter)
  while queue.pop(is_shorter) is some(way) {
    invariant spread_from(surface.faces, start, visits)
    invariant every each in queue.items() { each.goes_on(surface.faces, start, visits) }

    if way.place != source and seen.has(ends_of(way.place)) { continue }
    seen.add(ends_of(way.place))
    first = visits.size
    visits.extend(visits_to(surface, way.place, way.parent))
    if way.place == source { return path_to(surface, start, visits, first) }

    for parent in first..visits.size {
      invariant every each in queue.items() { each.goes_on(surface.faces, start, visits) }

      for place in places_around(surface, visits[parent].spot, crossings, source) {
        invariant every each in queue.items() { each.goes_on(surface.faces, start, visits) }

        length =
          way.length + (position_of(surface, place) - position_of(surface, way.place)).length()
        own_height = height_at(front, place)
        next = Way { place, parent, length, height: own_height else way.height }

        // Vertices that are only a rounding error from a source are all at the bottom.
        is_downhill = next.height <= max(way.height, margin)
        if is_downhill and length + (own_height else 0.0) < route.length - margin {
          queue.push(next, is_shorter)
        }
      }
    }
  }

  none
}

fn is_shorter(a: Way, b: Way) -> Bool { a.length < b.length }

fn height_at(front: Front, place: Place) -> F64? {
  :vertex(vertex) = place else return none
  front.height(vertex)
}

fn crossings_of(route: Path) -> Crossings {
  var crossings = Crossings()
  for place in route.places {
    :edge(from, to, fraction) = place else continue
    crossings[(min(from, to), max(from, to))] = if from < to { fraction } else { 1.0 - fraction }
  }

  crossings
}

// Returns the vertices of a spot's face, the crossings of its edges, and the source if it's there.
fn places_around(surface: Surface, spot: Spot, crossings: Crossings, source: Place) -> List<Place> {
  proved require spot.side.is_in(surface.faces)

  claim every place in result { lies_on(surface.faces, place, spot.side.face) }

  var places = List<Place>()
  for turned in spot.from_each_side() {
    places.push(:vertex(turned.side.apex))
    (low, high) = turned.side.edge()
    if crossings.get((low, high)) is some(fraction) { places.push(:edge(low, high, fraction)) }
  }

  if source is not :vertex(_) and is_on_face(surface, source, spot.side.face) {
    places.push(source)
  }

  places
}

// Whether a way is at the start, or goes on from a visit within its face.
spec fn Way.goes_on(self, faces: [[Int; 3]], start: Place, visits: [Visit]) -> Bool {
  parent = @parent else return identical(@place, start)
  visits.get(parent) is some(visit) and lies_on(faces, @place, visit.spot.side.face)
}
