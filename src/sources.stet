// The places that a front starts from, and straight lines to those that are between vertices.

import vectors { Vec3 }

import ./outlook { Outlook }
import ./path { Path }
import ./place { Place, position_of, spots_at }
import ./rules { is_sound, is_unbroken, joins, lies_on }
import ./surface { Surface }

// Lengths that differ by less than this fraction of a route may only do so by rounding.
const tolerance = 1e-12

// A source goes by its position in places. Each is in its simplest form.
pub type Sources { pub readonly places: List<Place>, by_site: Map<Site, List<Int>> }
  claim lists(@by_site, @places, @places.size)

// An edge, from its lower vertex, or the inside of a face.
type Site = edge(Int, Int) | face(Int)

fn site_of(place: Place) -> Site? {
  match place {
    :vertex(_) => none
    :edge(from, to, _) => :edge(min(from, to), max(from, to))
    :face(face, _) => :face(face)
  }
}

pub fn Sources.new(take places: List<Place>) -> Sources {
  claim identical(result.places, places)

  var by_site = Map<Site, List<Int>>()
  for source, place in places {
    invariant lists(by_site, places, source)

    if site_of(place) is some(site) { by_site.get_or_insert(site, []).push(source) }
  }

  Sources { places, by_site }
}

// The straight line through space, which no way to the source can be shorter than.
pub fn Sources.gap(self, surface: Surface, source: Int, point: Vec3<F64>) -> F64 {
  (position_of(surface, @places[source]) - point).length()
}

// Whether any source is within this distance of a point, straight through space.
pub fn Sources.any_within(self, surface: Surface, point: Vec3<F64>, radius: F64) -> Bool {
  @places.any(place => (position_of(surface, place) - point).length() <= radius)
}

// A whole route to a source.
pub data Line { source: Int, route: Path }

// Returns the shortest line from an edge or a face to a source that's between vertices, if one is
// in sight and no longer than the limit.
pub fn Sources.nearest_in_sight(self, surface: Surface, start: Place, limit: F64) -> Line? {
  proved require is_sound(surface.faces, start), @are_on(surface.faces)

  claim if result is some(line) { line.leads_from(surface.faces, start, @places) }
  claim if start is not :vertex(_) and @places.has(start) {
    result is some(line) and line.route.length == 0.0
  }

  if @by_site.is_empty() { return none }
  if @first_at(start) is some(source) {
    return Line { source, route: path.start_at(surface, start) }
  }

  (outlook, point) = (Outlook.new(surface, start), position_of(surface, start))
  var best: Line? = none
  for position, pane in outlook.panes {
    invariant if best is some(line) { line.leads_from(surface.faces, start, @places) }

    for source in @on_face(surface, pane.side.face) {
      most = best?.route.length else limit
      if pane.is_entered_at(@places[source]) or @gap(surface, source, point) > most { continue }
      var route = outlook.line_from(surface, position, @places[source])
      if route.length < most or (route.length == most and best is none) {
        path.turn_round(edit route, proof_only(surface.faces))
        best = Line { source, route }
      }
    }
  }

  best
}

fn Sources.first_at(self, place: Place) -> Int? {
  claim if result is some(source) { @places.get(source) == place }
  claim if place is not :vertex(_) and @places.has(place) { result is not none }

  listed = try @by_site.get(try site_of(place))
  listed.first_where(source => @places[source] == place)
}

fn Sources.on_face(self, surface: Surface, face: Int) -> List<Int> {
  claim every source in result {
    0 <= source < @places.size and lies_on(surface.faces, @places[source], face)
  }

  [a, b, c] = surface.faces[face]
  var found = List<Int>()
  if @by_site.get(:face(face)) is some(listed) { found.extend(listed) }
  for (from, to) in [(a, b), (b, c), (c, a)] {
    if @by_site.get(:edge(min(from, to), max(from, to))) is some(listed) { found.extend(listed) }
  }

  found
}

// Takes a route to a vertex that's in sight of a source, and brings it to the source itself. It
// leaves the route at whichever place makes it shortest, which may be its start.
pub fn finish(edit route: Path, surface: Surface, source: Place) {
  proved require is_unbroken(surface.faces, route), is_sound(surface.faces, source)

  claim is_unbroken(surface.faces, route)
  claim identical(route.places[0], old route.places[0]) and route.end() == source

  (steps, line) =
    best_ending(surface, route, source) else panic("the route ends in sight of the source")
  path.cut(edit route, steps)
  for at, face in line.faces {
    invariant is_unbroken(surface.faces, route) and identical(route.places[0], old route.places[0])
    invariant identical(route.end(), line.places[at])

    path.extend(edit route, surface, face, line.places[at + 1])
  }
}

// Returns how many of the route's steps to keep, and the line that goes on from there.
fn best_ending(surface: Surface, route: Path, source: Place) -> (Int, Path)? {
  proved require is_sound(surface.faces, source)

  claim goes_on_from(surface.faces, route, result, source)

  outlook = Outlook.new(surface, source)
  by_face = List.filled_by(outlook.panes.size, at => at).group_by(at => outlook.panes[at].side.face)
  var best: (Int, Path)? = none
  var limit = F64.infinity(), covered = 0.0
  for steps, place in route.places {
    if steps > 0 {
      covered += (route.points[steps] - route.points[steps - 1]).length()
    }

    for spot in spots_at(surface, place) {
      positions = by_face.get(spot.side.face) else continue
      for position in positions {
        if outlook.panes[position].is_entered_at(place) { continue }
        line = outlook.line_from(surface, position, place)
        if covered + line.length < limit {
          limit = (covered + line.length) * (1.0 - tolerance)
          best = (steps, line)
        }
      }
    }
  }

  best
}

// The claims above are written in these terms.

pub spec fn Sources.are_on(self, faces: [[Int; 3]]) -> Bool {
  every place in @places { is_sound(faces, place) }
}

// Whether the sources below a count are each listed at their own site, and nothing else is listed.
spec fn lists(by_site: Map<Site, List<Int>>, places: [Place], count: Int) -> Bool {
  count <= places.size
    and (every source in 0..count {
      if site_of(places[source]) is some(site) {
        by_site.get(site) is some(listed) and listed.has(source)
      }
    })
    and every site, listed in by_site {
      every source in listed { 0 <= source < count and site_of(places[source]) == site }
    }
}

pub spec fn Line.leads_from(self, faces: [[Int; 3]], start: Place, places: [Place]) -> Bool {
  0 <= @source < places.size and joins(faces, @route, start, places[@source])
}

spec fn goes_on_from(faces: [[Int; 3]], route: Path, ending: (Int, Path)?, source: Place) -> Bool {
  (steps, line) = ending else return true
  0 <= steps < route.places.size
    and is_unbroken(faces, line)
    and identical(line.places[0], route.places[steps])
    and line.places[line.faces.size] == source
}
