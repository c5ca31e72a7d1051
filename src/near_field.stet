// The public calls for distances that are only spread as far as a limit.

part of geodesic

// Like distances_from, but only measures what's no farther than the limit.
pub fn Mesh.distances_near(self, sources: [Int], limit: F64) -> NearField fails Problem | BadLimit {
  check_limit(limit)
  @spread_near(@starts_at_vertices(sources), :vertices(sources), limit)
}

// Like distances_from_places, but only measures what's no farther than the limit.
pub fn Mesh.distances_near_places(self, sources: [Place], limit: F64) -> NearField
    fails Problem | SourceOffMesh | BadLimit {
  check_limit(limit)
  (starts, places) = @starts_at_places(sources)
  @spread_near(starts, :places(places), limit)
}

fn check_limit(limit: F64) fails BadLimit {
  if limit.is_nan() or limit < 0.0 { fail BadLimit {} }
}

fn Mesh.spread_near(self, take starts: List<Place>, take given: Given, limit: F64) -> NearField {
  front = march.spread_to(@surface, @shortcuts, Sources.new(starts), limit)
  NearField { surface: @surface, shortcuts: @shortcuts, front, given, limit }
}

// The part of a Field that's within a limit. It's a type of its own because none means that a place
// wasn't measured, where a Field's means that it's unreachable.
pub type NearField {
  surface: Frozen<Surface>,
  shortcuts: Frozen<Shortcuts>,
  front: Front,
  given: Given,
  limit: F64,
}

// Lists the vertices that are within the limit, nearest first, and then by their numbers.
pub fn NearField.vertices(self) -> List<Int> {
  var found = List<(F64, Int)>()
  for vertex in 0..@front.marks.size {
    if @distance(vertex) is some(distance) { found.push((distance, vertex)) }
  }

  found.sort()
  found.map(((_, vertex)) => vertex)
}

// Returns none unless the vertex is within the limit.
pub fn NearField.distance(self, vertex: Int) -> F64? {
  require 0 <= vertex < @front.marks.size

  distance = try @front.marks[vertex]?.distance
  if distance <= @limit { distance } else { none }
}

// Returns none unless the vertex is within the limit.
pub fn NearField.nearest_source(self, vertex: Int) -> Int? {
  require 0 <= vertex < @front.marks.size

  if @distance(vertex) is none { return none }
  @given.name_of(@front.mark(vertex).source)
}

// Returns the distance and nearest source of any place, or none unless it's within the limit.
pub fn NearField.read_at(self, at: Place) -> Reading? fails Problem {
  simplest = place.simplest(@surface, place.accepted(@surface, at))
  found = try within.read_at(@surface, @shortcuts, @front, @limit, simplest)
  Reading { ..found, source: @given.name_of(found.source) }
}

// Traces a route downhill to the nearest source, or returns none unless the start is within the
// limit.
pub fn NearField.route_from(self, start: Place) -> Path? fails Problem {
  from = place.accepted(@surface, start)
  found = try within.trace(@surface, @shortcuts, @front, @limit, place.simplest(@surface, from))
  @given.route_as_written(@surface, from, found)
}
