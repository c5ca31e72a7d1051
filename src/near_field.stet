// The public calls for distances that are only spread as far as a limit.

part of geodesic

// Like distances_from, but only measures what's no farther than the limit.
pub fn Mesh.distances_near(self, sources: [Int], limit: F64) -> NearField fails Problem | BadLimit {
  claim succeeds
    == (limit >= 0.0
      and sources.size > 0
      and sources.all(source => 0 <= source < @positions().size))
  claim if succeeds { result.limit == limit and result.measures(self) }
  claim if succeeds {
    every source in sources {
      result.distance(source) == 0.0 and result.nearest_source(source) == source
    }
  }

  check_limit(limit)
  @spread_near(@starts_at_vertices(sources), :vertices(sources), limit)
}

// Like distances_from_places, but only measures what's no farther than the limit.
pub fn Mesh.distances_near_places(self, sources: [Place], limit: F64) -> NearField
    fails Problem | SourceOffMesh | BadLimit {
  claim if sources.is_empty() or not limit >= 0.0 {
    fails
  } else if sources.all(source => is_on_mesh(@faces(), @positions().size, source)) {
    succeeds
  }

  claim if succeeds { result.limit == limit and result.measures(self) }
  claim if succeeds {
    every source in sources { result.has_source(source) }
  }

  check_limit(limit)
  (starts, places) = @starts_at_places(sources)
  @spread_near(starts, :places(places), limit)
}

fn check_limit(limit: F64) fails BadLimit {
  if limit.is_nan() or limit < 0.0 { fail BadLimit {} }
}

fn Mesh.spread_near(self, take starts: List<Place>, take given: Given, limit: F64) -> NearField {
  proved require given.come_to(@faces(), starts), limit >= 0.0
  proved require every start in starts { is_sound(@faces(), start) }

  claim result.measures(self) and identical(result.surface, @surface) and result.limit == limit
  claim identical(result.given, given) and identical(result.front.sources.places, starts)
  claim every start in starts {
    march.is_reached(result.front.marks, vertex_beside(@faces(), start))
  }

  front = march.spread_to(@surface, @shortcuts, Sources.new(starts), limit)
  field = NearField { surface: @surface, shortcuts: @shortcuts, front, given, limit }
  prove every face in 0..@faces().size {
    every k in 0..3 {
      every to in @faces()[face] {
        @faces()[face][k] == to or field.is_no_quicker(self, @faces()[face][k], to)
      }
    }
  } by {
    near_corner_is_measured(field, self, face, k)
  }

  field
}

// The part of a Field that's within a limit. It's a type of its own because none means that a place
// wasn't measured, where a Field's means that it's unreachable.
pub type NearField {
  surface: Frozen<Surface>,
  shortcuts: Frozen<Shortcuts>,
  front: Front,
  given: Given,
  pub readonly limit: F64,
}
  claim @limit >= 0.0 and @front.is_under_way(@surface)
  claim @shortcuts.stay_on_their_pieces(@surface.faces)
  claim @given.come_to(@surface.faces, @front.sources.places)

// Lists the vertices that are within the limit, nearest first, and then by their numbers.
pub fn NearField.vertices(self) -> List<Int> {
  claim every vertex in result {
    0 <= vertex < @front.marks.size and @distance(vertex) is not none
  }

  claim every vertex in 0..@front.marks.size { @distance(vertex) is none or result.has(vertex) }

  // The order is strict, so no vertex is there twice.
  claim every later in 0..result.size {
    every earlier in 0..later { @comes_before(result[earlier], result[later]) }
  }

  var found = List<(F64, Int)>()
  for vertex in 0..@front.marks.size {
    invariant every each in found { 0 <= each.1 < vertex and @distance(each.1) == each.0 }
    invariant every done in 0..vertex {
      @distance(done) is none or any each in found { each.1 == done }
    }

    invariant every later in 0..found.size {
      every earlier in 0..later { found[earlier].1 < found[later].1 }
    }

    if @distance(vertex) is some(distance) { found.push((distance, vertex)) }
  }

  // The sort is stable, so ties stay in order of their numbers.
  found.sort_with((a, b) => a.0 < b.0)
  found.map(((_, vertex)) => vertex)
}

// Returns none unless the vertex is within the limit.
pub fn NearField.distance(self, vertex: Int) -> F64? {
  require 0 <= vertex < @front.marks.size

  claim if result is some(found) { 0.0 <= found <= @limit }

  distance = try @front.marks[vertex]?.distance
  if distance <= @limit { distance } else { none }
}

// Returns none unless the vertex is within the limit.
pub fn NearField.nearest_source(self, vertex: Int) -> Int? {
  require 0 <= vertex < @front.marks.size

  if @distance(vertex) is none { return none }
  @given.name_of(@front.mark(vertex).source)
}

// Returns the distance and nearest source of any place, or none unless it's within the limit.
pub fn NearField.read_at(self, at: Place) -> Reading? fails Problem {
  claim if is_on_mesh(@surface.faces, @surface.positions.size, at) { succeeds }
  claim if succeeds and result is some(reading) { reading.distance <= @limit }
  claim if succeeds and @has_source(at) { result?.distance == 0.0 }
  claim if succeeds and at is :vertex(vertex) {
    result?.distance == @distance(vertex) and result?.source == @nearest_source(vertex)
  }

  simplest = forms.of(@surface, at).simplest
  found = try within.read_at(@surface, @shortcuts, @front, @limit, simplest)
  Reading { ..found, source: @given.name_of(found.source) }
}

// Traces a route downhill to the nearest source, or returns none unless the start is within the
// limit.
pub fn NearField.route_from(self, start: Place) -> Path? fails Problem {
  claim if is_on_mesh(@surface.faces, @surface.positions.size, start) { succeeds }
  claim if succeeds { (result is none) == (@read_at(start) is none) }
  claim if succeeds and result is some(path) {
    is_unbroken(@surface.faces, path) and starts_at(@surface.faces, path, start)
  }

  // It ends at the source that's read at its start.
  claim if succeeds and result is some(path) {
    @read_at(start) is some(reading)
      and path.places.last() is some(end)
      and @given.has_at(reading.source, end)
  }

  from = forms.of(@surface, start)
  found = try within.trace(@surface, @shortcuts, @front, @limit, from.simplest)
  @given.route_as_written(@surface, from.written, found)
}

// Whether a place is one of the sources, however it's written. This is only for claims.
pub spec fn NearField.has_source(self, at: Place) -> Bool {
  forms.of(@surface, at) returns own
    and @front.sources.places.has(own.simplest)
    and march.is_reached(@front.marks, vertex_beside(@surface.faces, own.simplest))
}

// Whether the field is on the mesh, and no edge that ends within the limit is a quicker way to a
// vertex, or leads to one that's left out. This is only for claims.
pub spec fn NearField.measures(self, mesh: Mesh) -> Bool {
  @surface.faces == mesh.faces()
    and @front.marks.size == mesh.positions().size
    and every face in mesh.faces() {
      every from in face {
        every to in face { from == to or @is_no_quicker(mesh, from, to) }
      }
    }
}

spec fn NearField.is_no_quicker(self, mesh: Mesh, from: Int, to: Int) -> Bool {
  count = min(@front.marks.size, mesh.positions().size)
  if not (0 <= from < count and 0 <= to < count) { return false }
  near = @distance(from) else return true
  by_edge = near + (mesh.positions()[to] - mesh.positions()[from]).length()
  if by_edge <= @limit { @distance(to) is some(far) and far <= by_edge } else { true }
}

spec fn NearField.comes_before(self, first: Int, second: Int) -> Bool {
  0 <= first < @front.marks.size
    and 0 <= second < @front.marks.size
    and @distance(first) is some(near)
    and @distance(second) is some(far)
    and (near < far or (near == far and first < second))
}

proof fn near_corner_is_measured(field: NearField, mesh: Mesh, face: Int, k: Int) {
  require 0 <= face < mesh.faces().size, 0 <= k < 3
  require field.front.is_under_way(mesh.surface),
    march.is_settled_to(field.front.marks, field.limit)

  claim every to in mesh.faces()[face] {
    mesh.faces()[face][k] == to or field.is_no_quicker(mesh, mesh.faces()[face][k], to)
  }

  corner = 3 * face + k
  prove mesh.surface.vertex(corner) == mesh.faces()[face][k]
  prove field.distance(mesh.faces()[face][k]) is none
    or march.is_followed(mesh.surface, field.front.marks, corner)
  prove mesh.surface.vertex(surface.other_corners(corner)[0]) == mesh.faces()[face][(k + 1) % 3]
  prove mesh.surface.vertex(surface.other_corners(corner)[1]) == mesh.faces()[face][(k + 2) % 3]
}
