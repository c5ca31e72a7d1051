// Distances, routes and straight walks across the surface of a triangle mesh.

pub module

part src/near_field

import vectors { Vec3 }

import ./src/aim
import ./src/between
import ./src/closest
import ./src/finder
import ./src/forms { Forms }
import ./src/march { Front }
import ./src/measure
import ./src/path
import ./src/place
import ./src/problem
import ./src/route
import ./src/rules {
  crosses_only_folds, ends_at, is_at_barrier_or_twin, is_on_mesh, is_on_piece, is_part_of, is_sound,
  is_unbroken, piece_of, starts_at, vertex_beside,
}
import ./src/sources { Line, Sources }
import ./src/surface { Surface }
import ./src/twins
import ./src/unfold { Shortcuts }
import ./src/walk
import ./src/within

pub type BadLimit = problem.BadLimit
pub type BadPoint = problem.BadPoint
pub type Closest = closest.Closest
pub type Finder = finder.Finder
pub type Path = path.Path
pub type Place = place.Place
pub type Problem = problem.Problem
pub type Reading = measure.Reading
pub type SourceOffMesh = problem.SourceOffMesh
pub type Stop = walk.Stop
pub type Walk = walk.Walk

// A triangle mesh that's ready to be measured. It never changes, and is cheap to copy.
pub type Mesh {
  surface: Frozen<Surface>,
  shortcuts: Frozen<Shortcuts>,

  // What walks are taken on, if the surface has twins.
  welded: Frozen<Surface>?,
}
  claim @shortcuts.stay_on_their_pieces(@surface.faces)
  claim if @welded is some(moved) { twins.moves_only_twins(@surface, moved) }

// Each face is three indexes into positions, wound either way. Faces are joined where they share
// indexes, and not where they only have the same coordinates.
pub fn Mesh.new(positions: [Vec3<F64>], faces: [[Int; 3]]) -> Mesh fails Problem {
  claim succeeds
    == (positions.all(p => p.x.abs() <= 1e100 and p.y.abs() <= 1e100 and p.z.abs() <= 1e100)
      and faces.all(face => face.all(vertex => 0 <= vertex < positions.size)))

  claim if succeeds {
    identical(result.positions(), positions) and result.faces() == faces
  }

  joined = Frozen.of(Surface.new(positions, faces))
  welded = twins.welded(joined).map(moved => Frozen.of(moved))
  Mesh { surface: joined, shortcuts: Frozen.of(Shortcuts.new(joined)), welded }
}

pub fn Mesh.positions(self) -> [Vec3<F64>] { @surface.positions }

pub fn Mesh.faces(self) -> [[Int; 3]] { @surface.faces }

// Returns where a place is in space.
pub fn Mesh.point_at(self, at: Place) -> Vec3<F64> fails Problem {
  claim if is_on_mesh(@faces(), @positions().size, at) { succeeds }

  place.position_of(@surface, forms.as_written(@surface, at))
}

// Prepares to find the closest places to points in space. That takes about as long as making the
// mesh did, so keep one finder for all of your points.
pub fn Mesh.finder(self) -> Finder { finder.new(@surface) }

// Finds how far each vertex is from the nearest of these vertices.
pub fn Mesh.distances_from(self, sources: [Int]) -> Field fails Problem {
  claim fails == (sources.is_empty() or sources.any(source => not 0 <= source < @positions().size))
  claim if succeeds { result.measures(self) }
  claim if succeeds {
    every source in sources {
      result.distance(source) == 0.0 and result.nearest_source(source) == source
    }
  }

  // A vertex has a distance that isn't negative, and one of these sources that's on its own piece.
  // Or else it has neither.
  claim if succeeds {
    every vertex in 0..@positions().size {
      if result.nearest_source(vertex) is some(source) {
        sources.has(source)
          and piece_of(@faces(), source) == piece_of(@faces(), vertex)
          and result.distance(vertex) is some(distance)
          and distance >= 0.0
      } else {
        result.distance(vertex) is none
      }
    }
  }

  @spread_from(@starts_at_vertices(sources), :vertices(sources))
}

fn Mesh.starts_at_vertices(self, sources: [Int]) -> List<Place> fails Problem {
  if sources.is_empty() { fail :no_sources }
  if sources.first_where(source => not @surface.has_vertex(source)) is some(source) {
    fail :bad_source(source)
  }

  sources.map(source => Place.vertex(source))
}

// The same, from any places. The field names each source by its index in this list.
pub fn Mesh.distances_from_places(self, sources: [Place]) -> Field fails Problem | SourceOffMesh {
  claim if sources.is_empty() {
    fails
  } else if sources.all(source => is_on_mesh(@faces(), @positions().size, source)) {
    succeeds
  }

  claim if succeeds { result.measures(self) }

  // No source is left out, and no corner of a face that it's on is farther than straight from it.
  claim if succeeds {
    every index, source in sources {
      result.has_source(source) and result.reaches_corners(index, source)
    }
  }

  // A vertex has a distance that isn't negative, and one of these sources that's on its own piece.
  // Or else it has neither.
  claim if succeeds {
    every vertex in 0..@positions().size {
      if result.nearest_source(vertex) is some(index) {
        sources.get(index) is some(source)
          and is_on_piece(@faces(), source, vertex)
          and result.distance(vertex) is some(distance)
          and distance >= 0.0
      } else {
        result.distance(vertex) is none
      }
    }
  }

  (starts, places) = @starts_at_places(sources)
  prove every index, source in sources {
    starts.has(starts[index]) and starts.has(forms.of(@surface, source).simplest)
  }

  @spread_from(starts, :places(places))
}

// Returns the sources in their simplest forms, and as they're written.
fn Mesh.starts_at_places(self, sources: [Place]) -> (List<Place>, List<Place>)
    fails Problem | SourceOffMesh {
  claim if sources.is_empty() {
    fails
  } else if sources.all(source => is_on_mesh(@faces(), @positions().size, source)) {
    succeeds
  }

  claim if succeeds {
    result.0.size == sources.size
      and result.1.size == sources.size
      and every index, source in sources {
        is_taken_as(@surface, source, result.1[index], result.0[index])
      }
  }

  if sources.is_empty() { fail Problem.no_sources }
  var places = List<Place>(), starts = List<Place>()
  for index, source in sources {
    own = forms.of(@surface, source) catch _ { fail SourceOffMesh { index } }
    places.push(own.written)
    starts.push(own.simplest)
  }

  (starts, places)
}

fn Mesh.spread_from(self, take starts: List<Place>, take given: Given) -> Field {
  proved require given.come_to(@faces(), starts),
    every start in starts { is_sound(@faces(), start) }

  claim result.measures(self) and identical(result.surface, @surface)
  claim identical(result.given, given) and identical(result.front.sources.places, starts)
  claim every start in starts { march.reaches_corners(@surface, result.front.marks, start) }

  front = march.spread(@surface, @shortcuts, Sources.new(starts))
  proof march.following_covers_faces(@surface, front.marks)
  field = Field { surface: @surface, front, given }
  prove every face in 0..@faces().size {
    every k in 0..3 {
      every to in @faces()[face] {
        @faces()[face][k] == to or field.is_no_quicker(self, @faces()[face][k], to)
      }
    }
  } by {
    corner_is_measured(field, self, face, k)
  }

  field
}

// Returns a route from one place to another, or none if nothing joins them. If they're close, the
// time that it takes doesn't depend on the size of the mesh.
pub fn Mesh.route_between(self, start: Place, end: Place) -> Path? fails Problem {
  claim if is_on_mesh(@faces(), @positions().size, start)
      and is_on_mesh(@faces(), @positions().size, end) {
    succeeds
  }

  claim if succeeds {
    (result is not none) == is_on_piece(@faces(), start, vertex_beside(@faces(), end))
  }

  claim if succeeds and result is some(way) {
    is_unbroken(@faces(), way) and starts_at(@faces(), way, start) and ends_at(@faces(), way, end)
  }

  (from, to) = (forms.of(@surface, start), forms.of(@surface, end))
  var found = try between.find_route(@surface, @shortcuts, from.simplest, to.simplest)
  path.start_as_written(edit found, @surface, from.written)
  path.end_as_written(edit found, @surface, to.written)
  found
}

// Walks straight ahead until it has gone this length, or can't go on. It sets off in the direction
// on the surface that's closest to the given one, whose own length doesn't matter.
//
// The time and memory that it takes are in proportion to the number of faces that it crosses, or
// touches at a vertex. If it would take more than about ten million steps, it stops with :stuck.
pub fn Mesh.walk(self, start: Place, direction: Vec3<F64>, length: F64) -> Walk fails Problem {
  claim if is_on_mesh(@faces(), @positions().size, start) and 0.0 <= length < F64.infinity() {
    succeeds or fails :bad_direction
  }

  claim if succeeds {
    is_unbroken(@faces(), result.path) and starts_at(@faces(), result.path, start)
  }

  // It never goes on past a border or a junction, and if it says that one stopped it, it's there.
  claim if succeeds { crosses_only_folds(@faces(), result.path) }
  claim if succeeds and result.stop is :border | :junction {
    result.path.places.last() is some(end)
      and is_at_barrier_or_twin(@positions(), @faces(), end, result.stop)
  }

  from = forms.with_weights_rescaled(@surface, start)
  if not (length.is_finite() and length >= 0.0) { fail :bad_length }
  ground = @welded else @surface
  (lead_in, ray) = aim.closest_ray(ground, from, direction) else fail :bad_direction
  var taken = walk.go(ground, lead_in, ray, length)
  if @welded is not none { path.move_to(edit taken.path, @surface) }
  taken
}

// The sources, as the caller listed them.
type Given = vertices(List<Int>) | places(List<Place>)

// What the caller calls the source at this position.
fn Given.name_of(self, source: Int) -> Int {
  if self is :vertices(vertices) { vertices[source] } else { source }
}

// Takes a route between simplest forms, and begins and ends it at the places that the caller wrote.
fn Given.route_as_written(self, whole: Surface, from: Place, take found: Line) -> Path {
  proved require is_unbroken(whole.faces, found.route), is_sound(whole.faces, from)
  proved require is_part_of(whole.faces, found.route.places[0], from)
  proved require if self is :places(places) {
    places.get(found.source) is some(end)
      and is_sound(whole.faces, end)
      and is_part_of(whole.faces, found.route.end(), end)
  }

  claim is_unbroken(whole.faces, result) and result.places[0] == from
  claim if self is :places(places) {
    result.end() == places[found.source]
  } else {
    identical(result.end(), found.route.end())
  }

  path.start_as_written(edit found.route, whole, from)
  if self is :places(places) {
    path.end_as_written(edit found.route, whole, places[found.source])
  }

  found.route
}

// Whether a place is the source that the caller calls by this number.
spec fn Given.has_at(self, source: Int, at: Place) -> Bool {
  match self {
    :vertices(vertices) => at == :vertex(source) and vertices.has(source)
    :places(places) => places.get(source) == at
  }
}

// Whether these are the same sources, in their simplest forms.
spec fn Given.come_to(self, faces: [[Int; 3]], starts: [Place]) -> Bool {
  match self {
    :vertices(vertices) => vertices.size == starts.size
      and every at, vertex in vertices { starts[at] == :vertex(vertex) }
    :places(places) => places.size == starts.size and every at, each in places {
      is_sound(faces, each) and is_part_of(faces, starts[at], each)
    }
  }
}

// Each place's distance from a set of sources. It names a source by its vertex number if it came
// from distances_from, and by its index in the list if it came from distances_from_places.
pub type Field { surface: Frozen<Surface>, front: Front, given: Given }
  claim march.is_traceable(@surface, @front.sources.places, @front.marks)
  claim march.is_whole(@surface, @front) and @front.has_own_beams(@surface)
  claim march.starts_from(@front.marks, @front.sources.places)
    and @front.sources.are_on(@surface.faces)
  claim @given.come_to(@surface.faces, @front.sources.places)

// Returns none if the vertex is unreachable.
pub fn Field.distance(self, vertex: Int) -> F64? {
  require 0 <= vertex < @front.marks.size

  @front.marks[vertex]?.distance
}

// Returns the source that the vertex's distance is measured from, or none if it's unreachable.
pub fn Field.nearest_source(self, vertex: Int) -> Int? {
  require 0 <= vertex < @front.marks.size

  @given.name_of(try @front.marks[vertex]?.source)
}

// Returns the distance and nearest source of any place, or none if it's unreachable.
pub fn Field.read_at(self, at: Place) -> Reading? fails Problem {
  claim if is_on_mesh(@surface.faces, @surface.positions.size, at) { succeeds }
  claim if succeeds {
    (result is none) == (@distance(vertex_beside(@surface.faces, at)) is none)
  }

  claim if succeeds and @has_source(at) { result?.distance == 0.0 }

  claim if succeeds and at is :vertex(vertex) {
    result?.distance == @distance(vertex) and result?.source == @nearest_source(vertex)
  }

  found = try measure.read_at(@surface, @front, forms.of(@surface, at).simplest)
  Reading { ..found, source: @given.name_of(found.source) }
}

// Traces a route downhill to the nearest source, or returns none if the start is unreachable.
pub fn Field.route_from(self, start: Place) -> Path? fails Problem {
  claim if is_on_mesh(@surface.faces, @surface.positions.size, start) { succeeds }
  claim if succeeds {
    (result is none) == (@distance(vertex_beside(@surface.faces, start)) is none)
  }

  claim if succeeds and result is some(path) {
    is_unbroken(@surface.faces, path) and starts_at(@surface.faces, path, start)
  }

  // It ends at the source that's read at its start.
  claim if succeeds and result is some(path) {
    @read_at(start) is some(reading)
      and path.places.last() is some(end)
      and @has_source_at(reading.source, end)
  }

  from = forms.of(@surface, start)
  found = try route.trace(@surface, @front, from.simplest)
  @given.route_as_written(@surface, from.written, found)
}

// Whether a place is the source that the field calls by this number. This is only for claims.
pub spec fn Field.has_source_at(self, source: Int, at: Place) -> Bool { @given.has_at(source, at) }

// Whether a place is one of the sources, however it's written. This is only for claims.
pub spec fn Field.has_source(self, at: Place) -> Bool {
  (forms.of(@surface, at) returns own and @front.sources.places.has(own.simplest))
    and march.is_reached(@front.marks, vertex_beside(@surface.faces, at))
}

// Whether the source at an index is on this place, and the corners of each face that it's on are no
// farther than straight from it. This is only for claims.
pub spec fn Field.reaches_corners(self, index: Int, source: Place) -> Bool {
  @front.sources.places.get(index) is some(start)
    and is_part_of(@surface.faces, start, source)
    and march.reaches_corners(@surface, @front.marks, start)
}

// Whether these are a caller's source as it's written, and in its simplest form.
spec fn is_taken_as(whole: Surface, source: Place, written: Place, start: Place) -> Bool {
  both = Forms { written, simplest: start }
  (forms.of(whole, source) returns own and identical(own, both))
    and both.are_of(whole.faces, source)
}

// Whether the field covers the mesh, and no edge is a quicker way to a vertex than its distance.
// This is only for claims.
pub spec fn Field.measures(self, mesh: Mesh) -> Bool {
  @surface.faces == mesh.faces()
    and @front.marks.size == mesh.positions().size
    and every face in mesh.faces() {
      every from in face {
        every to in face { from == to or @is_no_quicker(mesh, from, to) }
      }
    }
}

spec fn Field.is_no_quicker(self, mesh: Mesh, from: Int, to: Int) -> Bool {
  count = min(@front.marks.size, mesh.positions().size)
  if not (0 <= from < count and 0 <= to < count) { return false }
  near = @distance(from) else return true
  @distance(to) is some(far)
    and far <= near + (mesh.positions()[to] - mesh.positions()[from]).length()
}

// Restates what the front guarantees of one corner in terms of the public methods.
proof fn corner_is_measured(field: Field, mesh: Mesh, face: Int, k: Int) {
  require 0 <= face < mesh.faces().size, 0 <= k < 3
  require march.is_followed(mesh.surface, field.front.marks, 3 * face + k)

  claim every to in mesh.faces()[face] {
    mesh.faces()[face][k] == to or field.is_no_quicker(mesh, mesh.faces()[face][k], to)
  }

  corner = 3 * face + k
  prove mesh.surface.vertex(surface.other_corners(corner)[0]) == mesh.faces()[face][(k + 1) % 3]
  prove mesh.surface.vertex(surface.other_corners(corner)[1]) == mesh.faces()[face][(k + 2) % 3]
}
