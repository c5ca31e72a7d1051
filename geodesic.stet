// Distances, routes and straight walks across the surface of a triangle mesh.

pub module

import vectors { Vec3 }

import ./src/aim
import ./src/march { Front }
import ./src/path
import ./src/place
import ./src/problem
import ./src/route
import ./src/surface { Surface }
import ./src/unfold { Shortcuts }
import ./src/walk

pub type Path = path.Path
pub type Place = place.Place
pub type Problem = problem.Problem
pub type Stop = walk.Stop
pub type Walk = walk.Walk

// A triangle mesh that's ready to be measured. It never changes, and is cheap to copy.
pub type Mesh { surface: Frozen<Surface>, shortcuts: Frozen<Shortcuts> }

// Each face is three indexes into positions, wound either way. Faces are joined where they share
// indexes, and not where they only have the same coordinates.
pub fn Mesh.new(positions: [Vec3<F64>], faces: [[Int; 3]]) -> Mesh fails Problem {
  surface = Frozen.of(Surface.new(positions, faces))
  Mesh { surface, shortcuts: Frozen.of(Shortcuts.new(surface)) }
}

pub fn Mesh.positions(self) -> [Vec3<F64>] { @surface.positions }

pub fn Mesh.faces(self) -> [[Int; 3]] { @surface.faces }

// Finds how far each vertex is from the nearest of these vertices.
pub fn Mesh.distances_from(self, sources: [Int]) -> Field fails Problem {
  if sources.is_empty() { fail :no_sources }
  if sources.first_where(source => not @surface.has_vertex(source)) is some(source) {
    fail :bad_source(source)
  }

  Field { surface: @surface, front: march.spread(@surface, @shortcuts, sources) }
}

// Walks straight ahead until it has gone this length, or can't go on. It sets off in the direction
// on the surface that's closest to the given one, whose own length doesn't matter.
//
// The time and memory that it takes are in proportion to the number of faces that it crosses.
pub fn Mesh.walk(self, start: Place, direction: Vec3<F64>, length: F64) -> Walk fails Problem {
  from = place.checked(@surface, start)
  if not (length.is_finite() and length >= 0.0) { fail :bad_length }
  ray = aim.closest_ray(@surface, from, direction) else fail :bad_direction
  walk.go(@surface, from, ray, length)
}

// Each vertex's distance from a set of sources.
pub type Field { surface: Frozen<Surface>, front: Front }

// Returns none if the vertex is unreachable.
pub fn Field.distance(self, vertex: Int) -> F64? {
  require 0 <= vertex < @front.marks.size

  @front.marks[vertex]?.distance
}

// Returns the source that the vertex's distance is measured from, or none if it's unreachable.
pub fn Field.nearest_source(self, vertex: Int) -> Int? {
  require 0 <= vertex < @front.marks.size

  @front.marks[vertex]?.source
}

// Traces a route downhill to the nearest source, or returns none if the start is unreachable.
pub fn Field.route_from(self, start: Place) -> Path? fails Problem {
  route.trace(@surface, @front, place.checked(@surface, start))
}
