// Distances and routes on closed shapes with sharp corners, behind which a front meets itself.

import geodesic { Mesh }
import random
import vectors { vec3 }

import ./support/answers { Errors, route }
import ./support/draws { some_place }
import ./support/exact { Exact }
import ./support/shapes { cube, octahedron, refined, stretched }

fn box() -> Mesh { stretched(cube(), vec3(1.0, 2.0, 5.0)) }

test "the model agrees with distances that were worked out by hand" {
  from_corner = Exact(box(), vec3(0.0, 0.0, 0.0))
  expect from_corner.distance(vec3(0.0, 2.0, 5.0)).is_near(2.0.hypot(5.0), 1e-12)
  expect from_corner.distance(vec3(1.0, 2.0, 5.0)).is_near(3.0.hypot(5.0), 1e-12)
  expect from_corner.distance(vec3(0.6875, 2.0, 0.625)).is_near(0.6875.hypot(2.625), 1e-12)

  // Dudeney's spider gets to the fly over five of the room's six sides.
  room = stretched(cube(), vec3(30.0, 12.0, 12.0))
  expect Exact(room, vec3(0.0, 6.0, 11.0)).distance(vec3(30.0, 6.0, 1.0)).is_near(40.0, 1e-12)
}

fn errors_at_vertices(shape: Mesh, halvings: Int, source: Int) -> Errors {
  mesh = refined(shape, halvings)
  field = mesh.distances_from([source])
  exact = Exact(shape, mesh.positions()[source])
  var worst = Errors {}
  for vertex, position in mesh.positions() {
    if vertex == source { continue }
    truth = exact.distance(position)
    distance = field.distance(vertex) else panic("the mesh is in one piece")
    length = route(field, :vertex(vertex)).length

    // A route that's too short has left the surface.
    expect length >= truth - 1e-9
    worst.include(distance, length, truth)
  }

  worst
}

test "distances from a corner of a box are exact, and routes are close" {
  errors = errors_at_vertices(box(), 4, each(0..8))
  expect errors.reading < 1e-9 and errors.route < 0.005
}

test "routes on a box get closer as its faces get smaller" {
  errors = errors_at_vertices(box(), 5, 0)
  expect errors.reading < 1e-4 and errors.route < 0.001
}

// This route once followed the seam, and was 2.877 long. The way along edges is 2.770.
test "a route from where a front meets itself takes one side" {
  mesh = refined(box(), 4)
  start = mesh.positions().find(vec3(0.6875, 2.0, 0.625)) else panic("it's a vertex")
  expect route(mesh.distances_from([0]), :vertex(start)).length.is_near(2.7135, 1e-4)
}

test "routes from edges and faces of a box are close" {
  (mesh, source) = (refined(box(), 4), each(0, 5))
  field = mesh.distances_from([source])
  exact = Exact(box(), mesh.positions()[source])
  var rng = random.new(1)
  for face in 0..mesh.faces().size {
    path = route(field, some_place(mesh, face, edit rng))
    truth = exact.distance(path.points[0])
    expect truth - 1e-9 <= path.length <= 1.005 * truth + 1e-9
  }
}

// The shape is stretched by up to five times along two axes, and the source is any vertex.
fn errors_when_stretched(shape: Mesh, seed: Int) -> Errors {
  var rng = random.new(seed)
  long = stretched(shape, vec3(1.0, 1.0 + 4.0 * rng.float(), 1.0 + 4.0 * rng.float()))
  errors_at_vertices(long, 3, rng.below(refined(long, 3).positions().size))
}

test "distances and routes are close on boxes of any proportions" {
  errors = errors_when_stretched(cube(), each(0..40))
  expect errors.reading < 0.015 and errors.route < 0.015
}

// With seed 4 the source is among slivers, and its worst vertex is less than an edge away from it.
test "distances and routes are close on stretched octahedra" {
  seed = each(0..40)
  errors = errors_when_stretched(octahedron(), seed)
  limit = if seed == 4 { 0.075 } else { 0.02 }
  expect errors.reading < limit and errors.route < limit
}
