// Distances and routes on closed shapes with sharp corners, behind which a front meets itself.

import geodesic { Mesh }
import vectors { vec3 }

import ./exact { Exact }
import ./shapes { cube, refined, stretched }

fn box() -> Mesh { stretched(cube(), vec3(1.0, 2.0, 5.0)) }

test "the model agrees with distances that were worked out by hand" {
  from_corner = Exact(box(), vec3(0.0, 0.0, 0.0))
  expect from_corner.distance(vec3(0.0, 2.0, 5.0)).is_near(2.0.hypot(5.0), 1e-12)
  expect from_corner.distance(vec3(1.0, 2.0, 5.0)).is_near(3.0.hypot(5.0), 1e-12)
  expect from_corner.distance(vec3(0.6875, 2.0, 0.625)).is_near(0.6875.hypot(2.625), 1e-12)

  // Dudeney's spider gets to the fly over five of the room's six sides.
  room = stretched(cube(), vec3(30.0, 12.0, 12.0))
  expect Exact(room, vec3(0.0, 6.0, 11.0)).distance(vec3(30.0, 6.0, 1.0)).is_near(40.0, 1e-12)
}

// The largest error of any vertex, as a fraction of its true distance.
data Errors { distance: F64 = 0.0, route: F64 = 0.0 }

fn worst_errors(shape: Mesh, halvings: Int, source: Int) -> Errors {
  mesh = refined(shape, halvings)
  field = mesh.distances_from([source])
  exact = Exact(shape, mesh.positions()[source])
  var worst = Errors {}
  for vertex, position in mesh.positions() {
    if vertex == source { continue }
    truth = exact.distance(position)
    distance = field.distance(vertex) else panic("the mesh is in one piece")
    route = field.route_from(:vertex(vertex)) else panic("the mesh is in one piece")

    // A route that's too short has left the surface.
    expect route.length >= truth - 1e-9
    worst.distance = max(worst.distance, (distance / truth - 1.0).abs())
    worst.route = max(worst.route, route.length / truth - 1.0)
  }

  worst
}

test "distances and routes from a corner of a box are close" {
  errors = worst_errors(box(), 4, 0)
  expect errors.distance < 0.025 and errors.route < 0.061
}
