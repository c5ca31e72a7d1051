// Cases with known answers, each of which goes through several parts of the package.

import geodesic { BadLimit, Mesh, Place }
import math { pi }
import vectors { vec3 }

import ./support/answers { expect_end, route }
import ./support/paths { is_near }
import ./support/shapes {
  fold_and_island, no_data, pipe, plate_with_fin, spot_a, square, with_vertex_at,
}

test "a route goes over a junction, and a walk stops at it" {
  (mesh, on_the_fin) = (plate_with_fin(), Place.face(2, [0.25, 0.25, 0.5]))
  path = mesh.route_between(spot_a, on_the_fin) else panic("they're joined")
  expect path.length.is_near(1.0, 1e-9) and path.faces == [0, 2]
  expect is_near(path.points[1], vec3(0.0, 0.0, 0.0))
  expect_end(mesh.walk(spot_a, vec3(0.0, -1.0, 0.0), 3.0), :junction, vec3(0.0, 0.0, 0.0), 0.5)
}

test "a walk goes over the rim of a double-sided face, and back along its other side" {
  positions = [vec3(0.0, 0.0, 0.0), vec3(4.0, 0.0, 0.0), vec3(0.0, 4.0, 0.0)]
  mesh = Mesh.new(positions, [[0, 1, 2], [2, 1, 0]])
  walk = mesh.walk(:face(0, [0.5, 0.25, 0.25]), vec3(0.0, -1.0, 0.0), 3.0)
  expect_end(walk, :finished, vec3(1.0, 2.0, 0.0), 3.0)
  expect walk.path.faces == [0, 1] and is_near(walk.heading, vec3(0.0, 1.0, 0.0))
}

test "a route passes between faces that share only a vertex, and a walk stops there" {
  points = [(0.0, 0.0), (-2.0, -1.0), (-2.0, 1.0), (2.0, -1.0), (2.0, 1.0)]
  mesh = Mesh.new(points.map(((x, y)) => vec3(x, y, 0.0)), [[0, 1, 2], [0, 3, 4]])
  path = mesh.route_between(:edge(1, 2, 0.5), :edge(3, 4, 0.5)) else panic("they're joined")
  expect path.length.is_near(4.0, 1e-9) and path.places.has(:vertex(0))

  walk = mesh.walk(:edge(1, 2, 0.5), vec3(1.0, 0.0, 0.0), 3.0)
  expect_end(walk, :border, vec3(0.0, 0.0, 0.0), 2.0)
  expect walk.path.end() == :vertex(0)
}

test "distance goes straight from the middle of a can's base to the middle of its lid" {
  wall = pipe(64, 1, 5.0)
  base = List.filled_by(64, i => [128, i, (i + 1) % 64])
  lid = List.filled_by(64, i => [129, 64 + i, 64 + (i + 1) % 64])
  middles = [vec3(0.0, 0.0, 0.0), vec3(0.0, 0.0, 5.0)]
  can = Mesh.new(wall.positions() + middles, wall.faces() + base + lid)

  (field, truth) = (can.distances_from([128]), 5.0 + 2.0 * (pi / 64.0).cos())
  expect field.distance(129) is some(found) and found.is_near(truth, 1e-9)
  expect field.route_from(:vertex(129)) is some(path) and path.length.is_near(truth, 1e-9)
  expect can.distances_near([128], 1.5).vertices().size == 65
}

test "a corner with no data doesn't change distances or closest places elsewhere" {
  mesh = with_vertex_at(square(10), 120, vec3(10.0, 10.0, no_data))
  field = mesh.distances_from([0])
  expect field.distance(47) is some(found) and found.is_near(5.0, 1e-9)
  expect field.route_from(:vertex(47)) is some(path) and path.length.is_near(5.0, 1e-9)
  expect mesh.distances_near([0], 1000.0).vertices().sorted() == List.filled_by(120, i => i)

  closest = mesh.finder().closest(vec3(2.25, 3.5, 1.0)) else panic("the mesh has faces")
  expect is_near(closest.point, vec3(2.25, 3.5, 0.0)) and closest.gap.is_near(1.0, 1e-9)
}

test "an unreachable place isn't within an infinite limit" {
  field = fold_and_island().distances_near([2], F64.infinity())
  place = Place.face(2, [0.2, 0.3, 0.5])
  expect field.read_at(place) is none and field.route_from(place) is none
}

test "if both the limit and the sources are bad, it's the limit that's refused" {
  mesh = fold_and_island()
  expect mesh.distances_near([], -1.0) fails BadLimit {}
  expect mesh.distances_near([7], -1.0) fails BadLimit {}
  expect mesh.distances_near_places([:edge(2, 3, 0.5)], -1.0) fails BadLimit {}
}

test "a place that's barely past the end of its edge is that vertex, and one farther is refused" {
  field = fold_and_island().distances_from([0])
  path = route(field, :edge(0, 1, 1.0000005))
  expect path.places[0] == :vertex(1) and path.length.is_near(2.0, 1e-9)
  expect field.route_from(:edge(0, 1, 1.00001)) fails :bad_place
}
