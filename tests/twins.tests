// Twins are joined vertices that differ only by rounding. A walk counts them as one.

import geodesic { Mesh, Place, Stop, Walk }
import vectors { Vec3, vec3 }

import ./paths { expect_unbroken }
import ./shapes { stretched }

// A level square of side 2, with vertex 4 at its middle, and one more vertex.
fn square_and(extra: Vec3<F64>, height: F64) -> List<Vec3<F64>> {
  [(-1.0, -1.0), (1.0, -1.0), (1.0, 1.0), (-1.0, 1.0), (0.0, 0.0)].map(
    ((x, y)) => vec3(x, y, height)
  ) + [extra]
}

fn twins_in_the_middle(height: F64, twin_height: F64) -> Mesh {
  faces = [[0, 1, 4], [1, 5, 4], [1, 2, 5], [2, 4, 5], [2, 3, 4], [3, 0, 4]]
  Mesh.new(square_and(vec3(0.0, 0.0, twin_height), height), faces)
}

fn twins_at_a_corner() -> Mesh {
  faces = [[0, 1, 4], [1, 5, 4], [1, 2, 5], [5, 3, 4], [2, 3, 5], [3, 0, 4]]
  Mesh.new(square_and(vec3(1.0, 1.0000000000000002, 0.3), 0.3), faces)
}

// Two unit squares, with a riser between them at x = 1.
fn step(height: F64) -> Mesh {
  profile = [(0.0, 0.0), (1.0, 0.0), (1.0, height), (2.0, height)]
  positions = [0.0, 1.0].flat_map(y => profile.map(((x, z)) => vec3(x, y, z)))
  Mesh.new(positions, [[0, 1, 5], [0, 5, 4], [1, 2, 6], [1, 6, 5], [2, 3, 7], [2, 7, 6]])
}

fn expect_end(walk: Walk, stop: Stop, end: Vec3<F64>, length: F64) {
  expect walk.stop == stop
  expect (walk.path.points[walk.path.faces.size] - end).length() <= 1e-9 * length
  expect walk.path.length.is_near(length, 1e-9 * length)
}

test "a walk goes straight through twins on a flat sheet, wherever the sheet is" {
  (height, twin_height) = each((0.3, 0.1 + 0.2), (1e5, 100000.00000000001), (0.0, 0.1 + 0.2 - 0.3))
  mesh = twins_in_the_middle(height, twin_height)
  walk = mesh.walk(:vertex(0), vec3(1.0, 1.0, 0.0), 2.0)
  expect_unbroken(mesh, walk.path)
  expect_end(walk, :finished, vec3(2.0.sqrt() - 1.0, 2.0.sqrt() - 1.0, height), 2.0)
  expect (walk.heading - vec3(0.5.sqrt(), 0.5.sqrt(), 0.0)).length() < 1e-9
}

test "a walk through twins gets to the border that's straight ahead" {
  walk = twins_in_the_middle(0.3, 0.1 + 0.2).walk(:edge(0, 1, 0.5), vec3(0.0, 1.0, 0.0), 5.0)
  expect_end(walk, :border, vec3(0.0, 1.0, 0.3), 2.0)
}

test "a walk doesn't turn a corner of the border that has twins" {
  walk = twins_at_a_corner().walk(:vertex(1), vec3(0.0, 1.0, 0.0), 3.0)
  expect_end(walk, :border, vec3(1.0, 1.0, 0.3), 2.0)
}

test "a walk that heads out from a twin on the border goes nowhere" {
  walk = twins_at_a_corner().walk(:vertex(2), vec3(-1.0, 1.0, 0.0), 0.5)
  expect walk.stop == :border and walk.path.length == 0.0
  expect walk.path.points.all(point => (point - vec3(1.0, 1.0, 0.3)).length() < 1e-15)
}

test "a walk climbs a step that's merely small, in any unit" {
  unit = each(1.0, 1e-20)
  mesh = stretched(step(1e-6), vec3(unit, unit, unit))
  walk = mesh.walk(:edge(0, 4, 0.5), vec3(1.0, 0.0, 0.0), 1.5 * unit)
  expect_end(walk, :finished, vec3(1.499999, 0.5, 1e-6) * unit, 1.5 * unit)
}

test "twins keep their positions and their distances" {
  mesh = twins_in_the_middle(0.3, 0.1 + 0.2)
  expect mesh.positions()[5].z == 0.30000000000000004 and mesh.positions()[4].z == 0.3

  field = mesh.distances_from([4])
  expect field.distance(4) == 0.0 and field.distance(5) == 0.1 + 0.2 - 0.3
  expect field.distance(each(0..4)) is some(distance) and distance.is_near(2.0.sqrt(), 1e-9)
}
