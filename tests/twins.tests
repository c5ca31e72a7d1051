// Twins are joined vertices that differ only by rounding. A walk counts them as one.

import geodesic { Mesh }
import random
import vectors { Vec3, vec3 }

import ./support/answers { expect_end }
import ./support/draws { some_place }
import ./support/paths { expect_unbroken, point_at }
import ./support/shapes {
  cracked, cube, globe, nudged, odd_mesh, sheet, shifted, sphere, square, stretched, tube,
}

// A level square of side 2, with vertex 4 at its middle, and one more vertex.
fn square_and(extra: Vec3<F64>, height: F64) -> List<Vec3<F64>> {
  [(-1.0, -1.0), (1.0, -1.0), (1.0, 1.0), (-1.0, 1.0), (0.0, 0.0)].map(
    ((x, y)) => vec3(x, y, height)
  ) + [extra]
}

fn twins_in_the_middle(height: F64, twin_height: F64) -> Mesh {
  faces = [[0, 1, 4], [1, 5, 4], [1, 2, 5], [2, 4, 5], [2, 3, 4], [3, 0, 4]]
  Mesh.new(square_and(vec3(0.0, 0.0, twin_height), height), faces)
}

fn twins_at_a_corner() -> Mesh {
  faces = [[0, 1, 4], [1, 5, 4], [1, 2, 5], [5, 3, 4], [2, 3, 5], [3, 0, 4]]
  Mesh.new(square_and(vec3(1.0, 1.0000000000000002, 0.3), 0.3), faces)
}

// Two unit squares, with a riser between them at x = 1.
fn step(height: F64) -> Mesh {
  profile = [(0.0, 0.0), (1.0, 0.0), (1.0, height), (2.0, height)]
  positions = [0.0, 1.0].flat_map(y => profile.map(((x, z)) => vec3(x, y, z)))
  Mesh.new(positions, [[0, 1, 5], [0, 5, 4], [1, 2, 6], [1, 6, 5], [2, 3, 7], [2, 7, 6]])
}

test "a walk goes straight through twins on a flat sheet, wherever the sheet is" {
  (height, twin_height) = each((0.3, 0.1 + 0.2), (1e5, 100000.00000000001), (0.0, 0.1 + 0.2 - 0.3))
  mesh = twins_in_the_middle(height, twin_height)
  walk = mesh.walk(:vertex(0), vec3(1.0, 1.0, 0.0), 2.0)
  expect_unbroken(mesh, walk.path)
  expect_end(walk, :finished, vec3(2.0.sqrt() - 1.0, 2.0.sqrt() - 1.0, height), 2.0)
  expect (walk.heading - vec3(0.5.sqrt(), 0.5.sqrt(), 0.0)).length() < 1e-9
}

test "a walk through twins gets to the border that's straight ahead" {
  walk = twins_in_the_middle(0.3, 0.1 + 0.2).walk(:edge(0, 1, 0.5), vec3(0.0, 1.0, 0.0), 5.0)
  expect_end(walk, :border, vec3(0.0, 1.0, 0.3), 2.0)
}

test "a walk doesn't turn a corner of the border that has twins" {
  walk = twins_at_a_corner().walk(:vertex(1), vec3(0.0, 1.0, 0.0), 3.0)
  expect_end(walk, :border, vec3(1.0, 1.0, 0.3), 2.0)
}

test "a walk that heads out from a twin on the border goes nowhere" {
  walk = twins_at_a_corner().walk(:vertex(2), vec3(-1.0, 1.0, 0.0), 0.5)
  expect walk.stop == :border and walk.path.length == 0.0
  expect walk.path.points.all(point => (point - vec3(1.0, 1.0, 0.3)).length() < 1e-15)
}

test "a walk climbs a step that's merely small, in any unit" {
  unit = each(1.0, 1e-20)
  mesh = stretched(step(1e-6), vec3(unit, unit, unit))
  walk = mesh.walk(:edge(0, 4, 0.5), vec3(1.0, 0.0, 0.0), 1.5 * unit)
  expect_end(walk, :finished, vec3(1.499999, 0.5, 1e-6) * unit, 1.5 * unit)
}

test "twins keep their positions and their distances" {
  mesh = twins_in_the_middle(0.3, 0.1 + 0.2)
  expect mesh.positions()[5].z == 0.30000000000000004 and mesh.positions()[4].z == 0.3

  field = mesh.distances_from([4])
  expect field.distance(4) == 0.0 and field.distance(5) == 0.1 + 0.2 - 0.3
  expect field.distance(each(0..4)) is some(distance) and distance.is_near(2.0.sqrt(), 1e-9)
}

test "a small step is kept far from the origin, and so is a tiny mesh beside one with twins" {
  far = shifted(step(1e-6), vec3(1e6, 0.0, 0.0))
  climb = far.walk(:edge(0, 4, 0.5), vec3(1.0, 0.0, 0.0), 1.5)
  expect_end(climb, :finished, vec3(1e6 + 1.499999, 0.5, 1e-6), 1.5)

  (tiny, large) = (stretched(step(1e-6), vec3(1e-20, 1e-20, 1e-20)), twins_at_a_corner())
  faces = tiny.faces() + large.faces().map(([a, b, c]) => [a + 8, b + 8, c + 8])
  both = Mesh.new(tiny.positions() + large.positions(), faces)
  walk = both.walk(:edge(0, 4, 0.5), vec3(1.0, 0.0, 0.0), 1.5e-20)
  expect_end(walk, :finished, vec3(1.499999, 0.5, 1e-6) * 1e-20, 1.5e-20)
}

// Vertex 5 is moved within the sheet, which stays flat. Vertices 0 and 6 are twins.
fn expect_straight_past_a_short_edge(seed: Int) {
  var rng = random.new(seed)
  gap = 10.0.pow(-15.0 + 3.0 * rng.float())
  positions = square_and(vec3(gap, gap * (rng.float() - 0.5), 0.3), 0.3) + [vec3(-1.0, -1.0, 0.3)]
  mesh = Mesh.new(positions, twins_in_the_middle(0.3, 0.3).faces() + [[0, 6, 1]])
  for face in 0..6 {
    start = some_place(mesh, face, edit rng)
    from = point_at(mesh, start)
    aim = positions[4 + rng.below(2)] + vec3(rng.normal(), rng.normal(), 0.0) * gap - from
    direction = aim.normalize_or_zero()
    length = aim.length() + 0.5
    expect_end(mesh.walk(start, direction, length), :finished, from + direction * length, length)
  }
}

test "a walk goes straight past an edge that's near the limit for twins" (seed: u32) {
  expect_straight_past_a_short_edge(seed)
}

test "a walk goes straight over an edge that's near the limit for twins" {
  expect_straight_past_a_short_edge(205895105)
}

test "vertices that no edges join stay apart" {
  halves = square_and(vec3(-1.0, -1.0, 0.1 + 0.2), 0.3) + [vec3(1.0, 1.0, 0.1 + 0.2)]
  mesh = Mesh.new(halves, [[0, 1, 2], [5, 6, 3]])
  walk = mesh.walk(:vertex(1), vec3(-1.0, 1.0, 0.0), 2.0)
  expect_end(walk, :border, vec3(0.0, 0.0, 0.3), 2.0.sqrt())
  expect mesh.walk(:vertex(0), vec3(0.0, 1.0, 0.0), 1.0).stop == :border
}

// Each vertex at the south pole is where a sine of pi left it. At the north pole they coincide.
test "a walk goes straight over a pole that's a ring of twins" {
  mesh = globe(12)
  (from, pole, to) = (mesh.positions()[84], mesh.positions()[96], mesh.positions()[90])
  length = 2.0 * (pole - from).length()
  expect_end(mesh.walk(:vertex(84), pole - from, length), :finished, to, length)
}

test "a vertex at the origin that has only twins around it is one of them" {
  ring = [vec3(1.0, 0.0, 0.0), vec3(-1.0, 1.0, 0.0), vec3(-1.0, -1.0, 0.0)]
  positions = [vec3(0.0, 0.0, 1e-16)] + ring.map(point => point * 1e-16) + ring
  faces =
    [(1, 2), (2, 3), (3, 1)].flat_map(((a, b)) => [[0, a, b], [a, a + 3, b], [b, a + 3, b + 3]])
  walk = Mesh.new(positions, faces).walk(:vertex(0), vec3(-0.8, 0.6, 0.0), 0.5)
  expect_end(walk, :finished, vec3(-0.4, 0.3, 0.0), 0.5)
}

test "twins at the origin are found among slivers" {
  slivers = stretched(twins_in_the_middle(0.0, 2e-16), vec3(1.0, 1e-3, 1.0))
  walk = slivers.walk(:edge(0, 3, 0.5), vec3(1.0, 0.0, 0.0), 1.5)
  expect_end(walk, :finished, vec3(0.5, 0.0, 0.0), 1.5)
}

test "a walk's points are where the mesh has its vertices" {
  mesh = twins_in_the_middle(0.3, 0.1 + 0.2)
  start = each(4, 5)
  walk = mesh.walk(:vertex(start), vec3(each(-1.0, 1.0), 0.0, 0.0), 0.5)
  expect walk.path.points[0] == mesh.positions()[start]
}

// Walks from each face, often straight at one of its vertices, with and without rounding.
fn expect_rounding_to_change_nothing(exact: Mesh, edit rng: random.Rng) {
  rounded = nudged(exact, edit rng)
  size = exact.positions().map(position => position.max_abs_component()).max() else 0.0
  for face, vertices in exact.faces() {
    start = some_place(exact, face, edit rng)
    direction = if rng.chance(0.7) {
      exact.positions()[vertices[rng.below(3)]] - point_at(exact, start)
    } else {
      vec3(rng.normal(), rng.normal(), rng.normal())
    }

    length = 4.0 * rng.float()
    expected = exact.walk(start, direction, length) catch :bad_direction {
      expect rounded.walk(start, direction, length) fails :bad_direction
      continue
    }

    walk = rounded.walk(start, direction, length)
    miss = point_at(rounded, walk.path.end()) - point_at(exact, expected.path.end())
    expect walk.stop == expected.stop and miss.length() < 1e-9 + 1e-12 * size
  }
}

test "moving a vertex off its twin by rounding doesn't change a walk" (seed: u32) {
  var rng = random.new(seed)
  whole = match rng.below(5) {
    0 => square(3)
    1 => cube()
    2 => sphere(1)
    3 => tube(5)
    else => sheet(3, 3, (x, y) => vec3(0.6, 0.8, 0.0) * x + vec3(-0.48, 0.36, 0.8) * y)
  }

  offset = vec3(1.0, 0.0, -0.3) * [0.0, 0.3, 1e5, 1e7, 1e9][rng.below(5)]
  expect_rounding_to_change_nothing(cracked(shifted(whole, offset), edit rng), edit rng)
}

// These are kept off the origin, where a nudged piece that was only a point would be a tiny mesh.
test "rounding a twin doesn't change a walk among holes, junctions and crushed faces" (seed: u32) {
  var rng = random.stream(seed, 2)
  expect_rounding_to_change_nothing(shifted(odd_mesh(seed), vec3(0.0, 0.0, 1.0)), edit rng)
}
