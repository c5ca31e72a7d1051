import geodesic { Mesh, Place, Walk }
import random
import vectors { Vec3, vec3 }

import ./support/draws { some_place }
import ./support/paths { blend, expect_unbroken, is_near, point_at }
import ./support/shapes {
  cube, jittered_square, notched, odd_mesh, rolled, sheet, sphere, square, tube,
}

fn end_of(walk: Walk) -> Vec3<F64> { walk.path.points[walk.path.points.size - 1] }

// How many faces have each edge that a place lies on or ends, leaving out those with a vertex
// twice.
fn face_counts_at(mesh: Mesh, place: Place) -> List<Int> {
  proper = mesh.faces().filter(face => Set.of(face).size == 3)
  ends = blend(mesh, place).map(((vertex, _)) => vertex)
  if ends is [from, to] {
    return [proper.count(face => face.has(from) and face.has(to))]
  }

  var counts = List<Int>()
  for face in mesh.faces() {
    for from in face.filter(vertex => mesh.positions()[vertex] == mesh.positions()[ends[0]]) {
      for to in face.filter(vertex => vertex != from) {
        counts.push(
          if proper.has(face) { proper.count(each => each.has(from) and each.has(to)) } else { 1 }
        )
      }
    }
  }

  counts
}

fn area(mesh: Mesh, face: Int) -> F64 {
  [a, b, c] = mesh.faces()[face]
  points = mesh.positions()
  (points[b] - points[a]).cross(points[c] - points[a]).length() / 2.0
}

fn expect_sound_walks(seed: Int) {
  mesh = odd_mesh(seed)
  var rng = random.stream(seed, 2)
  for face in 0..mesh.faces().size {
    start = some_place(mesh, face, edit rng)

    // A direction on the lattice often leads along an edge or straight at a vertex.
    noise = vec3(rng.float(), rng.float(), rng.float()) * F64(rng.below(2))
    direction = vec3(F64(rng.below(3)), F64(rng.below(3)), F64(rng.below(3))) - 1.0 + noise
    length = F64(rng.below(40)) / 2.0
    walk = mesh.walk(start, direction, length) catch :bad_direction { continue }

    expect_unbroken(mesh, walk.path)
    expect is_near(walk.path.points[0], point_at(mesh, start))
    expect walk.heading.length().is_near(1.0, 1e-9)
    expect walk.path.length <= length + 1e-6
    match walk.stop {
      :finished => expect walk.path.length.is_near(length, 1e-6)
      :border => expect face_counts_at(mesh, walk.path.end()).any(count => count < 2)
      :stuck => expect walk.path.faces.last_items(3).all(last => area(mesh, last) < 1e-9)
      :junction => expect face_counts_at(mesh, walk.path.end()).any(count => count > 2)
    }
  }
}

test "walks keep the rules on any mesh" (seed: u32) { expect_sound_walks(seed) }

test "a walk that's caught on a tube with no girth ends" { expect_sound_walks(2411437493) }

test "a walk that could never finish says so, but one that's only long finishes" {
  (start, direction) = (Place.edge(0, 1, 0.5), vec3(0.0, 1.0, 0.0))
  expect cube().walk(start, direction, 1e300).stop == :stuck
  long = cube().walk(start, direction, 4000.25)
  expect long.stop == :finished and is_near(end_of(long), vec3(0.5, 0.25, 0.0))
  expect cube().walk(start, direction, 600_000.25).stop == :finished
}

test "a walk that winds up a tube gets to its rim, however much length is left" {
  walk = tube(16).walk(:face(0, [0.4, 0.4, 0.2]), vec3(0.0, 1.0, 0.02), each(1e3, 1e9, 1e300))
  expect walk.stop == :border and walk.path.length.is_near(39.2396, 1e-4)
}

test "a walk that's stopped ends in the same way if it's asked to go farther" (seed: u32) {
  var rng = random.stream(seed, 2)
  whole = match rng.below(4) {
    0 => tube(3 + rng.below(9))
    1 => cube()
    2 => sphere(1)
    else => odd_mesh(seed)
  }

  // With one face left out, a walk may go around many times before it finds the hole.
  if whole.faces().size < 2 { return }
  mesh =
    Mesh.new(whole.positions(), if rng.chance(0.5) { whole.faces()[1..] } else { whole.faces() })
  start = some_place(mesh, rng.below(mesh.faces().size), edit rng)
  direction = vec3(rng.normal(), rng.normal(), rng.normal() * 0.1.powi(rng.below(4)))
  walk = mesh.walk(start, direction, 2000.0) catch :bad_direction { return }
  if walk.stop is :finished | :stuck { return }
  for length in [1e6, 1e12, F64.max_value()] {
    farther = mesh.walk(start, direction, length)
    expect farther.stop == walk.stop and farther.path.end() == walk.path.end()
  }
}

test "a walk lists the faces that it crosses" {
  walk = square(2).walk(:face(1, [0.5, 0.25, 0.25]), vec3(7.0, 0.0, 3.0), 1.5)
  expect walk.stop == :finished and walk.path.faces == [1, 0, 3, 2]
  expect is_near(end_of(walk), vec3(1.75, 0.5, 0.0)) and is_near(walk.heading, vec3(1.0, 0.0, 0.0))
}

test "a walk stops at an open border" {
  walk = square(2).walk(:face(1, [0.5, 0.25, 0.25]), vec3(1.0, 0.0, 0.0), 1e300)
  expect walk.stop == :border and walk.path.length.is_near(1.75, 1e-12)
  expect walk.path.end() is :edge(from, to, _) and [from, to].sorted() == [2, 5]
}

test "a walk on a flat mesh is a straight line, to its end or to the border" (seed: u32) {
  mesh = if seed % 2 == 0 {
    jittered_square(6, seed)
  } else {
    sheet(8, 8, (x, y) => vec3(x, y, 0.0) / 8.0)
  }

  var rng = random.new(seed)
  start = some_place(mesh, rng.below(mesh.faces().size), edit rng)
  degrees = if rng.chance(0.5) { 360.0 * rng.float() } else { 45.0 * F64(rng.below(8)) }
  angle = degrees.to_radians()
  direction = vec3(angle.cos(), angle.sin(), 0.0)
  length = rng.float()
  walk = mesh.walk(start, direction, length)

  from = walk.path.points[0]
  var room = F64.infinity()
  for (at, speed) in [(from.x, direction.x), (from.y, direction.y)] {
    if speed.abs() > 1e-12 {
      room = min(room, (if speed > 0.0 { 1.0 - at } else { at }) / speed.abs())
    }
  }

  expect is_near(end_of(walk), from + direction * min(length, room))
  expect walk.stop == if length < room { :finished } else { :border }
}

test "a walk goes straight over folds" {
  pleated = sheet(8, 8, (x, y) => vec3(0.28 * x, y, 0.96 * x.floor_mod(2.0)))
  walk = pleated.walk(:face(0, [1.0, 0.0, 0.0]), vec3(0.28 * 4.0, 3.0, 0.96 * 4.0), 7.5)
  expect is_near(end_of(walk), vec3(0.28 * 6.0, 4.5, 0.0))
}

test "a walk around a sphere's equator passes through its vertices and comes back" {
  mesh = sphere(2)
  face =
    mesh.faces().find_where(each => each[0] == 0) else panic("vertex 0 comes first in its faces")
  ahead = mesh.positions()[mesh.faces()[face][1]] - mesh.positions()[0]
  walk = mesh.walk(:face(face, [1.0, 0.0, 0.0]), ahead, 16.0 * ahead.length())
  expect walk.path.faces.size == 16 and walk.path.points.all(point => point.z.abs() < 1e-9)
  expect is_near(end_of(walk), mesh.positions()[0])
}

test "a walk may graze the corner of a notch, but not go into it" {
  mesh = notched(square(12))
  head_on = mesh.walk(:face(0, [0.0, 1.0, 0.0]), vec3(5.0, 6.0, 0.0), 20.0)
  expect head_on.stop == :border and head_on.path.end() == :vertex(84)

  past = mesh.walk(:face(22, [0.0, 1.0, 0.0]), vec3(-1.0, 1.0, 0.0), 20.0)
  expect past.stop == :border and past.path.end() == :vertex(156)
}

test "a walk stops where three faces share an edge" {
  positions = [
    vec3(0.0, 0.0, 0.0),
    vec3(0.0, 2.0, 0.0),
    vec3(-2.0, 1.0, 0.0),
    vec3(2.0, 1.0, 0.0),
    vec3(0.0, 1.0, 2.0),
  ]
  mesh = Mesh.new(positions, [[0, 1, 2], [0, 1, 3], [0, 1, 4]])
  walk = mesh.walk(:face(0, [0.25, 0.25, 0.5]), vec3(1.0, 0.0, 0.0), 2.0)
  expect walk.stop == :junction and is_near(end_of(walk), vec3(0.0, 1.0, 0.0))
}

// The middle two columns of vertices coincide, so the faces between them have no area.
test "a walk goes straight through faces with no area, and through doubled vertices" {
  mesh = sheet(5, 4, (x, y) => vec3(if x > 2.0 { x - 1.0 } else { x }, y, 0.0))
  direction = vec3(1.0, each(0.0, 0.3, 0.5, 1.0), 0.0)
  walk = mesh.walk(:face(0, [1.0, 0.0, 0.0]), direction, 3.5 * direction.length())
  expect_unbroken(mesh, walk.path)
  expect is_near(end_of(walk), direction * 3.5)
}

test "a walk needs a place, a direction along the surface and a length" {
  (mesh, start, east) = (square(1), Place.face(0, [0.5, 0.25, 0.25]), vec3(1.0, 0.0, 0.0))
  expect mesh.walk(:vertex(4), east, 1.0) fails :bad_place
  for x in [0.0, F64.nan(), F64.infinity()] {
    expect mesh.walk(start, vec3(x, 0.0, each(0.0, 1.0)), 1.0) fails :bad_direction
  }

  for length in [-1.0, F64.nan(), F64.infinity()] {
    expect mesh.walk(start, east, length) fails :bad_length
  }

  for size in [1e-320, 1e308] {
    expect mesh.walk(start, east * size, 0.1).heading.x.is_near(1.0, 1e-12)
  }

  expect mesh.walk(start, east, 0.0).path.places == [start]
}

test "a walk from an edge sets off on the face that's closest to its direction" {
  top = cube().walk(:edge(4, 5, 0.5), vec3(0.0, 1.0, 0.2), 0.5)
  front = cube().walk(:edge(4, 5, 0.5), vec3(0.0, -0.2, -1.0), 0.5)
  expect is_near(end_of(top), vec3(0.5, 0.5, 1.0)) and is_near(end_of(front), vec3(0.5, 0.0, 0.5))
}

test "a walk from a vertex sets off on the face that's closest to its direction" {
  for end in [vec3(0.3, 0.4, 0.0), vec3(0.0, 0.3, 0.4), vec3(0.4, 0.0, 0.3)] {
    expect is_near(end_of(cube().walk(:vertex(0), end, 0.5)), end)
  }
}

test "the end of an edge is a vertex, so a walk can set off from it in any direction" {
  walk = square(2).walk(each<Place>(:edge(4, 8, 0.0), :edge(8, 4, 1.0)), vec3(-0.6, -0.8, 0.0), 1.0)
  expect walk.path.places[0] == :vertex(4) and is_near(end_of(walk), vec3(0.4, 0.2, 0.0))
}

test "a walk follows a ridge if that's closest, and then halves the corner's angle" {
  walk = cube().walk(:edge(4, 5, 0.5), vec3(1.0, -0.3, 0.3), 0.5 + 0.5.sqrt())
  expect walk.path.places[1] == :vertex(5) and is_near(end_of(walk), vec3(1.0, 0.5, 0.5))
}

test "a direction that points straight off the surface is refused" {
  expect cube().walk(:vertex(7), vec3(1.0, 1.0, 1.0), 1.0) fails :bad_direction
  expect square(2).walk(:vertex(4), vec3(0.0, 0.0, 1.0), 1.0) fails :bad_direction
  expect Mesh.new([vec3(0.0, 0.0, 0.0)], [])
    .walk(:vertex(0), vec3(1.0, 0.0, 0.0), 1.0) fails :bad_direction
}

test "a walk that starts on the border and heads out goes nowhere" {
  start = each<Place>(:vertex(0), :vertex(1), :edge(0, 1, 0.5))
  walk = square(2).walk(start, vec3(each(-1.0, 0.0, 5.0), -1.0, 0.0), 1.0)
  expect walk.stop == :border and walk.path.places == [start] and walk.path.faces.is_empty()
}

test "a walk may follow a straight border to its end" {
  walk = square(3).walk(:vertex(0), vec3(1.0, 0.0, 0.0), 9.0)
  expect walk.stop == :border and walk.path.places == List.filled_by(4, i => Place.vertex(i))
}

test "a walk from a doubled vertex goes straight, whichever of the two it's given" {
  mesh = sheet(5, 4, (x, y) => vec3(if x > 2.0 { x - 1.0 } else { x }, y, 0.0))
  direction = vec3(each(-0.6, 0.6), each(-0.8, 0.8), 0.0)
  walk = mesh.walk(:vertex(each(14, 15)), direction, 2.0)
  expect is_near(end_of(walk), vec3(2.0, 2.0, 0.0) + direction * 2.0)
}

test "a walk from an edge whose faces have no area goes the way that it was sent" {
  mesh = sheet(5, 4, (x, y) => vec3(if x > 2.0 { x - 1.0 } else { x }, y, 0.0))
  direction = each(vec3(0.8, 0.6, 0.0), vec3(-1.0, 0.0, 0.0))
  walk = mesh.walk(:edge(14, 21, 0.5), direction, 1.0)
  expect is_near(end_of(walk), vec3(2.0, 2.5, 0.0) + direction)
}

test "a face that names a vertex twice isn't a border of the closed shape that it lies on" {
  mesh = Mesh.new(cube().positions(), cube().faces() + [[4, 5, 5]])
  walk = mesh.walk(:face(12, [0.5, 0.25, 0.25]), vec3(0.6, 0.8, 0.0), 0.75)
  expect walk.stop == :finished and is_near(end_of(walk), vec3(0.95, 0.6, 1.0))
}

test "a walk from the tip of a cone goes down the same side, whichever vertex names the tip" {
  cone = rolled(6, 1, (angle, down) => vec3(angle.cos(), angle.sin(), -2.0) * down)
  goal = cone.positions()[6].mix(cone.positions()[7], 0.4) / 2.0
  expect is_near(end_of(cone.walk(:vertex(each(0..6)), goal, goal.length())), goal)
}

test "a walk can be taken in stages, and can be walked back" (seed: u32) {
  var rng = random.new(seed)
  mesh = if rng.chance(0.5) { cube() } else { sphere(1) }
  start: Place = :face(rng.below(12), [0.2, 0.3, 0.5])
  direction = vec3(rng.normal(), rng.normal(), rng.normal())
  (first, second) = (0.1 + 9.0 * rng.float(), 0.1 + 9.0 * rng.float())

  half = mesh.walk(start, direction, first)
  rest = mesh.walk(half.path.end(), half.heading, second)
  expect is_near(end_of(rest), end_of(mesh.walk(start, direction, first + second)))
  expect is_near(end_of(mesh.walk(half.path.end(), -half.heading, first)), half.path.points[0])
}

test "a walk stops at the end of a face that's only a line" {
  mesh = Mesh.new([vec3(2.0, 2.0, 1.0), vec3(1.0, 1.0, 0.0)], [[0, 1, 0]])
  walk = mesh.walk(:edge(1, 0, 0.5), vec3(1.0, 1.0, 1.0), 5.0)
  expect walk.stop == :border and walk.path.end() == :vertex(0)
}

test "a walk keeps its direction over the short edge of any sliver that has an area" (seed: u32) {
  var rng = random.new(seed)
  gap = 10.0.pow(-1.0 - 10.0 * rng.float())
  positions = [
    vec3(0.0, 0.0, 0.0),
    vec3(gap, 0.3 * gap, 0.0),
    vec3(0.1, -1.0, 0.0),
    vec3(0.0, 1.0, 0.0),
  ]
  faces = [[0, 1, 2], [0, 1, 3]].map(face => {
    var corners = face
    rng.shuffle(edit corners)
    corners
  })

  // It starts close by, so that it can go between the edge's ends without hitting one.
  mesh = Mesh.new(positions, faces)
  var weights = [0.5 - gap / 2.0; 3]
  weights[faces[0].find(2) else panic("it's in the face")] = gap
  direction = vec3(0.2 * rng.float(), 1.0, 0.0).normalize_or_zero()
  walk = mesh.walk(:face(0, weights), direction, 1.0)
  expect walk.path.faces.has(1) and (walk.heading - direction).length() < 1e-9
}
