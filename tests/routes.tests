import geodesic { Mesh, Place }
import random
import vectors { vec3 }

import ./support/answers { route }
import ./support/draws { some_place, some_places, some_sources }
import ./support/models { down_the_edges }
import ./support/paths { expect_unbroken, is_near, point_at, spellings }
import ./support/shapes {
  globe, great_circle, jittered_square, notched, odd_mesh, sheared, sheet, sphere, square,
  straight_line,
}

fn expect_sound_routes(seed: Int) {
  mesh = odd_mesh(seed)
  field = mesh.distances_from(some_sources(mesh, seed))
  for vertex in 0..mesh.positions().size {
    source = field.nearest_source(vertex) else {
      expect field.route_from(:vertex(vertex)) is none
      continue
    }

    path = route(field, :vertex(vertex))
    expect_unbroken(mesh, path)
    expect path.places[0] == :vertex(vertex) and path.end() == :vertex(source)

    heights =
      path.places.filter_map(place => if place is :vertex(v) { field.distance(v) } else { none })
    expect heights.reversed().is_sorted()
  }
}

test "routes keep the rules on any mesh" (seed: u32) { expect_sound_routes(seed) }

test "a beam doesn't lead uphill between two vertices at one point" { expect_sound_routes(2557) }

test "a route cuts across faces" {
  path = route(square(2).distances_from([0]), :vertex(5))
  expect path.faces == [3, 0]
  expect path.places[1] is :edge(_, _, fraction) and fraction.is_near(0.5, 1e-12)
  expect path.length.is_near(5.0.sqrt(), 1e-12)
}

test "the route from a source is a single point" {
  path = route(square(2).distances_from([4]), :vertex(4))
  expect path.places == [:vertex(4)] and path.faces.is_empty() and path.length == 0.0
}

// Returns the most by which any vertex's route is longer than it need be, as a fraction.
fn worst_detour(mesh: Mesh, sources: [Int], truth: fn(Int, Int) -> F64) -> F64 {
  field = mesh.distances_from(sources)
  var worst = 0.0
  for vertex in 0..mesh.positions().size {
    if sources.has(vertex) { continue }
    shortest = sources.map(source => truth(source, vertex)).min() else panic("there's a source")
    worst = max(worst, route(field, :vertex(vertex)).length / shortest - 1.0)
  }

  worst
}

test "routes on a flat grid are straight, however wide its angles" {
  mesh = sheared(12, each(0.0, 0.5, 3.0, -3.3))
  sources = each([0, 0], [84, 84], [80, 83], [3, 160])
  expect worst_detour(mesh, sources, (from, to) => straight_line(mesh, from, to)) < 1e-9
}

test "routes on an uneven flat mesh are nearly straight" {
  mesh = jittered_square(12, each(0..10))
  expect worst_detour(mesh, [each(0, 84)], (from, to) => straight_line(mesh, from, to)) < 0.02
}

test "routes on a sphere follow great circles" {
  mesh = sphere(4)
  truth = mesh.positions()
  expect worst_detour(mesh, [each(0, 20)], (a, b) => great_circle(truth[a], truth[b])) < 0.002
}

test "a route bends around a notch" {
  mesh = notched(square(12))
  path = route(mesh.distances_from([51]), :vertex(161))
  shortest = straight_line(mesh, 51, 84) + straight_line(mesh, 84, 161)
  expect path.places.has(:vertex(84)) and shortest - 1e-9 <= path.length < 1.02 * shortest
}

test "a route to a pole that has two sources doesn't climb away from it again" {
  field = globe(12).distances_from([63, 6, 5, 46, 74, 103])
  expect route(field, :vertex(27)).length.is_near(0.7802, 1e-3)

  // The other pole's vertices are a rounding error apart.
  expect route(globe(28).distances_from([244, 238]), :vertex(202)).length.is_near(0.3902, 1e-3)
}

fn expect_no_long_way(mesh: Mesh, sources: [Int]) {
  field = mesh.distances_from(sources)
  for source in sources {
    for vertex, limit in down_the_edges(mesh, field, source) {
      if field.nearest_source(vertex) != source { continue }
      expect route(field, :vertex(vertex)).length <= limit + 1e-7
    }
  }
}

test "no route is longer than a way downhill along edges to its source" (seed: u32) {
  set_time_limit(120s)
  var rng = random.stream(seed, 2)
  mesh = match rng.below(3) {
    0 => globe(3 + rng.below(10))
    1 => sheet(8, 8, (x, y) => vec3(x, y, rng.float()))
    else => odd_mesh(seed)
  }

  for count in 1..12 {
    expect_no_long_way(mesh, List.filled_by(count, _ => rng.below(mesh.positions().size)))
  }
}

test "no route to a place is longer than going down the edges and then straight to it" (seed: u32) {
  set_time_limit(120s)
  mesh = odd_mesh(seed)
  if mesh.faces().is_empty() { return }
  var rng = random.stream(seed, 2)
  sources = some_places(mesh, edit rng)
  field = mesh.distances_from_places(sources)
  for spelling in spellings(mesh, sources[0]) {
    :face(face, _) = spelling else continue
    for corner in mesh.faces()[face] {
      last = (mesh.positions()[corner] - point_at(mesh, spelling)).length()
      for vertex, limit in down_the_edges(mesh, field, corner) {
        if field.nearest_source(vertex) != 0 { continue }
        path = route(field, :vertex(vertex))
        expect path.length <= limit + last + 1e-7

        heights = path.places.filter_map(place => if place is :vertex(v) {
          field.distance(v)
        } else {
          none
        })

        for at in 1..heights.size { expect heights[at] <= heights[at - 1] + 1e-7 }
      }
    }
  }
}

test "routes from edges and faces keep the rules on any mesh" (seed: u32) {
  mesh = odd_mesh(seed)
  sources = some_sources(mesh, seed)
  field = mesh.distances_from(sources)
  var rng = random.stream(seed, 2)
  for face, corners in mesh.faces() {
    start = some_place(mesh, face, edit rng)
    found = field.route_from(start)
    expect (found is none) == (field.distance(corners[0]) is none)
    path = found else continue
    expect_unbroken(mesh, path)
    expect path.end() is :vertex(end) and sources.has(end)
    expect is_near(path.points[0], point_at(mesh, start))
  }
}

test "a route from any point of a flat grid goes straight to the nearest source" {
  mesh = sheared(12, each(0.0, 0.5, 3.0))
  field = mesh.distances_from([30, 140])
  var rng = random.new(1)
  for face in 0..mesh.faces().size {
    path = route(field, some_place(mesh, face, edit rng))
    lengths = [30, 140].map(source => (mesh.positions()[source] - path.points[0]).length())
    expect path.length.is_near(min(lengths[0], lengths[1]), 1e-6)
  }
}

test "a route has to start on the mesh" {
  start = each<Place>(
    :vertex(-1),
    :vertex(4),
    :edge(1, 2, 0.5),
    :edge(0, 0, 0.5),
    :edge(9, 0, 0.5),
    :edge(0, 9, 0.5),
    :edge(0, 1, 1.1),
    :edge(0, 1, F64.nan()),
    :face(2, [1.0, 0.0, 0.0]),
    :face(-1, [1.0, 0.0, 0.0]),
    :face(0, [0.5, 0.5, 0.5]),
    :face(0, [1.5, -0.5, 0.0]),
    :face(0, [F64.infinity(), 0.0, 0.0]),
  )

  expect square(1).distances_from([0]).route_from(start) fails :bad_place
}

test "weights that are off by a rounding error are accepted" {
  path = square(1).distances_from([0]).route_from(:face(0, [-1e-8, 1.0000001, 0.0]))
  expect path?.places.first() == Place.face(0, [0.0, 1.0, 0.0])
}
