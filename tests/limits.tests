// Spreading only as far as a limit. The model is a whole spread.

import geodesic { BadLimit, Field, Mesh, NearField, Place, SourceOffMesh }
import random
import vectors { vec3 }

import ./support/answers { reads, route }
import ./support/draws { some_limit, some_mesh, some_place, some_places, some_sources }
import ./support/models { down_the_edges }
import ./support/paths { expect_unbroken, is_near }
import ./support/shapes {
  fold, fold_and_island, sheared, spot_a, spot_b, spot_c, square, straight_line,
}

fn expect_list(field: NearField, vertices: [Int], distances: [F64]) {
  expect field.vertices() == vertices
  for at, vertex in vertices {
    expect field.distance(vertex) is some(found) and found.is_near(distances[at], 1e-9)
  }
}

test "the vertices within a limit are listed, nearest first" {
  expect_list(fold().distances_near([0], 3.5), [0, 1, 2], [0.0, 2.0, 10.0.sqrt()])
  expect_list(fold().distances_near([0], 2.0), [0, 1], [0.0, 2.0])
  expect_list(fold().distances_near([0], each(0.0, -0.0)), [0], [0.0])
}

test "a spread with a limit may start from any places" {
  expect_list(fold().distances_near_places([spot_c], 3.5), [0, 1, 2], [0.5, 1.5, 9.25.sqrt()])
  expect_list(
    fold().distances_near_places([spot_a], 4.0),
    [2, 0, 1],
    [1.5, 3.25.sqrt(), 3.25.sqrt()],
  )
  expect_list(fold().distances_near_places([spot_a], 1.0), [], [])

  field = fold().distances_near_places([spot_a, :vertex(3)], 2.25)
  expect field.vertices() == [3, 2, 0, 1]
  expect field.nearest_source(2) == 0 and field.nearest_source(3) == 1
}

test "a vertex beyond the limit isn't measured" {
  field = fold().distances_near([0], 3.5)
  expect field.distance(3) is none and field.nearest_source(3) is none
}

test "an infinite limit has every vertex that's reachable" {
  field = each(fold(), fold_and_island()).distances_near([2], F64.infinity())
  expect_list(field, [2, 0, 1, 3], [0.0, 10.0.sqrt(), 10.0.sqrt(), 7.0])
  expect field.vertices().all(vertex => field.nearest_source(vertex) == 2)
}

test "equal distances go by lower vertex number" {
  expect square(2).distances_near([8, 4, 8], 1.0).vertices() == [4, 8, 1, 3, 5, 7]
}

test "a limit has to be a number that isn't negative" {
  limit = each(-1.0, -1e-300, -F64.infinity(), F64.nan())
  expect fold().distances_near([2], limit) fails BadLimit {}
  expect fold().distances_near_places([spot_a], limit) fails BadLimit {}
  expect "{BadLimit {}}" == "a limit has to be a number, and can't be negative"
}

test "a spread with a limit refuses the same sources as a whole one" {
  expect fold().distances_near([], 5.0) fails :no_sources
  expect fold().distances_near([0, 4], 5.0) fails :bad_source(4)
  expect fold().distances_near_places([], 5.0) fails :no_sources
  expect fold().distances_near_places([spot_a, :edge(2, 3, 0.5)], 5.0) fails SourceOffMesh {
    index: 1,
  }
}

test "a place within the limit can be read, even if a corner of its face is beyond it" {
  from_c = fold().distances_near_places([spot_c], 3.5)
  expect reads(from_c, spot_a, 2.5.sqrt()) and reads(from_c, spot_b, 4.25.sqrt())
  expect reads(fold().distances_near_places([spot_a], 4.0), spot_b, 3.5)
  expect reads(fold().distances_near_places([spot_a, :vertex(3)], 2.25), spot_b, 2.0, 1)
}

const beside_a = Place.face(0, [0.4, 0.4, 0.2])

test "a place within the limit can be read, even if no vertex is within it" {
  field = fold().distances_near_places([spot_a], 1.0)
  expect reads(field, beside_a, 0.9)
  expect field.read_at(each<Place>(spot_b, spot_c, :vertex(2), :face(0, [0.45, 0.45, 0.1]))) is none
  expect field.read_at(:edge(2, 3, 0.5)) fails :bad_place
}

// A grid of 1,681 vertices, and face 3200, which goes 100 out from its edge from vertex 0 to 1.
fn grid_with_tail() -> Mesh {
  grid = square(40)
  Mesh.new(grid.positions() + [vec3(0.0, -100.0, 0.0)], grid.faces() + [[0, 1, 1681]])
}

const on_the_tail = Place.face(3200, [0.49, 0.5, 0.01])

test "a place within the limit can be read, even if its face has the last vertex to be reached" {
  field = grid_with_tail().distances_near([41], 2.1)
  expect reads(field, on_the_tail, 4.25.sqrt(), 41)
  expect field.read_at(:face(3200, [0.48, 0.5, 0.02])) is none
}

test "a place within the limit has a route to its source" {
  over = route(fold().distances_near_places([spot_a], 4.0), spot_b)
  expect over.faces == [1, 0] and over.end() == spot_a
  expect is_near(over.points[1], vec3(1.0, 0.0, 0.0))

  field = fold().distances_near_places([spot_a], 1.0)
  expect route(field, beside_a).places == [beside_a, spot_a]
  expect field.route_from(spot_b) is none
  expect field.route_from(:vertex(4)) fails :bad_place

  back = route(grid_with_tail().distances_near([41], 2.1), on_the_tail)
  expect back.length.is_near(4.25.sqrt(), 1e-9)
}

test "on a flat grid, routes from the very rim are straight" {
  mesh = sheared(30, each(0.0, 0.5, 3.0))
  field = mesh.distances_near([480], each(3.0, 10.02))
  for vertex in field.vertices() {
    expect route(field, :vertex(vertex)).length.is_near(straight_line(mesh, 480, vertex), 1e-9)
  }
}

fn expect_same_vertices(mesh: Mesh, whole: Field, near: NearField, limit: F64) {
  var count = 0
  listed = near.vertices()
  for vertex in 0..mesh.positions().size {
    if whole.distance(vertex) is some(distance) and distance <= limit {
      count += 1
      expect listed.has(vertex) and near.distance(vertex) == distance
      expect near.nearest_source(vertex) == whole.nearest_source(vertex)
    } else {
      expect near.distance(vertex) is none and near.nearest_source(vertex) is none
    }
  }

  expect listed.size == count
  for at in 1..listed.size {
    expect whole.distance(listed[at - 1]) is some(before)
      and whole.distance(listed[at]) is some(after)
      and (before < after or (before == after and listed[at - 1] < listed[at]))
  }
}

// Tries a few limits, on every vertex, every source and a place on every face.
fn expect_same_within_limits(
  mesh: Mesh,
  whole: Field,
  sources: [Place],
  edit rng: random.Rng,
  spread: fn(F64) -> NearField,
) {
  places = sources + List.filled_by(mesh.faces().size, face => some_place(mesh, face, edit rng))
  readings = places.map(place => whole.read_at(place))
  for _ in 0..3 {
    limit = some_limit(readings.filter_map(reading => reading?.distance), edit rng)
    near = spread(limit)
    expect_same_vertices(mesh, whole, near, limit)
    for at, place in places {
      if readings[at] is some(reading) and reading.distance <= limit {
        expect near.read_at(place) == reading

        (path, model) = (route(near, place), whole.route_from(place))
        expect_unbroken(mesh, path)
        expect path.places[0] == model?.places.first() and path.end() == model?.end()
      } else {
        expect near.read_at(place) is none and near.route_from(place) is none
      }
    }
  }
}

test "from vertices, all that's within a limit is exactly as in a whole spread" (seed: u32) {
  set_time_limit(120s)
  var rng = random.stream(seed, 2)
  mesh = some_mesh(seed, edit rng)
  sources = some_sources(mesh, seed)
  places = sources.map(source => Place.vertex(source))
  expect_same_within_limits(mesh, mesh.distances_from(sources), places, edit rng, limit => {
    mesh.distances_near(sources, limit) catch _ { panic("the limit is valid") }
  })
}

test "from any places, all that's within a limit is exactly as in a whole spread" (seed: u32) {
  set_time_limit(120s)
  var rng = random.stream(seed, 2)
  mesh = some_mesh(seed, edit rng)
  if mesh.faces().is_empty() { return }
  sources = some_places(mesh, edit rng)
  expect_same_within_limits(mesh, mesh.distances_from_places(sources), sources, edit rng, limit => {
    mesh.distances_near_places(sources, limit) catch _ { panic("the limit is valid") }
  })
}

test "with a limit, no route is longer than a way downhill along edges" (seed: u32) {
  set_time_limit(120s)
  var rng = random.stream(seed, 2)
  mesh = some_mesh(seed, edit rng)
  sources = some_sources(mesh, seed)
  whole = mesh.distances_from(sources)
  near = mesh.distances_near(sources, whole.distance(rng.below(mesh.positions().size)) else 1.0)
  for source in sources {
    for vertex, most in down_the_edges(mesh, whole, source) {
      if near.nearest_source(vertex) != source { continue }
      expect route(near, :vertex(vertex)).length <= most * (1.0 + 1e-9) + 1e-9
    }
  }
}
