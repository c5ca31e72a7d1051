// Compares readings and routes with the true distances, for places and sources of every kind.

import geodesic { Mesh, Place }
import random
import vectors { Vec3, vec3 }

import ./support/answers { Errors, reading, route }
import ./support/draws { some_place }
import ./support/exact { Exact }
import ./support/paths { point_at }
import ./support/shapes {
  cube, great_circle, jittered_square, refined, sheared, sheet, sphere, square, stretched,
}

// Tries a place on each face.
fn errors_at_places(
  mesh: Mesh,
  sources: [Place],
  truth: fn(Vec3<F64>, Vec3<F64>) -> F64,
) -> Errors {
  field = mesh.distances_from_places(sources)
  var worst = Errors {}, rng = random.new(1)
  for face in 0..mesh.faces().size {
    place = some_place(mesh, face, edit rng)
    lengths = sources.map(source => truth(point_at(mesh, source), point_at(mesh, place)))
    expected = lengths.min() else panic("there's a source")
    if expected < 1e-9 { continue }
    worst.include(reading(field, place).distance, route(field, place).length, expected)
  }

  worst
}

fn flat_errors(mesh: Mesh, sources: [Place]) -> Errors {
  errors_at_places(mesh, sources, (a, b) => (a - b).length())
}

fn scattered(mesh: Mesh, count: Int, seed: Int) -> List<Place> {
  var rng = random.stream(seed, 3)
  List.filled_by(count, _ => some_place(mesh, rng.below(mesh.faces().size), edit rng))
}

test "a source anywhere on a regular grid gives close answers" {
  mesh = each(
    square(12),
    sheared(12, 3.0),
    stretched(square(12), vec3(1.0, 0.3, 1.0)),
    stretched(square(12), vec3(1.0, 0.05, 1.0)),
  )
  errors = flat_errors(mesh, scattered(mesh, 1, each(0..10)))
  expect errors.reading < 0.003 and errors.route < 0.003
}

// The worst here is 1.6%, which is from one vertex to another.
test "a source anywhere on an uneven flat mesh gives close answers" {
  seed = each(0..10)
  mesh = jittered_square(12, seed)
  errors = flat_errors(mesh, scattered(mesh, 1, seed))
  expect errors.reading < 0.02 and errors.route < 0.02
}

test "a source anywhere on a sphere gives close answers" {
  errors = errors_at_places(sphere(3), scattered(sphere(3), 1, each(0..10)), great_circle)
  expect errors.reading < 0.014 and errors.route < 0.014
}

test "a source anywhere on a box gives close answers" {
  shape = stretched(cube(), vec3(1.0, 2.0, 5.0))
  mesh = refined(shape, 3)
  sources = scattered(mesh, 1, each(0..10))
  exact = Exact(shape, point_at(mesh, sources[0]))
  errors = errors_at_places(mesh, sources, (_, point) => exact.distance(point))
  expect errors.reading < 0.015 and errors.route < 0.015
}

// This once read 4% short.
test "a place on a long edge is read well where a front meets itself" {
  shape = stretched(cube(), vec3(1.0, 2.0, 5.0))
  mesh = refined(shape, 3)
  (source, point) = (vec3(0.0, 1.0, 0.625), vec3(0.5, 0.0, 0.2))
  places = [source, point].filter_map(each => mesh.finder().closest(each)?.place)
  found = reading(mesh.distances_from_places([places[0]]), places[1])
  expect found.distance.is_near(Exact(shape, source).distance(point), 1e-9)
}

// On the sheared grid, a place's nearest source is often not that of any corner of its face.
test "a dozen sources give close answers" {
  seed = each(0..10)
  mesh = each(square(12), sheared(12, 3.0), jittered_square(12, seed))
  errors = flat_errors(mesh, scattered(mesh, 12, seed))
  expect errors.reading < 0.02 and errors.route < 0.02
}

test "a dozen sources in one face give close answers" {
  var rng = random.new(each(0..10))
  errors = flat_errors(square(12), List.filled_by(12, _ => some_place(square(12), 130, edit rng)))
  expect errors.reading < 0.02 and errors.route < 0.02
}

test "places that are a hair apart, on either side of an edge, are measured exactly" {
  (mesh, gap) = (square(4), each(1e-2, 1e-5, 1e-8, 1e-11))
  (source, place) = (Place.face(10, [0.4, gap, 0.6 - gap]), Place.face(11, [0.4, 0.6 - gap, gap]))
  found = reading(mesh.distances_from_places([source]), place)
  expect found.distance.is_near(gap * 2.0.sqrt(), 1e-14)
}

test "a short route on a large mesh is as good as one from a whole field" {
  mesh = sheet(60, 60, (x, y) => vec3(x, y, 3.0 * (x / 3.0).sin() * (y / 4.0).cos()))
  var rng = random.new(each(0..10))
  near = List.filled_by(
    30,
    _ => some_place(mesh, 120 * (25 + rng.below(7)) + 50 + rng.below(14), edit rng),
  )
  field = mesh.distances_from_places([near[0]])
  for start in near {
    expect mesh.route_between(start, near[0]) is some(path)
      and field.route_from(start) is some(whole)
      and path.length <= 1.001 * whole.length
  }
}
