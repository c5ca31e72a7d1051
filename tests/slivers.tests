// Distances and routes among long thin faces, as on parts from a CAD program.

import geodesic { Field, Mesh, Place }
import math { pi, tau }
import random
import vectors { Vec3, vec2, vec3 }

import ./support/answers { expect_sound_reading, reading }
import ./support/draws { some_place, some_places }
import ./support/paths { expect_unbroken, point_at }
import ./support/shapes { cracked, disk, odd_mesh, pipe, stretched }

fn expect_way(field: Field, start: Place, length: F64, end: Place) {
  expect reading(field, start).distance.is_near(length, 1e-6) and reading(field, start).source == 0
  expect field.route_from(start) is some(route)
    and route.length.is_near(length, 1e-6)
    and route.end() == end
}

test "a place on a pipe gets the source that's level with it" {
  sides = each(128, 1024)
  (mesh, turn) = (pipe(sides, 1, 100.0), 3 * sides / 8)
  (near, far) = (Place.edge(0, sides, 0.25), Place.edge(0, sides, 0.6))
  place = Place.edge(turn, sides + turn, 0.25)
  truth = 2.0 * F64(turn) * (pi / F64(sides)).sin()
  expect_way(mesh.distances_from_places([near, far]), place, truth, near)
  expect_way(mesh.distances_from_places([near]), place, truth, near)
  expect mesh.distances_near_places([near], 3.0).read_at(place)
    == mesh.distances_from_places([near]).read_at(place)
}

test "distance goes straight across a disk that's cut into a fan" {
  (mesh, source) = (disk(1024), Place.edge(0, 128, 0.5))
  expect_way(mesh.distances_from_places([source]), :vertex(65), 0.076349, source)
  expect mesh.distances_near_places([source], 0.2).vertices().size == 63
}

// How far round a pipe a point is, along its flat sides.
fn way_round(sides: Int, point: Vec3<F64>) -> F64 {
  step = tau / F64(sides)
  side = (point.y.atan2(point.x) / step).floor()
  corner = vec2((side * step).cos(), (side * step).sin())
  side * 2.0 * (step / 2.0).sin() + (vec2(point.x, point.y) - corner).length()
}

// The true distance on a pipe, which unrolls into a rectangle.
fn across_pipe(sides: Int, a: Vec3<F64>, b: Vec3<F64>) -> F64 {
  girth = 2.0 * F64(sides) * (pi / F64(sides)).sin()
  apart = (way_round(sides, a) - way_round(sides, b)).abs()
  min(apart, girth - apart).hypot(a.z - b.z)
}

// Half of the places are within a few faces of the first source.
fn expect_close_answers(mesh: Mesh, edit rng: random.Rng, truth: fn(Vec3<F64>, Vec3<F64>) -> F64) {
  (count, home) = (mesh.faces().size, rng.below(mesh.faces().size))
  source_count = [1, 2, 5, 20][rng.below(4)]
  places = List.filled_by(source_count + 20, at => {
    some_place(mesh, (home + rng.below(if at % 2 == 0 { 9 } else { count })) % count, edit rng)
  })

  sources = places[..source_count]
  limit = 3.0 * rng.float()
  (field, near) = (mesh.distances_from_places(sources), mesh.distances_near_places(sources, limit))
  for place in places {
    lengths = sources.map(source => truth(point_at(mesh, source), point_at(mesh, place)))
    least = lengths.min() else panic("there's a source")
    found = reading(field, place)
    route = field.route_from(place) else panic("the mesh is in one piece")
    expect_unbroken(mesh, route)
    for length in [found.distance, lengths[found.source], route.length] {
      expect length.is_near(least, 0.01 * least + 1e-9)
    }

    expect near.read_at(place) == if found.distance <= limit { found } else { none }
  }
}

// From 3 to 1,024, and as often few as many.
fn some_sides(edit rng: random.Rng) -> Int { 3 + rng.below((4 << rng.below(9)) - 2) }

test "readings and routes are close anywhere on a pipe" (seed: u32) {
  set_time_limit(120s)
  var rng = random.new(seed)
  (sides, rings) = (some_sides(edit rng), [1, 1, 2, 8][rng.below(4)])
  length = if rings == 1 { 10.0.pow(4.0 * rng.float() - 1.0) } else { 100.0 }
  expect_close_answers(pipe(sides, rings, length), edit rng, (a, b) => across_pipe(sides, a, b))
}

test "readings and routes are close anywhere on a disk that's cut into a fan" (seed: u32) {
  set_time_limit(120s)
  var rng = random.new(seed)
  expect_close_answers(disk(some_sides(edit rng)), edit rng, (a, b) => (a - b).length())
}

test "a route round a pipe is close even if cracks are closed along its edges" {
  var rng = random.new(each(0..20))
  whole = pipe(64, 1, 100.0)
  mesh = cracked(whole, edit rng)
  point = point_at(whole, :face(rng.below(128), [0.2, 0.3, 0.5]))
  source = mesh.finder().closest(point) else panic("the mesh has faces")
  field = mesh.distances_from_places([source.place])
  for _ in 0..40 {
    place = some_place(mesh, rng.below(mesh.faces().size), edit rng)
    truth = across_pipe(64, point, point_at(mesh, place))
    expect field.route_from(place) is some(route) and route.length.is_near(truth, 0.01 * truth)
  }
}

test "readings and routes keep the rules on any mesh that's stretched into slivers" (seed: u32) {
  set_time_limit(120s)
  var rng = random.stream(seed, 2)
  mesh =
    stretched(odd_mesh(seed), vec3(1.0, 0.1.pow(4.0 * rng.float()), 0.1.pow(4.0 * rng.float())))
  if mesh.faces().is_empty() { return }
  sources = some_places(mesh, edit rng)
  field = mesh.distances_from_places(sources)
  for _ in 0..4 {
    face = rng.below(mesh.faces().size)
    expect_sound_reading(
      mesh,
      field,
      face,
      some_place(mesh, face, edit rng),
      source => sources[source],
    )
  }
}
