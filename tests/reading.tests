// Reading a field between its vertices.

import geodesic { Field, Mesh, Place, Reading }
import random

import ./paths { expect_unbroken, is_near, point_at, spellings }
import ./shapes { fold, odd_mesh, sheared, some_place, some_sources, spot_b }

pub fn reading(field: Field, place: Place) -> Reading {
  field.read_at(place) else panic("it's reachable")
}

// Checks what's read at a place on a face, and the route from there.
pub fn expect_sound_reading(
  mesh: Mesh,
  field: Field,
  face: Int,
  place: Place,
  place_of: fn(Int) -> Place,
) {
  corners = mesh.faces()[face]
  found = field.read_at(place) else {
    expect field.distance(corners[0]) is none and field.route_from(place) is none
    return
  }

  (point, source) = (point_at(mesh, place), point_at(mesh, place_of(found.source)))
  expect found.distance >= (source - point).length() - 1e-6
  for corner in corners {
    expect field.distance(corner) is some(rest)
      and found.distance <= (mesh.positions()[corner] - point).length() + rest + 1e-12
  }

  for spelling in spellings(mesh, place) {
    other = reading(field, spelling)
    expect other.distance.is_near(found.distance, 1e-9)

    route = field.route_from(spelling) else panic("it's reachable")
    expect_unbroken(mesh, route)
    expect is_near(route.points[0], point)
    expect is_near(point_at(mesh, route.end()), point_at(mesh, place_of(other.source)))
    expect reading(field, route.end()) == Reading { distance: 0.0, source: other.source }
  }
}

test "readings keep the rules on any mesh" (seed: u32) {
  set_time_limit(120s)
  mesh = odd_mesh(seed)
  field = mesh.distances_from(some_sources(mesh, seed))
  for vertex in 0..mesh.positions().size {
    found = field.read_at(:vertex(vertex))
    expect found?.distance == field.distance(vertex)
      and found?.source == field.nearest_source(vertex)
  }

  var rng = random.stream(seed, 2)
  for _ in 0..min(mesh.faces().size, 6) {
    face = rng.below(mesh.faces().size)
    expect_sound_reading(
      mesh,
      field,
      face,
      some_place(mesh, face, edit rng),
      source => :vertex(source),
    )
  }
}

test "a field that's spread from a vertex can be read in a face" {
  found = reading(fold().distances_from([2]), spot_b)
  expect found.distance.is_near(5.0, 1e-9) and found.source == 2
}

test "any point of a flat grid reads its distance from the nearest source" {
  mesh = sheared(12, each(0.0, 0.5, 3.0))
  field = mesh.distances_from([30, 140])
  var rng = random.new(1)
  for face in 0..mesh.faces().size {
    place = some_place(mesh, face, edit rng)
    lengths = [30, 140].map(source => (mesh.positions()[source] - point_at(mesh, place)).length())
    expect reading(field, place).distance.is_near(min(lengths[0], lengths[1]), 1e-6)
  }
}

test "a place that's off the mesh can't be read" {
  place =
    each<Place>(:vertex(4), :edge(2, 3, 0.5), :face(2, [1.0, 0.0, 0.0]), :face(0, [0.5, 0.5, 0.5]))
  expect fold().distances_from([2]).read_at(place) fails :bad_place
}
