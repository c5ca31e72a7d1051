// Reading a field between its vertices.

import geodesic { Place }
import random

import ./support/answers { expect_sound_reading, reading }
import ./support/draws { some_place, some_sources }
import ./support/paths { point_at }
import ./support/shapes { fold, odd_mesh, sheared, spot_b }

test "readings keep the rules on any mesh" (seed: u32) {
  set_time_limit(120s)
  mesh = odd_mesh(seed)
  field = mesh.distances_from(some_sources(mesh, seed))
  for vertex in 0..mesh.positions().size {
    found = field.read_at(:vertex(vertex))
    expect found?.distance == field.distance(vertex)
      and found?.source == field.nearest_source(vertex)
  }

  var rng = random.stream(seed, 2)
  for _ in 0..min(mesh.faces().size, 6) {
    face = rng.below(mesh.faces().size)
    expect_sound_reading(
      mesh,
      field,
      face,
      some_place(mesh, face, edit rng),
      source => :vertex(source),
    )
  }
}

test "a field that's spread from a vertex can be read in a face" {
  found = reading(fold().distances_from([2]), spot_b)
  expect found.distance.is_near(5.0, 1e-9) and found.source == 2
}

test "any point of a flat grid reads its distance from the nearest source" {
  mesh = sheared(12, each(0.0, 0.5, 3.0))
  field = mesh.distances_from([30, 140])
  var rng = random.new(1)
  for face in 0..mesh.faces().size {
    place = some_place(mesh, face, edit rng)
    lengths = [30, 140].map(source => (mesh.positions()[source] - point_at(mesh, place)).length())
    expect reading(field, place).distance.is_near(min(lengths[0], lengths[1]), 1e-6)
  }
}

test "a place that's off the mesh can't be read" {
  place =
    each<Place>(:vertex(4), :edge(2, 3, 0.5), :face(2, [1.0, 0.0, 0.0]), :face(0, [0.5, 0.5, 0.5]))
  expect fold().distances_from([2]).read_at(place) fails :bad_place
}
