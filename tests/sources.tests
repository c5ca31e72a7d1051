// Distances from places that needn't be vertices.

import geodesic { Place, Reading, SourceOffMesh }
import random
import vectors { vec3 }

import ./support/answers { expect_sound_reading, reading, reads, route }
import ./support/draws { some_place, some_places, some_sources }
import ./support/models { along_edges }
import ./support/paths { expect_unbroken, is_near, point_at, spellings }
import ./support/shapes { fold, fold_and_island, odd_mesh, spot_a, spot_b, spot_c }

test "distance spreads from inside a face" {
  field = fold().distances_from_places([spot_a])
  expect reading(field, spot_a).distance == 0.0
  for vertex, distance in [3.25.sqrt(), 3.25.sqrt(), 1.5, 5.5] {
    expect reads(field, :vertex(vertex), distance)
  }

  beside = Place.face(0, [0.4, 0.4, 0.2])
  expect reads(field, beside, 0.9) and route(field, beside).places == [beside, spot_a]

  over = route(field, spot_b)
  expect reads(field, spot_b, 3.5) and over.faces == [1, 0] and over.end() == spot_a
  expect is_near(over.points[1], vec3(1.0, 0.0, 0.0))
}

test "distance spreads from an edge into both faces, however it's written" {
  source = each<Place>(spot_c, :edge(1, 0, 0.75), :face(0, [0.75, 0.25, 0.0]))
  field = fold().distances_from_places([source])
  for vertex, distance in [0.5, 1.5, 9.25.sqrt(), 16.25.sqrt()] {
    expect reads(field, :vertex(vertex), distance)
  }

  expect reads(field, spot_a, 2.5.sqrt()) and reads(field, spot_b, 4.25.sqrt())
  expect route(field, spot_a).places == [spot_a, source] and route(field, spot_b).end() == source
  expect route(field, source).places == [source]
}

test "a source goes by its first index in the list" {
  field = fold().distances_from_places([spot_a, :vertex(3), spot_a])
  expect reads(field, spot_b, 2.0, 1) and field.nearest_source(3) == 1

  lower = Place.face(1, [0.375, 0.375, 0.25])
  expect reads(field, lower, 2.5, 0) and route(field, lower).end() == spot_a
}

test "a place that's written two ways is one source" {
  share = each(1..100)
  (fraction, rest) = (F64(share) / 100.0, F64(100 - share) / 100.0)
  sources: List<Place> = [
    :edge(0, 1, fraction),
    :edge(1, 0, rest),
    :face(1, [fraction, rest, 1.0 - fraction - rest]),
  ]
  field = fold().distances_from_places(sources)
  expect sources.all(source => field.read_at(source) == Reading { distance: 0.0, source: 0 })
  expect [0, 1, 2, 3].all(vertex => field.nearest_source(vertex) == 0)
}

test "a source counts even if it's nearest to no vertex" {
  field = fold().distances_from_places([
    :face(0, [0.8, 0.1, 0.1]),
    :face(0, [0.1, 0.8, 0.1]),
    :face(0, [0.1, 0.1, 0.8]),
    spot_a,
  ])
  expect [0, 1, 2, 3].all(vertex => field.nearest_source(vertex) != 3)

  beside = Place.face(0, [0.3, 0.3, 0.4])
  expect reads(field, beside, 0.3, 3) and route(field, beside).places == [beside, spot_a]
}

// The sources are at x = 0.3, 0.6 and 1, and each is 0.3 from the crease.
test "a source that's nearest to no vertex counts in the next face" {
  sources: List<Place> = [
    :face(0, [0.8, 0.1, 0.1]),
    :face(0, [0.65, 0.25, 0.1]),
    :face(0, [0.45, 0.45, 0.1]),
  ]
  field = fold().distances_from_places(sources)
  expect [0, 1, 2, 3].all(vertex => field.nearest_source(vertex) != 1)

  across = Place.face(1, [0.25, 0.65, 0.1])
  expect reads(field, across, 0.7, 1) and route(field, across).length.is_near(0.7, 1e-9)
}

test "a place on a piece with no source has no reading and no route" {
  field = fold_and_island().distances_from_places([spot_a])
  place = Place.face(2, [0.2, 0.3, 0.5])
  expect field.read_at(place) is none and field.route_from(place) is none
}

test "sources have to be on the mesh, and there has to be one" {
  expect fold().distances_from_places([]) fails :no_sources
  expect fold_and_island().distances_from_places([spot_a, :edge(2, 3, 0.5)]) fails SourceOffMesh {
    index: 1,
  }

  expect "{SourceOffMesh { index: 1 }}" == "the source at index 1 isn't on the mesh"
}

test "places that are all vertices give exactly the distances that those vertices do" (seed: u32) {
  mesh = odd_mesh(seed)
  sources = some_sources(mesh, seed)
  var rng = random.stream(seed, 2)
  places = sources.filter_map(source => rng.choice(spellings(mesh, :vertex(source))))
  (plain, field) = (mesh.distances_from(sources), mesh.distances_from_places(places))
  for vertex in 0..mesh.positions().size {
    expect field.distance(vertex) == plain.distance(vertex)
    if plain.nearest_source(vertex) is some(source) {
      expect field.nearest_source(vertex) == sources.find(source)
    }
  }
}

fn expect_sound_sources(seed: Int) {
  mesh = odd_mesh(seed)
  if mesh.faces().is_empty() { return }
  var rng = random.stream(seed, 2)
  sources = some_places(mesh, edit rng)
  field = mesh.distances_from_places(sources)

  // The plain model: straight from a source to a corner of its face, and then along edges.
  var limits = List.filled(mesh.positions().size, F64.infinity())
  for index, source in sources {
    point = point_at(mesh, source)
    for spelling in spellings(mesh, source) {
      expect field.read_at(spelling) is some(own) and own.distance == 0.0 and own.source <= index
      :face(face, _) = spelling else continue
      place = some_place(mesh, face, edit rng)
      expect reading(field, place).distance <= (point_at(mesh, place) - point).length() + 1e-12
      for corner in mesh.faces()[face] {
        first = (mesh.positions()[corner] - point).length()
        for vertex, rest in along_edges(mesh, [corner]) {
          limits[vertex] = min(limits[vertex], first + rest)
        }
      }
    }
  }

  for vertex, limit in limits {
    expect (field.distance(vertex) is not none) == limit.is_finite()
    distance = field.distance(vertex) else continue
    path = route(field, :vertex(vertex))
    expect_unbroken(mesh, path)
    end = point_at(mesh, sources[reading(field, :vertex(vertex)).source])
    expect is_near(point_at(mesh, path.end()), end)
    expect (end - mesh.positions()[vertex]).length() - 1e-6 <= distance <= limit + 1e-12
  }

  for _ in 0..4 {
    face = rng.below(mesh.faces().size)
    expect_sound_reading(
      mesh,
      field,
      face,
      some_place(mesh, face, edit rng),
      source => sources[source],
    )
  }
}

test "sources anywhere keep the rules on any mesh" (seed: u32) {
  set_time_limit(120s)
  expect_sound_sources(seed)
}
