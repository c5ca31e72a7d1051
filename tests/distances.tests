import geodesic { Mesh }
import vectors { vec3 }

import ./support/draws { some_sources }
import ./support/models { along_edges }
import ./support/shapes { crushed, odd_mesh, square, straight_line }

test "distances keep the rules on any mesh" (seed: u32) {
  mesh = odd_mesh(seed)
  sources = some_sources(mesh, seed)
  field = mesh.distances_from(sources)
  for source in sources {
    expect field.distance(source) == 0.0 and field.nearest_source(source) == source
  }

  for vertex, limit in along_edges(mesh, sources) {
    expect (field.distance(vertex) is not none) == limit.is_finite()
    expect (field.nearest_source(vertex) is not none) == limit.is_finite()
    if field.distance(vertex) is some(distance) and field.nearest_source(vertex) is some(source) {
      expect sources.has(source) and along_edges(mesh, [source])[vertex].is_finite()
      expect straight_line(mesh, source, vertex) - 1e-6 <= distance <= limit
    }
  }
}

test "a piece with no source is unreachable, even where it touches one that has" {
  triangle = [vec3(0.0, 0.0, 0.0), vec3(3.0, 0.0, 0.0), vec3(0.0, 4.0, 0.0)]
  mesh = Mesh.new(List.filled_by(7, i => triangle[i % 3]), [[0, 1, 2], [3, 4, 5]])
  field = mesh.distances_from([1])
  expect List.filled_by(7, i => field.distance(i)) == [3.0, 0.0, 5.0, none, none, none, none]
}

test "distance passes between faces that share only a vertex" {
  tips = [vec3(-2.0, 0.0, 0.0), vec3(-2.0, 1.0, 0.0), vec3(0.0, 3.0, 0.0), vec3(1.0, 3.0, 0.0)]
  mesh =
    Mesh.new(List.filled_by(5, i => tips.get(i) else vec3(0.0, 0.0, 0.0)), [[0, 1, 4], [2, 3, 4]])
  expect mesh.distances_from([0]).distance(2) == 5.0
}

test "sources have to be vertices, and there has to be one" {
  expect square(1).distances_from([]) fails :no_sources
  expect square(1).distances_from([0, 4]) fails :bad_source(4)
  expect square(1).distances_from([-1]) fails :bad_source(-1)
}

// Laid flat, an edge of this mesh has no length, which once made its ends look right next to the
// corner.
test "an edge with no length isn't a way through space" {
  mesh = crushed(451300133)
  field = mesh.distances_from(some_sources(mesh, 451300133))
  for vertex in 0..mesh.positions().size {
    expect field.distance(vertex) is some(distance)
      and field.nearest_source(vertex) is some(source)
      and straight_line(mesh, source, vertex) - 1e-6 <= distance
  }
}
