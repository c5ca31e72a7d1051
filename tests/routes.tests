import geodesic { Field, Mesh, Path }

import ./paths { expect_unbroken }
import ./shapes {
  great_circle, jittered_square, notched, odd_mesh, sheared, some_sources, sphere, square,
  straight_line,
}

fn route(field: Field, vertex: Int) -> Path {
  field.route_from(vertex) else panic("it's reachable")
}

test "routes keep the rules on any mesh" (seed: u32) {
  mesh = odd_mesh(seed)
  field = mesh.distances_from(some_sources(mesh, seed))
  for vertex in 0..mesh.positions().size {
    source = field.nearest_source(vertex) else {
      expect field.route_from(vertex) is none
      continue
    }

    path = route(field, vertex)
    expect_unbroken(mesh, path)
    expect path.places[0] == :vertex(vertex) and path.end() == :vertex(source)

    heights =
      path.places.filter_map(place => if place is :vertex(v) { field.distance(v) } else { none })
    expect heights.reversed().is_sorted()
  }
}

test "a route cuts across faces" {
  path = route(square(2).distances_from([0]), 5)
  expect path.faces == [3, 0]
  expect path.places[1] is :edge(_, _, fraction) and fraction.is_near(0.5, 1e-12)
  expect path.length.is_near(5.0.sqrt(), 1e-12)
}

test "the route from a source is a single point" {
  path = route(square(2).distances_from([4]), 4)
  expect path.places == [:vertex(4)] and path.faces.is_empty() and path.length == 0.0
}

// Returns the most by which any vertex's route is longer than it need be, as a fraction.
fn worst_detour(mesh: Mesh, sources: [Int], truth: fn(Int, Int) -> F64) -> F64 {
  field = mesh.distances_from(sources)
  var worst = 0.0
  for vertex in 0..mesh.positions().size {
    if sources.has(vertex) { continue }
    shortest = sources.map(source => truth(source, vertex)).min() else panic("there's a source")
    worst = max(worst, route(field, vertex).length / shortest - 1.0)
  }

  worst
}

test "routes on a flat grid are straight, however wide its angles" {
  mesh = sheared(12, each(0.0, 0.5, 3.0, -3.3))
  sources = each([0, 0], [84, 84], [80, 83], [3, 160])
  expect worst_detour(mesh, sources, (from, to) => straight_line(mesh, from, to)) < 1e-9
}

test "routes on an uneven flat mesh are nearly straight" {
  mesh = jittered_square(12, each(0..10))
  expect worst_detour(mesh, [each(0, 84)], (from, to) => straight_line(mesh, from, to)) < 0.02
}

test "routes on a sphere follow great circles" {
  mesh = sphere(4)
  truth = mesh.positions()
  expect worst_detour(mesh, [each(0, 20)], (a, b) => great_circle(truth[a], truth[b])) < 0.02
}

test "a route bends around a notch" {
  mesh = notched(square(12))
  path = route(mesh.distances_from([51]), 161)
  shortest = straight_line(mesh, 51, 84) + straight_line(mesh, 84, 161)
  expect path.places.has(:vertex(84)) and shortest - 1e-9 <= path.length < 1.02 * shortest
}
