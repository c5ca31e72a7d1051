// Compares distances with the true ones, on shapes where those are known.

import geodesic { Mesh }
import vectors { vec3 }

import ./support/shapes {
  great_circle, jittered_square, notched, sheared, sheet, sphere, square, straight_line,
}

// Returns the largest error of any vertex, as a fraction of its true distance.
fn worst_error(mesh: Mesh, sources: [Int], truth: fn(Int, Int) -> F64) -> F64 {
  field = mesh.distances_from(sources)
  var worst = 0.0
  for vertex in 0..mesh.positions().size {
    if sources.has(vertex) { continue }
    expected = sources.map(source => truth(source, vertex)).min() else panic("there's a source")
    distance = field.distance(vertex) else panic("the mesh is in one piece")
    worst = max(worst, (distance / expected - 1.0).abs())
  }

  worst
}

fn worst_flat_error(mesh: Mesh, sources: [Int]) -> F64 {
  worst_error(mesh, sources, (from, to) => straight_line(mesh, from, to))
}

test "distances on a flat grid are exact" {
  expect worst_flat_error(square(12), [each(0, 12, 84, 30)]) < 1e-9
}

// Every face here has an angle of 116 to 162 degrees.
test "distances are exact on a grid of wide angles" {
  expect worst_flat_error(sheared(12, each(0.5, 3.0, -3.3)), [each(0, 12, 84)]) < 1e-9
}

test "distances are close on an uneven flat mesh" {
  expect worst_flat_error(jittered_square(12, each(0..10)), [each(0, 84)]) < 0.02
}

test "the front goes around a notch, and never through it" {
  mesh = notched(sheared(12, each(0.0, 0.5, 3.0, -3.3)))
  (source, corner) = (12, 84)
  field = mesh.distances_from([source])
  for vertex in 0..169 {
    (x, y) = (vertex % 13, vertex / 13)
    distance = field.distance(vertex) else {
      expect x > 6 and y > 6
      continue
    }

    truth = if x + y > 12 and y > 6 {
      straight_line(mesh, source, corner) + straight_line(mesh, corner, vertex)
    } else {
      straight_line(mesh, source, vertex)
    }

    expect truth - 1e-9 <= distance <= 1.02 * truth
  }
}

test "folding a sheet doesn't change its distances" {
  pleated = sheet(12, 12, (x, y) => vec3(0.28 * x, y, 0.96 * x.floor_mod(2.0)))
  flat = square(12)
  expect worst_error(pleated, [30], (from, to) => straight_line(flat, from, to)) < 1e-9
}

test "the size of the mesh's unit makes no difference" {
  unit = each(1e-100, 1e98)
  expect worst_flat_error(sheet(12, 12, (x, y) => vec3(x, y, 0.0) * unit), [30]) < 1e-9
}

fn worst_sphere_error(halvings: Int, sources: [Int]) -> F64 {
  mesh = sphere(halvings)
  worst_error(mesh, sources, (a, b) => great_circle(mesh.positions()[a], mesh.positions()[b]))
}

// The error is about in proportion to the faces' size, and is worst at the far pole, where the
// front closes in from all sides.
test "distances on a sphere get closer as its faces get smaller" {
  expect worst_sphere_error(3, [each(0, 20)]) < 0.013
  expect worst_sphere_error(5, [each(0, 20)]) < 0.005
}

// Returns how much farther than the nearest source any vertex's recorded source is, as a fraction.
fn worst_choice(mesh: Mesh, sources: [Int], truth: fn(Int, Int) -> F64) -> F64 {
  field = mesh.distances_from(sources)
  var worst = 0.0
  for vertex in 0..mesh.positions().size {
    chosen = field.nearest_source(vertex) else panic("the mesh is in one piece")
    for source in sources {
      if chosen != vertex {
        worst = max(worst, truth(chosen, vertex) / truth(source, vertex) - 1.0)
      }
    }
  }

  worst
}

test "several sources on a flat grid each get the vertices that are nearest to them" {
  mesh = sheared(12, each(0.0, 3.0))
  sources = each([80, 83, 80], [3, 100, 160], [0, 15, 30])
  expect worst_flat_error(mesh, sources) < 1e-9
  expect worst_choice(mesh, sources, (from, to) => straight_line(mesh, from, to)) < 1e-9
}

// Each source's share is one vertex wide here, so nearly every edge lies between two of them.
test "distances from a whole border are as good as those from one vertex" {
  expect worst_flat_error(jittered_square(12, each(0..10)), List.filled_by(13, i => i)) < 0.02
}

test "several sources on a sphere each get the vertices that are nearest to them" {
  mesh = sphere(4)
  sources = List.filled_by(each(2, 5, 40), i => 25 * i)
  expect worst_sphere_error(4, sources) < 0.03
  expect worst_choice(
    mesh,
    sources,
    (a, b) => great_circle(mesh.positions()[a], mesh.positions()[b]),
  ) < 0.03
}

test "folding a sheet doesn't change its distances from several sources" {
  pleated = sheet(12, 12, (x, y) => vec3(0.28 * x, y, 0.96 * x.floor_mod(2.0)))
  flat = square(12)
  sources = each([80, 83, 80], [3, 100, 160], [0, 15, 30], [0, 14, 28])
  expect worst_error(pleated, sources, (from, to) => straight_line(flat, from, to)) < 1e-9
}

// The source is vertex 0, and the hole is the triangle 1, 2, 3. Vertex 4 is right behind it.
test "the front doesn't come in through a border" {
  points = [(0.0, -4.0), (0.0, -1.0), (-3.0, 0.0), (3.0, 0.0), (0.0, 4.0)]
  mesh = Mesh.new(points.map(((x, y)) => vec3(x, y, 0.0)), [[0, 1, 2], [0, 1, 3], [2, 3, 4]])
  expect mesh.distances_from([0]).distance(4) == 10.0
}

// Vertex 3 lies on the edge from 1 to 2, and a face with no area closes the crack.
test "the front crosses a face that has no area" {
  points = [(0.0, -1.0), (-5.0, 0.0), (5.0, 0.0), (0.0, 0.0), (0.0, 1.0)]
  faces = [[0, 1, 2], [1, 2, 3], [1, 3, 4], [3, 2, 4]]
  mesh = Mesh.new(points.map(((x, y)) => vec3(x, y, 0.0)), faces)
  expect worst_flat_error(mesh, [0]) < 1e-9
}
