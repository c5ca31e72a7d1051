// Routes from one place to another.

import geodesic { Mesh, Path }
import random
import vectors { Vec3, vec3 }

import ./support/draws { some_place }
import ./support/paths { expect_unbroken, is_near, point_at }
import ./support/shapes { fold_and_island, odd_mesh, sheet, spot_a, spot_b, square }

fn between(mesh: Mesh, from: Vec3<F64>, to: Vec3<F64>) -> Path {
  finder = mesh.finder()
  ends = [from, to].filter_map(point => finder.closest(point)?.place)
  route = mesh.route_between(ends[0], ends[1]) else panic("they're joined")
  expect_unbroken(mesh, route)
  expect route.places[0] == ends[0] and route.end() == ends[1]
  route
}

test "a route goes from the first place to the second, if anything joins them" {
  mesh = fold_and_island()
  over = mesh.route_between(spot_a, spot_b) else panic("they're joined")
  expect over.length.is_near(3.5, 1e-9) and over.places[0] == spot_a and over.end() == spot_b
  expect mesh.route_between(spot_a, spot_a) is some(still)
    and still.length == 0.0
    and still.places == [spot_a]
  expect mesh.route_between(spot_a, :face(2, [0.2, 0.3, 0.5])) is none
}

test "both ends have to be on the mesh" {
  expect fold_and_island().route_between(spot_a, :edge(2, 3, 0.5)) fails :bad_place
  expect fold_and_island().route_between(:vertex(7), spot_a) fails :bad_place
}

test "a route goes round a hole by the nearer side" {
  whole = square(3)
  mesh = Mesh.new(whole.positions(), whole.faces()[..8] + whole.faces()[10..])
  route = between(mesh, vec3(0.5, 1.25, 0.0), vec3(2.5, 1.25, 0.0))
  expect route.places.has(:vertex(5)) and route.places.has(:vertex(6))
  expect route.length.is_near(1.0 + 1.25.sqrt(), 1e-9)
}

// The sheet is doubled over along x = 30, and its two halves all but touch.
test "places that are close in space may be far apart on the surface" {
  mesh = sheet(60, 60, (x, y) => vec3((x - 30.0).abs(), y, 1e-6 * (x - 30.0)))
  depth = each(0.5, 2.5, 25.5)
  route = between(mesh, vec3(depth, 30.25, -1e-3), vec3(depth, 30.25, 1e-3))
  expect 2.0 * depth - 1e-6 <= route.length <= 2.02 * depth
}

// The same mesh, with so many faces on a piece of their own that the rest is a small part of it.
fn padded(mesh: Mesh) -> Mesh {
  spare = mesh.positions().size
  padding = List.filled(20 * mesh.faces().size, [spare, spare, spare])
  Mesh.new(mesh.positions() + [vec3(0.0, 0.0, 0.0)], mesh.faces() + padding)
}

test "routes between places keep the rules on any mesh" (seed: u32) {
  set_time_limit(120s)
  var rng = random.stream(seed, 2)
  plain = odd_mesh(seed)
  (mesh, count) = (if rng.chance(0.2) { plain } else { padded(plain) }, plain.faces().size)
  for _ in 0..min(count, 4) {
    from = some_place(mesh, rng.below(count), edit rng)
    to = some_place(mesh, rng.below(count), edit rng)
    found = mesh.route_between(from, to)
    expect (found is none) == (plain.distances_from_places([to]).read_at(from) is none)
    route = found else continue
    expect_unbroken(mesh, route)
    expect is_near(route.points[0], point_at(mesh, from))
    expect is_near(point_at(mesh, route.end()), point_at(mesh, to))
  }
}
