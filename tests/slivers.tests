// Distances and routes among long thin faces, as on parts from a CAD program.

import geodesic { Field, Mesh, Place }
import math { pi }

import ./reading { reading }
import ./shapes { disk, pipe }

fn expect_way(field: Field, start: Place, length: F64, end: Place) {
  expect reading(field, start).distance.is_near(length, 1e-6) and reading(field, start).source == 0
  expect field.route_from(start) is some(route)
    and route.length.is_near(length, 1e-6)
    and route.end() == end
}

test "a place on a pipe gets the source that's level with it" {
  sides = each(128, 1024)
  (mesh, turn) = (pipe(sides, 1, 100.0), 3 * sides / 8)
  (near, far) = (Place.edge(0, sides, 0.25), Place.edge(0, sides, 0.6))
  place = Place.edge(turn, sides + turn, 0.25)
  truth = 2.0 * F64(turn) * (pi / F64(sides)).sin()
  expect_way(mesh.distances_from_places([near, far]), place, truth, near)
  expect_way(mesh.distances_from_places([near]), place, truth, near)
  expect mesh.distances_near_places([near], 3.0).read_at(place)
    == mesh.distances_from_places([near]).read_at(place)
}

test "distance goes straight across a disk that's cut into a fan" {
  (mesh, source) = (disk(1024), Place.edge(0, 128, 0.5))
  expect_way(mesh.distances_from_places([source]), :vertex(65), 0.076349, source)
  expect mesh.distances_near_places([source], 0.2).vertices().size == 63
}
