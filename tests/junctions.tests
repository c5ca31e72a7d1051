// Distances and routes over edges that have three or more faces.

import geodesic { Mesh }
import vectors { vec3 }

import ./shapes { doubled, sheared }

fn plate_with_fin() -> Mesh {
  spine = [vec3(-10.0, 0.0, 0.0), vec3(10.0, 0.0, 0.0)]
  tips = [vec3(0.0, 1.0, 0.0), vec3(0.0, -1.0, 0.0), vec3(0.0, 0.0, 1.0)]
  Mesh.new(spine[..] + tips, [[0, 1, 2], [1, 0, 3], [0, 1, 4]])
}

test "distance goes straight past a fin, and up it" {
  (mesh, vertex) = (plate_with_fin(), each(3, 4))
  expect mesh.distances_from([2]).distance(vertex) is some(found) and found.is_near(2.0, 1e-9)
  expect mesh.distances_near([2], 5.0).vertices().sorted() == [2, 3, 4]
  expect mesh.distances_from([2, 0]).nearest_source(vertex) == 2
}

test "a sheet with each face given twice is measured exactly" {
  mesh = doubled(sheared(20, 3.0))
  field = mesh.distances_from([220])
  expect field.distance(274) is some(found) and found.is_near(3.0, 1e-9)
  expect field.route_from(:vertex(274)) is some(route) and route.length.is_near(3.0, 1e-9)
  expect mesh.distances_near([220], 5.01).vertices().size == 63
}
