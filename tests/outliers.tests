// Walks on meshes that have a vertex far from the rest, as a height map's "no data" value gives.

import geodesic { Mesh }
import vectors { Vec3, vec3 }

import ./shapes { square }
import ./twins { expect_end }

const no_data = -3.4028235e38

fn with_vertex_at(mesh: Mesh, vertex: Int, position: Vec3<F64>) -> Mesh {
  var positions = copy mesh.positions()
  positions[vertex] = position
  Mesh.new(positions, mesh.faces())
}

test "a corner with no data doesn't stop a walk elsewhere" {
  mesh = with_vertex_at(square(10), 120, vec3(10.0, 10.0, each(no_data, -1e14, 1e100)))
  walk = mesh.walk(:vertex(12), vec3(1.0, 0.0, 0.0), 3.0)
  expect_end(walk, :finished, vec3(4.0, 1.0, 0.0), 3.0)
}

test "a walk goes past a vertex with no data, to the border" {
  mesh = with_vertex_at(square(10), 60, vec3(5.0, 5.0, no_data))
  walk = mesh.walk(:edge(34, 45, 0.5), vec3(1.0, 0.0, 0.0), 20.0)
  expect_end(walk, :border, vec3(10.0, 3.5, 0.0), 9.0)
}
