import geodesic { Mesh, Place, Problem }
import vectors { vec3 }

const corners = [vec3(0.0, 0.0, 0.0), vec3(1.0, 0.0, 0.0), vec3(0.0, 1.0, 0.0)]

test "a mesh keeps what it was given" {
  mesh = Mesh.new(corners, [[2, 0, 1]])
  expect mesh.positions() == corners[..] and mesh.faces() == [[2, 0, 1]]
}

test "a mesh may be empty" { expect Mesh.new([], []).positions().is_empty() }

test "a face has to name vertices that exist" {
  expect Mesh.new(corners, [[0, 1, 2], [0, each(-1, 3, Int.max_value()), 2]]) fails :bad_face(1)
}

test "a coordinate has to be a number that can be squared" {
  bad = each(F64.nan(), F64.infinity(), -2e100)
  position = each(vec3(bad, 0.0, 0.0), vec3(0.0, bad, 0.0), vec3(0.0, 0.0, bad))
  expect Mesh.new([corners[0], position], []) fails :bad_position(1)
}

test "a place can be printed" {
  places: List<Place> = [:vertex(3), :edge(1, 0, 0.5), :face(2, [0.5, 0.25, 0.25])]
  expect "{places}" == "[vertex 3, edge 1-0 at 0.5, face 2 at (0.5, 0.25, 0.25)]"
}

test "a problem says which vertex or face is at fault" {
  expect "{Problem.bad_position(7)}"
    == "vertex 7 has a coordinate that isn't between -1e100 and 1e100"
  expect "{Problem.bad_face(2)}" == "face 2 names a vertex that the mesh doesn't have"
  expect "{Problem.bad_source(-1)}" == "source -1 isn't a vertex of the mesh"
}
