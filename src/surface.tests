import vectors { vec3 }

fn surface_of(faces: [[Int; 3]]) -> Surface {
  Surface.new(List.filled_by(5, i => vec3(F64(i), F64(i * i), 0.0)), faces)
}

const first_side = Side { face: 0, from: 0, to: 1, apex: 2 }

test "an edge is a border, a fold or a junction by how many faces have it" {
  expect surface_of([[0, 1, 2]]).beyond(first_side) == :border
  expect surface_of([[0, 1, 2], [1, 0, 3]]).beyond(first_side) is :fold(_)
  expect surface_of([[0, 1, 2], [1, 0, 3], [0, 1, 4]]).beyond(first_side) == :junction
}

test "a fold keeps the edge's direction, however the next face is wound" {
  surface = surface_of([[0, 1, 2], each([1, 0, 3], [0, 1, 3], [3, 0, 1])])
  expect surface.beyond(first_side) == :fold(Side { face: 1, from: 0, to: 1, apex: 3 })
}

test "a face that names a vertex twice doesn't block a fold" {
  expect surface_of([[0, 1, 2], [0, 0, 1], [1, 0, 3]]).beyond(first_side) is :fold(_)
}

test "going around an edge visits each of its faces once" {
  surface = surface_of([[0, 1, 2], [1, 0, 3], [2, 3, 4], [0, 1, 4]])
  second = surface.next_around(first_side)
  third = surface.next_around(second)
  expect [second.face, third.face].sorted() == [1, 3]
  expect surface.next_around(third) == first_side
}
