import vectors { vec3 }

fn surface_of(faces: [[Int; 3]]) -> Surface {
  Surface.new(List.filled_by(5, i => vec3(F64(i), F64(i * i), 0.0)), faces)
}

const first_side = Side { face: 0, from: 0, to: 1, apex: 2 }

test "an edge is a border, a fold or a junction by how many faces have it" {
  expect surface_of([[0, 1, 2]]).beyond(first_side) == :border
  expect surface_of([[0, 1, 2], [1, 0, 3]]).beyond(first_side) is :fold(_)
  expect surface_of([[0, 1, 2], [1, 0, 3], [0, 1, 4]]).beyond(first_side) == :junction
}

test "a fold keeps the edge's direction, however the next face is wound" {
  surface = surface_of([[0, 1, 2], each([1, 0, 3], [0, 1, 3], [3, 0, 1])])
  expect surface.beyond(first_side) == :fold(Side { face: 1, from: 0, to: 1, apex: 3 })
}

test "a face that names a vertex twice doesn't block a fold" {
  expect surface_of([[0, 1, 2], [0, 0, 1], [1, 0, 3]]).beyond(first_side) is :fold(_)
}

test "an edge's neighbors are each of its other faces, once" {
  surface = surface_of([[0, 1, 2], [1, 0, 3], [2, 3, 4], [0, 1, 4]])
  expect surface.neighbors(first_side).map(next => next.side.face).sorted() == [1, 3]
}

test "a repeated face is a neighbor, but doesn't lead on" {
  surface = surface_of([[0, 1, 2], [2, 1, 0], [1, 0, 3], [3, 0, 1]])
  expect surface.neighbors(first_side).map(next => (next.side.face, next.leads_on)).sorted()
    == [(1, false), (2, true), (3, false)]
}

test "the rim of a double-sided face is a fold to a walk, and a dead end to distances" {
  surface = surface_of([[0, 1, 2], [2, 1, 0]])
  expect surface.beyond(first_side) is :fold(_) and surface.passage(first_side) == :dead_end
}

test "an edge of more than 64 faces is crowded, and still has all of its neighbors" {
  (count, passage) = each((1, Passage.dead_end), (2, :open), (64, :open), (65, :crowded))
  surface = surface_of(List.filled_by(count, face => [0, 1, 2 + face % 3]))
  expect surface.passage(first_side) == passage
  expect surface.neighbors(first_side).count() == count - 1
}

test "slivers and border faces take beams, but a face that's too thin to lay flat doesn't" {
  (height, is_closed, takes_beams) =
    each((1.0, true, false), (1.0, false, true), (0.2, true, true), (1e-10, false, false))
  tips = [vec3(1.0, 0.0, 0.0), vec3(0.0, height, 0.0), vec3(0.0, 0.0, 1.0)]
  faces = [[0, 1, 2], [0, 1, 3], [0, 2, 3], [1, 2, 3]]
  surface = Surface.new([vec3(0.0, 0.0, 0.0)] + tips[..], faces[..if is_closed { 4 } else { 1 }])
  expect surface.takes_beams[0] == takes_beams
}
