// A triangle mesh, and which of its faces meet at each vertex and each edge.
//
// Corner 3 * f + k is the kth corner of face f. It also stands for the side of f that's opposite.

part edges, proofs/surface

import vectors { Vec3 }

import ./problem { Problem }
import ./rules { face_count, has_three_vertices, is_joined_at }

// Lengths get squared, and this keeps the square of the longest route far from overflowing.
const max_coordinate = 1e100

// However short an edge is, an angle that's larger than this isn't put down to rounding.
const max_slack = 1e-4

// A sliver is at least this many times as long as it's thick.
const sliver_ratio = 4.0

// If a face's shortest side is less than this of its longest, laying it flat leaves that side too
// few digits, unless it has no length at all.
const least_side = 1e-9

// These are quicker to look up than to work out.
const next_corner = [1, 2, 0]
const previous_corner = [2, 0, 1]

// A face, seen from one of its edges. The other three fields are vertices, in any order, so nothing
// depends on which way a face is wound.
pub data Side { face: Int, from: Int, to: Int, apex: Int }

pub fn Side.vertices(self) -> [Int; 3] { [@from, @to, @apex] }

// Returns the edge's two vertices, the lower first.
pub fn Side.edge(self) -> (Int, Int) { (min(@from, @to), max(@from, @to)) }

pub type Surface {
  pub readonly positions: List<Vec3<F64>>,
  pub readonly faces: List<[Int; 3]>,
  pub readonly corners_at: List<List<Int>>,

  // The corners that are opposite the same edge form a ring, and this has the next of each.
  rings: List<Int>,

  // The passage over the edge that's opposite each corner.
  passages: List<Passage>,

  // Whether each face has the same vertices as an earlier one, as on a mesh that's double-sided.
  pub readonly is_repeat: List<Bool>,

  // Whether beams are carried over each face.
  pub readonly takes_beams: List<Bool> = [],

  // How far a vertex may be from where it belongs, as a fraction of its face's largest coordinate.
  // It's zero for the positions that the caller gave.
  precision: F64 = 0.0,
}
  claim lists_corners(@faces, @corners_at, 3 * @faces.size) and @corners_at.size == @positions.size
  claim keeps_to_edges(@faces, @rings) and skips_none(@faces, @rings)

// Whether the corners below a count are each listed at their own vertex, and nothing else is
// listed.
spec fn lists_corners(faces: [[Int; 3]], corners_at: [List<Int>], count: Int) -> Bool {
  count <= 3 * faces.size
    and (every corner in 0..count {
      0 <= faces[corner / 3][corner % 3] < corners_at.size
        and corners_at[faces[corner / 3][corner % 3]].has(corner)
    })
    and every vertex, corners in corners_at {
      every corner in corners {
        0 <= corner < count and faces[corner / 3][corner % 3] == vertex
      }
    }
}

// Whether each corner is linked to one that's opposite the same edge.
spec fn keeps_to_edges(faces: [[Int; 3]], rings: [Int]) -> Bool {
  rings.size == 3 * faces.size and every corner, next in rings {
    0 <= next < rings.size and edge_at(faces, next) == edge_at(faces, corner)
  }
}

// Whether each corner is linked to the next higher one in its ring, or else to the lowest.
spec fn skips_none(faces: [[Int; 3]], rings: [Int]) -> Bool {
  opaque
  every corner, next in rings {
    if is_linked(faces, corner) {
      is_linked(faces, next) and every other in 0..rings.size {
        if is_linked(faces, other) and edge_at(faces, other) == edge_at(faces, corner) {
          if corner < next { not corner < other < next } else { next <= other <= corner }
        }
      }
    } else {
      next == corner
    }
  }
}

spec fn is_linked(faces: [[Int; 3]], corner: Int) -> Bool {
  0 <= corner < 3 * faces.size and has_three_vertices(faces[corner / 3])
}

// The vertices that are opposite a corner, the lower first.
spec fn edge_at(faces: [[Int; 3]], corner: Int) -> (Int, Int) {
  [a, b, c] = faces.get(corner / 3) else return (0, 0)
  (from, to) = if corner % 3 == 0 { (b, c) } else if corner % 3 == 1 { (c, a) } else { (a, b) }
  (min(from, to), max(from, to))
}

// Whether a side's three vertices are those of its face.
pub spec fn Side.is_in(self, faces: [[Int; 3]]) -> Bool {
  [a, b, c] = faces.get(@face) else return false
  (@apex == a and ((@from == b and @to == c) or (@from == c and @to == b)))
    or (@apex == b and ((@from == c and @to == a) or (@from == a and @to == c)))
    or (@apex == c and ((@from == a and @to == b) or (@from == b and @to == a)))
}

// Whether two sides are the same, but for which way their edge goes.
pub spec fn Side.is_alike(self, other: Side) -> Bool {
  self == other or self == Side { ..other, from: other.to, to: other.from }
}

// Whether two sides are of the same face, and go around it the same way.
pub spec fn Side.is_a_turn_of(self, other: Side) -> Bool {
  @face == other.face
    and ((@from, @to, @apex) == (other.from, other.to, other.apex)
      or (@from, @to, @apex) == (other.to, other.apex, other.from)
      or (@from, @to, @apex) == (other.apex, other.from, other.to))
}

pub fn Surface.new(positions: [Vec3<F64>], faces: [[Int; 3]]) -> Surface fails Problem {
  claim if succeeds { result.faces == faces }

  if positions.find_where(position => not is_in_range(position)) is some(vertex) {
    fail :bad_position(vertex)
  }

  if faces.find_where(face => not face.all(vertex => 0 <= vertex < positions.size)) is some(face) {
    fail :bad_face(face)
  }

  var corners_at = List.filled(positions.size, List<Int>())
  for corner in 0..3 * faces.size { corners_at[faces[corner / 3][corner % 3]].push(corner) }

  rings = link_rings(faces)
  var surface = Surface {
    positions,
    faces,
    corners_at,
    passages: find_passages(faces, rings),
    is_repeat: find_repeats(faces, rings),
    rings,
  }

  surface.takes_beams = List.filled_by(faces.size, face => surface.suits_beams(face))
  surface
}

// The same faces, with their vertices at positions that are only known to this precision.
pub fn Surface.moved_to(self, take positions: List<Vec3<F64>>, precision: F64) -> Surface {
  require positions.size == @positions.size

  Surface {
    positions,
    faces: @faces,
    corners_at: @corners_at,
    rings: @rings,
    passages: @passages,
    is_repeat: @is_repeat,
    takes_beams: @takes_beams,
    precision,
  }
}

pub fn is_in_range(position: Vec3<F64>) -> Bool {
  [position.x, position.y, position.z].all(coordinate => coordinate.abs() <= max_coordinate)
}

fn link_rings(faces: [[Int; 3]]) -> List<Int> {
  claim keeps_to_edges(faces, result) and skips_none(faces, result)

  var rings = List.filled_by(3 * faces.size, corner => corner)
  corners = corners_by_edge(faces)
  for at in 1..corners.size {
    invariant keeps_to_edges(faces, rings) and is_linked_up_to(faces, corners, rings, at)

    if edge_opposite(faces, corners[at - 1]) == edge_opposite(faces, corners[at]) {
      rings.swap(corners[at - 1], corners[at])
    }
  }

  proof linking_skips_none(faces, corners, rings)
  rings
}

fn corners_by_edge(faces: [[Int; 3]]) -> List<Int> {
  claim is_sorted_by_edge(faces, result)

  // A face that names a vertex twice has no inside to cross. If it were linked, it would turn the
  // fold that it lies on into a junction.
  all = List.filled_by(3 * faces.size, corner => corner)
  var corners = all.filter(corner => not repeats_a_vertex(faces[corner / 3]))
  prove every j in 0..corners.size {
    every i in 0..j { corners[i] < corners[j] }
  }

  prove every corner in 0..3 * faces.size {
    if is_linked(faces, corner) { corners.has(all[corner]) }
  }

  corners.sort_by_int(corner => edge_opposite(faces, corner).1)
  prove every j in 0..corners.size {
    every i in 0..j {
      (edge_at(faces, corners[i]).1, corners[i]) < (edge_at(faces, corners[j]).1, corners[j])
    }
  }

  corners.sort_by_int(corner => edge_opposite(faces, corner).0)
  corners
}

fn find_repeats(faces: [[Int; 3]], rings: [Int]) -> List<Bool> {
  var is_repeat = List.filled(faces.size, false), seen = Set<List<Int>>()
  for face, vertices in faces {
    // Most faces have one other at their first edge, with another apex, and needn't be looked up.
    next = rings[3 * face]
    if rings[next] == 3 * face and faces[next / 3][next % 3] != vertices[0] { continue }
    is_repeat[face] = seen.has(vertices.sorted())
    seen.add(vertices.sorted())
  }

  is_repeat
}

// Beams go where a face's vertices say too little of the distances across it. That's so of a
// sliver, and of a face of any shape that can't be looked past. A coarse pipe or polygon has only
// those, with no vertex between one rim and the other.
fn Surface.suits_beams(self, face: Int) -> Bool {
  [a, b, c] = @faces[face]
  (u, v) = (@positions[b] - @positions[a], @positions[c] - @positions[a])
  (first, second, third) = (u.length_squared(), v.length_squared(), (v - u).length_squared())
  (least, most) = (min(first, min(second, third)), max(first, max(second, third)))
  is_too_thin_to_lay_flat = 0.0 < least <= least_side * least_side * most
  if is_too_thin_to_lay_flat { return false }

  is_sliver = (u.cross(v) * (sliver_ratio / most)).length_squared() <= 1.0
  is_sliver or @passages[3 * face..3 * face + 3].any(passage => passage is :dead_end | :crowded)
}

fn repeats_a_vertex(face: [Int; 3]) -> Bool {
  face[0] == face[1] or face[1] == face[2] or face[2] == face[0]
}

fn edge_opposite(faces: [[Int; 3]], corner: Int) -> (Int, Int) {
  claim result == edge_at(faces, corner)

  side_opposite(faces, corner).edge()
}

fn side_opposite(faces: [[Int; 3]], corner: Int) -> Side {
  (face, k) = (faces[corner / 3], corner % 3)
  Side { face: corner / 3, from: face[next_corner[k]], to: face[previous_corner[k]], apex: face[k] }
}

// Returns the side whose apex is at this corner.
pub fn Surface.side(self, corner: Int) -> Side {
  claim result.is_in(@faces) and result.face == corner / 3 and result.apex == @vertex(corner)

  side_opposite(@faces, corner)
}

pub fn Surface.has_vertex(self, vertex: Int) -> Bool { 0 <= vertex < @positions.size }

pub fn Surface.vertex(self, corner: Int) -> Int { @faces[corner / 3][corner % 3] }

pub fn other_corners(corner: Int) -> [Int; 2] {
  first = corner - corner % 3
  [first + (corner + 1) % 3, first + (corner + 2) % 3]
}

// Which of a face's three vertices this one is.
pub fn Surface.position_in(self, face: Int, vertex: Int) -> Int {
  @faces[face].find(vertex) else panic("the vertex is in the face")
}

pub fn Surface.corner(self, side: Side) -> Int {
  3 * side.face + @position_in(side.face, side.apex)
}

pub fn Surface.length(self, from: Int, to: Int) -> F64 {
  (@positions[to] - @positions[from]).length()
}

pub fn Surface.largest_coordinate(self, face: Int) -> F64 {
  [a, b, c] = @faces[face]
  @positions[a].abs().max(@positions[b].abs()).max(@positions[c].abs()).max_abs_component()
}

// How far a face's vertices may be from where they belong.
pub fn Surface.blur(self, face: Int) -> F64 {
  if @precision == 0.0 { 0.0 } else { @precision * @largest_coordinate(face) }
}

// The angle by which blur may have turned a side's edge.
pub fn Surface.slack(self, side: Side) -> F64 {
  blur = @blur(side.face)
  if blur == 0.0 { 0.0 } else { min(blur / @length(side.from, side.to), max_slack) }
}

pub fn Surface.coincide(self, a: Int, b: Int) -> Bool { @positions[a] == @positions[b] }
