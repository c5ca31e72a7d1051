// A copy of the part of a surface that's near two places, with its own vertex and face numbers.

import vectors { Vec3 }

import ./closest { closest_on }
import ./path { Path }
import ./place { Place, position_of, spots_at }
import ./rules { face_has_its_edges, is_sound, is_unbroken }
import ./surface { Surface }

pub type Patch {
  pub readonly surface: Surface,

  // The whole surface's numbers for them. They're in order, so a place in its simplest form stays
  // so.
  faces: List<Int>,
  vertices: List<Int>,

  // No route between the two places that leaves the patch is shorter than this.
  pub readonly reach: F64,
}

// Copies each face that a route of this length could cross, from a place to a point, and the ring
// of faces around those. Returns none if that's more faces than the limit.
pub fn Patch.new(
  whole: Surface,
  start: Place,
  end: Vec3<F64>,
  length: F64,
  max_faces: Int,
) -> Patch? {
  claim if result is some(patch) { patch.is_cut_from(whole.faces) }

  origin = position_of(whole, start)
  var pending = spots_at(whole, start).map(spot => spot.side.face)
  var faces = Set.of(pending), opened = Set<Int>(), reach = F64.infinity()
  while pending.pop() is some(face) {
    if faces.size > max_faces { return none }
    least = closest_on(whole, face, origin).gap + closest_on(whole, face, end).gap
    if least > length {
      reach = min(reach, least)
      continue
    }

    for vertex in whole.faces[face] {
      if opened.has(vertex) { continue }
      opened.add(vertex)
      for corner in whole.corners_at[vertex] {
        if faces.has(corner / 3) { continue }
        faces.add(corner / 3)
        pending.push(corner / 3)
      }
    }
  }

  copied(whole, faces.keys().sorted(), reach)
}

fn copied(whole: Surface, take faces: List<Int>, reach: F64) -> Patch {
  claim result.is_cut_from(whole.faces)

  var vertices = faces.flat_map(face => whole.faces[face]).sorted()
  vertices.dedup()
  triangles = faces.map(face => {
    [a, b, c] = whole.faces[face]
    [number_in(vertices, a), number_in(vertices, b), number_in(vertices, c)]
  })

  surface = Surface.new(vertices.map(vertex => whole.positions[vertex]), triangles) catch _ {
    panic("part of a surface is a surface")
  }

  Patch { surface, faces, vertices, reach }
}

fn number_in(ordered: [Int], wanted: Int) -> Int {
  find_in(ordered, wanted) else panic("it's in the patch")
}

fn find_in(ordered: [Int], wanted: Int) -> Int? {
  claim if result is some(at) { ordered.get(at) == wanted }

  at = ordered.partition_point(each => each < wanted)
  if ordered.get(at) == wanted { at } else { none }
}

// Returns the patch's name for a place on the whole surface, or none if it isn't on the patch.
pub fn Patch.own_place(self, whole: Surface, place: Place) -> Place? {
  proved require @is_cut_from(whole.faces), is_sound(whole.faces, place)

  claim if result is some(own) { is_sound(@surface.faces, own) and @renames(own, place) }

  spots = spots_at(whole, place)
  spot = try spots.first_where(each => find_in(@faces, each.side.face) is not none)
  face = number_in(@faces, spot.side.face)
  proof face_has_its_edges(@surface.faces, face)
  prove every k in 0..3 {
    find_in(@vertices, whole.faces[spot.side.face][k]) == @surface.faces[face][k]
  }

  match place {
    :vertex(vertex) => :vertex(number_in(@vertices, vertex))
    :edge(from, to, fraction) =>
      :edge(number_in(@vertices, from), number_in(@vertices, to), fraction)
    :face(_, weights) => :face(face, weights)
  }
}

fn Patch.whole_place(self, place: Place) -> Place {
  claim @renames(place, result)

  match place {
    :vertex(vertex) => :vertex(@vertices[vertex])
    :edge(from, to, fraction) => :edge(@vertices[from], @vertices[to], fraction)
    :face(face, weights) => :face(@faces[face], weights)
  }
}

// Takes a path on the patch, and returns it in the whole surface's numbers.
pub fn Patch.whole_path(self, whole: Surface, own: Path) -> Path {
  proved require @is_cut_from(whole.faces), is_unbroken(@surface.faces, own)

  claim is_unbroken(whole.faces, result)
  claim @renames(own.places[0], result.places[0]) and @renames(own.end(), result.end())

  var route = path.start_at(whole, @whole_place(own.places[0]))
  for at, face in own.faces {
    invariant is_unbroken(whole.faces, route)
    invariant @renames(own.places[0], route.places[0]) and @renames(own.places[at], route.end())

    path.extend(edit route, whole, @faces[face], @whole_place(own.places[at + 1]))
  }

  route
}

// The claims above are written in these terms.

// Whether each face has the same vertices as the one that it's a copy of.
pub spec fn Patch.is_cut_from(self, whole: [[Int; 3]]) -> Bool {
  @surface.faces.size == @faces.size and every own, face in @faces {
    0 <= face < whole.size and every k in 0..3 {
      (copied_vertex, vertex) = (@surface.faces[own][k], whole[face][k])
      @vertices.get(copied_vertex) == vertex and find_in(@vertices, vertex) == copied_vertex
    }
  }
}

// Whether a place on the patch is this one on the whole surface.
pub spec fn Patch.renames(self, own: Place, whole: Place) -> Bool {
  match own {
    :vertex(vertex) => whole is :vertex(same) and @vertices.get(vertex) == same
    :edge(from, to, fraction) => whole is :edge(a, b, same)
      and @vertices.get(from) == a
      and @vertices.get(to) == b
      and identical(fraction, same)
    :face(face, weights) =>
      whole is :face(number, same) and @faces.get(face) == number and identical(weights, same)
  }
}
