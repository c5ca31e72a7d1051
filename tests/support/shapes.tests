// Meshes for the other tests.

import geodesic { Mesh, Place }
import math { pi, tau }
import random
import vectors { Vec3, vec3 }

// A sheet of columns by rows cells, each cut in two. Vertex x + y * (columns + 1) is at place(x,
// y).
pub fn sheet(columns: Int, rows: Int, place: fn(F64, F64) -> Vec3<F64>) -> Mesh {
  width = columns + 1
  positions = List.filled_by(width * (rows + 1), i => place(F64(i % width), F64(i / width)))
  var faces = List<[Int; 3]>()
  for y in 0..rows {
    for x in 0..columns {
      low = x + y * width
      faces.push([low, low + 1, low + width + 1])
      faces.push([low, low + width + 1, low + width])
    }
  }

  Mesh.new(positions, faces)
}

pub fn square(cells: Int) -> Mesh { sheet(cells, cells, (x, y) => vec3(x, y, 0.0)) }

pub fn sheared(cells: Int, shear: F64) -> Mesh {
  sheet(cells, cells, (x, y) => vec3(x + shear * y, y, 0.0))
}

// Cuts the last quarter from a sheet of 12 by 12 cells, which leaves an L that bends at vertex 84.
pub fn notched(mesh: Mesh) -> Mesh {
  Mesh.new(mesh.positions(), mesh.faces().filter(face => face.any(v => v % 13 < 6 or v / 13 < 6)))
}

// A unit square whose inner vertices are moved at random, as far as they can be without overlap.
pub fn jittered_square(cells: Int, seed: Int) -> Mesh {
  var rng = random.new(seed)
  last = F64(cells)
  sheet(cells, cells, (x, y) => {
    shift = vec3(rng.float() - 0.5, rng.float() - 0.5, 0.0) * 0.49
    (vec3(x, y, 0.0) + if 0.0 < x < last and 0.0 < y < last { shift } else { shift * 0.0 }) / last
  })
}

// Two faces, at a right angle along the edge from vertex 0 to vertex 1.
pub fn fold() -> Mesh {
  positions = [vec3(0.0, 0.0, 0.0), vec3(2.0, 0.0, 0.0), vec3(1.0, 3.0, 0.0), vec3(1.0, 0.0, 4.0)]
  Mesh.new(positions, [[0, 1, 2], [1, 0, 3]])
}

// The fold, and face 2, which nothing joins to it.
pub fn fold_and_island() -> Mesh {
  island = [vec3(9.0, 0.0, 0.0), vec3(10.0, 0.0, 0.0), vec3(9.0, 1.0, 0.0)]
  Mesh.new(fold().positions() + island, fold().faces() + [[4, 5, 6]])
}

// On the fold, these are at (1, 1.5, 0), (1, 0, 2) and (0.5, 0, 0).
pub const spot_a = Place.face(0, [0.25, 0.25, 0.5])
pub const spot_b = Place.face(1, [0.25, 0.25, 0.5])
pub const spot_c = Place.edge(0, 1, 0.25)

// A sheet whose last column is joined to its first. Vertex x + y * sides is at place(angle, y).
pub fn rolled(sides: Int, rows: Int, place: fn(F64, F64) -> Vec3<F64>) -> Mesh {
  positions = List.filled_by(
    sides * (rows + 1),
    i => place(tau * F64(i % sides) / F64(sides), F64(i / sides)),
  )
  var faces = List<[Int; 3]>()
  for low in 0..sides * rows {
    next = low - low % sides + (low + 1) % sides
    faces.extend([[low, next, next + sides], [low, next + sides, low + sides]])
  }

  Mesh.new(positions, faces)
}

// A tube of radius 1 around the z axis, which is open at 0 and at 1.
pub fn tube(sides: Int) -> Mesh {
  rolled(sides, 1, (angle, z) => vec3(angle.cos(), angle.sin(), z))
}

// The same with any length, and cut into rings.
pub fn pipe(sides: Int, rings: Int, length: F64) -> Mesh {
  rolled(sides, rings, (angle, ring) => vec3(angle.cos(), angle.sin(), length * ring / F64(rings)))
}

// A flat disk of radius 1, which is cut into a fan from vertex 0 of its rim.
pub fn disk(sides: Int) -> Mesh {
  rim = tube(sides)
  Mesh.new(rim.positions()[..sides], List.filled_by(sides - 2, face => [0, face + 1, face + 2]))
}

// A sphere of radius 1 that's cut along meridians and parallels. Each meridian has its own vertex
// at each pole.
pub fn globe(meridians: Int) -> Mesh {
  rolled(meridians, 8, (angle, row) => {
    down = pi * row / 8.0
    vec3(down.sin() * angle.cos(), down.sin() * angle.sin(), down.cos())
  })
}

// Cuts each face into four, this many times over. The vertices that were there keep their numbers.
fn subdivided(mesh: Mesh, times: Int, between: fn(Vec3<F64>, Vec3<F64>) -> Vec3<F64>) -> Mesh {
  var positions = copy mesh.positions(), faces = copy mesh.faces()
  for _ in 0..times {
    var middles = Map<(Int, Int), Int>(), smaller = List<[Int; 3]>()
    for face in faces {
      var middle = [0; 3]
      for k in 0..3 {
        (a, b) = (face[k], face[(k + 1) % 3])
        middle[k] = middles.get_or_insert((min(a, b), max(a, b)), positions.size)
        if middle[k] == positions.size { positions.push(between(positions[a], positions[b])) }
      }

      smaller.push(middle)
      for k in 0..3 { smaller.push([face[k], middle[k], middle[(k + 2) % 3]]) }
    }

    faces = smaller
  }

  Mesh.new(positions, faces)
}

// The same shape, with each edge halved this many times.
pub fn refined(mesh: Mesh, halvings: Int) -> Mesh {
  subdivided(mesh, halvings, (a, b) => (a + b) / 2.0)
}

// Its vertices are 1 from the origin along each axis. Vertex 0 is at (1, 0, 0).
pub fn octahedron() -> Mesh {
  axes = [vec3(1.0, 0.0, 0.0), vec3(0.0, 1.0, 0.0), vec3(0.0, 0.0, 1.0)]
  faces = List.filled_by(8, octant => [octant % 2, 2 + octant / 2 % 2, 4 + octant / 4])
  Mesh.new(axes.flat_map(axis => [axis, -axis]), faces)
}

// A sphere of radius 1, made by halving an octahedron's edges.
pub fn sphere(halvings: Int) -> Mesh {
  subdivided(octahedron(), halvings, (a, b) => (a + b).normalize_or_zero())
}

pub fn stretched(mesh: Mesh, scale: Vec3<F64>) -> Mesh {
  Mesh.new(mesh.positions().map(position => position * scale), mesh.faces())
}

pub fn shifted(mesh: Mesh, offset: Vec3<F64>) -> Mesh {
  Mesh.new(mesh.positions().map(position => position + offset), mesh.faces())
}

// The same shape with each face given again, for its other side.
pub fn doubled(mesh: Mesh) -> Mesh {
  Mesh.new(mesh.positions(), mesh.faces() + mesh.faces().map(([a, b, c]) => [c, b, a]))
}

// A unit cube. The bits of a vertex's number are its x, y and z.
pub fn cube() -> Mesh {
  var faces = List<[Int; 3]>()
  for (axis, u, v) in [(1, 2, 4), (2, 4, 1), (4, 1, 2)] {
    for low in [0, axis] {
      faces.extend([[low, low + u, low + u + v], [low, low + u + v, low + v]])
    }
  }

  Mesh.new(List.filled_by(8, i => vec3(F64(i % 2), F64(i / 2 % 2), F64(i / 4))), faces)
}

pub fn great_circle(a: Vec3<F64>, b: Vec3<F64>) -> F64 { a.cross(b).length().atan2(a.dot(b)) }

// A small mesh that's as bad as a caller's can be. Its vertices are on a coarse lattice, so they
// often coincide or line up. It has loose pieces, junctions, repeated faces and faces with no area.
pub fn tangle(seed: Int) -> Mesh {
  var rng = random.new(seed)
  span = 2 + rng.below(3)
  positions = List.filled_by(3 + rng.below(10), _ => {
    vec3(F64(rng.below(span)), F64(rng.below(span)), F64(rng.below(2)))
  })

  count = positions.size
  faces = List.filled_by(rng.below(16), _ => [rng.below(count), rng.below(count), rng.below(count)])
  Mesh.new(positions, faces)
}

// A sheet that's crumpled through itself, with holes, and with its faces wound at random. Half of
// these have their vertices on a lattice.
pub fn rag(seed: Int) -> Mesh {
  var rng = random.new(seed)
  roughness = 3.0 * rng.float()
  is_on_lattice = rng.chance(0.5)
  whole = sheet(1 + rng.below(7), 1 + rng.below(7), (x, y) => {
    position = vec3(x, y, 0.0) + vec3(rng.float(), rng.float(), rng.float()) * roughness
    if is_on_lattice { position.map(n => n.floor()) } else { position }
  })

  holes = 0.3 * F64(rng.below(2))
  var faces = whole.faces().filter(_ => not rng.chance(holes))
  for edit face in faces { rng.shuffle(edit face) }
  Mesh.new(whole.positions(), faces)
}

// A closed surface whose vertices are on a coarse lattice, which may be only a line or a plane.
// Half are skewed, so that faces which had no area have a rounding error's worth.
pub fn crushed(seed: Int) -> Mesh {
  var rng = random.new(seed)
  whole = if rng.chance(0.3) { cube() } else { sphere(rng.below(2)) }
  (x, y, z) = (2 + rng.below(3), 1 + rng.below(3), 1 + rng.below(2))
  skew = vec3(rng.float(), rng.float(), rng.float()) * F64(rng.below(2))
  positions = whole.positions().map(_ => {
    position = vec3(F64(rng.below(x)), F64(rng.below(y)), F64(rng.below(z)))
    position + skew * (position.x + 0.1)
  })

  Mesh.new(positions, whole.faces())
}

// The same shape, with some faces cut in two at the middle or an end of an edge. A face with no
// area closes each crack, and a few that name a vertex twice are thrown in.
pub fn cracked(mesh: Mesh, edit rng: random.Rng) -> Mesh {
  var positions = copy mesh.positions(), faces = copy mesh.faces()
  for _ in 0..mesh.faces().size {
    face = rng.below(faces.size)
    rng.shuffle(edit faces[face])
    [a, b, c] = faces[face]
    cut = positions.size
    (from, to) = (positions[a], positions[b])
    positions.push([from, (from + to) / 2.0, to][rng.below(3)])
    faces[face] = [a, cut, c]
    faces.extend([[cut, b, c], [a, b, cut]])
  }

  for _ in 0..rng.below(3) {
    [a, b, _] = faces[rng.below(faces.size)]
    faces.push([a, b, b])
  }

  Mesh.new(positions, faces)
}

// The same shape, with vertices moved by a few last digits off others that they're joined to and
// that were at exactly the same point. At least one stays where it was, which may be any of them.
pub fn nudged(mesh: Mesh, edit rng: random.Rng) -> Mesh {
  var positions = copy mesh.positions(), faces = copy mesh.faces()
  rng.shuffle(edit faces)
  for face in faces {
    (from, to) = (face[rng.below(3)], face[rng.below(3)])
    if from == to or positions[from] != positions[to] { continue }
    if positions[from] != mesh.positions()[from] { continue }

    // Near the origin, an error is left over from larger numbers.
    digit = F64.epsilon() * max(positions[to].max_abs_component(), 0.01)
    positions[to] = positions[to].map(coordinate => coordinate + digit * F64(rng.below(9) - 4))
  }

  Mesh.new(positions, mesh.faces())
}

pub fn odd_mesh(seed: Int) -> Mesh {
  match seed % 3 {
    0 => tangle(seed)
    1 => rag(seed)
    else => crushed(seed)
  }
}

pub fn straight_line(mesh: Mesh, from: Int, to: Int) -> F64 {
  (mesh.positions()[to] - mesh.positions()[from]).length()
}

// Faces 0 and 1 lie flat, and face 2 stands on the edge between them.
pub fn plate_with_fin() -> Mesh {
  spine = [vec3(-10.0, 0.0, 0.0), vec3(10.0, 0.0, 0.0)]
  tips = [vec3(0.0, 1.0, 0.0), vec3(0.0, -1.0, 0.0), vec3(0.0, 0.0, 1.0)]
  Mesh.new(spine[..] + tips, [[0, 1, 2], [1, 0, 3], [0, 1, 4]])
}

// A usual height for a vertex that wasn't measured.
pub const no_data = -3.4028235e38

pub fn with_vertex_at(mesh: Mesh, vertex: Int, position: Vec3<F64>) -> Mesh {
  var positions = copy mesh.positions()
  positions[vertex] = position
  Mesh.new(positions, mesh.faces())
}
