// Meshes for the other tests.

import geodesic { Mesh }
import random
import vectors { Vec3, vec3 }

// A sheet of columns by rows cells, each cut in two. Vertex x + y * (columns + 1) is at place(x,
// y).
pub fn sheet(columns: Int, rows: Int, place: fn(F64, F64) -> Vec3<F64>) -> Mesh {
  width = columns + 1
  positions = List.filled_by(width * (rows + 1), i => place(F64(i % width), F64(i / width)))
  var faces = List<[Int; 3]>()
  for y in 0..rows {
    for x in 0..columns {
      low = x + y * width
      faces.push([low, low + 1, low + width + 1])
      faces.push([low, low + width + 1, low + width])
    }
  }

  Mesh.new(positions, faces)
}

pub fn square(cells: Int) -> Mesh { sheet(cells, cells, (x, y) => vec3(x, y, 0.0)) }

// A small mesh that's as bad as a caller's can be. Its vertices are on a coarse lattice, so they
// often coincide or line up. It has loose pieces, junctions, repeated faces and faces with no area.
pub fn tangle(seed: Int) -> Mesh {
  var rng = random.new(seed)
  span = 2 + rng.below(3)
  positions = List.filled_by(3 + rng.below(10), _ => {
    vec3(F64(rng.below(span)), F64(rng.below(span)), F64(rng.below(2)))
  })

  count = positions.size
  faces = List.filled_by(rng.below(16), _ => [rng.below(count), rng.below(count), rng.below(count)])
  Mesh.new(positions, faces)
}

// A sheet that's crumpled through itself, with holes, and with its faces wound at random. Half of
// these have their vertices on a lattice.
pub fn rag(seed: Int) -> Mesh {
  var rng = random.new(seed)
  roughness = 3.0 * rng.float()
  is_on_lattice = rng.chance(0.5)
  whole = sheet(1 + rng.below(7), 1 + rng.below(7), (x, y) => {
    position = vec3(x, y, 0.0) + vec3(rng.float(), rng.float(), rng.float()) * roughness
    if is_on_lattice { position.map(n => n.floor()) } else { position }
  })

  holes = 0.3 * F64(rng.below(2))
  var faces = whole.faces().filter(_ => not rng.chance(holes))
  for edit face in faces { rng.shuffle(edit face) }
  Mesh.new(whole.positions(), faces)
}

pub fn odd_mesh(seed: Int) -> Mesh {
  if seed % 2 == 0 { tangle(seed) } else { rag(seed) }
}

// One to three vertices, which may repeat.
pub fn some_sources(mesh: Mesh, seed: Int) -> List<Int> {
  var rng = random.stream(seed, 1)
  List.filled_by(1 + rng.below(3), _ => rng.below(mesh.positions().size))
}

pub fn straight_line(mesh: Mesh, from: Int, to: Int) -> F64 {
  (mesh.positions()[to] - mesh.positions()[from]).length()
}
