// Draws the meshes, sources, places and limits that generated tests use.

import geodesic { Mesh, Place }
import random
import vectors { vec3 }

import ./shapes {
  cracked, globe, jittered_square, notched, odd_mesh, sheared, sheet, sphere, square, stretched,
}

// Many of these have edges that are long beside their neighbors.
pub fn some_mesh(seed: Int, edit rng: random.Rng) -> Mesh {
  match rng.below(8) {
    0 => odd_mesh(seed)
    1 => notched(jittered_square(12, seed))
    2 => sheared(12, 8.0 * rng.float() - 4.0)
    3 => stretched(sphere(3), vec3(1.0, 0.01 + rng.float(), 20.0 * rng.float()))
    4 => globe(3 + rng.below(20))
    5 => cracked(square(6), edit rng)
    // Its cells grow wider toward one side.
    6 => sheet(12, 12, (x, y) => vec3(1.7.pow(x), y, rng.float()))
    // A few of its vertices are at the tips of long spikes.
    else => sheet(12, 12, (x, y) => vec3(x, y, if rng.chance(0.1) { 30.0 } else { rng.float() }))
  }
}

// One to three vertices, which may repeat.
pub fn some_sources(mesh: Mesh, seed: Int) -> List<Int> {
  var rng = random.stream(seed, 1)
  List.filled_by(1 + rng.below(3), _ => rng.below(mesh.positions().size))
}

fn some_fraction(edit rng: random.Rng) -> F64 {
  if rng.chance(0.5) { rng.float() } else { F64(rng.below(3)) / 2.0 }
}

// A place of any kind on a face. It's often at the middle or the end of an edge.
pub fn some_place(mesh: Mesh, face: Int, edit rng: random.Rng) -> Place {
  (a, b) = (some_fraction(edit rng), some_fraction(edit rng))
  (corners, k) = (mesh.faces()[face], rng.below(3))
  match rng.below(3) {
    0 => :vertex(corners[k])
    1 => :edge(corners[k], corners[(k + 1) % 3], a)
    else => :face(face, [a * b, a * (1.0 - b), 1.0 - a])
  }
}

// One to six places, which often share a face. The mesh has to have one.
pub fn some_places(mesh: Mesh, edit rng: random.Rng) -> List<Place> {
  crowded = rng.below(mesh.faces().size)
  List.filled_by(1 + rng.below(6), _ => {
    face = if rng.chance(0.5) { crowded } else { rng.below(mesh.faces().size) }
    some_place(mesh, face, edit rng)
  })
}

// It's often exactly one of these distances, or a last digit short of it.
pub fn some_limit(distances: [F64], edit rng: random.Rng) -> F64 {
  distance = distances.sorted()[rng.below(1 + rng.below(distances.size))]
  distance * [1.0, 1.0, 1.0 - F64.epsilon(), rng.float(), 0.0][rng.below(5)]
}
