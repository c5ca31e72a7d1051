// Spreads as far as a limit on meshes of about a million faces, and compares that with a whole
// spread.

import geodesic { Mesh, Place }

import ./support/rig { Wrong, check, fan, terrain, time_of, timed, with_time }

// The vertex at (350, 350) of a terrain of 700 by 700 cells, and a place beside it.
const middle = 350 + 350 * 701
const landmark = Place.face(2 * (350 + 350 * 700), [0.5, 0.3, 0.2])

fn try_grid(mesh: Mesh) {
  field = mesh.distances_near([middle], 10.02)
  listed = field.vertices()
  if listed.size != 317 or listed[0] != middle {
    fail Wrong { what: "the list should have 317 vertices, and begin with the source" }
  }

  rim = 356 + 358 * 701
  check("the distance", field.distance(rim), 10.0, 1e-9)
  check("the route's length", field.route_from(:vertex(rim))?.length, 10.0, 1e-9)

  all = timed("listing all of it", () => mesh.distances_near([middle], F64.infinity()).vertices())
  check("the list's size", F64(all.size), 701.0 * 701.0, 0.0)
}

// Also reads a place on each face that has a corner within the limit.
fn try_limit(name: Str, mesh: Mesh, source: Place, limit: F64) {
  Console.print("{name}, within {limit} of {source}")
  (whole, whole_time) = with_time(() => mesh.distances_from_places([source]))

  var count = 0
  near_time = time_of(5, () => {
    count = mesh.distances_near_places([source], limit).vertices().size
  })

  Console.print("  {count} vertices: {near_time}, against {whole_time} for a whole spread")
  if count < 100 or near_time > whole_time / 10 {
    fail Wrong { what: "hundreds of vertices should take under a tenth of the time of a spread" }
  }

  near = mesh.distances_near_places([source], limit)
  faces = List
    .filled_by(mesh.faces().size, face => face)
    .filter(face => mesh.faces()[face].any(vertex => near.distance(vertex) is not none))
  timed("{faces.size} readings", () => {
    for face in faces {
      place = Place.face(face, [0.5, 0.3, 0.2])
      expected = if whole.read_at(place) is some(found) and found.distance <= limit {
        found
      } else {
        none
      }

      if near.read_at(place) != expected {
        fail Wrong { what: "{place} reads differently with a limit" }
      }
    }
  })
}

fn main() {
  grid = terrain(700, (_, _) => 0.0)
  try_limit("a grid", grid, :vertex(middle), 10.02)
  try_grid(grid)

  hills = terrain(700, (x, y) => 20.0 * (x / 9.0).sin() * (y / 13.0).cos())
  try_limit("hills", hills, landmark, 15.0)

  // The tip is the last vertex that a spread comes to, and its faces are partly within the limit.
  spike = terrain(700, (x, y) => if (x, y) == (355.0, 350.0) { 1000.0 } else { 0.0 })
  try_limit("a grid with a spike", spike, landmark, 10.0)
  try_limit("a fan", fan(1_000_002), :vertex(500_000), 0.001)
}
