// Meshes and checks that the scripts share.

import geodesic { Mesh, Place, Problem }
import math { tau }
import tasks
import vectors { Vec3, vec3 }

pub data Wrong { what: Text }

// Columns by rows cells, each cut in two. Vertex x + y * (columns + 1) is at place(x, y).
pub fn sheet(columns: Int, rows: Int, place: fn(F64, F64) -> Vec3<F64>) -> Mesh {
  width = columns + 1
  positions = List.filled_by(width * (rows + 1), i => place(F64(i % width), F64(i / width)))
  var faces = List<[Int; 3]>()
  for low in 0..width * rows {
    if low % width == columns { continue }
    faces.extend([[low, low + 1, low + width + 1], [low, low + width + 1, low + width]])
  }

  Mesh.new(positions, faces)
}

// A square of unit cells, with this height at each x and y.
pub fn terrain(cells: Int, height: fn(F64, F64) -> F64) -> Mesh {
  sheet(cells, cells, (x, y) => vec3(x, y, height(x, y)))
}

// A flat disk that's cut into slivers, which all meet at vertex 0 on its rim.
pub fn fan(corners: Int) -> Mesh {
  positions = List.filled_by(corners, vertex => {
    angle = tau * F64(vertex) / F64(corners)
    vec3(1.0 - angle.cos(), angle.sin(), 0.0)
  })

  Mesh.new(positions, List.filled_by(corners - 2, face => [0, face + 1, face + 2]))
}

// Pages that all share the edge from vertex 0 to vertex 1.
pub fn book(pages: Int) -> Mesh {
  positions = List.filled_by(pages + 2, vertex => {
    angle = tau * F64(vertex) / F64(pages)
    if vertex < 2 { vec3(F64(vertex), 0.0, 0.0) } else { vec3(0.5, angle.cos(), angle.sin()) }
  })

  Mesh.new(positions, List.filled_by(pages, page => [0, 1, page + 2]))
}

// The same faces, with no area.
pub fn collapsed(mesh: Mesh) -> Mesh {
  Mesh.new(mesh.positions().map(position => vec3(position.x, 0.0, 0.0)), mesh.faces())
}

// Each kind of place on a face, both at its first vertex and away from it.
pub fn places_on(mesh: Mesh, face: Int) -> List<Place> {
  [first, next, last] = mesh.faces()[face]
  [
    :vertex(first),
    :vertex(last),
    :edge(first, next, 0.3),
    :edge(next, last, 0.3),
    :face(face, [0.5, 0.3, 0.2]),
  ]
}

pub fn with_time<T: Owned, E>(work: fn() -> T fails E) -> (T, Duration) fails E {
  start = Clock.monotonic()
  answer = work()
  (answer, Clock.monotonic() - start)
}

// Prints how long it took.
pub fn timed<T: Owned, E>(name: Str, work: fn() -> T fails E) -> T fails E {
  (answer, time) = with_time(() => work())
  Console.print("  {name}: {time}")
  answer
}

// The quickest of a few runs, since the machine may be busy.
pub fn time_of<E>(runs: Int, work: fn() fails E) -> Duration fails E {
  var least = 24h
  for _ in 0..runs { least = min(least, with_time(() => work()).1) }
  least
}

// Work that's in proportion to 100,000 faces takes a fraction of a second, and its square minutes.
pub fn promptly(name: Str, work: fn() -> F64? fails Problem) -> F64? {
  tasks.isolated(
    limits: tasks.Limits { cpu: :total(10s), memory: 1 << 30 },
    () => work(),
  ) catch tasks.StopReport(_) {
    fail Wrong { what: "{name} didn't finish" }
  }
}

pub fn check(what: Str, found: F64?, expected: F64, tolerance: F64) {
  if not (found is some(value) and value.is_near(expected, tolerance)) {
    fail Wrong { what: "{what} should be {expected}, but is {found else F64.nan()}" }
  }
}
