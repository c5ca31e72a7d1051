// Meshes and checks that the scripts share.

import geodesic { Mesh, Problem }
import math { tau }
import tasks
import vectors { vec3 }

pub data Wrong { what: Text }

pub fn square_faces(cells: Int) -> List<[Int; 3]> {
  width = cells + 1
  var faces = List<[Int; 3]>()
  for low in 0..width * cells {
    if low % width == cells { continue }
    faces.extend([[low, low + 1, low + width + 1], [low, low + width + 1, low + width]])
  }

  faces
}

// A square of unit cells, with this height at each x and y.
pub fn terrain(cells: Int, height: fn(F64, F64) -> F64) -> Mesh {
  width = cells + 1
  positions = List.filled_by(width * width, vertex => {
    (x, y) = (F64(vertex % width), F64(vertex / width))
    vec3(x, y, height(x, y))
  })

  Mesh.new(positions, square_faces(cells))
}

// A flat disk that's cut into slivers, which all meet at vertex 0 on its rim.
pub fn fan(corners: Int) -> Mesh {
  positions = List.filled_by(corners, vertex => {
    angle = tau * F64(vertex) / F64(corners)
    vec3(1.0 - angle.cos(), angle.sin(), 0.0)
  })

  Mesh.new(positions, List.filled_by(corners - 2, face => [0, face + 1, face + 2]))
}

// Pages that all share the edge from vertex 0 to vertex 1.
pub fn book(pages: Int) -> Mesh {
  positions = List.filled_by(pages + 2, vertex => {
    angle = tau * F64(vertex) / F64(pages)
    if vertex < 2 { vec3(F64(vertex), 0.0, 0.0) } else { vec3(0.5, angle.cos(), angle.sin()) }
  })

  Mesh.new(positions, List.filled_by(pages, page => [0, 1, page + 2]))
}

// The same faces, with no area.
pub fn collapsed(mesh: Mesh) -> Mesh {
  Mesh.new(mesh.positions().map(position => vec3(position.x, 0.0, 0.0)), mesh.faces())
}

pub fn timed<T: Owned, E>(name: Str, work: fn() -> T fails E) -> T fails E {
  start = Clock.monotonic()
  answer = work()
  Console.print("  {name}: {Clock.monotonic() - start}")
  answer
}

// The quickest of a few runs, since the machine may be busy.
pub fn time_of<E>(runs: Int, work: fn() fails E) -> Duration fails E {
  var least = 24h
  for _ in 0..runs {
    start = Clock.monotonic()
    work()
    least = min(least, Clock.monotonic() - start)
  }

  least
}

// Work that's in proportion to 100,000 faces takes a fraction of a second, and its square minutes.
pub fn promptly(name: Str, work: fn() -> F64? fails Problem) -> F64? {
  tasks.isolated(
    limits: tasks.Limits { cpu: :total(10s), memory: 1 << 30 },
    () => work(),
  ) catch tasks.StopReport(_) {
    fail Wrong { what: "{name} didn't finish" }
  }
}

pub fn check(what: Str, found: F64?, expected: F64, tolerance: F64) {
  if not (found is some(value) and value.is_near(expected, tolerance)) {
    fail Wrong { what: "{what} should be {expected}, but is {found else F64.nan()}" }
  }
}
