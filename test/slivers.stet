// Times routes that cross thousands of long thin faces.

import geodesic { Mesh, Place }
import math { pi, tau }
import random
import vectors { Vec3, vec3 }

import ./support/rig { Wrong, check, promptly, sheet, time_of }

// A row of cells, each cut in two. Its long edges go from vertex i to vertex count + i.
fn band(count: Int, is_closed: Bool, place: fn(F64, F64) -> Vec3<F64>) -> Mesh {
  positions =
    List.filled_by(2 * count, i => place(tau * F64(i % count) / F64(count), F64(i / count)))
  var faces = List<[Int; 3]>()
  for i in 0..(if is_closed { count } else { count - 1 }) {
    j = (i + 1) % count
    faces.extend([[i, j, count + j], [i, count + j, count + i]])
  }

  Mesh.new(positions, faces)
}

fn pipe(sides: Int) -> Mesh {
  band(sides, true, (angle, up) => vec3(angle.cos(), angle.sin(), 20.0 * up))
}

fn try_pipe() {
  mesh = pipe(16_384)
  (start, end) = (Place.edge(4096, 20_480, 0.5), Place.edge(0, 16_384, 0.5))
  field = mesh.distances_from_places([end])
  truth = 8192.0 * (pi / 16_384.0).sin()
  time = time_of(3, () => {
    between = promptly("a route", () => mesh.route_between(start, end)?.length)
    traced = promptly("a route", () => field.route_from(start)?.length)
    for length in [between, traced] { check("the route's length", length, truth, 1e-6) }
  })

  Console.print("two routes round a pipe of 16,384 sides: {time}")
  if time > 1s {
    fail Wrong { what: "a route round a pipe should take under a second" }
  }
}

// A route takes some microseconds for each face that it crosses, wherever its ends are.
fn try_routes(name: Str, mesh: Mesh) {
  var rng = random.new(1), slowest = 0ms
  for _ in 0..12 {
    ends = List.filled_by(2, _ => {
      (a, b) = (rng.float(), rng.float())
      Place.face(rng.below(mesh.faces().size), [a * b, a * (1.0 - b), 1.0 - a])
    })

    field = mesh.distances_from_places([ends[0]])
    var crossed = 0.0
    time = time_of(2, () => {
      crossed = promptly("a route on {name}", () => F64(try field.route_from(ends[1])?.faces.size))
        else panic("the mesh is in one piece")
    })

    slowest = max(slowest, time * 1000 / (1000 + crossed.to_int_clamped(0, mesh.faces().size)))
    if slowest > 200ms {
      fail Wrong { what: "a route over {crossed} faces of {name} took {time}" }
    }
  }

  Console.print("routes on {name}: up to {slowest} for 1,000 faces")
}

// The strip has three rows, and its first ten columns are squares, which no beam crosses.
fn try_route_into_slivers() {
  width = 8193
  strip = sheet(width - 1, 3, (column, row) => {
    x = column - 10.0
    vec3(if x < 0.0 { 20.0 * x } else { x / 1000.0 }, 20.0 * row, 0.0)
  })

  field = strip.distances_from_places([:edge(width + 210, 2 * width + 210, 0.5)])
  time = time_of(2, () => {
    length =
      promptly("a route", () => field.route_from(:edge(width + 5, 2 * width + 5, 0.5))?.length)
    check("the route's length", length, 100.2, 1e-6)
  })

  Console.print("a route from squares over 400 of 16,000 slivers: {time}")
  if time > 1s {
    fail Wrong { what: "a route into slivers should take under a second" }
  }
}

fn main() {
  try_route_into_slivers()
  try_routes("a pipe", pipe(4096))
  try_routes("a strip", band(4096, false, (x, up) => vec3(x, 20.0 * up, 0.0)))
  try_routes(
    "a funnel",
    band(4096, true, (angle, up) => vec3(angle.cos(), angle.sin(), 10.0) * (1.0 + up)),
  )
  try_routes(
    "a twisted pipe",
    band(4096, true, (angle, up) => vec3((angle + up).cos(), (angle + up).sin(), 20.0 * up)),
  )
  try_pipe()
}
