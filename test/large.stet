// Runs spreads from vertices, routes and walks on meshes that are large, or whose shape could make
// the work grow as its square.

import geodesic { Mesh }
import math { tau }
import random
import vectors { vec3 }

import ./support/rig { Wrong, book, check, collapsed, fan, places_on, promptly, sheet, timed }

// A flat square of side 1 with uneven faces, about half of which have a wide angle.
fn uneven_square(cells: Int) -> Mesh {
  var rng = random.new(1)
  last = F64(cells)
  sheet(cells, cells, (x, y) => {
    shift = if 0.0 < x < last and 0.0 < y < last { 0.49 } else { 0.0 }
    (vec3(x, y, 0.0) + vec3(rng.float() - 0.5, rng.float() - 0.5, 0.0) * shift) / last
  })
}

// A flat disk whose middle is a ring of twins, one for each vertex of its rim.
fn disk_of_twins(spokes: Int) -> Mesh {
  positions = List.filled_by(2 * spokes, vertex => {
    angle = tau * F64(vertex % spokes) / F64(spokes)
    vec3(angle.cos(), angle.sin(), 0.0) * if vertex < spokes { 1e-16 } else { 1.0 }
  })

  var faces = List<[Int; 3]>()
  for low in 0..spokes {
    next = (low + 1) % spokes
    faces.extend([[low, next, next + spokes], [low, next + spokes, low + spokes]])
  }

  Mesh.new(positions, faces)
}

fn try_square() {
  Console.print("a square of 2,000,000 faces")
  mesh = timed("building", () => uneven_square(1000))
  last = mesh.positions().size - 1

  field = timed("distances from a corner", () => mesh.distances_from([0]))
  for vertex, position in mesh.positions() {
    check("a distance from the corner", field.distance(vertex), position.length(), 1e-4)
  }

  route = timed("a route", () => field.route_from(:vertex(last)))
  check("the route's length", route?.length, 2.0.sqrt(), 1e-4)

  from_side =
    timed("distances from a side", () => mesh.distances_from(List.filled_by(1001, i => i)))
  for vertex, position in mesh.positions() {
    check("a distance from the side", from_side.distance(vertex), position.y, 5e-4)
  }

  walk = timed("a walk", () => mesh.walk(:vertex(0), vec3(4.0, 3.0, 0.0), 2.0))
  check("the walk's length", walk.path.length, 1.25, 1e-9)
}

fn try_fan() {
  Console.print("a fan of 100,000 slivers")
  mesh = timed("building", () => fan(100_002))
  field = timed("distances", () => mesh.distances_from([20_000, 30_000]))
  route = timed("a route", () => field.route_from(:vertex(80_001)))
  check(
    "the route's length",
    route?.length,
    (mesh.positions()[80_001] - mesh.positions()[20_000]).length(),
    1e-6,
  )

  walk = timed("a walk", () => mesh.walk(:edge(0, 50_001, 0.5), vec3(0.0, 1.0, 0.0), 2.0))
  check("the walk's length", walk.path.length, 1.0, 1e-6)
}

fn try_twins() {
  Console.print("a cluster of 100,000 twins")
  mesh = timed("building", () => disk_of_twins(100_000))
  for start in [100_000, 50_000] {
    end = promptly("a walk from vertex {start}", () => {
      mesh.walk(:vertex(start), vec3(-1.0, 0.0, 0.0), 3.0).path.points.last()?.x
    })

    check("the walk's end", end, -1.0, 1e-9)
  }
}

fn try_book() {
  Console.print("a book of 100,000 pages")
  mesh = timed("building", () => book(100_000))
  field = timed("distances", () => mesh.distances_from([2]))
  route = timed("a route", () => field.route_from(:vertex(50_000)))
  check("the route's length", route?.length, 2.0, 1e-9)

  walked = promptly("a walk from the spine", () => {
    mesh.walk(:edge(0, 1, 0.5), vec3(0.1, 1.0, 0.0), 0.5).path.length
  })

  check("the walk's length", walked, 0.5, 1e-9)

  from_tips = mesh.distances_from(List.filled_by(100_000, page => page + 2))
  to_a_tip =
    promptly("a route from the spine", () => from_tips.route_from(:edge(0, 1, 0.5))?.length)
  check("the route's length", to_a_tip, 1.0, 1e-9)
}

// Vertex 0 has to be on every face. Starts from each kind of place around it, with few sources
// and with many.
fn try_walks_and_routes_at_a_hub(name: Str, mesh: Mesh) {
  Console.print("every call on {name}")
  starts = places_on(mesh, mesh.faces().size / 2)
  for start in starts {
    for direction in [vec3(1.0, 0.5, 0.2), vec3(-1.0, -0.5, 0.2)] {
      _ = promptly("a walk from {start}", () => {
        mesh.walk(start, direction, 1.0).path.length catch :bad_direction { 0.0 }
      })
    }
  }

  for count in [1, mesh.faces().size / 3] {
    _ = promptly("finding routes to {count} sources", () => {
      field = mesh.distances_from(List.filled_by(count, i => 3 * i + 2))
      starts.filter_map(start => field.route_from(start)?.length).max()
    })
  }
}

// A tube along the z axis, one of whose three sides is far narrower than the others.
fn wire(width: F64) -> Mesh {
  rim = [vec3(0.0, 0.0, 0.0), vec3(width, 0.0, 0.0), vec3(0.0, width / 100.0, 0.0)]
  positions = List.filled_by(6, vertex => rim[vertex % 3] + vec3(0.0, 0.0, F64(vertex / 3)))
  Mesh.new(positions, [[0, 1, 4], [0, 4, 3], [1, 2, 5], [1, 5, 4], [2, 0, 3], [2, 3, 5]])
}

fn try_hopeless_walk(name: Str, mesh: Mesh, length: F64) {
  _ = promptly("a walk of {length} around {name}", () => {
    walk = mesh.walk(:face(0, [0.4, 0.3, 0.3]), vec3(1.0, 0.0, 0.0), length)
    if walk.stop == :stuck { walk.path.length } else { none }
  }) else fail Wrong { what: "a walk of {length} around {name} should be stuck" }
}

// However many turns a walk would take, it mustn't use up the memory.
fn try_hopeless_walks() {
  Console.print("walks that can't finish")
  try_hopeless_walk("a thin wire", wire(1e-8), 1.0)
  for width in [1e-12, 1e-9, 1e-6, 1.0] {
    for turns in [1e7, 1e8, 1e9, 1e10, 1e100] {
      try_hopeless_walk("a wire of width {width}", wire(width), 2.0 * width * turns)
    }
  }
}

fn main() {
  try_hopeless_walks()
  try_square()
  try_fan()
  try_twins()
  try_book()
  for (name, mesh) in [("fan", fan(100_002)), ("book", book(100_000))] {
    try_walks_and_routes_at_a_hub("a {name}", mesh)
    try_walks_and_routes_at_a_hub("a collapsed {name}", collapsed(mesh))
  }
}
