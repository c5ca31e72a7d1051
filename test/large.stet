// Runs each call on meshes that are large, or whose shape could make the work grow as its square.

import geodesic { Mesh, Place, Problem }
import math { tau }
import random
import tasks
import vectors { vec3 }

data Wrong { what: Text }

// A flat square of side 1 with uneven faces, about half of which have a wide angle.
fn uneven_square(cells: Int) -> Mesh {
  var rng = random.new(1)
  width = cells + 1
  positions = List.filled_by(width * width, vertex => {
    (x, y) = (vertex % width, vertex / width)
    shift = if 0 < x < cells and 0 < y < cells { 0.49 } else { 0.0 }
    (vec3(F64(x), F64(y), 0.0) + vec3(rng.float() - 0.5, rng.float() - 0.5, 0.0) * shift)
      / F64(cells)
  })

  Mesh.new(positions, square_faces(cells))
}

// A square of unit cells, with this height at each x and y.
fn terrain(cells: Int, height: fn(F64, F64) -> F64) -> Mesh {
  width = cells + 1
  positions = List.filled_by(width * width, vertex => {
    (x, y) = (F64(vertex % width), F64(vertex / width))
    vec3(x, y, height(x, y))
  })

  Mesh.new(positions, square_faces(cells))
}

fn square_faces(cells: Int) -> List<[Int; 3]> {
  width = cells + 1
  var faces = List<[Int; 3]>()
  for low in 0..width * cells {
    if low % width == cells { continue }
    faces.extend([[low, low + 1, low + width + 1], [low, low + width + 1, low + width]])
  }

  faces
}

// A flat disk that's cut into slivers, which all meet at vertex 0 on its rim.
fn fan(corners: Int) -> Mesh {
  positions = List.filled_by(corners, vertex => {
    angle = tau * F64(vertex) / F64(corners)
    vec3(1.0 - angle.cos(), angle.sin(), 0.0)
  })

  Mesh.new(positions, List.filled_by(corners - 2, face => [0, face + 1, face + 2]))
}

// A flat disk whose middle is a ring of twins, one for each vertex of its rim.
fn disk_of_twins(spokes: Int) -> Mesh {
  positions = List.filled_by(2 * spokes, vertex => {
    angle = tau * F64(vertex % spokes) / F64(spokes)
    vec3(angle.cos(), angle.sin(), 0.0) * if vertex < spokes { 1e-16 } else { 1.0 }
  })

  var faces = List<[Int; 3]>()
  for low in 0..spokes {
    next = (low + 1) % spokes
    faces.extend([[low, next, next + spokes], [low, next + spokes, low + spokes]])
  }

  Mesh.new(positions, faces)
}

// Pages that all share the edge from vertex 0 to vertex 1.
fn book(pages: Int) -> Mesh {
  positions = List.filled_by(pages + 2, vertex => {
    angle = tau * F64(vertex) / F64(pages)
    if vertex < 2 { vec3(F64(vertex), 0.0, 0.0) } else { vec3(0.5, angle.cos(), angle.sin()) }
  })

  Mesh.new(positions, List.filled_by(pages, page => [0, 1, page + 2]))
}

fn timed<T: Owned, E>(name: Str, work: fn() -> T fails E) -> T fails E {
  start = Clock.monotonic()
  answer = work()
  Console.print("  {name}: {Clock.monotonic() - start}")
  answer
}

// Work that's in proportion to 100,000 faces takes a fraction of a second, and its square minutes.
fn promptly(name: Str, work: fn() -> F64? fails Problem) -> F64? {
  tasks.isolated(
    limits: tasks.Limits { cpu: :total(10s), memory: 1 << 30 },
    () => work(),
  ) catch tasks.StopReport(_) {
    fail Wrong { what: "{name} didn't finish" }
  }
}

fn check(what: Str, found: F64?, expected: F64, tolerance: F64) {
  if not (found is some(value) and value.is_near(expected, tolerance)) {
    fail Wrong { what: "{what} should be {expected}, but is {found else F64.nan()}" }
  }
}

fn try_square() {
  Console.print("a square of 2,000,000 faces")
  mesh = timed("building", () => uneven_square(1000))
  last = mesh.positions().size - 1

  field = timed("distances from a corner", () => mesh.distances_from([0]))
  for vertex, position in mesh.positions() {
    check("a distance from the corner", field.distance(vertex), position.length(), 1e-4)
  }

  route = timed("a route", () => field.route_from(:vertex(last)))
  check("the route's length", route?.length, 2.0.sqrt(), 1e-4)

  from_side =
    timed("distances from a side", () => mesh.distances_from(List.filled_by(1001, i => i)))
  for vertex, position in mesh.positions() {
    check("a distance from the side", from_side.distance(vertex), position.y, 5e-4)
  }

  walk = timed("a walk", () => mesh.walk(:vertex(0), vec3(4.0, 3.0, 0.0), 2.0))
  check("the walk's length", walk.path.length, 1.25, 1e-9)
}

fn try_fan() {
  Console.print("a fan of 100,000 slivers")
  mesh = timed("building", () => fan(100_002))
  field = timed("distances", () => mesh.distances_from([20_000, 30_000]))
  route = timed("a route", () => field.route_from(:vertex(80_001)))

  // With edges as long as the disk is wide, a route is only sure to lie between the straight line,
  // which is 1.902, and the way along edges through vertex 0, which is 2.351.
  check("the route's length", route?.length, 2.127, 0.225)

  walk = timed("a walk", () => mesh.walk(:edge(0, 50_001, 0.5), vec3(0.0, 1.0, 0.0), 2.0))
  check("the walk's length", walk.path.length, 1.0, 1e-6)
}

fn try_twins() {
  Console.print("a cluster of 100,000 twins")
  mesh = timed("building", () => disk_of_twins(100_000))
  for start in [100_000, 50_000] {
    end = promptly("a walk from vertex {start}", () => {
      mesh.walk(:vertex(start), vec3(-1.0, 0.0, 0.0), 3.0).path.points.last()?.x
    })

    check("the walk's end", end, -1.0, 1e-9)
  }
}

fn try_book() {
  Console.print("a book of 100,000 pages")
  mesh = timed("building", () => book(100_000))
  field = timed("distances", () => mesh.distances_from([2]))
  route = timed("a route", () => field.route_from(:vertex(50_000)))
  check("the route's length", route?.length, 2.0, 1e-9)

  walked = promptly("a walk from the spine", () => {
    mesh.walk(:edge(0, 1, 0.5), vec3(0.1, 1.0, 0.0), 0.5).path.length
  })

  check("the walk's length", walked, 0.5, 1e-9)

  from_tips = mesh.distances_from(List.filled_by(100_000, page => page + 2))
  to_a_tip =
    promptly("a route from the spine", () => from_tips.route_from(:edge(0, 1, 0.5))?.length)
  check("the route's length", to_a_tip, 1.0, 1e-9)
}

// Vertex 0 has to be on every face. Tries each call from each kind of place around it, with few
// sources and with many.
fn try_crowded(name: Str, mesh: Mesh) {
  Console.print("every call on {name}")
  face = mesh.faces().size / 2
  [hub, next, last] = mesh.faces()[face]
  starts: List<Place> = [
    :vertex(hub),
    :vertex(last),
    :edge(hub, next, 0.3),
    :edge(next, last, 0.3),
    :face(face, [0.5, 0.3, 0.2]),
  ]

  for start in starts {
    for direction in [vec3(1.0, 0.5, 0.2), vec3(-1.0, -0.5, 0.2)] {
      _ = promptly("a walk from {start}", () => {
        mesh.walk(start, direction, 1.0).path.length catch :bad_direction { 0.0 }
      })
    }
  }

  for count in [1, mesh.faces().size / 3] {
    _ = promptly("finding routes to {count} sources", () => {
      field = mesh.distances_from(List.filled_by(count, i => 3 * i + 2))
      starts.filter_map(start => field.route_from(start)?.length).max()
    })
  }

  scattered = List.filled_by(10_000, i => Place.face(10 * i, [0.2, 0.3, 0.5]))
  huddled = List.filled_by(10_000, i => Place.edge(next, last, F64(i) / 1e4))
  for sources in [starts, scattered, huddled] {
    _ = promptly("finding routes to {sources.size} places", () => {
      field = mesh.distances_from_places(sources) catch _ { panic("they're on the mesh") }
      starts.filter_map(start => field.route_from(start)?.length).max()
    })
  }

  for start in starts {
    _ = promptly(
      "a route from {start} to an edge",
      () => mesh.route_between(start, :edge(0, 1, 0.6))?.length,
    )
  }
}

// The same faces, with no area.
fn collapsed(mesh: Mesh) -> Mesh {
  Mesh.new(mesh.positions().map(position => vec3(position.x, 0.0, 0.0)), mesh.faces())
}

// A tube along the z axis, one of whose three sides is far narrower than the others.
fn wire(width: F64) -> Mesh {
  rim = [vec3(0.0, 0.0, 0.0), vec3(width, 0.0, 0.0), vec3(0.0, width / 100.0, 0.0)]
  positions = List.filled_by(6, vertex => rim[vertex % 3] + vec3(0.0, 0.0, F64(vertex / 3)))
  Mesh.new(positions, [[0, 1, 4], [0, 4, 3], [1, 2, 5], [1, 5, 4], [2, 0, 3], [2, 3, 5]])
}

fn try_hopeless_walk(name: Str, mesh: Mesh, length: F64) {
  _ = promptly("a walk of {length} around {name}", () => {
    walk = mesh.walk(:face(0, [0.4, 0.3, 0.3]), vec3(1.0, 0.0, 0.0), length)
    if walk.stop == :stuck { walk.path.length } else { none }
  }) else fail Wrong { what: "a walk of {length} around {name} should be stuck" }
}

// However many turns a walk would take, it mustn't use up the memory.
fn try_hopeless_walks() {
  Console.print("walks that can't finish")
  try_hopeless_walk("a thin wire", wire(1e-8), 1.0)
  for width in [1e-12, 1e-9, 1e-6, 1.0] {
    for turns in [1e7, 1e8, 1e9, 1e10, 1e100] {
      try_hopeless_walk("a wire of width {width}", wire(width), 2.0 * width * turns)
    }
  }
}

// Each point is 0.1 from a place on the mesh, so the closest is no farther than that.
fn try_finding(name: Str, mesh: Mesh, count: Int = 10_000) {
  Console.print("finding places on {name}")
  finder = timed("preparing", () => mesh.finder())
  widest = timed("{count} points", () => promptly("finding places", () => {
    var rng = random.new(1)
    gaps = List.filled_by(count, _ => {
      point = mesh.point_at(:face(rng.below(mesh.faces().size), [0.5, 0.3, 0.2]))
      offset = vec3(rng.normal(), rng.normal(), rng.normal()).normalize_or_zero() * 0.1
      found = finder.closest(point + offset) catch _ { panic("the point is in range") }
      found?.gap else F64.infinity()
    })

    gaps.max()
  }))

  check("the widest gap", widest, 0.05, 0.05 + 1e-9)
}

fn try_measuring() {
  Console.print("measuring on a grid of 980,000 faces")
  mesh = terrain(700, (_, _) => 0.0)
  finder = mesh.finder()
  first = finder.closest(vec3(350.25, 350.5, 0.1)) else panic("the mesh has faces")
  second = finder.closest(vec3(353.25, 354.5, -0.2)) else panic("the mesh has faces")
  check("the first gap", first.gap, 0.1, 1e-9)
  check("the second gap", second.gap, 0.2, 1e-9)

  start = Clock.monotonic()
  field = timed("distances from a spot", () => mesh.distances_from_places([first.place]))
  spread = Clock.monotonic()
  timed("100 short routes", () => {
    for _ in 0..100 {
      check("the route's length", mesh.route_between(first.place, second.place)?.length, 5.0, 1e-9)
    }
  })

  if (Clock.monotonic() - spread) / 100 > (spread - start) / 10 {
    fail Wrong { what: "a short route should take under a tenth of the time of a spread" }
  }

  check("the reading", field.read_at(second.place)?.distance, 5.0, 1e-9)
  across = timed("a route across it", () => mesh.route_between(:vertex(0), second.place))
  check("the route's length", across?.length, 353.25.hypot(354.5), 1e-4)
  timed("10,000 readings", () => {
    for face in 0..980_000 by 98 {
      place = Place.face(face, [0.5, 0.3, 0.2])
      truth = (mesh.point_at(place) - first.point).length()
      check("a reading", field.read_at(place)?.distance, truth, 0.01 * truth)
    }
  })

  spots = List.filled_by(10_000, i => Place.face(97 * i, [0.5, 0.3, 0.2]))
  from_many = timed("distances from 10,000 spots", () => mesh.distances_from_places(spots))
  for spot in spots {
    check("a source's reading", from_many.read_at(spot)?.distance, 0.0, 0.0)
  }
}

fn main() {
  try_measuring()
  try_finding(
    "hills of 980,000 faces",
    terrain(700, (x, y) => 20.0 * (x / 9.0).sin() * (y / 13.0).cos()),
  )
  try_hopeless_walks()
  try_square()
  try_fan()
  try_twins()
  try_book()
  for (name, mesh) in [("fan", fan(100_002)), ("book", book(100_000))] {
    try_crowded("a {name}", mesh)
    try_crowded("a collapsed {name}", collapsed(mesh))
    try_finding("a {name}", mesh, 1000)
    try_finding("a collapsed {name}", collapsed(mesh))
  }
}
