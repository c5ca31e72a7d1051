// Finds spots and measures between them on meshes that are large, or whose shape could make the
// work grow as its square.

import geodesic { Mesh, Place }
import random
import vectors { vec3 }

import ./support/rig {
  Wrong, book, check, collapsed, fan, places_on, promptly, terrain, time_of, timed, with_time,
}

// Each point is 0.1 from a place on the mesh, so the closest is no farther than that.
fn try_finding(name: Str, mesh: Mesh, count: Int = 10_000) {
  Console.print("finding places on {name}")
  finder = timed("preparing", () => mesh.finder())
  widest = timed("{count} points", () => promptly("finding places", () => {
    var rng = random.new(1)
    gaps = List.filled_by(count, _ => {
      point = mesh.point_at(:face(rng.below(mesh.faces().size), [0.5, 0.3, 0.2]))
      offset = vec3(rng.normal(), rng.normal(), rng.normal()).normalize_or_zero() * 0.1
      found = finder.closest(point + offset) catch _ { panic("the point is in range") }
      found?.gap else F64.infinity()
    })

    gaps.max()
  }))

  check("the widest gap", widest, 0.05, 0.05 + 1e-9)
}

fn try_measuring() {
  Console.print("measuring on a grid of 980,000 faces")
  mesh = terrain(700, (_, _) => 0.0)
  finder = mesh.finder()
  first = finder.closest(vec3(350.25, 350.5, 0.1)) else panic("the mesh has faces")
  second = finder.closest(vec3(353.25, 354.5, -0.2)) else panic("the mesh has faces")
  check("the first gap", first.gap, 0.1, 1e-9)
  check("the second gap", second.gap, 0.2, 1e-9)

  (field, spread_time) = with_time(() => mesh.distances_from_places([first.place]))
  routes_time = time_of(1, () => {
    for _ in 0..100 {
      check("the route's length", mesh.route_between(first.place, second.place)?.length, 5.0, 1e-9)
    }
  })

  Console.print("  100 short routes: {routes_time}, against {spread_time} for a whole spread")
  if routes_time / 100 > spread_time / 10 {
    fail Wrong { what: "a short route should take under a tenth of the time of a spread" }
  }

  check("the reading", field.read_at(second.place)?.distance, 5.0, 1e-9)
  across = timed("a route across it", () => mesh.route_between(:vertex(0), second.place))
  check("the route's length", across?.length, 353.25.hypot(354.5), 1e-4)
  timed("10,000 readings", () => {
    for face in 0..980_000 by 98 {
      place = Place.face(face, [0.5, 0.3, 0.2])
      truth = (mesh.point_at(place) - first.point).length()
      check("a reading", field.read_at(place)?.distance, truth, 0.01 * truth)
    }
  })

  spots = List.filled_by(10_000, i => Place.face(97 * i, [0.5, 0.3, 0.2]))
  from_many = timed("distances from 10,000 spots", () => mesh.distances_from_places(spots))
  for spot in spots {
    check("a source's reading", from_many.read_at(spot)?.distance, 0.0, 0.0)
  }
}

// Vertex 0 has to be on every face.
fn try_sources_at_a_hub(name: Str, mesh: Mesh) {
  Console.print("measuring on {name}")
  face = mesh.faces().size / 2
  [_, next, last] = mesh.faces()[face]
  starts = places_on(mesh, face)
  scattered = List.filled_by(10_000, i => Place.face(10 * i, [0.2, 0.3, 0.5]))
  huddled = List.filled_by(10_000, i => Place.edge(next, last, F64(i) / 1e4))
  for sources in [starts, scattered, huddled] {
    _ = promptly("finding routes to {sources.size} places", () => {
      field = mesh.distances_from_places(sources) catch _ { panic("they're on the mesh") }
      starts.filter_map(start => field.route_from(start)?.length).max()
    })
  }

  for start in starts {
    _ = promptly(
      "a route from {start} to an edge",
      () => mesh.route_between(start, :edge(0, 1, 0.6))?.length,
    )
  }
}

fn main() {
  try_measuring()
  hills = terrain(700, (x, y) => 20.0 * (x / 9.0).sin() * (y / 13.0).cos())
  try_finding("hills of 980,000 faces", hills)
  for (name, mesh) in [("fan", fan(100_002)), ("book", book(100_000))] {
    try_sources_at_a_hub("a {name}", mesh)
    try_sources_at_a_hub("a collapsed {name}", collapsed(mesh))
    try_finding("a {name}", mesh, 1000)
    try_finding("a collapsed {name}", collapsed(mesh))
  }
}
