// Laws about the package's calls. This file is only here for their proofs.

import vectors { Vec3 }

import ./geodesic { Closest, Mesh, Path, Place }
import ./src/rules {
  ends_at, is_cut_off, is_unbroken, lies_on, piece_is_never_cut, point_of, starts_at,
}

// Takes any route along edges from a source. Returns the distance of the vertex that it ends at,
// and the route's own length.
pub fn distance_and_edge_route(mesh: Mesh, sources: [Int], route: [Int]) -> (F64?, F64) {
  proved require route.size > 0 and sources.has(route[0])
  proved require every at in 1..route.size {
    route[at - 1] != route[at]
      and any face in mesh.faces() { face.has(route[at - 1]) and face.has(route[at]) }
  }

  claim succeeds == sources.all(source => 0 <= source < mesh.positions().size)

  // The end is reachable, and is no farther than that.
  claim if succeeds { result.0 is some(distance) and distance <= result.1 }

  field = mesh.distances_from(sources)
  var length = 0.0
  for at in 1..route.size {
    invariant field.distance(route[at - 1]) is some(distance) and distance <= length

    edge = (mesh.positions()[route[at]] - mesh.positions()[route[at - 1]]).length()
    spec near = field.distance(route[at - 1]) else 0.0
    prove field.distance(route[at]) is some(far) and far <= near + edge
    prove edge >= 0.0 and near >= 0.0
    proof adding_keeps_order(near, length, edge)
    length += edge
  }

  (field.distance(route[route.size - 1]), length)
}

// The same, with a limit. Returns the vertices that are within it, and the route's length.
pub fn list_and_edge_route(
  mesh: Mesh,
  sources: [Int],
  limit: F64,
  route: [Int],
) -> (List<Int>, F64) {
  proved require route.size > 0 and sources.has(route[0])
  proved require every at in 1..route.size {
    route[at - 1] != route[at]
      and any face in mesh.faces() { face.has(route[at - 1]) and face.has(route[at]) }
  }

  // The spread never stops short of a vertex that can be walked to within the limit.
  claim if succeeds and result.1 <= limit { result.0.has(route[route.size - 1]) }

  field = mesh.distances_near(sources, limit)
  var length = 0.0
  for at in 1..route.size {
    invariant (not length < 0.0) and 0 <= route[at - 1] < mesh.positions().size
    invariant if length <= limit {
      field.distance(route[at - 1]) is some(distance) and distance <= length
    }

    edge = (mesh.positions()[route[at]] - mesh.positions()[route[at - 1]]).length()
    spec near = field.distance(route[at - 1]) else 0.0
    prove not edge < 0.0
    prove if length + edge <= limit { edge >= 0.0 and length <= limit }
    prove if length + edge <= limit { near + edge <= length + edge } by {
      adding_keeps_order(near, length, edge)
    }

    prove if length + edge <= limit {
      field.distance(route[at]) is some(far) and far <= near + edge
    }

    length += edge
  }

  (field.vertices(), length)
}

proof fn adding_keeps_order(a: F64, b: F64, more: F64) {
  require 0.0 <= a <= b, more >= 0.0

  claim a + more <= b + more
}

// Takes any vertices that no face joins to the rest, and that include no source. Returns the
// distance and the nearest source of one of them.
pub fn measure_an_island(mesh: Mesh, sources: [Int], island: [Int], vertex: Int) -> (F64?, Int?) {
  proved require is_cut_off(mesh.faces(), island) and island.has(vertex)
  proved require every source in sources { not island.has(source) }

  // It's unreachable.
  claim if succeeds { result.0 is none and result.1 is none }

  field = mesh.distances_from(sources)
  proof piece_is_never_cut(mesh.faces(), island, vertex)
  (field.distance(vertex), field.nearest_source(vertex))
}

pub fn read_a_source(mesh: Mesh, sources: [Place], index: Int) -> F64? {
  proved require 0 <= index < sources.size

  // Wherever it lies, it reads exactly zero.
  claim if succeeds { result == 0.0 }

  mesh.distances_from_places(sources).read_at(sources[index])?.distance
}

pub fn read_a_source_within(mesh: Mesh, sources: [Place], limit: F64, index: Int) -> F64? {
  proved require 0 <= index < sources.size

  // So it does with any limit, even zero.
  claim if succeeds { result == 0.0 }

  mesh.distances_near_places(sources, limit).read_at(sources[index])?.distance
}

pub fn route_to_a_source(mesh: Mesh, sources: [Int], start: Place) -> Path? {
  // It leads from the start, over this mesh's faces, to one of these sources.
  claim if succeeds and result is some(route) {
    starts_at(mesh.faces(), route, start)
      and is_unbroken(mesh.faces(), route)
      and route.places.last() is some(:vertex(end))
      and sources.has(end)
  }

  mesh.distances_from(sources).route_from(start)
}

// Returns the index of the source that's read at a place, and the route from there.
pub fn route_to_a_place(mesh: Mesh, sources: [Place], start: Place) -> (Int?, Path?) {
  claim if succeeds { (result.0 is none) == (result.1 is none) }

  // It leads from the start, over this mesh's faces, to that source.
  claim if succeeds and result is (some(index), some(route)) {
    starts_at(mesh.faces(), route, start)
      and is_unbroken(mesh.faces(), route)
      and sources.get(index) is some(source)
      and ends_at(mesh.faces(), route, source)
  }

  field = mesh.distances_from_places(sources)
  (field.read_at(start)?.source, field.route_from(start))
}

pub fn find_a_place(mesh: Mesh, point: Vec3<F64>) -> Closest? {
  claim if succeeds { (result is none) == mesh.faces().is_empty() }

  // It's on one of this mesh's faces, and that's where its point is.
  claim if succeeds and result is some(found) {
    (any face: Int { lies_on(mesh.faces(), found.place, face) })
      and identical(found.point, point_of(mesh.positions(), mesh.faces(), found.place))
  }

  mesh.finder().closest(point)
}
