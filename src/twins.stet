// Finds twins, which are joined vertices that differ only by rounding.
//
// The tiny faces between twins have angles like any others, which would turn a walk. So it's taken
// on a copy of the surface in which each cluster of twins is at exactly one point.

import vectors { Vec3 }

import ./rules { are_twins, has_edge, differ_by_at_most, is_chained, is_chained_by, twin_margin }
import ./surface { Surface }

// How far a vertex's twins may be, as a fraction of its largest coordinate. It's 45 to 90 units in
// the last place.
const twin_tolerance = 1e-14

// Its coordinates may have cancelled to 0, so they may also be this fraction of the shortest side
// of one of its faces. The other sides are no guide, since one distant vertex stretches them both.
const side_tolerance = 1e-12

// A float holds this many decimal digits. Whether it's written with more is down to chance.
const sure_digits = 15

// One end of an edge between twins, and how far its twins may be.
data Seed { vertex: Int, margin: F64 }

// Returns the surface with its twins moved together, or none if it has no twins.
pub fn welded(surface: Surface) -> Surface? {
  claim if result is some(moved) { moves_only_twins(surface, moved) }

  seeds = seeds_of(surface)
  if seeds.is_empty() { return none }
  var positions = copy surface.positions, seen = Set<Int>()

  // A wider margin goes first, since its cluster may take in a narrower one's.
  for seed in seeds.sorted_by(each => -each.margin) {
    if seen.has(seed.vertex) { continue }
    cluster = cluster_from(surface, seed, edit seen)
    leader = plainest(surface, cluster)
    for vertex in cluster { positions[vertex] = surface.positions[leader] }
  }

  // Any of a cluster's positions may have been the right one.
  surface.moved_to(positions, precision: twin_tolerance)
}

fn seeds_of(surface: Surface) -> List<Seed> {
  claim every seed in result { seed.is_in(surface) }

  nearest = shortest_edges(surface)
  var seeds = List<Seed>()
  for face, [a, b, c] in surface.faces {
    side = min(gap(surface, a, b), min(gap(surface, b, c), gap(surface, c, a)))
    for vertex in [a, b, c] {
      size = surface.positions[vertex].max_abs_component()
      margin = max(twin_tolerance * size, side_tolerance * side)
      if nearest[vertex] <= margin {
        prove identical(margin, twin_margin(surface.positions, surface.faces[face], vertex))
        seeds.push(Seed { vertex, margin })
      }
    }
  }

  seeds
}

// Each vertex's gap to the nearest that it's joined to.
fn shortest_edges(surface: Surface) -> List<F64> {
  var nearest = List.filled(surface.positions.size, F64.infinity())
  for [a, b, c] in surface.faces {
    for (from, to) in [(a, b), (b, c), (c, a)] {
      if from == to { continue }
      apart = gap(surface, from, to)
      nearest[from] = min(nearest[from], apart)
      nearest[to] = min(nearest[to], apart)
    }
  }

  nearest
}

// Returns the vertices that edges within the seed's margin lead to, and adds them to those seen.
fn cluster_from(surface: Surface, seed: Seed, edit seen: Set<Int>) -> List<Int> {
  claim every vertex in result {
    is_chained(surface.positions, surface.faces, seed.margin, seed.vertex, vertex)
  }

  var cluster: List<Int> = [seed.vertex], at = 0
  seen.add(seed.vertex)
  while at < cluster.size {
    vertex = cluster[at]
    for corner in surface.corners_at[vertex] {
      invariant at < cluster.size and cluster[at] == vertex and seed.leads_to(surface, cluster)

      for other in surface.faces[corner / 3] {
        if gap(surface, vertex, other) <= seed.margin and not seen.has(other) {
          proof chain_grows(surface, seed, cluster, at, corner, other)
          seen.add(other)
          cluster.push(other)
        }
      }
    }

    at += 1
  }

  cluster
}

fn gap(surface: Surface, from: Int, to: Int) -> F64 {
  (surface.positions[to] - surface.positions[from]).max_abs_component()
}

// Rounding adds digits, so the twin that's shortest to write is the likeliest to be where it was
// meant to be: in line with a straight border, say. Failing that, a cut adds its vertices last.
fn plainest(surface: Surface, cluster: [Int]) -> Int {
  cluster.min_by(vertex => {
    Vec3 { x, y, z } = surface.positions[vertex]
    ([x, y, z].sum(coordinate => min("{coordinate}".size, sure_digits)), vertex)
  }) else panic("a cluster has its seed")
}

// The claims above are written in these terms.

// Whether each vertex has stayed where it was, or has gone to where one of its twins was.
pub spec fn moves_only_twins(given: Surface, moved: Surface) -> Bool {
  moved.faces == given.faces and are_at_twins(given, moved.positions)
}

spec fn are_at_twins(given: Surface, positions: [Vec3<F64>]) -> Bool {
  positions.size == given.positions.size and every vertex, position in positions {
    any twin in 0..given.positions.size {
      are_twins(given.positions, given.faces, vertex, twin)
        and identical(position, given.positions[twin])
    }
  }
}

spec fn Seed.is_in(self, surface: Surface) -> Bool {
  any face in 0..surface.faces.size {
    surface.faces[face].has(@vertex)
      and identical(@margin, twin_margin(surface.positions, surface.faces[face], @vertex))
  }
}

// Whether a chain leads from the seed to each vertex, in no more edges than there are before it.
spec fn Seed.leads_to(self, surface: Surface, cluster: [Int]) -> Bool {
  every at, vertex in cluster {
    any count in 0..at + 1 {
      is_chained_by(surface.positions, surface.faces, @margin, @vertex, vertex, count)
    }
  }
}

proof fn chain_grows(
  surface: Surface,
  seed: Seed,
  cluster: [Int],
  at: Int,
  corner: Int,
  next: Int,
) {
  require seed.leads_to(surface, cluster), 0 <= at < cluster.size
  require 0 <= corner < 3 * surface.faces.size, surface.vertex(corner) == cluster[at]
  require surface.faces[corner / 3].has(next)
  require differ_by_at_most(surface.positions, seed.margin, cluster[at], next)

  claim seed.leads_to(surface, cluster + [next])

  prove next == cluster[at] or has_edge(surface.faces, cluster[at], next)
  prove every count in 0..at + 1 {
    if is_chained_by(
      surface.positions,
      surface.faces,
      seed.margin,
      seed.vertex,
      cluster[at],
      count,
    ) {
      next == cluster[at]
        or is_chained_by(
          surface.positions,
          surface.faces,
          seed.margin,
          seed.vertex,
          next,
          count + 1,
        )
    }
  }
}
