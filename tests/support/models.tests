// Slow, plain models of ways along edges, which share no code with the package.

import geodesic { Field, Mesh }

import ./shapes { straight_line }

// Shortens routes along edges until none can be, and leaves the rest infinite.
pub fn along_edges(mesh: Mesh, sources: [Int]) -> List<F64> {
  var best = List.filled(mesh.positions().size, F64.infinity()), has_changed = true
  for source in sources { best[source] = 0.0 }
  while has_changed {
    has_changed = false
    for face in mesh.faces() {
      for from in face {
        for to in face {
          length = best[from] + straight_line(mesh, from, to)
          if length < best[to] {
            best[to] = length
            has_changed = true
          }
        }
      }
    }
  }

  best
}

// Each vertex's shortest way along edges to this source that never goes uphill.
pub fn down_the_edges(mesh: Mesh, field: Field, source: Int) -> List<F64> {
  var best = List.filled(mesh.positions().size, F64.infinity()), has_changed = true
  best[source] = 0.0
  while has_changed {
    has_changed = false
    for face in mesh.faces() {
      for from in face {
        height = field.distance(from) else continue
        for to in face {
          length = straight_line(mesh, from, to) + best[to]
          if length < best[from] and field.distance(to) is some(lower) and lower <= height {
            best[from] = length
            has_changed = true
          }
        }
      }
    }
  }

  best
}
