// The true distances on a convex shape of a few faces, by a slow model that shares no code with the
// package. It lays out every strip of faces that a straight line from the source can cross.

import geodesic { Mesh }
import vectors { Vec2, Vec3, vec2 }

// A face that's been laid flat, with the source at the origin. The source sees what's
// counterclockwise of right and clockwise of left.
data Laid { vertices: [Int; 3], corners: [Vec2<F64>; 3], right: Vec2<F64>, left: Vec2<F64> }

pub type Exact { shape: Mesh, source: Vec3<F64>, laid: List<Laid> }

const slack = 1e-9

// The source may be any point of the shape.
pub fn Exact.new(shape: Mesh, source: Vec3<F64>) -> Exact {
  var exact = Exact { shape, source, laid: [] }
  for face in shape.faces().filter(each => weights_in(shape, each, source) is not none) {
    for k in 0..3 {
      (from, to) = (face[k], face[(k + 1) % 3])
      (a, b) = (shape.positions()[from] - source, shape.positions()[to] - source)
      if a.cross(b).length() < slack { continue }
      (right, left) = (vec2(a.length(), 0.0), vec2(a.dot(b), a.cross(b).length()) / a.length())
      exact.lay_beyond([face], (from, right), (to, left), right, left)
    }
  }

  exact
}

// Lays out the face beyond an edge of a strip's last face, and all that's in sight beyond that.
fn Exact.lay_beyond(
  edit self,
  strip: List<[Int; 3]>,
  from: (Int, Vec2<F64>),
  to: (Int, Vec2<F64>),
  right: Vec2<F64>,
  left: Vec2<F64>,
) {
  if right.cross(left) <= 0.0 { return }

  // A shortest route doesn't come back to a face.
  face = @shape.faces()
      .first_where(each => each.has(from.0) and each.has(to.0) and not strip.has(each))
    else return
  apex = face[0] + face[1] + face[2] - from.0 - to.0
  edge = @shape.positions()[to.0] - @shape.positions()[from.0]
  to_apex = @shape.positions()[apex] - @shape.positions()[from.0]
  along = (to.1 - from.1) / edge.length_squared()
  tip = from.1 + along * edge.dot(to_apex) - along.perpendicular() * edge.cross(to_apex).length()
  @laid.push(Laid { vertices: [from.0, to.0, apex], corners: [from.1, to.1, tip], right, left })

  longer = strip + [face]
  @lay_beyond(longer, from, (apex, tip), right, if tip.cross(left) > 0.0 { tip } else { left })
  @lay_beyond(longer, (apex, tip), to, if right.cross(tip) > 0.0 { tip } else { right }, left)
}

pub fn Exact.distance(self, point: Vec3<F64>) -> F64 {
  if @shape.faces()
      .any(face => [@source, point].all(p => weights_in(@shape, face, p) is not none)) {
    return (point - @source).length()
  }

  lengths = @laid.filter_map(laid => {
    [a, b, c] = try weights_in(@shape, laid.vertices, point)
    flat = laid.corners[0] * a + laid.corners[1] * b + laid.corners[2] * c
    if laid.right.cross(flat) < -slack or flat.cross(laid.left) < -slack { return none }
    flat.length()
  })

  lengths.min() else panic("a straight line leads to each point of a convex shape")
}

// Returns none if the point isn't on the face.
fn weights_in(shape: Mesh, face: [Int; 3], point: Vec3<F64>) -> [F64; 3]? {
  at = shape.positions()
  (a, b, c) = (at[face[0]] - point, at[face[1]] - point, at[face[2]] - point)
  normal = (b - a).cross(c - a)
  dual = normal / normal.length_squared()
  weights = [b.cross(c).dot(dual), c.cross(a).dot(dual), a.cross(b).dot(dual)]
  if normal.dot(a).abs() > slack or weights.any(weight => weight < -slack) { return none }
  weights
}
