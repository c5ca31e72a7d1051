// Finds the place on a whole surface that's closest to a point, by a tree of boxes around its
// faces.

import sorted
import vectors { Vec3, vec3 }

import ./closest { Closest, closest_on, is_found_on }
import ./flat { axes_of }
import ./place { longest_side }
import ./problem { BadPoint }
import ./surface { Surface, is_in_range }

const max_faces_in_leaf = 8

// A mesh's faces, arranged so that points can be looked up. It never changes, and is cheap to copy.
pub type Finder { surface: Frozen<Surface>, tree: Frozen<Tree> }

// The faces are in an order that keeps each node's together. The last node is the root.
data Tree { faces: List<Int>, nodes: List<Node> }

// A box around the faces at positions start..end, and the two nodes that share those out.
data Node { bounds: Bounds, start: Int, end: Int, halves: (Int, Int)? }

data Item { face: Int, center: Vec3<F64> }

pub fn new(surface: Frozen<Surface>) -> Finder {
  var items = List.filled_by(surface.faces.size, face => {
    [a, b, c] = surface.faces[face]
    Item {
      face,
      center: (surface.positions[a] + surface.positions[b] + surface.positions[c]) / 3.0,
    }
  })

  var nodes = List<Node>()
  if not items.is_empty() { _ = add_node(edit nodes, surface, edit items, 0, items.size) }
  Finder { surface, tree: Frozen.of(Tree { faces: items.map(item => item.face), nodes }) }
}

// Returns the position of a new node for these items, after adding those that are below it.
fn add_node(
  edit nodes: List<Node>,
  surface: Surface,
  edit items: List<Item>,
  start: Int,
  end: Int,
) -> Int {
  var halves: (Int, Int)? = none
  if end - start > max_faces_in_leaf {
    (axis, middle) = (widest_axis(items[start..end]), (start + end) / 2)
    sorted.select_nth(
      edit items[start..end],
      middle - start,
      (a, b) => a.center.component(axis) < b.center.component(axis),
    )

    // allow(may-not-terminate): Each call has half of the items.
    first = add_node(edit nodes, surface, edit items, start, middle)
    halves = (first, add_node(edit nodes, surface, edit items, middle, end))
  }

  nodes.push(Node { bounds: Bounds.around(surface, items[start..end]), start, end, halves })
  nodes.size - 1
}

fn widest_axis(items: [Item]) -> vectors.Axis {
  var low = items[0].center, high = items[0].center
  for item in items {
    low = low.min(item.center)
    high = high.max(item.center)
  }

  (high - low).dominant_axis()
}

// Returns the closest place on any face, or none if the mesh has no faces.
pub fn Finder.closest(self, point: Vec3<F64>) -> Closest? fails BadPoint {
  claim succeeds == (point.x.abs() <= 1e100 and point.y.abs() <= 1e100 and point.z.abs() <= 1e100)
  claim if succeeds { (result is none) == @surface.faces.is_empty() }
  claim if succeeds and result is some(found) {
    any face: Int { is_found_on(@surface, face, point, found) }
  }

  if not is_in_range(point) { fail BadPoint {} }
  if @surface.faces.is_empty() { return none }

  var best = closest_on(@surface, 0, point)
  var pending: List<(Int, F64)> = [(@tree.nodes.size - 1, 0.0)]
  while pending.pop() is some((position, gap)) {
    // Any number of faces may tie, and rounding alone mustn't make it try them all.
    if gap >= best.gap - 4.0 * F64.epsilon() * (best.gap + point.max_abs_component()) { continue }

    node = @tree.nodes[position]
    if node.halves is some((left, right)) {
      first = (left, @tree.nodes[left].bounds.gap(point))
      second = (right, @tree.nodes[right].bounds.gap(point))
      pending.extend(if first.1 < second.1 { [second, first] } else { [first, second] })
    } else {
      for face in @tree.faces[node.start..node.end] {
        other = closest_on(@surface, face, point)
        if other.gap < best.gap { best = other }
      }
    }
  }

  best
}

// A box that's lined up with one of its faces. If it kept to x, y and z, the boxes of long slanting
// slivers would all overlap.
data Bounds { frame: Frame, low: Vec3<F64>, high: Vec3<F64> }

fn Bounds.around(surface: Surface, items: [Item]) -> Bounds {
  middle = items[items.size / 2].face
  frame = Frame.of_face(surface, middle)
  first = frame.coordinates(surface.positions[surface.faces[middle][0]])
  var low = first, high = first
  for item in items {
    for vertex in surface.faces[item.face] {
      corner = frame.coordinates(surface.positions[vertex])
      low = low.min(corner)
      high = high.max(corner)
    }
  }

  Bounds { frame, low, high }
}

fn Bounds.gap(self, point: Vec3<F64>) -> F64 {
  own = @frame.coordinates(point)
  (own - own.max(@low).min(@high)).length()
}

// Three directions of length 1, at right angles.
data Frame { axes: [Vec3<F64>; 3] }

fn Frame.of_face(surface: Surface, face: Int) -> Frame {
  plane = axes_of(surface, longest_side(surface, face))
  axes = [plane.along, plane.up, plane.along.cross(plane.up)]
  if axes.all(axis => axis.length().is_near(1.0, 4.0 * F64.epsilon())) { return Frame { axes } }

  // The face has no area, or is too small to measure.
  Frame { axes: [vec3(1.0, 0.0, 0.0), vec3(0.0, 1.0, 0.0), vec3(0.0, 0.0, 1.0)] }
}

fn Frame.coordinates(self, point: Vec3<F64>) -> Vec3<F64> {
  vec3(@axes[0].dot(point), @axes[1].dot(point), @axes[2].dot(point))
}
