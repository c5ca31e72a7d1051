import vectors { vec3 }

// The shortest of the lines from a vertex to a place.
fn line_between(surface: Surface, vertex: Int, center: Place) -> Path? {
  outlook = Outlook.new(surface, center)
  var lines = List<Path>()
  for position, pane in outlook.panes {
    if pane.side.apex == vertex {
      lines.push(outlook.line_from(surface, position, :vertex(vertex)))
    }
  }

  lines.min_by(line => line.length)
}

test "a line goes straight over a junction into each of its faces" {
  tips = [vec3(1.0, 3.0, 0.0), vec3(1.0, 0.0, 4.0), vec3(1.0, 0.0, -2.0)]
  spine: List<vectors.Vec3<F64>> = [vec3(0.0, 0.0, 0.0), vec3(2.0, 0.0, 0.0)]
  surface = Surface.new(spine + tips, [[0, 1, 2], [1, 0, 3], [0, 1, 4]])
  center = Place.face(0, [0.25, 0.25, 0.5])
  expect line_between(surface, 3, center) is some(line)
    and line.faces == [1, 0]
    and line.length == 5.5
  expect line_between(surface, 4, center) is some(line)
    and line.faces == [2, 0]
    and line.length == 3.5
}

test "a line bends round a corner that hides its start" {
  points = [(0.0, 0.0), (1.0, 0.0), (-6.0, -8.0), (-3.0, 4.0)]
  surface = Surface.new(points.map(((x, y)) => vec3(x, y, 0.0)), [[0, 1, 2], [1, 0, 3]])
  line = line_between(surface, 3, :edge(0, 2, 0.5)) else panic("its face is in sight")
  expect line.places == [:vertex(3), :vertex(0), :edge(0, 2, 0.5)] and line.length == 10.0
}
