// Two wells stand on either side of a hill. This maps which is nearer over the ground, finds the
// way from a hut to water, and sends a walker straight ahead from the hut.

import geodesic { Mesh }
import vectors { Vec3, vec3 }

// The ground has a vertex at each whole x and y from 0 up to these.
const width = 41
const depth = 15

fn vertex_at(x: Int, y: Int) -> Int { x + y * width }

fn ground() -> Mesh {
  positions = List.filled_by(width * depth, vertex => {
    (x, y) = (F64(vertex % width), F64(vertex / width))
    vec3(x, y, 12.0 * (-((x - 14.0).powi(2) + (y - 7.0).powi(2)) / 18.0).exp())
  })

  var faces = List<[Int; 3]>()
  for y in 0..depth - 1 {
    for x in 0..width - 1 {
      faces.push([vertex_at(x, y), vertex_at(x + 1, y), vertex_at(x + 1, y + 1)])
      faces.push([vertex_at(x, y), vertex_at(x + 1, y + 1), vertex_at(x, y + 1)])
    }
  }

  Mesh.new(positions, faces)
}

fn nearest_vertex(point: Vec3<F64>) -> Int {
  vertex_at(
    point.x.round().to_int_clamped(0, width - 1),
    point.y.round().to_int_clamped(0, depth - 1),
  )
}

fn main() {
  mesh = ground()
  (west_well, east_well, hut) = (vertex_at(4, 7), vertex_at(39, 2), vertex_at(20, 10))

  field = mesh.distances_from([west_well, east_well])
  route = field.route_from(:vertex(hut)) else panic("the ground is in one piece")
  walk = mesh.walk(:vertex(hut), vec3(-1.0, -1.1, 0.0), 100.0)

  var map: List<u8> = List.filled_by(
    width * depth,
    vertex => if field.nearest_source(vertex) == west_well { '.' } else { ':' },
  )
  for point in walk.path.points { map[nearest_vertex(point)] = 'o' }
  for point in route.points { map[nearest_vertex(point)] = '#' }
  for well in [west_well, east_well] { map[well] = 'W' }
  map[hut] = 'H'
  for row in map.chunks(width) { Console.print(row.utf8_lossy()) }

  Console.print("The route (#) to the nearer well is {route.length.to_fixed(1)} long.")
  Console.print("The walk (o) crossed {walk.path.faces.size} faces, and its stop was: {walk.stop}.")
}
