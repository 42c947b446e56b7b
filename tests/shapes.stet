// Models and paths that several tests use. It isn't a .tests file, so the scripts in test/ can
// import it too.

import math { tau }
import tipdrop { Point, Position, Triangle }
import vectors { Vec3, vec2, vec3 }

// A level square from (-half, -half) to (half, half), split along the diagonal y = x.
pub fn square(half: F64, z: F64) -> List<Triangle> {
  [
    Triangle { a: vec3(-half, -half, z), b: vec3(half, -half, z), c: vec3(half, half, z) },
    Triangle { a: vec3(-half, -half, z), b: vec3(half, half, z), c: vec3(-half, half, z) },
  ]
}

// Its base is the square from (-10, -10) to (10, 10), its top is (0, 0, 7.5), and its sides face
// east, north, west and south.
pub fn pyramid() -> List<Triangle> {
  base = [
    vec3(10.0, -10.0, 0.0),
    vec3(10.0, 10.0, 0.0),
    vec3(-10.0, 10.0, 0.0),
    vec3(-10.0, -10.0, 0.0),
  ]
  List.filled_by(4, i => Triangle { a: base[i], b: base[(i + 1) % 4], c: vec3(0.0, 0.0, 7.5) })
}

// A dome of 12,800 triangles, whose top is at 25, on a block that stands on a wide floor.
pub fn domed_block() -> List<Triangle> {
  square(60.0, 0.0) + square(25.0, 10.0) + dome(vec3(0.0, 0.0, 10.0), 15.0, 40, 160)
}

// The upper half of a sphere, meshed evenly.
fn dome(center: Point, radius: F64, rings: Size, sectors: Size) -> List<Triangle> {
  nodes = List.filled_by((rings + 1) * sectors, i => {
    (up, around) =
      (tau / 4.0 * F64(i / sectors) / F64(rings), tau * F64(i % sectors) / F64(sectors))
    center + vec3(up.cos() * around.cos(), up.cos() * around.sin(), up.sin()) * radius
  })

  var triangles = List<Triangle>()
  for i in 0..rings * sectors {
    next = i - i % sectors + (i + 1) % sectors
    triangles.push(Triangle { a: nodes[i], b: nodes[next], c: nodes[next + sectors] })
    triangles.push(Triangle { a: nodes[i], b: nodes[next + sectors], c: nodes[i + sectors] })
  }

  triangles
}

// 288 triangles from -12 to 12, in a plane through the origin that climbs by `grade`.
pub fn plane(grade: Position) -> List<Triangle> {
  nodes = List.filled_by(169, i => {
    at = vec2(F64(i % 13), F64(i / 13)) * 2.0 - 12.0
    Vec3.of(at, grade.dot(at))
  })

  var triangles = List<Triangle>()
  for i in 0..156 {
    if i % 13 == 12 { continue }
    triangles.push(Triangle { a: nodes[i], b: nodes[i + 1], c: nodes[i + 14] })
    triangles.push(Triangle { a: nodes[i], b: nodes[i + 14], c: nodes[i + 13] })
  }

  triangles
}

// The two level banks of a slot that runs along y, from x = `west` to x = `east`. Each narrows to a
// point on the x axis, 30 from the origin.
pub fn banks(west: F64, east: F64, z: F64) -> List<Triangle> {
  [(west, -30.0), (east, 30.0)].map(((edge, point)) => {
    Triangle { a: vec3(edge, -9.0, z), b: vec3(edge, 9.0, z), c: vec3(point, 0.0, z) }
  })
}

// A path that goes back and forth along x, in that many lines. Both x and y are from -40 to 40.
pub fn zigzag(lines: Int) -> List<Position> {
  List.filled_by(2 * lines, i => {
    vec2(if i % 4 is 1 | 2 { 40.0 } else { -40.0 }, 80.0 * F64(i / 2) / F64(lines - 1) - 40.0)
  })
}
