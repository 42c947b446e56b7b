// Models that several tests use.

import math { tau }
import tipdrop { Point, Position, Tip, Triangle }
import vectors { Vec3, vec2, vec3 }

pub fn each_tip(radius: F64) -> Tip {
  each(Tip.flat(radius), Tip.round(radius), Tip.cone(radius, 90.0))
}

// A level square from (-half, -half) to (half, half), split along the diagonal y = x.
pub fn square(half: F64, z: F64) -> List<Triangle> {
  [
    Triangle { a: vec3(-half, -half, z), b: vec3(half, -half, z), c: vec3(half, half, z) },
    Triangle { a: vec3(-half, -half, z), b: vec3(half, half, z), c: vec3(-half, half, z) },
  ]
}

// Its base is the square from (-10, -10) to (10, 10), its top is (0, 0, 7.5), and its sides face
// east, north, west and south.
pub fn pyramid() -> List<Triangle> {
  base = [
    vec3(10.0, -10.0, 0.0),
    vec3(10.0, 10.0, 0.0),
    vec3(-10.0, 10.0, 0.0),
    vec3(-10.0, -10.0, 0.0),
  ]
  List.filled_by(4, i => Triangle { a: base[i], b: base[(i + 1) % 4], c: vec3(0.0, 0.0, 7.5) })
}

// The upper half of a sphere, meshed evenly.
pub fn dome(center: Point, radius: F64, rings: Size, sectors: Size) -> List<Triangle> {
  nodes = List.filled_by((rings + 1) * sectors, i => {
    (up, around) =
      (tau / 4.0 * F64(i / sectors) / F64(rings), tau * F64(i % sectors) / F64(sectors))
    center + vec3(up.cos() * around.cos(), up.cos() * around.sin(), up.sin()) * radius
  })

  var triangles = List<Triangle>()
  for i in 0..rings * sectors {
    next = i - i % sectors + (i + 1) % sectors
    triangles.push(Triangle { a: nodes[i], b: nodes[next], c: nodes[next + sectors] })
    triangles.push(Triangle { a: nodes[i], b: nodes[next + sectors], c: nodes[i + sectors] })
  }

  triangles
}

// 288 triangles from -12 to 12, in a plane through the origin that climbs by `grade`.
pub fn plane(grade: Position) -> List<Triangle> {
  nodes = List.filled_by(169, i => {
    at = vec2(F64(i % 13), F64(i / 13)) * 2.0 - 12.0
    Vec3.of(at, grade.dot(at))
  })

  var triangles = List<Triangle>()
  for i in 0..156 {
    if i % 13 == 12 { continue }
    triangles.push(Triangle { a: nodes[i], b: nodes[i + 1], c: nodes[i + 14] })
    triangles.push(Triangle { a: nodes[i], b: nodes[i + 14], c: nodes[i + 13] })
  }

  triangles
}
