// Tips and triangles to try. The random ones lean toward the cases where rounding matters.

import random { Rng }
import tipdrop { Point, Position, Tip, Triangle }
import vectors { Vec3, vec2, vec3 }
import ./choices { any_direction, one_of }
import ./solid { Kind, Solid }

pub data Scene { solid: Solid, at: Position, triangle: Triangle }

pub type Hazard =
  | plain
  | whole_numbers
  | sliver
  | wall
  | tiny
  | vast
  | edge_at_rim
  | corner_at_rim
  | along_cone

// A scene that's built around the origin, and then turned, moved and scaled.
pub fn scene(edit rng: Rng, hazard: Hazard) -> Scene {
  solid = any_solid(edit rng)
  triangle = hazardous_triangle(edit rng, hazard, solid)
  turn = if rng.chance(0.3) { vec2(1.0, 0.0) } else { any_direction(edit rng) }
  shift = any_point(edit rng) * one_of(edit rng, [0.0, 0.0, 1.0, 1e4])
  scale = one_of(edit rng, [1.0, 1.0, 1.0, 25.4, 1e-23, 1e15])
  [a, b, c] = triangle.corners().map(corner => {
    turned = corner.xy().rotate(turn)
    (vec3(turned.x, turned.y, corner.z) + shift) * scale
  }) else panic("a triangle has three corners")

  Scene {
    solid: Solid { ..solid, radius: solid.radius * scale },
    at: shift.xy() * scale,
    triangle: one_of(edit rng, [
      Triangle { a, b, c },
      Triangle { a: c, b: a, c: b },
      Triangle { a, b: c, c: b },
    ]),
  }
}

fn hazardous_triangle(edit rng: Rng, hazard: Hazard, solid: Solid) -> Triangle {
  (a, b, c) = (any_point(edit rng), any_point(edit rng), any_point(edit rng))
  speck = F64(10).powi(-rng.between(3, 17))
  radius = solid.radius
  match hazard {
    :plain => Triangle { a, b, c }
    :whole_numbers => Triangle {
      a: a.map(x => x.round()),
      b: b.map(x => x.round()),
      c: c.map(x => x.round()),
    }
    :sliver => Triangle { a, b, c: a.mix(b, rng.float()) + c * speck }
    :wall => Triangle { a, b, c: vec3(a.x + speck, a.y, c.z) }
    :tiny => Triangle { a, b: a + b * speck, c: a + c * speck }
    :vast => Triangle { a: a * 1e4, b: b * 1e4, c: c * one_of(edit rng, [1.0, 1e4]) }
    :edge_at_rim => Triangle {
      a: vec3(radius, -a.y.abs(), a.z),
      b: vec3(radius, b.y.abs(), a.z + b.z * one_of(edit rng, [0.0, speck, 1.0])),
      c,
    }
    :corner_at_rim => Triangle { a: vec3(radius, 0.0, a.z), b, c }
    :along_cone => {
      // A sliver that lies along the cone's side, and passes under its point.
      side = vec3(1.0, 0.0, 1.0 / (solid.degrees.to_radians() / 2.0).tan())
      Triangle { a: a * speck - side, b: b * speck + side * 3.0, c: c * speck + side * c.x }
    }
  }
}

pub fn each_tip(radius: F64) -> Tip {
  each(Tip.flat(radius), Tip.round(radius), Tip.cone(radius, 90.0))
}

pub fn any_solid(edit rng: Rng) -> Solid {
  Solid {
    kind: one_of(edit rng, Kind.all),
    radius: one_of(edit rng, [1.0, 2.0, 0.1 + 3.0 * rng.float()]),
    degrees: one_of(edit rng, [90.0, 1.0, 179.0, 1.0 + 179.0 * rng.float()]),
  }
}

// Each coordinate is from -3 to 3.
pub fn any_point(edit rng: Rng) -> Point { vec3(rng.float(), rng.float(), rng.float()) * 6.0 - 3.0 }

// A heap of triangles. On a coarse grid they share corners, edges and planes, so that many tie.
pub fn heap(edit rng: Rng, count: Size) -> List<Triangle> {
  is_on_grid = rng.chance(0.5)
  size = one_of(edit rng, [0.1, 0.4, 1.0])
  relief = one_of(edit rng, [0.0, 1e-12, 0.3, 1.0])
  List.filled_by(count, _ => {
    center = any_point(edit rng)
    corners = List.filled_by(3, _ => {
      free = center + any_point(edit rng) * size
      corner = if is_on_grid { free.map(x => x.round()) } else { free }
      vec3(corner.x, corner.y, corner.z * relief)
    })

    Triangle { a: corners[0], b: corners[1], c: corners[2] }
  })
}

// Long, thin triangles that lie about the same way. Some are walls, and they may climb or fan out.
pub fn bundle(edit rng: Rng, count: Size) -> List<Triangle> {
  way = any_direction(edit rng)
  (width, spread) = (one_of(edit rng, [0.0, 1e-9, 0.1]), one_of(edit rng, [0.0, 0.1]))
  climb = one_of(edit rng, [0.0, 1.0])
  List.filled_by(count, _ => {
    middle = any_point(edit rng) * 0.3
    half = Vec3.of(way * 4.0, climb * rng.float()) + any_point(edit rng) * spread
    aside = Vec3.of(way.perpendicular() * width, -rng.float())
    Triangle { a: middle - half, b: middle + half, c: middle + half * rng.float() + aside }
  })
}

// It's over or near a heap, and often on its grid.
pub fn any_position(edit rng: Rng) -> Position {
  free = any_point(edit rng).xy() * 2.0
  if rng.chance(0.5) { free.map(x => x.round()) } else { free }
}

// A sheet of joined triangles over a grid from -3 to 3. With whole heights, many share a plane.
pub fn terrain(edit rng: Rng) -> List<Triangle> {
  (is_terraced, relief) = (rng.chance(0.5), one_of(edit rng, [1e-12, 0.3, 1.0, 100.0]))
  nodes = List.filled_by(9, i => {
    z = any_point(edit rng).z
    vec3(
      F64(3 * (i % 3) - 3),
      F64(3 * (i / 3) - 3),
      relief * if is_terraced { z.round() } else { z },
    )
  })

  var triangles = List<Triangle>()
  for i in [0, 1, 3, 4] {
    triangles.push(Triangle { a: nodes[i], b: nodes[i + 1], c: nodes[i + 4] })
    triangles.push(Triangle { a: nodes[i], b: nodes[i + 4], c: nodes[i + 3] })
  }

  triangles
}
