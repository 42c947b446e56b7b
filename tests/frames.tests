// Carries a test that's built near the origin, a few units across, to any size, place and bearing.

import random { Rng }
import tipdrop { Cutting, Point, Position, Sampling, Triangle }
import vectors { Vec3, vec2, vec3 }
import ./choices { any_direction, one_of }
import ./scenes { any_point }
import ./solid { Solid }

// It turns, then shifts, and then scales.
pub data Frame {
  turn: Position = vec2(1.0, 0.0),
  shift: Point = vec3(0.0, 0.0, 0.0),
  scale: F64 = 1.0,
}

pub fn any_frame(edit rng: Rng) -> Frame {
  Frame {
    turn: if rng.chance(0.3) { vec2(1.0, 0.0) } else { any_direction(edit rng) },
    shift: any_point(edit rng) * one_of(edit rng, [0.0, 1.0, 1e4]),
    scale: F64(10).powi(one_of(edit rng, [0, -3, -6, rng.between(-17, 19)])),
  }
}

pub fn Frame.position(self, at: Position) -> Position { (at.rotate(@turn) + @shift.xy()) * @scale }
pub fn Frame.height(self, z: F64) -> F64 { (z + @shift.z) * @scale }
pub fn Frame.point(self, point: Point) -> Point { Vec3.of(@position(point.xy()), @height(point.z)) }
pub fn Frame.solid(self, solid: Solid) -> Solid { Solid { ..solid, radius: solid.radius * @scale } }

pub fn Frame.triangles(self, triangles: [Triangle]) -> List<Triangle> {
  triangles.map(each => Triangle { a: @point(each.a), b: @point(each.b), c: @point(each.c) })
}

pub fn Frame.sampling(self, sampling: Sampling) -> Sampling {
  Sampling {
    ..sampling,
    step: sampling.step * @scale,
    max_change: sampling.max_change * @scale,
    min_step: sampling.min_step * @scale,
  }
}

pub fn Frame.cutting(self, cutting: Cutting) -> Cutting {
  Cutting {
    ..cutting,
    top: @height(cutting.top),
    floor: @height(cutting.floor),
    depth: cutting.depth * @scale,
    allowance: cutting.allowance * @scale,
    accuracy: cutting.accuracy * @scale,
    clearance: cutting.clearance * @scale,
  }
}
