// Plans large cuts in a real build, against a real clock.

import math { tau }
import tipdrop { Cutting, Model, Point, Tip, Triangle }
import vectors { vec2, vec3 }

const usual = Cutting { top: 6.0, floor: 0.0, depth: 10.0, accuracy: 0.01, clearance: 2.0 }

fn quad(a: Point, b: Point, c: Point, d: Point) -> List<Triangle> {
  [Triangle { a, b, c }, Triangle { a, b: c, c: d }]
}

fn square(half: F64, z: F64) -> List<Triangle> {
  quad(vec3(-half, -half, z), vec3(half, -half, z), vec3(half, half, z), vec3(-half, half, z))
}

fn on_dome(ring: Int, sector: Int) -> Point {
  (up, around) = (tau / 4.0 * F64(ring) / 40.0, tau * F64(sector % 160) / 160.0)
  vec3(up.cos() * around.cos(), up.cos() * around.sin(), up.sin()) * 15.0 + vec3(0.0, 0.0, 10.0)
}

// The raster is turned by that many radians.
fn has_small_raster(angle: F64, resolution: F64?) -> Bool {
  var triangles = square(60.0, 0.0) + square(25.0, 10.0)
  for i in 0..40 * 160 {
    (ring, sector) = (i / 160, i % 160)
    triangles.append(
      quad(
        on_dome(ring, sector),
        on_dome(ring, sector + 1),
        on_dome(ring + 1, sector + 1),
        on_dome(ring + 1, sector),
      )
    )
  }

  path = List.filled_by(
    322,
    i => vec2(if i % 4 is 1 | 2 { 40.0 } else { -40.0 }, F64(i / 2) / 2.0 - 40.0),
  )
  turned = path.map(at => at.rotate(vec2(angle.cos(), angle.sin())))
  cutting = Cutting { ..usual, top: 25.0, depth: 25.0, resolution }
  Model.new(triangles).plan_cut(Tip.round(3.0), [turned], cutting).size <= 20_000
}

// Returns none if there are too many points.
fn points_over_slab(cutting: Cutting) -> Size? {
  model = Model.new(square(10.0, 5.0))
  model.plan_cut(
    Tip.flat(1.0),
    [[vec2(-20.0, 0.0), vec2(20.0, 0.0)]],
    cutting,
  ).size catch :too_many_points(_) {
    none
  }
}

fn check(name: Str, holds: fn() -> Bool fails tipdrop.Problem) {
  start = Clock.monotonic()
  if not holds() { panic("{name}: the answer is wrong") }

  took = Clock.monotonic() - start
  Console.print("{name}: {took}")
  if took > 10s { panic("{name}: that's too slow") }
}

fn main() {
  check("a finishing raster", () => has_small_raster(0.0, none))
  check("the raster on steps", () => has_small_raster(0.0, 0.001))
  check("a slanting raster on the coarsest steps", () => has_small_raster(0.5, 0.0025))
  check("a depth of 1e-12", () => points_over_slab(Cutting { ..usual, depth: 1e-12 }) is none)

  // Below the slab's top, each pass has eight points.
  fine = Cutting { ..usual, top: 5.0, depth: 5.0 / 1_250_000.0 }
  check("ten million points", () => points_over_slab(fine) == 10_000_000)
  check("one pass more", () => points_over_slab(Cutting { ..fine, top: 5.0 + fine.depth }) is none)

  stepped = Cutting { ..fine, resolution: fine.depth }
  check("ten million points on steps", () => points_over_slab(stepped) == 10_000_000)
  check(
    "one point too many",
    () => points_over_slab(Cutting { ..stepped, max_points: 9_999_999 }) is none,
  )
}
