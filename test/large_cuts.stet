// Plans large cuts in a real build, against a real clock.

import tipdrop { Cutting, Model, Tip }
import vectors { vec2 }
import ../tests/shapes { domed_block, square, zigzag }

const usual = Cutting { top: 6.0, floor: 0.0, depth: 10.0, accuracy: 0.01, clearance: 2.0 }

// The raster is turned by that many radians.
fn has_small_raster(angle: F64, resolution: F64?) -> Bool {
  turned = zigzag(161).map(at => at.rotate(vec2(angle.cos(), angle.sin())))
  cutting = Cutting { ..usual, top: 25.0, depth: 25.0, resolution }
  Model.new(domed_block()).plan_cut(Tip.round(3.0), [turned], cutting).size <= 20_000
}

// Returns none if there are too many points.
fn points_over_slab(cutting: Cutting) -> Size? {
  model = Model.new(square(10.0, 5.0))
  model.plan_cut(
    Tip.flat(1.0),
    [[vec2(-20.0, 0.0), vec2(20.0, 0.0)]],
    cutting,
  ).size catch :too_many_points(_) {
    none
  }
}

fn check(name: Str, holds: fn() -> Bool fails tipdrop.Problem) {
  start = Clock.monotonic()
  if not holds() { panic("{name}: the answer is wrong") }

  took = Clock.monotonic() - start
  Console.print("{name}: {took}")
  if took > 10s { panic("{name}: that's too slow") }
}

fn main() {
  check("a finishing raster", () => has_small_raster(0.0, none))
  check("the raster on steps", () => has_small_raster(0.0, 0.001))
  check("a slanting raster on the coarsest steps", () => has_small_raster(0.5, 0.0025))
  check("a depth of 1e-12", () => points_over_slab(Cutting { ..usual, depth: 1e-12 }) is none)

  // Below the slab's top, each pass has eight points.
  fine = Cutting { ..usual, top: 5.0, depth: 5.0 / 1_250_000.0 }
  check("ten million points", () => points_over_slab(fine) == 10_000_000)
  check("one pass more", () => points_over_slab(Cutting { ..fine, top: 5.0 + fine.depth }) is none)

  stepped = Cutting { ..fine, resolution: fine.depth }
  check("ten million points on steps", () => points_over_slab(stepped) == 10_000_000)
  check(
    "one point too many",
    () => points_over_slab(Cutting { ..stepped, max_points: 9_999_999 }) is none,
  )
}
