// Times the package on a hilly 100 by 100 surface of a million triangles.

import tipdrop { Cutting, Model, Point, Position, Sampling, Tip, Triangle }
import vectors { vec2, vec3 }

const cells = 708

fn hill(column: Int, row: Int, relief: F64) -> Point {
  (x, y) = (100.0 * F64(column) / F64(cells), 100.0 * F64(row) / F64(cells))
  vec3(x, y, relief * ((x / 7.0).sin() * (y / 9.0).cos() + 0.1 * (x + y / 2.0).sin()))
}

fn surface(relief: F64) -> List<Triangle> {
  var triangles = List<Triangle>()
  for row in 0..cells {
    for column in 0..cells {
      (a, c) = (hill(column, row, relief), hill(column + 1, row + 1, relief))
      triangles.push(Triangle { a, b: hill(column + 1, row, relief), c })
      triangles.push(Triangle { a, b: c, c: hill(column, row + 1, relief) })
    }
  }

  triangles
}

fn main() {
  positions = List.filled_by(300 * 300, i => vec2(F64(i % 300), F64(i / 300)) / 3.0)
  for relief in [5.0, 0.0] {
    triangles = surface(relief)
    start = Clock.monotonic()
    model = Model.new(triangles)
    Console.print(
      "relief {relief}: {model.triangles.size} triangles in {Clock.monotonic() - start}"
    )

    for radius in [0.2, 3.0] {
      time_tip("flat", model, Tip.flat(radius), positions)
      time_tip("round", model, Tip.round(radius), positions)
      time_tip("cone", model, Tip.cone(radius, 90.0), positions)
    }
  }
}

fn time_tip(name: Str, model: Model, tip: Tip, positions: [Position]) {
  start = Clock.monotonic()
  hits = positions.count(at => model.drop(tip, at) is not none)
  one_core = micros_each(start, hits)

  restart = Clock.monotonic()
  all_cores = micros_each(restart, model.drop_all(tip, positions).size)
  Console.print("  {name} of radius {tip.radius}: {one_core} us a drop, {all_cores} on all cores")

  // Back and forth over the whole surface, in rows that are 1 apart.
  waypoints = List.filled_by(200, i => vec2(if i % 4 is 1 | 2 { 100.0 } else { 0.0 }, F64(i / 2)))
  trace_start = Clock.monotonic()
  count =
    model.trace(tip, waypoints, Sampling { step: 0.5, max_change: 0.05, min_step: 0.001 }).size
  Console.print("    a path of {count} samples: {micros_each(trace_start, count)} us a sample")

  cutting = Cutting { top: 6.0, floor: -6.0, depth: 12.0, accuracy: 0.01, clearance: 2.0 }
  cut_start = Clock.monotonic()
  points = model.plan_cut(tip, [waypoints], cutting).size
  Console.print("    a cut of {points} points along it: {Clock.monotonic() - cut_start}")

  // Slanting rows are the slowest on steps, since their points can't stay on their lines.
  slanting = waypoints.map(at => at + vec2(0.0, at.x / 300.0))
  steps_start = Clock.monotonic()
  stepped = model.plan_cut(tip, [slanting], Cutting { ..cutting, resolution: 0.001 }).size
  Console.print("    {stepped} points, slanting and on steps: {Clock.monotonic() - steps_start}")
}

fn micros_each(start: MonotonicTime, count: Int) -> Text {
  (F64((Clock.monotonic() - start).micros()) / F64(count)).to_fixed(2)
}
