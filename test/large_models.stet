// Compares the times of like jobs on large models, in a real build.

import tipdrop { Model, Point, Sampling, Tip, Triangle }
import vectors { vec2, vec3 }

// The best of three runs, since the machine may be busy.
fn time_of(job: fn() fails tipdrop.Problem) -> Duration {
  var best = 24h
  for _ in 0..3 {
    start = Clock.monotonic()
    job()
    best = min(Clock.monotonic() - start, best)
  }

  best
}

fn check(name: Str, took: Duration, usual: Duration) {
  Console.print("{name}: {took}, against {usual}")
  if took > usual * 10 { panic("{name}: that's too slow") }
}

// It goes from (0, 0) to (100, -100), a row at a time. `height` takes a corner's column and row.
fn plate(cells: Int, height: fn(Int, Int) -> F64) -> Model {
  var triangles = List<Triangle>()
  for cell in 0..cells * cells {
    (i, j) = (cell % cells, cell / cells)
    [a, b, c, d] = [(i, j), (i + 1, j), (i + 1, j + 1), (i, j + 1)].map(((column, row)) => {
      vec3(100.0 * F64(column) / F64(cells), -100.0 * F64(row) / F64(cells), height(column, row))
    }) else panic("a cell has four corners")

    triangles.extend([Triangle { a, b, c }, Triangle { a, b: c, c: d }])
  }

  Model.new(triangles)
}

fn trace_level(model: Model, tip: Tip) {
  sampling = Sampling { step: 0.01, max_change: 0.1, min_step: 0.001 }
  samples = model.trace(tip, [vec2(0.0, -50.0), vec2(100.0, -50.0)], sampling)
  is_level = samples.all(each => each.contact is some(found) and found.height.abs() <= 1e-10)
  if samples.size != 10_001 or not is_level { panic("the plate's trace is wrong") }
}

// Its grade is the cosine of a quarter turn, as an F64.
fn check_turned_plate() {
  level = plate(708, (_, _) => 0.0)
  for grade in [6.123233995736766e-17, -6.123233995736766e-17] {
    turned = plate(708, (_, row) => grade * 100.0 * F64(row) / 708.0)
    for tip in [Tip.flat(3.0), Tip.flat(10.0)] {
      check(
        "a radius of {tip.radius} on a grade of {grade}",
        time_of(() => trace_level(turned, tip)),
        time_of(() => trace_level(level, tip)),
      )
    }
  }
}

fn main() { check_turned_plate() }
