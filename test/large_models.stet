// Compares the times of like jobs on large models, in a real build.

import math { tau }
import random { Rng }
import tipdrop { Cutting, Model, Point, Position, Sampling, Tip, Triangle }
import vectors { Vec3, vec2, vec3 }
import ../tests/choices { any_direction, one_of }
import ../tests/shapes { zigzag }

fn time_of(job: fn() fails tipdrop.Problem) -> Duration {
  start = Clock.monotonic()
  job()
  Clock.monotonic() - start
}

// The job may take ten times as long as the usual one. It gets three tries, as the machine may be
// busy.
fn check(name: Str, job: fn() fails tipdrop.Problem, usual_job: fn() fails tipdrop.Problem) {
  var took = 24h, usual = 24h
  for _ in 0..3 {
    (took, usual) = (min(time_of(job), took), min(time_of(usual_job), usual))
    Console.print("{name}: {took}, against {usual}")
    if took <= usual * 10 { return }
  }

  panic("{name}: that's too slow")
}

// It goes from (0, 0) to (100, -100), a row at a time. `height` takes a corner's column and row.
fn plate(cells: Int, height: fn(Int, Int) -> F64) -> List<Triangle> {
  var triangles = List<Triangle>()
  for cell in 0..cells * cells {
    (i, j) = (cell % cells, cell / cells)
    [a, b, c, d] = [(i, j), (i + 1, j), (i + 1, j + 1), (i, j + 1)].map(((column, row)) => {
      vec3(100.0 * F64(column) / F64(cells), -100.0 * F64(row) / F64(cells), height(column, row))
    }) else panic("a cell has four corners")

    triangles.extend([Triangle { a, b, c }, Triangle { a, b: c, c: d }])
  }

  triangles
}

fn trace_level(model: Model, tip: Tip) {
  sampling = Sampling { step: 0.01, max_change: 0.1, min_step: 0.001 }
  samples = model.trace(tip, [vec2(0.0, -50.0), vec2(100.0, -50.0)], sampling)
  is_level = samples.all(each => each.contact is some(found) and found.height.abs() <= 1e-10)
  if samples.size != 10_001 or not is_level { panic("the plate's trace is wrong") }
}

// Its grade is the cosine of a quarter turn, as an F64.
fn check_turned_plate() {
  level = Model.new(plate(708, (_, _) => 0.0))
  for grade in [6.123233995736766e-17, -6.123233995736766e-17] {
    tilted = Model.new(plate(708, (_, row) => grade * 100.0 * F64(row) / 708.0))
    for tip in [Tip.flat(3.0), Tip.flat(10.0)] {
      check(
        "a radius of {tip.radius} on a grade of {grade}",
        () => trace_level(tilted, tip),
        () => trace_level(level, tip),
      )
    }
  }
}

type Call = drops | trace | cut | cut_on_steps

// The drops are spread along the path.
fn run(call: Call, model: Model, tip: Tip, path: [Position]) {
  match call {
    :drops => for index in 1..path.size {
      for step in 0..500 {
        _ = model.drop(tip, path[index - 1].mix(path[index], F64(step) / 500.0))
      }
    }
    :trace => _ = model.trace(tip, path, Sampling { step: 0.2, max_change: 0.1, min_step: 0.001 })
    :cut => _ = model.plan_cut(tip, [copy path], cutting)
    :cut_on_steps => _ = model.plan_cut(tip, [copy path], Cutting { ..cutting, resolution: 0.001 })
  }
}

const cutting = Cutting { top: 30.0, floor: -1.0, depth: 31.0, accuracy: 0.01, clearance: 2.0 }

fn direction(radians: F64) -> Position { vec2(radians.cos(), radians.sin()) }

// Its heights tilt any way, and may be noisy, but all of them tie.
fn check_any_floor(edit rng: Rng) {
  base = one_of(edit rng, [0.0, 5.0])
  spread = F64(10).powi(-rng.between(12, 16))
  grade = any_direction(edit rng) * spread / 250.0
  roughness = spread * one_of(edit rng, [0.0, 0.01, 1.0])
  noise = List.filled_by(251 * 251, _ => roughness * rng.float())
  var rough = plate(250, (i, j) => base + grade.dot(vec2(F64(i), F64(j))) + noise[251 * j + i])
  var level = plate(250, (_, _) => base)
  if rng.chance(0.5) {
    rough.reverse()
    level.reverse()
  }

  (rough_model, level_model) = (Model.new(rough), Model.new(level))
  path = zigzag(9).map(at => at + vec2(50.0, -50.0))
  for call in Call.all {
    check(
      "{call} on a floor at {base}, with a grade of {grade} and a roughness of {roughness}",
      () => run(call, rough_model, Tip.flat(10.0), path),
      () => run(call, level_model, Tip.flat(10.0), path),
    )
  }
}

// It lies along x from -40 to 40, and has no ends.
fn cylinder(sides: Int) -> List<Triangle> {
  var triangles = List<Triangle>()
  for side in 0..sides {
    [one, other] = [side, side + 1].map(index => direction(tau * F64(index) / F64(sides)) * 15.0)
      else panic("a side has two edges")
    (a, c) = (vec3(-40.0, one.x, 15.0 + one.y), vec3(40.0, other.x, 15.0 + other.y))
    triangles.push(Triangle { a, b: vec3(40.0, a.y, a.z), c })
    triangles.push(Triangle { a, b: c, c: vec3(-40.0, c.y, c.z) })
  }

  triangles
}

fn reshaped(triangles: [Triangle], moved: fn(Point) -> Point) -> List<Triangle> {
  triangles.map(each => Triangle { a: moved(each.a), b: moved(each.b), c: moved(each.c) })
}

fn turned(triangles: [Triangle], radians: F64) -> Model {
  Model.new(
    reshaped(triangles, corner => Vec3.of(corner.xy().rotate(direction(radians)), corner.z))
  )
}

fn cut_cylinder(model: Model, path: [Position]) {
  points =
    model.plan_cut(Tip.flat(3.0), [copy path], Cutting { ..cutting, floor: 0.0, depth: 30.0 }).size
  if not 5500 <= points <= 5570 { panic("the cylinder's cut has the wrong number of points") }
}

fn check_turned_cylinder() {
  (slanting, straight) = (turned(cylinder(1440), tau / 8.0), Model.new(cylinder(1440)))
  path = zigzag(81)
  check(
    "a cut over a cylinder that's turned by 45 degrees",
    () => cut_cylinder(slanting, path),
    () => cut_cylinder(straight, path.map(at => at.rotate(direction(-tau / 8.0)))),
  )
}

// A rod that may taper, or be cut off at a slant, so that its triangles differ in way and length.
fn any_rod(edit rng: Rng) -> List<Triangle> {
  (taper, slant) = (one_of(edit rng, [0.0, 0.002]), one_of(edit rng, [0.0, 1.0]))
  reshaped(cylinder(720), corner => {
    vec3(corner.x + slant * corner.y, corner.y * (1.0 + taper * corner.x), corner.z)
  })
}

// The model and the path are turned together, so it's the same job.
fn check_any_turn(edit rng: Rng, tip: Tip) {
  (triangles, turn) = (any_rod(edit rng), tau * rng.float())
  bearing = one_of(edit rng, [0.0, tau / 4.0, -turn])
  (slanting, straight) = (turned(triangles, turn), Model.new(triangles))
  path = zigzag(17).map(at => at.rotate(direction(bearing)))
  for call in Call.all {
    check(
      "{call} on a rod that's turned by {turn}, at a bearing of {bearing}",
      () => run(call, slanting, tip, path.map(at => at.rotate(direction(turn)))),
      () => run(call, straight, tip, path),
    )
  }
}

fn main() {
  var rng = random.new(1)
  for tip in [Tip.flat(3.0), Tip.round(3.0), Tip.cone(3.0, 90.0)] {
    for _ in 0..4 { check_any_turn(edit rng, tip) }
  }

  check_turned_cylinder()
  for _ in 0..12 { check_any_floor(edit rng) }
  check_turned_plate()
}
