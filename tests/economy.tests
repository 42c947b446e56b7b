// A cut has no more moves on even ground, and no more passes, than it needs. Rounding mustn't
// change that, so these run at any size and place.

import random
import tipdrop { Cutting, Model, Point, Triangle }
import vectors { vec2, vec3 }
import ./choices { any_direction, one_of }
import ./frames { Frame, any_frame }
import ./jobs { job_in, on_any_steps }
import ./judge { Job }
import ./scenes { any_point, any_position, any_solid, heap }
import ./shapes { banks, plane, square }
import ./solid { Solid }

const usual = Cutting { top: 9.0, floor: -9.0, depth: 5e5, accuracy: 0.01, clearance: 1.0 }

test "each leg on a plane is one move that lies on it, even between legs that leave it" (
  seed: u64,
) {
  var rng = random.new(seed)
  steepness = one_of(edit rng, [0.0, 1e-9, 0.75, 30.0, 1e4])
  way = any_direction(edit rng)
  (a, b) = (any_point(edit rng).xy() * 2.0, any_point(edit rng).xy())
  inner = [a, b, b + way.perpendicular(), b + any_direction(edit rng) * 1e-3, -a]
  job = job_in(
    any_frame(edit rng),
    plane(way * steepness),
    any_solid(edit rng),
    [vec2(-19.0, 3.0)] + inner + [vec2(19.0, 5.0)],
    Cutting { ..usual, floor: -2e5, allowance: one_of(edit rng, [0.0, rng.float()]) },
  )

  [pass] = job.passes(job.plan()) else panic("there's one level")
  on_plane = job.path[1..=inner.size]
  first = pass.find_last_where(point => point.xy() == on_plane[0]) else panic("it's a waypoint")
  for index, at in on_plane {
    expect pass[first + index].xy() == at
    expect pass[first + index].z.is_near(job.held(at), job.tolerance())
  }
}

test "a leg is one move at a level that the model only just reaches" (seed: u64) {
  var rng = random.new(seed)
  peak = vec3(rng.float(), 0.0, 0.6)
  hill = Triangle { a: peak, b: vec3(-3.0, 1.0, 0.0), c: vec3(3.0, -2.0, 0.0) }
  cutting = Cutting { ..usual, top: 0.9, floor: 0.0, depth: 0.3 }
  path = [vec2(-9.0, 0.0), vec2(9.0, 0.0)]
  job = job_in(any_frame(edit rng), [hill], any_solid(edit rng), path, cutting)
  passes = job.passes(job.plan())
  expect passes.size == 3 and passes[0].size == 2 and passes[1].size > 2
}

test "a path is finished by ground that's exactly at a level, and not by any that's below" (
  seed: u64,
) {
  var rng = random.new(seed)
  frame = any_frame(edit rng)
  (below, count) = each((0.0, 3), (1e-7, 4))
  ground = Frame { shift: vec3(0.0, 0.0, 0.3 - below) }.triangles(plane(vec2(0.0, 0.0)))
  path = List.filled_by(1 + rng.below(3), _ => any_position(edit rng))
  cutting = Cutting { ..usual, top: 1.4, depth: 0.3, allowance: 0.2 }
  job = job_in(frame, ground, Solid { ..any_solid(edit rng), degrees: 180.0 }, path, cutting)
  expect job.passes(job.plan()).size == count
}

test "a dip that's as wide as the accuracy keeps a path going, however shallow" (seed: u64) {
  var rng = random.new(seed)
  start = 6.0 * rng.float()
  (bottom, count) = each((4.9999, 2), (2.5, 4))
  solid = Solid { kind: :flat, radius: 1.0, degrees: 90.0 }
  cutting = Cutting { ..usual, top: 6.0, depth: 1.0 }
  path = [vec2(-9.0, 0.0), vec2(9.0, 0.0)]
  triangles = banks(start - 1.0, start + 1.01, 5.0) + square(30.0, bottom)
  job = job_in(any_frame(edit rng), triangles, solid, path, cutting)
  expect job.passes(job.plan()).size == count
}

test "several paths get the passes that each gets alone, a level at a time" (seed: u64) {
  var rng = random.new(seed)

  // The far square keeps the tolerance the same, whichever paths there are.
  model = Model.new(heap(edit rng, 12) + square(50.0, -9.0))
  paths = List.filled_by(3, _ => List.filled_by(1 + rng.below(2), _ => any_position(edit rng)))
  cutting = Cutting { ..usual, top: 2.0, floor: -3.0, depth: 1.0, accuracy: 0.1 }
  solid = any_solid(edit rng)
  singles = paths.map(path => Job { model, solid, path, cutting })
  alone = singles.map(job => job.passes(job.plan()))

  var expected = List<List<Point>>()
  for level in 0..5 {
    expected.append(alone.filter_map(passes => passes.get(level).map(pass => copy pass)))
  }

  expect singles[0].passes(model.plan_cut(solid.tip(), paths, cutting)) == expected
}

test "on steps, each leg on a plane is one move, on the first step above it" (seed: u64) {
  var rng = random.new(seed)
  grade = any_direction(edit rng) * one_of(edit rng, [0.0, 1e-9, 0.75, 30.0, 1e4])
  path = List.filled_by(4, _ => any_point(edit rng).xy() * 2.0)
  cutting = Cutting { ..usual, floor: -2e5, allowance: one_of(edit rng, [0.0, rng.float()]) }
  plain = job_in(any_frame(edit rng), plane(grade), any_solid(edit rng), path, cutting)
  job = on_any_steps(edit rng, plain)
  step = job.cutting.resolution else panic("it's on steps")

  [pass] = job.passes(job.plan()) else panic("there's one level")
  expect pass.size <= path.size
  for point in pass {
    expect -job.tolerance() <= point.z - job.held(point.xy()) < step
  }
}

test "on steps, a slanting leg along a ridge or a wall has few points" (seed: u64) {
  var rng = random.new(seed)
  solid = any_solid(edit rng)
  aside = one_of(edit rng, [0.0, solid.radius]) + 0.002 * (rng.float() - 0.5)
  (a, b) = (vec3(-9.0, aside, 2.0), vec3(9.0, aside, 2.0 + 5.0 * rng.float()))
  triangles = [Triangle { a, b, c: vec3(0.0, aside + one_of(edit rng, [0.0, 3.0]), -9.0) }]
  frame = Frame { turn: any_direction(edit rng) }
  cutting = Cutting { ..usual, accuracy: 0.004, resolution: 0.001 }
  job = job_in(frame, triangles, solid, [vec2(-12.0, 0.0), vec2(12.0, 0.0)], cutting)
  expect job.plan().size <= 150
}
