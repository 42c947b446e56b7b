// Plans cuts over random models, at any size and place, and has the slow judge look them over.

import random { Rng }
import tipdrop { Cutting, Model, Triangle }
import vectors { vec2, vec3 }
import ./choices { one_of }
import ./frames { any_frame }
import ./jobs { any_job, any_job_over, finest, grazing_job, hazardous_job, on_any_steps }
import ./judge { Job }
import ./scenes { Hazard, bundle }
import ./solid { Solid }

// Each test runs with no resolution, and with one.
fn each_way(edit rng: Rng, job: Job) -> Job {
  if each(false, true) { on_any_steps(edit rng, job) } else { job }
}

test "a cut over any model is neither too low nor too high" (seed: u64) {
  set_time_limit(120s)
  var rng = random.new(seed)
  job = each_way(edit rng, any_job(edit rng, 8))
  job.expect_good(job.plan(), edit rng)
}

test "nor is one over long, thin triangles that lie at a slant" (seed: u64) {
  set_time_limit(120s)
  var rng = random.new(seed)
  job = each_way(edit rng, any_job_over(edit rng, any_frame(edit rng), bundle(edit rng, 6)))
  job.expect_good(job.plan(), edit rng)
}

test "nor is one over a sliver, a wall, a speck or something at the rim" (
  seed: u64,
  hazard: Hazard,
) {
  set_time_limit(120s)
  var rng = random.new(seed)
  job = each_way(edit rng, hazardous_job(edit rng, hazard))
  job.expect_good(job.plan(), edit rng)
}

test "nor is one with a needle or a speck for a tip, or far waypoints, or the finest accuracy" (
  seed: u64,
) {
  set_time_limit(120s)
  var rng = random.new(seed)
  var job = any_job(edit rng, 3)
  job.cutting.allowance = 0.0
  job.solid.degrees = one_of(edit rng, [1e-23, 1e-6, 0.01, 180.0])
  job.solid.radius = max(job.solid.radius * one_of(edit rng, [1.0, 1e-6, 1e-13, 1e-20]), 1e-25)
  if rng.chance(0.3) and job.path is [from, to, ..] {
    job.path = [from + (from - to) * 1e4, to + (to - from) * 1e4]
  }

  // A curve takes thousands of points at the finest accuracy, which is too many to judge often.
  least = finest(job).cutting.accuracy
  job.cutting.accuracy = if rng.chance(0.1) { least } else { max(job.cutting.accuracy, least) }
  job = each_way(edit rng, job)
  job.expect_good(job.plan(), edit rng)
}

// On such gentle slopes, the wanted height nearby leaves no room for a slip in the accuracy.
test "nor is one on the coarsest steps, over low hills" (seed: u64) {
  var rng = random.new(seed)
  tops = List.filled_by(9, _ => vec3(9.0 * rng.float(), rng.float(), 1.0 + 0.01 * rng.float()))
  job = Job {
    model: Model.new(tops.map(a => Triangle { a, b: a, c: a })),
    solid: Solid { kind: :round, radius: 30.0, degrees: 90.0 },
    path: [vec2(-1.0, 0.0), vec2(10.0, one_of(edit rng, [0.0, 1.0]))],
    cutting: Cutting {
      top: 2.0,
      floor: 0.0,
      depth: 1.0,
      accuracy: 0.004,
      clearance: 1.0,
      resolution: 0.001,
    },
  }

  job.expect_good(job.plan(), edit rng)
}

test "nor is one on steps, whose stations are off its line and nearer to a wall" (seed: u64) {
  set_time_limit(120s)
  var rng = random.new(seed)
  job = grazing_job(edit rng)
  moves = job.plan()
  job.expect_good(moves, edit rng)
  expect job.passes(moves).all(pass => pass.size <= 250)

  // The judge only samples a move, and a spike is easy to miss.
  for triangle in job.model.triangles[1..] {
    nearest = moves.find_min_by(move => (move.to.xy() - triangle.a.xy()).length())
      else panic("there are moves")
    index = (nearest + rng.below(2)).clamp(1, moves.size - 1)
    expect job.solid.clearance_along(moves[index - 1].to, moves[index].to, triangle)
      >= -job.tolerance()
  }
}

// This doesn't go by the wanted height at all, but by the real tip and the whole of a move.
test "all along a move, the tip stays the allowance from a triangle" (seed: u64, hazard: Hazard?) {
  set_time_limit(120s)
  var rng = random.new(seed)
  plain = if hazard is some(kind) { hazardous_job(edit rng, kind) } else { any_job(edit rng, 3) }
  job = each_way(edit rng, plain)
  moves = job.plan()

  // The search is slow, so it's given the moves that come nearest to a triangle at their middles.
  pairs = List.filled_by(30, _ => {
    index = 1 + rng.below(moves.size - 1)
    (moves[index - 1].to, moves[index].to, one_of(edit rng, job.model.triangles))
  })

  nearest = pairs.map(((from, to, triangle)) => job.solid.clearance(from.mix(to, 0.5), triangle))
  (from, to, triangle) = pairs[nearest.find_min_by(gap => gap) else panic("there are 30")]
  expect job.solid.clearance_along(from, to, triangle) >= job.cutting.allowance - job.tolerance()
}

test "a cut is accepted if it just fits the limit on points, and not if it's one over" (seed: u64) {
  var rng = random.new(seed)
  job = each_way(edit rng, any_job(edit rng, 8))
  moves = job.plan()
  expect Job { ..job, cutting: Cutting { ..job.cutting, max_points: moves.size } }.plan() == moves
  expect Job {
    ..job,
    cutting: Cutting { ..job.cutting, max_points: moves.size - 1 },
  }.plan() fails :too_many_points(_)
}
