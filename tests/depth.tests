// Cuts up a ramp on a machine's steps, close beside a wall, and looks at how the passes step down.

import random
import tipdrop { Cutting, Model, Point, Triangle }
import vectors { vec2, vec3 }
import ./judge { Job }
import ./solid { Solid }

const ramp = Triangle {
  a: vec3(0.0, -300.0, 0.0),
  b: vec3(48.0, 0.0, 12.0),
  c: vec3(0.0, 300.0, 0.0),
}

// It's 12 high, and runs beside the path through (0, y), which is 0.8 y away from it.
fn wall(y: F64) -> Triangle {
  Triangle {
    a: vec3(-40.0, y - 30.0, 12.0),
    b: vec3(80.0, y + 60.0, 12.0),
    c: vec3(80.0, y + 60.0, 0.0),
  }
}

// The tip is 0.25 high at the path's start, and 10.25 at its end.
fn up_the_ramp(walls: [Triangle]) -> Job {
  Job {
    model: Model.new([ramp] + walls),
    solid: Solid { kind: :flat, radius: 1.0, degrees: 90.0 },
    path: [vec2(0.0, 0.0), vec2(40.0, 30.0)],
    cutting: Cutting {
      top: 12.0,
      floor: 0.0,
      depth: 1.0,
      accuracy: 0.01,
      clearance: 2.0,
      resolution: 0.001,
    },
  }
}

fn height_halfway(pass: [Point]) -> F64 {
  after = pass.find_where(point => point.x > 20.0) else panic("the path ends at 40")
  (from, to) = (pass[after - 1], pass[after])
  from.mix(to, (20.0 - from.x) / (to.x - from.x)).z
}

test "no pass takes off more than the depth, less than a step from one wall or two" {
  job = up_the_ramp([wall(1.2503)] + each([], [wall(-1.2503)]))
  moves = job.plan()
  var rng = random.new(1)
  job.expect_good(moves, edit rng)

  var stock = 12.0
  for pass in job.passes(moves) {
    expect stock - height_halfway(pass) <= 1.01
    stock = min(stock, height_halfway(pass))
  }
}

test "a whole step further away, the passes go down beside the wall, and the last is one move" {
  job = up_the_ramp([wall(1.2513)])
  passes = job.passes(job.plan())
  expect passes.size == 12
  for index, pass in passes {
    expect -1e-10 <= height_halfway(pass) - max(11.0 - F64(index), 5.25) <= 0.013
  }

  expect passes[11] is [start, end]
    and (start - vec3(0.0, 0.0, 0.25)).length() <= 1e-10
    and (end - vec3(40.0, 30.0, 10.25)).length() <= 1e-10
}

test "the last pass is still one move beside a wall, if that keeps to the depth" {
  // The wall is a little higher than the tip all along, or is only beside the end of the path.
  (from, to, is_one_move) = each(
    (vec2(0.0, 1.2), vec2(40.0, 11.2), true),
    (vec2(0.0, 1.3), vec2(40.0, 11.3), false),
    (vec2(39.0, 12.0), vec2(40.0, 12.0), true),
    (vec2(38.0, 12.0), vec2(40.0, 12.0), false),
  )

  [a, b] = [from, to].map(end => vec3(end.x - 0.6, 0.75 * end.x + 0.8003, end.y))
    else panic("a wall has two ends")
  job = up_the_ramp([Triangle { a, b, c: vec3(b.x, b.y, 0.0) }])
  moves = job.plan()
  var rng = random.new(1)
  job.expect_good(moves, edit rng)
  expect (job.passes(moves)[11].size == 2) == is_one_move
}

test "so is it beside a post, if earlier passes came down within the accuracy of all of that" {
  // They're on top of it for 0.042, which is more than twice the accuracy in the second case.
  top = vec3(19.4, 15.8003, 12.0)
  var job = up_the_ramp([Triangle { a: top, b: top, c: top }])
  (accuracy, is_one_move) = each((0.022, true), (0.02, false))
  job.cutting.accuracy = accuracy
  moves = job.plan()
  var rng = random.new(1)
  job.expect_good(moves, edit rng)
  expect (job.passes(moves)[11].size == 2) == is_one_move
}

test "of two slopes in one path, only the one that's beside a wall stays over it" {
  var job = up_the_ramp([wall(1.2503)])
  job.path += [vec2(40.0, 20.0), vec2(0.0, -10.0)]
  passes = job.passes(job.plan())
  expect passes.size == 12
  for index, pass in passes {
    expect pass[pass.size - 1].z.is_near(max(11.0 - F64(index), 0.25), 1e-10)
  }

  last = [
    vec3(0.0, 0.0, 0.25),
    vec3(0.0, 0.0, 12.0),
    vec3(40.0, 30.0, 12.0),
    vec3(40.0, 30.0, 10.25),
    vec3(40.0, 20.0, 10.25),
    vec3(0.0, -10.0, 0.25),
  ]

  expect passes[11].size == last.size
  for index, point in passes[11] { expect (point - last[index]).length() <= 1e-10 }
}
