// Cuts on a machine's steps, whose answers are known.

import tipdrop { Cutting, Model, Move, Position, Tip, Triangle }
import vectors { vec2, vec3 }
import ./frames { Frame }
import ./moves { cut, expect_heights, expect_moves, level_pass, line, only_pass, travel }
import ./shapes { square }

const usual = Cutting {
  top: 6.0,
  floor: 0.0,
  depth: 10.0,
  accuracy: 0.01,
  clearance: 2.0,
  resolution: 0.001,
}

fn ramp() -> Model {
  Model.new([
    Triangle { a: vec3(0.0, -20.0, 0.0), b: vec3(40.0, 0.0, 30.0), c: vec3(0.0, 20.0, 0.0) },
  ])
}

fn cut_nothing(paths: [List<Position>], cutting: Cutting) -> List<Move> {
  Model.new([]).plan_cut(Tip.flat(1.0), paths, cutting)
}

fn cut_slab(cutting: Cutting, z: F64 = 5.0) -> List<Move> {
  Model.new(square(10.0, z)).plan_cut(Tip.flat(1.0), [line(-5.0, 5.0)], cutting)
}

test "waypoints go to the nearest step, and stay as they are with no resolution" {
  path: List<Position> = [vec2(0.0004, -0.0006), vec2(10.1236, 3.14159)]
  expect_moves(
    cut_nothing([path], usual),
    level_pass([vec2(0.0, -0.001), vec2(10.124, 3.142)], 0.0, 8.0),
  )
  expect cut_nothing([path], Cutting { ..usual, resolution: none }) == level_pass(path, 0.0, 8.0)
}

test "levels and travel are on steps, and levels on one step count once, in the limit too" {
  path = line(0.0, 10.0)
  cutting = Cutting { ..usual, top: 1.0, depth: 0.3331, clearance: 2.0007 }
  expect_moves(
    cut_nothing([path], cutting),
    [0.667, 0.334, 0.001, 0.0].flat_map(z => level_pass(path, z, 3.001)),
  )

  raised = Cutting { ..cutting, floor: 0.0006, max_points: 12 }
  expect_moves(
    cut_nothing([path], raised),
    [0.667, 0.334, 0.001].flat_map(z => level_pass(path, z, 3.001)),
  )
  expect cut_nothing([path], Cutting { ..raised, max_points: 11 }) fails :too_many_points(11)
}

test "a level goes up to a step, even if the one below is nearer" {
  path = line(0.0, 10.0)
  expect_moves(
    cut_nothing([path], Cutting { ..usual, top: 1.0, floor: 0.0004, depth: 0.3338 }),
    [0.667, 0.333, 0.001].flat_map(z => level_pass(path, z, 3.0)),
  )
}

test "an even slope is one move, between the rounded waypoints" {
  (path, from, start, to, end) = each(
    (line(8.0012, 20.0049), 8.001, 7.001, 20.005, 16.004),
    (line(8.0, 20.0), 8.0, 7.0, 20.0, 16.0),
  )

  expect_moves(
    ramp().plan_cut(Tip.round(4.0), [path], Cutting { ..usual, top: 20.0, depth: 20.0 }),
    [travel(from, 0.0, 32.0), cut(from, 0.0, start), cut(to, 0.0, end), travel(to, 0.0, 32.0)],
  )
}

test "halfway goes away from zero, and waypoints that fall together count once" {
  paths: List<List<Position>> = [
    [vec2(0.125, -0.125), vec2(0.3, -0.2), vec2(5.1, 0.0)],
    [vec2(1.01, 1.0), vec2(0.99, 1.0)],
  ]

  expect cut_nothing(paths, Cutting { ..usual, resolution: 0.25, accuracy: 1.0 })
    == level_pass([vec2(0.25, -0.25), vec2(5.0, 0.0)], 0.0, 8.0)
      + level_pass([vec2(1.0, 1.0)], 0.0, 8.0)
}

test "a step needn't be a power of ten" {
  cutting = Cutting { ..usual, resolution: 0.0125, accuracy: 0.05, allowance: 0.5 }
  expect_moves(
    Model.new(square(10.0, 4.495)).plan_cut(Tip.flat(1.0), [line(-5.004, 5.01, 0.02)], cutting),
    level_pass(line(-5.0, 5.0125, 0.025), 5.0, 8.0),
  )
}

test "a point between waypoints is on a step" {
  cutting = Cutting { ..usual, top: 20.0, depth: 9.0 }
  moves = ramp().plan_cut(Tip.round(4.0), [line(8.0, 20.0)], cutting)
  expect_moves(moves[5..], [
    travel(8.0, 0.0, 32.0),
    cut(8.0, 0.0, 7.0),
    cut(20.0, 0.0, 16.0),
    travel(20.0, 0.0, 32.0),
  ])
  expect_moves(moves[1..4], [cut(8.0, 0.0, 11.0), cut(13.333, 0.0, 11.0), cut(20.0, 0.0, 16.0)])
  expect_heights(only_pass(moves[..5]), 8.0, 13.32, 11.0, 11.01)
  expect_heights(only_pass(moves[..5]), 16.0, 16.0, 13.0, 13.018)
}

test "a resolution that makes no sense is refused" {
  resolution = each(0.0, -0.001, F64.nan(), 1e26, F64.infinity())
  expect cut_slab(Cutting { ..usual, resolution }) fails :bad_setting(:resolution)
}

test "a resolution has to be 1,000 times the tolerance" {
  expect cut_slab(Cutting {
    ..usual,
    resolution: each(1e-9, 1.0999e-8, 1e-320),
  }) fails :resolution_too_fine(_)

  expect cut_slab(Cutting { ..usual, resolution: 1.1001e-8 }) succeeds
}

test "the accuracy has to be four steps, and the depth one" {
  path = line(-5.0, 5.0)
  expect cut_slab(Cutting { ..usual, accuracy: 0.0039 }) fails :accuracy_under_four_steps
  expect cut_slab(Cutting { ..usual, depth: 0.0009 }) fails :depth_under_one_step
  expect_moves(cut_slab(Cutting { ..usual, accuracy: 0.004 }), level_pass(path, 5.0, 8.0))
  expect_moves(
    cut_slab(Cutting { ..usual, depth: 0.001 }),
    List.filled_by(1000, i => F64(5999 - i) / 1000.0).flat_map(z => level_pass(path, z, 8.0)),
  )
}

test "a height isn't rounded down into the model, the allowance, the floor or the level" {
  path = line(-5.0, 5.0)
  expect_moves(cut_slab(usual, z: 5.0004), level_pass(path, 5.001, 8.0))
  expect_moves(cut_slab(Cutting { ..usual, allowance: 0.0001 }), level_pass(path, 5.001, 8.0))
  expect_moves(cut_slab(Cutting { ..usual, floor: 5.5004 }), level_pass(path, 5.501, 8.0))
  expect_moves(cut_slab(Cutting { ..usual, depth: 0.5999 })[..4], level_pass(path, 5.401, 8.0))
}

test "travel is at the nearest step that's above the stock and every pass" {
  (top, clearance, slab, pass, up) = each(
    (6.0, 2.0004, 5.0, 5.0, 8.0),
    (6.0002, 0.001, 5.0, 5.0, 6.001),
    (6.0002, 0.0001, 5.0, 5.0, 6.001),
    (6.0, 1e-30, 5.0, 5.0, 6.001),
    (4.0, 0.0001, 5.0, 5.0, 5.001),
    (4.0, 0.0001, 5.0003, 5.001, 5.002),
  )

  expect_moves(
    cut_slab(Cutting { ..usual, top, clearance }, slab),
    level_pass(line(-5.0, 5.0), pass, up),
  )
}

test "a step may be far larger than the whole cut" {
  cutting = Cutting { ..usual, depth: 1e25, accuracy: 1e25, resolution: 1e24 }
  expect cut_slab(cutting) == level_pass([vec2(0.0, 0.0)], 1e24, 2e24)
}

test "a waypoint or a travel height that's rounded to beyond the limits is refused" {
  cutting = Cutting { ..usual, depth: 1e25, accuracy: 1e25, resolution: 1.5e24 }
  expect cut_nothing([line(0.0, 9.7e24)], cutting) succeeds
  expect cut_nothing([[], line(0.0, -9.8e24)], cutting) fails :bad_waypoint(1, 1)
  expect cut_nothing([], Cutting { ..cutting, clearance: 9.8e24 }) fails :bad_travel_height
}

test "the limit doesn't count bends that a level hides" {
  // The teeth are lower than the floor's step, or beside a leg whose own ground is.
  (aside, z) = each((0.0, 0.0009), (1.0002, 5.0))
  frame = Frame { turn: vec2(0.8, 0.6) }
  teeth = List.filled_by(50, i => vec3(F64(i), aside, z)) + [vec3(3.0, 0.0, 0.0005)]
  model = Model.new(frame.triangles(teeth.map(a => Triangle { a, b: a, c: a })))
  path: List<Position> = [vec2(-4.0, -3.0), vec2(40.0, 30.0)]
  cutting = Cutting { ..usual, floor: 0.0001, max_points: 4 }
  expect_moves(model.plan_cut(Tip.flat(1.0), [path], cutting), level_pass(path, 0.001, 8.0))
}
