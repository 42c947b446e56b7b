// Cuts whose answers are known.

import random
import tipdrop { Cutting, Model, Motion, Move, Point, Position, Tip, Triangle }
import vectors { vec2, vec3 }
import ./judge { Job }
import ./moves { cut, expect_heights, expect_moves, level_pass, line, only_pass, travel }
import ./shapes { domed_block, square, zigzag }
import ./solid { Solid }

const usual = Cutting { top: 6.0, floor: 0.0, depth: 10.0, accuracy: 0.01, clearance: 2.0 }

fn slab() -> Model { Model.new(square(10.0, 5.0)) }

test "an even slope is one move, and the allowance raises it" {
  ramp = Triangle { a: vec3(0.0, -20.0, 0.0), b: vec3(40.0, 0.0, 30.0), c: vec3(0.0, 20.0, 0.0) }
  (allowance, up, start, end) = each((0.0, 32.0, 7.0, 16.0), (1.0, 33.0, 8.25, 17.25))
  cutting = Cutting { ..usual, top: 20.0, depth: 20.0, allowance }
  expect_moves(Model.new([ramp]).plan_cut(Tip.round(4.0), [line(8.0, 20.0)], cutting), [
    travel(8.0, 0.0, up),
    cut(8.0, 0.0, start),
    cut(20.0, 0.0, end),
    travel(20.0, 0.0, up),
  ])
}

test "every path gets one level before any gets the next, and the limit on points is exact" {
  paths: List<List<Position>> = [line(0.0, 10.0), [], [vec2(0.0, 5.0)]]
  cutting = Cutting { ..usual, top: 0.9, depth: 0.3, max_points: 21 }
  expect_moves(
    Model.new([]).plan_cut(Tip.flat(1.0), paths, cutting),
    [0.6, 0.3, 0.0].flat_map(z => level_pass(paths[0], z, 2.9) + level_pass(paths[2], z, 2.9)),
  )

  expect Model.new([])
    .plan_cut(Tip.flat(1.0), paths, Cutting { ..cutting, max_points: 20 }) fails :too_many_points(
      20
    )
}

test "a flat tip goes over cliffs in few points" {
  pass = only_pass(slab().plan_cut(Tip.flat(1.0), [line(-20.0, 20.0)], usual))
  expect pass.size == 6
  expect_heights(pass, -11.0, 11.0, 5.0, 5.01)
  expect_heights(pass, -20.0, -11.01, 0.0, 0.01)
  expect_heights(pass, 11.01, 20.0, 0.0, 0.01)
}

test "a ball rolls over cliffs in few points" {
  pass = only_pass(slab().plan_cut(Tip.round(3.0), [line(-20.0, 20.0)], usual))
  expect pass.size <= 80
  expect_heights(pass, -11.8, -11.8, 4.4, 4.418)
}

test "a pass goes over a wall that the rim only clips" {
  y = 0.9999999
  wall = Triangle { a: vec3(0.3, y, 0.0), b: vec3(0.3, y, 5.0), c: vec3(0.3, 3.0, 0.0) }
  pass = only_pass(Model.new([wall]).plan_cut(Tip.flat(1.0), [line(-10.0, 10.0)], usual))
  expect_heights(pass, 0.2996, 0.3004, 5.0, 5.01)
  expect_heights(pass, -10.0, 0.289, 0.0, 0.01)
  expect_heights(pass, 0.311, 10.0, 0.0, 0.01)
}

test "a path gets no more passes once the model has held the tip all the way" {
  (a, b) = (line(-5.0, 5.0), line(15.0, 20.0))
  expect_moves(
    slab().plan_cut(Tip.flat(1.0), [a, b], Cutting { ..usual, top: 8.0, depth: 2.0 }),
    [(a, 6.0), (b, 6.0), (a, 5.0), (b, 4.0), (b, 2.0), (b, 0.0)].flat_map(
      ((path, z)) => level_pass(path, z, 10.0)
    ),
  )
}

test "the allowance lifts a cone by more, and widens the tip" {
  cutting = Cutting { ..usual, allowance: 0.5 }
  (tip, y, z) =
    each((Tip.cone(3.0, 60.0), 0.0, 6.0), (Tip.flat(1.0), 11.4, 5.5), (Tip.flat(1.0), 11.6, 0.0))

  path = line(-5.0, 5.0, y)
  expect_moves(slab().plan_cut(tip, [path], cutting), level_pass(path, z, 8.0))
}

test "a sharp cone leaves far more than the allowance on a level face" {
  (path, z) = (line(0.0, 5.0), 5.0 + 0.5 / F64(5).to_radians().sin())
  cutting = Cutting { ..usual, top: 12.0, depth: 12.0, allowance: 0.5 }
  expect_moves(slab().plan_cut(Tip.cone(3.0, 10.0), [path], cutting), level_pass(path, z, 14.0))
  expect z.is_near(10.736857, 1e-6)
}

test "a closed path goes up between its passes, and that point counts once" {
  (model, tip) = (Model.new([]), Tip.flat(1.0))
  path: List<Position> = [vec2(0.0, 0.0), vec2(4.0, 0.0), vec2(4.0, 3.0), vec2(0.0, 0.0)]
  cutting = Cutting { ..usual, top: 2.0, depth: 1.0, clearance: 1.0, max_points: 11 }
  expect model.plan_cut(tip, [path], cutting)
    == level_pass(path, 1.0, 3.0) + level_pass(path, 0.0, 3.0)[1..]

  one_short = Cutting { ..cutting, max_points: 10 }
  expect model.plan_cut(tip, [path], one_short) fails :too_many_points(10)
}

test "a finishing raster has few points, and is neither too low nor too high" {
  set_time_limit(120s)
  (model, path) = (Model.new(domed_block()), zigzag(161))
  solid = Solid { kind: :round, radius: 3.0, degrees: 90.0 }
  resolution: F64? = each(none, 0.001)
  job = Job { model, solid, path, cutting: Cutting { ..usual, top: 25.0, depth: 25.0, resolution } }
  moves = job.plan()
  expect only_pass(moves).size <= 20_000

  var rng = random.new(1)
  job.expect_good(moves, edit rng)
}

test "a floor at the top gives one level pass, and no paths give no points" {
  path = line(-20.0, 20.0)
  cutting = Cutting { ..usual, floor: 6.0 }
  expect_moves(slab().plan_cut(Tip.flat(1.0), [path], cutting), level_pass(path, 6.0, 8.0))
  expect slab().plan_cut(Tip.flat(1.0), [], usual).is_empty()
  expect slab().plan_cut(Tip.flat(1.0), [[], []], Cutting { ..usual, depth: 1e-300 }).is_empty()
}

fn cut_slab(cutting: Cutting) -> List<Move> {
  slab().plan_cut(Tip.flat(1.0), [line(-20.0, 20.0)], cutting)
}

test "a cut is refused for settings that make no sense" {
  expect cut_slab(Cutting { ..usual, floor: 7.0 }) fails :floor_above_top
  expect cut_slab(Cutting { ..usual, depth: 0.0 }) fails :bad_setting(:depth)
  expect cut_slab(Cutting { ..usual, allowance: -0.1 }) fails :bad_setting(:allowance)
  expect cut_slab(Cutting { ..usual, clearance: 0.0 }) fails :bad_setting(:clearance)
  expect cut_slab(Cutting { ..usual, accuracy: 1e-9 }) fails :accuracy_too_fine(_)
  expect cut_slab(Cutting { ..usual, depth: 1e-12 }) fails :too_many_points(10_000_000)
}

test "a cut is refused for a NaN, or a setting beyond the limits" {
  bad = each(F64.nan(), F64.infinity(), 1.1e25, -1.1e25)
  expect cut_slab(Cutting { ..usual, top: bad }) fails :bad_setting(:top)
  expect cut_slab(Cutting { ..usual, floor: bad }) fails :bad_setting(:floor)
  expect cut_slab(Cutting { ..usual, depth: bad }) fails :bad_setting(:depth)
  expect cut_slab(Cutting { ..usual, allowance: bad }) fails :bad_setting(:allowance)
  expect cut_slab(Cutting { ..usual, accuracy: bad }) fails :bad_setting(:accuracy)
  expect cut_slab(Cutting { ..usual, clearance: bad }) fails :bad_setting(:clearance)
}

test "a cut is refused if what's worked out from its settings is beyond the limits" {
  expect cut_slab(Cutting { ..usual, top: 6e24, clearance: 6e24 }) fails :bad_travel_height
  expect slab().plan_cut(Tip.cone(1.0, 1e-23), [], Cutting {
    ..usual,
    allowance: 1.0,
  }) fails :bad_travel_height

  expect slab()
    .plan_cut(Tip.flat(6e24), [], Cutting { ..usual, allowance: 6e24 }) fails :bad_enlarged_radius
}

test "a bad waypoint is named by its path and its index" {
  paths = [line(-20.0, 20.0), line(0.0, 1.0) + [vec2(each(1e26, F64.nan()), 0.0)]]
  expect slab().plan_cut(Tip.flat(1.0), paths, usual) fails :bad_waypoint(1, 2)
}

test "the tolerance counts the model, the waypoints, the heights and the enlarged radius" {
  (model, x, cutting, size) = each(
    (Model.new(square(900.0, 0.0)), 20.0, usual, 901.0),
    (slab(), -900.0, usual, 901.0),
    (slab(), 20.0, Cutting { ..usual, floor: -900.0 }, 901.0),
    (slab(), 20.0, Cutting { ..usual, top: 400.0, clearance: 500.0 }, 901.0),
    (slab(), 20.0, Cutting { ..usual, allowance: 3.0 }, 24.0),
  )

  (tip, paths) = (Tip.flat(1.0), [line(0.0, x)])
  expect model.plan_cut(tip, paths, Cutting { ..cutting, accuracy: 1.0001e-9 * size }) succeeds
  expect model.plan_cut(tip, paths, Cutting {
    ..cutting,
    accuracy: 0.9999e-9 * size,
  }) fails :accuracy_too_fine(_)
}
