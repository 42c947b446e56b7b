// Which problem is reported when a call has several.

import tipdrop { Cutting, Model, Sampling, Tip }
import ./moves { line }
import ./shapes { square }

test "a trace reports its sampling, then a bad waypoint, and then one that's too far out" {
  (slab, ball) = (Model.new(square(10.0, 5.0)), Tip.round(1.0))
  sampling = Sampling { step: 1.0, max_change: 0.1, min_step: 0.001 }
  expect slab.trace(ball, line(2e12, 1e26), Sampling { ..sampling, step: 0.0 }) fails :bad_sampling
  expect slab.trace(ball, line(2e12, 1e26), sampling) fails :bad_position(1)
  expect slab.trace(ball, line(2e12, 0.0), sampling) fails :waypoint_too_far(0, limit)
    and limit == 1_000_000_010_000.0
}

test "a cut reports its settings, then its steps, a bad waypoint, and last what's too fine" {
  (slab, tip) = (Model.new(square(10.0, 5.0)), Tip.flat(1.0))
  (far, near) = ([line(0.0, 1e26)], [line(0.0, 5.0)])
  var cutting = Cutting {
    top: 6.0,
    floor: 0.0,
    depth: 0.0,
    accuracy: 1e-12,
    clearance: 2.0,
    resolution: 1e-12,
  }

  expect slab.plan_cut(tip, far, cutting) fails :bad_setting(:depth)

  cutting.depth = 1.0
  expect slab.plan_cut(tip, far, cutting) fails :accuracy_under_four_steps

  cutting.accuracy = 1e-11
  expect slab.plan_cut(tip, far, cutting) fails :bad_waypoint(0, 1)
  expect slab.plan_cut(tip, near, cutting) fails :accuracy_too_fine(accuracy)
    and accuracy.is_near(1.1e-8, 1e-20)

  cutting.accuracy = 0.01
  expect slab.plan_cut(tip, near, cutting) fails :resolution_too_fine(resolution)
    and resolution.is_near(1.1e-8, 1e-20)
}
