// Works out the numbers that a cut is planned with, from its model, tip, paths and settings.

import vectors { vec3 }
import ./cutting { Cutting }
import ./geometry { Position, is_coordinate, is_position, larger, max_length }
import ./model as models { Model }
import ./problem { Problem }
import ./steps as stepping { Steps, is_on_step }
import ./tip { Tip }
import ./tolerance { Tolerance }

pub data Setup {
  model: read Model,
  // These are just as the caller gave them.
  cutting: Cutting,
  // Its radius includes the allowance, and isn't so small that rounding could lose it.
  tip: Tip,
  // How far above a drop of that tip the wanted height is.
  lift: F64,
  tolerance: Tolerance,
  steps: Steps,
  // What's left of the caller's accuracy for a profile, after some is kept for rounding to steps.
  profile_accuracy: F64,
  // No wanted height is above it, and no pass may be.
  roof: F64,
  travel_height: F64,
}

// A pass leaves this many steps of the accuracy for rounding. A height goes up by less than one,
// and the place where it crosses a level moves by less than the diagonal of one.
const steps_for_rounding = 1.5

// It refuses a cut whose numbers come out beyond the limits, or too fine for its tolerance.
pub fn Setup.new(model: Model, tip: Tip, paths: [List<Position>], cutting: Cutting) -> Setup
    fails Problem {
  proved require cutting.is_valid()

  claim succeeds
    or fails :bad_enlarged_radius
    or fails :bad_travel_height
    or fails :bad_waypoint(_, _)
    or fails :accuracy_too_fine(_)
    or fails :resolution_too_fine(_)
  claim if fails :bad_waypoint(path, index) {
    path < paths.size and index < paths[path].size and not cutting.allows(paths[path][index])
  }

  claim if succeeds {
    every waypoints in paths { waypoints.all(at => cutting.allows(at)) }
  }

  claim if succeeds {
    identical(result.cutting, cutting)
      and identical(result.steps.size, cutting.resolution)
      and result.travel_height >= cutting.top
      and is_on_step(result.travel_height, cutting.resolution)
  }

  enlarged = tip.enlarged(cutting.allowance) else fail :bad_enlarged_radius
  lift = tip.lift(cutting.allowance)
  peak = model.top() + lift
  extent = largest_coordinate(model, paths, cutting, peak) + enlarged.radius
  tolerance = Tolerance.of(extent)
  finest = tolerance.finest_setting()
  if cutting.accuracy < finest { fail :accuracy_too_fine(finest) }

  steps = tolerance.steps(cutting.resolution)
  if cutting.resolution is some(step) {
    if step < finest { fail :resolution_too_fine(finest) }
    check_rounded(paths, steps)
    proof stepping.cut_suits_its_steps(cutting.top, extent, step, tolerance.whole)
  }

  (roof, travel_height) = roof_and_travel_height(cutting, peak, steps, tolerance)
  Setup {
    model,
    cutting,
    tip: enlarged.at_least(tolerance.least_radius()),
    lift,
    tolerance,
    steps,
    profile_accuracy: cutting.accuracy - steps_for_rounding * (cutting.resolution else 0.0),
    roof,
    travel_height,
  }
}

// They count from 1. Each is worked out from the top, so that rounding doesn't build up.
pub fn unrounded_level(cutting: Cutting, count: Int, tolerance: Tolerance) -> F64 {
  claim if cutting.is_valid() { result >= cutting.floor }

  level = cutting.top - F64(count) * cutting.depth
  if level > cutting.floor + tolerance.whole { level } else { cutting.floor }
}

// The cut's largest coordinate before any rounding, ignoring signs. `peak` is the model's top plus
// the lift.
fn largest_coordinate(model: Model, paths: [List<Position>], cutting: Cutting, peak: F64) -> F64
    fails Problem {
  travel_height = larger(peak, cutting.top) + cutting.clearance
  if not is_coordinate(travel_height) { fail :bad_travel_height }

  heights = vec3(cutting.top, cutting.floor, travel_height)
  larger(larger(model.largest_coordinate(), largest_in_paths(paths)), heights.max_abs_component())
}

// The same for the waypoints alone. It refuses one that's beyond the limit.
fn largest_in_paths(paths: [List<Position>]) -> F64 fails Problem {
  claim if succeeds {
    0.0 <= result <= max_length
      and every waypoints in paths { waypoints.all(at => is_position(at)) }
  } else {
    fails :bad_waypoint(path, index)
      and path < paths.size
      and index < paths[path].size
      and not is_position(paths[path][index])
  }

  var largest = 0.0
  for path, waypoints in paths {
    for index, at in waypoints {
      if not is_position(at) { fail :bad_waypoint(path, index) }
      largest = larger(at.max_abs_component(), largest)
    }
  }

  largest
}

// Rounding can take a waypoint beyond the limit.
fn check_rounded(paths: [List<Position>], steps: Steps) fails Problem {
  claim if succeeds {
    every waypoints in paths { waypoints.all(at => is_position(steps.nearest_position(at))) }
  } else {
    fails :bad_waypoint(path, index)
      and path < paths.size
      and index < paths[path].size
      and not is_position(steps.nearest_position(paths[path][index]))
  }

  for path, waypoints in paths {
    if waypoints.find_where(at => not is_position(steps.nearest_position(at))) is some(index) {
      fail :bad_waypoint(path, index)
    }
  }
}

// Returns the highest that a pass may be planned, and the travel height, which is above that.
fn roof_and_travel_height(
  cutting: Cutting,
  peak: F64,
  steps: Steps,
  tolerance: Tolerance,
) -> (F64, F64) fails Problem {
  proved require cutting.is_valid(), identical(steps, tolerance.steps(cutting.resolution))
  proved require if steps.size is some(step) {
    stepping.is_in_range(cutting.top + tolerance.whole, step, steps.slack)
  }

  claim succeeds or fails :bad_travel_height
  claim if succeeds { result.1 >= cutting.top and is_on_step(result.1, steps.size) }

  summit = larger(peak, cutting.top)
  step = steps.size else {
    // Passes keep out of the upper half of the clearance, which rounding mustn't swallow.
    clearance = larger(cutting.clearance, tolerance.least_clearance())
    return (summit + clearance / 2.0, summit + clearance)
  }

  // With a small clearance, the nearest step could be in the stock, or be one that a pass needs.
  highest = larger(peak, unrounded_level(cutting, 1, tolerance)) + tolerance.headroom()
  over_passes = steps.raised(steps.raised(highest) + step / 2.0)
  over_stock = steps.raised(cutting.top + tolerance.whole)
  prove over_stock >= cutting.top by {
    stepping.slack_leaves_room(cutting.top, tolerance.whole, steps.slack)
  }

  travel_height = larger(larger(steps.nearest(summit + cutting.clearance), over_passes), over_stock)
  if not is_coordinate(travel_height) { fail :bad_travel_height }

  (larger(travel_height - step, highest), travel_height)
}
