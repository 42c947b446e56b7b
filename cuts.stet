// Plans a whole cut, a level at a time.

part of model

// A pass leaves this many steps of the accuracy for rounding. A height goes up by less than one,
// and the place where it crosses a level moves by less than the diagonal of one.
const steps_for_rounding = 1.5

// Returns the moves that cut along each path, down to the model or the floor. Every path gets its
// pass at one level before any gets the next.
pub fn Model.plan_cut(self, tip: Tip, paths: [List<Position>], cutting: Cutting) -> List<Move>
    fails Problem {
  claim cutting.is_valid() == not (fails :bad_setting(_) or fails :floor_above_top)
  claim (fails :accuracy_under_four_steps or fails :depth_under_one_step)
    == (cutting.is_valid() and not cutting.fits_its_steps())
  claim if fails :bad_waypoint(path, index) {
    path < paths.size and index < paths[path].size and not cutting.allows(paths[path][index])
  }

  claim if succeeds {
    every waypoints in paths { waypoints.all(at => cutting.allows(at)) }
  }

  // A floor is only used as it is if it's a hair above its step.
  claim if succeeds {
    every move in result {
      is_on_steps(move.to.xy(), cutting.resolution)
        and (is_on_step(move.to.z, cutting.resolution) or identical(move.to.z, cutting.floor))
    }
  }

  claim if succeeds {
    result.size <= cutting.max_points and passes.has_no_repeats(result)
  }

  claim if succeeds {
    every move in result { move.to.z >= cutting.floor }
  }

  // All travel is at one height, which isn't inside the stock.
  claim if succeeds {
    every move in result {
      if move.motion == :travel {
        move.to.z >= cutting.top and every other in result {
          if other.motion == :travel { other.to.z == move.to.z }
        }
      }
    }
  }

  cutting.check()
  cutting.check_steps()
  enlarged = tip.enlarged(cutting.allowance) else fail :bad_enlarged_radius
  lift = tip.lift(cutting.allowance)
  peak = if @tree is some(tree) { tree.bounds.top + lift } else { -F64.infinity() }
  summit = larger(peak, cutting.top)
  if not is_coordinate(summit + cutting.clearance) { fail :bad_travel_height }

  heights = vec3(cutting.top, cutting.floor, summit + cutting.clearance)
  magnitude = larger(larger(@magnitude, largest_coordinate(paths)), heights.max_abs_component())
  tolerance = Tolerance.of(magnitude + enlarged.radius)
  finest = tolerance.finest_setting()
  if cutting.accuracy < finest { fail :accuracy_too_fine(finest) }

  steps = tolerance.steps(cutting.resolution)
  if cutting.resolution is some(step) {
    if step < finest { fail :resolution_too_fine(finest) }
    check_rounded(paths, steps)
    proof stepping.cut_suits_its_steps(
      cutting.top,
      magnitude + enlarged.radius,
      step,
      tolerance.whole,
    )
  }

  (roof, travel_height) = roof_and_travel_height(cutting, peak, steps, tolerance)
  wanted = Wanted {
    model: self,
    tip: enlarged.at_least(tolerance.least_radius()),
    lift,
    stock: Stock { top: cutting.top, accuracy: cutting.accuracy, depth: cutting.depth },
    floor: cutting.floor,
    roof,
    accuracy: cutting.accuracy - steps_for_rounding * (cutting.resolution else 0.0),
    tolerance,
    steps,
  }

  var plan = Plan.new(cutting.max_points, travel_height, steps)
  add_levels(edit plan, profiles_of(wanted, paths, cutting), wanted, cutting)
  prove plan.travel_height >= cutting.top
  prove every move in plan.moves { move.keeps_to(plan.travel_height, cutting.floor) }
  prove every move in plan.moves { move.keeps_to_steps(cutting.resolution, cutting.floor) }
  plan.into_moves()
}

// Returns the highest that a pass may be planned, and the travel height, which is above that.
// `peak` is the model's highest corner plus the lift.
fn roof_and_travel_height(
  cutting: Cutting,
  peak: F64,
  steps: Steps,
  tolerance: Tolerance,
) -> (F64, F64) fails Problem {
  proved require cutting.is_valid(), identical(steps, tolerance.steps(cutting.resolution))
  proved require if steps.size is some(step) {
    stepping.is_in_range(cutting.top + tolerance.whole, step, steps.slack)
  }

  claim succeeds or fails :bad_travel_height
  claim if succeeds { result.1 >= cutting.top and is_on_step(result.1, steps.size) }

  summit = larger(peak, cutting.top)
  step = steps.size else {
    // Passes keep out of the upper half of the clearance, which rounding mustn't swallow.
    clearance = larger(cutting.clearance, tolerance.least_clearance())
    return (summit + clearance / 2.0, summit + clearance)
  }

  // With a small clearance, the nearest step could be in the stock, or be one that a pass needs.
  highest = larger(peak, unrounded_level(cutting, 1, tolerance)) + tolerance.headroom()
  over_passes = steps.raised(steps.raised(highest) + step / 2.0)
  over_stock = steps.raised(cutting.top + tolerance.whole)
  prove over_stock >= cutting.top by {
    stepping.slack_leaves_room(cutting.top, tolerance.whole, steps.slack)
  }

  travel_height = larger(larger(steps.nearest(summit + cutting.clearance), over_passes), over_stock)
  if not is_coordinate(travel_height) { fail :bad_travel_height }

  (larger(travel_height - step, highest), travel_height)
}

// It ignores signs, and refuses one that's beyond the limit.
fn largest_coordinate(paths: [List<Position>]) -> F64 fails Problem {
  claim if succeeds {
    0.0 <= result <= max_length
      and every waypoints in paths { waypoints.all(at => is_position(at)) }
  } else {
    fails :bad_waypoint(path, index)
      and path < paths.size
      and index < paths[path].size
      and not is_position(paths[path][index])
  }

  var largest = 0.0
  for path, waypoints in paths {
    for index, at in waypoints {
      if not is_position(at) { fail :bad_waypoint(path, index) }
      largest = larger(at.max_abs_component(), largest)
    }
  }

  largest
}

// Rounding can take a waypoint beyond the limit.
fn check_rounded(paths: [List<Position>], steps: Steps) fails Problem {
  claim if succeeds {
    every waypoints in paths { waypoints.all(at => is_position(steps.nearest_position(at))) }
  } else {
    fails :bad_waypoint(path, index)
      and path < paths.size
      and index < paths[path].size
      and not is_position(steps.nearest_position(paths[path][index]))
  }

  for path, waypoints in paths {
    if waypoints.find_where(at => not is_position(steps.nearest_position(at))) is some(index) {
      fail :bad_waypoint(path, index)
    }
  }
}

// Leaves out the empty paths. A profile's size is of points that its path's last pass is sure to
// have, so those count toward the limit already.
fn profiles_of(wanted: Wanted, paths: [List<Position>], cutting: Cutting) -> List<Profile>
    fails Problem {
  claim succeeds or fails :too_many_points(_)
  claim if succeeds {
    every profile in result { profile.is_on_steps(wanted.steps.size) }
  }

  var found = List<Profile>(), points_left: Int = cutting.max_points
  for waypoints in paths {
    if waypoints.is_empty() { continue }

    profile = Profile.new(wanted, waypoints, points_left) catch _ {
      fail :too_many_points(cutting.max_points)
    }

    // Each pass has at least two points, so a depth that's far too small is refused at once.
    fewest_passes = (cutting.top - profile.lowest - wanted.tolerance.whole) / cutting.depth
    if fewest_passes > F64(points_left) { fail :too_many_points(cutting.max_points) }

    points_left -= profile.size
    found.push(profile)
  }

  found
}

fn add_levels(edit plan: Plan, take unfinished: List<Profile>, wanted: Wanted, cutting: Cutting)
    fails Problem {
  proved require cutting.is_valid(), identical(plan.steps, wanted.steps)
  proved require every profile in unfinished { profile.is_on_steps(wanted.steps.size) }

  claim succeeds or fails :too_many_points(_)
  claim if succeeds { plan.extends(old plan, cutting.floor) }

  var count = 0, last_level = F64.infinity()
  while not unfinished.is_empty() {
    count += 1
    unrounded = unrounded_level(cutting, count, wanted.tolerance)

    // A level goes up to a step, so that no point is below it. Two on one step count once.
    raised = wanted.steps.raised(unrounded)
    level = if raised >= cutting.floor { raised } else { cutting.floor }
    if cutting.resolution is none or level < last_level {
      add_level(edit plan, edit unfinished, wanted, level, last_level)
    }

    last_level = level

    // No wanted height is below the floor, so that level finishes every path.
    unfinished.retain(profile => profile.lowest < unrounded - wanted.steps.slack)
  }
}

inline fn add_level(
  edit plan: Plan,
  edit unfinished: List<Profile>,
  wanted: Wanted,
  level: F64,
  last_level: F64,
) fails Problem {
  proved require not level.is_nan(), not last_level.is_nan(), identical(plan.steps, wanted.steps)
  proved require every profile in unfinished { profile.is_on_steps(wanted.steps.size) }

  claim succeeds or fails :too_many_points(_)
  claim if succeeds { plan.extends(old plan, level) }
  claim if succeeds {
    every profile in unfinished { profile.is_on_steps(wanted.steps.size) }
  }

  for index in 0..unfinished.size {
    unfinished[index].prepare(wanted, level, last_level, plan.max_points) catch _ {
      fail :too_many_points(plan.max_points)
    }

    plan.add_pass(unfinished[index], level)
  }
}

// They count from 1. Each is worked out from the top, so that rounding doesn't build up.
fn unrounded_level(cutting: Cutting, count: Int, tolerance: Tolerance) -> F64 {
  claim if cutting.is_valid() { result >= cutting.floor }

  level = cutting.top - F64(count) * cutting.depth
  if level > cutting.floor + tolerance.whole { level } else { cutting.floor }
}
