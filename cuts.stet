// Plans a whole cut, a level at a time.

part of model

// Returns the moves that cut along each path, down to the model or the floor. Every path gets its
// pass at one level before any gets the next.
pub fn Model.plan_cut(self, tip: Tip, paths: [List<Position>], cutting: Cutting) -> List<Move>
    fails Problem {
  claim cutting.is_valid() == not (fails :bad_setting(_) or fails :floor_above_top)
  claim (fails :accuracy_under_four_steps or fails :depth_under_one_step)
    == (cutting.is_valid() and not cutting.fits_its_steps())
  claim if fails :bad_waypoint(path, index) {
    path < paths.size and index < paths[path].size and not cutting.allows(paths[path][index])
  }

  claim if succeeds {
    every waypoints in paths { waypoints.all(at => cutting.allows(at)) }
  }

  // A floor is only used as it is if it's a hair above its step.
  claim if succeeds {
    every move in result {
      is_on_steps(move.to.xy(), cutting.resolution)
        and (is_on_step(move.to.z, cutting.resolution) or identical(move.to.z, cutting.floor))
    }
  }

  claim if succeeds {
    result.size <= cutting.max_points and passes.has_no_repeats(result)
  }

  claim if succeeds {
    every move in result { move.to.z >= cutting.floor }
  }

  // All travel is at one height, which isn't inside the stock.
  claim if succeeds {
    every move in result {
      if move.motion == :travel {
        move.to.z >= cutting.top and every other in result {
          if other.motion == :travel { other.to.z == move.to.z }
        }
      }
    }
  }

  cutting.check()
  cutting.check_steps()
  setup = Setup.new(self, tip, paths, cutting)

  var plan = Plan.new(cutting.max_points, setup.travel_height, setup.steps)
  add_levels(edit plan, profiles_of(setup, paths), setup)
  plan.into_moves()
}

// Leaves out the empty paths. A profile's size is of points that its path's last pass is sure to
// have, so those count toward the limit already.
fn profiles_of(setup: Setup, paths: [List<Position>]) -> List<Profile> fails Problem {
  claim succeeds or fails :too_many_points(_)
  claim if succeeds {
    every profile in result { profile.is_on_steps(setup.steps.size) }
  }

  cutting = setup.cutting
  var found = List<Profile>(), points_left: Int = cutting.max_points
  for waypoints in paths {
    if waypoints.is_empty() { continue }

    profile = Profile.new(setup, waypoints, points_left) catch _ {
      fail :too_many_points(cutting.max_points)
    }

    // Each pass has at least two points, so a depth that's far too small is refused at once.
    fewest_passes = (cutting.top - profile.lowest - setup.tolerance.whole) / cutting.depth
    if fewest_passes > F64(points_left) { fail :too_many_points(cutting.max_points) }

    points_left -= profile.size
    found.push(profile)
  }

  found
}

fn add_levels(edit plan: Plan, take unfinished: List<Profile>, setup: Setup) fails Problem {
  proved require setup.cutting.is_valid(), identical(plan.steps, setup.steps)
  proved require every profile in unfinished { profile.is_on_steps(setup.steps.size) }

  claim succeeds or fails :too_many_points(_)
  claim if succeeds { plan.extends(old plan, setup.cutting.floor) }

  cutting = setup.cutting
  var count = 0, last_level = F64.infinity()
  while not unfinished.is_empty() {
    count += 1
    unrounded = unrounded_level(cutting, count, setup.tolerance)

    // A level goes up to a step, so that no point is below it. Two on one step count once.
    raised = setup.steps.raised(unrounded)
    level = if raised >= cutting.floor { raised } else { cutting.floor }
    if cutting.resolution is none or level < last_level {
      add_level(edit plan, edit unfinished, setup, level, last_level)
    }

    last_level = level

    // No wanted height is below the floor, so that level finishes every path.
    unfinished.retain(profile => profile.lowest < unrounded - setup.steps.slack)
  }
}

inline fn add_level(
  edit plan: Plan,
  edit unfinished: List<Profile>,
  setup: Setup,
  level: F64,
  last_level: F64,
) fails Problem {
  proved require not level.is_nan(), identical(plan.steps, setup.steps)
  proved require every profile in unfinished { profile.is_on_steps(setup.steps.size) }

  claim succeeds or fails :too_many_points(_)
  claim if succeeds { plan.extends(old plan, level) }
  claim if succeeds {
    every profile in unfinished { profile.is_on_steps(setup.steps.size) }
  }

  for index in 0..unfinished.size {
    unfinished[index].prepare(setup, level, last_level) catch _ {
      fail :too_many_points(plan.max_points)
    }

    plan.add_pass(unfinished[index], level)
  }
}
