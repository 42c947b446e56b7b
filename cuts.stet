// Plans a whole cut, a level at a time.

part of model

// Heights and distances are in the model's units.
pub data Cutting {
  // The top of the stock.
  top: F64,
  // Nothing is cut below this.
  floor: F64,
  // How far each level is below the one before.
  depth: F64,
  // How much to leave on the model.
  allowance: F64 = 0.0,
  // How much more than that may be left, to save points.
  accuracy: F64,
  // How far to travel above the stock and the model.
  clearance: F64,
  // A cut that needs more is refused, so that a slip in the units can't fill the memory.
  max_points: Size = 10_000_000,
}

// Returns the moves that cut along each path, down to the model or the floor. Every path gets its
// pass at one level before any gets the next.
pub fn Model.plan_cut(self, tip: Tip, paths: [List<Position>], cutting: Cutting) -> List<Move>
    fails Problem {
  cutting.check()
  enlarged = tip.enlarged(cutting.allowance) else fail :bad_enlarged_radius
  lift = tip.lift(cutting.allowance)
  summit = if @tree is some(tree) {
    larger(tree.bounds.top + lift, cutting.top)
  } else {
    cutting.top
  }

  if not is_coordinate(summit + cutting.clearance) { fail :bad_travel_height }

  heights = vec3(cutting.top, cutting.floor, summit + cutting.clearance)
  magnitude = larger(larger(@magnitude, largest_coordinate(paths)), heights.max_abs_component())
  tolerance = 1e-12 * (magnitude + enlarged.radius)
  if cutting.accuracy < 1000.0 * tolerance { fail :accuracy_too_fine(1000.0 * tolerance) }

  // Passes keep out of the upper half of the clearance, which rounding mustn't swallow.
  clearance = larger(cutting.clearance, tolerance / 4.0)
  wanted = Wanted {
    model: self,
    tip: enlarged.at_least(tolerance / 8.0),
    lift,
    floor: cutting.floor,
    roof: summit + clearance / 2.0,
    accuracy: cutting.accuracy,
    tolerance,
  }

  var plan = Plan.new(cutting.max_points, summit + clearance, wanted.slack())
  add_levels(edit plan, profiles_of(wanted, paths, cutting), cutting, tolerance)
  plan.into_moves()
}

fn Cutting.check(self) fails Problem {
  if not is_coordinate(@top) { fail :bad_setting(:top) }
  if not is_coordinate(@floor) { fail :bad_setting(:floor) }
  if not 0.0 < @depth <= max_length { fail :bad_setting(:depth) }
  if not 0.0 <= @allowance <= max_length { fail :bad_setting(:allowance) }
  if not 0.0 < @accuracy <= max_length { fail :bad_setting(:accuracy) }
  if not 0.0 < @clearance <= max_length { fail :bad_setting(:clearance) }
  if @floor > @top { fail :floor_above_top }
}

// It ignores signs, and refuses one that's beyond the limit.
fn largest_coordinate(paths: [List<Position>]) -> F64 fails Problem {
  var largest = 0.0
  for path, waypoints in paths {
    for index, at in waypoints {
      if not is_position(at) { fail :bad_waypoint(path, index) }
      largest = larger(at.max_abs_component(), largest)
    }
  }

  largest
}

// Leaves out the empty paths. A path's last pass has all of its profile's points, so those count
// toward the limit already.
fn profiles_of(wanted: Wanted, paths: [List<Position>], cutting: Cutting) -> List<Profile>
    fails Problem {
  var found = List<Profile>(), points_left: Int = cutting.max_points
  for waypoints in paths {
    if waypoints.is_empty() { continue }

    profile = Profile.new(wanted, waypoints, points_left) catch _ {
      fail :too_many_points(cutting.max_points)
    }

    // Each pass has at least two points, so a depth that's far too small is refused at once.
    passes = (cutting.top - profile.lowest - wanted.tolerance) / cutting.depth
    if passes > F64(points_left) { fail :too_many_points(cutting.max_points) }

    points_left -= profile.size
    found.push(profile)
  }

  found
}

fn add_levels(edit plan: Plan, take unfinished: List<Profile>, cutting: Cutting, tolerance: F64)
    fails Problem {
  var count = 0
  while not unfinished.is_empty() {
    count += 1
    level = cutting.level(count, tolerance)
    for profile in unfinished { plan.add_pass(profile, level) }

    // No wanted height is below the floor, so that level finishes every path.
    unfinished.retain(profile => profile.lowest < level - tolerance / 4.0)
  }
}

// They count from 1. Each is worked out from the top, so that rounding doesn't build up.
fn Cutting.level(self, count: Int, tolerance: F64) -> F64 {
  level = @top - F64(count) * @depth
  if level > @floor + tolerance { level } else { @floor }
}
