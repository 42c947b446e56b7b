import vectors { vec3 }

// A profile along the x axis, from one list of (x, z) for each leg.
fn profile_of(legs: [List<(F64, F64)>], peak: F64) -> Profile {
  courses = legs.map(leg => {
    points = leg.map(((x, z)) => vec3(x, 0.0, z))
    last = points.size - 1
    Course { start: points[0], bends: points[1..last], end: points[last], peak }
  })

  Profile { courses }
}

fn cuts_at(level: F64, profile: Profile, step: F64? = none) -> List<(F64, F64)> {
  var plan = Plan.new(99, 9.0, Steps { size: step, slack: 1e-12 })
  plan.add_pass(profile, level)
  plan.moves.filter(move => move.motion == :cut).map(move => (move.to.x, move.to.z))
}

test "a pass follows the profile above its level, and crosses what's below in one move" {
  hills =
    profile_of([[(0.0, 4.0), (4.0, 0.0), (5.0, 1.0), (6.0, 0.0), (6.0, 4.0), (8.0, 0.0)]], 4.0)
  expect cuts_at(2.0, hills)
    == [(0.0, 4.0), (2.0, 2.0), (6.0, 2.0), (6.0, 4.0), (7.0, 2.0), (8.0, 2.0)]
}

test "a leg is one move if only its profile is above the level, and not its wanted height" {
  hill = profile_of([[(0.0, 0.0), (4.0, 4.005), (8.0, 0.0)]], 4.0)
  expect cuts_at(4.0, hill) == [(0.0, 4.0), (8.0, 4.0)]
}

test "a slope that ends within rounding of the level is one move" {
  slope = profile_of([[(0.0, 2.0 + each(-1e-14, 1e-14)), (4.0, 3.0)]], 3.0)
  expect cuts_at(2.0, slope) == [(0.0, 2.0), (4.0, 3.0)]
}

test "legs that end at different heights are joined straight up or down" {
  steps = profile_of([[(0.0, 1.0), (1.0, 1.0)], [(1.0, 3.0), (2.0, 3.0)]], 3.0)
  expect cuts_at(0.0, steps) == [(0.0, 1.0), (1.0, 1.0), (1.0, 3.0), (2.0, 3.0)]
}

test "two plunges in one place share the travel between them, and the limit counts it once" {
  plunge = profile_of([[(0.0, 0.0), (0.0, 0.0)]], 0.0)
  var plan = Plan.new(5, 9.0, Steps { slack: 1e-12 })
  plan.add_pass(plunge, 2.0)
  plan.add_pass(plunge, 1.0)
  expect plan.moves.map(move => (move.motion, move.to.z))
    == [(:travel, 9.0), (:cut, 2.0), (:travel, 9.0), (:cut, 1.0), (:travel, 9.0)]
  expect plan.add_pass(plunge, 0.0) fails :too_many_points(5)
}

test "on steps, heights go up, and a level is crossed at the station on the low side" {
  hill = profile_of([[(0.0, 0.0), (4.0, 4.1), (8.0, 0.0)]], 4.1)
  expect cuts_at(2.0, hill, 0.5) == [(0.0, 2.0), (1.5, 2.0), (4.0, 4.5), (6.5, 2.0), (8.0, 2.0)]
}

test "a slope that starts less than a step below the level is one move" {
  slope = profile_of([[(0.0, 1.6), (9.0, 2.6)]], 2.6)
  expect cuts_at(2.0, slope, 0.5) == [(0.0, 2.0), (9.0, 3.0)]
}
