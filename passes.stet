// Turns profiles into passes at a level, with the travel between them.

import vectors { Vec3 }
import ./geometry { Point, Position, larger, part_way }
import ./problem { Problem }
import ./profile as profiles { Course, Profile }
import ./steps as stepping { Steps, is_on_step, is_on_steps }

pub type Motion = travel | cut

// A straight move of the tip's lowest point, from wherever the move before it ended.
pub data Move { motion: Motion, to: Point }

pub type Plan {
  pub readonly moves: List<Move>,
  pub readonly max_points: Size,
  pub readonly travel_height: F64,
  pub readonly steps: Steps,
}
  claim @moves.size <= @max_points and has_no_repeats(@moves)

pub spec fn has_no_repeats(moves: [Move]) -> Bool {
  every index in 1..moves.size { moves[index - 1].to != moves[index].to }
}

// A travel is at the travel height, and a cut is at the level or above.
pub spec fn Move.keeps_to(self, travel_height: F64, level: F64) -> Bool {
  if @motion == :travel { identical(@to.z, travel_height) } else { @to.z >= level }
}

// It's on steps, apart from a height that was given, which is the travel height or the level.
pub spec fn Move.keeps_to_steps(self, step: F64?, level: F64) -> Bool {
  is_on_steps(@to.xy(), step)
    and (@motion == :travel or identical(@to.z, level) or is_on_step(@to.z, step))
}

// From the move at `first` on, there's one at `start`, and then one at each course's end in turn.
pub spec fn visits_in_order(moves: [Move], first: Int, start: Position, courses: [Course]) -> Bool {
  course = courses.last() else return first < moves.size and ends_at(moves, start)
  ends_at(moves, course.end.xy()) and any count in 0..=moves.size {
    visits_in_order(moves[..count], first, start, courses[..courses.size - 1])
  }
}

spec fn ends_at(moves: [Move], at: Position) -> Bool {
  moves.last() is some(last) and (last.to.xy() == at or identical(last.to.xy(), at))
}

// It's the earlier plan with more moves, which keep to the level and the steps.
pub spec fn Plan.extends(self, earlier: Plan, level: F64) -> Bool {
  identical(self, Plan { ..earlier, moves: @moves })
    and earlier.moves.size <= @moves.size
    and identical(@moves[..earlier.moves.size], earlier.moves)
    and every index in earlier.moves.size..@moves.size {
      @moves[index].keeps_to(@travel_height, level)
        and @moves[index].keeps_to_steps(@steps.size, level)
    }
}

pub fn Plan.new(max_points: Size, travel_height: F64, steps: Steps) -> Plan {
  Plan { moves: [], max_points, travel_height, steps }
}

pub fn Plan.into_moves(take self) -> List<Move> { @moves }

// Travels to the path's start, follows its profile wherever that's above the level, and goes up.
// With steps, the level has to be on one, and the profile has to be prepared for it.
pub fn Plan.add_pass(edit self, profile: Profile, level: F64) fails Problem {
  proved require not level.is_nan(), profile.is_on_steps(@steps.size)

  claim succeeds or fails :too_many_points(_)
  claim if succeeds { @extends(old self, level) }
  claim if succeeds and profile.courses.first() is some(course) {
    any count in 0..=@moves.size {
      visits_in_order(@moves[..count], (old @moves).size - 1, course.start.xy(), profile.courses)
    }
  }

  first = profile.courses.first() else return
  last = profile.courses.last() else return

  @add(:travel, first.start.xy(), @travel_height)
  for course in profile.courses { @add_course(course, level) }

  spec cuts = @moves
  @add(:travel, last.end.xy(), @travel_height)
  prove visits_in_order(
    @moves[..cuts.size],
    (old @moves).size - 1,
    first.start.xy(),
    profile.courses,
  )
}

// The points that a pass at this level has along one course.
pub fn points_along(course: Course, level: F64, steps: Steps) -> List<Point> {
  proved require not level.is_nan(), course.is_on_steps(steps.size)

  var plan = Plan.new(2 * course.bends.size + 3, F64.infinity(), steps)
  plan.add_course(course, level) catch _ {
    panic("a course has at most a crossing before each point")
  }

  plan.moves.map(move => move.to)
}

fn Plan.add_course(edit self, course: Course, level: F64) fails Problem {
  proved require not level.is_nan(), course.is_on_steps(@steps.size)

  claim succeeds or fails :too_many_points(_)
  claim if succeeds {
    @extends(old self, level) and ends_at(@moves, course.end.xy())
  }

  // The profile may be above the level where the wanted height isn't, so the peak decides.
  if course.peak <= level + @steps.slack {
    @add(:cut, course.start.xy(), level)
    @add(:cut, course.end.xy(), level)
    return
  }

  @add_point(course.start, level)
  var previous = course.start
  for bend in course.bends {
    @add_crossing(course, previous, bend, level)
    if @is_above(bend, level) { @add_point(bend, level) }
    previous = bend
  }

  @add_crossing(course, previous, course.end, level)
  @add_point(course.end, level)
}

fn Plan.is_above(self, point: Point, level: F64) -> Bool { point.z > level + @steps.slack }

// The height goes up to a step, since the nearest could be inside the model.
fn Plan.add_point(edit self, point: Point, level: F64) fails Problem {
  z = if @is_above(point, level) { larger(@steps.raised(point.z), level) } else { level }
  @add(:cut, point.xy(), z)
}

// Adds the point where the profile leaves the level or comes down to it, if it does on this move.
fn Plan.add_crossing(edit self, course: Course, from: Point, to: Point, level: F64) fails Problem {
  proved require not level.is_nan()
  proved require is_on_steps(from.xy(), @steps.size), is_on_steps(to.xy(), @steps.size)

  claim succeeds or fails :too_many_points(_)
  claim if succeeds { @extends(old self, level) }

  if @is_above(from, level) == @is_above(to, level) { return }

  (low, high) = if from.z < to.z { (from, to) } else { (to, from) }
  crossing = part_way(low.xy(), high.xy(), (level - low.z) / (high.z - low.z))

  // An even slope that ends on the level mustn't get a second move from rounding.
  at = if @steps.reaches(low.z, level) or (crossing - low.xy()).length() <= @steps.slack {
    low.xy()
  } else if @steps.stations(course.start.xy(), course.end.xy()) is some(stations) {
    // From a station on the low side, the move to the high end stays above the profile.
    stations.short_of(crossing, low.xy(), @steps.slack)
  } else {
    crossing
  }

  @add(:cut, at, level)
}

fn Plan.add(edit self, motion: Motion, at: Position, z: F64) fails Problem {
  to = Vec3.of(at, z)
  if @moves.last() is some(last) and last.to == to { return }
  if @moves.size == @max_points { fail :too_many_points(@max_points) }

  @moves.push(Move { motion, to })
}
