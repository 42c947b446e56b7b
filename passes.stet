// Turns profiles into passes at a level, with the travel between them.

import vectors { Vec3 }
import ./course { Course }
import ./geometry { Point, Position }
import ./problem { Problem }
import ./profile as profiles { Profile }
import ./steps as stepping { Steps, is_on_step, is_on_steps }

pub type Motion = travel | cut

// A straight move of the tip's lowest point, from wherever the move before it ended.
pub data Move { motion: Motion, to: Point }

pub type Plan {
  pub readonly moves: List<Move>,
  pub readonly max_points: Size,
  pub readonly travel_height: F64,
  pub readonly steps: Steps,
}
  claim @moves.size <= @max_points and has_no_repeats(@moves)

pub spec fn has_no_repeats(moves: [Move]) -> Bool {
  every index in 1..moves.size { moves[index - 1].to != moves[index].to }
}

// A travel is at the travel height, and a cut is at the level or above.
pub spec fn Move.keeps_to(self, travel_height: F64, level: F64) -> Bool {
  if @motion == :travel { identical(@to.z, travel_height) } else { @to.z >= level }
}

// It's on steps, apart from a height that was given, which is the travel height or the level.
pub spec fn Move.keeps_to_steps(self, step: F64?, level: F64) -> Bool {
  is_on_steps(@to.xy(), step)
    and (@motion == :travel or identical(@to.z, level) or is_on_step(@to.z, step))
}

// From the move at `first` on, there's one at `start`, and then one at each course's end in turn.
pub spec fn visits_in_order(moves: [Move], first: Int, start: Position, courses: [Course]) -> Bool {
  course = courses.last() else return first < moves.size and ends_at(moves, start)
  ends_at(moves, course.end.xy()) and any count in 0..=moves.size {
    visits_in_order(moves[..count], first, start, courses[..courses.size - 1])
  }
}

spec fn ends_at(moves: [Move], at: Position) -> Bool {
  moves.last() is some(last) and (last.to.xy() == at or identical(last.to.xy(), at))
}

// It's the earlier plan with more moves, which keep to the level and the steps.
pub spec fn Plan.extends(self, earlier: Plan, level: F64) -> Bool {
  identical(self, Plan { ..earlier, moves: @moves })
    and earlier.moves.size <= @moves.size
    and identical(@moves[..earlier.moves.size], earlier.moves)
    and every index in earlier.moves.size..@moves.size {
      @moves[index].keeps_to(@travel_height, level)
        and @moves[index].keeps_to_steps(@steps.size, level)
    }
}

pub fn Plan.new(max_points: Size, travel_height: F64, steps: Steps) -> Plan {
  Plan { moves: [], max_points, travel_height, steps }
}

pub fn Plan.into_moves(take self) -> List<Move> { @moves }

// Travels to the path's start, follows its profile wherever that's above the level, and goes up.
// With steps, the level has to be on one, and the profile has to be prepared for it.
pub fn Plan.add_pass(edit self, profile: Profile, level: F64) fails Problem {
  proved require not level.is_nan(), profile.is_on_steps(@steps.size)

  claim succeeds or fails :too_many_points(_)
  claim if succeeds { @extends(old self, level) }
  claim if succeeds and profile.courses.first() is some(course) {
    any count in 0..=@moves.size {
      visits_in_order(@moves[..count], (old @moves).size - 1, course.start.xy(), profile.courses)
    }
  }

  first = profile.courses.first() else return
  last = profile.courses.last() else return

  @add(:travel, Vec3.of(first.start.xy(), @travel_height))
  for course in profile.courses { @add_course(course, level) }

  spec cuts = @moves
  @add(:travel, Vec3.of(last.end.xy(), @travel_height))
  prove visits_in_order(
    @moves[..cuts.size],
    (old @moves).size - 1,
    first.start.xy(),
    profile.courses,
  )
}

fn Plan.add_course(edit self, course: Course, level: F64) fails Problem {
  proved require not level.is_nan(), course.is_on_steps(@steps.size)

  claim succeeds or fails :too_many_points(_)
  claim if succeeds {
    @extends(old self, level) and ends_at(@moves, course.end.xy())
  }

  steps = @steps
  course.visit_points(level, steps, point => @add(:cut, point))
}

fn Plan.add(edit self, motion: Motion, to: Point) fails Problem {
  if @moves.last() is some(last) and last.to == to { return }
  if @moves.size == @max_points { fail :too_many_points(@max_points) }

  @moves.push(Move { motion, to })
}
