// Turns profiles into passes at a level, with the travel between them.

import vectors { Vec3 }
import ./geometry { Point, Position, part_way }
import ./problem { Problem }
import ./profile as profiles { Course, Profile }

pub type Motion = travel | cut

// A straight move of the tip's lowest point, from wherever the move before it ended.
pub data Move { motion: Motion, to: Point }

pub type Plan {
  pub readonly moves: List<Move>,
  max_points: Size,
  travel_height: F64,
  slack: F64,  // A height that's this near a level counts as on it.
}

pub fn Plan.new(max_points: Size, travel_height: F64, slack: F64) -> Plan {
  Plan { moves: [], max_points, travel_height, slack }
}

pub fn Plan.into_moves(take self) -> List<Move> { @moves }

// Travels to the path's start, follows its profile wherever that's above the level, and goes up.
pub fn Plan.add_pass(edit self, profile: Profile, level: F64) fails Problem {
  first = profile.courses.first() else return
  last = profile.courses.last() else return

  @add(:travel, first.start.xy(), @travel_height)
  for course in profile.courses { @add_course(course, level) }
  @add(:travel, last.end.xy(), @travel_height)
}

fn Plan.add_course(edit self, course: Course, level: F64) fails Problem {
  // The profile may be above the level where the wanted height isn't, so the peak decides.
  if course.peak <= level + @slack {
    @add(:cut, course.start.xy(), level)
    @add(:cut, course.end.xy(), level)
    return
  }

  @add_waypoint(course.start, level)
  var previous = course.start
  for bend in course.bends {
    @add_crossing(previous, bend, level)
    if @is_above(bend, level) { @add(:cut, bend.xy(), bend.z) }
    previous = bend
  }

  @add_crossing(previous, course.end, level)
  @add_waypoint(course.end, level)
}

fn Plan.is_above(self, point: Point, level: F64) -> Bool { point.z > level + @slack }

fn Plan.add_waypoint(edit self, point: Point, level: F64) fails Problem {
  @add(:cut, point.xy(), if @is_above(point, level) { point.z } else { level })
}

// Adds the point where the profile leaves the level or comes down to it, if it does on this move.
fn Plan.add_crossing(edit self, from: Point, to: Point, level: F64) fails Problem {
  if @is_above(from, level) == @is_above(to, level) { return }

  (low, high) = if from.z < to.z { (from, to) } else { (to, from) }
  crossing = part_way(low.xy(), high.xy(), (level - low.z) / (high.z - low.z))

  // An even slope that ends on the level mustn't get a second move from rounding.
  ends_on_level = low.z >= level - @slack or (crossing - low.xy()).length() <= @slack
  @add(:cut, if ends_on_level { low.xy() } else { crossing }, level)
}

fn Plan.add(edit self, motion: Motion, at: Position, z: F64) fails Problem {
  to = Vec3.of(at, z)
  if @moves.last() is some(last) and last.to == to { return }
  if @moves.size == @max_points { fail :too_many_points(@max_points) }

  @moves.push(Move { motion, to })
}
