// What an even slope goes through from level to level, on a machine's steps.
//
// An even slope is one move on its own line. But a level that crosses it does so at a station,
// which may be off that line, and so nearer to a wall beside it. As the levels come down:
//
// 1. While it's buried, a pass goes over all of it at the level, in one move.
// 2. Once a level crosses it, it's given bends that clear the whole swath of its stations. Those
//    may go over a wall that its own line only just misses, and leave the stock there.
// 3. Once a level is down to its low end, there's no crossing, and it could be one move again. It
//    only is if that keeps to the depth in the stock that's left. Until then it keeps its bends,
//    which beside a high wall is for good.

import vectors { Vec3 }
import ./course { Course }
import ./draft { Draft, TooManyPoints, anywhere }
import ./geometry { Point, smaller }
import ./setup { Setup }
import ./stock { Stock }
import ./wanted { Leg }

// `course` is an index into its profile's courses.
pub type Slope { pub readonly course: Size, stage: Stage = :buried }

type Stage =
  | buried
  | bent(F64)  // With the top of the stock along it, as that was when it got its bends.
  | straight

// The course has to be an even one. Returns none if it's the same at every level, because no level
// can cross it, or because its stations are all on its line.
pub fn Slope.of(leg: Leg, course: Course, index: Size) -> Slope? {
  if course.start.z == course.end.z or leg.on_steps().half_width == 0.0 { return none }

  Slope { course: index }
}

// Gives the course the bends that it needs for the pass at `level`, which follows the one at
// `last_level`. That's infinity for the first pass.
pub fn Slope.prepare(edit self, edit course: Course, setup: Setup, level: F64, last_level: F64)
    fails TooManyPoints {
  proved require course.is_on_steps(setup.steps.size)

  claim if succeeds { course.is_on_steps(setup.steps.size) }

  is_uncovered = setup.steps.reaches(smaller(course.start.z, course.end.z), level)
  match @stage {
    :buried => if is_uncovered {
      @stage = :straight
    } else if course.rises_above(level, setup.steps) {
      course.bends = bends_for_swath(course, setup, level)
      @stage = :bent(smaller(last_level, setup.cutting.top))
    }
    :bent(top) => if is_uncovered and one_move_keeps_to_depth(course, setup, top, last_level) {
      course.bends.clear()
      @stage = :straight
    }
    :straight => {}
  }
}

// There's one at each end too, since the swath may be higher there than the course's own ends.
fn bends_for_swath(course: Course, setup: Setup, level: F64) -> List<Point> fails TooManyPoints {
  leg = Leg { setup, from: course.start.xy(), to: course.end.xy() }
  var draft = Draft.new(setup, anywhere, level, setup.cutting.max_points)
  draft.follow(leg, leg.probe(0.0), leg.probe(1.0), course.peak).0
}

// The stock that's left is no higher than `top`, or than the last pass, which followed the bends.
fn one_move_keeps_to_depth(course: Course, setup: Setup, top: F64, last_level: F64) -> Bool {
  proved require course.is_on_steps(setup.steps.size)

  var last_pass = List<Point>()
  course.visit_points(last_level, setup.steps, point => last_pass.push(point))

  start = Vec3.of(course.start.xy(), setup.steps.raised(course.start.z))
  end = Vec3.of(course.end.xy(), setup.steps.raised(course.end.z))
  stock = Stock { top, accuracy: setup.cutting.accuracy, depth: setup.cutting.depth }
  stock.allows(start, end, after: last_pass)
}
