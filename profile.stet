// Plans a path's pass at the floor, with a course for each leg. The passes at other levels are made
// from that.

import vectors { Vec3 }
import ./course { Course }
import ./cutting { Cutting }
import ./draft { Draft, TooManyPoints, anywhere }
import ./geometry { Point, Position, larger, smaller }
import ./setup { Setup }
import ./steps { Steps, is_on_steps }
import ./stock { Stock }
import ./threading { Gate }
import ./wanted { Leg, Probe }

pub data Profile {
  courses: List<Course> = [],
  // The path's lowest wanted height, apart from dips that are narrower than the accuracy.
  lowest: F64 = F64.infinity(),
  // How many of the courses' bends and ends are sure to be points of the path's last pass.
  size: Size = 0,
  slopes: List<Slope> = [],
}

// A course that slopes evenly, on a line that its stations stray from.
pub data Slope {
  course: Size,
  stock: Stock,  // As it was before the course was given bends.
}

// It has a course from each stop to the next, or one for a single stop.
pub spec fn Profile.follows(self, stops: [Position]) -> Bool {
  stops.size > 0
    and @courses.size == max(stops.size - 1, 1)
    and every index in 0..@courses.size { @courses[index].is_leg(stops, index) }
}

pub spec fn Profile.is_on_steps(self, step: F64?) -> Bool {
  every course in @courses { course.is_on_steps(step) }
}

// The waypoints are rounded first. A path that stays in one place gets a course that goes nowhere.
pub fn Profile.new(setup: Setup, waypoints: [Position], max_size: Int) -> Profile
    fails TooManyPoints {
  require not waypoints.is_empty()

  claim if succeeds {
    result.follows(waypoints.map(at => setup.steps.nearest_position(at)).deduped())
  }

  claim if succeeds { result.is_on_steps(setup.steps.size) }

  var stops = waypoints.map(at => setup.steps.nearest_position(at))
  stops.dedup()

  var profile = Profile {}
  var arrival = anywhere
  for index in 0..max(stops.size - 1, 1) {
    invariant profile.courses.size == index and profile.is_on_steps(setup.steps.size)

    leg = Leg { setup, from: stops[index], to: stops[min(index + 1, stops.size - 1)] }
    (start, end) = (leg.probe(0.0), leg.probe(1.0))
    profile.lowest = leg.lowest(start, end, profile.lowest)
    var draft = Draft.new(setup, arrival, profile.lowest, max_size - profile.size)
    (course, ending) = course_of(leg, start, end, edit draft)

    // Where they can, two courses meet in one point.
    if edit profile.courses.last() is some(last) and arrival.low <= course.start.z <= arrival.high {
      last.end.z = course.start.z
    }

    arrival = Gate { ..ending, fraction: 0.0 }
    profile.size += draft.size + 1
    if draft.is_unused() and course.start.z != course.end.z and leg.on_steps().half_width > 0.0 {
      Cutting { top, accuracy, depth, .. } = setup.cutting
      profile.slopes.push(Slope { course: index, stock: Stock { top, accuracy, depth } })
    }

    profile.courses.push(course)
  }

  profile
}

// An even slope is one move on its own line. But a level that crosses it does so at a station,
// which is off that line. So for the pass at such a level, it's given bends that clear its swath.
// If those go over a wall, they leave stock that the one move could be too deep in, so they stay.
pub fn Profile.prepare(edit self, setup: Setup, level: F64, last_level: F64, max_size: Int)
    fails TooManyPoints {
  proved require @is_on_steps(setup.steps.size), not last_level.is_nan()

  claim if succeeds { @is_on_steps(setup.steps.size) }

  for edit slope in @slopes {
    edit course = @courses[slope.course]
    if setup.steps.reaches(smaller(course.start.z, course.end.z), level) {
      if can_go_straight(course, slope.stock, setup.steps, last_level) { course.bends.clear() }
    } else if course.rises_above(level, setup.steps) and course.bends.is_empty() {
      // The pass before crossed the whole course at its level.
      slope.stock.top = smaller(last_level, slope.stock.top)
      leg = Leg { setup, from: course.start.xy(), to: course.end.xy() }
      var draft = Draft.new(setup, anywhere, level, max_size)
      course.bends = draft.follow(leg, leg.probe(0.0), leg.probe(1.0), course.peak).0
    }
  }
}

// Whether one move keeps to the depth, after a pass at `last_level` that followed any bends.
fn can_go_straight(course: Course, stock: Stock, steps: Steps, last_level: F64) -> Bool {
  proved require course.is_on_steps(steps.size), not last_level.is_nan()

  if course.bends.is_empty() { return true }

  start = Vec3.of(course.start.xy(), steps.raised(course.start.z))
  end = Vec3.of(course.end.xy(), steps.raised(course.end.z))
  var last_pass = List<Point>()
  course.visit_points(last_level, steps, point => last_pass.push(point))
  stock.allows(start, end, after: last_pass)
}

// Returns the course, and the heights that its end may be moved to.
fn course_of(leg: Leg, start: Probe, end: Probe, edit draft: Draft) -> (Course, Gate)
    fails TooManyPoints {
  claim if succeeds {
    identical(result.0.start.xy(), leg.from) and identical(result.0.end.xy(), leg.to)
  }

  claim if succeeds {
    every bend in result.0.bends { is_on_steps(bend.xy(), leg.setup.steps.size) }
  }

  higher = larger(start.point.z, end.point.z)
  if leg.is_even(start, end) {
    course = Course {
      start: Vec3.of(leg.from, start.point.z),
      bends: [],
      end: Vec3.of(leg.to, end.point.z),
      peak: higher,
    }

    return (course, Gate { fraction: 1.0, low: end.point.z, high: end.point.z })
  }

  peak = leg.peak(start, end)
  (points, ending) = draft.follow(leg, start, end, peak)
  course = Course {
    start: Vec3.of(leg.from, points[0].z),
    bends: points[1..points.size - 1],
    end: Vec3.of(leg.to, ending.low),
    peak,
  }

  (course, ending)
}
