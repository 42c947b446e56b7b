// Plans a path's pass at the floor, with a course for each leg. The passes at other levels are made
// from that. A profile's heights are rounded only as each pass takes its points, in course.stet.

import vectors { Vec3 }
import ./course { Course }
import ./draft { Draft, TooManyPoints, anywhere }
import ./geometry { Position, larger }
import ./setup { Setup }
import ./slopes { Slope }
import ./steps { is_on_steps }
import ./threading { Gate }
import ./wanted { Leg, Probe }

pub data Profile {
  courses: List<Course> = [],
  // The path's lowest wanted height, apart from dips that are narrower than the accuracy.
  lowest: F64 = F64.infinity(),
  // How many of the courses' bends and ends are sure to be points of the path's last pass.
  size: Size = 0,
  // The courses whose bends depend on the level.
  slopes: List<Slope> = [],
}

// It has a course from each stop to the next, or one for a single stop.
pub spec fn Profile.follows(self, stops: [Position]) -> Bool {
  stops.size > 0
    and @courses.size == max(stops.size - 1, 1)
    and every index in 0..@courses.size { @courses[index].is_leg(stops, index) }
}

pub spec fn Profile.is_on_steps(self, step: F64?) -> Bool {
  every course in @courses { course.is_on_steps(step) }
}

// The waypoints are rounded first. A path that stays in one place gets a course that goes nowhere.
pub fn Profile.new(setup: Setup, waypoints: [Position], max_size: Int) -> Profile
    fails TooManyPoints {
  require not waypoints.is_empty()

  claim if succeeds {
    result.follows(waypoints.map(at => setup.steps.nearest_position(at)).deduped())
  }

  claim if succeeds { result.is_on_steps(setup.steps.size) }

  var stops = waypoints.map(at => setup.steps.nearest_position(at))
  stops.dedup()

  var profile = Profile {}
  var arrival = anywhere
  for index in 0..max(stops.size - 1, 1) {
    invariant profile.courses.size == index and profile.is_on_steps(setup.steps.size)

    leg = Leg { setup, from: stops[index], to: stops[min(index + 1, stops.size - 1)] }
    (start, end) = (leg.probe(0.0), leg.probe(1.0))
    profile.lowest = leg.lowest(start, end, profile.lowest)
    is_even = leg.is_even(start, end)
    Found { course, ending, size } = if is_even {
      even_course(leg, start, end)
    } else {
      draft = Draft.new(setup, arrival, profile.lowest, max_size - profile.size)
      drafted_course(leg, start, end, draft)
    }

    // Where they can, two courses meet in one point.
    if edit profile.courses.last() is some(last) and arrival.low <= course.start.z <= arrival.high {
      last.end.z = course.start.z
    }

    arrival = Gate { ..ending, fraction: 0.0 }
    profile.size += size
    if is_even and Slope.of(leg, course, index) is some(slope) { profile.slopes.push(slope) }
    profile.courses.push(course)
  }

  profile
}

// Gets it ready for the pass at `level`. It has to be given each level in turn, from the top.
pub fn Profile.prepare(edit self, setup: Setup, level: F64, last_level: F64) fails TooManyPoints {
  proved require @is_on_steps(setup.steps.size)

  claim if succeeds { @is_on_steps(setup.steps.size) }

  for edit slope in @slopes {
    slope.prepare(edit @courses[slope.course], setup, level, last_level)
  }
}

// A leg's course, the heights that its end may be moved to, and what it adds to the profile's size.
data Found { course: Course, ending: Gate, size: Size }

fn even_course(leg: Leg, start: Probe, end: Probe) -> Found {
  course = Course {
    start: Vec3.of(leg.from, start.point.z),
    bends: [],
    end: Vec3.of(leg.to, end.point.z),
    peak: larger(start.point.z, end.point.z),
  }

  Found { course, ending: Gate { fraction: 1.0, low: end.point.z, high: end.point.z }, size: 1 }
}

fn drafted_course(leg: Leg, start: Probe, end: Probe, take draft: Draft) -> Found
    fails TooManyPoints {
  claim if succeeds {
    identical(result.course.start.xy(), leg.from) and identical(result.course.end.xy(), leg.to)
  }

  claim if succeeds {
    every bend in result.course.bends { is_on_steps(bend.xy(), leg.setup.steps.size) }
  }

  peak = leg.peak(start, end)
  (points, ending) = draft.follow(leg, start, end, peak)
  course = Course {
    start: Vec3.of(leg.from, points[0].z),
    bends: points[1..points.size - 1],
    end: Vec3.of(leg.to, ending.low),
    peak,
  }

  Found { course, ending, size: draft.size + 1 }
}
