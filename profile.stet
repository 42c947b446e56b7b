// Plans a path's pass at the floor. The passes at other levels are made from that.
//
// Each leg is halved until the wanted height is nearly straight on every piece. Above each piece
// is a strip that's both safe and accurate, and the pass is threaded through those.
//
// On a machine's steps, the pieces end at stations, and the strips are safe all across the swath
// that those stray in. Heights aren't rounded here.

import vectors { Vec3 }
import ./course { Course }
import ./cutting { Cutting }
import ./geometry { Point, Position, larger, smaller }
import ./setup { Setup }
import ./steps { Steps, is_on_steps }
import ./stock { Stock }
import ./threading { Gate, Strip, Thread }
import ./wanted { Leg, Probe }

pub data Profile {
  courses: List<Course> = [],
  // The path's lowest wanted height, apart from dips that are narrower than the accuracy.
  lowest: F64 = F64.infinity(),
  // How many of the courses' bends and ends are sure to be points of the path's last pass.
  size: Size = 0,
  slopes: List<Slope> = [],
}

// A course that slopes evenly, on a line that its stations stray from.
pub data Slope {
  course: Size,
  stock: Stock,  // As it was before the course was given bends.
}

// It has a course from each stop to the next, or one for a single stop.
pub spec fn Profile.follows(self, stops: [Position]) -> Bool {
  stops.size > 0
    and @courses.size == max(stops.size - 1, 1)
    and every index in 0..@courses.size { @courses[index].is_leg(stops, index) }
}

pub spec fn Profile.is_on_steps(self, step: F64?) -> Bool {
  every course in @courses { course.is_on_steps(step) }
}

pub type TooManyPoints {}

// The share of a strip's leeway that the wanted height may stray from straight by, on either side.
// Less gives a pass fewer points, and takes longer.
const stray_share = 0.125

// How much of the profile's accuracy a pass may use, upward and along the path. A narrow dip can
// take another half along the path, and the rest is left for rounding.
const height_share = 0.95
const uphill_share = 0.45

const anywhere = Gate { fraction: 0.0, low: -F64.infinity(), high: F64.infinity() }

// The waypoints are rounded first. A path that stays in one place gets a course that goes nowhere.
pub fn Profile.new(setup: Setup, waypoints: [Position], max_size: Int) -> Profile
    fails TooManyPoints {
  require not waypoints.is_empty()

  claim if succeeds {
    result.follows(waypoints.map(at => setup.steps.nearest_position(at)).deduped())
  }

  claim if succeeds { result.is_on_steps(setup.steps.size) }

  var stops = waypoints.map(at => setup.steps.nearest_position(at))
  stops.dedup()

  var profile = Profile {}
  var arrival = anywhere
  for index in 0..max(stops.size - 1, 1) {
    invariant profile.courses.size == index and profile.is_on_steps(setup.steps.size)

    leg = Leg { setup, from: stops[index], to: stops[min(index + 1, stops.size - 1)] }
    (start, end) = (leg.probe(0.0), leg.probe(1.0))
    profile.lowest = leg.lowest(start, end, profile.lowest)
    var draft = Draft.new(setup, arrival, profile.lowest, max_size - profile.size)
    (course, ending) = course_of(leg, start, end, edit draft)

    // Where they can, two courses meet in one point.
    if edit profile.courses.last() is some(last) and arrival.low <= course.start.z <= arrival.high {
      last.end.z = course.start.z
    }

    arrival = Gate { ..ending, fraction: 0.0 }
    profile.size += draft.size + 1
    if draft.is_unused() and course.start.z != course.end.z and leg.on_steps().half_width > 0.0 {
      Cutting { top, accuracy, depth, .. } = setup.cutting
      profile.slopes.push(Slope { course: index, stock: Stock { top, accuracy, depth } })
    }

    profile.courses.push(course)
  }

  profile
}

// An even slope is one move on its own line. But a level that crosses it does so at a station,
// which is off that line. So for the pass at such a level, it's given bends that clear its swath.
// If those go over a wall, they leave stock that the one move could be too deep in, so they stay.
pub fn Profile.prepare(edit self, setup: Setup, level: F64, last_level: F64, max_size: Int)
    fails TooManyPoints {
  proved require @is_on_steps(setup.steps.size), not last_level.is_nan()

  claim if succeeds { @is_on_steps(setup.steps.size) }

  for edit slope in @slopes {
    edit course = @courses[slope.course]
    if setup.steps.reaches(smaller(course.start.z, course.end.z), level) {
      if can_go_straight(course, slope.stock, setup.steps, last_level) { course.bends.clear() }
    } else if course.rises_above(level, setup.steps) and course.bends.is_empty() {
      // The pass before crossed the whole course at its level.
      slope.stock.top = smaller(last_level, slope.stock.top)
      leg = Leg { setup, from: course.start.xy(), to: course.end.xy() }
      var draft = Draft.new(setup, anywhere, level, max_size)
      course.bends = draft.follow(leg, leg.probe(0.0), leg.probe(1.0), course.peak).0
    }
  }
}

// Whether one move keeps to the depth, after a pass at `last_level` that followed any bends.
fn can_go_straight(course: Course, stock: Stock, steps: Steps, last_level: F64) -> Bool {
  proved require course.is_on_steps(steps.size), not last_level.is_nan()

  if course.bends.is_empty() { return true }

  start = Vec3.of(course.start.xy(), steps.raised(course.start.z))
  end = Vec3.of(course.end.xy(), steps.raised(course.end.z))
  var last_pass = List<Point>()
  course.visit_points(last_level, steps, point => last_pass.push(point))
  stock.allows(start, end, after: last_pass)
}

// Returns the course, and the heights that its end may be moved to.
fn course_of(leg: Leg, start: Probe, end: Probe, edit draft: Draft) -> (Course, Gate)
    fails TooManyPoints {
  claim if succeeds {
    identical(result.0.start.xy(), leg.from) and identical(result.0.end.xy(), leg.to)
  }

  claim if succeeds {
    every bend in result.0.bends { is_on_steps(bend.xy(), leg.setup.steps.size) }
  }

  higher = larger(start.point.z, end.point.z)
  if is_even(leg, start, end) {
    course = Course {
      start: Vec3.of(leg.from, start.point.z),
      bends: [],
      end: Vec3.of(leg.to, end.point.z),
      peak: higher,
    }

    return (course, Gate { fraction: 1.0, low: end.point.z, high: end.point.z })
  }

  peak = peak_between(leg, start, end)
  (points, ending) = draft.follow(leg, start, end, peak)
  course = Course {
    start: Vec3.of(leg.from, points[0].z),
    bends: points[1..points.size - 1],
    end: Vec3.of(leg.to, ending.low),
    peak,
  }

  (course, ending)
}

// Whether one move can lie on the wanted height all the way.
fn is_even(leg: Leg, start: Probe, end: Probe) -> Bool {
  // The slack is a distance in space, so it's more height on a slope.
  slope = (end.point.z - start.point.z).abs() / larger(leg.length(), leg.setup.tolerance.whole)
  slack_in_z = leg.setup.steps.slack * (1.0 + slope)
  leg.stays_above(start, end, start.point.z - slack_in_z, end.point.z - slack_in_z)
    and leg.gouge(start.point, end.point, enough: slack_in_z) <= slack_in_z
}

fn peak_between(leg: Leg, start: Probe, end: Probe) -> F64 {
  z = larger(start.point.z, end.point.z)
  z + leg.gouge(leg.point(start.fraction, z), leg.point(end.fraction, z))
}

// One leg's line, as far as it has got. It gives up once it's sure to need too many points, so it
// doesn't count a bend that a level could hide, or that rounding could merge with the one before.
type Draft {
  thread: Thread,
  step: F64,   // It's 0 if nothing is rounded.
  level: F64,  // Bends that are above this count.
  max_size: Int,
  size: Size = 0,
  counted: Size = 1,  // How many of the thread's bends have been looked at.
}

// The line is going to be cut at a level that's no higher than `lowest`, before that's rounded.
fn Draft.new(setup: Setup, arrival: Gate, lowest: F64, max_size: Int) -> Draft {
  step = setup.steps.size else 0.0
  Draft {
    thread: Thread.new(arrival),
    step,
    level: lowest + step + setup.tolerance.whole,
    max_size,
  }
}

fn Draft.is_unused(self) -> Bool { @thread.bends.is_empty() }

// Returns the line's points from end to end, and the heights that the last may be moved to.
fn Draft.follow(edit self, leg: Leg, start: Probe, end: Probe, peak: F64) -> (List<Point>, Gate)
    fails TooManyPoints {
  claim if succeeds {
    every point in result.0 { is_on_steps(point.xy(), leg.setup.steps.size) }
  }

  // A level that's at the peak hides every bend, however high.
  if peak <= @level { @level = F64.infinity() }

  swath = leg.on_steps()
  if swath.half_width == 0.0 {
    @add_strips(swath, start, end)
  } else {
    @add_strips(swath, swath.probe(0.0), swath.probe(1.0))
  }

  ending = @thread.finish()
  @count_bends(@thread.bends.size - 1)
  (@thread.bends.map(bend => swath.bend(bend.fraction, bend.z)), ending)
}

fn Draft.add_strips(edit self, leg: Leg, start: Probe, end: Probe) fails TooManyPoints {
  @count_bends(@thread.bends.size)

  if sloping_strip(leg, start, end) is some(strip) {
    @thread.add(strip)
  } else if leg.split(start, end) is some(middle) {
    // allow(may-not-terminate): each call halves the piece, and stops once it's narrow.
    @add_strips(leg, start, middle)
    @add_strips(leg, middle, end)
  } else {
    @thread.add(level_strip(leg, start, end))
  }
}

fn Draft.count_bends(edit self, up_to: Int) fails TooManyPoints {
  while @counted < up_to {
    (before, bend) = (@thread.bends[@counted - 1], @thread.bends[@counted])
    is_apart = bend.fraction > before.fraction or (bend.z - before.z).abs() > 2.0 * @step
    if is_apart and bend.z > @level { @size += 1 }
    @counted += 1
  }

  if @size > @max_size { fail TooManyPoints {} }
}

// A strip along the line between two probes, if the wanted height keeps close enough to straight.
fn sloping_strip(leg: Leg, start: Probe, end: Probe) -> Strip? {
  (back, front) = uphill_probes(leg, start, end)
  leeway =
    leg.setup.profile_accuracy + smaller(back.point.z - start.point.z, front.point.z - end.point.z)
  stray = stray_share * leeway
  if not leg.stays_above(back, front, back.point.z - stray, front.point.z - stray) { return none }

  bulge = leg.gouge(start.point, end.point, enough: stray)
  if bulge > stray or larger(start.point.z, end.point.z) + bulge > leg.setup.roof { return none }

  more = height_share * leg.setup.profile_accuracy - stray
  Strip {
    start: gate(leg, start, start.point.z + bulge, back.point.z + more),
    end: gate(leg, end, end.point.z + bulge, front.point.z + more),
  }
}

// The probes that a strip's ceiling goes by. A pass is judged by the highest wanted height nearby,
// so on a steep slope, looking a little way uphill makes the strip much thicker.
fn uphill_probes(leg: Leg, start: Probe, end: Probe) -> (Probe, Probe) {
  climb = end.point.z - start.point.z
  shift = (uphill_share * leg.setup.profile_accuracy / leg.length()).copysign(climb)
  is_steep = climb.abs() > (end.fraction - start.fraction) * leg.length() / 2.0
  if is_steep and start.fraction + shift >= 0.0 and end.fraction + shift <= 1.0 {
    (back, front) = (leg.probe(start.fraction + shift), leg.probe(end.fraction + shift))
    if back.point.z > start.point.z and front.point.z > end.point.z { return (back, front) }
  }

  (start, end)
}

// All of a narrow piece is within the accuracy of its peak, so the pass may be that high
// throughout.
fn level_strip(leg: Leg, start: Probe, end: Probe) -> Strip {
  low = peak_between(leg, start, end)
  high = low + height_share * leg.setup.profile_accuracy
  Strip { start: gate(leg, start, low, high), end: gate(leg, end, low, high) }
}

fn gate(leg: Leg, probe: Probe, low: F64, high: F64) -> Gate {
  Gate { fraction: probe.fraction, low, high: smaller(high, leg.setup.roof) }
}
