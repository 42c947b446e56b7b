// One leg of a profile, and the points that a pass has along it at some level.

import vectors { Vec3 }
import ./geometry { Point, Position, larger, part_way }
import ./steps { Steps, is_on_steps }

// The pass along one leg, at the floor. If it starts at another height than the last one ended,
// the tip goes straight up or down between them.
pub data Course {
  start: Point,
  bends: List<Point>,
  end: Point,
  peak: F64,  // The leg's highest wanted height.
}

pub spec fn Course.is_leg(self, stops: [Position], index: Int) -> Bool {
  0 <= index < stops.size
    and identical(@start.xy(), stops[index])
    and identical(@end.xy(), stops[min(index + 1, stops.size - 1)])
}

// That's as seen from above.
pub spec fn Course.is_on_steps(self, step: F64?) -> Bool {
  is_on_steps(@start.xy(), step)
    and is_on_steps(@end.xy(), step)
    and every bend in @bends { is_on_steps(bend.xy(), step) }
}

// Follows the course wherever it's above the level, and the level elsewhere, and visits each point
// in turn. One may come twice in a row. With steps, the level has to be on one.
pub inline fn Course.visit_points<E>(self, level: F64, steps: Steps, visit: fn(Point) fails E) {
  proved require @is_on_steps(steps.size)

  if not @rises_above(level, steps) {
    visit(Vec3.of(@start.xy(), level))
    visit(Vec3.of(@end.xy(), level))
    return
  }

  visit(in_pass(@start, level, steps))
  var previous = @start
  for bend in @bends {
    if @crossing(previous, bend, level, steps) is some(at) { visit(Vec3.of(at, level)) }
    if steps.is_above(bend.z, level) { visit(in_pass(bend, level, steps)) }
    previous = bend
  }

  if @crossing(previous, @end, level, steps) is some(at) { visit(Vec3.of(at, level)) }
  visit(in_pass(@end, level, steps))
}

// The course may be above the level where the wanted height isn't, so the peak decides.
pub fn Course.rises_above(self, level: F64, steps: Steps) -> Bool { steps.is_above(@peak, level) }

// The height goes up to a step, since the nearest could be inside the model.
fn in_pass(point: Point, level: F64, steps: Steps) -> Point {
  z = if steps.is_above(point.z, level) { larger(steps.raised(point.z), level) } else { level }
  Vec3.of(point.xy(), z)
}

// Where the course leaves the level or comes down to it, if it does between these two points.
inline fn Course.crossing(self, from: Point, to: Point, level: F64, steps: Steps) -> Position? {
  proved require is_on_steps(from.xy(), steps.size), is_on_steps(to.xy(), steps.size)

  claim if result is some(at) { is_on_steps(at, steps.size) }

  if steps.is_above(from.z, level) == steps.is_above(to.z, level) { return none }

  (low, high) = if from.z < to.z { (from, to) } else { (to, from) }
  exact = part_way(low.xy(), high.xy(), (level - low.z) / (high.z - low.z))

  // An even slope that ends on the level mustn't get a second move from rounding.
  if steps.reaches(low.z, level) or (exact - low.xy()).length() <= steps.slack {
    low.xy()
  } else if steps.stations(@start.xy(), @end.xy()) is some(stations) {
    // From a station on the low side, the move to the high end stays above the course.
    stations.short_of(exact, low.xy(), steps.slack)
  } else {
    exact
  }
}
