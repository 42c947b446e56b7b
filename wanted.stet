// The height that a cut should have when its level is the floor, along one leg of a path.

import vectors { Vec3, vec3 }
import ./geometry { Point, Position, larger, part_way, smaller }
import ./search
import ./setup { Setup }
import ./steps { Stations }
import ./sweep

// The straight line from one waypoint to the next.
pub data Leg {
  setup: read Setup,
  from: Position,
  to: Position,
  // With these, a pass may only bend at a station.
  stations: Stations? = none,
  // What's wanted at each place is the highest that's wanted up to this far to either side.
  half_width: F64 = 0.0,
}

// The wanted height at some fraction of the way along a leg. It has no triangle on the floor.
pub data Probe { fraction: F64, point: Point, triangle: Size? }

// How far a move has to be raised to be nowhere below the wanted height, if it isn't at either end.
// Any depth that's more than `enough` may be returned in place of the greatest.
pub fn Leg.gouge(self, start: Point, end: Point, enough: F64 = F64.infinity()) -> F64 {
  (lift, margin) = (vec3(0.0, 0.0, @setup.lift), @setup.tolerance.gouge_margin())
  @setup.model.gouge(@setup.tip, start - lift, end - lift, margin, enough, @half_width)
}

// Whether a triangle alone makes the wanted height at least `z`.
fn Leg.holds(self, index: Size?, at: Position, z: F64) -> Bool {
  triangle = @setup.model.triangles[index else return false]
  wider = @setup.tip.enlarged(@setup.tolerance.widening()) else @setup.tip
  height = if @half_width == 0.0 {
    search.height_on(wider, at, triangle)
  } else {
    sweep.height_across(wider, at - @aside(), at + @aside(), triangle)
  }

  height + @setup.lift >= z
}

// The same leg, for a pass whose bends have to be on steps, and so may be off its line.
pub fn Leg.on_steps(self) -> Leg {
  stations = @setup.steps.stations(@from, @to) else return self
  Leg { ..self, stations, half_width: stations.half_width() }
}

fn Leg.aside(self) -> Position { (@to - @from).perpendicular() * (@half_width / @length()) }

pub fn Leg.length(self) -> F64 { (@to - @from).length() }

// The point with height `z` at some fraction of the way.
pub fn Leg.point(self, fraction: F64, z: F64) -> Point {
  Vec3.of(part_way(@from, @to, fraction), z)
}

// The same for a bend, which is at a station if there are any.
pub fn Leg.bend(self, fraction: F64, z: F64) -> Point {
  stations = @stations else return @point(fraction, z)
  Vec3.of(stations.position_at(fraction), z)
}

pub fn Leg.probe(self, fraction: F64) -> Probe {
  floor = @point(fraction, @setup.cutting.floor)
  highest = if @half_width == 0.0 {
    @setup.model.hold(@setup.tip, floor.xy())
  } else {
    @setup.model.hold_across(@setup.tip, floor.xy() - @aside(), floor.xy() + @aside())
  }

  if highest is some(hold) and hold.height + @setup.lift > floor.z {
    point = Vec3.of(floor.xy(), hold.height + @setup.lift)
    return Probe { fraction, point, triangle: hold.triangle }
  }

  Probe { fraction, point: floor, triangle: none }
}

// A probe about halfway between two others, where a pass may bend. There's none on a piece that's
// narrow, or between neighboring stations.
pub fn Leg.split(self, one: Probe, other: Probe) -> Probe? {
  if @is_narrow(one, other) { return none }

  stations = @stations else return @halfway(one, other)
  @probe(try stations.between(one.fraction, other.fraction))
}

fn Leg.halfway(self, one: Probe, other: Probe) -> Probe {
  @probe((one.fraction + other.fraction) / 2.0)
}

// No search looks between probes that are this close. The accuracy is so far above the rounding
// that it takes under 40 halvings to get there.
fn Leg.is_narrow(self, one: Probe, other: Probe) -> Bool {
  (other.fraction - one.fraction) * @length() <= @setup.profile_accuracy / 2.0
}

// Whether one move can lie on the wanted height all the way.
pub fn Leg.is_even(self, start: Probe, end: Probe) -> Bool {
  // The slack is a distance in space, so it's more height on a slope.
  slope = (end.point.z - start.point.z).abs() / larger(@length(), @setup.tolerance.whole)
  slack_in_z = @setup.steps.slack * (1.0 + slope)
  @stays_above(start, end, start.point.z - slack_in_z, end.point.z - slack_in_z)
    and @gouge(start.point, end.point, enough: slack_in_z) <= slack_in_z
}

// The highest wanted height between two probes.
pub fn Leg.peak(self, start: Probe, end: Probe) -> F64 {
  z = larger(start.point.z, end.point.z)
  z + @gouge(@point(start.fraction, z), @point(end.fraction, z))
}

// Whether the wanted height stays at or above the line from `start_z` to `end_z`, apart from dips
// that are narrow.
pub fn Leg.stays_above(self, start: Probe, end: Probe, start_z: F64, end_z: F64) -> Bool {
  if not (@reaches(start, start_z) and @reaches(end, end_z)) { return false }
  if @is_narrow(start, end) or @is_bridged(start, end, start_z, end_z) { return true }

  (middle, middle_z) = (@halfway(start, end), (start_z + end_z) / 2.0)

  // allow(may-not-terminate): each call halves the piece, and stops once it's narrow.
  @stays_above(start, middle, start_z, middle_z) and @stays_above(middle, end, middle_z, end_z)
}

// The lower of `known` and the lowest wanted height between two probes, apart from dips that are
// narrow.
pub fn Leg.lowest(self, start: Probe, end: Probe, known: F64) -> F64 {
  lowest = smaller(smaller(start.point.z, end.point.z), known)
  level = lowest - @setup.steps.slack
  if @is_narrow(start, end) or @is_bridged(start, end, level, level) { return lowest }

  middle = @halfway(start, end)

  // allow(may-not-terminate): each call halves the piece, and stops once it's narrow.
  @lowest(middle, end, @lowest(start, middle, lowest))
}

fn Leg.reaches(self, probe: Probe, z: F64) -> Bool {
  probe.point.z >= z or @holds(probe.triangle, probe.point.xy(), z)
}

// Whether one thing holds the tip up to a straight line at both probes, given that each reaches it.
// Along a leg, the height on any one triangle is concave, so it then holds the tip up all the way.
fn Leg.is_bridged(self, start: Probe, end: Probe, start_z: F64, end_z: F64) -> Bool {
  larger(start_z, end_z) <= @setup.cutting.floor
    or @holds(start.triangle, end.point.xy(), end_z)
    or @holds(end.triangle, start.point.xy(), start_z)
}
