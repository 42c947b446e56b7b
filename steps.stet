// Rounds to a machine's steps, and finds the places on them that a straight leg passes.

import ./geometry { Position, is_coordinate, max_length }

// Without a size, nothing is rounded.
pub data Steps { size: F64? = none, slack: Slack = 0.0 }

// A height that's this near a step or a level counts as on it.
pub type Slack = F64 where 0.0 <= it <= 1e25

// A decimal number, and its quotient by another, are inexact by less than this factor.
const last_digits = 1.0 + 4.0 * F64.epsilon()

// Halfway goes away from zero.
pub fn Steps.nearest(self, x: F64) -> F64 {
  size = @size else return x
  multiple(size, (x / size * last_digits).round())
}

pub fn Steps.nearest_position(self, at: Position) -> Position {
  Position { x: @nearest(at.x), y: @nearest(at.y) }
}

// The lowest step that isn't below this height.
pub fn Steps.raised(self, z: F64) -> F64 {
  size = @size else return z
  multiple(size, ((z - @slack) / size).ceil())
}

// The lowest step that's above this height.
pub fn Steps.above(self, z: F64) -> F64 {
  size = @size else return z
  multiple(size, ((z + @slack) / size).floor() + 1.0)
}

// Whether this height is at the level or above, once it's raised.
pub fn Steps.reaches(self, z: F64, level: F64) -> Bool { @raised(z) >= level - @slack }

// Every coordinate on a step comes from here, so that one step is always the very same number.
fn multiple(size: F64, count: F64) -> F64 {
  x = count * size + 0.0  // The sum turns -0 into 0.
  if is_coordinate(x) or not is_coordinate(x / last_digits) { x } else { max_length.copysign(x) }
}

// The places where a pass may bend on a leg. There's one for each step along the axis that the leg
// goes furthest on, and its other coordinate is the nearest to the leg's line. They're numbered
// from 0 at the leg's start.
pub type Stations {
  size: F64,
  // These two are in steps.
  start: Position,
  span: Position,
}

// Both ends have to be on steps. Returns none if there are no steps, or the leg goes nowhere.
pub fn Steps.stations(self, from: Position, to: Position) -> Stations? {
  size = try @size
  if from == to { return none }

  (start, end) = ((from / size).map(x => x.round()), (to / size).map(x => x.round()))
  Stations { size, start, span: end - start }
}

// No station is further than this from the leg's line.
pub fn Stations.stray(self) -> F64 {
  if @span.x == 0.0 or @span.y == 0.0 or @span.x.abs() == @span.y.abs() { return 0.0 }

  @size / 2.0 * @last() / @span.length()
}

// The position of the station that's at this fraction of the way.
pub fn Stations.position_at(self, fraction: F64) -> Position { @position(@number_at(fraction)) }

// The fraction of the way for a station about halfway between two others, if they have one between.
pub fn Stations.between(self, one: F64, other: F64) -> F64? {
  (first, second) = (@number_at(one), @number_at(other))
  if second - first < 2.0 { return none }

  @fraction(@offset(((first + second) / 2.0).floor()))
}

// The last station on the way from the station `from` that isn't more than `slack` past `at`.
pub fn Stations.short_of(self, at: Position, from: Position, slack: F64) -> Position {
  goal = @fraction(at / @size - @start)
  (first, near) = (@number_at(@fraction(from / @size - @start)), @number_at(goal))
  if near == first { return @position(first) }

  onward = if near > first { 1.0 } else { -1.0 }
  past = (@fraction(@offset(near)) - goal) * onward * @span.length() * @size
  @position(if past > slack { near - onward } else { near })
}

fn Stations.last(self) -> F64 { @span.max_abs_component() }

// Straying moves a station along the leg by at most a quarter of their usual spacing.
fn Stations.number_at(self, fraction: F64) -> F64 { (fraction * @last()).round() }

// How many steps a station is from the start.
fn Stations.offset(self, number: F64) -> Position {
  (@span * (number / @last())).map(x => x.round())
}

// How far along the leg the nearest place to this offset is.
fn Stations.fraction(self, offset: Position) -> F64 { offset.dot(@span) / @span.dot(@span) }

fn Stations.position(self, number: F64) -> Position {
  counts = @start + @offset(number)
  Position { x: multiple(@size, counts.x), y: multiple(@size, counts.y) }
}
