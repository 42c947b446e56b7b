// Rounds to a machine's steps, and finds the places on them that a straight leg passes.

part proofs/steps

import ./geometry { Position, is_coordinate, larger, max_length }

// Without a size, nothing is rounded.
pub data Steps { size: F64? = none, slack: Slack = 0.0 }

// A difference that's put down to rounding. A height that's this near a step or a level counts as
// on it.
pub type Slack = F64 where 0.0 <= it <= 1e25

// A decimal number, and its quotient by another, are inexact by less than this factor.
const last_digits = 1.0 + 4.0 * F64.epsilon()

// It's a whole number of steps. At the limit for coordinates, the product's last digits may be cut.
pub spec fn is_on_step(x: F64, step: F64?) -> Bool {
  size = step else return true
  any count: F64 { is_whole(count) and is_product(x, count * size + 0.0) }
}

pub spec fn is_on_steps(at: Position, step: F64?) -> Bool {
  is_on_step(at.x, step) and is_on_step(at.y, step)
}

spec fn is_whole(count: F64) -> Bool { not count.floor() < count }

spec fn is_product(x: F64, product: F64) -> Bool {
  identical(x, product)
    or (x == 1e25 and 1e25 < product <= 1.00000000000001e25)
    or (x == -1e25 and -1.00000000000001e25 <= product < -1e25)
}

// Halfway goes away from zero.
pub fn Steps.nearest(self, x: F64) -> F64 {
  claim is_on_step(result, @size)
  claim if @size is some(size) and is_in_range(x, size, @slack) {
    (result - x).abs() <= 0.5001 * size
  }

  size = @size else return x
  proof if is_in_range(x, size, @slack) { nearest_is_near(x, size, @slack) }
  multiple(size, (x / size * last_digits).round())
}

pub fn Steps.nearest_position(self, at: Position) -> Position {
  Position { x: @nearest(at.x), y: @nearest(at.y) }
}

// The lowest step that isn't below this height.
pub fn Steps.raised(self, z: F64) -> F64 {
  claim is_on_step(result, @size)
  claim if @size is some(size) and is_in_range(z, size, @slack) {
    z - 2.0 * @slack <= result <= z + 1.001 * size
  }

  size = @size else return z
  proof if is_in_range(z, size, @slack) { raised_is_no_lower(z, size, @slack) }
  multiple(size, ((z - @slack) / size).ceil())
}

// Whether this height is above the level by more than the slack.
pub fn Steps.is_above(self, z: F64, level: F64) -> Bool { z > level + @slack }

// Whether this height is at the level or above, once it's raised.
pub fn Steps.reaches(self, z: F64, level: F64) -> Bool { @raised(z) >= level - @slack }

// Every coordinate on a step comes from here, so that one step is always the very same number.
fn multiple(size: F64, count: F64) -> F64 {
  proved require is_whole(count)

  claim is_product(result, count * size + 0.0) and is_on_step(result, size)

  x = count * size + 0.0  // The sum turns -0 into 0.
  if max_length < x.abs() <= max_length * last_digits {
    x.clamp(-max_length, max_length)
  } else {
    x
  }
}

// The places where a pass may bend on a leg. There's one for each step along the axis that the leg
// goes furthest on, and its other coordinate is the nearest to the leg's line. They're numbered
// from 0 at the leg's start.
pub type Stations {
  pub readonly size: F64,
  // These two are in steps.
  start: Position,
  span: Position,
}

// Both ends have to be on steps. Returns none if there are no steps.
pub fn Steps.stations(self, from: Position, to: Position) -> Stations? {
  size = try @size
  (start, end) = ((from / size).map(x => x.round()), (to / size).map(x => x.round()))
  Stations { size, start, span: end - start }
}

// The stations are in a swath that reaches this far to either side of the leg's line.
pub fn Stations.half_width(self) -> F64 {
  if @span.x == 0.0 or @span.y == 0.0 or @span.x.abs() == @span.y.abs() { return 0.0 }

  @size / 2.0 * @last() / @span.length()
}

// The position of the station that's at this fraction of the way.
pub fn Stations.position_at(self, fraction: F64) -> Position { @position(@number_at(fraction)) }

// The fraction of the way for a station about halfway between two others, if they have one between.
pub fn Stations.between(self, one: F64, other: F64) -> F64? {
  (first, second) = (@number_at(one), @number_at(other))
  if second - first < 2.0 { return none }

  @fraction(@counts(((first + second) / 2.0).floor()))
}

// The last station on the way from the station `from` that isn't more than `slack` past `at`.
pub fn Stations.short_of(self, at: Position, from: Position, slack: F64) -> Position {
  goal = @fraction(at / @size)
  (first, near) = (@number_at(@fraction(from / @size)), @number_at(goal))
  if near == first { return @position(first) }

  onward = if near > first { 1.0 } else { -1.0 }
  past = (@fraction(@counts(near)) - goal) * onward * @span.length() * @size
  @position(if past > slack { near - onward } else { near })
}

// A leg that goes nowhere has two stations in one place.
fn Stations.last(self) -> F64 { larger(@span.max_abs_component(), 1.0) }

// Straying moves a station along the leg by at most a quarter of their usual spacing.
fn Stations.number_at(self, fraction: F64) -> F64 { (fraction * @last()).round() }

// A station's position, in steps.
fn Stations.counts(self, number: F64) -> Position {
  (@start + @span * (number / @last())).map(x => x.round())
}

// How far along the leg its nearest place is to a position that's given in steps.
fn Stations.fraction(self, counts: Position) -> F64 {
  (counts - @start).dot(@span) / @span.dot(@span)
}

fn Stations.position(self, number: F64) -> Position {
  claim is_on_steps(result, @size)

  counts = @counts(number)
  Position { x: multiple(@size, counts.x), y: multiple(@size, counts.y) }
}
