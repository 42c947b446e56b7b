// Points, triangles, and the range of numbers that the package can work with.

import vectors { Vec2, Vec3 }

// A point in space. The tip comes down along the z axis, which points up.
pub type Point = Vec3<F64>

// A horizontal position.
pub type Position = Vec2<F64>

// The corners may be in either order, and may coincide or lie on one line.
pub data Triangle { a: Point, b: Point, c: Point }

// Resting a cone on an edge squares a length times a slope, and if that overflowed or vanished, the
// tip would fall through. These limits keep well clear of that, and within the range where the
// prover can follow a squared length.
pub const max_length = 1e25
pub const min_radius = 1e-25

// A horizontal distance is taken to be uncertain by this share of the numbers that it comes from.
// That covers the caller's rounding as well as the solvers', and is far less than the tolerance.
pub const rounding = 128.0 * F64.epsilon()

// This is false for a NaN.
pub fn is_coordinate(x: F64) -> Bool { -max_length <= x <= max_length }

pub fn is_position(at: Position) -> Bool {
  // The claims on what's refused use this too, so it's held to the README's limit.
  claim result == (at.x.abs() <= 1e25 and at.y.abs() <= 1e25)

  is_coordinate(at.x) and is_coordinate(at.y)
}

pub fn is_point(point: Point) -> Bool { is_position(point.xy()) and is_coordinate(point.z) }

internal fn Triangle.is_valid(self) -> Bool { is_point(@a) and is_point(@b) and is_point(@c) }

pub fn Triangle.corners(self) -> [Point; 3] { [@a, @b, @c] }

// The largest of its coordinates, ignoring signs.
internal fn Triangle.magnitude(self) -> F64 {
  larger(@a.max_abs_component(), larger(@b.max_abs_component(), @c.max_abs_component()))
}

// The same, leaving out z.
internal fn Triangle.horizontal_magnitude(self) -> F64 {
  larger(
    @a.xy().max_abs_component(),
    larger(@b.xy().max_abs_component(), @c.xy().max_abs_component()),
  )
}

// The point with this x on the line through two points, whose own x's have to differ.
pub fn at_x(left: Point, right: Point, x: F64) -> Point {
  left + (right - left) * ((x - left.x) / (right.x - left.x))
}

// The position at some fraction of the way. Rounding never puts it past either end.
pub fn part_way(from: Position, to: Position, fraction: F64) -> Position {
  if fraction == 1.0 { return to }

  (from + (to - from) * fraction).max(from.min(to)).min(from.max(to))
}

// These are quicker than `max` and `min`, which have to look for NaNs and signed zeros.
pub fn larger(a: F64, b: F64) -> F64 {
  if a > b { a } else { b }
}

pub fn smaller(a: F64, b: F64) -> F64 {
  if a < b { a } else { b }
}
