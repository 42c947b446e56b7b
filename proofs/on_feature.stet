// Each solver's point is on its feature. `size` bounds the coordinates and the radius.

part of features

pub proof fn point_is_on_feature(
  tip: Tip,
  at: Position,
  triangle: Triangle,
  feature: Feature,
  size: F64,
) {
  require 1e-25 <= size <= 3e25, is_all_within(triangle, size), is_near_model(at, size)

  claim if touch(tip, at, triangle, feature) is some(found) {
    is_on(found.point, triangle, feature, 1e-12 * size)
  }

  spec reach = reach_with_margin(tip, triangle)
  spec slack = 1e-12 * size / 4.0
  prove 2e-13 * size <= slack
  match feature {
    :corner(_) => {}
    :edge(:ab) => point_is_on_edge(tip, at, reach, triangle.a, triangle.b, size, slack)
    :edge(:bc) => point_is_on_edge(tip, at, reach, triangle.b, triangle.c, size, slack)
    :edge(:ca) => point_is_on_edge(tip, at, reach, triangle.c, triangle.a, size, slack)
    :face => prove every offset: Position {
      every rise: F64 {
        if touch_above(at, triangle, offset, rise) is some(found) {
          is_on_face(found.point, triangle, slack)
        }
      }
    } by {
      point_is_on_face(at, triangle, offset, rise, size, slack)
    }
  }
}

pub spec fn is_near_model(at: Position, size: F64) -> Bool {
  at.x.abs() <= 3.0 * size and at.y.abs() <= 3.0 * size
}

proof fn point_is_on_edge(
  tip: Tip,
  at: Position,
  reach: F64,
  one: Point,
  other: Point,
  size: F64,
  slack: F64,
) {
  require 1e-25 <= size <= 3e25, is_within(one, size), is_within(other, size), 2e-13 * size <= slack

  claim if touch_edge(tip, at, reach, one, other) is some(found) {
    is_on_edge(found.point, one, other, slack)
  }

  spec (start, end) = left_to_right(one, other)
  prove every fraction: F64 {
    if 0.0 < fraction < 1.0 {
      is_between(start + (end - start) * fraction, start, end, slack)
    }
  } by {
    mix_is_between(start, end, fraction, size, slack)
  }
}

proof fn mix_is_between(start: Point, end: Point, fraction: F64, size: F64, slack: F64) {
  require 1e-25 <= size <= 3e25, is_within(start, size), is_within(end, size), 2e-13 * size <= slack
  require 0.0 <= fraction <= 1.0

  claim is_between(start + (end - start) * fraction, start, end, slack)

  prove is_within(
    start + (end - start) * fraction - (start + (end - start) * fraction),
    1e-13 * size,
  )
}

proof fn point_is_on_face(
  at: Position,
  triangle: Triangle,
  offset: Position,
  rise: F64,
  size: F64,
  slack: F64,
) {
  require 1e-25 <= size <= 3e25,
    is_all_within(triangle, size),
    is_near_model(at, size),
    2e-13 * size <= slack

  claim if touch_above(at, triangle, offset, rise) is some(found) {
    is_on_face(found.point, triangle, slack) and found.point.z.abs() <= 7.0 * size
  }

  spec target = vec3(at.x, at.y, 0.0)
  spec (low, high) = left_to_right(triangle.a - target, triangle.b - target)
  spec (left, rest) = left_to_right(low, triangle.c - target)
  spec (middle, right) = left_to_right(rest, high)
  if touch_above(at, triangle, offset, rise) is some(found) {
    spec is_left_half = offset.x < middle.x or middle.x == right.x
    spec (start, end) = if is_left_half { (left, middle) } else { (middle, right) }
    slice_ends_on_border(at, triangle, left, right, offset.x, size, slack)
    slice_ends_on_border(at, triangle, start, end, offset.x, size, slack)
    spec (one, other) = (at_x(left, right, offset.x), at_x(start, end, offset.x))
    point_is_on_slice(at, one, other, offset, size, slack)
    prove is_between(found.point, one + target, other + target, slack)
  }
}

proof fn slice_ends_on_border(
  at: Position,
  triangle: Triangle,
  left: Point,
  right: Point,
  x: F64,
  size: F64,
  slack: F64,
) {
  spec target = vec3(at.x, at.y, 0.0)
  spec (one, other) =
    (corner_behind(left, triangle, target), corner_behind(right, triangle, target))

  require 1e-25 <= size <= 3e25,
    is_all_within(triangle, size),
    is_near_model(at, size),
    2e-13 * size <= slack
  require identical(left, one - target), identical(right, other - target)
  require left.x <= x <= right.x, left.x != right.x

  spec end = at_x(left, right, x)
  claim is_on_border(end + target, triangle, slack)
  claim is_within(end, 6.0 * size) and (end.x - x).abs() <= 3e-14 * size

  slice_ends_on_edge(at, one, other, x, size, slack)
}

// The corner that became `moved` when `target` was taken from it.
spec fn corner_behind(moved: Point, triangle: Triangle, target: Point) -> Point {
  if identical(moved, triangle.a - target) { return triangle.a }
  if identical(moved, triangle.b - target) { triangle.b } else { triangle.c }
}

proof fn slice_ends_on_edge(at: Position, one: Point, other: Point, x: F64, size: F64, slack: F64) {
  spec target = vec3(at.x, at.y, 0.0)
  spec (left, right) = (one - target, other - target)

  require 1e-25 <= size <= 3e25,
    is_within(one, size),
    is_within(other, size),
    is_near_model(at, size),
    2e-13 * size <= slack
  require left.x <= x <= right.x, left.x != right.x

  spec end = at_x(left, right, x)
  claim is_between(end + target, one, other, slack)
  claim is_within(end, 6.0 * size) and (end.x - x).abs() <= 3e-14 * size

  arithmetic.fraction_leads_to(left.x, right.x, x, size)
  spec fraction = (x - left.x) / (right.x - left.x)
  mixing_commutes_with_a_shift(one.x, other.x, at.x, fraction, size)
  mixing_commutes_with_a_shift(one.y, other.y, at.y, fraction, size)
  mixing_commutes_with_a_shift(one.z, other.z, 0.0, fraction, size)
  prove is_within(end + target - (one + (other - one) * fraction), 1e-13 * size)
  between_at(end + target, one, other, fraction, 1e-13 * size, slack)
}

proof fn between_at(point: Point, one: Point, other: Point, fraction: F64, error: F64, slack: F64) {
  require 0.0 <= fraction <= 1.0,
    is_within(point - (one + (other - one) * fraction), error),
    error <= slack

  claim is_between(point, one, other, slack)
}

proof fn mixing_commutes_with_a_shift(a: F64, b: F64, shift: F64, fraction: F64, size: F64) {
  require 1e-25 <= size <= 3e25,
    a.abs() <= size,
    b.abs() <= size,
    shift.abs() <= 3.0 * size,
    0.0 <= fraction <= 1.0

  spec mixed = (a - shift) + ((b - shift) - (a - shift)) * fraction
  claim (mixed + shift - (a + (b - a) * fraction)).abs() <= 1e-13 * size
  claim mixed.abs() <= 6.0 * size
}

proof fn point_is_on_slice(
  at: Position,
  one: Point,
  other: Point,
  offset: Position,
  size: F64,
  slack: F64,
) {
  require 1e-25 <= size <= 3e25, is_near_model(at, size), 2e-13 * size <= slack
  require is_within(one, 6.0 * size), (one.x - offset.x).abs() <= 3e-14 * size
  require is_within(other, 6.0 * size), (other.x - offset.x).abs() <= 3e-14 * size
  require one.y <= offset.y <= other.y or other.y <= offset.y <= one.y, one.y != other.y

  spec target = vec3(at.x, at.y, 0.0)
  spec fraction = (offset.y - one.y) / (other.y - one.y)
  spec point = vec3(at.x + offset.x, at.y + offset.y, one.z + (other.z - one.z) * fraction)
  claim is_between(point, one + target, other + target, slack) and point.z.abs() <= 7.0 * size

  arithmetic.fraction_leads_to(one.y, other.y, offset.y, size)
  prove offset.x.abs() <= 7.0 * size
  mix_of_near_is_near(one.x, other.x, offset.x, fraction, size)
  shifted_mix_is_near(one.x, other.x, at.x, offset.x, fraction, size, slack)
  shifted_mix_is_near(one.y, other.y, at.y, offset.y, fraction, size, slack)
  level_mix_is_near(one.z, other.z, fraction, size, slack)
  prove is_within(point - ((one + target) + ((other + target) - (one + target)) * fraction), slack)
}

proof fn mix_of_near_is_near(a: F64, b: F64, x: F64, fraction: F64, size: F64) {
  require 1e-25 <= size <= 3e25,
    a.abs() <= 6.0 * size,
    b.abs() <= 6.0 * size,
    0.0 <= fraction <= 1.0
  require x.abs() <= 7.0 * size, (a - x).abs() <= 3e-14 * size, (b - x).abs() <= 3e-14 * size

  claim (a + (b - a) * fraction - x).abs() <= 1e-13 * size

  prove (b - a).abs() <= 6.5e-14 * size
  prove ((b - a) * fraction).abs() <= 6.6e-14 * size
}

proof fn shifted_mix_is_near(
  a: F64,
  b: F64,
  shift: F64,
  x: F64,
  fraction: F64,
  size: F64,
  slack: F64,
) {
  require 1e-25 <= size <= 3e25,
    a.abs() <= 6.0 * size,
    b.abs() <= 6.0 * size,
    0.0 <= fraction <= 1.0
  require shift.abs() <= 3.0 * size, x.abs() <= 7.0 * size, 2e-13 * size <= slack
  require (a + (b - a) * fraction - x).abs() <= 1e-13 * size

  claim (shift + x - ((a + shift) + ((b + shift) - (a + shift)) * fraction)).abs() <= slack

  spec (way, shifted_way) = ((b - a) * fraction, ((b + shift) - (a + shift)) * fraction)
  prove way.abs() <= 13.0 * size and (shifted_way - way).abs() <= 2e-14 * size
  shifted_sum_is_near(a, way, shifted_way, shift, x, size)
}

proof fn shifted_sum_is_near(a: F64, way: F64, shifted_way: F64, shift: F64, x: F64, size: F64) {
  require 1e-25 <= size <= 3e25,
    a.abs() <= 6.0 * size,
    shift.abs() <= 3.0 * size,
    x.abs() <= 7.0 * size
  require way.abs() <= 13.0 * size, shifted_way.abs() <= 14.0 * size
  require (shifted_way - way).abs() <= 2e-14 * size, (a + way - x).abs() <= 1e-13 * size

  claim (shift + x - ((a + shift) + shifted_way)).abs() <= 1.9e-13 * size
}

proof fn level_mix_is_near(a: F64, b: F64, fraction: F64, size: F64, slack: F64) {
  require 1e-25 <= size <= 3e25,
    a.abs() <= 6.0 * size,
    b.abs() <= 6.0 * size,
    0.0 <= fraction <= 1.0
  require 2e-13 * size <= slack

  claim (a + (b - a) * fraction).abs() <= 7.0 * size
  claim (a + (b - a) * fraction - ((a + 0.0) + ((b + 0.0) - (a + 0.0)) * fraction)).abs() <= slack
}
