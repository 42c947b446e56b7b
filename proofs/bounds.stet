// A box's ceiling is no lower than that of a box inside it, and keeps the tip clear of its corners.

part of bounds

// The margin only ever widens a box, and not by much.
pub proof fn box_is_snug(triangle: Triangle, size: F64) {
  require 1e-25 <= size <= 3e25, meaning.is_all_within(triangle, size)

  spec box = Bounds.of(triangle)
  spec (a, b, c) = (triangle.a, triangle.b, triangle.c)
  claim -1.05 * size <= box.west <= smaller(a.x, smaller(b.x, c.x))
  claim -1.05 * size <= box.south <= smaller(a.y, smaller(b.y, c.y))
  claim larger(a.x, larger(b.x, c.x)) <= box.east <= 1.05 * size
  claim larger(a.y, larger(b.y, c.y)) <= box.north <= 1.05 * size

  spec most = triangle.horizontal_magnitude()
  prove 0.0 <= most <= size
  margin_is_small(smaller(a.x, smaller(b.x, c.x)), most, size)
  margin_is_small(smaller(a.y, smaller(b.y, c.y)), most, size)
  margin_is_small(larger(a.x, larger(b.x, c.x)), most, size)
  margin_is_small(larger(a.y, larger(b.y, c.y)), most, size)
}

proof fn margin_is_small(x: F64, most: F64, size: F64) {
  require 1e-25 <= size <= 3e25, x.abs() <= size, 0.0 <= most <= size

  claim -1.05 * size <= x - rounding * most <= x <= x + rounding * most <= 1.05 * size
}

pub proof fn box_is_valid(triangle: Triangle) {
  require triangle.is_valid()

  claim Bounds.of(triangle).is_valid()

  box_is_snug(triangle, 1e25)
}

// A box's ceiling is never below that of a box inside it, even after rounding.
pub proof fn outer_ceiling_is_no_lower(outer: Bounds, inner: Bounds, tip: Tip, at: Position) {
  require outer.is_valid(), inner.is_valid(), outer.covers(inner), is_position(at)

  claim inner.ceiling(tip, at) <= outer.ceiling(tip, at)

  spec x1 = gap(outer.west, outer.east, at.x)
  spec x2 = gap(inner.west, inner.east, at.x)
  spec y1 = gap(outer.south, outer.north, at.y)
  spec y2 = gap(inner.south, inner.north, at.y)
  prove 0.0 <= x1 <= x2 <= 3e25
  prove 0.0 <= y1 <= y2 <= 3e25
  arithmetic.square_rises(x1, x2)
  arithmetic.square_rises(y1, y2)
  arithmetic.sum_rises(x1 * x1, x2 * x2, y1 * y1, y2 * y2)
  nearer_is_no_lower(outer, inner, tip, x1 * x1 + y1 * y1, x2 * x2 + y2 * y2)
}

pub proof fn nearer_is_no_lower(outer: Bounds, inner: Bounds, tip: Tip, near: F64, far: F64) {
  require -1e25 <= inner.top <= outer.top <= 1e25, 0.0 <= near <= far <= 1e55

  claim inner.ceiling_at(tip, far) <= outer.ceiling_at(tip, near)

  tips.rise_grows(tip, least_square(near), least_square(far))
  arithmetic.difference_rises(
    inner.top,
    outer.top,
    tip.rise(least_square(near)),
    tip.rise(least_square(far)),
  )
}

proof fn least_square_rises(near: F64, far: F64) {
  require 0.0 <= near <= far <= 1e55
  claim 0.0 <= least_square(near) <= least_square(far) <= far
}

pub proof fn reached_box_is_near(box: Bounds, tip: Tip, at: Position, size: F64) {
  require tip.radius <= size <= 3e25, is_position(at), box.ceiling(tip, at) != -F64.infinity()
  require -1.05 * size <= box.west <= box.east <= 1.05 * size
  require -1.05 * size <= box.south <= box.north <= 1.05 * size

  claim at.x.abs() <= 3.0 * size and at.y.abs() <= 3.0 * size

  spec (x, y) = (gap(box.west, box.east, at.x), gap(box.south, box.north, at.y))
  sides_are_short(x, y, tip.radius)
  short_gap_is_near(box.west, box.east, at.x, tip.radius, size)
  short_gap_is_near(box.south, box.north, at.y, tip.radius, size)
}

proof fn short_gap_is_near(low: F64, high: F64, at: F64, radius: F64, size: F64) {
  require 1e-25 <= radius <= size <= 3e25, at.abs() <= 1e25
  require -1.05 * size <= low <= high <= 1.05 * size
  require gap(low, high, at) <= 1.5 * radius

  claim at.abs() <= 3.0 * size
}

proof fn sides_are_short(x: F64, y: F64, radius: F64) {
  require 1e-25 <= radius <= 1e25, 0.0 <= x <= 5e25, 0.0 <= y <= 5e25
  require not least_square(x * x + y * y) > radius * radius

  claim x <= 1.5 * radius and y <= 1.5 * radius

  if x > 1.5 * radius { arithmetic.square_rises(1.5 * radius, x) }
  if y > 1.5 * radius { arithmetic.square_rises(1.5 * radius, y) }
}

// A corner isn't inside a tip that's at or above the ceiling of its triangle's box.
pub proof fn ceiling_clears_corner(
  triangle: Triangle,
  corner: Point,
  tip: Tip,
  at: Position,
  height: F64,
  size: F64,
) {
  require meaning.is_usual(tip, size), is_position(at), triangle.is_valid(), corner.z.abs() <= size
  require meaning.is_corner_of(corner, triangle), Bounds.of(triangle).ceiling(tip, at) <= height

  claim not meaning.is_in_tip(corner, tip, at, height, -(1e-12 * size))

  spec own = Bounds {
    west: corner.x,
    east: corner.x,
    south: corner.y,
    north: corner.y,
    top: corner.z,
  }

  spec (x, y) = (gap(corner.x, corner.x, at.x), gap(corner.y, corner.y, at.y))
  spec out = hypotenuse(corner.x - at.x, corner.y - at.y)
  box_is_snug(triangle, 1e25)
  outer_ceiling_is_no_lower(Bounds.of(triangle), own, tip, at)
  if out <= tip.radius + -(1e-12 * size) {
    gaps_are_distances(corner.x, corner.y, at.x, at.y, tip.radius, size)
    least_square_rises(x * x + y * y, x * x + y * y)
    arithmetic.root_rises(least_square(x * x + y * y), x * x + y * y)
    meaning.holding_point_is_not_inside(
      tip,
      out,
      least_square(x * x + y * y),
      corner.z,
      height,
      size,
    )
  }
}

proof fn gaps_are_distances(x: F64, y: F64, at_x: F64, at_y: F64, radius: F64, size: F64) {
  spec out = hypotenuse(x - at_x, y - at_y)

  require 1e-12 <= radius <= size <= 3e25, out <= radius + -(1e-12 * size)
  require x.abs() <= 1e25, y.abs() <= 1e25, at_x.abs() <= 1e25, at_y.abs() <= 1e25

  spec (a, b) = (gap(x, x, at_x), gap(y, y, at_y))
  claim 0.0 <= out and 0.0 <= a * a + b * b <= 1e55 and hypotenuse(a, b) <= out + 2e-13 * size

  lengths.sides_are_shorter(x - at_x, y - at_y)
  prove out <= 1.1 * size
  gap_is_distance(x, at_x, size)
  gap_is_distance(y, at_y, size)
  lengths.hypotenuse_stays_near(x - at_x, y - at_y, a, b, 1e-14 * size, 1e-14 * size, size)
}

proof fn gap_is_distance(x: F64, at: F64, size: F64) {
  require 1e-12 <= size <= 3e25, x.abs() <= 1e25, at.abs() <= 1e25, (x - at).abs() <= 2.0 * size

  claim 0.0 <= gap(x, x, at) <= 3e25 and gap(x, x, at) <= (x - at).abs() + 1e-14 * size
}

pub proof fn ceiling_is_in_range(box: Bounds, tip: Tip, at: Position) {
  require box.is_valid(), is_position(at)

  claim box.ceiling(tip, at) == -F64.infinity() or -1e55 <= box.ceiling(tip, at) <= 1e55

  spec (x, y) = (gap(box.west, box.east, at.x), gap(box.south, box.north, at.y))
  prove 0.0 <= x <= 3e25 and 0.0 <= y <= 3e25
  tips.rise_grows(tip, least_square(x * x + y * y), least_square(x * x + y * y))
}
