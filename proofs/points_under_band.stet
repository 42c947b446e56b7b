// A tip that rests on a point in a band isn't above the band's ceiling. solvers_under_band.stet
// applies that to a drop, and sweep_under_band.stet to a moving tip. `size` bounds the coordinates
// and the radius.

part of bands

// The point is within `error` of being in the band.
pub spec fn Band.holds(self, point: Point, error: F64) -> Bool {
  @low - error <= @across.dot(point.xy()) <= @high + error
    and point.z <= @top + error
    and -@magnitude - error <= point.x <= @magnitude + error
    and -@magnitude - error <= point.y <= @magnitude + error
    and -@magnitude - error <= point.z <= @magnitude + error
}

pub spec fn Band.is_usual(self, size: F64) -> Bool {
  1e-12 <= size <= 3e25
    and 0.0 <= @magnitude <= size
    and @top.abs() <= size
    and @low.abs() <= 6.0 * size
    and @high.abs() <= 6.0 * size
    and @across.x.abs() <= 1.01
    and @across.y.abs() <= 1.01
}

proof fn corners_are_in_range(triangle: Triangle, across: Position) {
  require triangle.is_valid(), across.x.abs() <= 1.01, across.y.abs() <= 1.01

  spec most = triangle.magnitude()
  claim 0.0 <= most <= 1e25 and meaning.is_all_within(triangle, most)
  claim -3.0 * most - 1e-60 <= across.dot(triangle.a.xy()) <= 3.0 * most + 1e-60
  claim -3.0 * most - 1e-60 <= across.dot(triangle.b.xy()) <= 3.0 * most + 1e-60
  claim -3.0 * most - 1e-60 <= across.dot(triangle.c.xy()) <= 3.0 * most + 1e-60

  prove 0.0 <= most <= 1e25 and meaning.is_all_within(triangle, most)
  projection_is_in_range(across, triangle.a.xy(), most)
  projection_is_in_range(across, triangle.b.xy(), most)
  projection_is_in_range(across, triangle.c.xy(), most)
}

proof fn projection_is_in_range(way: Position, at: Position, most: F64) {
  require way.x.abs() <= 1.01, way.y.abs() <= 1.01
  require 0.0 <= most <= 1e25, at.x.abs() <= most, at.y.abs() <= most

  claim -3.0 * most - 1e-60 <= way.dot(at) <= 3.0 * most + 1e-60
}

pub proof fn valid_is_usual(band: Band, size: F64) {
  require band.is_valid(), 1e-12 <= size <= 3e25, band.magnitude <= size

  claim band.is_usual(size)
}

// Every point of a triangle is in a band that has its corners.
pub proof fn feature_is_held(
  band: Band,
  triangle: Triangle,
  feature: Feature,
  point: Point,
  size: F64,
) {
  require band.is_usual(size), band.covers(triangle)
  require meaning.is_on(point, triangle, feature, 1e-12 * size)

  claim band.holds(point, 3e-12 * size)

  spec (slack, error) = (1e-12 * size / 4.0, 1e-12 * size)
  corner_is_held(band, triangle.a, 0.0, size)
  corner_is_held(band, triangle.a, 3e-12 * size, size)
  corner_is_held(band, triangle.b, 0.0, size)
  corner_is_held(band, triangle.b, 3e-12 * size, size)
  corner_is_held(band, triangle.c, 0.0, size)
  corner_is_held(band, triangle.c, 3e-12 * size, size)
  prove every on: Point {
    every one in triangle.corners() {
      every other in triangle.corners() {
        if meaning.is_between(on, one, other, slack) {
          band.holds(on, error) and band.holds(on, 3e-12 * size)
        }
      }
    }
  } by {
    between_is_held(band, on, one, other, 0.0, error, size)
    between_is_held(band, on, one, other, 0.0, 3e-12 * size, size)
  }

  prove every one: Point {
    every other: Point {
      if band.holds(one, error)
          and band.holds(other, error)
          and meaning.is_between(point, one, other, slack) {
        band.holds(point, 3e-12 * size)
      }
    }
  } by {
    between_is_held(band, point, one, other, error, 3e-12 * size, size)
  }
}

pub proof fn corner_is_held(band: Band, corner: Point, error: F64, size: F64) {
  require band.is_usual(size), band.has(corner), 0.0 <= error <= size

  claim band.holds(corner, error)

  holds_more(band, corner, 0.0, error, size)
}

pub proof fn holds_more(band: Band, point: Point, error: F64, more: F64, size: F64) {
  require band.is_usual(size), band.holds(point, error), 0.0 <= error <= more <= size

  claim band.holds(point, more)
}

// A point that's between two of the band's is in it too, but for a little more rounding.
pub proof fn between_is_held(
  band: Band,
  point: Point,
  one: Point,
  other: Point,
  error: F64,
  more: F64,
  size: F64,
) {
  require band.is_usual(size), band.holds(one, error), band.holds(other, error)
  require 0.0 <= error <= 2e-12 * size, error + 6e-13 * size <= more <= 3e-12 * size
  require meaning.is_between(point, one, other, 1e-12 * size / 4.0)

  claim band.holds(point, more)

  prove every fraction: F64 {
    if 0.0 <= fraction <= 1.0
        and meaning.is_within(point - (one + (other - one) * fraction), 1e-12 * size / 4.0) {
      band.holds(point, more)
    }
  } by {
    mix_is_held(band, point, one, other, fraction, error, more, size)
  }
}

proof fn mix_is_held(
  band: Band,
  point: Point,
  one: Point,
  other: Point,
  fraction: F64,
  error: F64,
  more: F64,
  size: F64,
) {
  require band.is_usual(size), band.holds(one, error), band.holds(other, error)
  require 0.0 <= error <= 2e-12 * size, error + 6e-13 * size <= more <= 3e-12 * size
  require 0.0 <= fraction <= 1.0
  require meaning.is_within(point - (one + (other - one) * fraction), 1e-12 * size / 4.0)

  claim band.holds(point, more)

  spec most = band.magnitude
  coordinate_is_held(point.x, one.x, other.x, fraction, most, most, error, more, size)
  coordinate_is_held(point.y, one.y, other.y, fraction, most, most, error, more, size)
  coordinate_is_held(point.z, one.z, other.z, fraction, most, band.top, error, more, size)
  spec (u, v) = (band.across.x, band.across.y)
  spec (at, from, to) =
    (u * point.x + v * point.y, u * one.x + v * one.y, u * other.x + v * other.y)
  projection_mixes(band.across, point.xy(), one.xy(), other.xy(), fraction, size)
  mix_is_in_range(at, from, to, fraction, band.low, band.high, error, more, size)
}

proof fn coordinate_is_held(
  x: F64,
  a: F64,
  b: F64,
  fraction: F64,
  most: F64,
  top: F64,
  error: F64,
  more: F64,
  size: F64,
) {
  require 1e-12 <= size <= 3e25, 0.0 <= most <= size, top.abs() <= size, 0.0 <= fraction <= 1.0
  require 0.0 <= error <= 2e-12 * size, error + 6e-13 * size <= more <= 3e-12 * size
  require -most - error <= a <= most + error, -most - error <= b <= most + error
  require a <= top + error, b <= top + error
  require (x - (a + (b - a) * fraction)).abs() <= 1e-12 * size / 4.0

  claim -most - more <= x <= most + more and x <= top + more
  claim x.abs() <= 1.01 * size and a.abs() <= 1.01 * size and b.abs() <= 1.01 * size
  claim (x - (a + (b - a) * fraction)).abs() <= 2.6e-13 * size

  prove -1.001 * size <= a <= 1.001 * size and -1.001 * size <= b <= 1.001 * size
  prove 1e-12 * size / 4.0 <= 2.6e-13 * size <= 5.5e-13 * size

  arithmetic.mix_is_inside(a, b, fraction, -1.001 * size, 1.001 * size, size)
  near_is_bounded(x, a + (b - a) * fraction, size)
  mix_is_in_range(x, a, b, fraction, -most, most, error, more, size)
  mix_is_in_range(x, a, b, fraction, -most, top, error, more, size)
}

proof fn near_is_bounded(x: F64, near: F64, size: F64) {
  require 1e-12 <= size <= 3e25, near.abs() <= 1.005 * size, (x - near).abs() <= 1e-12 * size / 4.0

  claim x.abs() <= 1.01 * size
}

proof fn mix_is_in_range(
  x: F64,
  a: F64,
  b: F64,
  fraction: F64,
  low: F64,
  high: F64,
  error: F64,
  more: F64,
  size: F64,
) {
  require 1e-12 <= size <= 3e25,
    low.abs() <= 6.0 * size,
    high.abs() <= 6.0 * size,
    x.abs() <= 6.0 * size
  require 0.0 <= error <= 2e-12 * size, error + 6e-13 * size <= more <= 3e-12 * size
  require low - error <= a <= high + error, low - error <= b <= high + error, 0.0 <= fraction <= 1.0
  require (x - (a + (b - a) * fraction)).abs() <= 5.5e-13 * size

  claim low - more <= x <= high + more

  arithmetic.mix_is_inside(a, b, fraction, low - error, high + error, size)
  near_is_in_range(x, a + (b - a) * fraction, low, high, error, more, size)
}

proof fn near_is_in_range(
  x: F64,
  near: F64,
  low: F64,
  high: F64,
  error: F64,
  more: F64,
  size: F64,
) {
  require 1e-12 <= size <= 3e25,
    low.abs() <= 6.0 * size,
    high.abs() <= 6.0 * size,
    x.abs() <= 6.0 * size
  require 0.0 <= error <= 2e-12 * size, error + 6e-13 * size <= more <= 3e-12 * size
  require low - error - 1e-14 * size <= near <= high + error + 1e-14 * size
  require (x - near).abs() <= 5.5e-13 * size

  claim low - more <= x <= high + more
}

proof fn projection_mixes(
  way: Position,
  at: Position,
  a: Position,
  b: Position,
  fraction: F64,
  size: F64,
) {
  require 1e-12 <= size <= 3e25, way.x.abs() <= 1.01, way.y.abs() <= 1.01, 0.0 <= fraction <= 1.0
  require at.x.abs() <= 1.01 * size, a.x.abs() <= 1.01 * size, b.x.abs() <= 1.01 * size
  require at.y.abs() <= 1.01 * size, a.y.abs() <= 1.01 * size, b.y.abs() <= 1.01 * size
  require (at.x - (a.x + (b.x - a.x) * fraction)).abs() <= 2.6e-13 * size
  require (at.y - (a.y + (b.y - a.y) * fraction)).abs() <= 2.6e-13 * size

  claim way.dot(at).abs() <= 6.0 * size
  claim (way.dot(at) - (way.dot(a) + (way.dot(b) - way.dot(a)) * fraction)).abs() <= 5.5e-13 * size

  spec (x, y) = (at.x - (a.x + (b.x - a.x) * fraction), at.y - (a.y + (b.y - a.y) * fraction))
  spec miss = way.dot(at) - (way.dot(a) + (way.dot(b) - way.dot(a)) * fraction)
  prove (way.x * x).abs() <= 2.63e-13 * size and (way.y * y).abs() <= 2.63e-13 * size
  prove (miss - (way.x * x + way.y * y)).abs() <= 2e-14 * size
  prove miss.abs() <= 20.0 * size
  mixed_misses_add_up(miss, way.x * x, way.y * y, size)
}

proof fn mixed_misses_add_up(miss: F64, a: F64, b: F64, size: F64) {
  require 1e-12 <= size <= 3e25, a.abs() <= 2.63e-13 * size, b.abs() <= 2.63e-13 * size
  require miss.abs() <= 20.0 * size, (miss - (a + b)).abs() <= 2e-14 * size

  claim miss.abs() <= 5.5e-13 * size
}

// A tip that rests on a point isn't above the ceiling for any top and distance that allow for it.
pub proof fn rest_is_under_ceiling(
  point: Point,
  tip: Tip,
  at: Position,
  height: F64,
  top: F64,
  distance: F64,
  size: F64,
) {
  spec out = hypotenuse(point.x - at.x, point.y - at.y)

  require meaning.is_usual(tip, size), meaning.rests_on(point, tip, at, height, size)
  require top.abs() <= size, point.z.abs() <= 2.0 * size, point.z <= top + 3e-12 * size
  require distance.abs() <= 20.0 * size, 0.0 <= out
  require if out <= 1.05 * size { distance <= out + 4e-12 * size }

  claim height <= ceiling_at(top, tip, distance, size)

  spec aside = distance - 1e-11 * size
  prove meaning.is_in_tip(point, tip, at, -1e55, 1e-12 * size)
  prove out <= tip.radius + 1e-12 * size
  aside_is_inside(out, distance, tip.radius, size)
  if aside > 0.0 {
    prove 0.0 <= aside * aside
    meaning.rise_is_not_negative(tip, aside * aside, size)
    spec ceiling = top + 1e-11 * size - tip.rise(aside * aside)
    point_is_lower(point.z, top, tip.rise(aside * aside), size)
    if height > ceiling {
      prove meaning.is_in_tip(point, tip, at, ceiling, 1e-12 * size)
      further_and_lower_is_outside(tip, out, point.z - ceiling, aside, size)
    }
  }
}

proof fn aside_is_inside(out: F64, distance: F64, radius: F64, size: F64) {
  require 1e-12 <= radius <= size <= 3e25, 0.0 <= out <= radius + 1e-12 * size
  require distance.abs() <= 20.0 * size, if out <= 1.05 * size { distance <= out + 4e-12 * size }

  claim distance - 1e-11 * size <= out - 5e-12 * size and distance - 1e-11 * size <= radius
  claim out <= 1.1 * size
}

proof fn point_is_lower(z: F64, top: F64, rise: F64, size: F64) {
  require 1e-12 <= size <= 3e25, top.abs() <= size, z.abs() <= 2.0 * size, z <= top + 3e-12 * size
  require -1e-14 * size <= rise <= 1e54

  spec ceiling = top + 1e-11 * size - rise
  claim -1e55 <= ceiling <= 1e55 and ceiling - 1e-12 * size / 2.0 <= ceiling
  claim -1e55 <= z - ceiling <= 1.000000000000001 * rise - 5e-12 * size by { cases rise >= 0.0 }
}

// It's further out than the tip's surface at `aside`, and lower, by more than the tolerance.
proof fn further_and_lower_is_outside(tip: Tip, out: F64, up: F64, aside: F64, size: F64) {
  require meaning.is_usual(tip, size), out <= 1.1 * size, 0.0 < aside <= tip.radius
  require aside <= out - 5e-12 * size, 0.0 <= out
  require -1e55 <= up <= 1.000000000000001 * tip.rise(aside * aside) - 5e-12 * size

  claim not meaning.is_in_section(tip, out, up, 1e-12 * size)

  spec (square, rim) = (aside * aside, tip.radius * tip.radius)
  spec inside = if square < rim { square } else { rim }
  arithmetic.root_is_at_most(inside, aside)
  match tip.shape {
    :flat => prove up < -(1e-12 * size)
    :round => if up >= -(1e-12 * size) { is_outside_ball(tip.radius, inside, out, up, size) }
    :cone(slope) => if up >= -(1e-12 * size) {
      is_outside_cone(slope, inside.sqrt(), out, up, size)
    }
  }
}

proof fn is_outside_cone(slope: F64, inner: F64, out: F64, up: F64, size: F64) {
  require 1e-12 <= size <= 3e25, 0.0 <= slope <= 1e26, 0.0 <= out <= 1.1 * size
  require 0.0 <= inner <= out - 4e-12 * size
  require -(1e-12 * size) <= up <= 1.000000000000001 * (slope * inner) - 5e-12 * size

  spec side = hypotenuse(1.0, slope)
  claim slope * out - up > 1e-12 * size * side

  arithmetic.root_is_at_most(1.0 * 1.0 + slope * slope, 1.0 + slope)
  prove 0.0 <= side <= 1.01 * (1.0 + slope)
  prove 1e-12 * size * side <= 2e-12 * size + 2e-12 * (slope * size)
  prove 1.000000000000001 * (slope * inner) <= slope * out - 3e-12 * (slope * size) + 1e-40
  prove 0.0 <= slope * out <= 1.2 * (slope * size) + 1e-40 and 0.0 <= slope * inner <= 1e52
  cone_gap_is_wide(slope * out, slope * inner, up, slope * size, size)
}

proof fn cone_gap_is_wide(outer: F64, inner: F64, up: F64, climb: F64, size: F64) {
  require 1e-12 <= size <= 3e25, 0.0 <= climb <= 1e52, 0.0 <= outer <= 1.2 * climb + 1e-40
  require 0.0 <= inner <= 1e52, 1.000000000000001 * inner <= outer - 3e-12 * climb + 1e-40
  require -(1e-12 * size) <= up <= 1.000000000000001 * inner - 5e-12 * size

  claim outer - up > 2e-12 * size + 2e-12 * climb

  spec highest = outer - 2.5e-12 * climb - 4e-12 * size
  prove up <= highest
  prove outer - up >= outer - highest
  prove outer - highest > 2e-12 * size + 2e-12 * climb
}

proof fn is_outside_ball(radius: F64, square: F64, out: F64, up: F64, size: F64) {
  spec (inner, below) = (square.sqrt(), (radius * radius - square).sqrt())

  require 1e-12 <= radius <= size <= 3e25,
    0.0 <= square <= radius * radius,
    0.0 <= out <= 1.1 * size
  require 0.0 <= inner <= out - 4e-12 * size
  require -(1e-12 * size) <= up <= 1.000000000000001 * (radius - below) - 5e-12 * size

  claim hypotenuse(out, max(radius - up, 0.0)) > radius + 1e-12 * size

  point_is_further_below(radius, below, up, size)

  // The surface is the radius from the center, and the point is further out and further below.
  lengths.parts_make_whole(square, radius)
  hypotenuse_grows(inner, below, out, max(radius - up, 0.0), size)
  ball_gap_is_wide(radius, hypotenuse(inner, below), hypotenuse(out, max(radius - up, 0.0)), size)
}

proof fn ball_gap_is_wide(radius: F64, length: F64, new_length: F64, size: F64) {
  require 1e-12 <= radius <= size <= 3e25, radius <= 1.000000000000007 * length + 1e-30
  require 0.0 <= length <= 3.0 * size, length + 2e-12 * size <= new_length <= 4e27

  claim new_length > radius + 1e-12 * size
}

proof fn point_is_further_below(radius: F64, below: F64, up: F64, size: F64) {
  require 1e-12 <= radius <= size <= 3e25, 0.0 <= below <= 1.01 * size
  require -(1e-12 * size) <= up <= 1.000000000000001 * (radius - below) - 5e-12 * size

  claim below <= radius - up - 4e-12 * size and 0.0 <= radius - up <= 1.1 * size

  prove up.abs() <= 1.2 * size
}

proof fn hypotenuse_grows(x: F64, y: F64, new_x: F64, new_y: F64, size: F64) {
  require 1e-12 <= size <= 3e25, 0.0 <= new_x <= 1.1 * size, 0.0 <= new_y <= 1.1 * size
  require 0.0 <= x <= new_x - 4e-12 * size, 0.0 <= y <= new_y - 4e-12 * size

  claim 0.0 <= hypotenuse(x, y) <= 3.0 * size and hypotenuse(new_x, new_y) <= 4e27
  claim hypotenuse(new_x, new_y) >= hypotenuse(x, y) + 2e-12 * size

  spec (length, more) = (hypotenuse(x, y), 3e-12 * size)
  arithmetic.root_is_at_most(x * x + y * y, x + y)
  arithmetic.root_squared(x * x + y * y)
  arithmetic.root_squared(new_x * new_x + new_y * new_y)
  square_grows(x, new_x, size)
  square_grows(y, new_y, size)
  prove (length + more) * (length + more) <= new_x * new_x + new_y * new_y by {
    squares_grow(x, y, length, new_x * new_x, new_y * new_y, size)
  }

  arithmetic.smaller_square(length + more, hypotenuse(new_x, new_y))
}

proof fn square_grows(x: F64, new_x: F64, size: F64) {
  require 1e-12 <= size <= 3e25, 0.0 <= new_x <= 1.1 * size, 0.0 <= x <= new_x - 4e-12 * size

  claim x * x + 7e-12 * (x * size) + 1e-23 * (size * size) <= new_x * new_x <= 1e52

  prove x + 3.9e-12 * size <= new_x

  arithmetic.square_rises(x + 3.9e-12 * size, new_x)
}

proof fn squares_grow(x: F64, y: F64, length: F64, a: F64, b: F64, size: F64) {
  require 1e-12 <= size <= 3e25, 0.0 <= x <= 1.1 * size, 0.0 <= y <= 1.1 * size
  require 0.0 <= length <= 1.000000000000007 * (x + y) + 1e-30
  require length * length <= 1.000000000000001 * (x * x + y * y) + 1e-68
  require x * x + 7e-12 * (x * size) + 1e-23 * (size * size) <= a <= 1e52
  require y * y + 7e-12 * (y * size) + 1e-23 * (size * size) <= b <= 1e52

  claim (length + 3e-12 * size) * (length + 3e-12 * size) <= a + b
}

// A position is no further from the band than it is from a point in it.
pub proof fn band_is_no_further(band: Band, point: Point, at: Position, size: F64) {
  spec (out, place) = (hypotenuse(point.x - at.x, point.y - at.y), band.across.dot(at))

  require band.is_usual(size), lengths.is_unit(band.across.x, band.across.y)
  require band.holds(point, 3e-12 * size), at.x.abs() <= 3.0 * size, at.y.abs() <= 3.0 * size

  spec distance = larger(band.low - place, place - band.high)
  claim distance.abs() <= 20.0 * size and 0.0 <= out and point.z.abs() <= 2.0 * size
  claim if out <= 1.05 * size { distance <= out + 4e-12 * size }

  spec (x, y) = (point.x - at.x, point.y - at.y)
  prove point.x.abs() <= 1.01 * size and point.y.abs() <= 1.01 * size
  projection_shifts(band.across, point.xy(), at, size)
  lengths.sides_are_shorter(x, y)
  if out <= 1.05 * size {
    projection_is_shorter(band.across, x, y, size)
    gap_is_shorter(
      band.low,
      band.high,
      band.across.dot(point.xy()),
      place,
      band.across.x * x + band.across.y * y,
      out,
      size,
    )
  }
}

proof fn projection_shifts(way: Position, point: Position, at: Position, size: F64) {
  require 1e-12 <= size <= 3e25, way.x.abs() <= 1.01, way.y.abs() <= 1.01
  require point.x.abs() <= 1.01 * size, point.y.abs() <= 1.01 * size
  require at.x.abs() <= 3.0 * size, at.y.abs() <= 3.0 * size

  claim way.dot(at).abs() <= 7.0 * size and way.dot(point).abs() <= 7.0 * size
  claim (point.x - at.x).abs() <= 1e27 and (point.y - at.y).abs() <= 1e27
  claim (way.dot(point) - way.dot(at) - way.dot(point - at)).abs() <= 1e-13 * size
}

pub proof fn projection_is_shorter(way: Position, x: F64, y: F64, size: F64) {
  require 1e-12 <= size <= 3e25, lengths.is_unit(way.x, way.y), x.abs() <= 1e27, y.abs() <= 1e27
  require hypotenuse(x, y) <= 1.05 * size

  claim (way.x * x + way.y * y).abs() <= hypotenuse(x, y) + 1e-13 * size

  lengths.sides_are_shorter(x, y)
  spec (along, aside) = (way.y * y + way.x * x, way.x * y - way.y * x)
  lengths.hypotenuse_stays_near(x, y, x.abs(), y, 1e-15 * size, 1e-15 * size, size)
  lengths.turning_keeps_length(way.x, way.y, y, x, size)
  lengths.sides_are_shorter(aside, along)
  projection_errors_add_up(
    along,
    hypotenuse(aside, along),
    hypotenuse(x.abs(), y),
    hypotenuse(x, y),
    size,
  )
  sum_commutes(way.x * x, way.y * y, hypotenuse(x, y), size)
}

proof fn projection_errors_add_up(along: F64, turned: F64, mirrored: F64, length: F64, size: F64) {
  require 1e-12 <= size <= 3e25, 0.0 <= length <= 1.05 * size
  require 0.0 <= mirrored <= length + 1e-15 * size + 1e-15 * size + 3.5e-14 * size
  require 0.0 <= turned <= mirrored + 4e-14 * size,
    along.abs() <= 1.000000000000007 * turned + 1e-30

  claim along.abs() <= length + 9.5e-14 * size
}

proof fn sum_commutes(a: F64, b: F64, length: F64, size: F64) {
  require 1e-12 <= size <= 3e25, a.abs() <= 2e27, b.abs() <= 2e27, 0.0 <= length <= 1.05 * size
  require (b + a).abs() <= length + 9.5e-14 * size

  claim (a + b).abs() <= length + 1e-13 * size

  prove a + b == b + a
}

proof fn gap_is_shorter(
  low: F64,
  high: F64,
  inside: F64,
  place: F64,
  apart: F64,
  out: F64,
  size: F64,
) {
  require 1e-12 <= size <= 3e25,
    low.abs() <= 6.0 * size,
    high.abs() <= 6.0 * size,
    0.0 <= out <= 1.1 * size
  require inside.abs() <= 7.0 * size,
    place.abs() <= 7.0 * size,
    low - 3e-12 * size <= inside <= high + 3e-12 * size
  require apart.abs() <= out + 1e-13 * size, (inside - place - apart).abs() <= 1e-13 * size

  claim low - place <= out + 4e-12 * size and place - high <= out + 4e-12 * size
}

pub proof fn ceiling_is_a_number(top: F64, tip: Tip, distance: F64, size: F64) {
  require meaning.is_usual(tip, size), top.abs() <= size

  claim ceiling_at(top, tip, distance, size) >= -F64.infinity()

  spec aside = distance - 1e-11 * size
  tips.rise_grows(tip, 0.0, if aside * aside >= 0.0 { aside * aside } else { F64.infinity() })
}

pub spec fn Band.is_along_y(self) -> Bool {
  identical(@across.x, 0.0) and @across.y.abs() <= 1.0000000000001
}

pub proof fn rest_along_y_is_under_ceiling(
  band: Band,
  point: Point,
  tip: Tip,
  height: F64,
  distance: F64,
  size: F64,
) {
  spec at = Position { x: 0.0, y: 0.0 }

  require meaning.is_usual(tip, size), band.is_usual(size), band.is_along_y()
  require band.holds(point, 3e-12 * size), meaning.rests_on(point, tip, at, height, size)
  require distance.abs() <= 20.0 * size,
    distance <= larger(larger(band.low, -band.high) + 5e-13 * size, 0.0)

  claim height <= ceiling_at(band.top, tip, distance, size)

  spec out = hypotenuse(point.x - 0.0, point.y - 0.0)
  prove point.x.abs() <= 1.01 * size
    and point.y.abs() <= 1.01 * size
    and point.z.abs() <= 2.0 * size
  lengths.sides_are_shorter(point.x - 0.0, point.y - 0.0)
  if out <= 1.05 * size {
    y_is_shorter(band.across.y, point.x, point.y, out, size)
    side_gap_is_shorter(band.low, band.high, band.across.dot(point.xy()), distance, out, size)
  }

  rest_is_under_ceiling(point, tip, at, height, band.top, distance, size)
}

proof fn side_gap_is_shorter(low: F64, high: F64, inside: F64, distance: F64, out: F64, size: F64) {
  require 1e-12 <= size <= 3e25, low.abs() <= 6.0 * size, high.abs() <= 6.0 * size
  require 0.0 <= out <= 1.05 * size, inside.abs() <= out + 2e-13 * size
  require low - 3e-12 * size <= inside <= high + 3e-12 * size
  require distance.abs() <= 20.0 * size, distance <= larger(larger(low, -high) + 5e-13 * size, 0.0)

  claim distance <= out + 4e-12 * size
}

proof fn y_is_shorter(share: F64, x: F64, y: F64, out: F64, size: F64) {
  require 1e-12 <= size <= 3e25, share.abs() <= 1.0000000000001, 0.0 <= out <= 1.05 * size
  require x.abs() <= 1.01 * size,
    y.abs() <= 1.01 * size,
    (y - 0.0).abs() <= 1.000000000000007 * out + 1e-30

  claim (0.0 * x + share * y).abs() <= out + 2e-13 * size

  prove y.abs() <= out + 1e-14 * size
  prove (share * y).abs() <= y.abs() + 1.1e-13 * size
  prove (share * y).abs() <= out + 1.5e-13 * size
}
