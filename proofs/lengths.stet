// Lemmas about lengths and directions in a plane, which allow for rounding.

import ./arithmetic

pub spec fn hypotenuse(x: F64, y: F64) -> F64 { (x * x + y * y).sqrt() }

pub proof fn sides_are_shorter(x: F64, y: F64) {
  require x.abs() <= 1e27, y.abs() <= 1e27

  claim 0.0 <= hypotenuse(x, y) <= 4e27
  claim x.abs() <= 1.000000000000007 * hypotenuse(x, y) + 1e-30
  claim y.abs() <= 1.000000000000007 * hypotenuse(x, y) + 1e-30

  arithmetic.root_squared(x * x + y * y)
  arithmetic.smaller_square(x.abs(), hypotenuse(x, y))
  arithmetic.smaller_square(y.abs(), hypotenuse(x, y))
}

// The triangle inequality: the hypotenuse grows by no more than the two sides do.
pub proof fn hypotenuse_follows(x: F64, y: F64, new_x: F64, new_y: F64, more_x: F64, more_y: F64) {
  require x.abs() <= 2e26, y.abs() <= 2e26, 1e-28 <= more_x <= 1e26, 1e-28 <= more_y <= 1e26
  require new_x.abs() <= x.abs() + more_x, new_y.abs() <= y.abs() + more_y

  claim 0.0 <= hypotenuse(x, y) <= 4e27 and 0.0 <= hypotenuse(new_x, new_y) <= 4e27
  claim hypotenuse(new_x, new_y) <= 1.00000000000002 * (hypotenuse(x, y) + more_x + more_y) + 1e-29

  spec length = 1.000000000000007 * hypotenuse(x, y) + 1e-30
  sides_are_shorter(x, y)
  arithmetic.root_squared(x * x + y * y)
  prove x.abs() * x.abs() + y.abs() * y.abs() <= length * length
  prove length <= 4e26
  longer_sides(x.abs(), y.abs(), more_x, more_y, length)
  arithmetic.square_rises(new_x.abs(), x.abs() + more_x)
  arithmetic.square_rises(new_y.abs(), y.abs() + more_y)
  spec (a, b, c) = (x.abs() + more_x, y.abs() + more_y, length + (more_x + more_y))
  shorter_sides(new_x, new_y, a * a, b * b, c)
}

// The same for lengths that are not much more than `size`.
pub proof fn hypotenuse_stays_near(
  x: F64,
  y: F64,
  new_x: F64,
  new_y: F64,
  more_x: F64,
  more_y: F64,
  size: F64,
) {
  require 1e-12 <= size <= 3e25, x.abs() <= 2e26, y.abs() <= 2e26, hypotenuse(x, y) <= 1.5 * size
  require 1e-15 * size <= more_x <= 1e-12 * size, 1e-15 * size <= more_y <= 1e-12 * size
  require new_x.abs() <= x.abs() + more_x, new_y.abs() <= y.abs() + more_y

  claim 0.0 <= hypotenuse(x, y) and 0.0 <= hypotenuse(new_x, new_y)
  claim hypotenuse(new_x, new_y) <= hypotenuse(x, y) + more_x + more_y + 3.5e-14 * size

  hypotenuse_follows(x, y, new_x, new_y, more_x, more_y)
  relative_to_absolute(hypotenuse(x, y), more_x, more_y, size)
}

proof fn relative_to_absolute(length: F64, a: F64, b: F64, size: F64) {
  require 1e-12 <= size <= 3e25,
    0.0 <= length <= 1.5 * size,
    0.0 <= a <= 1e-12 * size,
    0.0 <= b <= 1e-12 * size

  claim 1.00000000000002 * (length + a + b) + 1e-29 <= length + a + b + 3.5e-14 * size
}

proof fn shorter_sides(x: F64, y: F64, a: F64, b: F64, length: F64) {
  require x.abs() <= 1e27,
    y.abs() <= 1e27,
    0.0 <= length <= 1e27,
    0.0 <= a <= 1e57,
    0.0 <= b <= 1e57
  require x.abs() * x.abs() <= a, y.abs() * y.abs() <= b
  require a + b <= 1.000000000000008 * (length * length) + 1e-64

  claim 0.0 <= hypotenuse(x, y) <= 1.000000000000007 * length + 1e-30

  prove x * x <= 1.000000000000001 * a + 1e-68

  arithmetic.root_is_at_most(x * x + y * y, length)
}

proof fn longer_sides(x: F64, y: F64, more_x: F64, more_y: F64, length: F64) {
  require 0.0 <= x <= length <= 4e26, 0.0 <= y <= length, x * x + y * y <= length * length
  require 1e-28 <= more_x <= 1e26, 1e-28 <= more_y <= 1e26

  spec (a, b, c) = (x + more_x, y + more_y, length + (more_x + more_y))
  claim a * a + b * b <= 1.000000000000008 * (c * c) + 1e-64

  arithmetic.product_rises(x, length, more_x)
  arithmetic.product_rises(y, length, more_y)
  square_of_sum(x, more_x)
  square_of_sum(y, more_y)
  spec more = more_x + more_y
  square_of_sum(length, more)
  prove more_x * more_x + more_y * more_y <= 1.000000000000001 * (more * more) + 1e-68
  prove length * more_x + length * more_y <= 1.000000000000001 * (length * more) + 1e-68
  prove x * more_x + y * more_y <= 1.000000000000001 * (length * more) + 1e-68
  prove expanded(x, more_x) + expanded(y, more_y)
      <= 1.000000000000003 * expanded(length, more) + 1e-66 by {
    sums_compare(
      x * x,
      x * more_x,
      more_x * more_x,
      y * y,
      y * more_y,
      more_y * more_y,
      length * length,
      length * more,
      more * more,
    )
  }

  squares_compare(
    a * a,
    b * b,
    c * c,
    expanded(x, more_x),
    expanded(y, more_y),
    expanded(length, more),
  )
}

spec fn expanded(a: F64, b: F64) -> F64 { a * a + 2.0 * (a * b) + b * b }

proof fn square_of_sum(a: F64, b: F64) {
  require 0.0 <= a <= 4e26, 1e-28 <= b <= 3e26

  claim 0.0 <= expanded(a, b) <= 1e55
  claim (a + b) * (a + b) <= 1.0000000000000013 * expanded(a, b) + 1e-68
  claim (a + b) * (a + b) >= 0.9999999999999987 * expanded(a, b) - 1e-68
}

proof fn sums_compare(a: F64, b: F64, c: F64, d: F64, e: F64, f: F64, g: F64, h: F64, i: F64) {
  require 0.0 <= a <= 1e55, 0.0 <= b <= 1e55, 0.0 <= c <= 1e55, 0.0 <= d <= 1e55, 0.0 <= e <= 1e55
  require 0.0 <= f <= 1e55, 0.0 <= g <= 1e55, 0.0 <= h <= 1e55, 0.0 <= i <= 1e55
  require a + d <= g, b + e <= 1.000000000000001 * h + 1e-68, c + f <= 1.000000000000001 * i + 1e-68

  claim (a + 2.0 * b + c) + (d + 2.0 * e + f) <= 1.000000000000003 * (g + 2.0 * h + i) + 1e-66
}

proof fn squares_compare(a: F64, b: F64, c: F64, d: F64, e: F64, f: F64) {
  require 0.0 <= a <= 1e55,
    0.0 <= b <= 1e55,
    0.0 <= c <= 1e55,
    0.0 <= d <= 1e55,
    0.0 <= e <= 1e55,
    0.0 <= f <= 1e55
  require a <= 1.0000000000000013 * d + 1e-68, b <= 1.0000000000000013 * e + 1e-68
  require d + e <= 1.000000000000003 * f + 1e-66, c >= 0.9999999999999987 * f - 1e-68

  claim a + b <= 1.000000000000008 * c + 1e-64

  prove a + b <= 1.000000000000002 * (d + e) + 1e-67
  prove a + b <= 1.0000000000000057 * f + 1e-65
}

pub proof fn parts_make_whole(square: F64, whole: F64) {
  require 1e-12 <= whole <= 3e25, 0.0 <= square <= whole * whole

  spec rest = whole * whole - square
  spec (x, y) = (square.sqrt(), rest.sqrt())
  claim whole <= 1.000000000000007 * hypotenuse(x, y) + 1e-30

  arithmetic.root_squared(square)
  arithmetic.root_squared(rest)
  arithmetic.root_squared(x * x + y * y)
  arithmetic.smaller_square(whole, hypotenuse(x, y))
}

pub spec fn is_unit(x: F64, y: F64) -> Bool {
  x.abs() <= 1.01 and y.abs() <= 1.01 and (x * x + y * y - 1.0).abs() <= 1.5e-15
}

pub proof fn dividing_by_length(x: F64, y: F64) {
  require x.abs() <= 2e26, y.abs() <= 2e26, x * x + y * y >= 1e-56

  spec length = hypotenuse(x, y)
  claim is_unit(x / length, y / length) and length >= 9e-29

  prove (x / length).abs() <= 1.01 and (y / length).abs() <= 1.01
}

pub proof fn turning_keeps_length(cos: F64, sin: F64, along: F64, side: F64, size: F64) {
  spec length = hypotenuse(side.abs(), along)

  require 1e-12 <= size <= 3e25,
    is_unit(cos, sin),
    along.abs() <= 1.1 * size,
    side.abs() <= 1.1 * size,
    length <= 1.1 * size

  spec (x, y) = (cos * along - sin * side, sin * along + cos * side)
  claim x.abs() <= 3.0 * size and y.abs() <= 3.0 * size and 0.0 <= length
  claim 0.0 <= hypotenuse(x, y) <= length + 4e-14 * size and hypotenuse(x, y) <= 1.5 * size

  spec bound = 1.00000000000001 * length + 1e-26
  sides_are_shorter(side.abs(), along)
  arithmetic.root_squared(side.abs() * side.abs() + along * along)
  prove side.abs() <= bound and along.abs() <= bound
  prove along * along + side * side <= bound * bound
  turning_keeps_square(cos, sin, along, side, bound)
  near_square_is_bounded(along * along + side * side, x * x + y * y, bound)
  prove 1.000000000000011 * bound + 1e-29 <= length + 4e-14 * size
}

proof fn turning_keeps_square(cos: F64, sin: F64, along: F64, side: F64, bound: F64) {
  require 1e-26 <= bound <= 1e26, is_unit(cos, sin), along.abs() <= bound, side.abs() <= bound

  spec (x, y) = (cos * along - sin * side, sin * along + cos * side)
  claim 0.0 <= x * x + y * y <= 1e55 and 0.0 <= along * along + side * side <= 1e55
  claim (x * x + y * y - (along * along + side * side)).abs() <= 1e-14 * bound * bound
}

proof fn near_square_is_bounded(square: F64, near: F64, bound: F64) {
  require 1e-26 <= bound <= 1e26, 0.0 <= square <= bound * bound, 0.0 <= near <= 1e55
  require (near - square).abs() <= 1e-14 * bound * bound

  claim 0.0 <= near.sqrt() <= 1.000000000000011 * bound + 1e-29

  prove near <= square + 1.2e-14 * (bound * bound) by { cases near - square >= 0.0 }
}
