// Lemmas of plain arithmetic, which allow for rounding. The prover takes any product to be off by
// up to 1e-70 as well as by its last digit, which is where the tiny terms come from.
//
// A step whose constants are cut to fit one proof stays beside that proof.

pub proof fn sum_rises(a: F64, b: F64, c: F64, d: F64) {
  require 0.0 <= a <= b <= 1e52, 0.0 <= c <= d <= 1e52
  claim 0.0 <= a + c <= b + d
}

pub proof fn difference_rises(a: F64, b: F64, c: F64, d: F64) {
  require -1e54 <= a <= b <= 1e54, -1e54 <= c <= d <= 1e54
  claim a - d <= b - c
}

pub proof fn product_rises(a: F64, b: F64, factor: F64) {
  require -1e28 <= a <= b <= 1e28, 0.0 <= factor <= 1e28
  claim -1e57 <= a * factor <= b * factor <= 1e57
}

pub proof fn square_rises(a: F64, b: F64) {
  require 0.0 <= a <= b <= 1e28
  claim 0.0 <= a * a <= b * b <= 1e57
}

pub proof fn root_rises(a: F64, b: F64) {
  require 0.0 <= a <= b
  claim a.sqrt() <= b.sqrt()
}

pub proof fn scaling_keeps_order(a: F64, b: F64, from: F64, factor: F64) {
  require -1.1e25 <= a <= b <= 1.1e25, -1e25 <= from <= 1e25, -1.0 <= factor <= 1.0

  claim if factor < 0.0 {
    -3e25 <= (b - from) * factor <= (a - from) * factor <= 3e25
  } else {
    -3e25 <= (a - from) * factor <= (b - from) * factor <= 3e25
  }
}

pub proof fn root_squared(a: F64) {
  require 0.0 <= a <= 1e55

  claim 0.0 <= a.sqrt() <= 4e27
  claim a.sqrt() * a.sqrt() <= 1.000000000000001 * a + 1e-68
  claim a <= 1.000000000000001 * (a.sqrt() * a.sqrt()) + 1e-68
}

// Of two lengths, the one with the smaller square is no longer.
pub proof fn smaller_square(a: F64, b: F64) {
  require 0.0 <= a <= 5e27, 0.0 <= b <= 5e27, a * a <= 1.000000000000012 * (b * b) + 1e-62

  claim a <= 1.000000000000007 * b + 1e-30

  spec c = 1.000000000000007 * b + 1e-30
  if a > c { square_rises(c, a) }
}

pub proof fn root_is_at_most(square: F64, length: F64) {
  require 0.0 <= square <= 1e55, 0.0 <= length <= 4e27
  require square <= 1.00000000000001 * (length * length) + 1e-63

  claim 0.0 <= square.sqrt() <= 1.000000000000007 * length + 1e-30

  root_squared(square)
  smaller_square(square.sqrt(), length)
}

pub proof fn difference_follows(
  a: F64,
  b: F64,
  new_a: F64,
  new_b: F64,
  more: F64,
  less: F64,
  size: F64,
) {
  require 1e-13 <= size <= 1e52, a.abs() <= 3.0 * size, b.abs() <= 3.0 * size
  require 0.0 <= more <= size,
    0.0 <= less <= size,
    -1e57 <= new_a <= a + more,
    b - less <= new_b <= 1e57

  claim new_a - new_b <= (a - b) + (more + less + 1e-14 * size)

  prove new_a - new_b <= (a + more) - new_b
  prove (a + more) - new_b <= (a + more) - (b - less)

  differences_differ(a, b, more, less, size)
}

proof fn differences_differ(a: F64, b: F64, more: F64, less: F64, size: F64) {
  require 1e-13 <= size <= 1e52, a.abs() <= 3.0 * size, b.abs() <= 3.0 * size
  require 0.0 <= more <= size, 0.0 <= less <= size

  claim (a + more) - (b - less) <= (a - b) + (more + less + 1e-14 * size)
}

pub proof fn is_near(x: F64, y: F64, error: F64, size: F64) {
  require 1e-12 <= size <= 3e25, x.abs() <= 4.0 * size, y.abs() <= 4.0 * size
  require 0.0 <= error <= 1e-13 * size, (x - y).abs() <= error

  claim y - error - 2e-15 * size <= x <= y + error + 2e-15 * size
}

pub proof fn quotient_is_within_one(part: F64, whole: F64) {
  require part.abs() <= whole, 0.0 < whole <= 1e53
  claim (part / whole).abs() <= 1.0
}

// However close the two ends are, the quotient leads back to the number between them.
pub proof fn fraction_leads_to(from: F64, to: F64, x: F64, size: F64) {
  require 1e-25 <= size <= 3e25, from.abs() <= 6.0 * size, to.abs() <= 6.0 * size
  require from <= x <= to or to <= x <= from, from != to

  spec fraction = (x - from) / (to - from)
  claim 0.0 <= fraction <= 1.0
  claim (from + (to - from) * fraction - x).abs() <= 3e-14 * size

  prove if from < to {
    0.0 <= x - from <= to - from and to - from > 0.0
  } else {
    to - from <= x - from <= 0.0 and to - from < 0.0
  }

  quotient_undone(x - from, to - from, size)
}

proof fn quotient_undone(part: F64, whole: F64, size: F64) {
  require 1e-25 <= size <= 3e25, whole.abs() <= 13.0 * size
  require (0.0 <= part <= whole and whole > 0.0) or (whole <= part <= 0.0 and whole < 0.0)

  claim 0.0 <= part / whole <= 1.0
  claim (whole * (part / whole) - part).abs() <= 1e-14 * size

  prove 0.0 <= part / whole <= 1.0
  prove (whole * (part / whole) - part).abs() <= 1e-14 * size by {
    cases whole >= 1e-45
    cases whole <= -1e-45
  }
}

pub proof fn mix_is_inside(a: F64, b: F64, fraction: F64, low: F64, high: F64, size: F64) {
  require 1e-12 <= size <= 3e25, -7.0 * size <= low, high <= 7.0 * size, 0.0 <= fraction <= 1.0
  require low <= a <= high, low <= b <= high

  claim low - 1e-14 * size <= a + (b - a) * fraction <= high + 1e-14 * size

  if a <= b {
    prove 0.0 <= (b - a) * fraction <= b - a
  } else {
    prove b - a <= (b - a) * fraction <= 0.0
  }
}
