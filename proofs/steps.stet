// How far rounding to a machine's steps can move a number.

part of steps

// What a cut's refusals leave of a number and its steps.
pub spec fn is_in_range(x: F64, size: F64, slack: F64) -> Bool {
  -2e25 <= x <= 2e25
    and 1e-40 <= slack <= size <= 1e25
    and slack >= 1e-13 * x.abs()
    and x.abs() <= 2e9 * size
}

proof fn nearest_is_near(x: F64, size: F64, slack: F64) {
  require is_in_range(x, size, slack)

  spec quotient = x / size * last_digits
  claim (multiple(size, quotient.round()) - x).abs() <= 0.5001 * size

  prove quotient.abs() <= 3e9
  prove (quotient * size - x).abs() <= 4e-6 * size
  prove (quotient.round() * size - x).abs() <= 0.50001 * size
  limit_is_near(multiple(size, quotient.round()), quotient.round() * size, x, size)
}

proof fn limit_is_near(found: F64, product: F64, x: F64, size: F64) {
  require -2e25 <= x <= 2e25, 1e-40 <= size <= 1e25, x.abs() <= 2e9 * size
  require (product - x).abs() <= 0.50001 * size, is_product(found, product + 0.0)

  claim (found - x).abs() <= 0.5001 * size

  if identical(found, product + 0.0) {
    prove found == product and -4e25 <= found <= 4e25
    prove found - x == product - x
  } else if product > 0.0 {
    prove size >= 4e15 and found == 1e25
    prove (1e25 - x).abs() <= 0.5001 * size and identical(found, 1e25)
  } else {
    prove size >= 4e15 and found == -1e25
    prove (-1e25 - x).abs() <= 0.5001 * size and identical(found, -1e25)
  }
}

proof fn raised_is_no_lower(z: F64, size: F64, slack: F64) {
  require is_in_range(z, size, slack)

  spec quotient = (z - slack) / size
  claim z - 2.0 * slack <= multiple(size, quotient.ceil()) <= z + 1.001 * size

  prove quotient.abs() <= 3e9
  prove z - 1.5 * slack <= quotient * size <= z
  prove quotient.ceil() * size >= quotient * size
  prove z - 1.5 * slack <= quotient.ceil() * size <= z + 1.0001 * size
}

pub proof fn cut_suits_its_steps(top: F64, size: F64, step: F64, tolerance: F64) {
  require top.abs() <= size, 1e-25 <= size <= 3e25, top.abs() <= 1e25
  require tolerance == 1e-12 * size, 1000.0 * tolerance <= step <= 1e25

  claim is_in_range(top + tolerance, step, tolerance / 4.0)
}

pub proof fn slack_leaves_room(top: F64, tolerance: F64, slack: F64) {
  require top.abs() <= 1e25,
    1e-40 <= slack <= 1e25,
    slack == tolerance / 4.0,
    0.0 <= tolerance <= 1e25
  require slack >= 1e-13 * (top + tolerance).abs()

  claim top + tolerance - 2.0 * slack >= top
}
