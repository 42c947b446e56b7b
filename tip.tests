import random

test "each tip has its profile" {
  expect Tip.flat(5.0).rise(9.0) == 0.0
  expect Tip.round(5.0).rise(0.0) == 0.0
  expect Tip.round(5.0).rise(9.0) == 1.0
  expect Tip.round(5.0).rise(25.0) == 5.0
  expect Tip.cone(5.0, 90.0).rise(9.0).is_near(3.0, 1e-14)
  expect Tip.cone(5.0, 60.0).rise(1.0).is_near(F64(3).sqrt(), 1e-14)
}

test "a point that rounding puts past the rim is level with the rim" {
  expect Tip.round(5.0).rise(25.000000001) == 5.0
}

test "a radius that can't be worked with is refused" {
  radius = each(0.0, -1.0, 1e-26, 1e26, F64.nan(), F64.infinity())
  expect Tip.flat(radius) fails :bad_radius
  expect Tip.round(radius) fails :bad_radius
  expect Tip.cone(radius, 90.0) fails :bad_radius
}

test "an angle that makes no cone is refused" {
  expect Tip.cone(1.0, each(0.0, -30.0, 1e-24, 180.5, F64.nan())) fails :bad_angle
}

test "the sharpest and bluntest cones can be made" {
  expect Tip.cone(1.0, 1e-23).rise(1.0) > 1e25
  expect Tip.cone(1.0, 180.0).rise(1.0) < 1e-15
}

test "a cone of any angle can be made, and has that angle" (seed: u64) {
  var rng = random.new(seed)
  for degrees in [180.0 * (1.0 - rng.float()), F64(10).pow(2.0 - 24.0 * rng.float())] {
    expect (2.0 * F64(1).atan2(Tip.cone(1.0, degrees).rise(1.0)).to_degrees() / degrees).is_near(
      1.0,
      1e-14,
    )
  }
}

test "the lift is the allowance, divided for a cone by the sine of half its angle" {
  expect Tip.flat(1.0).lift(0.5) == 0.5 and Tip.round(1.0).lift(0.5) == 0.5
  expect Tip.cone(1.0, 60.0).lift(0.5).is_near(1.0, 1e-15)
  expect Tip.cone(1.0, 180.0).lift(0.5) == 0.5
}
