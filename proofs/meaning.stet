// How the tip as a solid bears on the heights that the solvers work out. `size` bounds the
// coordinates and the radius, and every error is a multiple of it.

part of meaning

pub spec fn is_usual(tip: Tip, size: F64) -> Bool { 1e-12 <= tip.radius <= size <= 3e25 }

// A point that's moved a little outward and downward needs only a little more margin.
pub proof fn nearby_is_in_section(
  tip: Tip,
  out: F64,
  up: F64,
  margin: F64,
  new_out: F64,
  new_up: F64,
  new_margin: F64,
  size: F64,
) {
  require is_usual(tip, size), is_in_section(tip, out, up, margin)
  require -2e-12 * size <= margin <= 2e-12 * size,
    margin + 8.4e-13 * size <= new_margin <= 2e-12 * size
  require 0.0 <= out, 0.0 <= new_out <= out + 2e-13 * size
  require up <= 1e56, 0.999999999999997 * up - 5.2e-13 * size <= new_up <= 1e56

  claim is_in_section(tip, new_out, new_up, new_margin)

  nearby_is_in_shaft(tip.radius, out, up, margin, new_out, new_up, new_margin, size)
  match tip.shape {
    :flat => {}
    :round => nearby_is_in_ball(tip.radius, out, up, margin, new_out, new_up, new_margin, size)
    :cone(slope) => nearby_is_in_cone(slope, out, up, margin, new_out, new_up, new_margin, size)
  }
}

proof fn nearby_is_in_shaft(
  radius: F64,
  out: F64,
  up: F64,
  margin: F64,
  new_out: F64,
  new_up: F64,
  new_margin: F64,
  size: F64,
) {
  require 1e-12 <= radius <= size <= 3e25, 0.0 <= out <= radius + margin, -margin <= up <= 1e56
  require -2e-12 * size <= margin <= 2e-12 * size,
    margin + 8.4e-13 * size <= new_margin <= 2e-12 * size
  require 0.0 <= new_out <= out + 2e-13 * size,
    0.999999999999997 * up - 5.2e-13 * size <= new_up <= 1e56

  claim out <= 1.1 * size
    and new_out <= 1.2 * size
    and up >= -3e-12 * size
    and new_margin >= -2e-12 * size
  claim new_out <= radius + new_margin and new_up >= -new_margin

  prove out <= 1.1 * size
  prove new_out <= radius + margin + 2.1e-13 * size
  prove 0.999999999999997 * up >= 0.999999999999997 * -margin
  prove new_up >= -margin - 5.3e-13 * size
}

proof fn nearby_is_in_ball(
  radius: F64,
  out: F64,
  up: F64,
  margin: F64,
  new_out: F64,
  new_up: F64,
  new_margin: F64,
  size: F64,
) {
  require 1e-12 <= radius <= size <= 3e25,
    0.0 <= out <= radius + margin,
    out <= 1.1 * size,
    -3e-12 * size <= up <= 1e56
  require hypotenuse(out, max(radius - up, 0.0)) <= radius + margin
  require -2e-12 * size <= margin <= 2e-12 * size,
    margin + 8.4e-13 * size <= new_margin <= 2e-12 * size
  require 0.0 <= new_out <= out + 2e-13 * size,
    0.999999999999997 * up - 5.2e-13 * size <= new_up <= 1e56

  spec (below, new_below) = (max(radius - up, 0.0), max(radius - new_up, 0.0))
  claim hypotenuse(new_out, new_below) <= radius + new_margin

  lower_on_ball(radius, up, new_up, size)
  prove hypotenuse(out, below) <= 1.5 * size
  lengths.hypotenuse_stays_near(out, below, new_out, new_below, 2e-13 * size, 5.5e-13 * size, size)
  ball_errors_add_up(
    hypotenuse(out, below),
    hypotenuse(new_out, new_below),
    radius,
    margin,
    new_margin,
    size,
  )
}

proof fn lower_on_ball(radius: F64, up: F64, new_up: F64, size: F64) {
  require 1e-12 <= radius <= size <= 3e25, -3e-12 * size <= up <= 1e56
  require 0.999999999999997 * up - 5.2e-13 * size <= new_up <= 1e56

  claim 0.0 <= max(radius - up, 0.0) <= 2.0 * size
  claim 0.0 <= max(radius - new_up, 0.0) <= max(radius - up, 0.0) + 5.5e-13 * size

  if up <= 2.0 * size {
    prove new_up >= up - 5.3e-13 * size
    arithmetic.difference_follows(radius, up, radius, new_up, 0.0, 5.3e-13 * size, size)
    prove 0.0 + 5.3e-13 * size + 1e-14 * size <= 5.5e-13 * size
    prove radius - new_up <= (radius - up) + 5.5e-13 * size
  } else {
    prove new_up >= 1.9 * size
    prove radius - new_up <= 0.0
  }
}

proof fn ball_errors_add_up(
  length: F64,
  new_length: F64,
  radius: F64,
  margin: F64,
  new_margin: F64,
  size: F64,
) {
  require 1e-12 <= radius <= size <= 3e25, 0.0 <= length <= radius + margin, length <= 1.5 * size
  require -2e-12 * size <= margin <= 2e-12 * size,
    margin + 8.4e-13 * size <= new_margin <= 2e-12 * size
  require 0.0 <= new_length <= length + 2e-13 * size + 5.5e-13 * size + 3.5e-14 * size

  claim new_length <= radius + new_margin

  prove new_length <= length + 7.9e-13 * size
  prove new_length <= radius + margin + 8.1e-13 * size
  prove radius + margin + 8.1e-13 * size <= radius + (margin + 8.4e-13 * size)
  prove radius + (margin + 8.4e-13 * size) <= radius + new_margin
}

proof fn nearby_is_in_cone(
  slope: F64,
  out: F64,
  up: F64,
  margin: F64,
  new_out: F64,
  new_up: F64,
  new_margin: F64,
  size: F64,
) {
  require 1e-12 <= size <= 3e25,
    0.0 <= slope <= 1e26,
    0.0 <= out <= 1.1 * size,
    -3e-12 * size <= up <= 1e56
  require slope * out - up <= margin * hypotenuse(1.0, slope)
  require -2e-12 * size <= margin <= 2e-12 * size,
    margin + 8.4e-13 * size <= new_margin <= 2e-12 * size
  require 0.0 <= new_out <= out + 2e-13 * size,
    0.999999999999997 * up - 5.2e-13 * size <= new_up <= 1e56

  spec side = hypotenuse(1.0, slope)
  claim slope * new_out - new_up <= new_margin * side

  side_covers(slope, size)
  outward_on_cone(slope, out, new_out, size)
  more_margin_on_cone(margin, new_margin, side, size)
  cone_errors_add_up(
    slope * out,
    slope * new_out,
    up,
    new_up,
    margin * side,
    new_margin * side,
    size * side,
    size,
  )
}

// Along a cone's side, a length counts for at least as much as it does outward or upward.
pub proof fn side_covers(slope: F64, size: F64) {
  require 1e-12 <= size <= 3e25, 0.0 <= slope <= 1e26

  spec side = hypotenuse(1.0, slope)
  claim 0.99 <= side <= 2e26
  claim 1e-13 <= size * side <= 1e52
    and size <= 1.001 * (size * side)
    and 0.0 <= slope * size <= 1.001 * (size * side)

  lengths.sides_are_shorter(1.0, slope)
  arithmetic.product_rises(slope, 1.0001 * side, size)
  arithmetic.product_rises(0.9999, side, size)
}

proof fn outward_on_cone(slope: F64, out: F64, new_out: F64, size: F64) {
  require 1e-12 <= size <= 3e25,
    0.0 <= slope <= 1e26,
    0.0 <= out <= 1.1 * size,
    0.0 <= new_out <= out + 2e-13 * size

  claim 0.0 <= slope * out <= 1.2 * (slope * size) + 1e-40
  claim 0.0 <= slope * new_out <= slope * out + 2.1e-13 * (slope * size) + 1e-40
}

proof fn more_margin_on_cone(margin: F64, new_margin: F64, side: F64, size: F64) {
  require 1e-12 <= size <= 3e25, 0.99 <= side <= 2e26
  require -2e-12 * size <= margin <= 2e-12 * size,
    margin + 8.4e-13 * size <= new_margin <= 2e-12 * size

  claim -3e-12 * (size * side) <= margin * side <= 3e-12 * (size * side)
  claim margin * side + 8.3e-13 * (size * side) <= new_margin * side <= 1e45

  arithmetic.product_rises(-2e-12 * size, margin, side)
  arithmetic.product_rises(margin, 2e-12 * size, side)
  arithmetic.product_rises(margin + 8.4e-13 * size, new_margin, side)
  prove -3e-12 * (size * side) <= margin * side <= 3e-12 * (size * side)
}

proof fn cone_errors_add_up(
  rise: F64,
  new_rise: F64,
  up: F64,
  new_up: F64,
  margin: F64,
  new_margin: F64,
  unit: F64,
  size: F64,
) {
  require 1e-13 <= unit <= 1e52,
    0.0 <= size <= 1.001 * unit,
    0.0 <= rise <= 1.3 * unit,
    0.0 <= new_rise <= rise + 2.2e-13 * unit
  require -3e-12 * size <= up <= 1e56, 0.999999999999997 * up - 5.2e-13 * size <= new_up <= 1e56
  require -3e-12 * unit <= margin <= 3e-12 * unit, margin + 8.3e-13 * unit <= new_margin <= 1e45
  require rise - up <= margin

  claim new_rise - new_up <= new_margin

  prove -4e-12 * unit <= up
  prove 0.999999999999997 * up - 5.3e-13 * unit <= new_up

  if up <= 2.0 * unit {
    spec lowest = up - 5.5e-13 * unit
    prove 0.999999999999997 * up - 5.3e-13 * unit >= lowest
    arithmetic.difference_follows(rise, up, new_rise, new_up, 2.2e-13 * unit, 5.5e-13 * unit, unit)
    prove 2.2e-13 * unit + 5.5e-13 * unit + 1e-14 * unit <= 8.3e-13 * unit
    prove new_rise - new_up <= (rise - up) + 8.3e-13 * unit
    prove (rise - up) + 8.3e-13 * unit <= margin + 8.3e-13 * unit
  } else {
    prove new_up >= 1.9 * unit
    prove new_rise - new_up <= -0.5 * unit
  }
}

// A point at the height that `rise` gives isn't inside the tip.
pub proof fn rise_is_not_inside(tip: Tip, square: F64, size: F64) {
  require is_usual(tip, size), 0.0 <= square <= tip.radius * tip.radius

  claim not is_in_section(tip, square.sqrt(), tip.rise(square), -1.5e-13 * size)

  prove identical(
    if square < tip.radius * tip.radius { square } else { tip.radius * tip.radius },
    square,
  )

  arithmetic.root_is_at_most(square, tip.radius)
  match tip.shape {
    :flat => {}
    :round => is_on_ball(tip.radius, square, size)
    :cone(slope) => {
      side_covers(slope, size)
      prove slope * square.sqrt() - slope * square.sqrt() == 0.0
      prove -1.5e-13 * size * hypotenuse(1.0, slope) < 0.0
    }
  }
}

proof fn is_on_ball(radius: F64, square: F64, size: F64) {
  require 1e-12 <= radius <= size <= 3e25, 0.0 <= square <= radius * radius

  spec (out, below) = (square.sqrt(), (radius * radius - square).sqrt())
  spec up = radius - below
  spec kept = max(radius - up, 0.0)
  claim hypotenuse(out, kept) > radius + -1.5e-13 * size

  prove 0.0 <= radius * radius - square <= radius * radius
  arithmetic.root_is_at_most(square, radius)
  arithmetic.root_is_at_most(radius * radius - square, radius)
  prove out <= 1.01 * size and below <= 1.01 * size
  lengths.parts_make_whole(square, radius)
  prove 0.0 <= kept <= 1.1 * size and below <= kept + 1e-14 * size
  if hypotenuse(out, kept) <= 1.5 * size {
    lengths.hypotenuse_stays_near(out, kept, out, below, 1e-14 * size, 1e-14 * size, size)
    prove hypotenuse(out, below) <= hypotenuse(out, kept) + 6e-14 * size
    prove radius <= hypotenuse(out, kept) + 8e-14 * size
  }

  lengths.sides_are_shorter(out, kept)
}

// A point isn't inside a tip that's at least as high as the point would hold it. `square` is the
// squared distance from the axis, as some solver has it.
pub proof fn holding_point_is_not_inside(
  tip: Tip,
  out: F64,
  square: F64,
  z: F64,
  height: F64,
  size: F64,
) {
  require is_usual(tip, size), z.abs() <= size, 0.0 <= out
  require 0.0 <= square <= 1e55, square.sqrt() <= out + 2e-13 * size
  require square > tip.radius * tip.radius or height >= z - tip.rise(square)

  claim not is_in_section(tip, out, z - height, -(1e-12 * size))

  if is_in_section(tip, out, z - height, -(1e-12 * size)) {
    well_inside_rim(tip.radius, out, square, size)
    rise_is_not_negative(tip, square, size)
    no_further_up(z, tip.rise(square), height, size)
    nearby_is_in_section(
      tip,
      out,
      z - height,
      -(1e-12 * size),
      square.sqrt(),
      tip.rise(square),
      -1.5e-13 * size,
      size,
    )
    rise_is_not_inside(tip, square, size)
  }
}

proof fn well_inside_rim(radius: F64, out: F64, square: F64, size: F64) {
  require 1e-12 <= radius <= size <= 3e25, 0.0 <= out <= radius + -(1e-12 * size)
  require 0.0 <= square <= 1e55, square.sqrt() <= out + 2e-13 * size

  claim square <= radius * radius and 0.0 <= square.sqrt()
}

pub proof fn rise_is_not_negative(tip: Tip, square: F64, size: F64) {
  require is_usual(tip, size), 0.0 <= square

  claim -1e-14 * size <= tip.rise(square) <= 1e54

  tips.rise_grows(tip, 0.0, square)
  arithmetic.root_is_at_most(tip.radius * tip.radius - 0.0, tip.radius)
  prove -1e-14 * size <= tip.rise(0.0)
}

proof fn no_further_up(z: F64, rise: F64, height: F64, size: F64) {
  require 1e-12 <= size <= 3e25, z.abs() <= size, -1e-14 * size <= rise <= 1e54, height >= z - rise
  require z - height >= 0.0

  claim z - height <= 1e56 and 0.999999999999997 * (z - height) - 5.2e-13 * size <= rise

  spec most = z - (z - rise)
  prove z - height <= most
  prove 0.999999999999997 * most - 5.2e-13 * size <= rise by { cases rise >= 0.0 }
}
