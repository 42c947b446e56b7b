// A point that a solver puts on the tip's surface really is there, even if its height only tied.

part of meaning

// The tip touches the point at any height that ties with this one.
pub spec fn rests_on(point: Point, tip: Tip, at: Position, height: F64, size: F64) -> Bool {
  height >= -1e55 and every level: F64 {
    if -1e55 <= level <= 1e55 and height >= level - 1e-12 * size / 2.0 {
      is_in_tip(point, tip, at, level, 1e-12 * size)
    }
  }
}

// The solver meant the point to be `out` from the axis, and `rise` above the tip's lowest point.
pub spec fn is_on_surface(tip: Tip, out: F64, rise: F64, size: F64) -> Bool {
  0.0 <= out and -2e-13 * size <= rise <= 1e54 and is_in_section(tip, out, rise, 1.5e-13 * size)
}

pub proof fn rests_as_meant(point: Point, tip: Tip, at: Position, out: F64, rise: F64, size: F64) {
  spec actual = hypotenuse(point.x - at.x, point.y - at.y)

  require is_usual(tip, size), is_on_surface(tip, out, rise, size)
  require point.z.abs() <= 7.0 * size, 0.0 <= actual <= out + 2e-13 * size

  claim rests_on(point, tip, at, point.z - rise, size)

  prove point.z - rise >= -1e55
  prove every level: F64 {
    if -1e55 <= level <= 1e55 and point.z - rise >= level - 1e-12 * size / 2.0 {
      is_in_tip(point, tip, at, level, 1e-12 * size)
    }
  } by {
    no_further_down(point.z, rise, level, size)
    nearby_is_in_section(
      tip,
      out,
      rise,
      1.5e-13 * size,
      actual,
      point.z - level,
      1e-12 * size,
      size,
    )
  }
}

proof fn no_further_down(z: F64, rise: F64, level: F64, size: F64) {
  require 1e-12 <= size <= 3e25, z.abs() <= 7.0 * size, -2e-13 * size <= rise <= 1e54
  require -1e55 <= level <= 1e55, z - rise >= level - 1e-12 * size / 2.0

  claim 0.999999999999997 * rise - 5.2e-13 * size <= z - level <= 1e56

  spec highest = z - 0.999999999999999 * rise + 5.1e-13 * size
  if level > highest {
    prove level - 1e-12 * size / 2.0 >= highest - 1e-12 * size / 2.0
    tie_is_below(z, rise, size)
  }

  prove z - level >= z - highest
  tie_is_below(z, rise, size)
}

proof fn tie_is_below(z: F64, rise: F64, size: F64) {
  require 1e-12 <= size <= 3e25, z.abs() <= 7.0 * size, -2e-13 * size <= rise <= 1e54

  spec highest = z - 0.999999999999999 * rise + 5.1e-13 * size
  claim highest - 1e-12 * size / 2.0 > z - rise by { cases rise >= 0.0 }
  claim z - highest >= 0.999999999999997 * rise - 5.2e-13 * size
}

// `rise` gives a point of the surface, as far out as the rim or a rounding past it.
pub proof fn rise_is_on_surface(tip: Tip, square: F64, size: F64) {
  require is_usual(tip, size), 0.0 <= square <= 1e55, square.sqrt() <= tip.radius + 6e-14 * size

  claim is_on_surface(tip, square.sqrt(), tip.rise(square), size)

  spec rim = tip.radius * tip.radius
  spec inside = if square < rim { square } else { rim }
  arithmetic.root_squared(square)
  rise_is_not_negative(tip, square, size)
  prove tip.radius + 6e-14 * size <= tip.radius + 1.5e-13 * size
  prove -2e-13 * size <= -(1.5e-13 * size) <= -1e-14 * size
  match tip.shape {
    :flat => {}
    :round => ball_rise_is_on_surface(tip.radius, square, size)
    :cone(slope) => {
      arithmetic.root_squared(inside)
      prove square.sqrt() <= inside.sqrt() + 8e-14 * size by {
        rim_is_near(tip.radius, square.sqrt(), size)
      }

      prove inside.sqrt() <= 1.1 * size by { arithmetic.root_is_at_most(inside, tip.radius) }
      is_near_cone(slope, inside.sqrt(), square.sqrt(), size)
    }
  }
}

proof fn rim_is_near(radius: F64, out: F64, size: F64) {
  require 1e-12 <= radius <= size <= 3e25, 0.0 <= out <= radius + 6e-14 * size

  claim out <= (radius * radius).sqrt() + 8e-14 * size
}

pub proof fn is_near_cone(slope: F64, inner: F64, out: F64, size: F64) {
  require 1e-12 <= size <= 3e25,
    0.0 <= slope <= 1e26,
    0.0 <= inner <= 1.1 * size,
    0.0 <= out <= inner + 8e-14 * size

  spec side = hypotenuse(1.0, slope)
  claim slope * out - slope * inner <= 1.5e-13 * size * side

  prove 9e-14 * (slope * size) + 1e-40 <= 1e-13 * (size * side)
}

proof fn ball_rise_is_on_surface(radius: F64, square: F64, size: F64) {
  require 1e-12 <= radius <= size <= 3e25,
    0.0 <= square <= 1e55,
    square.sqrt() <= radius + 6e-14 * size

  spec rim = radius * radius
  spec below = (rim - if square < rim { square } else { rim }).sqrt()
  claim hypotenuse(square.sqrt(), max(radius - (radius - below), 0.0)) <= radius + 1.5e-13 * size

  if square < rim {
    is_near_ball(radius, square, below, radius, size)
  } else {
    is_near_ball(radius, square, below, square.sqrt(), size)
  }
}

// The point is `below` the ball's center, and about `distance` from it.
pub proof fn is_near_ball(radius: F64, square: F64, below: F64, distance: F64, size: F64) {
  require 1e-12 <= radius <= size <= 3e25, 0.0 <= square <= 1e55, 0.0 <= below <= 1e27
  require 1e-13 <= distance <= radius + 6e-14 * size,
    square + below * below <= 1.000000000000008 * (distance * distance)

  claim 0.0 <= square.sqrt() <= radius + 1.5e-13 * size
    and -(1.5e-13 * size) <= radius - below <= 1e54
  claim hypotenuse(square.sqrt(), max(radius - (radius - below), 0.0)) <= radius + 1.5e-13 * size

  spec out = square.sqrt()
  arithmetic.root_squared(square)
  prove distance <= 1.1 * size
  prove 1.000000000000007 * distance + 1e-30 <= radius + 7e-14 * size
  arithmetic.root_is_at_most(square, distance)
  arithmetic.smaller_square(below, distance)
  prove out <= 1.2 * size and below <= 1.2 * size
  prove out * out + below * below <= 1.0000000000000016 * (square + below * below) + 1e-67
  arithmetic.root_is_at_most(out * out + below * below, distance)
  prove 0.0 <= max(radius - (radius - below), 0.0) <= below + 1e-14 * size
  lengths.hypotenuse_stays_near(
    out,
    below,
    out,
    max(radius - (radius - below), 0.0),
    1e-14 * size,
    1e-14 * size,
    size,
  )
  prove hypotenuse(out, below) + 1e-14 * size + 1e-14 * size + 3.5e-14 * size
    <= radius + 1.5e-13 * size
}
