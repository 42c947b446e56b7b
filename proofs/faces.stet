// The tip touches the point that's found on a face. That holds however wrong the normal is.

part of features

proof fn tip_touches_face(tip: Tip, at: Position, triangle: Triangle, size: F64) {
  require meaning.is_usual(tip, size), is_all_within(triangle, size), is_near_model(at, size)

  claim if touch_face(tip, at, triangle) is some(found) {
    meaning.rests_on(found.point, tip, at, found.height, size)
  }

  spec across = (triangle.b - triangle.a).cross(triangle.c - triangle.a)
  if across.z != 0.0 {
    largest_becomes_one(across)
    tip_touches_slope(tip, at, triangle, across / across.max_abs_component(), size)
  }
}

proof fn largest_becomes_one(across: Point) {
  require is_within(across, 1e53), across.z != 0.0

  claim is_within(across / across.max_abs_component(), 1.0)

  spec largest = across.max_abs_component()
  arithmetic.quotient_is_within_one(across.x, largest)
  arithmetic.quotient_is_within_one(across.y, largest)
  arithmetic.quotient_is_within_one(across.z, largest)
}

proof fn tip_touches_slope(tip: Tip, at: Position, triangle: Triangle, normal: Point, size: F64) {
  require meaning.is_usual(tip, size),
    is_all_within(triangle, size),
    is_near_model(at, size),
    is_within(normal, 1.0)

  claim if touch_slope(tip, at, triangle, normal) is some(found) {
    meaning.rests_on(found.point, tip, at, found.height, size)
  }

  spec tilt_squared = normal.xy().length_squared()
  spec uphill = if normal.z > 0.0 { -normal.xy() } else { normal.xy() }
  lowest_point_is_on_surface(tip, size)
  tip_touches_above(tip, at, triangle, vec2(0.0, 0.0), 0.0, 0.0, size)
  if tilt_squared >= 1e-56 {
    if tip.shape is :round {
      spec length = normal.length()
      spec offset = uphill / length * tip.radius
      ball_rests_on_slope(tip.radius, normal, uphill, size)
      tip_touches_above(
        tip,
        at,
        triangle,
        offset,
        hypotenuse(offset.x, offset.y),
        tip.radius - tip.radius * (normal.z.abs() / length),
        size,
      )
    } else {
      spec rim = uphill / tilt_squared.sqrt() * tip.radius
      spec rise = if tip.shape is :cone(slope) { slope * tip.radius } else { 0.0 }
      rim_is_at_radius(tip.radius, normal.xy(), uphill, size)
      rim_is_on_surface(tip, size)
      tip_touches_above(tip, at, triangle, rim, tip.radius, rise, size)
    }
  }
}

proof fn tip_touches_above(
  tip: Tip,
  at: Position,
  triangle: Triangle,
  offset: Position,
  out: F64,
  rise: F64,
  size: F64,
) {
  require meaning.is_usual(tip, size), is_all_within(triangle, size), is_near_model(at, size)
  require meaning.is_on_surface(tip, out, rise, size), out <= 1.1 * size
  require offset.x.abs() <= 1.1 * size,
    offset.y.abs() <= 1.1 * size,
    hypotenuse(offset.x, offset.y) <= out + 5e-14 * size

  claim if touch_above(at, triangle, offset, rise) is some(found) {
    meaning.rests_on(found.point, tip, at, found.height, size)
  }

  if touch_above(at, triangle, offset, rise) is some(found) {
    point_is_on_face(at, triangle, offset, rise, size, 2e-13 * size)
    offset_is_kept(at, offset, out, size)
    meaning.rests_as_meant(found.point, tip, at, out, rise, size)
  }
}

proof fn offset_is_kept(at: Position, offset: Position, out: F64, size: F64) {
  require 1e-12 <= size <= 3e25, is_near_model(at, size), 0.0 <= out <= 1.1 * size
  require offset.x.abs() <= 1.1 * size,
    offset.y.abs() <= 1.1 * size,
    hypotenuse(offset.x, offset.y) <= out + 5e-14 * size

  spec kept = at + offset - at
  claim 0.0 <= hypotenuse(kept.x, kept.y) <= out + 2e-13 * size

  prove (kept.x - offset.x).abs() <= 5e-15 * size and (kept.y - offset.y).abs() <= 5e-15 * size
  prove kept.x.abs() <= offset.x.abs() + 1e-14 * size
    and kept.y.abs() <= offset.y.abs() + 1e-14 * size
  prove hypotenuse(offset.x, offset.y) <= 1.5 * size
  lengths.hypotenuse_stays_near(
    offset.x,
    offset.y,
    kept.x,
    kept.y,
    1e-14 * size,
    1e-14 * size,
    size,
  )
  prove hypotenuse(offset.x, offset.y) + 1e-14 * size + 1e-14 * size + 3.5e-14 * size
    <= out + 2e-13 * size
}

proof fn lowest_point_is_on_surface(tip: Tip, size: F64) {
  require meaning.is_usual(tip, size)

  claim meaning.is_on_surface(tip, 0.0, 0.0, size) and hypotenuse(0.0, 0.0) <= 0.0 + 5e-14 * size

  if tip.shape is :cone(slope) { meaning.is_near_cone(slope, 0.0, 0.0, size) }
}

proof fn rim_is_on_surface(tip: Tip, size: F64) {
  require meaning.is_usual(tip, size), tip.shape != :round

  claim meaning.is_on_surface(
    tip,
    tip.radius,
    if tip.shape is :cone(slope) { slope * tip.radius } else { 0.0 },
    size,
  )

  if tip.shape is :cone(slope) {
    prove 0.0 <= slope * tip.radius <= 1e54
    meaning.is_near_cone(slope, tip.radius, tip.radius, size)
  }
}

proof fn rim_is_at_radius(radius: F64, tilt: Position, uphill: Position, size: F64) {
  require 1e-12 <= radius <= size <= 3e25,
    tilt.x.abs() <= 1.0,
    tilt.y.abs() <= 1.0,
    tilt.length_squared() >= 1e-56
  require identical(uphill, tilt) or identical(uphill, -tilt)

  spec rim = uphill / tilt.length_squared().sqrt() * radius
  claim rim.x.abs() <= 1.1 * size
    and rim.y.abs() <= 1.1 * size
    and hypotenuse(rim.x, rim.y) <= radius + 5e-14 * size

  spec length = tilt.length_squared().sqrt()
  lengths.dividing_by_length(tilt.x, tilt.y)
  prove lengths.is_unit(-tilt.x / length, -tilt.y / length) by {
    dividing_the_opposite(tilt.x, tilt.y)
  }

  unit_reaches_radius(uphill.x / length, uphill.y / length, radius, size)
}

proof fn dividing_the_opposite(x: F64, y: F64) {
  require x.abs() <= 1.0, y.abs() <= 1.0, x * x + y * y >= 1e-56

  spec length = hypotenuse(x, y)
  claim lengths.is_unit(-x / length, -y / length)
}

proof fn unit_reaches_radius(x: F64, y: F64, radius: F64, size: F64) {
  require 1e-12 <= radius <= size <= 3e25, lengths.is_unit(x, y)

  claim (x * radius).abs() <= 1.1 * size and (y * radius).abs() <= 1.1 * size
  claim hypotenuse(x * radius, y * radius) <= radius + 5e-14 * size
}

proof fn ball_rests_on_slope(radius: F64, normal: Point, uphill: Position, size: F64) {
  require 1e-12 <= radius <= size <= 3e25,
    is_within(normal, 1.0),
    normal.xy().length_squared() >= 1e-56
  require identical(uphill, normal.xy()) or identical(uphill, -normal.xy())

  spec length = normal.length()
  spec (offset, below) = (uphill / length * radius, radius * (normal.z.abs() / length))
  spec out = hypotenuse(offset.x, offset.y)
  claim offset.x.abs() <= 1.1 * size
    and offset.y.abs() <= 1.1 * size
    and out <= 1.1 * size
    and out <= out + 5e-14 * size
  claim 0.0 <= out <= radius + 1.5e-13 * size
    and -2e-13 * size <= -(1.5e-13 * size) <= radius - below <= 1e54
  claim hypotenuse(out, max(radius - (radius - below), 0.0)) <= radius + 1.5e-13 * size

  normal_becomes_unit(normal.x, normal.y, normal.z)
  unit_reaches_ball(uphill.x / length, uphill.y / length, normal.z.abs() / length, radius, size)
  meaning.is_near_ball(radius, offset.x * offset.x + offset.y * offset.y, below, radius, size)
}

spec fn is_upward_unit(x: F64, y: F64, z: F64) -> Bool {
  x.abs() <= 1.01
    and y.abs() <= 1.01
    and 0.0 <= z <= 1.01
    and (x * x + y * y + z * z - 1.0).abs() <= 2.5e-15
}

proof fn normal_becomes_unit(x: F64, y: F64, z: F64) {
  require x.abs() <= 1.0, y.abs() <= 1.0, z.abs() <= 1.0, x * x + y * y >= 1e-56

  spec square = x * x + y * y + z * z
  spec length = square.sqrt()
  claim is_upward_unit(x / length, y / length, z.abs() / length)
  claim is_upward_unit(-x / length, -y / length, z.abs() / length)

  prove 1e-56 <= square <= 4.0
  arithmetic.root_squared(square)
  prove length >= 9e-29
  arithmetic.smaller_square(x.abs(), length)
  arithmetic.smaller_square(y.abs(), length)
  arithmetic.smaller_square(z.abs(), length)
}

proof fn unit_reaches_ball(x: F64, y: F64, z: F64, radius: F64, size: F64) {
  require 1e-12 <= radius <= size <= 3e25, is_upward_unit(x, y, z)

  spec (square, below) = ((x * radius) * (x * radius) + (y * radius) * (y * radius), radius * z)
  claim (x * radius).abs() <= 1.1 * size and (y * radius).abs() <= 1.1 * size
  claim 0.0 <= square <= 1e55
    and 0.0 <= below <= 1e27
    and square + below * below <= 1.000000000000008 * (radius * radius)
}
