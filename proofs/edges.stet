// The tip touches the point that's found on an edge.

part of features

proof fn tip_touches_edge(tip: Tip, at: Position, reach: F64, one: Point, other: Point, size: F64) {
  require meaning.is_usual(tip, size),
    is_within(one, size),
    is_within(other, size),
    is_near_model(at, size)
  require tip.radius <= reach <= tip.radius + 3e-14 * size

  claim if touch_edge(tip, at, reach, one, other) is some(found) {
    meaning.rests_on(found.point, tip, at, found.height, size)
  }

  spec (start, end) = left_to_right(one, other)
  spec span = end - start
  spec run = hypotenuse(span.x, span.y)
  spec (direction, offset) = (span.xy() / run, start.xy() - at)
  spec side = span.xy().cross(offset) / run
  spec aside = side.abs()
  if touch_edge(tip, at, reach, one, other) is not none {
    span_is_short(start, end, size)
    direction_is_unit(span.x, span.y, size)
    offset_is_short(start, at, size)
    parts_are_short(direction, offset, size)
    side_is_near(span.xy(), offset, run, size)
    line_rest_is_on_surface(tip, aside, run, span.z, size)
    spec (along, rise) = rest_on_line(tip, aside, run, span.z)
    spec fraction = (along - direction.dot(offset)) / run
    spec point = start + span * fraction
    point_is_along(start.xy(), at, span.xy(), direction, run, along, side, size)
    edge_height_is_in_range(start.z, span.z, fraction, size)
    meaning.rests_as_meant(point, tip, at, hypotenuse(aside, along), rise, size)
  }
}

proof fn span_is_short(start: Point, end: Point, size: F64) {
  require 1e-12 <= size <= 3e25, is_within(start, size), is_within(end, size)

  claim is_within(end - start, 2.01 * size)
    and 0.0 <= hypotenuse(end.x - start.x, end.y - start.y) <= 1e27
}

proof fn edge_height_is_in_range(z: F64, climb: F64, fraction: F64, size: F64) {
  require 1e-12 <= size <= 3e25, z.abs() <= size, climb.abs() <= 2.01 * size, 0.0 < fraction < 1.0

  claim (z + climb * fraction).abs() <= 7.0 * size
}

pub proof fn direction_is_unit(x: F64, y: F64, size: F64) {
  spec run = hypotenuse(x, y)

  require 1e-12 <= size <= 3e25, x.abs() <= 2.01 * size, y.abs() <= 2.01 * size, run >= 2e-28

  claim lengths.is_unit(x / run, y / run) and run <= 4.0 * size
  claim (x / run * run - x).abs() <= 2e-15 * size and (y / run * run - y).abs() <= 2e-15 * size

  lengths.dividing_by_length(x, y)
  arithmetic.root_is_at_most(x * x + y * y, 3.0 * size)
}

proof fn parts_are_short(direction: Position, offset: Position, size: F64) {
  require 1e-12 <= size <= 3e25, lengths.is_unit(direction.x, direction.y)
  require offset.x.abs() <= 4.01 * size, offset.y.abs() <= 4.01 * size

  claim direction.dot(offset).abs() <= 9.0 * size
    and 0.0 <= direction.cross(offset).abs() <= 9.0 * size
}

// Dividing last gives about the same as going by the direction.
proof fn side_is_near(span: Position, offset: Position, run: F64, size: F64) {
  spec direction = span / run

  require 1e-12 <= size <= 3e25, 2e-28 <= run <= 4.0 * size
  require span.x.abs() <= 2.01 * size, span.y.abs() <= 2.01 * size
  require direction.x.abs() <= 1.01, direction.y.abs() <= 1.01
  require offset.x.abs() <= 4.01 * size, offset.y.abs() <= 4.01 * size

  spec side = span.cross(offset) / run
  claim 0.0 <= side.abs() <= 9.0 * size
    and -1.2e-14 * size <= side - direction.cross(offset) <= 1.2e-14 * size

  // Each of the cross product's two terms is near its counterpart.
  product_over_run(span.x, offset.y, run, size)
  product_over_run(span.y, offset.x, run, size)
  difference_over_run(
    span.x * offset.y,
    span.y * offset.x,
    direction.x * offset.y,
    direction.y * offset.x,
    run,
    size,
  )
}

spec fn is_quotient(product: F64, run: F64, near: F64, size: F64) -> Bool {
  product.abs() <= 4.1 * (run * size)
    and near.abs() <= 4.1 * size
    and -2.1e-15 * size <= product / run - near <= 2.1e-15 * size
}

proof fn product_over_run(span: F64, offset: F64, run: F64, size: F64) {
  require 1e-12 <= size <= 3e25, 2e-28 <= run <= 4.0 * size, offset.abs() <= 4.01 * size
  require span.abs() <= 2.01 * size, (span / run).abs() <= 1.01

  claim is_quotient(span * offset, run, span / run * offset, size)

  prove span.abs() <= 1.011 * run
  prove (span * offset).abs() <= 4.1 * (run * size)
  prove (span / run * offset).abs() <= 4.1 * size
}

proof fn difference_over_run(a: F64, b: F64, near_a: F64, near_b: F64, run: F64, size: F64) {
  require 1e-12 <= size <= 3e25, 2e-28 <= run <= 4.0 * size
  require is_quotient(a, run, near_a, size), is_quotient(b, run, near_b, size)

  spec whole = (a - b) / run
  claim 0.0 <= whole.abs() <= 9.0 * size
    and -1.2e-14 * size <= whole - (near_a - near_b) <= 1.2e-14 * size

  prove (a / run).abs() <= 4.2 * size and (b / run).abs() <= 4.2 * size
  prove -3.8e-15 * size <= whole - (a / run - b / run) <= 3.8e-15 * size
  prove whole.abs() <= 9.0 * size
  quotients_differ(whole, a / run, b / run, near_a, near_b, size)
}

proof fn quotients_differ(whole: F64, a: F64, b: F64, near_a: F64, near_b: F64, size: F64) {
  require 1e-12 <= size <= 3e25,
    whole.abs() <= 9.0 * size,
    -3.8e-15 * size <= whole - (a - b) <= 3.8e-15 * size
  require a.abs() <= 4.2 * size,
    near_a.abs() <= 4.1 * size,
    -2.1e-15 * size <= a - near_a <= 2.1e-15 * size
  require b.abs() <= 4.2 * size,
    near_b.abs() <= 4.1 * size,
    -2.1e-15 * size <= b - near_b <= 2.1e-15 * size

  claim -1.2e-14 * size <= whole - (near_a - near_b) <= 1.2e-14 * size
}

// The point is `along` the line from its nearest point to the axis.
proof fn point_is_along(
  start: Position,
  at: Position,
  span: Position,
  direction: Position,
  run: F64,
  along: F64,
  side: F64,
  size: F64,
) {
  spec offset = start - at
  spec ahead = direction.dot(offset)
  spec fraction = (along - ahead) / run

  require 1e-12 <= size <= 3e25,
    2e-28 <= run <= 4.0 * size,
    lengths.is_unit(direction.x, direction.y)
  require start.x.abs() <= size, start.y.abs() <= size, is_near_model(at, size)
  require offset.x.abs() <= 4.01 * size, offset.y.abs() <= 4.01 * size, ahead.abs() <= 9.0 * size
  require span.x.abs() <= 2.01 * size, (direction.x * run - span.x).abs() <= 2e-15 * size
  require span.y.abs() <= 2.01 * size, (direction.y * run - span.y).abs() <= 2e-15 * size
  require side.abs() <= 1.1 * size,
    along.abs() <= 1.1 * size,
    hypotenuse(side.abs(), along) <= 1.1 * size
  require -1.2e-14 * size <= side - direction.cross(offset) <= 1.2e-14 * size
  require 0.0 < fraction < 1.0

  spec actual = start + span * fraction - at
  claim 0.0 <= hypotenuse(actual.x, actual.y) <= hypotenuse(side.abs(), along) + 2e-13 * size

  spec meant =
    vec2(direction.x * along - direction.y * side, direction.y * along + direction.x * side)
  coordinate_is_along(start.x, at.x, span.x, direction.x, run, along - ahead, size)
  coordinate_is_along(start.y, at.y, span.y, direction.y, run, along - ahead, size)
  parts_rebuild_offset(direction.x, direction.y, offset.x, offset.y, along, size)
  spec (rebuilt, exact) = (offset + direction * (along - ahead), direction.cross(offset))
  prove (direction.x * along).abs() <= 1.2 * size and (direction.y * along).abs() <= 1.2 * size
  parts_are_short(direction, offset, size)
  side_may_be_near(rebuilt.x, direction.x * along, direction.y, side, exact, size)
  side_may_be_near(rebuilt.y, direction.y * along, direction.x, side, exact, size)
  lengths.turning_keeps_length(direction.x, direction.y, along, side, size)
  errors_chain(actual.x, offset.x + direction.x * (along - ahead), meant.x, size)
  errors_chain(actual.y, offset.y + direction.y * (along - ahead), meant.y, size)
  lengths.hypotenuse_stays_near(
    meant.x,
    meant.y,
    actual.x,
    actual.y,
    6e-14 * size,
    6e-14 * size,
    size,
  )
  turning_errors_add_up(hypotenuse(meant.x, meant.y), hypotenuse(side.abs(), along), size)
}

proof fn errors_chain(actual: F64, between: F64, meant: F64, size: F64) {
  require 1e-12 <= size <= 3e25,
    actual.abs() <= 20.0 * size,
    between.abs() <= 20.0 * size,
    meant.abs() <= 3.0 * size
  require (actual - between).abs() <= 2e-14 * size, (between - meant).abs() <= 3.6e-14 * size

  claim actual.abs() <= meant.abs() + 6e-14 * size

  prove (actual - meant).abs() <= 5.7e-14 * size
}

proof fn turning_errors_add_up(turned: F64, length: F64, size: F64) {
  require 1e-12 <= size <= 3e25, 0.0 <= length <= 1.1 * size, 0.0 <= turned <= length + 4e-14 * size

  claim turned + 6e-14 * size + 6e-14 * size + 3.5e-14 * size <= length + 2e-13 * size
}

proof fn coordinate_is_along(
  start: F64,
  at: F64,
  span: F64,
  direction: F64,
  run: F64,
  way: F64,
  size: F64,
) {
  require 1e-12 <= size <= 3e25, 2e-28 <= run <= 4.0 * size, direction.abs() <= 1.01
  require start.abs() <= size,
    at.abs() <= 3.0 * size,
    span.abs() <= 2.01 * size,
    way.abs() <= 11.0 * size
  require (direction * run - span).abs() <= 2e-15 * size, 0.0 < way / run < 1.0

  spec (actual, meant) = (start + span * (way / run) - at, (start - at) + direction * way)
  claim (actual - meant).abs() <= 2e-14 * size
    and actual.abs() <= 20.0 * size
    and meant.abs() <= 20.0 * size

  same_way(span, direction, run, way / run, way, size)
  same_sum(start, at, span * (way / run), direction * way, size)
}

proof fn same_way(span: F64, direction: F64, run: F64, fraction: F64, way: F64, size: F64) {
  require 1e-12 <= size <= 3e25,
    0.0 <= run <= 4.0 * size,
    direction.abs() <= 1.01,
    0.0 < fraction < 1.0
  require span.abs() <= 2.01 * size, way.abs() <= 11.0 * size
  require (direction * run - span).abs() <= 2e-15 * size,
    (run * fraction - way).abs() <= 4e-15 * size

  claim (span * fraction).abs() <= 2.1 * size and (direction * way).abs() <= 12.0 * size
  claim (span * fraction - direction * way).abs() <= 1.4e-14 * size

  prove ((direction * run - span) * fraction).abs() <= 2.1e-15 * size
  prove (direction * (run * fraction - way)).abs() <= 4.1e-15 * size
}

proof fn same_sum(start: F64, at: F64, a: F64, b: F64, size: F64) {
  require 1e-12 <= size <= 3e25, start.abs() <= size, at.abs() <= 3.0 * size
  require a.abs() <= 2.1 * size, b.abs() <= 12.0 * size, (a - b).abs() <= 1.4e-14 * size

  claim (start + a - at - ((start - at) + b)).abs() <= 2e-14 * size
  claim (start + a - at).abs() <= 20.0 * size and ((start - at) + b).abs() <= 20.0 * size
}

// An offset is the sum of its parts along a direction and across it.
proof fn parts_rebuild_offset(u: F64, v: F64, x: F64, y: F64, along: F64, size: F64) {
  require 1e-12 <= size <= 3e25,
    lengths.is_unit(u, v),
    x.abs() <= 4.01 * size,
    y.abs() <= 4.01 * size,
    along.abs() <= 1.1 * size

  spec (ahead, side) = (u * x + v * y, u * y - v * x)
  claim (x + u * (along - ahead) - (u * along - v * side)).abs() <= 2e-14 * size
  claim (y + v * (along - ahead) - (v * along + u * side)).abs() <= 2e-14 * size
}

// The same, with the part across as the solver has it.
proof fn side_may_be_near(rebuilt: F64, base: F64, factor: F64, side: F64, exact: F64, size: F64) {
  require 1e-12 <= size <= 3e25, rebuilt.abs() <= 20.0 * size, base.abs() <= 1.2 * size
  require factor.abs() <= 1.01, side.abs() <= 1.1 * size, exact.abs() <= 9.0 * size
  require -1.2e-14 * size <= side - exact <= 1.2e-14 * size

  claim if (rebuilt - (base - factor * exact)).abs() <= 2e-14 * size {
    (rebuilt - (base - factor * side)).abs() <= 3.6e-14 * size
  }

  claim if (rebuilt - (base + factor * exact)).abs() <= 2e-14 * size {
    (rebuilt - (base + factor * side)).abs() <= 3.6e-14 * size
  }

  prove exact.abs() <= 1.2 * size
  prove (factor * side).abs() <= 1.3 * size and (factor * exact).abs() <= 1.3 * size
  prove (factor * (side - exact)).abs() <= 1.22e-14 * size
  prove (factor * side - factor * exact - factor * (side - exact)).abs() <= 1.6e-15 * size
  prove (factor * side - factor * exact).abs() <= 3.0 * size

  gap_is_small(factor * side - factor * exact, factor * (side - exact), size)

  terms_are_near(rebuilt, base, factor * side, factor * exact, size)
}

proof fn gap_is_small(gap: F64, meant: F64, size: F64) {
  require 1e-12 <= size <= 3e25, gap.abs() <= 3.0 * size
  require meant.abs() <= 1.22e-14 * size, (gap - meant).abs() <= 1.6e-15 * size

  claim -1.4e-14 * size <= gap <= 1.4e-14 * size
}

proof fn terms_are_near(rebuilt: F64, base: F64, term: F64, exact: F64, size: F64) {
  require 1e-12 <= size <= 3e25, rebuilt.abs() <= 20.0 * size, base.abs() <= 1.2 * size
  require term.abs() <= 1.3 * size, exact.abs() <= 1.3 * size
  require -1.4e-14 * size <= term - exact <= 1.4e-14 * size

  claim if (rebuilt - (base - exact)).abs() <= 2e-14 * size {
    (rebuilt - (base - term)).abs() <= 3.6e-14 * size
  }

  claim if (rebuilt - (base + exact)).abs() <= 2e-14 * size {
    (rebuilt - (base + term)).abs() <= 3.6e-14 * size
  }
}

proof fn line_rest_is_on_surface(tip: Tip, aside: F64, run: F64, climb: F64, size: F64) {
  require meaning.is_usual(tip, size), 0.0 <= aside <= tip.radius + 3e-14 * size
  require 2e-28 <= run <= 4.0 * size, climb.abs() <= 2.01 * size

  spec rest = rest_on_line(tip, aside, run, climb)
  spec (along, rise) = (rest.0, rest.1)
  claim aside <= 1.1 * size and along.abs() <= 1.1 * size and hypotenuse(aside, along) <= 1.1 * size
  claim meaning.is_on_surface(tip, hypotenuse(aside, along), rise, size)

  spec reach = max(tip.radius, aside)
  spec half_chord = larger((tip.radius - aside) * (tip.radius + aside), 0.0).sqrt()
  chord_ends_at_rim(tip.radius, aside, size)
  if tip.shape is :round {
    arithmetic.square_rises(2e-28, run)
    lengths.dividing_by_length(run, climb)
    spec length = hypotenuse(run, climb)
    prove run / length >= 0.0 by { lengths.sides_are_shorter(run, climb) }
    ball_rests_on_chord(tip.radius, aside, half_chord, reach, run / length, climb / length, size)
  } else {
    rim_is_on_chord(half_chord, climb)
    prove along.abs() <= half_chord
    chord_is_within_rim(tip.radius, aside, half_chord, reach, along, size)
    meaning.rise_is_on_surface(tip, aside * aside + along * along, size)
  }
}

proof fn rim_is_on_chord(half_chord: F64, climb: F64) {
  require 0.0 <= half_chord <= 1e27, climb.abs() <= 1e27
  claim half_chord.copysign(climb).abs() <= half_chord
}

proof fn chord_ends_at_rim(radius: F64, aside: F64, size: F64) {
  require 1e-12 <= radius <= size <= 3e25, 0.0 <= aside <= radius + 3e-14 * size

  spec (reach, half_chord) =
    (max(radius, aside), larger((radius - aside) * (radius + aside), 0.0).sqrt())
  claim is_chord(radius, aside, half_chord, reach, size)

  if aside < radius {
    spec square = larger((radius - aside) * (radius + aside), 0.0)
    arithmetic.root_squared(square)
  } else {
    prove half_chord == 0.0
  }
}

spec fn is_chord(radius: F64, aside: F64, half_chord: F64, reach: F64, size: F64) -> Bool {
  1e-12 <= radius <= size <= 3e25
    and radius <= reach <= radius + 3e-14 * size
    and reach <= 1.01 * size
    and 0.0 <= aside <= reach
    and 0.0 <= half_chord <= 1.001 * reach
    and aside * aside + half_chord * half_chord <= 1.000000000000003 * (reach * reach)
}

proof fn chord_is_within_rim(
  radius: F64,
  aside: F64,
  half_chord: F64,
  reach: F64,
  along: F64,
  size: F64,
) {
  require is_chord(radius, aside, half_chord, reach, size), along.abs() <= half_chord

  claim aside <= 1.1 * size
    and along.abs() <= 1.1 * size
    and 0.0 <= aside * aside + along * along <= 1e55
  claim hypotenuse(aside, along) <= radius + 6e-14 * size <= 1.1 * size

  arithmetic.square_rises(along.abs(), half_chord)
  prove along * along <= 1.000000000000001 * (half_chord * half_chord) + 1e-68
  prove aside * aside + along * along
    <= 1.000000000000002 * (aside * aside + half_chord * half_chord) + 1e-67
  within_reach(aside * aside + along * along, radius, reach, size)
}

proof fn ball_rests_on_chord(
  radius: F64,
  aside: F64,
  half_chord: F64,
  reach: F64,
  cos: F64,
  sin: F64,
  size: F64,
) {
  require is_chord(radius, aside, half_chord, reach, size), lengths.is_unit(cos, sin), cos >= 0.0

  spec (along, below) = (half_chord * sin, half_chord * cos)
  spec out = hypotenuse(aside, along)
  claim aside <= 1.1 * size and along.abs() <= 1.1 * size and out <= 1.1 * size
  claim 0.0 <= out <= radius + 1.5e-13 * size
    and -2e-13 * size <= -(1.5e-13 * size) <= radius - below <= 1e54
  claim hypotenuse(out, max(radius - (radius - below), 0.0)) <= radius + 1.5e-13 * size

  chord_splits(aside, half_chord, reach, cos, sin)
  prove reach <= radius + 6e-14 * size
  meaning.is_near_ball(radius, aside * aside + along * along, below, reach, size)
}

proof fn chord_splits(aside: F64, half_chord: F64, reach: F64, cos: F64, sin: F64) {
  require 1e-12 <= reach <= 4e25,
    0.0 <= aside <= reach,
    0.0 <= half_chord <= 1.001 * reach,
    lengths.is_unit(cos, sin),
    cos >= 0.0
  require aside * aside + half_chord * half_chord <= 1.000000000000003 * (reach * reach)

  spec (along, below) = (half_chord * sin, half_chord * cos)
  claim along.abs() <= 1.02 * reach
    and 0.0 <= below <= 1e27
    and 0.0 <= aside * aside + along * along <= 1e55
  claim aside * aside + along * along + below * below <= 1.000000000000008 * (reach * reach)

  prove along * along + below * below
    <= 1.0000000000000025 * (half_chord * half_chord) + 1e-16 * (reach * reach)
  prove 0.0 <= below * below <= 1e55 and 0.0 <= along * along <= 1e55
  chord_squares_add_up(
    aside * aside,
    along * along,
    below * below,
    half_chord * half_chord,
    reach * reach,
  )
}

proof fn chord_squares_add_up(aside: F64, along: F64, below: F64, chord: F64, reach: F64) {
  require 1e-25 <= reach <= 1e55,
    0.0 <= aside <= 1e55,
    0.0 <= along <= 1e55,
    0.0 <= below <= 1e55,
    0.0 <= chord <= 1e55
  require aside + chord <= 1.000000000000003 * reach,
    along + below <= 1.0000000000000025 * chord + 1e-16 * reach

  claim aside + along + below <= 1.000000000000008 * reach
}
