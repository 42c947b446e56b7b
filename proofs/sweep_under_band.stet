// No edge holds the moving tip above the ceiling of a band. The band is carried into the sweep's
// frame, and then flattened along the sweep, just as the edges are.

part of sweep

proof fn swept_tree_ceiling_covers(
  sweep: Sweep,
  tree: Tree,
  triangles: [Triangle],
  index: Int,
  level: F64,
) {
  require sweep.is_valid(), tree.fits(triangles), 0 <= index < triangles.size

  claim if tree.has(index) and sweep.tree_ceiling(tree) <= level {
    not sweep.meets(triangles[index], level)
  }

  swept_box_ceiling_covers(sweep, tree, triangles, index)
  if tree.has(index) and tree.band is some(band) {
    swept_band_ceiling_covers(sweep, band, triangles[index])
  }
}

proof fn tree_ceiling_is_no_higher(sweep: Sweep, tree: Tree, level: F64) {
  claim if sweep.box_ceiling(tree.bounds) <= level { sweep.tree_ceiling(tree) <= level }
}

proof fn swept_band_ceiling_covers(sweep: Sweep, band: Band, triangle: Triangle) {
  require sweep.is_valid(), band.is_valid(), band.covers(triangle)

  claim every level: F64 {
    if sweep.band_ceiling(band, 0.0) <= level { not sweep.is_lifted_by_edges(triangle, level) }
  }

  spec furthest = larger(sweep.from.max_abs_component(), sweep.to.max_abs_component())
  spec size = relative_growth * larger(band.magnitude, furthest) + sweep.tip.radius
  if not (sweep.length < 1e-27 or sweep.tip.radius < 1e-12 or size > 3e25) {
    size_is_ample(band.magnitude, sweep.from, sweep.to, sweep.tip.radius)
    edges_are_under_band(sweep, band, triangle, size)
  }
}

spec fn is_small(at: Position, size: F64) -> Bool {
  at.x.abs() <= 0.21 * size and at.y.abs() <= 0.21 * size
}

proof fn size_is_ample(magnitude: F64, from: Position, to: Position, radius: F64) {
  require 0.0 <= magnitude <= 1e25, is_position(from), is_position(to), 1e-12 <= radius <= 1e25

  spec size = relative_growth * larger(
    magnitude,
    larger(from.max_abs_component(), to.max_abs_component()),
  ) + radius
  claim radius <= size and magnitude <= 0.21 * size and is_small(from, size) and is_small(to, size)

  spec most = larger(magnitude, larger(from.max_abs_component(), to.max_abs_component()))
  prove 0.0 <= most <= 1e25
  prove most <= 0.21 * (relative_growth * most + radius)
}

proof fn edges_are_under_band(sweep: Sweep, band: Band, triangle: Triangle, size: F64) {
  require sweep.is_valid(), band.is_valid(), band.covers(triangle), sweep.length >= 1e-27
  require meaning.is_usual(sweep.tip, size), band.magnitude <= 0.21 * size
  require is_small(sweep.from, size), is_small(sweep.to, size)

  spec (from, to) = (band.across.dot(sweep.from), band.across.dot(sweep.to))
  spec distance = distance_apart(band.low, band.high, from, to) - 0.0
  spec ceiling = bands.ceiling_at(band.top, sweep.tip, distance, size)
  spec reach = features.reach_with_margin(sweep.tip, triangle)
  spec (a, b, c) =
    (sweep.relative(triangle.a), sweep.relative(triangle.b), sweep.relative(triangle.c))
  claim sweep.height_on_edge(reach, a, b) <= ceiling
  claim sweep.height_on_edge(reach, b, c) <= ceiling
  claim sweep.height_on_edge(reach, c, a) <= ceiling

  spec way = vec2(sweep.direction.dot(band.across), sweep.direction.cross(band.across))
  spec turned = Band {
    across: way,
    low: band.low - from - 1e-13 * size,
    high: band.high - from + 1e-13 * size,
    top: band.top,
    magnitude: 0.9 * size,
  }

  prove band.magnitude <= size
  prove meaning.is_all_within(triangle, size)
  features.reach_is_near_radius(sweep.tip, triangle, size)
  clamped_direction_is_unit(sweep.from, sweep.to, size)
  prove lengths.is_unit(sweep.direction.x, sweep.direction.y)
  turned_way_is_short(sweep.direction, band.across)
  lines_are_near(
    band.low, band.high, band.top, band.magnitude, band.across, sweep.from, sweep.to, size,
  )
  corner_is_turned(sweep, band, turned, triangle.a, size)
  corner_is_turned(sweep, band, turned, triangle.b, size)
  corner_is_turned(sweep, band, turned, triangle.c, size)
  length_is_turned(sweep.from, sweep.to, sweep.direction, sweep.length, band.across, size)
  distance_is_turned(band.low, band.high, from, to, way.x * sweep.length, size)
  edge_is_under_band(sweep, turned, reach, a, b, distance, size)
  edge_is_under_band(sweep, turned, reach, b, c, distance, size)
  edge_is_under_band(sweep, turned, reach, c, a, distance, size)
}

proof fn clamped_direction_is_unit(from: Position, to: Position, size: F64) {
  spec length = (to - from).length()

  require 1e-12 <= size <= 3e25, is_small(from, size), is_small(to, size), length >= 1e-27

  spec way = ((to - from) / length).map(part => larger(smaller(part, 1.0), -1.0))
  claim lengths.is_unit(way.x, way.y) and length <= 0.9 * size
  claim (way.x * length - (to.x - from.x)).abs() <= 1e-14 * size
  claim (way.y * length - (to.y - from.y)).abs() <= 1e-14 * size

  spec (x, y) = (to.x - from.x, to.y - from.y)
  prove x.abs() <= 0.43 * size and y.abs() <= 0.43 * size
  features.direction_is_unit(x, y, size)
  arithmetic.root_is_at_most(x * x + y * y, 0.8 * size)
  clamping_keeps_unit(x / length, y / length)
  clamping_keeps_span(x / length, x, length, size)
  clamping_keeps_span(y / length, y, length, size)
}

spec fn clamped(part: F64) -> F64 { larger(smaller(part, 1.0), -1.0) }

proof fn clamping_keeps_unit(x: F64, y: F64) {
  require lengths.is_unit(x, y)

  claim lengths.is_unit(clamped(x), clamped(y))
  claim x.abs() <= 1.000000000000002 and y.abs() <= 1.000000000000002

  prove 0.0 <= x * x <= 1.1 and 0.0 <= y * y <= 1.1
  prove x.abs() <= 1.000000000000002 and y.abs() <= 1.000000000000002

  if x.abs() > 1.0 {
    prove x * x >= 1.0
    prove y * y <= 1.0 and y.abs() <= 1.0
    prove 1.0 <= 1.0 + y * y <= x * x + y * y
  } else if y.abs() > 1.0 {
    prove y * y >= 1.0
    prove 1.0 <= x * x + 1.0 <= x * x + y * y
  }
}

proof fn clamping_keeps_span(part: F64, span: F64, length: F64, size: F64) {
  require 1e-12 <= size <= 3e25, part.abs() <= 1.000000000000002, 0.0 <= length <= 0.9 * size
  require span.abs() <= size, (part * length - span).abs() <= 2e-15 * size

  claim (clamped(part) * length - span).abs() <= 1e-14 * size
}

proof fn turned_way_is_short(direction: Position, across: Position) {
  require lengths.is_unit(direction.x, direction.y), lengths.is_unit(across.x, across.y)

  spec (along, aside) = (direction.dot(across), direction.cross(across))
  claim along.abs() <= 1.0000000000001 and aside.abs() <= 1.0000000000001
}

proof fn lines_are_near(
  low: F64,
  high: F64,
  top: F64,
  magnitude: F64,
  across: Position,
  from: Position,
  to: Position,
  size: F64,
) {
  require 1e-12 <= size <= 3e25, 0.0 <= magnitude <= 0.21 * size, -magnitude <= top <= magnitude
  require -3.0 * magnitude - 1e-60 <= low <= high <= 3.0 * magnitude + 1e-60
  require across.x.abs() <= 1.01, across.y.abs() <= 1.01, is_small(from, size), is_small(to, size)

  claim low.abs() <= size and high.abs() <= size and top.abs() <= size and 0.0 <= 0.9 * size <= size
  claim across.dot(from).abs() <= size and across.dot(to).abs() <= size
  claim (low - across.dot(from) - 1e-13 * size).abs() <= 3.0 * size
  claim (high - across.dot(from) + 1e-13 * size).abs() <= 3.0 * size
}

proof fn corner_is_turned(sweep: Sweep, band: Band, turned: Band, corner: Point, size: F64) {
  spec from = band.across.dot(sweep.from)

  require 1e-12 <= size <= 3e25,
    band.has(corner),
    band.magnitude <= 0.21 * size,
    is_small(sweep.from, size)
  require lengths.is_unit(sweep.direction.x, sweep.direction.y),
    lengths.is_unit(band.across.x, band.across.y)
  require band.low.abs() <= size, band.high.abs() <= size, from.abs() <= size
  require identical(turned, Band {
    across: vec2(sweep.direction.dot(band.across), sweep.direction.cross(band.across)),
    low: band.low - from - 1e-13 * size,
    high: band.high - from + 1e-13 * size,
    top: band.top,
    magnitude: 0.9 * size,
  })

  claim turned.has(sweep.relative(corner))

  prove is_small(corner.xy(), size) and corner.z.abs() <= 0.9 * size
  spec offset = corner.xy() - sweep.from
  offset_keeps_projection(band.across, corner.xy(), sweep.from, size)
  turning_keeps_projection(
    sweep.direction.x, sweep.direction.y, band.across.x, band.across.y, offset.x, offset.y, size,
  )
  spec place = turned.across.dot(sweep.relative(corner).xy())
  shift_keeps_range(
    band.low,
    band.high,
    band.across.dot(corner.xy()),
    from,
    band.across.dot(offset),
    place,
    size,
  )
}

proof fn offset_keeps_projection(across: Position, at: Position, from: Position, size: F64) {
  require 1e-12 <= size <= 3e25, across.x.abs() <= 1.01, across.y.abs() <= 1.01
  require is_small(at, size), is_small(from, size)

  claim (at.x - from.x).abs() <= 0.43 * size and (at.y - from.y).abs() <= 0.43 * size
  claim across.dot(at - from).abs() <= size
  claim (across.dot(at) - across.dot(from) - across.dot(at - from)).abs() <= 1e-14 * size
}

proof fn turning_keeps_projection(cos: F64, sin: F64, u: F64, v: F64, x: F64, y: F64, size: F64) {
  require 1e-12 <= size <= 3e25, lengths.is_unit(cos, sin), u.abs() <= 1.01, v.abs() <= 1.01
  require x.abs() <= 0.43 * size, y.abs() <= 0.43 * size

  spec (along, aside) = (cos * x + sin * y, cos * y - sin * x)
  spec place = (cos * u + sin * v) * along + (cos * v - sin * u) * aside
  claim along.abs() <= 0.9 * size and aside.abs() <= 0.9 * size and place.abs() <= 4.0 * size
  claim (place - (u * x + v * y)).abs() <= 2e-14 * size
}

proof fn shift_keeps_range(
  low: F64,
  high: F64,
  inside: F64,
  from: F64,
  apart: F64,
  place: F64,
  size: F64,
) {
  require 1e-12 <= size <= 3e25, low.abs() <= size, high.abs() <= size, from.abs() <= size
  require low <= inside <= high, apart.abs() <= size, place.abs() <= 4.0 * size
  require (inside - from - apart).abs() <= 1e-14 * size, (place - apart).abs() <= 2e-14 * size

  claim low - from - 1e-13 * size <= place <= high - from + 1e-13 * size

  prove low - from <= inside - from <= high - from
  prove (inside - from).abs() <= 2.1 * size

  arithmetic.is_near(inside - from, apart, 1e-14 * size, size)
  arithmetic.is_near(place, apart, 2e-14 * size, size)
  prove inside - from - 1e-13 * size <= place <= inside - from + 1e-13 * size
  prove low - from - 1e-13 * size <= inside - from - 1e-13 * size
  prove inside - from + 1e-13 * size <= high - from + 1e-13 * size
}

proof fn length_is_turned(
  from: Position,
  to: Position,
  way: Position,
  length: F64,
  across: Position,
  size: F64,
) {
  require 1e-12 <= size <= 3e25,
    is_small(from, size),
    is_small(to, size),
    0.0 <= length <= 0.9 * size
  require way.x.abs() <= 1.01, way.y.abs() <= 1.01, across.x.abs() <= 1.01, across.y.abs() <= 1.01
  require (way.x * length - (to.x - from.x)).abs() <= 1e-14 * size
  require (way.y * length - (to.y - from.y)).abs() <= 1e-14 * size

  spec shift = way.dot(across) * length
  claim shift.abs() <= 2.0 * size
    and (shift - (across.dot(to) - across.dot(from))).abs() <= 5e-14 * size

  spec (x, y) = (way.x * length - (to.x - from.x), way.y * length - (to.y - from.y))
  spec miss = shift - (across.dot(to) - across.dot(from))
  prove (across.x * x).abs() <= 1.1e-14 * size and (across.y * y).abs() <= 1.1e-14 * size
  prove (miss - (across.x * x + across.y * y)).abs() <= 1e-14 * size
  prove miss.abs() <= 5.0 * size
  turned_misses_add_up(miss, across.x * x, across.y * y, size)
}

proof fn turned_misses_add_up(miss: F64, a: F64, b: F64, size: F64) {
  require 1e-12 <= size <= 3e25, a.abs() <= 1.1e-14 * size, b.abs() <= 1.1e-14 * size
  require miss.abs() <= 5.0 * size, (miss - (a + b)).abs() <= 1e-14 * size

  claim miss.abs() <= 5e-14 * size
}

// The lines of a band that has been flattened along a sweep, which takes the tip `shift` across it.
spec fn flat_low(low: F64, shift: F64, size: F64) -> F64 { low - larger(shift, 0.0) - 1e-13 * size }

spec fn flat_high(high: F64, shift: F64, size: F64) -> F64 {
  high - smaller(shift, 0.0) + 1e-13 * size
}

spec fn is_no_further(distance: F64, low: F64, high: F64, shift: F64, size: F64) -> Bool {
  distance.abs() <= 20.0 * size
    and distance <= larger(
      larger(flat_low(low, shift, size), -flat_high(high, shift, size)) + 5e-13 * size,
      0.0,
    )
}

proof fn distance_is_turned(low: F64, high: F64, from: F64, to: F64, shift: F64, size: F64) {
  require 1e-12 <= size <= 3e25,
    low.abs() <= size,
    high.abs() <= size,
    from.abs() <= size,
    to.abs() <= size
  require shift.abs() <= 2.0 * size, (shift - (to - from)).abs() <= 5e-14 * size

  spec (near, far) = (low - from - 1e-13 * size, high - from + 1e-13 * size)
  claim is_no_further(distance_apart(low, high, from, to) - 0.0, near, far, shift, size)

  arithmetic.is_near(shift, to - from, 5e-14 * size, size)
  spec (ahead, behind) = (larger(shift, 0.0), smaller(shift, 0.0))
  ends_follow_shift(from, to, shift, size)
  low_gap_is_kept(low, from, larger(from, to), ahead, size)
  high_gap_is_kept(high, from, smaller(from, to), behind, size)
  spec (below, above) = (flat_low(near, shift, size), -flat_high(far, shift, size))
  prove below + 5e-13 * size <= larger(below, above) + 5e-13 * size
  prove above + 5e-13 * size <= larger(below, above) + 5e-13 * size
  prove (low - larger(from, to)).abs() <= 20.0 * size
    and (smaller(from, to) - high).abs() <= 20.0 * size
}

proof fn ends_follow_shift(from: F64, to: F64, shift: F64, size: F64) {
  require 1e-12 <= size <= 3e25, from.abs() <= size, to.abs() <= size, shift.abs() <= 2.0 * size
  require to - from - 5e-14 * size - 2e-15 * size
    <= shift
    <= to - from + 5e-14 * size + 2e-15 * size

  claim from + larger(shift, 0.0) - 6e-14 * size <= larger(from, to)
  claim smaller(from, to) <= from + smaller(shift, 0.0) + 6e-14 * size

  prove from + shift - 6e-14 * size <= to <= from + shift + 6e-14 * size
  prove from + 0.0 - 6e-14 * size <= from <= from + 0.0 + 6e-14 * size
}

proof fn low_gap_is_kept(low: F64, from: F64, most: F64, ahead: F64, size: F64) {
  require 1e-12 <= size <= 3e25, low.abs() <= size, from.abs() <= size, most.abs() <= size
  require ahead.abs() <= 2.0 * size, from + ahead - 6e-14 * size <= most

  claim low - most <= low - from - 1e-13 * size - ahead - 1e-13 * size + 5e-13 * size
}

proof fn high_gap_is_kept(high: F64, from: F64, least: F64, behind: F64, size: F64) {
  require 1e-12 <= size <= 3e25, high.abs() <= size, from.abs() <= size, least.abs() <= size
  require behind.abs() <= 2.0 * size, least <= from + behind + 6e-14 * size

  claim least - high <= -(high - from + 1e-13 * size - behind + 1e-13 * size) + 5e-13 * size
}

proof fn edge_is_under_band(
  sweep: Sweep,
  band: Band,
  reach: F64,
  one: Point,
  other: Point,
  distance: F64,
  size: F64,
) {
  spec shift = band.across.x * sweep.length

  require meaning.is_usual(sweep.tip, size),
    sweep.tip.radius <= reach <= sweep.tip.radius + 3e-14 * size
  require band.is_usual(size), band.magnitude == 0.9 * size, band.has(one), band.has(other)
  require band.low.abs() <= 3.0 * size,
    band.high.abs() <= 3.0 * size,
    band.across.y.abs() <= 1.0000000000001
  require 0.0 <= sweep.length <= 0.9 * size, shift.abs() <= 2.0 * size
  require is_no_further(distance, band.low, band.high, shift, size)

  claim sweep.height_on_edge(reach, one, other)
    <= bands.ceiling_at(band.top, sweep.tip, distance, size)

  spec (back, front) = if one.x <= other.x { (one, other) } else { (other, one) }
  bands.ceiling_is_a_number(band.top, sweep.tip, distance, size)
  if not (front.x < 0.0 or back.x > sweep.length) {
    spec start = if back.x < 0.0 { at_x(back, front, 0.0) } else { back }
    spec end = if front.x > sweep.length { at_x(back, front, sweep.length) } else { front }
    spec flat = Band {
      ..band,
      across: vec2(0.0, band.across.y),
      low: flat_low(band.low, shift, size),
      high: flat_high(band.high, shift, size),
    }

    end_is_held(band, back, front, back.x < 0.0, 0.0, back, sweep.length, size)
    end_is_held(band, back, front, front.x > sweep.length, sweep.length, front, sweep.length, size)
    end_is_flattened(band, flat, start, sweep.length, size)

    // The other end is flattened in the same way.
    end_is_flattened(band, flat, end, sweep.length, size)
    features.segment_is_under_band(
      flat,
      sweep.tip,
      reach,
      vec3(0.0, start.y, start.z),
      vec3(0.0, end.y, end.z),
      distance,
      size,
    )
  }
}

// An edge ends where it's cut off at `x`, or else at its own corner.
proof fn end_is_held(
  band: Band,
  back: Point,
  front: Point,
  is_cut: Bool,
  x: F64,
  corner: Point,
  length: F64,
  size: F64,
) {
  require band.is_usual(size),
    band.has(back),
    band.has(front),
    band.has(corner),
    0.0 <= length <= size
  require if is_cut {
    back.x <= x <= front.x and back.x != front.x and 0.0 <= x <= length
  } else {
    0.0 <= corner.x <= length
  }

  spec end = if is_cut { at_x(back, front, x) } else { corner }
  claim band.holds(end, 1e-12 * size) and -4e-14 * size <= end.x <= length + 4e-14 * size

  bands.corner_is_held(band, back, 0.0, size)
  bands.corner_is_held(band, front, 0.0, size)
  bands.corner_is_held(band, corner, 1e-12 * size, size)
  if is_cut {
    features.crossing_is_between(back, front, x, size)
    bands.between_is_held(band, end, back, front, 0.0, 1e-12 * size, size)
    prove end.x.abs() <= 2.0 * size
    cut_is_on_move(end.x, x, length, size)
  }
}

proof fn cut_is_on_move(end: F64, x: F64, length: F64, size: F64) {
  require 1e-12 <= size <= 3e25, 0.0 <= x <= length <= size
  require end.abs() <= 2.0 * size, (end - x).abs() <= 3e-14 * size

  claim -4e-14 * size <= end <= length + 4e-14 * size
}

proof fn end_is_flattened(band: Band, flat: Band, end: Point, length: F64, size: F64) {
  spec shift = band.across.x * length

  require band.is_usual(size), band.magnitude == 0.9 * size, band.holds(end, 1e-12 * size)
  require band.low.abs() <= 3.0 * size, band.high.abs() <= 3.0 * size, shift.abs() <= 2.0 * size
  require 0.0 <= length <= 0.9 * size, -4e-14 * size <= end.x <= length + 4e-14 * size
  require identical(flat, Band {
    ..band,
    across: vec2(0.0, band.across.y),
    low: flat_low(band.low, shift, size),
    high: flat_high(band.high, shift, size),
  })

  spec point = vec3(0.0, end.y, end.z)
  claim flat.is_usual(size) and flat.holds(point, 2e-12 * size) and is_within(point, size)

  spec (u, v) = (band.across.x, band.across.y)
  bands.holds_more(band, end, 1e-12 * size, 2e-12 * size, size)
  prove end.y.abs() <= size and end.z.abs() <= size
  shift_covers(u, end.x, length, size)
  prove (v * end.y).abs() <= 2.0 * size
  flattening_keeps_range(band.low, band.high, u * end.x, v * end.y, shift, size)
}

proof fn shift_covers(u: F64, x: F64, length: F64, size: F64) {
  require 1e-12 <= size <= 3e25, u.abs() <= 1.01, 0.0 <= length <= 0.9 * size
  require -4e-14 * size <= x <= length + 4e-14 * size

  claim smaller(u * length, 0.0) - 5e-14 * size
      <= u * x
      <= larger(u * length, 0.0) + 5e-14 * size by {
    cases u >= 0.0
  }
}

proof fn flattening_keeps_range(
  low: F64,
  high: F64,
  along: F64,
  aside: F64,
  shift: F64,
  size: F64,
) {
  require 1e-12 <= size <= 3e25, low.abs() <= 3.0 * size, high.abs() <= 3.0 * size
  require shift.abs() <= 2.0 * size, aside.abs() <= 2.0 * size
  require smaller(shift, 0.0) - 5e-14 * size <= along <= larger(shift, 0.0) + 5e-14 * size
  require low - 1e-12 * size <= along + aside <= high + 1e-12 * size

  spec (near, far) = (flat_low(low, shift, size), flat_high(high, shift, size))
  claim near.abs() <= 6.0 * size and far.abs() <= 6.0 * size
  claim near - 2e-12 * size <= 0.0 * 0.0 + aside <= far + 2e-12 * size

  spec (ahead, behind) = (larger(shift, 0.0), smaller(shift, 0.0))
  side_is_in_range(low, high, along, aside, ahead, behind, size)
}

proof fn side_is_in_range(
  low: F64,
  high: F64,
  along: F64,
  aside: F64,
  ahead: F64,
  behind: F64,
  size: F64,
) {
  require 1e-12 <= size <= 3e25, low.abs() <= 3.0 * size, high.abs() <= 3.0 * size
  require ahead.abs() <= 2.0 * size, behind.abs() <= 2.0 * size, aside.abs() <= 2.0 * size
  require behind - 5e-14 * size <= along <= ahead + 5e-14 * size
  require low - 1e-12 * size <= along + aside <= high + 1e-12 * size

  claim low - ahead - 1e-13 * size - 2e-12 * size <= 0.0 * 0.0 + aside
  claim 0.0 * 0.0 + aside <= high - behind + 1e-13 * size + 2e-12 * size

  prove along.abs() <= 2.1 * size
  prove low - ahead - 1.1e-12 * size <= aside <= high - behind + 1.1e-12 * size
}
