// A box's ceiling for a moving tip covers every triangle in it. sweep_under_band.stet adds bands.

part of sweep

spec fn Sweep.is_valid(self) -> Bool {
  is_position(@from)
    and is_position(@to)
    and -1.0 <= @direction.x <= 1.0
    and -1.0 <= @direction.y <= 1.0
    and identical(@length, (@to - @from).length())
    and identical(@direction, Sweep.new(@tip, @from, @to).direction)
}

proof fn swept_box_ceiling_covers(sweep: Sweep, tree: Tree, triangles: [Triangle], index: Int) {
  require sweep.is_valid(), tree.fits(triangles), 0 <= index < triangles.size

  claim if tree.has(index) {
    sweep.box_ceiling(Bounds.of(triangles[index])) <= sweep.box_ceiling(tree.bounds)
  }

  if tree.halves is some(halves) {
    swept_box_ceiling_covers(sweep, halves.one, triangles, index)
    swept_box_ceiling_covers(sweep, halves.other, triangles, index)
    swept_outer_ceiling_is_no_lower(sweep, tree.bounds, halves.one.bounds)
    swept_outer_ceiling_is_no_lower(sweep, tree.bounds, halves.other.bounds)
  }
}

proof fn swept_outer_ceiling_is_no_lower(sweep: Sweep, outer: Bounds, inner: Bounds) {
  require sweep.is_valid(), outer.is_valid(), inner.is_valid(), outer.covers(inner)

  claim sweep.box_ceiling(inner) <= sweep.box_ceiling(outer)

  spec x1 = distance_apart(outer.west, outer.east, sweep.from.x, sweep.to.x)
  spec x2 = distance_apart(inner.west, inner.east, sweep.from.x, sweep.to.x)
  spec y1 = distance_apart(outer.south, outer.north, sweep.from.y, sweep.to.y)
  spec y2 = distance_apart(inner.south, inner.north, sweep.from.y, sweep.to.y)
  spec aside1 = sweep.distance_aside(outer)
  spec aside2 = sweep.distance_aside(inner)
  wider_is_nearer(outer.west, outer.east, inner.west, inner.east, sweep.from.x, sweep.to.x)
  wider_is_nearer(outer.south, outer.north, inner.south, inner.north, sweep.from.y, sweep.to.y)
  outer_is_less_aside(sweep, outer, inner)
  arithmetic.square_rises(x1, x2)
  arithmetic.square_rises(y1, y2)
  arithmetic.square_rises(aside1, aside2)
  arithmetic.sum_rises(x1 * x1, x2 * x2, y1 * y1, y2 * y2)
  boxes.nearer_is_no_lower(
    outer,
    inner,
    sweep.tip,
    larger(x1 * x1 + y1 * y1, aside1 * aside1),
    larger(x2 * x2 + y2 * y2, aside2 * aside2),
  )
}

proof fn wider_is_nearer(low: F64, high: F64, inner_low: F64, inner_high: F64, from: F64, to: F64) {
  require -1.1e25 <= low <= inner_low <= 1.1e25, -1.1e25 <= inner_high <= high <= 1.1e25
  require -1e25 <= from <= 1e25, -1e25 <= to <= 1e25

  claim 0.0
    <= distance_apart(low, high, from, to)
    <= distance_apart(inner_low, inner_high, from, to)
    <= 3e25

  arithmetic.difference_rises(low, inner_low, larger(from, to), larger(from, to))
  arithmetic.difference_rises(smaller(from, to), smaller(from, to), inner_high, high)
}

proof fn outer_is_less_aside(sweep: Sweep, outer: Bounds, inner: Bounds) {
  require sweep.is_valid(), outer.is_valid(), inner.is_valid(), outer.covers(inner)

  claim 0.0 <= sweep.distance_aside(outer) <= sweep.distance_aside(inner) <= 7e25

  spec (from, direction) = (sweep.from, sweep.direction)
  spec y1 = scaled_range(outer.south - from.y, outer.north - from.y, direction.x)
  spec y2 = scaled_range(inner.south - from.y, inner.north - from.y, direction.x)
  spec x1 = scaled_range(outer.west - from.x, outer.east - from.x, direction.y)
  spec x2 = scaled_range(inner.west - from.x, inner.east - from.x, direction.y)
  range_still_covers(outer.south, outer.north, inner.south, inner.north, from.y, direction.x)
  range_still_covers(outer.west, outer.east, inner.west, inner.east, from.x, direction.y)
  arithmetic.difference_rises(y1.0, y2.0, x2.1, x1.1)
  arithmetic.difference_rises(x1.0, x2.0, y2.1, y1.1)
}

proof fn range_still_covers(
  low: F64,
  high: F64,
  inner_low: F64,
  inner_high: F64,
  from: F64,
  factor: F64,
) {
  require -1.1e25 <= low <= inner_low <= 1.1e25, -1.1e25 <= inner_high <= high <= 1.1e25
  require -1e25 <= from <= 1e25, -1.0 <= factor <= 1.0

  spec outer = scaled_range(low - from, high - from, factor)
  spec inner = scaled_range(inner_low - from, inner_high - from, factor)
  claim -3e25 <= outer.0 <= inner.0 <= 3e25 and -3e25 <= inner.1 <= outer.1 <= 3e25

  arithmetic.scaling_keeps_order(low, inner_low, from, factor)
  arithmetic.scaling_keeps_order(inner_high, high, from, factor)
}
