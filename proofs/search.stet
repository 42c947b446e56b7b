// What a drop's search keeps true, and why a tree's ceiling covers every triangle in it.

part of search

spec fn is_true_hold(triangles: [Triangle], query: Query, hold: Hold) -> Bool {
  hold.triangle < triangles.size
    and hold.height == height_on(query.tip, query.at, triangles[hold.triangle])
}

// The contenders are real, and the best is the highest of them, if there are any.
spec fn Search.is_sound(self, triangles: [Triangle], query: Query) -> Bool {
  (every hold in @contenders {
    is_true_hold(triangles, query, hold) and -F64.infinity() < hold.height <= @best.height
  }) and (@best.height == -F64.infinity() or any hold in @contenders { hold == @best })
}

// The triangle can't change the answer: it's out of reach, it's too low to tie, or a contender is
// at least as high and no later. Or else it's no higher than the best, and is known to be untried.
spec fn Search.accounts_for(self, triangles: [Triangle], query: Query, index: Int) -> Bool {
  triangle = triangles.get(index) else return false
  height = height_on(query.tip, query.at, triangle)
  height == -F64.infinity()
    or height < @best.height - query.margin
    or (height <= @best.height and @untried <= index)
    or any hold in @contenders { hold.triangle <= index and hold.height >= height }
}

proof fn box_ceiling_covers(tree: Tree, triangles: [Triangle], query: Query, index: Int) {
  require is_position(query.at), tree.fits(triangles), 0 <= index < triangles.size

  claim if tree.has(index) {
    index >= tree.first
      and height_on(query.tip, query.at, triangles[index])
        <= tree.bounds.ceiling(query.tip, query.at)
  }

  if tree.halves is some(halves) {
    box_ceiling_covers(halves.one, triangles, query, index)
    box_ceiling_covers(halves.other, triangles, query, index)

    // A fork's box covers each half's, so its ceiling is no lower.
    boxes.outer_ceiling_is_no_lower(tree.bounds, halves.one.bounds, query.tip, query.at)

    // The same goes for the other half.
    boxes.outer_ceiling_is_no_lower(tree.bounds, halves.other.bounds, query.tip, query.at)
  } else {
    boxes.outer_ceiling_is_no_lower(tree.bounds, tree.bounds, query.tip, query.at)
  }
}

// The same with the tree's band, which needn't be inside its parent's.
proof fn tree_ceiling_covers(tree: Tree, triangles: [Triangle], query: Query, index: Int) {
  require is_position(query.at), tree.fits(triangles), 0 <= index < triangles.size

  claim if tree.has(index) {
    index >= tree.first
      and height_on(query.tip, query.at, triangles[index]) <= tree.ceiling(query.tip, query.at)
  }

  box_ceiling_covers(tree, triangles, query, index)
  if tree.has(index) and tree.band is some(band) {
    band_ceiling_covers(band, triangles[index], query.tip, query.at)
  }
}

proof fn band_ceiling_covers(band: Band, triangle: Triangle, tip: Tip, at: Position) {
  require is_position(at), band.is_valid(), band.covers(triangle)

  claim height_on(tip, at, triangle) <= band.ceiling(tip, at)

  spec size = band.magnitude + tip.radius
  prove band.magnitude <= size and 1e-25 <= tip.radius <= size <= 3e25
  boxes.box_is_valid(triangle)
  boxes.ceiling_is_in_range(Bounds.of(triangle), tip, at)
  if Bounds.of(triangle).ceiling(tip, at) != -F64.infinity() {
    boxes.box_is_snug(triangle, size)
    boxes.reached_box_is_near(Bounds.of(triangle), tip, at, size)
    features.height_is_under_band(band, triangle, tip, at)
  } else if tip.radius >= 1e-12 {
    spec place = band.across.dot(at)
    bands.ceiling_is_a_number(band.top, tip, larger(band.low - place, place - band.high), size)
  }
}

proof fn level_rises(low: F64, high: F64, margin: Margin) {
  require low <= high
  claim low - margin <= high - margin
}

proof fn level_is_no_higher(height: F64, margin: Margin) {
  require not height.is_nan()
  claim height - margin <= height
}

proof fn level_is_finite(height: F64, margin: Margin) {
  require height > -F64.infinity()
  claim height - margin > -F64.infinity()

  prove -F64.max_value() - margin >= -F64.max_value() - 1e25
}
