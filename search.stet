// Finds the triangle that holds a tip highest.

import ./bounds { Bounds }
import ./features
import ./geometry { Position, Triangle, smaller }
import ./tip { Tip }
import ./tree { Tree }

pub data Hold { triangle: Size, height: F64 }

// The height at which the tip rests on one triangle, or minus infinity if it passes by.
//
// Rounding could put that a hair above the ceiling of the triangle's box. Whether the search saw it
// would then depend on the other triangles, and adding one could lower a height. So it's capped.
pub fn height_on(tip: Tip, at: Position, triangle: Triangle) -> F64 {
  smaller(features.height(tip, at, triangle), Bounds.of(triangle).ceiling(tip, at))
}

data Query { tip: Tip, at: Position, tolerance: F64 }

type Search {
  // The highest hold so far.
  best: Hold = Hold { triangle: 0, height: -F64.infinity() },
  // Anything lower than this can't tie.
  level: F64 = F64.min_value(),
  // Each hold that was the best, or tied with it, when it was found.
  contenders: List<Hold> = [],
}

// Returns the greatest height, with the first triangle that's within `tolerance` of it.
pub fn highest(tree: Tree, triangles: [Triangle], tip: Tip, at: Position, tolerance: F64) -> Hold? {
  var search = Search {}
  search.visit(triangles, Query { tip, at, tolerance }, tree, tree.bounds.ceiling(tip, at))
  if search.contenders.is_empty() { return none }

  var first = search.best.triangle
  for hold in search.contenders {
    if hold.height >= search.level and hold.triangle < first { first = hold.triangle }
  }

  Hold { triangle: first, height: search.best.height }
}

fn Search.visit(edit self, triangles: [Triangle], query: Query, tree: Tree, ceiling: F64) {
  if ceiling < @level { return }

  // Without this, a flat tip on a level floor would try every triangle beneath it.
  if ceiling <= @best.height and tree.first >= @best.triangle { return }

  halves = tree.halves else {
    height = smaller(features.height(query.tip, query.at, triangles[tree.first]), ceiling)
    @offer(Hold { triangle: tree.first, height }, query.tolerance)
    return
  }

  // The more promising half goes first, so that it may rule out the other.
  one = halves.one.bounds.ceiling(query.tip, query.at)
  other = halves.other.bounds.ceiling(query.tip, query.at)
  if one > other or (one == other and halves.one.first < halves.other.first) {
    @visit(triangles, query, halves.one, one)
    @visit(triangles, query, halves.other, other)
  } else {
    @visit(triangles, query, halves.other, other)
    @visit(triangles, query, halves.one, one)
  }
}

fn Search.offer(edit self, hold: Hold, tolerance: F64) {
  if hold.height < @level { return }

  @contenders.push(hold)
  if hold.height > @best.height
      or (hold.height == @best.height and hold.triangle < @best.triangle) {
    @best = hold
    @level = hold.height - tolerance
  }
}
