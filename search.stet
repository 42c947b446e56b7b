// Finds the triangle that holds a tip highest.

part proofs/search

import ./bands { Band }
import ./bounds as boxes { Bounds }
import ./features
import ./geometry { Position, Triangle, is_position, larger, max_length, smaller }
import ./tip { Tip }
import ./tree { Tree }

pub data Hold { triangle: Size, height: F64 }

// The height at which the tip rests on one triangle, or minus infinity if it passes by.
//
// Rounding could put that a hair above the ceiling of the triangle's box. Whether the search saw it
// would then depend on the other triangles, and adding one could lower a height. So it's capped.
pub fn height_on(tip: Tip, at: Position, triangle: Triangle) -> F64 {
  smaller(features.height(tip, at, triangle), Bounds.of(triangle).ceiling(tip, at))
}

// Whether `found` has the greatest height of any triangle, and names the first that ties with it.
pub spec fn is_highest(
  found: Hold?,
  triangles: [Triangle],
  tip: Tip,
  at: Position,
  margin: F64,
) -> Bool {
  hold = found
    else return every triangle in triangles { height_on(tip, at, triangle) == -F64.infinity() }

  (any triangle in triangles { height_on(tip, at, triangle) == hold.height })
    and (every triangle in triangles { height_on(tip, at, triangle) <= hold.height })
    and hold.triangle < triangles.size
    and ties(height_on(tip, at, triangles[hold.triangle]), hold.height, margin)
    and every index in 0..hold.triangle {
      not ties(height_on(tip, at, triangles[index]), hold.height, margin)
    }
}

spec fn ties(height: F64, top: F64, margin: F64) -> Bool {
  height > -F64.infinity() and height >= top - margin
}

pub type Margin = F64 where 0.0 <= it <= max_length

data Query { tip: Tip, at: Position, margin: Margin }

type Search {
  // The highest hold so far.
  best: Hold = Hold { triangle: 0, height: -F64.infinity() },
  // Each hold that was the best, or tied with it, when it was found.
  contenders: List<Hold> = [],
  // The first triangle of all the trees that were put off.
  untried: Int = Int.max_value(),
}

// Returns the greatest height, with the first triangle that's within `margin` of it.
pub fn highest(tree: Tree, triangles: [Triangle], tip: Tip, at: Position, margin: Margin) -> Hold? {
  proved require is_position(at), tree.fits(triangles)
  proved require every index in 0..triangles.size { tree.has(index) }

  claim is_highest(result, triangles, tip, at, margin)

  query = Query { tip, at, margin }
  var search = Search {}
  search.visit(triangles, query, tree, tree.ceiling(tip, at))
  prove every index in 0..triangles.size {
    height_on(tip, at, triangles[index]) <= search.best.height
  } by {
    level_is_no_higher(search.best.height, margin)
  }

  if search.best.height == -F64.infinity() { return none }

  var first = search.best.triangle
  for done, hold in search.contenders {
    invariant every seen in search.contenders[..done] {
      if seen.height >= search.level(query) { first <= seen.triangle }
    }

    if hold.height >= search.level(query) and hold.triangle < first { first = hold.triangle }
  }

  // A tree that was put off may have an earlier triangle that ties.
  if search.untried < first {
    proof level_is_finite(search.best.height, margin)
    first = first_at(tree, triangles, query, search.level(query), first)
  }

  Hold { triangle: first, height: search.best.height }
}

// Anything lower than this can't tie.
fn Search.level(self, query: Query) -> F64 { @best.height - query.margin }

// What becomes of a tree in the search for the greatest height.
type Fate = opened | put_off | dropped

inline fn Search.fate_of(self, tree: Tree, ceiling: F64, query: Query) -> Fate {
  if ceiling < @best.height {
    // It can't be the highest. If it could tie, that's looked into once the height is known. On a
    // floor that's level but for rounding, opening it now would try every triangle beneath the tip.
    if ceiling >= @level(query) { :put_off } else { :dropped }
  } else if ceiling <= @best.height and tree.first >= @best.triangle {
    // At most it equals the best, whose triangle comes first. This also drops what's out of reach
    // before anything is found, since the best starts as triangle 0 at minus infinity.
    :dropped
  } else {
    // It could be higher than the best, or exactly as high with an earlier triangle. On a floor
    // that's exactly level, that leads straight to the first, with no second search.
    :opened
  }
}

fn Search.visit(edit self, triangles: [Triangle], query: Query, tree: Tree, ceiling: F64) {
  proved require is_position(query.at), tree.fits(triangles), @is_sound(triangles, query)
  proved require identical(ceiling, tree.ceiling(query.tip, query.at))

  claim @is_sound(triangles, query)
  claim every index in 0..triangles.size {
    if tree.has(index) or (old self).accounts_for(triangles, query, index) {
      @accounts_for(triangles, query, index)
    }
  }

  fate = @fate_of(tree, ceiling, query)
  if fate != :opened {
    prove every index in 0..triangles.size {
      if tree.has(index) {
        index >= tree.first and height_on(query.tip, query.at, triangles[index]) <= ceiling
      }
    } by {
      tree_ceiling_covers(tree, triangles, query, index)
    }

    if fate == :put_off { @untried = min(tree.first, @untried) }
    return
  }

  halves = tree.halves else {
    // This is `height_on`, with the ceiling that's already known.
    proof tree_ceiling_covers(tree, triangles, query, tree.first)
    height = smaller(features.height(query.tip, query.at, triangles[tree.first]), ceiling)
    @offer(triangles, query, Hold { triangle: tree.first, height })
    return
  }

  // The more promising half goes first, so that it may rule out the other.
  one = halves.one.ceiling(query.tip, query.at)
  other = halves.other.ceiling(query.tip, query.at)
  if one > other or (one == other and halves.one.first < halves.other.first) {
    @visit(triangles, query, halves.one, one)
    @visit(triangles, query, halves.other, other)
  } else {
    @visit(triangles, query, halves.other, other)
    @visit(triangles, query, halves.one, one)
  }
}

fn Search.offer(edit self, triangles: [Triangle], query: Query, hold: Hold) {
  proved require @is_sound(triangles, query), is_true_hold(triangles, query, hold)

  claim @is_sound(triangles, query)
  claim every index in 0..triangles.size {
    if index == hold.triangle or (old self).accounts_for(triangles, query, index) {
      @accounts_for(triangles, query, index)
    }
  }

  if hold.height < @level(query) or hold.height == -F64.infinity() { return }

  @contenders.push(hold)
  if hold.height > @best.height
      or (hold.height == @best.height and hold.triangle < @best.triangle) {
    proof level_rises(@best.height, hold.height, query.margin)
    @best = hold
  }
}

// The lower of `known` and the first of the tree's triangles that holds the tip at `level` or
// above.
fn first_at(tree: Tree, triangles: [Triangle], query: Query, level: F64, known: Size) -> Size {
  proved require is_position(query.at), tree.fits(triangles), known < triangles.size
  proved require height_on(query.tip, query.at, triangles[known]) >= level

  claim result <= known and height_on(query.tip, query.at, triangles[result]) >= level
  claim every index in 0..result {
    if tree.has(index) {
      not height_on(query.tip, query.at, triangles[index]) >= level
    }
  }

  if tree.first >= known or tree.ceiling(query.tip, query.at) < level {
    prove every index in 0..known {
      if tree.has(index) {
        not height_on(query.tip, query.at, triangles[index]) >= level
      }
    } by {
      tree_ceiling_covers(tree, triangles, query, index)
    }

    return known
  }

  halves = tree.halves else {
    return if height_on(query.tip, query.at, triangles[tree.first]) >= level {
      tree.first
    } else {
      known
    }
  }

  // The half with the first triangle goes first, so that it may rule out the other.
  if halves.one.first < halves.other.first {
    so_far = first_at(halves.one, triangles, query, level, known)
    first_at(halves.other, triangles, query, level, so_far)
  } else {
    so_far = first_at(halves.other, triangles, query, level, known)
    first_at(halves.one, triangles, query, level, so_far)
  }
}
