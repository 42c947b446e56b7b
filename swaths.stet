// Finds how high a tip is held anywhere on a short line across its way.
//
// A pass that keeps to a machine's steps strays a little from its leg. It's planned to clear the
// model all over the swath that it may stray in, so that any move inside that is safe.

part of sweep

// The greatest height from one position to the other, and a triangle that has exactly that.
pub fn highest_across(
  tree: Tree,
  triangles: [Triangle],
  tip: Tip,
  from: Position,
  to: Position,
) -> Hold? {
  sweep = Sweep.new(tip, from, to)
  nothing = Hold { triangle: 0, height: -F64.infinity() }
  found = sweep.highest(tree, triangles, sweep.tree_ceiling(tree), nothing)
  if found.height > nothing.height { found } else { none }
}

// The same for one triangle, or minus infinity if the tip passes it by.
pub fn height_across(tip: Tip, from: Position, to: Position, triangle: Triangle) -> F64 {
  Sweep.new(tip, from, to).height_on(triangle)
}

// The higher of `known` and the highest hold in the tree.
fn Sweep.highest(self, tree: Tree, triangles: [Triangle], ceiling: F64, known: Hold) -> Hold {
  if ceiling <= known.height { return known }

  halves = tree.halves else {
    height = @height_on(triangles[tree.first])
    return if height > known.height { Hold { triangle: tree.first, height } } else { known }
  }

  // The more promising half goes first, so that it may rule out the other.
  (one, other) = (@tree_ceiling(halves.one), @tree_ceiling(halves.other))
  if one > other {
    @highest(halves.other, triangles, other, @highest(halves.one, triangles, one, known))
  } else {
    @highest(halves.one, triangles, one, @highest(halves.other, triangles, other, known))
  }
}

fn Sweep.height_on(self, triangle: Triangle) -> F64 {
  (a, b, c) = (@relative(triangle.a), @relative(triangle.b), @relative(triangle.c))
  reach = features.reach_with_margin(@tip, triangle)
  var highest = larger(
    @height_on_edge(reach, a, b),
    larger(@height_on_edge(reach, b, c), @height_on_edge(reach, c, a)),
  )

  // An end of the line only matters if some of the triangle is beyond it.
  if smaller(a.x, smaller(b.x, c.x)) <= 0.0 {
    highest = larger(features.height(@tip, @from, triangle), highest)
  }

  if larger(a.x, larger(b.x, c.x)) >= @length {
    highest = larger(features.height(@tip, @to, triangle), highest)
  }

  highest
}
