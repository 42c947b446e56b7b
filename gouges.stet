// Measures how deep a straight move would go into the model. It may climb or fall on the way.
//
// Seen from the moving tip, a triangle slides backward and fills a prism. The tip clears the
// triangle all the way if it clears that prism standing still, so the same solvers apply.

part of sweep

// A move from `start` to `end`, which are places of the tip's lowest point. It may be shifted by
// up to `half_width` to either side. `sweep` is the same move as seen from above.
type Stroke { sweep: Sweep, start: Point, end: Point, margin: F64, half_width: F64 }

// How far the move has to be raised to clear every triangle, given that it does at both ends. The
// search stops early once it finds more than `enough`.
//
// `margin` is a distance that covers the rounding of every coordinate, and is less than the radius.
// The tip is taken to be that much narrower, so that rounding can't find a gouge all along a wall
// where drops find none.
//
// With a `half_width`, that's for the worst of the moves that are up to that far to either side.
// All of their ends have to be clear.
pub fn gouge(
  tree: Tree,
  triangles: [Triangle],
  tip: Tip,
  start: Point,
  end: Point,
  margin: F64,
  enough: F64,
  half_width: F64 = 0.0,
) -> F64 {
  // All of such a move is within the margin of its lower end, or above it.
  if (end - start).xy().length() <= margin { return 0.0 }

  stroke = Stroke { sweep: Sweep.new(tip, start.xy(), end.xy()), start, end, margin, half_width }
  stroke.deepest(tree, triangles, stroke.tree_depth_limit(tree), 0.0, enough)
}

// The greater of `known` and the deepest gouge in the tree, whose depth limit is given.
fn Stroke.deepest(
  self,
  tree: Tree,
  triangles: [Triangle],
  depth_limit: F64,
  known: F64,
  enough: F64,
) -> F64 {
  // Without the margin, rounding could have a flat tip try every triangle of a level floor.
  if known > enough or depth_limit <= known + @margin { return known }

  halves = tree.halves else {
    triangle = triangles[tree.first]
    if @half_width > 0.0 {
      return larger(@depth_across(triangle, @reach(triangle)), known)
    }

    return larger(@depth_in(triangle, @reach(triangle)), known)
  }

  // The more promising half goes first, so that it may rule out the other.
  (one, other) = (@tree_depth_limit(halves.one), @tree_depth_limit(halves.other))
  if one > other {
    so_far = @deepest(halves.one, triangles, one, known, enough)
    @deepest(halves.other, triangles, other, so_far, enough)
  } else {
    so_far = @deepest(halves.other, triangles, other, known, enough)
    @deepest(halves.one, triangles, one, so_far, enough)
  }
}

// The move goes no deeper than this into anything in the tree, going by both its box and its band.
inline fn Stroke.tree_depth_limit(self, tree: Tree) -> F64 {
  in_box = @box_depth_limit(tree.bounds)
  band = tree.band else return in_box
  ceiling = @sweep.band_ceiling(band, @margin + @half_width)
  smaller(ceiling - smaller(@start.z, @end.z), in_box)
}

// The same for a box alone.
fn Stroke.box_depth_limit(self, bounds: Bounds) -> F64 {
  box = bounds.widened(@margin + @half_width)
  if_level = @sweep.box_ceiling(box) - smaller(@start.z, @end.z)
  climb = @end.z - @start.z
  if if_level <= 0.0 or climb == 0.0 { return if_level }

  // On an endless slope, the worst that the box could hold is a point at its downhill end.
  (back_x, front_x) = scaled_range(box.west - @start.x, box.east - @start.x, @sweep.direction.x)
  (back_y, front_y) = scaled_range(box.south - @start.y, box.north - @start.y, @sweep.direction.y)
  downhill = if climb > 0.0 { back_x + back_y } else { front_x + front_y }
  (ahead, rise) =
    features.rest_on_line(@sweep.tip, @sweep.distance_aside(box), @sweep.length, climb)
  smaller(box.top - rise - @start.z - climb * ((downhill - ahead) / @sweep.length), if_level)
}

// The prism's two ends are known to be clear, which leaves its three sides.
simd fn Stroke.depth_in(self, triangle: Triangle, reach: F64) -> F64 {
  (tip, stretch) = (@sweep.tip, @stretch())
  corners = triangle.corners()
  var deepest = -F64.infinity()
  for index, corner in corners {
    next = corners[(index + 1) % 3]
    (a, b) = (seen_from(@start, corner, stretch), seen_from(@end, corner, stretch))
    (c, d) = (seen_from(@end, next, stretch), seen_from(@start, next, stretch))
    for depth in [
      features.height_on_segment(tip, reach, a, b),
      features.height_on_segment(tip, reach, a, c),
      features.height_on_face(tip, Triangle { a, b, c }),
      features.height_on_face(tip, Triangle { a, b: c, c: d }),
    ] {
      deepest = larger(depth, deepest)
    }
  }

  deepest
}

// The worst move is at a side of the swath that the triangle reaches, or right under a corner.
fn Stroke.depth_across(self, triangle: Triangle, reach: F64) -> F64 {
  (a, b, c) =
    (@sweep.relative(triangle.a), @sweep.relative(triangle.b), @sweep.relative(triangle.c))
  var deepest = -F64.infinity()
  for side in [-@half_width, @half_width] {
    if [a, b, c].any(corner => corner.y / side >= 1.0) {
      deepest = larger(@shifted(side).depth_in(Triangle { a, b, c }, reach), deepest)
    }
  }

  for corner in [a, b, c] {
    if corner.y.abs() < @half_width {
      under = @shifted(corner.y)
      (from, to) =
        (seen_from(under.start, corner, @stretch()), seen_from(under.end, corner, @stretch()))
      deepest = larger(features.height_on_segment(@sweep.tip, reach, from, to), deepest)
    }
  }

  deepest
}

// The stroke that's this far to one side. Its ends have x along the move, and y across it.
fn Stroke.shifted(self, aside: F64) -> Stroke {
  Stroke { ..self, start: vec3(0.0, aside, @start.z), end: vec3(@sweep.length, aside, @end.z) }
}

// Moving everything away from the axis narrows the tip, and leaves its point and rim as high.
fn Stroke.stretch(self) -> F64 { 1.0 + @margin / @sweep.tip.radius }

// What's at the rim is still touched, though from less far than in a drop.
fn Stroke.reach(self, triangle: Triangle) -> F64 {
  @stretch() * (@sweep.tip.radius + features.reach_with_margin(@sweep.tip, triangle)) / 2.0
}

fn seen_from(place: Point, point: Point, stretch: F64) -> Point {
  offset = point - place
  vec3(offset.x * stretch, offset.y * stretch, offset.z)
}
