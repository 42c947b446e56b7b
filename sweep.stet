// Searches the model with a tip that's carried along a straight line. This file finds whether
// anything lifts it on the way, for a trace. Its two parts are for cuts: swaths.stet finds how high
// it's lifted, and gouges.stet finds how deep a move that climbs or falls would go into the model.
//
// Two samples can be level with a thin wall between them, which no number of halvings is sure to
// land on. But between its ends, the moving tip fills a level prism whose cross-section is the
// tip's own. Seen along the line, that's the tip standing still, so the same solvers apply.

part gouges, swaths, proofs/sweep, proofs/sweep_under_band

import vectors { vec2, vec3 }
import ./bands { Band }
import ./bounds as boxes { Bounds }
import ./features
import ./geometry { Point, Position, Triangle, at_x, is_position, larger, smaller }
import ./meaning { is_within }
import ./proofs/arithmetic
import ./proofs/lengths { hypotenuse }
import ./search { Hold }
import ./tip { Tip }
import ./tree { Tree }

// A tip that goes along a level line, at no height in particular.
type Sweep { tip: Tip, from: Position, to: Position, direction: Position, length: F64 }

fn Sweep.new(tip: Tip, from: Position, to: Position) -> Sweep {
  length = (to - from).length()

  // On a sweep so short that its square loses digits, the quotient can be past 1.
  direction = ((to - from) / length).map(part => larger(smaller(part, 1.0), -1.0))
  Sweep { tip, from, to, direction, length }
}

// Whether the tip would stand above `level` anywhere on the line, given that it doesn't at either
// end. With a level of minus infinity, that's whether it would touch anything.
pub fn rises_above(
  tree: Tree,
  triangles: [Triangle],
  tip: Tip,
  from: Position,
  to: Position,
  level: F64,
) -> Bool {
  proved require is_position(from), is_position(to), (to - from).length() > 0.0
  proved require tree.fits(triangles), every index in 0..triangles.size { tree.has(index) }

  claim result == any triangle in triangles { lifts(triangle, tip, from, to, level) }

  Sweep.new(tip, from, to).is_lifted_by(tree, triangles, level)
}

// The same for one triangle. As in a drop, its height is capped by the ceiling of its box.
pub spec fn lifts(triangle: Triangle, tip: Tip, from: Position, to: Position, level: F64) -> Bool {
  Sweep.new(tip, from, to).meets(triangle, level)
}

spec fn Sweep.meets(self, triangle: Triangle, level: F64) -> Bool {
  not @box_ceiling(Bounds.of(triangle)) <= level and @is_lifted_by_edges(triangle, level)
}

fn Sweep.is_lifted_by(self, tree: Tree, triangles: [Triangle], level: F64) -> Bool {
  proved require @is_valid(), tree.fits(triangles)

  claim result
    == any index in 0..triangles.size { tree.has(index) and @meets(triangles[index], level) }

  if @tree_ceiling(tree) <= level {
    prove every index in 0..triangles.size {
      if tree.has(index) { not @meets(triangles[index], level) }
    } by {
      swept_tree_ceiling_covers(self, tree, triangles, index, level)
    }

    return false
  }

  proof tree_ceiling_is_no_higher(self, tree, level)
  halves = tree.halves else return @is_lifted_by_edges(triangles[tree.first], level)
  @is_lifted_by(halves.one, triangles, level) or @is_lifted_by(halves.other, triangles, level)
}

// A prism that rests on a face does so along a line, which runs on to an edge or to an end.
fn Sweep.is_lifted_by_edges(self, triangle: Triangle, level: F64) -> Bool {
  (a, b, c) = (@relative(triangle.a), @relative(triangle.b), @relative(triangle.c))
  reach = features.reach_with_margin(@tip, triangle)
  @height_on_edge(reach, a, b) > level
    or @height_on_edge(reach, b, c) > level
    or @height_on_edge(reach, c, a) > level
}

// Nothing in the tree holds the prism higher than this, going by both its box and its band.
inline fn Sweep.tree_ceiling(self, tree: Tree) -> F64 {
  ceiling = @box_ceiling(tree.bounds)
  band = tree.band else return ceiling
  smaller(@band_ceiling(band, 0.0), ceiling)
}

// A band's margin goes by a size that bounds the coordinates as the solvers get them, which is from
// `relative`. An offset from the start is at most twice the largest coordinate, and turning it adds
// up two such terms. That makes four times, and the fifth leaves room for rounding.
const relative_growth = 5.0

// The same for a band alone, if the sweep may be shifted by up to `stray`.
fn Sweep.band_ceiling(self, band: Band, stray: F64) -> F64 {
  // On a shorter sweep, the direction may be too inexact for `relative` to keep distances.
  if @length < 1e-27 { return F64.infinity() }

  distance = distance_apart(band.low, band.high, band.across.dot(@from), band.across.dot(@to))
  furthest = larger(@from.max_abs_component(), @to.max_abs_component())
  bands.ceiling_at(
    band.top,
    @tip,
    distance - stray,
    relative_growth * larger(band.magnitude, furthest) + @tip.radius,
  )
}

// The same for a box alone.
fn Sweep.box_ceiling(self, box: Bounds) -> F64 {
  // The box is at least as far away as it is from the sweep's own box, or from its endless line.
  x = distance_apart(box.west, box.east, @from.x, @to.x)
  y = distance_apart(box.south, box.north, @from.y, @to.y)
  aside = @distance_aside(box)
  box.ceiling_at(@tip, larger(x * x + y * y, aside * aside))
}

fn distance_apart(low: F64, high: F64, from: F64, to: F64) -> F64 {
  larger(larger(low - larger(from, to), smaller(from, to) - high), 0.0)
}

// It goes by the box's corners, so that rounding can't put a box further away than one inside it.
fn Sweep.distance_aside(self, box: Bounds) -> F64 {
  (least_y, most_y) = scaled_range(box.south - @from.y, box.north - @from.y, @direction.x)
  (least_x, most_x) = scaled_range(box.west - @from.x, box.east - @from.x, @direction.y)
  larger(larger(least_y - most_x, least_x - most_y), 0.0)
}

fn scaled_range(low: F64, high: F64, factor: F64) -> (F64, F64) {
  if factor < 0.0 { (high * factor, low * factor) } else { (low * factor, high * factor) }
}

// Measures x along the sweep from its start, and y across it.
fn Sweep.relative(self, point: Point) -> Point {
  offset = point.xy() - @from
  vec3(@direction.dot(offset), @direction.cross(offset), point.z)
}

// The height at which the prism rests on an edge, or minus infinity if it passes by.
fn Sweep.height_on_edge(self, reach: F64, one: Point, other: Point) -> F64 {
  (back, front) = if one.x <= other.x { (one, other) } else { (other, one) }
  if front.x < 0.0 or back.x > @length { return -F64.infinity() }

  start = if back.x < 0.0 { at_x(back, front, 0.0) } else { back }
  end = if front.x > @length { at_x(back, front, @length) } else { front }
  features.height_on_segment(@tip, reach, vec3(0.0, start.y, start.z), vec3(0.0, end.y, end.z))
}
