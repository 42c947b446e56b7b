// Looks for anything that would lift a tip on its way from one position to another.
//
// Two samples can be level with a thin wall between them, which no number of halvings is sure to
// land on. But between its ends, the moving tip fills a level prism whose cross-section is the
// tip's own. Seen along the move, that's the tip standing still, so the same solvers apply.

import vectors { vec2, vec3 }
import ./bounds { Bounds }
import ./features
import ./geometry { Point, Position, Triangle, at_x, larger }
import ./tip { Tip }
import ./tree { Tree }

type Move { tip: Tip, from: Position, to: Position, direction: Position, length: F64 }

// Whether the tip would stand above `level` anywhere on the line, given that it doesn't at either
// end. With a level of minus infinity, that's whether it would touch anything.
pub fn rises_above(
  tree: Tree,
  triangles: [Triangle],
  tip: Tip,
  from: Position,
  to: Position,
  level: F64,
) -> Bool {
  direction = (to - from).normalize() else return false
  Move { tip, from, to, direction, length: (to - from).length() }.is_lifted_by(
    tree, triangles, level,
  )
}

fn Move.is_lifted_by(self, tree: Tree, triangles: [Triangle], level: F64) -> Bool {
  if @ceiling(tree.bounds) <= level { return false }

  if tree.halves is some(halves) {
    return @is_lifted_by(halves.one, triangles, level)
      or @is_lifted_by(halves.other, triangles, level)
  }

  // A prism that rests on a face does so along a line, which runs on to an edge or to an end.
  triangle = triangles[tree.first]
  (a, b, c) = (@relative(triangle.a), @relative(triangle.b), @relative(triangle.c))
  @height_on_edge(a, b) > level or @height_on_edge(b, c) > level or @height_on_edge(c, a) > level
}

// Nothing in the box holds the prism higher than this.
fn Move.ceiling(self, box: Bounds) -> F64 {
  (low, high) = (vec2(box.west, box.south), vec2(box.east, box.north))

  // The box is at least as far away as it is from the move's own box, or from its endless line.
  apart = (low - @from.max(@to)).max(@from.min(@to) - high).max(vec2(0.0, 0.0))
  half_width = (high - low).dot(@direction.perpendicular().abs()) / 2.0
  aside = larger(@direction.cross((low + high) / 2.0 - @from).abs() - half_width, 0.0)
  box.ceiling_at(@tip, larger(apart.length_squared(), aside * aside))
}

// Measures x along the move from its start, and y across it.
fn Move.relative(self, point: Point) -> Point {
  offset = point.xy() - @from
  vec3(@direction.dot(offset), @direction.cross(offset), point.z)
}

// The height at which the prism rests on an edge, or minus infinity if it passes by.
fn Move.height_on_edge(self, one: Point, other: Point) -> F64 {
  (back, front) = if one.x <= other.x { (one, other) } else { (other, one) }
  if front.x < 0.0 or back.x > @length { return -F64.infinity() }

  start = if back.x < 0.0 { at_x(back, front, 0.0) } else { back }
  end = if front.x > @length { at_x(back, front, @length) } else { front }
  features.height_on_segment(@tip, vec3(0.0, start.y, start.z), vec3(0.0, end.y, end.z))
}
