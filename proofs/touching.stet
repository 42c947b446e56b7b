// The tip touches each solver's point. `size` bounds the coordinates and the radius.

part of features

pub proof fn tip_touches_point(
  tip: Tip,
  at: Position,
  triangle: Triangle,
  feature: Feature,
  size: F64,
) {
  require meaning.is_usual(tip, size), is_all_within(triangle, size), is_near_model(at, size)

  claim if touch(tip, at, triangle, feature) is some(found) {
    meaning.rests_on(found.point, tip, at, found.height, size)
  }

  spec reach = reach_with_margin(tip, triangle)
  reach_is_near_radius(tip, triangle, size)
  match feature {
    :corner(:a) => tip_touches_corner(tip, at, reach, triangle.a, size)
    :corner(:b) => tip_touches_corner(tip, at, reach, triangle.b, size)
    :corner(:c) => tip_touches_corner(tip, at, reach, triangle.c, size)
    :edge(:ab) => tip_touches_edge(tip, at, reach, triangle.a, triangle.b, size)
    :edge(:bc) => tip_touches_edge(tip, at, reach, triangle.b, triangle.c, size)
    :edge(:ca) => tip_touches_edge(tip, at, reach, triangle.c, triangle.a, size)
    :face => tip_touches_face(tip, at, triangle, size)
  }
}

pub proof fn reach_is_near_radius(tip: Tip, triangle: Triangle, size: F64) {
  require meaning.is_usual(tip, size), is_all_within(triangle, size)

  claim tip.radius <= reach_with_margin(tip, triangle) <= tip.radius + 3e-14 * size

  prove 0.0 <= triangle.horizontal_magnitude() <= size
  prove every most: F64 {
    if 0.0 <= most <= size {
      tip.radius <= tip.radius + rounding * most <= tip.radius + 3e-14 * size
    }
  }
}

proof fn offset_is_short(point: Point, at: Position, size: F64) {
  require 1e-12 <= size <= 3e25, is_within(point, size), is_near_model(at, size)

  claim (point.x - at.x).abs() <= 4.01 * size and (point.y - at.y).abs() <= 4.01 * size
  claim 0.0 <= (point.xy() - at).max_abs_component() <= 4.01 * size
  claim 0.0 <= (point.xy() - at).length_squared() <= 1e55
}

proof fn tip_touches_corner(tip: Tip, at: Position, reach: F64, corner: Point, size: F64) {
  require meaning.is_usual(tip, size), is_within(corner, size), is_near_model(at, size)
  require tip.radius <= reach <= tip.radius + 3e-14 * size

  claim if touch_corner(tip, at, reach, corner) is some(found) {
    meaning.rests_on(found.point, tip, at, found.height, size)
  }

  spec square = (corner.xy() - at).length_squared()
  offset_is_short(corner, at, size)
  if square <= reach * reach {
    within_reach(square, tip.radius, reach, size)
    meaning.rise_is_on_surface(tip, square, size)
    meaning.rests_as_meant(corner, tip, at, square.sqrt(), tip.rise(square), size)
  }
}

proof fn within_reach(square: F64, radius: F64, reach: F64, size: F64) {
  require 1e-12 <= radius <= size <= 3e25, radius <= reach <= radius + 3e-14 * size
  require 0.0 <= square <= 1.00000000000001 * (reach * reach)

  claim square <= 1e55 and 0.0 <= square.sqrt() <= radius + 6e-14 * size
  claim square.sqrt() <= square.sqrt() + 2e-13 * size
}
