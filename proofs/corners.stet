// A tip that's at a triangle's height has none of its corners inside it.

part of features

// A corner isn't inside a tip that's at or above its triangle's height.
pub proof fn height_clears_corner(
  triangle: Triangle,
  corner: Point,
  tip: Tip,
  at: Position,
  level: F64,
  size: F64,
) {
  require meaning.is_usual(tip, size), is_position(at), triangle.is_valid(), corner.z.abs() <= size
  require meaning.is_corner_of(corner, triangle), height(tip, at, triangle) <= level

  claim not meaning.is_in_tip(corner, tip, at, level, -(1e-12 * size))

  spec square = (corner.xy() - at).length_squared()
  spec reach = reach_with_margin(tip, triangle)
  spec name: Corner = if identical(corner, triangle.a) {
    :a
  } else if identical(corner, triangle.b) {
    :b
  } else {
    :c
  }

  square_is_in_range(corner.x, corner.y, at.x, at.y)
  prove 0.0 <= square.sqrt() <= square.sqrt() + 2e-13 * size by { arithmetic.root_squared(square) }
  reach_is_in_range(tip, triangle)
  arithmetic.square_rises(tip.radius, reach)
  meaning.rise_is_not_negative(tip, square, size)
  prove identical(touch(tip, at, triangle, :corner(name)), touch_corner(tip, at, reach, corner))
  meaning.holding_point_is_not_inside(tip, square.sqrt(), square, corner.z, level, size)
}

proof fn square_is_in_range(x: F64, y: F64, at_x: F64, at_y: F64) {
  require x.abs() <= 1e25, y.abs() <= 1e25, at_x.abs() <= 1e25, at_y.abs() <= 1e25

  claim 0.0 <= (x - at_x) * (x - at_x) + (y - at_y) * (y - at_y) <= 1e55
}

proof fn reach_is_in_range(tip: Tip, triangle: Triangle) {
  require triangle.is_valid()

  claim tip.radius <= reach_with_margin(tip, triangle) <= 1e27

  prove 0.0 <= triangle.horizontal_magnitude() <= 1e25
}
