// Lowers a tip onto a whole model.

import ./features { Feature }
import ./geometry { Point, Position, Triangle, is_position, larger }
import ./problem { Problem }
import ./tip { Tip }

// Where a tip comes to rest.
pub data Contact {
  height: F64,     // The z of the tip's lowest point.
  triangle: Size,  // An index into the list that the model was made from.
  feature: Feature,
  point: Point,  // Where on that feature the tip touches it.
}

pub type Model { pub readonly triangles: List<Triangle>, magnitude: F64 }

pub fn Model.new(take triangles: List<Triangle>) -> Model fails Problem {
  var magnitude = 0.0
  for index, triangle in triangles {
    if not triangle.is_valid() { fail :bad_triangle(index) }
    magnitude = larger(magnitude, triangle.magnitude())
  }

  Model { triangles, magnitude }
}

// The distance that's allowed for rounding. The tip is never further than this inside a triangle,
// or away from the point that it's said to touch, and heights this near the highest are ties.
pub fn Model.tolerance(self, tip: Tip) -> F64 { 1e-12 * (@magnitude + tip.radius) }

// Lowers the tip at one position. Returns none for a miss, where nothing is beneath the tip.
pub fn Model.drop(self, tip: Tip, at: Position) -> Contact? fails Problem {
  if not is_position(at) { fail :bad_position(0) }

  heights = @triangles.map(triangle => features.height(tip, at, triangle))
  height = try heights.max()
  if height == -F64.infinity() { return none }

  level = height - @tolerance(tip)
  triangle = heights.find_where(each => each >= level) else panic("the highest ties with itself")
  (feature, point) = features.first_reaching(tip, at, @triangles[triangle], level)
    else panic("a triangle's height comes from one of its features")
  Contact { height, triangle, feature, point }
}
