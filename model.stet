// Lowers a tip onto a whole model.

part paths

import parallel
import ./features { Feature }
import ./geometry { Point, Position, Triangle, is_position, larger }
import ./problem { Problem }
import ./search
import ./sweep
import ./tip { Tip }
import ./tree as trees { Tree }

// Where a tip comes to rest.
pub data Contact {
  height: F64,     // The z of the tip's lowest point.
  triangle: Size,  // An index into the list that the model was made from.
  feature: Feature,
  point: Point,  // Where on that feature the tip touches it.
}

pub type Model { pub readonly triangles: List<Triangle>, tree: Tree?, magnitude: F64 }

pub fn Model.new(take triangles: List<Triangle>) -> Model fails Problem {
  var magnitude = 0.0
  for index, triangle in triangles {
    if not triangle.is_valid() { fail :bad_triangle(index) }
    magnitude = larger(magnitude, triangle.magnitude())
  }

  tree = trees.build(triangles)
  Model { triangles, tree, magnitude }
}

// The distance that's allowed for rounding. The tip is never further than this inside a triangle,
// or away from the point that it's said to touch, and heights this near the highest are ties.
pub fn Model.tolerance(self, tip: Tip) -> F64 { 1e-12 * (@magnitude + tip.radius) }

// Lowers the tip at one position. Returns none for a miss, where nothing is beneath the tip.
pub fn Model.drop(self, tip: Tip, at: Position) -> Contact? fails Problem {
  if not is_position(at) { fail :bad_position(0) }

  @contact(tip, at)
}

// Lowers the tip at each position, on all of the machine's cores.
pub fn Model.drop_all(self, tip: Tip, positions: [Position]) -> List<Contact?> fails Problem {
  check_positions(positions)
  parallel.map(positions, at => @contact(tip, at))
}

fn check_positions(positions: [Position]) fails Problem {
  if positions.find_where(at => not is_position(at)) is some(index) { fail :bad_position(index) }
}

fn Model.contact(self, tip: Tip, at: Position) -> Contact? {
  tolerance = @tolerance(tip)
  search.Hold { triangle, height } = try search.highest(try @tree, @triangles, tip, at, tolerance)
  (feature, point) = features.first_reaching(tip, at, @triangles[triangle], height - tolerance)
    else panic("a triangle's height comes from one of its features")
  Contact { height, triangle, feature, point }
}
