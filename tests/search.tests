// Holds the search of a whole model to a plain scan of its triangles, taken one at a time.

import random
import tipdrop { Model, Position, Tip, Triangle }
import vectors { vec2, vec3 }
import ./choices { any_direction }
import ./scenes { any_position, any_solid, each_tip, heap }
import ./shapes { plane }

// The greatest height, and the first triangle that ties with it.
fn scan(model: Model, tip: Tip, at: Position) -> (F64, Int)? {
  heights = model.triangles.map(triangle => Model.new([triangle]).drop(tip, at)?.height)
  highest = try heights.filter_map(height => height).max()
  first = heights.find_where(
    each => each is some(height) and height >= highest - model.tolerance(tip) / 2.0
  )
  (highest, try first)
}

fn expect_same_as_scan(model: Model, tip: Tip, at: Position) {
  expect model.drop(tip, at).map(found => (found.height, Int(found.triangle)))
    == scan(model, tip, at)
}

test "the search finds just what a scan does" (seed: u64, count: u8) {
  var rng = random.new(seed)
  model = Model.new(heap(edit rng, count))
  for _ in 0..10 {
    expect_same_as_scan(model, any_solid(edit rng).tip(), any_position(edit rng))
  }
}

test "adding triangles never lowers a height" (seed: u64, count: u8) {
  var rng = random.new(seed)
  before = Model.new(heap(edit rng, count))
  var more = before.triangles + heap(edit rng, 1 + rng.below(20))
  rng.shuffle(edit more)
  after = Model.new(more)
  for _ in 0..20 {
    (tip, at) = (any_solid(edit rng).tip(), any_position(edit rng))
    if before.drop(tip, at) is some(low) {
      expect after.drop(tip, at) is some(high) and high.height >= low.height
    }
  }
}

test "on a floor that's level but for rounding, the first triangle beneath the tip is named" (
  seed: u64,
) {
  var rng = random.new(seed)
  grade = any_direction(edit rng) * F64(10).pow(-11.0 - 6.0 * rng.float())
  var triangles = plane(grade)
  if rng.chance(0.5) { rng.shuffle(edit triangles) }
  expect_same_as_scan(
    Model.new(triangles),
    Tip.flat(9.0 * rng.float() + 0.1),
    any_position(edit rng),
  )
}

test "many copies of one triangle go to the first" {
  triangle = Triangle { a: vec3(-5.0, -5.0, 1.0), b: vec3(5.0, -5.0, 2.0), c: vec3(0.0, 5.0, 3.0) }
  expect Model.new(List.filled(5000, triangle)).drop(each_tip(1.0), vec2(0.0, 0.0))?.triangle == 0
}

test "triangles of every size, which make the deepest tree, can be searched" {
  var triangles = List<Triangle>(), size = 1e25
  while size > 0.0 {
    for point in [vec3(size, 0.0, 0.0), vec3(0.0, size, 0.0), vec3(0.0, 0.0, -size)] {
      triangles.push(Triangle { a: point, b: point, c: point })
    }

    size /= 2.1
  }

  expect_same_as_scan(Model.new(triangles), each_tip(1.0), vec2(0.0, 0.0))
}
