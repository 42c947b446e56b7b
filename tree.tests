// A search may have to open any box that's beneath the tip. These count them, which unlike timing
// gives the same answer on every machine.

import random
import vectors { vec2, vec3 }
import ./geometry { Point }

fn Tree.boxes_beneath(self, at: Position) -> Int {
  if not (@bounds.west <= at.x <= @bounds.east and @bounds.south <= at.y <= @bounds.north) {
    return 0
  }

  halves = @halves else return 1
  1 + halves.one.boxes_beneath(at) + halves.other.boxes_beneath(at)
}

// 3,200 triangles on a grid from 0 to 40.
fn hills(relief: F64) -> List<Triangle> {
  var triangles = List<Triangle>()
  for cell in 0..1600 {
    (x, y) = (F64(cell % 40), F64(cell / 40))
    (a, c) = (hill(x, y, relief), hill(x + 1.0, y + 1.0, relief))
    triangles.push(Triangle { a, b: hill(x + 1.0, y, relief), c })
    triangles.push(Triangle { a, b: c, c: hill(x, y + 1.0, relief) })
  }

  triangles
}

fn hill(x: F64, y: F64, relief: F64) -> Point {
  vec3(x, y, relief * (x / 3.0).sin() * (y / 4.0).cos())
}

test "a surface that's far taller than it's wide has few boxes beneath a position" {
  tree = build(hills(1e5)) else panic("it has triangles")
  expect tree.boxes_beneath(vec2(20.3, 20.6)) <= 30
}

test "so has one of any height, in any order, with strays at every distance" (seed: u64) {
  var rng = random.new(seed)
  var triangles = hills(F64(10).powi(rng.between(-3, 20)))

  // Each stray is far enough past the last to use up a cut.
  strays = if rng.chance(0.5) { 0 } else { rng.below(100) }
  for index in 0..strays {
    distance = 100.0 * F64(2.5).powi(index / 2)
    point = if index % 2 == 0 { vec3(distance, 0.0, 0.0) } else { vec3(0.0, distance, 0.0) }
    triangles.push(Triangle { a: point, b: point, c: point })
  }

  rng.shuffle(edit triangles)
  tree = build(triangles) else panic("it has triangles")
  for _ in 0..20 {
    expect tree.boxes_beneath(vec2(rng.float(), rng.float()) * 40.0) <= 60 + strays
  }
}
