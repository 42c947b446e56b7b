// A search may have to open any box that's beneath the tip. These count them, which unlike timing
// gives the same answer on every machine.

import random
import vectors { Vec3, vec2, vec3 }
import ./geometry { Point }
import ./search
import ./sweep
import ./tests/choices { any_direction, one_of }
import ./tests/frames { any_frame }
import ./tests/scenes { any_point, any_solid, bundle, heap }

fn Tree.boxes_beneath(self, at: Position) -> Int {
  if not (@bounds.west <= at.x <= @bounds.east and @bounds.south <= at.y <= @bounds.north) {
    return 0
  }

  halves = @halves else return 1
  1 + halves.one.boxes_beneath(at) + halves.other.boxes_beneath(at)
}

// 3,200 triangles on a grid from 0 to 40.
fn hills(relief: F64) -> List<Triangle> {
  var triangles = List<Triangle>()
  for cell in 0..1600 {
    (x, y) = (F64(cell % 40), F64(cell / 40))
    (a, c) = (hill(x, y, relief), hill(x + 1.0, y + 1.0, relief))
    triangles.push(Triangle { a, b: hill(x + 1.0, y, relief), c })
    triangles.push(Triangle { a, b: c, c: hill(x, y + 1.0, relief) })
  }

  triangles
}

fn hill(x: F64, y: F64, relief: F64) -> Point {
  vec3(x, y, relief * (x / 3.0).sin() * (y / 4.0).cos())
}

test "a surface that's far taller than it's wide has few boxes beneath a position" {
  tree = build(hills(1e5)) else panic("it has triangles")
  expect tree.boxes_beneath(vec2(20.3, 20.6)) <= 30
}

test "so has one of any height, in any order, with strays at every distance" (seed: u64) {
  var rng = random.new(seed)
  var triangles = hills(F64(10).powi(rng.between(-3, 20)))

  // Each stray is far enough past the last to use up a cut.
  strays = if rng.chance(0.5) { 0 } else { rng.below(100) }
  for index in 0..strays {
    distance = 100.0 * F64(2.5).powi(index / 2)
    point = if index % 2 == 0 { vec3(distance, 0.0, 0.0) } else { vec3(0.0, distance, 0.0) }
    triangles.push(Triangle { a: point, b: point, c: point })
  }

  rng.shuffle(edit triangles)
  tree = build(triangles) else panic("it has triangles")
  for _ in 0..20 {
    expect tree.boxes_beneath(vec2(rng.float(), rng.float()) * 40.0) <= 60 + strays
  }
}

fn Tree.nodes_in_reach(self, tip: Tip, at: Position) -> Int {
  if @ceiling(tip, at) == -F64.infinity() { return 0 }

  halves = @halves else return 1
  1 + halves.one.nodes_in_reach(tip, at) + halves.other.nodes_in_reach(tip, at)
}

test "few of a thousand long strips are in a small tip's reach, however they lie" (seed: u64) {
  var rng = random.new(seed)
  way = any_direction(edit rng)
  triangles = List.filled_by(1000, i => {
    [a, b, c] = [vec2(-40.0, 0.0), vec2(40.0, 0.0), vec2(40.0 * F64(i % 2 * 2 - 1), 0.03)].map(
      corner => Vec3.of((corner + vec2(0.0, 0.03 * F64(i) - 15.0)).rotate(way), 0.0)
    ) else panic("a triangle has three corners")

    Triangle { a, b, c }
  })

  tree = build(triangles) else panic("it has triangles")
  expect tree.nodes_in_reach(Tip.flat(0.01), any_point(edit rng).xy() * 3.0) <= 100
}

fn Tree.without_bands(self) -> Tree {
  halves = @halves.map(each => {
    Box.of(Halves { one: each.one.without_bands(), other: each.other.without_bands() })
  })

  Tree { bounds: @bounds, band: none, first: @first, halves }
}

test "bands change no search's answer, even with an edge at the rim" (seed: u64) {
  var rng = random.new(seed)
  (frame, solid) = (any_frame(edit rng), any_solid(edit rng))
  plain = bundle(edit rng, 1 + rng.below(30)) + heap(edit rng, rng.below(2))
  (triangles, tip) = (frame.triangles(plain), frame.solid(solid).tip())
  tree = build(triangles) else panic("it has triangles")
  boxed = tree.without_bands()
  slack = 1e-13 * (frame.shift.length() + 9.0) * frame.scale
  for _ in 0..20 {
    Triangle { a, b, .. } = one_of(edit rng, plain)
    aside = (b - a).xy().normalize_or_zero().perpendicular() * one_of(edit rng, [1.0, -1.0])
    [from, to] = List.filled_by(2, _ => {
      share = one_of(edit rng, [1.0, 1.0, 1.0 - 1e-12, 2.0 * rng.float()])
      frame.position(a.mix(b, rng.float()).xy() + aside * solid.radius * share)
    }) else panic("there are two")

    expect search.highest(tree, triangles, tip, from, slack)
      == search.highest(boxed, triangles, tip, from, slack)

    found = sweep.highest_across(boxed, triangles, tip, from, to)?.height
    expect sweep.highest_across(tree, triangles, tip, from, to)?.height == found

    level = (found else -F64.infinity()) - slack
    expect sweep.rises_above(tree, triangles, tip, from, to, level)
      == sweep.rises_above(boxed, triangles, tip, from, to, level)

    (start, end) =
      (Vec3.of(from, frame.height(-9.0)), Vec3.of(to, frame.height(-9.0 * rng.float())))
    half_width = one_of(edit rng, [0.0, 0.1 * frame.scale])
    expect sweep.gouge(tree, triangles, tip, start, end, slack, F64.infinity(), half_width).is_near(
      sweep.gouge(boxed, triangles, tip, start, end, slack, F64.infinity(), half_width),
      slack,
    )
  }
}
