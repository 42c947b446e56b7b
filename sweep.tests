// Compares a move's gouge with drops along it.

import random { Rng }
import vectors { Vec3 }
import ./search
import ./tests/choices { one_of }
import ./tests/scenes { any_point, any_position, any_solid, heap, terrain }
import ./tree as trees

fn gouge_in(
  triangles: [Triangle],
  tip: Tip,
  start: Point,
  end: Point,
  half_width: F64 = 0.0,
) -> F64 {
  tree = trees.build(triangles) else panic("there are no triangles")
  gouge(tree, triangles, tip, start, end, 1e-12, F64.infinity(), half_width)
}

fn height_over(triangles: [Triangle], tip: Tip, from: Position, to: Position) -> F64 {
  tree = trees.build(triangles) else panic("there are no triangles")
  highest_across(tree, triangles, tip, from, to)?.height else -F64.infinity()
}

fn spike(top: Point) -> Triangle { Triangle { a: top, b: top, c: vec3(top.x, top.y, -9.0) } }

test "a climbing move is deepest in a spike where the tip's front meets it" {
  (triangles, start, end) =
    ([spike(vec3(8.0, 0.0, 9.0))], vec3(0.0, 0.0, 0.0), vec3(16.0, 0.0, 12.0))
  expect gouge_in(triangles, Tip.flat(4.0), start, end).is_near(6.0, 1e-11)
  expect gouge_in(triangles, Tip.round(4.0), start, end).is_near(4.0, 1e-11)
  expect gouge_in(triangles, Tip.cone(4.0, 90.0), start, end).is_near(3.0, 1e-11)
}

test "a move gouges what's at its rim, and not what's just beyond" {
  (start, end) = (vec3(0.0, 0.0, 0.0), vec3(8.0, 0.0, 4.0))
  expect gouge_in([spike(vec3(4.0, 1.0, 5.0))], Tip.flat(1.0), start, end) == 3.0
  expect gouge_in([spike(vec3(4.0, 1.0 + 1e-11, 5.0))], Tip.flat(1.0), start, end) == 0.0
}

// Along a line, the height on one triangle is concave. So narrowing in on the highest of some even
// drops closes in on its deepest point.
fn depth_by_drops(triangle: Triangle, tip: Tip, start: Point, end: Point) -> F64 {
  var best = 0.5, depth = -F64.infinity(), spacing = 1.0 / 256.0, count = 128
  for _ in 0..20 {
    center = best
    for step in -count..=count {
      fraction = (center + F64(step) * spacing).clamp(0.0, 1.0)
      place = start.mix(end, fraction)
      found = search.height_on(tip, place.xy(), triangle) - place.z
      if found > depth { (best, depth) = (fraction, found) }
    }

    (spacing, count) = (spacing / 4.0, 4)
  }

  depth
}

fn any_clear_place(edit rng: Rng, triangles: [Triangle], tip: Tip) -> Point {
  at = any_position(edit rng) + any_point(edit rng).xy() * 1e-3
  height = triangles.map(triangle => search.height_on(tip, at, triangle)).max() else 0.0
  Vec3.of(at, max(height, -4.0) + one_of(edit rng, [0.0, rng.float()]))
}

test "a gouge is as deep as drops along the move say" (seed: u64) {
  var rng = random.new(seed)
  for _ in 0..5 {
    triangles = if rng.chance(0.5) { heap(edit rng, 6) } else { terrain(edit rng) }
    tip = any_solid(edit rng).tip()
    start = any_clear_place(edit rng, triangles, tip)
    end = any_clear_place(edit rng, triangles, tip)
    depths = triangles.map(triangle => depth_by_drops(triangle, tip, start, end))
    expected = max(depths.max() else 0.0, 0.0)

    // The drops can step over a triangle that the rim only clips.
    found = gouge_in(triangles, tip, start, end)
    expect found >= expected - 1e-7
    expect found <= expected + 1e-7 or triangles.any(triangle => {
      depth_by_drops(triangle, tip, start, end) == -F64.infinity()
        and gouge_in([triangle], tip, start, end) == found
    })
  }
}

test "a needle finds a spike anywhere in its swath, and none that's beside it" {
  (tip, start, end) = (Tip.cone(1e-3, 1e-20), vec3(0.0, 0.0, 0.0), vec3(6.0, 8.0, 5.0))
  for (aside, depth) in [(0.0, 6.5), (0.0371, 6.5), (-0.0999, 6.5), (0.1001, 0.0)] {
    triangles = [spike(vec3(3.0 - 0.8 * aside, 4.0 + 0.6 * aside, 9.0))]
    expect gouge_in(triangles, tip, start, end, 0.1).is_near(depth, 1e-11)
  }
}

test "the height across a line is that of the higher end, and of the gouge between" (seed: u64) {
  var rng = random.new(seed)
  triangles = if rng.chance(0.5) { heap(edit rng, 6) } else { terrain(edit rng) }
  (tip, from) = (any_solid(edit rng).tip(), any_point(edit rng).xy())
  to = from + any_point(edit rng).xy() * one_of(edit rng, [1.0, 0.1, 1e-4])
  ends = triangles.flat_map(each => [from, to].map(at => search.height_on(tip, at, each)))
  z = max(ends.max() else 0.0, -999.0)
  expected = z + gouge_in(triangles, tip, Vec3.of(from, z), Vec3.of(to, z))
  expect max(height_over(triangles, tip, from, to), -999.0).is_near(expected, 1e-7)
}

// The gouge on one triangle is concave across a swath too, so this narrows in on its deepest.
fn depth_by_moves(triangle: Triangle, tip: Tip, start: Point, end: Point, aside: Position) -> F64 {
  var best = 0.0, depth = 0.0, spacing = 1.0 / 256.0, count = 256
  for _ in 0..20 {
    center = best
    for step in -count..=count {
      share = (center + F64(step) * spacing).clamp(-1.0, 1.0)
      shift = Vec3.of(aside * share, 0.0)
      found = gouge_in([triangle], tip, start + shift, end + shift)
      if found > depth { (best, depth) = (share, found) }
    }

    (spacing, count) = (spacing / 4.0, 4)
  }

  depth
}

test "a swath's gouge is that of the worst move in it" (seed: u64) {
  var rng = random.new(seed)
  triangles = if rng.chance(0.5) { heap(edit rng, 4) } else { terrain(edit rng) }
  (tip, half_width) = (any_solid(edit rng).tip(), one_of(edit rng, [1.0, 0.1, 1e-4]))
  (from, to) = (any_point(edit rng).xy() * 2.0, any_point(edit rng).xy() * 2.0)
  aside = (to - from).normalize_or_zero().perpendicular() * half_width
  [start, end] = [from, to].map(at => {
    Vec3.of(at, max(height_over(triangles, tip, at - aside, at + aside), -4.0))
  }) else panic("a move has two ends")

  found = gouge_in(triangles, tip, start, end, half_width)
  depths = triangles.map(triangle => depth_by_moves(triangle, tip, start, end, aside))
  expect found.is_near(depths.max() else 0.0, 1e-7)
}
