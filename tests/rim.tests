// Puts the tip at its own radius from a corner or an edge, as a path around an outline does. Few
// such positions can be written exactly, and their rounding mustn't decide the answer.

import random { Rng }
import tipdrop { Cutting, Feature, Model, Point, Position, Sampling, Tip, Triangle }
import vectors { Vec3, vec2, vec3 }
import ./choices { one_of }
import ./frames { Frame, any_frame }
import ./jobs { finest, job_in }
import ./scenes { any_point, any_solid }
import ./solid { Solid }

// A level strip at z = 10, whose edge runs along the x axis from -3 to 3. The rest is south of it.
fn ledge(count: Size) -> List<Triangle> {
  width = 6.0 / F64(count)
  List.filled_by(count, i => {
    (west, east) = (F64(i) * width - 3.0, F64(i + 1) * width - 3.0)
    Triangle { a: vec3(west, 0.0, 10.0), b: vec3(east, 0.0, 10.0), c: vec3(west, -width, 10.0) }
  })
}

test "an edge at the rim goes to the first triangle that has it" {
  (a, b) = (vec3(0.1, -5.0, 10.0), vec3(0.1, 5.0, 10.0))
  top = Triangle { a, b, c: vec3(-5.0, 0.0, 10.0) }
  side = Triangle { a, b, c: vec3(0.2, 0.0, 0.0) }

  // As F64s, 0.4 - 0.1 is more than 0.3.
  expect Model.new([top, side]).drop(Tip.flat(0.3), vec2(0.4, 0.0)) is some(contact)
    and (contact.triangle, contact.feature) == (0, :edge(:ab))
}

test "a path beside a ledge, at the tip's radius, doesn't jump on and off it" {
  frame = Frame { turn: vec2(0.8, 0.6), shift: vec3(100.0, 100.0, 0.0) }
  waypoints = [frame.position(vec2(-3.0, 3.0)), frame.position(vec2(3.0, 3.0))]
  sampling = Sampling { step: 0.7, max_change: 0.01, min_step: 0.0001 }
  samples = Model.new(frame.triangles(ledge(60))).trace(Tip.flat(3.0), waypoints, sampling)
  expect samples.count(sample => sample.contact?.height != 10.0) == 0
  expect samples.size == 10
}

// The triangles share a corner at the origin, or an edge that runs through it along the x axis.
// None goes north of that. Some hang straight down, and their sizes differ widely.
fn any_cluster(edit rng: Rng) -> List<Triangle> {
  origin = vec3(0.0, 0.0, 0.0)
  (west, east) = (any_spoke(edit rng, -1.0), any_spoke(edit rng, 1.0))
  has_edge = rng.chance(0.5)
  List.filled_by(4, _ => if has_edge {
    Triangle { a: west, b: east, c: any_point_behind(edit rng) }
  } else {
    Triangle { a: any_point_behind(edit rng), b: origin, c: any_point_behind(edit rng) }
  })
}

fn any_spoke(edit rng: Rng, side: F64) -> Point {
  vec3(side * any_size(edit rng) * (0.1 + rng.float()), 0.0, 0.0)
}

fn any_point_behind(edit rng: Rng) -> Point {
  point = any_point(edit rng) * any_size(edit rng)
  vec3(point.x, -point.y.abs() * one_of(edit rng, [0.0, 1.0]), -point.z.abs())
}

fn any_size(edit rng: Rng) -> F64 { one_of(edit rng, [1e-3, 1.0, 1e3]) }

fn corners_of(triangle: Triangle, feature: Feature) -> List<Point> {
  Triangle { a, b, c } = triangle
  match feature {
    :corner(:a) => [a]
    :corner(:b) => [b]
    :corner(:c) => [c]
    :edge(:ab) => [a, b]
    :edge(:bc) => [b, c]
    :edge(:ca) => [c, a]
    :face => [a, b, c]
  }
}

test "what's at the rim or just inside is touched, and goes to the first triangle that has it" (
  seed: u64,
) {
  var rng = random.new(seed)
  for _ in 0..20 {
    (frame, shrink) = (any_frame(edit rng), Frame { scale: one_of(edit rng, [1.0, 1e-6]) })
    triangles = frame.triangles(shrink.triangles(any_cluster(edit rng)))
    solid = Solid { ..any_solid(edit rng), degrees: one_of(edit rng, [1e-6, 1.0, 90.0, 179.0]) }
    inset = one_of(edit rng, [0.0, F64(10).pow(-16.0 * rng.float())])
    at = frame.position(vec2(0.0, solid.radius * (1.0 - inset)))

    contact = Model.new(triangles).drop(frame.solid(solid).tip(), at) else panic("the tip missed")
    named = corners_of(triangles[contact.triangle], contact.feature)
    expect triangles.find_where(each => named.all(corner => each.corners().has(corner)))
      == contact.triangle
  }
}

test "a path at the tip's radius from any ledge stays on it, and needs no more samples" (
  seed: u64,
) {
  var rng = random.new(seed)
  (frame, solid) = (any_frame(edit rng), any_solid(edit rng))
  model = Model.new(frame.triangles(ledge(1 + rng.below(200))))
  waypoints = [frame.position(vec2(-3.0, solid.radius)), frame.position(vec2(3.0, solid.radius))]
  sampling = frame.sampling(Sampling { step: 0.7, max_change: 0.01, min_step: 0.01 })
  samples = model.trace(frame.solid(solid).tip(), waypoints, sampling)
  expect samples.all(sample => sample.contact is not none) and samples.size == 10
}

test "a path that starts and ends clear of such a ledge doesn't step over it" (seed: u64) {
  var rng = random.new(seed)
  (frame, solid) = (any_frame(edit rng), any_solid(edit rng))
  model = Model.new(frame.triangles(ledge(1 + rng.below(3))))
  waypoints = [frame.position(vec2(-4.0, solid.radius)), frame.position(vec2(4.0, solid.radius))]
  sampling = frame.sampling(Sampling { step: 9.0, max_change: 0.01, min_step: 0.01 })
  samples = model.trace(frame.solid(solid).tip(), waypoints, sampling)
  expect samples.any(sample => sample.contact is not none)
}

test "a speck at the origin is touched by the rim from every side" {
  (origin, angle) = (vec3(0.0, 0.0, 0.0), F64(each(0..360)).to_radians())
  model = Model.new([Triangle { a: origin, b: origin, c: origin }])
  expect model.drop(Tip.flat(0.3), vec2(angle.cos(), angle.sin()) * 0.3) is not none
}

test "a cut at the radius plus the allowance from any ledge rides on it in one move" (seed: u64) {
  var rng = random.new(seed)
  (frame, solid) = (any_frame(edit rng), any_solid(edit rng))
  allowance = one_of(edit rng, [0.0, rng.float()])
  aside = solid.radius + allowance
  cutting = Cutting {
    top: 20.0,
    floor: -500.0,
    depth: 999.0,
    allowance,
    accuracy: 0.01,
    clearance: 1.0,
  }

  path = [vec2(-3.0, aside), vec2(3.0, aside)]
  job = job_in(frame, ledge(1 + rng.below(200)), solid, path, cutting)
  moves = each(job, finest(job)).plan()
  expect moves.size == 4 and moves.all(move => move.to.z > job.cutting.floor)
}

test "a cut goes over a corner that's exactly at the rim, which lifts the tip for no distance" (
  seed: u64,
) {
  var rng = random.new(seed)
  frame = any_frame(edit rng)
  solid = Solid { ..any_solid(edit rng), degrees: 90.0 }
  corner = vec3(rng.float(), solid.radius, 10.0)
  fin = Triangle { a: corner, b: vec3(-3.0, 9.0, 0.0), c: vec3(3.0, 9.0, 0.0) }
  path = [frame.position(vec2(-4.0, 0.0)), frame.position(vec2(4.0, 0.0))]
  cutting = Cutting { top: 20.0, floor: 0.0, depth: 20.0, accuracy: 0.01, clearance: 1.0 }
  moves = Model.new(frame.triangles([fin]))
    .plan_cut(frame.solid(solid).tip(), [path], frame.cutting(cutting))
  expect moves.any(move => move.motion == :cut and move.to.z >= frame.height(9.999 - solid.radius))
}

// If the drops and the sweep disagreed, this would be halved all the way down to the accuracy.
test "a cut with a speck for a tip, within rounding of a ledge, is planned at once" {
  y = 1e-14 * F64(each(0..200))
  path = [vec2(-5.0, y), vec2(5.0, y)]
  cutting = Cutting { top: 20.0, floor: 0.0, depth: 20.0, accuracy: 1e-7, clearance: 1.0 }
  expect Model.new(ledge(3)).plan_cut(Tip.flat(1e-20), [path], cutting).size <= 8
}

test "a shared corner at the rim goes to the first triangle, though an edge is tangent there" {
  (a, b) = (vec3(4.0, 3.0, 0.0), vec3(8.0, 6.0, 0.0))
  level = Triangle { a, b: vec3(19.0, -17.0, 0.0), c: b }
  sloping = Triangle { a, b, c: vec3(-11.0, 23.0, 10.0) }
  (tip, height) = each((Tip.flat(5.0), 0.0), (Tip.round(5.0), -5.0), (Tip.cone(5.0, 90.0), -5.0))
  expect Model.new(each([level, sloping], [sloping])).drop(tip, vec2(0.0, 0.0)) is some(contact)
    and (contact.triangle, contact.feature, contact.point) == (0, :corner(:a), a)
    and contact.height.is_near(height, 1e-14)

  // A little further in, the edge really is higher.
  expect Model.new([level, sloping]).drop(Tip.flat(5.0), vec2(0.0004, 0.0003)) is some(inside)
    and (inside.triangle, inside.feature) == (1, :edge(:ca))
    and 0.02828 < inside.height < 0.02829
}

// A point in whole numbers that's a whole distance from the origin. Returns it, that distance, and
// the way along its tangent, which is in smaller whole numbers.
fn any_whole_spot(edit rng: Rng) -> (Position, F64, Position) {
  most = one_of(edit rng, [3, 8, 100])
  (m, n) = (F64(rng.between(1, most)), F64(rng.between(-most, most)))
  (way, factor) = (vec2(m * m - n * n, 2.0 * m * n), F64(one_of(edit rng, [1, -1, 7, -30])))
  (way * factor, (m * m + n * n) * factor.abs(), way.perpendicular())
}

// A move in whole numbers that leads away from a spot on the rim. It's often tangent, or nearly so.
fn any_way_out(edit rng: Rng, spot: Position, tangent: Position) -> Point {
  free = one_of(edit rng, [
    tangent * F64(rng.between(-9, 10)),
    tangent * 18.0 * (rng.float() - 0.5),
    any_point(edit rng).xy() * tangent.length(),
  ]).map(x => x.round())

  way = if free.dot(spot) < 0.0 { -free } else { free }
  Vec3.of(way, (way.length() * any_point(edit rng).z * one_of(edit rng, [0.1, 10.0])).round())
}

// It meets the rim only at `point`, which is its corner a, or is on its edge ab.
fn any_touching(edit rng: Rng, point: Point, spot: Position, tangent: Position) -> Triangle {
  (one, other) = (any_way_out(edit rng, spot, tangent), any_way_out(edit rng, spot, tangent))
  normal = one.cross(other)
  has_gentle_face = normal.xy().length() < 100.0 * normal.z.abs()
  is_on_edge = one.xy().dot(spot) == 0.0 and rng.chance(0.5)
  Triangle {
    a: if is_on_edge { point - one } else { point },
    b: point + one,
    c: if has_gentle_face { point + other } else { point + one },
  }
}

// If the numbers aren't whole, the limit is on how far from that point the contact may be.
test "a point on the rim goes to the first triangle, whatever leads away from it" (seed: u64) {
  var rng = random.new(seed)
  for _ in 0..50 {
    (spot, radius, tangent) = any_whole_spot(edit rng)
    at = (any_point(edit rng).xy() * one_of(edit rng, [0.0, 1e5])).map(x => x.round())
    point = Vec3.of(at + spot, F64(rng.between(-9, 10)))
    triangles = List.filled_by(3, _ => any_touching(edit rng, point, spot, tangent))
    solid = Solid { ..any_solid(edit rng), radius, degrees: 90.0 }

    model = Model.new(triangles)
    contact = model.drop(solid.tip(), at) else panic("the tip missed")
    expect contact.triangle == 0
    expect contact.feature == if triangles[0].a == point { :corner(:a) } else { :edge(:ab) }
    rise = if solid.kind == :flat { 0.0 } else { radius }
    expect contact.height.is_near(point.z - rise, model.tolerance(solid.tip()))

    frame = Frame { ..any_frame(edit rng), scale: rng.float() + 0.01 }
    (moved, tip) = (Model.new(frame.triangles(triangles)), frame.solid(solid).tip())
    rounded = moved.drop(tip, frame.position(at)) else panic("the tip missed")
    expect (rounded.point - frame.point(point)).xy().length() <= 1e5 * moved.tolerance(tip)
  }
}
