// A slow judge of a cut along one path, written from the rules for cuts in README.md and NOTES.md.
// It goes by drops and by the tip as a solid, and shares nothing with the planner.

import math { tau }
import random { Rng }
import tipdrop { Cutting, Model, Move, Point, Position }
import vectors { Vec3, vec2, vec3 }
import ./solid { Solid }

// A cut to plan and judge. jobs.tests makes them.
pub data Job { model: Model, solid: Solid, path: List<Position>, cutting: Cutting }

pub fn Job.plan(self) -> List<Move> { @model.plan_cut(@solid.tip(), [@path], @cutting) }

fn Job.enlarged(self) -> Solid {
  Solid { ..@solid, radius: @solid.radius + @cutting.allowance }
}

fn Job.lift(self) -> F64 {
  @cutting.allowance
    / if @solid.kind == :cone { (@solid.degrees / 2.0).to_radians().sin() } else { 1.0 }
}

fn Job.corners(self) -> List<Point> { @model.triangles.flat_map(each => [each.a, each.b, each.c]) }

fn Job.peak(self) -> F64 {
  (@corners().map(corner => corner.z).max() else -F64.infinity()) + @lift()
}

// It's the one before any rounding.
fn Job.travel_height(self) -> F64 { max(@cutting.top, @peak()) + @cutting.clearance }

// It's 0 with no resolution.
fn Job.step(self) -> F64 { @cutting.resolution else 0.0 }

fn Job.nearest(self, x: F64) -> F64 {
  step = @cutting.resolution else return x
  (x / step + F64(0.5).copysign(x)).trunc() * step
}

fn Job.raised(self, z: F64) -> F64 {
  if @nearest(z) >= z - @tolerance() / 4.0 { @nearest(z) } else { @nearest(z) + @step() }
}

// The nearest step, or else the first that's above the stock and above what any pass needs.
fn Job.rounded_travel_height(self) -> F64 {
  step = @cutting.resolution else return @travel_height()
  needed = max(@peak(), max(@cutting.top - @cutting.depth, @cutting.floor)) + @tolerance() / 8.0
  var z = @nearest(@travel_height())
  while z <= @cutting.top + @tolerance() / 4.0 or z <= @raised(needed) + step / 2.0 { z += step }
  z
}

pub fn Job.tolerance(self) -> F64 {
  points = @corners() + @path.map(at => Vec3.of(at, 0.0))
  heights = vec3(@cutting.top, @cutting.floor, @travel_height())
  largest = points.map(point => point.max_abs_component()).max() else 0.0
  1e-12 * (max(largest, heights.max_abs_component()) + @enlarged().radius)
}

// The wanted height, before the level is taken into account.
pub fn Job.held(self, at: Position) -> F64 {
  (@model.drop(@enlarged().tip(), at)?.height else -F64.infinity()) + @lift()
}

// The points of each pass, after checking the travel around it.
pub fn Job.passes(self, moves: [Move]) -> List<List<Point>> {
  var passes = List<List<Point>>()
  (travel_height, tolerance) = (@rounded_travel_height(), @tolerance())
  for move in moves {
    expect (move.to - move.to.map(x => @nearest(x))).length() <= tolerance
  }

  expect moves[0].motion == :travel and moves[moves.size - 1].motion == :travel
  for index in 1..moves.size {
    (from, to) = (moves[index - 1], moves[index])
    expect from.to != to.to and (from.to - to.to).length() >= @step() / 2.0
    for (one, other) in [(from, to), (to, from)] {
      if one.motion == :travel { expect one.to.z.is_near(travel_height, tolerance) }
      if one.motion == :travel and other.motion == :cut {
        expect one.to.xy() == other.to.xy() and one.to.z > other.to.z
      }
    }

    if to.motion == :cut {
      if from.motion == :travel { passes.push([]) }
      passes[passes.size - 1].push(to.to)
    }
  }

  passes
}

// Checks every rule but that a path is finished as early as it can be. `rng` picks where to look.
pub fn Job.expect_good(self, moves: [Move], edit rng: Rng) {
  passes = @passes(moves)
  tolerance = @tolerance()
  path = @path.map(at => at.map(x => @nearest(x)))
  var earlier = List<Track>()
  for index, pass in passes {
    below_top = @cutting.top - F64(index + 1) * @cutting.depth
    is_floor = below_top <= @cutting.floor + tolerance
    level = if is_floor { @cutting.floor } else { below_top }
    judge = Judge { job: self, path, level, tolerance }
    track = Track { points: pass, distances: judge.distances_along(pass) }
    judge.expect_good(track, earlier, edit rng)
    earlier.push(track)

    // A level that's on the floor's step stands for the floor too.
    is_lowest = is_floor or @raised(level) < @raised(@cutting.floor) + @step() / 2.0
    is_last = index == passes.size - 1
    expect is_last or not is_lowest
    if is_last and not is_lowest { judge.expect_no_wide_dip(edit rng) }
  }
}

// A pass's points, and how far along the path each is.
data Track { points: List<Point>, distances: List<F64> }

// The lowest that the pass comes from one distance along the path to another.
fn Track.lowest(self, from: F64, to: F64) -> F64 {
  var lowest = F64.infinity()
  for index in @distances.partition_point(distance => distance < from)..@points.size {
    before = max(index - 1, 0)
    (back, front) = (@distances[before], @distances[index])
    for end in [from, to] {
      if back < end < front {
        lowest = min(lowest, @points[before].mix(@points[index], (end - back) / (front - back)).z)
      }
    }

    if front > to { break }
    lowest = min(lowest, @points[index].z)
  }

  lowest
}

// Its path runs through the rounded waypoints.
data Judge { job: read Job, path: List<Position>, level: F64, tolerance: F64 }

fn Judge.expect_good(self, track: Track, earlier: [Track], edit rng: Rng) {
  (pass, distances) = (track.points, track.distances)

  // Only rounding may put a level's own step below it, and never below the floor.
  lowest = if @job.cutting.resolution is none { @level } else { @level - @tolerance }
  expect pass.all(point => point.z >= lowest and point.z >= @job.cutting.floor)

  for index in 0..pass.size {
    before = max(index - 1, 0)
    for t in [1.0, 0.5, rng.float(), rng.float().powi(8), 1.0 - rng.float().powi(8)] {
      point = pass[before] + (pass[index] - pass[before]) * t
      distance = distances[before] + (distances[index] - distances[before]) * t
      expect not @is_too_low(point)
      expect not @is_too_high(point.z, distance)
    }
  }

  if earlier.last() is some(last) {
    // The stock is highest around the last pass's points, and where it's furthest from any.
    for index, distance in last.distances {
      before = last.distances[max(index - 1, 0)]
      for t in [0.5, rng.float()] {
        @expect_depth_kept(track, earlier, before + (distance - before) * t)
      }

      for way in [-1.001, 0.0, 1.001] {
        @expect_depth_kept(track, earlier, distance + way * @job.cutting.accuracy)
      }
    }
  }

  for distance in distances { @expect_depth_kept(track, earlier, distance) }
}

// The stock that's left is the top, or the lowest that an earlier pass came within the accuracy.
fn Judge.expect_depth_kept(self, track: Track, earlier: [Track], distance: F64) {
  Cutting { top, depth, accuracy, .. } = @job.cutting
  var stock = top
  for each in earlier {
    stock = min(stock, each.lowest(distance - accuracy, distance + accuracy))
  }

  expect stock - track.lowest(distance, distance) <= depth + accuracy + @tolerance
}

// How far along the path each point is, after checking that they go forward along its lines and
// stop at each waypoint.
fn Judge.distances_along(self, pass: [Point]) -> List<F64> {
  var path = copy @path, distances = List<F64>(), leg = 0, done = 0.0, last = 0.0
  path.dedup()
  expect pass[0].xy() == path[0]
  for point in pass {
    if leg + 1 < path.size and point.xy() == path[leg + 1] {
      (done, leg) = (done + (path[leg + 1] - path[leg]).length(), leg + 1)
    }

    (span, offset) = (path[min(leg + 1, path.size - 1)] - path[leg], point.xy() - path[leg])
    along = offset.dot(span.normalize_or_zero()).clamp(0.0, span.length())
    expect (offset - span.normalize_or_zero() * along).length() <= @job.step() + @tolerance
    expect done + along >= last
    last = done + along
    distances.push(last)
  }

  expect leg == path.size - 1
  distances
}

// It's the level for a miss.
fn Judge.wanted(self, at: Position) -> F64 { max(@job.held(at), @level) }

// Whether it's below the wanted height there, and all around at the distance of the tolerance.
fn Judge.is_too_low(self, point: Point) -> Bool {
  z = point.z + 0.7 * @tolerance
  z < @wanted(point.xy()) and List.filled_by(32, i => tau * F64(i) / 32.0).all(angle => {
    z < @wanted(point.xy() + vec2(angle.cos(), angle.sin()) * 0.7 * @tolerance)
  })
}

fn Judge.is_too_high(self, z: F64, distance: F64) -> Bool {
  accuracy = @job.cutting.accuracy
  needed = z - accuracy - @tolerance
  if [0.0, 1.0, -1.0, 0.5, -0.5].any(
    way => @wanted(@position(distance + way * accuracy)) >= needed
  ) {
    return false
  }

  // Drops can step over a peak, so look for any triangle that the tip would touch at that height.
  // A step to either side of the path counts too.
  step = @job.step()
  var done = 0.0
  for index in 1..@path.size {
    end = done + (@path[index] - @path[index - 1]).length()
    (from, to) = (max(done, distance - accuracy), min(end, distance + accuracy))
    (back, front) =
      (Vec3.of(@position(from), needed - @job.lift()), Vec3.of(@position(to), needed - @job.lift()))
    way = (@path[index] - @path[index - 1]).normalize_or_zero()
    aside = Vec3.of(way.perpendicular() * step, 0.0)
    if from <= to and @is_held_near(back, front, aside) { return false }

    done = end
  }

  true
}

// Whether the tip touches a triangle on this level move, or on one that's up to `aside` from it.
// The quicker ways to find out come first.
fn Judge.is_held_near(self, back: Point, front: Point, aside: Point) -> Bool {
  has_width = aside.length() > 0.0
  if has_width {
    // These are as near to each corner as the tip may go, or on an even grid.
    shares = @job.corners().map(corner => {
      vec2(share_of(corner - back, front - back, 0.0), share_of(corner - back, aside, -1.0))
    }) + List.filled_by(81, i => vec2(F64(i / 9) / 8.0, F64(i % 9) / 4.0 - 1.0))

    if shares.any(share => {
      @job.held((back.mix(front, share.x) + aside * share.y).xy()) >= back.z + @job.lift()
    }) {
      return true
    }
  }

  solid = @job.enlarged()
  reach = 2.0 * @job.cutting.accuracy + aside.length() + @tolerance
  near = @job.model.triangles.filter(triangle => solid.clearance(back, triangle) <= reach)
  near.any(triangle => solid.clearance_along(back, front, triangle) <= @tolerance)
    or (has_width and near.any(triangle => {
      solid.clearance_along(back, front, triangle) <= aside.length() + @tolerance
        and solid.clearance_beside(back, front, aside, triangle) <= @tolerance
    }))
}

// The multiple of a level span, from `least` to 1, that's nearest to the offset.
fn share_of(offset: Point, span: Point, least: F64) -> F64 {
  if span.length() == 0.0 { 0.0 } else { (offset.dot(span) / span.dot(span)).clamp(least, 1.0) }
}

fn Judge.expect_no_wide_dip(self, edit rng: Rng) {
  var length = 0.0
  for index in 1..@path.size { length += (@path[index] - @path[index - 1]).length() }
  for _ in 0..100 {
    start = length * rng.float()
    expect List
      .filled_by(9, i => start + @job.cutting.accuracy * (F64(i) / 8.0 - 0.5))
      .any(distance => @job.held(@position(distance)) >= @level - @tolerance)
  }
}

// The position at some distance along the path, or the nearer end.
fn Judge.position(self, distance: F64) -> Position {
  var left = max(distance, 0.0)
  for index in 1..@path.size {
    (from, span) = (@path[index - 1], @path[index] - @path[index - 1])
    if left < span.length() { return from + span * (left / span.length()) }
    left -= span.length()
  }

  @path[@path.size - 1]
}
