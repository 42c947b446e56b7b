// A slow judge of a cut along one path, written from the ticket's words. It goes by drops and by
// the tip as a solid, and shares nothing with the planner.

import math { tau }
import random { Rng }
import tipdrop { Cutting, Model, Move, Point, Position }
import vectors { Vec3, vec2, vec3 }
import ./solid { Solid }

pub data Job { model: Model, solid: Solid, path: List<Position>, cutting: Cutting }

pub fn Job.plan(self) -> List<Move> { @model.plan_cut(@solid.tip(), [@path], @cutting) }

fn Job.enlarged(self) -> Solid {
  Solid { ..@solid, radius: @solid.radius + @cutting.allowance }
}

fn Job.lift(self) -> F64 {
  @cutting.allowance
    / if @solid.kind == :cone { (@solid.degrees / 2.0).to_radians().sin() } else { 1.0 }
}

fn Job.corners(self) -> List<Point> { @model.triangles.flat_map(each => [each.a, each.b, each.c]) }

pub fn Job.travel_height(self) -> F64 {
  highest = @corners().map(corner => corner.z).max() else -F64.infinity()
  max(@cutting.top, highest + @lift()) + @cutting.clearance
}

pub fn Job.tolerance(self) -> F64 {
  points = @corners() + @path.map(at => Vec3.of(at, 0.0))
  heights = vec3(@cutting.top, @cutting.floor, @travel_height())
  largest = points.map(point => point.max_abs_component()).max() else 0.0
  1e-12 * (max(largest, heights.max_abs_component()) + @enlarged().radius)
}

// The same job, with an accuracy that's only just allowed.
pub fn Job.finest(self) -> Job {
  Job { ..self, cutting: Cutting { ..@cutting, accuracy: 1000.001 * @tolerance() } }
}

// The wanted height, before the level is taken into account.
pub fn Job.held(self, at: Position) -> F64 {
  (@model.drop(@enlarged().tip(), at)?.height else -F64.infinity()) + @lift()
}

// The points of each pass, after checking the travel around it.
pub fn Job.passes(self, moves: [Move]) -> List<List<Point>> {
  var passes = List<List<Point>>()
  expect moves[0].motion == :travel and moves[moves.size - 1].motion == :travel
  for index in 1..moves.size {
    (from, to) = (moves[index - 1], moves[index])
    expect from.to != to.to
    for (one, other) in [(from, to), (to, from)] {
      if one.motion == :travel { expect one.to.z.is_near(@travel_height(), @tolerance()) }
      if one.motion == :travel and other.motion == :cut {
        expect one.to.xy() == other.to.xy() and one.to.z > other.to.z
      }
    }

    if to.motion == :cut {
      if from.motion == :travel { passes.push([]) }
      passes[passes.size - 1].push(to.to)
    }
  }

  passes
}

// Checks every rule but that a path is finished as early as it can be. `rng` picks where to look.
pub fn Job.expect_good(self, moves: [Move], edit rng: Rng) {
  passes = @passes(moves)
  tolerance = @tolerance()
  for index, pass in passes {
    below_top = @cutting.top - F64(index + 1) * @cutting.depth
    is_floor = below_top <= @cutting.floor + tolerance
    level = if is_floor { @cutting.floor } else { below_top }
    judge = Judge { job: self, level, tolerance }
    judge.expect_good(pass, edit rng)

    is_last = index == passes.size - 1
    expect is_last or not is_floor
    if is_last and not is_floor { judge.expect_no_wide_dip(edit rng) }
  }
}

data Judge { job: read Job, level: F64, tolerance: F64 }

fn Judge.expect_good(self, pass: [Point], edit rng: Rng) {
  expect pass.all(point => point.z >= @level)

  distances = @distances_along(pass)
  for index in 0..pass.size {
    before = max(index - 1, 0)
    for t in [1.0, 0.5, rng.float(), rng.float().powi(8), 1.0 - rng.float().powi(8)] {
      point = pass[before] + (pass[index] - pass[before]) * t
      expect not @is_too_low(point)
      expect not @is_too_high(
        point.z,
        distances[before] + (distances[index] - distances[before]) * t,
      )
    }
  }
}

// How far along the path each point is, after checking that they go forward along its lines and
// stop at each waypoint.
fn Judge.distances_along(self, pass: [Point]) -> List<F64> {
  var path = copy @job.path, distances = List<F64>(), leg = 0, done = 0.0, last = 0.0
  path.dedup()
  expect pass[0].xy() == path[0]
  for point in pass {
    if leg + 1 < path.size and point.xy() == path[leg + 1] {
      (done, leg) = (done + (path[leg + 1] - path[leg]).length(), leg + 1)
    }

    (span, offset) = (path[min(leg + 1, path.size - 1)] - path[leg], point.xy() - path[leg])
    along = min(offset.length(), span.length())
    expect (offset - span.normalize_or_zero() * along).length() <= @tolerance
    expect done + along >= last
    last = done + along
    distances.push(last)
  }

  expect leg == path.size - 1
  distances
}

// It's the level for a miss.
fn Judge.wanted(self, at: Position) -> F64 { max(@job.held(at), @level) }

// Whether it's below the wanted height there, and all around at the distance of the tolerance.
fn Judge.is_too_low(self, point: Point) -> Bool {
  z = point.z + 0.7 * @tolerance
  z < @wanted(point.xy()) and List.filled_by(32, i => tau * F64(i) / 32.0).all(angle => {
    z < @wanted(point.xy() + vec2(angle.cos(), angle.sin()) * 0.7 * @tolerance)
  })
}

fn Judge.is_too_high(self, z: F64, distance: F64) -> Bool {
  accuracy = @job.cutting.accuracy
  needed = z - accuracy - @tolerance
  if [0.0, 1.0, -1.0, 0.5, -0.5].any(
    way => @wanted(@position(distance + way * accuracy)) >= needed
  ) {
    return false
  }

  // Drops can step over a peak, so look for any triangle that the tip would touch at that height.
  var done = 0.0
  for index in 1..@job.path.size {
    end = done + (@job.path[index] - @job.path[index - 1]).length()
    (from, to) = (max(done, distance - accuracy), min(end, distance + accuracy))
    (back, front) =
      (Vec3.of(@position(from), needed - @job.lift()), Vec3.of(@position(to), needed - @job.lift()))
    solid = @job.enlarged()
    if from <= to and @job.model.triangles.any(triangle => {
      solid.clearance(back, triangle) <= 2.0 * accuracy + @tolerance
        and solid.clearance_along(back, front, triangle) <= @tolerance
    }) {
      return false
    }

    done = end
  }

  true
}

fn Judge.expect_no_wide_dip(self, edit rng: Rng) {
  var length = 0.0
  for index in 1..@job.path.size { length += (@job.path[index] - @job.path[index - 1]).length() }
  for _ in 0..100 {
    start = length * rng.float()
    expect List
      .filled_by(9, i => start + @job.cutting.accuracy * (F64(i) / 8.0 - 0.5))
      .any(distance => @job.held(@position(distance)) >= @level - @tolerance)
  }
}

// The position at some distance along the path, or the nearer end.
fn Judge.position(self, distance: F64) -> Position {
  var left = max(distance, 0.0)
  for index in 1..@job.path.size {
    (from, span) = (@job.path[index - 1], @job.path[index] - @job.path[index - 1])
    if left < span.length() { return from + span * (left / span.length()) }
    left -= span.length()
  }

  @job.path[@job.path.size - 1]
}
