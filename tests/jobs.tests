// Makes jobs for the slow judge in judge.tests to look over.

import random { Rng }
import tipdrop { Cutting, Model, Position, Triangle }
import vectors { vec2, vec3 }
import ./choices { any_direction, one_of }
import ./frames { Frame, any_frame }
import ./judge { Job }
import ./scenes { Hazard, any_position, any_solid, heap, scene, terrain }
import ./solid { Solid }

// A job that's built near the origin, and carried to a frame.
pub fn job_in(
  frame: Frame,
  triangles: [Triangle],
  solid: Solid,
  path: [Position],
  cutting: Cutting,
) -> Job {
  Job {
    model: Model.new(frame.triangles(triangles)),
    solid: frame.solid(solid),
    path: path.map(at => frame.position(at)),
    cutting: frame.cutting(cutting),
  }
}

// The same job, with an accuracy that's only just allowed.
pub fn finest(job: Job) -> Job {
  Job { ..job, cutting: Cutting { ..job.cutting, accuracy: 1000.001 * job.tolerance() } }
}

// The same job with some resolution that's allowed. It's often coarse, since that shows the most.
pub fn on_any_steps(edit rng: Rng, job: Job) -> Job {
  coarsest = min(job.cutting.accuracy / 4.0, job.cutting.depth)
  share = one_of(edit rng, [1.0, 1.0, 0.4, rng.float(), 0.0])
  step = max(coarsest * share, 1000.001 * job.tolerance())
  (accuracy, depth) = (max(job.cutting.accuracy, 4.0 * step), max(job.cutting.depth, step))
  Job { ..job, cutting: Cutting { ..job.cutting, accuracy, depth, resolution: step } }
}

fn any_cutting(edit rng: Rng) -> Cutting {
  Cutting {
    top: one_of(edit rng, [3.0, 0.0, 4.0 * rng.float()]),
    floor: one_of(edit rng, [-4.0, 0.0, -4.0 * rng.float()]),
    depth: one_of(edit rng, [99.0, 2.0, 1.0 + 3.0 * rng.float()]),
    allowance: one_of(edit rng, [0.0, 0.0, 1.0, 0.3 * rng.float()]),
    accuracy: one_of(edit rng, [0.01, 5.0, F64(10).pow(-3.0 * rng.float())]),
    clearance: one_of(edit rng, [2.0, 1e-3, 1e-30]),
  }
}

// Its legs are long, or shorter than most accuracies, or go nowhere.
fn any_path(edit rng: Rng) -> List<Position> {
  var path: List<Position> = [any_position(edit rng)]
  for _ in 0..rng.below(5) {
    step = any_direction(edit rng) * one_of(edit rng, [0.0, 1e-3, 0.3])
    path.push(if rng.chance(0.7) { any_position(edit rng) } else { path[path.size - 1] + step })
  }

  path
}

pub fn any_job(edit rng: Rng, count: Size) -> Job {
  frame = any_frame(edit rng)
  triangles = if rng.chance(0.6) { heap(edit rng, count) } else { terrain(edit rng) }
  any_job_over(edit rng, frame, triangles)
}

pub fn any_job_over(edit rng: Rng, frame: Frame, triangles: [Triangle]) -> Job {
  job_in(frame, triangles, any_solid(edit rng), any_path(edit rng), any_cutting(edit rng))
}

// A path through a triangle whose rounding matters, which often grazes it or runs along it.
pub fn hazardous_job(edit rng: Rng, hazard: Hazard) -> Job {
  found = scene(edit rng, hazard)
  (radius, triangle) = (found.solid.radius, found.triangle)
  along = (triangle.b - triangle.a).xy().normalize() else vec2(1.0, 0.0)
  way = one_of(edit rng, [along, along.perpendicular(), any_direction(edit rng)]) * radius
  frame = Frame { shift: triangle.a.mix(triangle.b, 0.5) / radius, scale: radius }
  cutting = frame.cutting(any_cutting(edit rng))
  Job {
    model: Model.new([triangle]),
    solid: found.solid,
    path: [found.at - way * 4.0, found.at + way * one_of(edit rng, [0.0, 4.0, 3.0 * rng.float()])],
    cutting: Cutting { ..cutting, clearance: radius },
  }
}

// A slanting leg on level ground or an even slope, whose stations could hit what the leg itself
// only just misses. That's a wall beside it, or some spikes.
pub fn grazing_job(edit rng: Rng) -> Job {
  step = one_of(edit rng, [0.25, 0.1, 0.001])
  end = (any_direction(edit rng) * 8.0 / step).map(x => x.round()) * step
  frame = Frame { turn: end.normalize_or_zero() }
  solid = Solid { ..any_solid(edit rng), radius: one_of(edit rng, [1.0, 0.3, step / 10.0]) }
  grade = one_of(edit rng, [0.0, 0.3, -0.3])
  var triangles: List<Triangle> = [
    Triangle {
      a: vec3(-9.0, -9.0, -9.0 * grade),
      b: vec3(-9.0, 9.0, -9.0 * grade),
      c: vec3(30.0, 0.0, 30.0 * grade),
    },
  ]

  for _ in 0..1 + rng.below(3) {
    aside = (solid.radius + step * 0.6 * rng.float()) * one_of(edit rng, [1.0, -1.0])
    a = vec3(9.0 * rng.float() - 2.0, aside, 3.0 + 9.0 * rng.float())
    b = a + vec3(one_of(edit rng, [0.0, step, 9.0]), 0.0, rng.float())
    triangles.push(Triangle { a, b, c: vec3(a.x, aside, -9.0) })
  }

  accuracy = step * one_of(edit rng, [4.0, 10.0])
  Job {
    model: Model.new(frame.triangles(triangles)),
    solid,
    path: [vec2(0.0, 0.0), end] + if rng.chance(0.5) { [end * 0.4] } else { [] },
    cutting: Cutting {
      top: 3.0,
      floor: -3.0,
      depth: 0.5 + rng.float(),
      accuracy,
      clearance: 1.0,
      resolution: step,
    },
  }
}
