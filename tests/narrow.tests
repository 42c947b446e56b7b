// Puts something narrow at a known place between two level samples, and expects a path to find it.

import random { Rng }
import tipdrop { Model, Sampling, Triangle }
import vectors { vec2, vec3 }
import ./scenes { any_solid, one_of }
import ./shapes { square }
import ./solid { Solid }

// The path goes along the x axis from 0 to 10, on ground that's at z = 0.
const waypoints = [vec2(0.0, 0.0), vec2(10.0, 0.0)]

fn any_sampling(edit rng: Rng) -> Sampling {
  Sampling {
    step: one_of(edit rng, [F64.infinity(), 0.5 + 9.0 * rng.float()]),
    max_change: F64(10).pow(-1.0 - 5.0 * rng.float()),
    min_step: F64(10).pow(-2.0 - 5.0 * rng.float()),
  }
}

// Level ground with a straight edge at one x, which comes to a point at another.
fn bank(edge: F64, point: F64) -> Triangle {
  Triangle { a: vec3(edge, -9.0, 0.0), b: vec3(edge, 9.0, 0.0), c: vec3(point, 0.0, 0.0) }
}

test "a slot is found if it's only just wider than min_step and deeper than max_change" (
  seed: u64,
) {
  var rng = random.new(seed)
  for _ in 0..20 {
    sampling = any_sampling(edit rng)
    width = sampling.min_step * one_of(edit rng, [1.01, 1.01 + 40.0 * rng.float()])
    (start, depth) = (1.0 + 8.0 * rng.float(), 1.01 * sampling.max_change)

    // A flat tip falls only where its rim has left both banks.
    solid = Solid { ..any_solid(edit rng), kind: :flat, radius: 0.01 + 0.5 * rng.float() }
    banks = [bank(start - solid.radius, -20.0), bank(start + width + solid.radius, 20.0)]
    has_floor = rng.chance(0.5)
    model = Model.new(banks + if has_floor { square(20.0, -depth) } else { [] })
    expect model.trace(solid.tip(), waypoints, sampling)
      .any(sample => sample.contact?.height == if has_floor { -depth } else { none })
  }
}

test "so is a dip where a ball or a cone sinks between two banks, and never leaves them" (
  seed: u64,
) {
  var rng = random.new(seed)
  for _ in 0..20 {
    sampling = any_sampling(edit rng)
    solid = Solid { kind: one_of(edit rng, [:round, :cone]), radius: 1.0, degrees: 90.0 }

    // This far past a bank's edge, the tip has sunk by max_change.
    sunk = sampling.max_change
    past = if solid.kind == :cone { sunk } else { (sunk * (2.0 - sunk)).sqrt() }
    (start, width) = (1.0 + 7.0 * rng.float(), 1.01 * sampling.min_step)
    model = Model.new([bank(start - past, -20.0), bank(start + width + past, 20.0)])

    // The dip goes more than max_change below the banks, so a sample on a bank can't be next to it.
    expect model.trace(solid.tip(), waypoints, sampling)
      .any(sample => sample.contact is some(contact) and contact.height < 0.0)
  }
}
