// Puts something narrow at a known place between two level samples, and expects a path to find it.

import random { Rng }
import tipdrop { Model, Sampling, Triangle }
import vectors { vec2, vec3 }
import ./choices { one_of }
import ./frames { any_frame }
import ./scenes { any_point, any_solid }
import ./shapes { banks, square }
import ./solid { Solid }

// Traces along the x axis from 0 to 10, with everything moved to some frame. Returns each sample's
// height as it would be without the frame, or none for a miss.
fn heights_in_any_frame(
  edit rng: Rng,
  triangles: [Triangle],
  solid: Solid,
  sampling: Sampling,
) -> List<F64?> {
  frame = any_frame(edit rng)
  waypoints = [frame.position(vec2(0.0, 0.0)), frame.position(vec2(10.0, 0.0))]
  Model.new(frame.triangles(triangles))
    .trace(frame.solid(solid).tip(), waypoints, frame.sampling(sampling))
    .map(sample => sample.contact.map(contact => contact.height / frame.scale - frame.shift.z))
}

// In these units, no frame's tolerance is as much as this.
const slack = 4e-8

fn any_sampling(edit rng: Rng) -> Sampling {
  Sampling {
    step: one_of(edit rng, [F64.infinity(), 0.5 + 9.0 * rng.float()]),
    max_change: F64(10).pow(-1.0 - 5.0 * rng.float()),
    min_step: F64(10).pow(-2.0 - 5.0 * rng.float()),
  }
}

test "a slot is found if it's only just wider than min_step and deeper than max_change" (
  seed: u64,
) {
  var rng = random.new(seed)
  for _ in 0..20 {
    sampling = any_sampling(edit rng)
    width = sampling.min_step * one_of(edit rng, [1.01, 1.01 + 40.0 * rng.float()])
    (start, depth) = (1.0 + 8.0 * rng.float(), 1.01 * sampling.max_change)

    // A flat tip falls only where its rim has left both banks.
    solid = Solid { ..any_solid(edit rng), kind: :flat, radius: 0.01 + 0.5 * rng.float() }
    slot = banks(start - solid.radius, start + width + solid.radius, 0.0)
    has_floor = rng.chance(0.5)
    triangles = slot + if has_floor { square(20.0, -depth) } else { [] }
    expect heights_in_any_frame(edit rng, triangles, solid, sampling).any(found => match found {
      some(height) => has_floor and (height + depth).abs() < 1e-10
      none => not has_floor
    })
  }
}

test "so is a dip where a ball or a cone sinks between two banks, and never leaves them" (
  seed: u64,
) {
  var rng = random.new(seed)
  for _ in 0..20 {
    sampling = any_sampling(edit rng)
    solid = Solid { kind: one_of(edit rng, [:round, :cone]), radius: 1.0, degrees: 90.0 }

    // This far past a bank's edge, the tip has sunk by max_change.
    sunk = sampling.max_change + slack
    past = if solid.kind == :cone { sunk } else { (sunk * (2.0 - sunk)).sqrt() }
    (start, width) = (1.0 + 7.0 * rng.float(), 1.01 * sampling.min_step)
    slot = banks(start - past, start + width + past, 0.0)

    // The dip goes more than max_change below the banks, so a sample on a bank can't be next to it.
    expect heights_in_any_frame(edit rng, slot, solid, sampling)
      .any(found => found is some(height) and height < -slack / 2.0)
  }
}

test "a thin wall or a spike is found if it's only just higher than max_change" (seed: u64) {
  var rng = random.new(seed)
  for _ in 0..20 {
    sampling = any_sampling(edit rng)
    solid = Solid { ..any_solid(edit rng), radius: sampling.min_step * (1.0 + 40.0 * rng.float()) }
    top = vec3(1.0 + 8.0 * rng.float(), 0.0, 1.01 * sampling.max_change + slack)
    along = one_of(edit rng, [vec3(0.0, 0.0, 0.0), vec3(0.5 * rng.float() - 0.25, 3.0, 0.0)])
    wall = Triangle { a: top + along, b: top - along, c: vec3(top.x, 0.0, -1.0) }

    // With no floor, a tip of any shape touches the wall for longer than min_step.
    has_floor = solid.kind == :flat and rng.chance(0.7)
    triangles = [wall] + if has_floor { square(20.0, 0.0) } else { [] }
    expect heights_in_any_frame(edit rng, triangles, solid, sampling)
      .any(found => found is some(height) and (not has_floor or (height - top.z).abs() < 1e-10))
  }
}

test "any corner or edge is found if it lifts the tip only just more than max_change" (seed: u64) {
  var rng = random.new(seed)
  for _ in 0..20 {
    (solid, center) = (any_solid(edit rng), vec3(5.0, 0.0, 4.0) + any_point(edit rng) / 2.0)
    corners = List.filled_by(3, _ => center + any_point(edit rng) * 0.4)
    triangles = [Triangle { a: corners[0], b: corners[1], c: corners[2] }] + square(20.0, 0.0)

    // Drops along the way say how high the tip gets, at the least.
    model = Model.new(triangles)
    peak = model.drop_all(solid.tip(), List.filled_by(100, i => vec2(F64(i) / 10.0, 0.0)))
        .filter_map(contact => contact?.height)
        .max()
      else panic("there's a floor")
    if peak > 0.01 {
      sampling = Sampling { step: F64.infinity(), max_change: 0.999 * peak, min_step: 0.01 }
      expect heights_in_any_frame(edit rng, triangles, solid, sampling).size > 2
    }
  }
}
