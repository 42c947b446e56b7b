// Holds contacts to the spec's rules, as the slow judge in solid.tests sees them.

import random { Rng }
import tipdrop { Contact, Model, Position, Sampling, Tip, Triangle }
import vectors { Vec3, vec2, vec3 }
import ./choices { one_of }
import ./frames { Frame, any_frame }
import ./scenes { Hazard, Scene, any_position, any_solid, heap, scene, terrain }
import ./solid { Kind, Solid, distance_to_feature, horizontal_distance }

fn expect_true_contact(given: Scene) {
  expect_true_contact_on([given.triangle], given.solid, given.at)
}

fn expect_true_contact_on(triangles: [Triangle], solid: Solid, at: Position) {
  model = Model.new(copy triangles)
  expect_true_answer(model, solid, at, model.drop(solid.tip(), at))
}

fn expect_true_answer(model: Model, solid: Solid, at: Position, found: Contact?) {
  (triangles, tolerance) = (model.triangles, model.tolerance(solid.tip()))
  contact = found else {
    for triangle in triangles {
      expect horizontal_distance(at, triangle) >= solid.radius - tolerance
    }

    return
  }

  bottom = vec3(at.x, at.y, contact.height)
  for triangle in triangles { expect solid.clearance(bottom, triangle) >= -tolerance }
  expect solid.gap(bottom, contact.point).abs() <= tolerance
  expect distance_to_feature(contact.point, triangles[contact.triangle], contact.feature)
    <= tolerance
}

test "the tip touches what it names, sinks into nothing, and misses only what it can't reach" (
  seed: u64,
) {
  var rng = random.new(seed)
  for hazard in Hazard.all { expect_true_contact(scene(edit rng, hazard)) }
}

test "so do the sharpest, bluntest, smallest and largest tips" (seed: u64) {
  var rng = random.new(seed)
  for hazard in Hazard.all {
    given = scene(edit rng, hazard)
    radius = rng.choice([1e-25, 1e-9, given.solid.radius, 1e9, 1e25]) else panic("it has choices")
    degrees = rng.choice([1e-23, 1e-6, 179.999999, 180.0]) else panic("it has choices")
    expect_true_contact(Scene { ..given, solid: Solid { ..given.solid, radius, degrees } })
  }
}

test "among many triangles, the tip sinks into none and touches the one that it names" (seed: u64) {
  expect_true_contact_on_heap(seed)
}

test "a tie that only just counts is still touched" {
  expect_true_contact_on_heap(15126448424565067533)
}

fn expect_true_contact_on_heap(seed: u64) {
  var rng = random.new(seed)
  (triangles, solid, at) = (heap(edit rng, 12), any_solid(edit rng), any_position(edit rng))
  expect_true_contact_on(triangles, solid, at)
}

test "a tip whose rim just meets the top of a ramp doesn't fall through it" {
  angle = F64(each(0..360)).to_radians()
  turned = [vec3(1.0, -2.0, 1.0), vec3(1.0, 3.0, 1.0), vec3(-4.0, 0.0, -4.0)].map(corner => {
    Vec3.of(corner.xy().rotate(vec2(angle.cos(), angle.sin())), corner.z)
  })

  model = Model.new([Triangle { a: turned[0], b: turned[1], c: turned[2] }])
  expect model.drop(Tip.flat(1.0), vec2(0.0, 0.0)) is some(contact)
    and contact.height.is_near(1.0, 1e-14)
}

test "an edge holds the tip however nearly vertical it is" {
  solid = Solid { kind: each(Kind.all), radius: each(1e-25, 1e-12, 1.0), degrees: each(1e-6, 90.0) }
  run = each(1e-200, 1e-41, 1e-28, 3e-28, 1e-16) * each(1.0, -1.0)
  (foot, top) = (vec3(0.0, 0.0, 0.0), vec3(run, run, solid.radius))
  at = vec2(each(0.0, 0.5, 1.0) * solid.radius, 0.0)
  expect_true_contact_on([Triangle { a: foot, b: top, c: foot }], solid, at)
}

// Neighbors share their edges and corners here, so the tip mustn't slip through a seam.
test "no sample of a path over a joined surface sinks in, whatever its size and place" (seed: u64) {
  var rng = random.new(seed)
  frame = any_frame(edit rng)
  (triangles, solid) = (frame.triangles(terrain(edit rng)), frame.solid(any_solid(edit rng)))
  waypoints = List.filled_by(3, _ => frame.position(any_position(edit rng)))
  sampling = frame.sampling(Sampling { step: 3.0, max_change: 1.0, min_step: 0.5 })
  model = Model.new(triangles)
  samples = model.trace(solid.tip(), waypoints, sampling)
  for _ in 0..3 {
    sample = samples[rng.below(samples.size)]
    expect_true_answer(model, solid, sample.position, sample.contact)
  }
}

test "a face holds the tip however nearly level it is" {
  solid = Solid { kind: each(Kind.all), radius: 2.0, degrees: each(90.0, 180.0) }
  climb = F64(10).powi(-each(0..32))
  face = Triangle {
    a: vec3(-6.0, -9.0, -climb),
    b: vec3(6.0, 0.0, climb),
    c: vec3(-6.0, 9.0, -climb),
  }

  expect_true_contact_on([face], solid, vec2(0.0, 0.0))
}

// It's at or very near 0, the radius or a side of a 3-4-5 triangle, or else it's of an odd size.
fn awkward_number(edit rng: Rng, radius: F64) -> F64 {
  special = radius * one_of(edit rng, [0.0, 0.6, 0.8, 1.0])
  odd = one_of(edit rng, [5e-324, 1e-170, 1e-30, 1e-8, 3.0 * rng.float(), 1e4])
  nudge = if rng.chance(0.3) {
    (rng.float() - 0.5) * F64(10).powi(-rng.between(6, 17))
  } else {
    0.0
  }

  (one_of(edit rng, [special, odd]) + nudge) * one_of(edit rng, [1.0, -1.0])
}

test "a contact is true when several awkward coordinates come together" (seed: u64) {
  var rng = random.new(seed)
  (solid, frame) = (any_solid(edit rng), any_frame(edit rng))
  corners = List.filled_by(
    3,
    _ => vec3(
      awkward_number(edit rng, solid.radius),
      awkward_number(edit rng, solid.radius),
      awkward_number(edit rng, solid.radius),
    ),
  )

  (triangle, at) = (Triangle { a: corners[0], b: corners[1], c: corners[2] }, vec2(0.0, 0.0))
  expect_true_contact_on([triangle], solid, at)
  expect_true_contact_on(frame.triangles([triangle]), frame.solid(solid), frame.position(at))
}

// No point can be deeper than the tolerance in so thin a tip, so the judge would let it fall
// through.
test "a tip that's thinner than the tolerance doesn't slip through a seam" (seed: u64) {
  var rng = random.new(seed)
  frame = Frame { ..any_frame(edit rng), scale: 1.0 }
  triangles = terrain(edit rng)
  model = Model.new(frame.triangles(triangles))
  for tip in [Tip.flat(1e-25), Tip.round(1e-25), Tip.cone(1.0, 1e-23)] {
    // Each edge that leaves the sheet's middle is a seam.
    middle = triangles[0].c
    for triangle in triangles.filter(each => each.corners().has(middle)) {
      along = one_of(edit rng, [0.0, 0.5, 0.9 * rng.float()])
      point = frame.point(middle.mix(one_of(edit rng, triangle.corners()), along))
      expect model.drop(tip, point.xy()) is some(contact) and contact.height.is_near(point.z, 1e-7)
    }
  }
}
