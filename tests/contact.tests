// Holds contacts to the spec's rules, as the slow judge in solid.tests sees them.

import random
import tipdrop { Model, Tip, Triangle }
import vectors { Vec3, vec2, vec3 }
import ./scenes { Hazard, Scene, scene }
import ./solid { distance_to_feature, horizontal_distance }

fn expect_true_contact(given: Scene) {
  Scene { solid, at, triangle } = given
  model = Model.new([triangle])
  tolerance = model.tolerance(solid.tip())
  contact = model.drop(solid.tip(), at) else {
    expect horizontal_distance(at, triangle) >= solid.radius - tolerance
    return
  }

  bottom = vec3(at.x, at.y, contact.height)
  expect solid.clearance(bottom, triangle) >= -tolerance
  expect solid.gap(bottom, contact.point).abs() <= tolerance
  expect distance_to_feature(contact.point, triangle, contact.feature) <= tolerance
}

test "the tip touches what it names, sinks into nothing, and misses only what it can't reach" (
  seed: u64,
) {
  var rng = random.new(seed)
  for hazard in Hazard.all { expect_true_contact(scene(edit rng, hazard)) }
}

test "a tip whose rim just meets the top of a ramp doesn't fall through it" {
  angle = F64(each(0..360)).to_radians()
  turned = [vec3(1.0, -2.0, 1.0), vec3(1.0, 3.0, 1.0), vec3(-4.0, 0.0, -4.0)].map(corner => {
    Vec3.of(corner.xy().rotate(vec2(angle.cos(), angle.sin())), corner.z)
  })

  model = Model.new([Triangle { a: turned[0], b: turned[1], c: turned[2] }])
  expect model.drop(Tip.flat(1.0), vec2(0.0, 0.0)) is some(contact)
    and contact.height.is_near(1.0, 1e-14)
}
