// Each height here was worked out by hand.

const origin: Position = vec2(0.0, 0.0)

// Part of the plane z = 0.75 x, which has the normal (-0.6, 0, 0.8).
const ramp = Triangle {
  a: vec3(-40.0, -40.0, -30.0),
  b: vec3(40.0, 0.0, 30.0),
  c: vec3(-40.0, 40.0, -30.0),
}

// A wall in the plane y = 3, whose top edge ab climbs by `slope` and is at z = 0 where x = 0.
fn wall(slope: F64) -> Triangle {
  Triangle {
    a: vec3(-8.0, 3.0, -8.0 * slope),
    b: vec3(8.0, 3.0, 8.0 * slope),
    c: vec3(0.0, 3.0, -100.0),
  }
}

fn rests_at(found: Touch?, height: F64, point: Point) -> Bool {
  found is some(it) and it.height.is_near(height, 1e-13) and (it.point - point).length() < 1e-13
}

test "a corner holds each tip up by its profile" {
  spike = Triangle { a: vec3(9.0, 9.0, 0.0), b: vec3(0.0, 3.0, 10.0), c: vec3(9.0, 8.0, 0.0) }
  expect rests_at(touch(Tip.flat(5.0), origin, spike, :corner(:b)), 10.0, spike.b)
  expect rests_at(touch(Tip.round(5.0), origin, spike, :corner(:b)), 9.0, spike.b)
  expect rests_at(touch(Tip.cone(5.0, 90.0), origin, spike, :corner(:b)), 7.0, spike.b)
  expect touch(Tip.flat(5.0), origin, spike, :corner(:a)) is none
}

test "a flat tip rests its rim on a sloping edge, and its middle on a level one" {
  expect rests_at(touch(Tip.flat(5.0), origin, wall(0.75), :edge(:ab)), 3.0, vec3(4.0, 3.0, 3.0))
  expect rests_at(touch(Tip.flat(5.0), origin, wall(-0.75), :edge(:ab)), 3.0, vec3(-4.0, 3.0, 3.0))
  expect rests_at(touch(Tip.flat(5.0), origin, wall(0.0), :edge(:ab)), 0.0, vec3(0.0, 3.0, 0.0))
  expect touch(Tip.flat(2.9), origin, wall(0.75), :edge(:ab)) is none
}

test "a round tip is tangent to an edge" {
  expect rests_at(touch(Tip.round(5.0), origin, wall(0.75), :edge(:ab)), 0.0, vec3(2.4, 3.0, 1.8))
}

test "a cone rests its side on a gentle edge, and its rim on a steep one" {
  cone = Tip.cone(5.0, 90.0)
  expect rests_at(touch(cone, origin, wall(0.6), :edge(:ab)), -2.4, vec3(2.25, 3.0, 1.35))
  expect rests_at(touch(cone, origin, wall(0.9), :edge(:ab)), -1.4, vec3(4.0, 3.0, 3.6))
  expect rests_at(touch(cone, origin, wall(2.0), :edge(:ab)), 3.0, vec3(4.0, 3.0, 8.0))
}

test "each tip rests on a face, whichever way round its corners are" {
  face = each(ramp, Triangle { a: ramp.b, b: ramp.a, c: ramp.c })
  expect rests_at(touch(Tip.flat(4.0), origin, face, :face), 3.0, vec3(4.0, 0.0, 3.0))
  expect rests_at(touch(Tip.round(4.0), origin, face, :face), 1.0, vec3(2.4, 0.0, 1.8))
  expect rests_at(touch(Tip.cone(4.0, 90.0), origin, face, :face), 0.0, vec3(0.0, 0.0, 0.0))

  blunt = Tip.cone(4.0, 2.0 * F64(2).atan().to_degrees())
  expect rests_at(touch(blunt, origin, face, :face), 1.0, vec3(4.0, 0.0, 3.0))
}

test "a face that's vertical, or is beside the contact, is left to its edges" {
  expect touch(Tip.round(5.0), origin, wall(0.75), :face) is none
  expect touch(Tip.flat(4.0), vec2(38.0, 0.0), ramp, :face) is none
}
