import vectors { vec2 }
import ./geometry { Triangle }
import ./model { Model }
import ./tests/setups { setup_over }
import ./tests/shapes { banks, pyramid, square }
import ./tip { Tip }

// It runs along the x axis.
fn leg_of(setup: Setup, from: F64, to: F64) -> Leg {
  Leg { setup, from: vec2(from, 0.0), to: vec2(to, 0.0) }
}

fn lifted(model: Model, tip: Tip) -> Setup { Setup { ..setup_over(model, tip), lift: 0.5 } }

// A flat tip of radius 1 falls into it for `width`, from x = 0.3.
fn slot(width: F64) -> List<Triangle> { banks(-0.7, 1.3 + width, 5.0) }

test "the lift is added to a drop, and the floor is wanted for a miss or anything below it" {
  (slab, sunken) = (Model.new(square(10.0, 5.0)), Model.new(square(10.0, -1.0)))
  (over_slab, over_sunken) = (lifted(slab, Tip.flat(1.0)), lifted(sunken, Tip.flat(1.0)))
  leg = leg_of(over_slab, 0.0, 20.0)
  expect leg.probe(0.25).point == vec3(5.0, 0.0, 5.5)
  expect leg.probe(1.0).point == vec3(20.0, 0.0, 0.0)
  expect leg_of(over_sunken, 0.0, 20.0).probe(0.0).point.z == 0.0
}

test "a gouge counts the lift" {
  model = Model.new(pyramid())
  setup = lifted(model, Tip.round(1.0))
  leg = leg_of(setup, -20.0, 20.0)
  expect leg.gouge(leg.point(0.0, 1.0), leg.point(1.0, 1.0)).is_near(7.0, 1e-11)
}

test "a slot that's wider than half of the accuracy is found, however shallow" {
  model = Model.new(slot(0.0051) + square(30.0, 4.9999))
  setup = setup_over(model, Tip.flat(1.0))
  leg = leg_of(setup, -9.0, 9.0)
  (start, end) = (leg.probe(0.0), leg.probe(1.0))
  expect leg.lowest(start, end, F64.infinity()) == 4.9999
  expect leg.stays_above(start, end, 4.9999, 4.9999)
  expect not leg.stays_above(start, end, 4.9999, 5.0)
}

test "ground that's made of several triangles stays above a line that lies on it" {
  model = Model.new(slot(-0.1))
  setup = setup_over(model, Tip.flat(1.0))
  leg = leg_of(setup, -9.0, 9.0)
  (start, end) = (leg.probe(0.0), leg.probe(1.0))
  expect leg.lowest(start, end, F64.infinity()) == 5.0 and leg.stays_above(start, end, 5.0, 5.0)
}
