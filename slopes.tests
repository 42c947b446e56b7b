import vectors { vec2 }
import ./model { Model }
import ./profile as profiles { Profile }
import ./tests/setups { setup_on_steps }
import ./tests/shapes { pyramid }

test "an even slope whose stations stray has bends only for a level that crosses it" {
  model = Model.new(pyramid())
  setup = setup_on_steps(model)
  var profile = Profile.new(setup, [vec2(-9.0, 0.0), vec2(-5.0, 1.0)], 999)
  var last_level = F64.infinity()
  for (level, size) in [(5.0, 0), (4.0, 2), (2.0, 2), (1.5, 0), (0.0, 0)] {
    profile.prepare(setup, level, last_level)
    expect profile.courses[0].bends.size == size
    last_level = level
  }
}
