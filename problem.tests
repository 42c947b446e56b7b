test "a problem says what was wrong, and where" {
  expect "{Problem.bad_triangle(7)}" == "triangle 7 has a coordinate that isn't from -1e25 to 1e25"
  expect "{Problem.too_many_samples(50)}" == "the path needs more than max_samples, which is 50"
  expect "{Problem.waypoint_too_far(1, 5000.0)}"
    == "waypoint 1 has a coordinate beyond ±5000, so rounding could hide the model"
}

test "a cut's problem names the setting or the waypoint" {
  expect "{Problem.bad_setting(:depth)}" == "the depth has to be above 0, and at most 1e25"
  expect "{Problem.bad_waypoint(1, 2)}".starts_with("path 1, waypoint 2 has")
}

test "a problem with the resolution says what's allowed" {
  expect "{Problem.bad_setting(:resolution)}"
    == "the resolution has to be above 0, and at most 1e25"
  expect "{Problem.resolution_too_fine(0.5)}".starts_with("the resolution has to be at least 0.5,")
}
