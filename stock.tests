import vectors { vec3 }

// The pass is along the x axis, from one list of (x, z), and the move joins its ends. The accuracy
// is 0.5, and the limit includes that.
fn allows(pass: [(F64, F64)], limit: F64, top: F64 = 99.0) -> Bool {
  points = pass.map(((x, z)) => vec3(x, 0.0, z))
  Stock { top, accuracy: 0.5, depth: limit - 0.5 }.allows(
    points[0],
    points[points.size - 1],
    points,
  )
}

// It's 5 above the move, from x = 4.
fn over_a_wall(width: F64) -> List<(F64, F64)> {
  [(0.0, 0.0), (4.0, 0.0), (4.0, 5.0), (4.0 + width, 5.0), (4.0 + width, 0.0), (10.0, 0.0)]
}

test "a pass that went over a wall left stock up to there, or to the top if that's lower" {
  expect allows(over_a_wall(3.0), 5.0) and not allows(over_a_wall(3.0), 4.99)
  expect allows(over_a_wall(3.0), 2.0, top: 2.0) and not allows(over_a_wall(3.0), 1.99, top: 2.0)
}

test "it left none within the accuracy of where it came down" {
  expect allows(over_a_wall(1.0), 0.75) and not allows(over_a_wall(1.01), 0.75)
}

test "on a slope, what counts is the pass that far downhill" {
  pass = each(
    [(0.0, 0.0), (0.0, 3.0), (10.0, 23.0), (10.0, 20.0)],
    [(0.0, 20.0), (0.0, 23.0), (10.0, 3.0), (10.0, 0.0)],
  )

  expect allows(pass, 2.01) and not allows(pass, 1.99)
}

test "a wall doesn't count where the move is near enough to the top" {
  pass = [(0.0, 0.0), (6.0, 6.0), (6.0, 20.0), (10.0, 20.0), (10.0, 10.0)]
  expect allows(pass, 1.0, top: 7.49) and not allows(pass, 1.0, top: 7.51)
}
