fn plunges(moves: [Move]) -> List<F64> {
  List
    .filled_by(moves.size - 1, i => (moves[i], moves[i + 1]))
    .filter(((from, to)) => from.motion == :travel and to.motion == :cut)
    .map(((_, to)) => to.to.z)
}

test "roughing goes down a level at a time, and finishing takes one pass" {
  expect plunges(rough(pyramid())) == [8.0, 6.0, 4.0, 2.0, 0.5]
  expect plunges(finish(pyramid())) == [0.0]
  expect g_code(rough(pyramid())[0]) == "G0 X-15.000 Y-15.000 Z13.000"
}

test "what's printed is what was planned" {
  for move in each(rough(pyramid()), finish(pyramid())) {
    printed = g_code(move).words().filter_map(word => word[1..].to_float())
    expect (vec3(printed[1], printed[2], printed[3]) - move.to).length() <= 1e-11
  }
}
