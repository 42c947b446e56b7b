// Builds the moves that a test expects, and compares a cut with them.

import tipdrop { Move, Point, Position }
import vectors { vec2, vec3 }

// It runs along x.
pub fn line(from: F64, to: F64, y: F64 = 0.0) -> List<Position> { [vec2(from, y), vec2(to, y)] }

pub fn travel(x: F64, y: F64, z: F64) -> Move { Move { motion: :travel, to: vec3(x, y, z) } }
pub fn cut(x: F64, y: F64, z: F64) -> Move { Move { motion: :cut, to: vec3(x, y, z) } }

pub fn level_pass(path: [Position], z: F64, travel_z: F64) -> List<Move> {
  (first, last) = (path[0], path[path.size - 1])
  [travel(first.x, first.y, travel_z)]
    + path.map(at => cut(at.x, at.y, z))
    + [travel(last.x, last.y, travel_z)]
}

pub fn expect_moves(found: [Move], expected: [Move]) {
  expect found.map(move => move.motion) == expected.map(move => move.motion)
  for index, move in found { expect (move.to - expected[index].to).length() <= 1e-11 }
}

pub fn only_pass(moves: [Move]) -> List<Point> {
  expect moves.count(move => move.motion == :travel) == 2
  moves.filter(move => move.motion == :cut).map(move => move.to)
}

// Every height that a pass along x has from one x to another is within a range.
pub fn expect_heights(pass: [Point], from: F64, to: F64, low: F64, high: F64) {
  var heights = pass.filter(point => from <= point.x <= to).map(point => point.z)
  for index in 1..pass.size {
    (a, b) = (pass[index - 1], pass[index])
    for x in [from, to] {
      if a.x < x < b.x { heights.push(a.mix(b, (x - a.x) / (b.x - a.x)).z) }
    }
  }

  expect not heights.is_empty()
  for z in heights { expect low - 1e-11 <= z <= high + 1e-11 }
}
