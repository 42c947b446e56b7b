import tipdrop { Contact, Model, Tip, Triangle }
import vectors { vec2, vec3 }
import ./scenes { each_tip }
import ./shapes { pyramid, square }

fn contact(triangles: [Triangle], tip: Tip, x: F64, y: F64) -> Contact {
  Model.new(copy triangles).drop(tip, vec2(x, y)) else panic("the tip missed")
}

test "a contact names its triangle, its feature and its point" {
  on_face = contact(pyramid(), Tip.round(2.0), -6.0, 0.0)
  expect on_face.triangle == 2 and on_face.feature == :face
  expect on_face.height.is_near(3.5, 1e-14)
  expect (on_face.point - vec3(-4.8, 0.0, 3.9)).length() < 1e-14

  on_edge = contact(square(10.0, 1.0), Tip.round(5.0), 0.0, 13.0)
  expect on_edge
    == Contact { height: 0.0, triangle: 1, feature: :edge(:bc), point: vec3(0.0, 10.0, 1.0) }

  on_corner = contact(square(10.0, 1.0), Tip.flat(5.0), 13.0, -14.0)
  expect on_corner
    == Contact { height: 1.0, triangle: 0, feature: :corner(:b), point: vec3(10.0, -10.0, 1.0) }
}

test "the highest contact wins, wherever it is in the list" {
  found =
    contact(square(9.0, -4.0) + square(9.0, -2.0) + square(9.0, -3.0), each_tip(1.0), 5.0, 0.0)
  expect found.height == -2.0 and found.triangle == 2
}

test "a corner that triangles share goes to the first of them" {
  found = contact(pyramid(), each_tip(1.0), 0.0, 0.0)
  expect found
    == Contact { height: 7.5, triangle: 0, feature: :corner(:c), point: vec3(0.0, 0.0, 7.5) }
}

test "an edge that triangles share goes to the first of them" {
  found = contact(pyramid(), each_tip(1.0), -5.0, 5.0)
  expect found.triangle == 1 and found.feature == :edge(:bc)
}

test "rounding doesn't decide a tie" {
  // The ball sits in a valley, whose sides are alike but are given in other ways.
  east = Triangle { a: vec3(0.0, -9.0, 0.0), b: vec3(0.0, 9.0, 0.0), c: vec3(7.0, 0.3, 2.1) }
  west = Triangle { a: vec3(-11.0, -0.7, 3.3), b: vec3(0.0, -8.0, 0.0), c: vec3(0.0, 7.0, 0.0) }
  y = F64(each(-20..20)) / 10.0
  expect contact(each([east, west], [west, east]), Tip.round(1.3), 0.0, y).triangle == 0
}

test "a tie keeps the greater height, and a difference beyond half the tolerance is no tie" {
  tip = each_tip(1.0)
  tied = contact(square(9.0, 0.0) + square(9.0, 0.49e-11), tip, 5.0, 0.0)
  expect tied.triangle == 0 and tied.height == 0.49e-11
  expect contact(square(9.0, 0.0) + square(9.0, 0.51e-11), tip, 5.0, 0.0).triangle == 2
}

test "nothing beneath the tip is a miss, and its rim counts as part of it" {
  tip = each_tip(2.0)
  model = Model.new(square(10.0, 0.0))
  expect model.drop(tip, vec2(12.0, 3.0)) is not none
  expect model.drop(tip, vec2(12.000000001, 3.0)) is none
  expect model.drop(tip, vec2(11.5, 11.5)) is none
  expect Model.new([]).drop(tip, vec2(0.0, 0.0)) is none
}

test "a triangle with no area still holds the tip" {
  (low, high) = (vec3(0.0, 0.0, 1.0), vec3(0.0, 0.0, 4.0))
  (west, east) = (vec3(-5.0, 0.0, 4.0), vec3(5.0, 0.0, 4.0))
  triangle = each(
    Triangle { a: high, b: high, c: high },
    Triangle { a: low, b: high, c: low },
    Triangle { a: west, b: east, c: east },
  )
  expect contact([triangle], each_tip(1.0), 0.0, 0.0).height == 4.0
}

test "a coordinate that can't be worked with is refused" {
  bad = each(F64.nan(), F64.infinity(), -1e26)
  point = each(vec3(bad, 0.0, 0.0), vec3(0.0, bad, 0.0), vec3(0.0, 0.0, bad))
  good = pyramid()[0]
  broken = each(
    Triangle { ..good, a: point },
    Triangle { ..good, b: point },
    Triangle { ..good, c: point },
  )
  expect Model.new([good, broken, broken]) fails :bad_triangle(1)
  expect Model.new([good])
    .drop(Tip.flat(1.0), each(vec2(bad, 0.0), vec2(0.0, bad))) fails :bad_position(0)
}

test "many positions get the answers that each would alone, in order" {
  (model, tip) = (Model.new(pyramid()), each_tip(1.0))
  positions = List.filled_by(900, i => vec2(F64(i % 30), F64(i / 30)) - 15.0)
  contacts = model.drop_all(tip, positions)
  expect contacts == positions.map(at => model.drop(tip, at))
  expect contacts.any(contact => contact is none) and contacts.any(contact => contact is not none)
  expect model.drop_all(tip, []).is_empty()
  expect model.drop_all(tip, positions + [vec2(0.0, F64.nan())]) fails :bad_position(900)
}

test "the tolerance follows the largest coordinate and the radius" {
  expect Model.new(square(2.0, -7.0)).tolerance(each_tip(3.0)).is_near(1e-11, 1e-25)
}

test "within a triangle, a corner is named before an edge, and an edge before the face" {
  floor = square(10.0, 0.0)[..1]
  expect contact(floor, Tip.flat(2.0), 9.0, -9.0).feature == :corner(:b)
  expect contact(floor, Tip.flat(2.0), 9.0, 0.0).feature == :edge(:bc)
  expect contact(floor, Tip.flat(2.0), 5.0, -5.0).feature == :face
}

test "a flat tip on a level face names the point under its axis" {
  expect contact(square(10.0, 5.0), Tip.flat(1.0), 5.0, -3.0)
    == Contact { height: 5.0, triangle: 0, feature: :face, point: vec3(5.0, -3.0, 5.0) }
}

test "a tip doesn't go under an overhang, though it would fit there" {
  (triangles, ball) = (square(10.0, 5.0) + square(20.0, 0.0), Tip.round(1.0))
  stopped = contact(triangles, ball, 10.6, 0.0)
  expect stopped.height.is_near(4.8, 1e-11) and stopped.triangle == 0
  expect stopped.feature == :edge(:bc) and (stopped.point - vec3(10.0, 0.0, 5.0)).length() <= 1e-11

  clear = contact(triangles, ball, 11.1, 0.0)
  expect (clear.height, clear.triangle, clear.feature) == (0.0, 2, :face)
}
