import vectors { vec2, vec3 }
import ./geometry { Triangle }
import ./model { Model }
import ./steps { Steps }
import ./tests/setups { setup_on_steps, setup_over }
import ./tests/shapes { pyramid, square }
import ./tip { Tip }

// The waypoints are on the x axis, and the accuracy is 0.01.
fn profile_over(model: Model, tip: Tip, xs: [F64], max_size: Int = 999) -> Profile {
  Profile.new(setup_over(model, tip), xs.map(x => vec2(x, 0.0)), max_size)
}

test "an even slope gets one move, which lies on it" {
  profile = profile_over(Model.new(pyramid()), Tip.flat(2.0), [-10.0, -2.0])
  expect profile.courses is [course]
    and course.bends.is_empty()
    and (course.start, course.end) == (vec3(-10.0, 0.0, 1.5), vec3(-2.0, 0.0, 7.5))
  expect profile.lowest == 1.5
}

test "a cliff gets a step straight up or down, just outside it" {
  profile = profile_over(Model.new(square(10.0, 5.0)), Tip.flat(1.0), [-20.0, 20.0])
  [course] = profile.courses else panic("there's one leg")
  expect course.bends.map(bend => bend.z) == [0.0, 5.0, 5.0, 0.0]
  expect course.bends.all(bend => 11.0 < bend.x.abs() < 11.01)
  expect (course.peak, profile.lowest) == (5.0, 0.0)
}

test "short legs over a curve meet in one point each" {
  xs = List.filled_by(21, i => 10.0 + F64(i) / 10.0)
  courses = profile_over(Model.new(square(10.0, 5.0)), Tip.round(3.0), xs).courses
  expect courses.size == 20 and courses.all(course => course.bends.is_empty())
  for index in 1..courses.size { expect courses[index - 1].end == courses[index].start }
}

test "a repeated waypoint gets no course, unless the path stays there" {
  (model, tip) = (Model.new([]), Tip.flat(1.0))
  expect profile_over(model, tip, [1.0, 1.0, 1.0]).courses.size == 1
  expect profile_over(model, tip, [1.0, 1.0, 2.0, 2.0, 1.0, 1.0]).courses.size == 2
}

test "planning stops once there are too many points" {
  expect profile_over(
    Model.new(square(10.0, 5.0)),
    Tip.round(3.0),
    [-20.0, 20.0],
    5,
  ) fails TooManyPoints {}
}

const microns = Steps { size: 0.001, slack: 1e-12 }

fn course_on_steps(triangles: List<Triangle>, from: Position, to: Position) -> Course {
  model = Model.new(triangles)
  Profile.new(setup_on_steps(model), [from, to], 999).courses[0]
}

test "on steps, a cliff is climbed at a station that's just outside it" {
  course = course_on_steps(square(10.0004, 5.0), vec2(-20.0, -3.0), vec2(20.0, 4.0))
  expect course.bends.map(bend => bend.z) == [0.0, 5.0, 5.0, 0.0]
  expect course.bends.all(bend => bend.xy() == microns.nearest_position(bend.xy()))
  expect course.bends.all(bend => 11.0004 < bend.x.abs() < 11.003)
}

test "a leg whose stations stray goes over what they could hit, and one along an axis needn't" {
  (way, is_lifted) = each((vec2(0.8, 0.6), true), (vec2(1.0, 0.0), false))
  post = Vec3.of(way * 5.0 + way.perpendicular() * 1.0003, 7.0)
  triangles = square(1.0, 2.0) + [Triangle { a: post, b: post, c: post }]
  course = course_on_steps(triangles, vec2(0.0, 0.0), way * 10.0)
  expect course.peak == 2.0 and course.bends.any(bend => bend.z == 7.0) == is_lifted
}
