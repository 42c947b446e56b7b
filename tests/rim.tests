// Puts the tip at its own radius from a corner or an edge, as a path around an outline does. Few
// such positions can be written exactly, and their rounding mustn't decide the answer.

import tipdrop { Model, Sampling, Tip, Triangle }
import vectors { vec2, vec3 }
import ./frames { Frame }

// A level strip at z = 10, whose edge runs along the x axis from -3 to 3. The rest is south of it.
fn ledge(count: Size) -> List<Triangle> {
  width = 6.0 / F64(count)
  List.filled_by(count, i => {
    (west, east) = (F64(i) * width - 3.0, F64(i + 1) * width - 3.0)
    Triangle { a: vec3(west, 0.0, 10.0), b: vec3(east, 0.0, 10.0), c: vec3(west, -width, 10.0) }
  })
}

test "an edge at the rim goes to the first triangle that has it" {
  (a, b) = (vec3(0.1, -5.0, 10.0), vec3(0.1, 5.0, 10.0))
  top = Triangle { a, b, c: vec3(-5.0, 0.0, 10.0) }
  side = Triangle { a, b, c: vec3(0.2, 0.0, 0.0) }

  // As F64s, 0.4 - 0.1 is more than 0.3.
  expect Model.new([top, side]).drop(Tip.flat(0.3), vec2(0.4, 0.0)) is some(contact)
    and (contact.triangle, contact.feature) == (0, :edge(:ab))
}

test "a path beside a ledge, at the tip's radius, doesn't jump on and off it" {
  frame = Frame { turn: vec2(0.8, 0.6), shift: vec3(100.0, 100.0, 0.0) }
  waypoints = [frame.position(vec2(-3.0, 3.0)), frame.position(vec2(3.0, 3.0))]
  sampling = Sampling { step: 0.7, max_change: 0.01, min_step: 0.0001 }
  samples = Model.new(frame.triangles(ledge(60))).trace(Tip.flat(3.0), waypoints, sampling)
  expect samples.count(sample => sample.contact?.height != 10.0) == 0
  expect samples.size == 10
}
