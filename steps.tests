import random
import vectors { vec2 }

const microns = Steps { size: 0.001, slack: 1e-12 }
const units = Steps { size: 1.0, slack: 1e-12 }

test "a number goes to the nearest step, and halfway goes away from zero" {
  (x, count) = each((0.0004, 0), (3.14159, 3142), (0.0005, 1), (1.0005, 1001), (1.0004999, 1000))
  expect microns.nearest(x) == F64(count) * 0.001 and microns.nearest(-x) == F64(-count) * 0.001
}

test "a height is raised to a step, unless only rounding has put it above one" {
  (z, count) = each((5.0004, 5001), (5.0, 5000), (5.0 + 1e-13, 5000), (-0.0019, -1))
  expect microns.raised(z) == F64(count) * 0.001
}

test "no step is at minus zero, which would be printed with its sign" {
  expect microns.nearest(-0.0004).bits() == 0 and microns.raised(-0.0009).bits() == 0
}

test "a step that's at the limit for coordinates isn't rounded to beyond it" {
  steps = Steps { size: 1e25 / F64(each(1..200)) }
  expect is_coordinate(steps.nearest(1e25)) and is_coordinate(steps.nearest(-1e25))
  expect Steps { size: 6e24 }.nearest(1e25) == 1.2e25
}

test "without a size, nothing is rounded" {
  expect Steps {}.nearest(0.1234) == 0.1234 and Steps {}.raised(0.1234) == 0.1234
  expect Steps {}.stations(vec2(0.0, 0.0), vec2(1.0, 0.0)) is none
}

test "the station short of a place is the one on the side that it's reached from" {
  stations = units.stations(vec2(0.0, 0.0), vec2(9.0, 3.0)) else panic("there are steps")
  (start, end) = (vec2(0.0, 0.0), vec2(9.0, 3.0))
  expect stations.short_of(vec2(4.8, 1.6), start, 1e-12) == vec2(4.0, 1.0)
  expect stations.short_of(vec2(4.8, 1.6), end, 1e-12) == vec2(5.0, 2.0)
  expect stations.short_of(vec2(6.0 - 1e-13, 2.0), start, 1e-12) == vec2(6.0, 2.0)
  expect stations.short_of(vec2(0.3, 0.1), start, 1e-12) == start
}

test "halving a leg finds stations in order, near its line, and under 1.5 steps apart" (seed: u64) {
  var rng = random.new(seed)
  size = each(0.001, 0.0125, 3e15)
  (steps, from) = (Steps { size }, vec2(F64(rng.between(-999_999_999, 999_999_999)), 7.0))
  to = from + vec2(F64(rng.between(-30, 30)), F64(rng.between(-30, 30)))
  stations = steps.stations(from * size, to * size) else panic("there are steps")

  var fractions: List<F64> = [0.0, 1.0], index = 1
  while index < fractions.size {
    match stations.between(fractions[index - 1], fractions[index]) {
      some(fraction) => fractions.insert(index, fraction)
      none => index += 1
    }
  }

  expect stations.position_at(0.0) == from * size and stations.position_at(1.0) == to * size
  for at, fraction in fractions {
    position = stations.position_at(fraction)
    (way, off) = ((to - from).normalize_or_zero(), position / size - from.mix(to, fraction))
    expect position == steps.nearest_position(position)
    expect way.dot(off).abs() <= 1e-6 and off.length() <= stations.half_width() / size + 1e-6
    expect at == 0
      or from == to
      or 0.0 < (fraction - fractions[at - 1]) * (to - from).length() < 1.5
  }

  expect stations.half_width() <= size / 2.0
}
