import random

const anywhere = Gate { fraction: 0.0, low: -99.0, high: 99.0 }

// Each strip is 1 long and 1 thick, and is given by its floor's two ends.
fn corridor(floors: [(F64, F64)]) -> List<Strip> {
  List.filled_by(floors.size, i => Strip {
    start: Gate { fraction: F64(i), low: floors[i].0, high: floors[i].0 + 1.0 },
    end: Gate { fraction: F64(i + 1), low: floors[i].1, high: floors[i].1 + 1.0 },
  })
}

fn line_through(strips: [Strip], arrival: Gate = anywhere) -> List<(F64, F64)> {
  var thread = Thread.new(arrival)
  for strip in strips { thread.add(strip) }
  _ = thread.finish()
  thread.bends.map(bend => (bend.fraction, bend.z))
}

test "a line lies on a straight floor, however many strips that has" {
  expect line_through(corridor([(0.0, 2.0), (2.0, 4.0), (4.0, 6.0)])) == [(0.0, 0.0), (3.0, 6.0)]
}

test "it bends only where it has to" {
  expect line_through(corridor([(0.0, 0.25), (0.25, 0.0)])) == [(0.0, 0.0), (2.0, 0.5)]
  expect line_through(corridor([(0.0, 3.0), (3.0, 0.0)])) == [(0.0, 0.0), (1.0, 3.0), (2.0, 0.0)]
}

test "it steps straight up or down between strips that don't overlap" {
  expect line_through(corridor([(0.0, 0.0), (5.0, 5.0), (0.0, 0.0)]))
    == [(0.0, 0.0), (1.0, 0.0), (1.0, 5.0), (2.0, 5.0), (2.0, 0.0), (3.0, 0.0)]
}

test "it starts where the last line could end, if the first strip allows that" {
  level = corridor([(0.0, 0.0)])
  expect line_through(level, Gate { ..anywhere, low: 0.5 }) == [(0.0, 0.5), (1.0, 0.0)]
  expect line_through(level, Gate { ..anywhere, low: 1.5 }) == [(0.0, 0.0), (1.0, 0.0)]
}

test "it stays in any corridor, even if its end is raised as far as it may be" (seed: u64) {
  var rng = random.new(seed), z = 0.0, floors = List<(F64, F64)>()
  for _ in 0..1 + rng.below(30) {
    start = z + (rng.float() - 0.5) * if rng.chance(0.2) { 4.0 } else { 0.5 }
    z = start + rng.float() - 0.5
    floors.push((start, z))
  }

  var thread = Thread.new(anywhere)
  for strip in corridor(floors) { thread.add(strip) }
  end = thread.finish()
  var bends = copy thread.bends
  bends[bends.size - 1].z = each(end.low, end.high)
  expect bends[0].fraction == 0.0 and bends[bends.size - 1].fraction == F64(floors.size)
  for index in 1..bends.size {
    (from, to) = (bends[index - 1], bends[index])
    expect from.fraction <= to.fraction
    slope = (to.z - from.z) / (to.fraction - from.fraction)
    for strip in corridor(floors) {
      if from.fraction <= strip.start.fraction < to.fraction {
        for gate in [strip.start, strip.end] {
          expect gate.low - 1e-12
            <= from.z + slope * (gate.fraction - from.fraction)
            <= gate.high + 1e-12
        }
      }
    }
  }
}
