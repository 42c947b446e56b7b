import random { Rng }
import tipdrop { Contact, Model, Position, Sample, Sampling, Tip, Triangle }
import vectors { vec2, vec3 }
import ./choices { one_of }
import ./frames { Frame, any_frame }
import ./scenes { any_position, any_solid, each_tip, heap }
import ./shapes { banks, pyramid, square }
import ./solid { Solid }

const usual = Sampling { step: 1.0, max_change: 0.1, min_step: 0.001 }

fn along_x(model: Model, tip: Tip, from: F64, to: F64, sampling: Sampling = usual) -> List<Sample> {
  model.trace(tip, [vec2(from, 0.0), vec2(to, 0.0)], sampling)
}

fn positions(samples: [Sample]) -> List<Position> { samples.map(sample => sample.position) }

test "level ground gets even steps, and a sample at each waypoint" {
  waypoints = [vec2(0.0, 0.0), vec2(0.0, 0.0), vec2(1.5, 0.0), vec2(1.5, 0.0), vec2(1.5, -2.0)]
  samples = Model.new(square(9.0, 2.0)).trace(each_tip(1.0), waypoints, usual)
  expect samples.all(sample => sample.contact?.height == 2.0)
  expect positions(samples)
    == [vec2(0.0, 0.0), vec2(0.75, 0.0), vec2(1.5, 0.0), vec2(1.5, -1.0), vec2(1.5, -2.0)]
}

test "a path that comes back to a place is sampled there again" {
  (model, tip) = (Model.new(square(9.0, 2.0)), each_tip(1.0))
  (a, b, c) = (vec2(0.0, 0.0), vec2(2.0, 0.0), vec2(2.0, 1.0))
  expect positions(model.trace(tip, [a, b, c, a], Sampling { ..usual, step: 9.0 })) == [a, b, c, a]

  middle = vec2(1.0, 0.0)
  expect positions(model.trace(tip, [a, b, b, a, b], usual)) == [a, middle, b, middle, a, middle, b]
}

test "a path may be empty, a single point or wholly off the model" {
  (model, tip) = (Model.new(pyramid()), each_tip(1.0))
  expect model.trace(tip, [], usual).is_empty()
  expect positions(model.trace(tip, [vec2(1.0, 2.0)], usual)) == [vec2(1.0, 2.0)]
  off = along_x(model, tip, 20.0, 24.0)
  expect off.size == 5 and off.all(sample => sample.contact is none)
}

test "a slope gets as many more samples as it needs" {
  // It falls by 0.75 in each step, so a step has to be halved three times.
  samples = along_x(Model.new(pyramid()), each_tip(1.0), 3.0, 5.0)
  expect positions(samples) == List.filled_by(17, i => vec2(3.0 + F64(i) / 8.0, 0.0))
}

test "a cliff, or the model's end, is found to within min_step" {
  below = each(square(20.0, 0.0), [])
  samples = along_x(Model.new(square(4.3, 5.0) + below), Tip.flat(1.0), 0.0, 10.0)
  edge = samples.find_where(sample => sample.contact?.height != 5.0) else panic("no cliff")
  expect 5.299 <= samples[edge - 1].position.x <= 5.3 < samples[edge].position.x <= 5.301
  expect samples.size == 21
}

test "a thin wall or a spike between two level samples isn't stepped over" {
  wall = Triangle { a: vec3(3.3, -9.0, 1.0), b: vec3(3.3, 9.0, 1.0), c: vec3(3.3, 0.0, 0.0) }
  spike = Triangle { a: vec3(3.3, 0.0, 0.0), b: vec3(3.3, 0.0, 1.0), c: vec3(3.3, 0.0, 0.0) }
  model = Model.new([each(wall, spike)] + each(square(20.0, 0.0), []))
  samples =
    along_x(model, each_tip(0.05), 0.0, 10.0, Sampling { ..usual, step: 10.0, max_change: 0.001 })
  expect samples.any(sample => sample.contact is some(contact) and contact.height > 0.998)
}

test "a wall that lifts the tip for less than min_step has samples that close on each side" {
  wall = Triangle { a: vec3(3.3, -9.0, 1.0), b: vec3(3.3, 9.0, 1.0), c: vec3(3.3, 0.0, 0.0) }
  samples = along_x(Model.new([wall] + each(square(20.0, 0.0), [])), each_tip(1e-9), 0.0, 10.0)
  after = samples.find_where(sample => sample.position.x > 3.3) else panic("it ends at 10")
  expect samples[after].position.x - samples[after - 1].position.x <= usual.min_step
}

test "a wall that the tip passes without touching adds no samples" {
  wall = Triangle { a: vec3(-9.0, -7.5, 5.0), b: vec3(7.5, 9.0, 5.0), c: vec3(0.0, 1.5, 0.0) }
  model = Model.new([wall] + each(square(20.0, 0.0), []))
  sampling = Sampling { ..usual, step: 99.0 }
  expect model.trace(each_tip(1.0), [vec2(-5.0, -5.0), vec2(5.0, 5.0)], sampling).size == 2
}

test "a path keeps to its lines, and stays within max_change of the samples on each side" (
  seed: u64,
) {
  expect_good_path(seed, Frame {})
}

test "so does one that passes a corner at exactly the tip's radius" {
  expect_good_path(279552143664388384, Frame {})
}

test "so does one of any size, far from the origin" (seed: u64, frame_seed: u64) {
  var rng = random.new(frame_seed)
  expect_good_path(seed, any_frame(edit rng))
}

// Scaling by a power of two rounds nothing, so this fails if any length is built into the package.
test "the units make no difference to a path" (seed: u64) {
  var rng = random.new(seed)
  (triangles, solid) = (heap(edit rng, rng.below(30)), any_solid(edit rng))
  (waypoints, sampling) = (any_route(edit rng), any_sampling(edit rng))
  samples = Model.new(triangles).trace(solid.tip(), waypoints, sampling)

  frame = Frame { scale: F64(2).powi(rng.between(-78, 78)) }
  scaled = Model.new(frame.triangles(triangles)).trace(
    frame.solid(solid).tip(),
    waypoints.map(at => frame.position(at)),
    frame.sampling(sampling),
  )
  expect scaled == samples.map(sample => Sample {
    position: frame.position(sample.position),
    contact: sample.contact.map(contact => Contact {
      ..contact,
      height: frame.height(contact.height),
      point: frame.point(contact.point),
    }),
  })
}

// The tests above judge one leg, and this carries them over to any number.
test "a path of many legs has the samples of each leg in turn" (seed: u64) {
  var rng = random.new(seed)
  (model, tip) = (Model.new(heap(edit rng, rng.below(30))), any_solid(edit rng).tip())
  (waypoints, sampling) = (any_route(edit rng), any_sampling(edit rng))

  var joined: List<Sample> = [
    Sample { position: waypoints[0], contact: model.drop(tip, waypoints[0]) },
  ]
  for index in 1..waypoints.size {
    joined.extend(model.trace(tip, waypoints[index - 1..=index], sampling)[1..])
  }

  expect model.trace(tip, waypoints, sampling) == joined
}

// It goes among a few places, so it often stays at one, comes back to one or repeats a leg.
fn any_route(edit rng: Rng) -> List<Position> {
  places = List.filled_by(2 + rng.below(4), _ => any_position(edit rng))
  List.filled_by(1 + rng.below(20), _ => places[rng.below(places.size)])
}

fn any_sampling(edit rng: Rng) -> Sampling {
  Sampling { step: 0.5 + 9.0 * rng.float(), max_change: 0.02 + rng.float(), min_step: 1e-7 }
}

fn expect_good_path(seed: u64, frame: Frame) {
  var rng = random.new(seed)
  model = Model.new(frame.triangles(heap(edit rng, rng.below(30))))
  solid = frame.solid(any_solid(edit rng))
  tip = solid.tip()
  (start, end) = (frame.position(any_position(edit rng)), frame.position(any_position(edit rng)))
  sampling = frame.sampling(any_sampling(edit rng))

  // Rounding grows with the distance from the origin.
  rounding = 1e-12 * frame.scale * max(1.0, frame.shift.length() / 100.0)
  samples = model.trace(tip, [start, end], sampling)
  expect samples[0].position == start and samples[samples.size - 1].position == end
  expect samples.all(sample => sample.contact == model.drop(tip, sample.position))

  for index in 1..samples.size {
    (from, to) = (samples[index - 1], samples[index])
    stride = to.position - from.position
    expect stride.dot(end - start) > 0.0
      and stride.cross(end - start).abs() < rounding * frame.scale
    expect stride.length() <= sampling.step + rounding
    if stride.length() > sampling.min_step {
      expect_steady(model, solid, from, to, sampling.max_change + 1000.0 * rounding)
    }
  }
}

// Rounding decides whether a rim that just grazes something touches it. So a rise counts if a tip
// that's narrower by the tolerance has it, and a dip counts if one that's wider does.
fn expect_steady(model: Model, solid: Solid, from: Sample, to: Sample, max_change: F64) {
  tolerance = model.tolerance(solid.tip())
  narrower = Solid { ..solid, radius: solid.radius - tolerance }.tip()
  wider = Solid { ..solid, radius: solid.radius + tolerance }.tip()
  for index in 0..=20 {
    at = from.position.mix(to.position, F64(index) / 20.0)
    (low, high) = (height(model.drop(narrower, at)), height(model.drop(wider, at)))
    for neighbor in [height(from.contact), height(to.contact)] {
      expect low <= neighbor + max_change and high >= neighbor - max_change
    }
  }
}

fn height(contact: Contact?) -> F64 { contact?.height else -F64.infinity() }

test "a narrow slot between two level samples isn't stepped over" {
  has_floor = each(true, false)
  model = Model.new(banks(3.2, 3.4, 1.0) + if has_floor { square(20.0, 0.0) } else { [] })
  samples = along_x(model, each_tip(0.05), 0.0, 10.0, Sampling { ..usual, step: 10.0 })
  expect samples.any(sample => sample.contact?.height == if has_floor { 0.0 } else { none })
}

test "a min_step that's finer than an F64 still ends" {
  sampling = Sampling { ..usual, min_step: 1e-300 }
  samples = along_x(Model.new(square(4.3, 5.0)), Tip.flat(1.0), 0.0, 10.0, sampling)
  expect samples.size < 70
}

test "an endless step and max_change leave only the waypoints" {
  sampling = Sampling { ..usual, step: F64.infinity(), max_change: F64.infinity() }
  expect along_x(Model.new(pyramid()), each_tip(1.0), -9.0, 3.0, sampling).size == 2
}

test "a path that needs more than max_samples is refused" {
  (model, tip) = (Model.new(pyramid()), Tip.round(1.0))
  expect along_x(model, tip, 3.0, 5.0, Sampling { ..usual, max_samples: 17 }).size == 17
  expect along_x(model, tip, 3.0, 5.0, Sampling {
    ..usual,
    max_samples: 16,
  }) fails :too_many_samples(16)

  expect along_x(model, tip, 3.0, 5.0, Sampling { ..usual, step: 1e-300 }) fails :too_many_samples(
    10_000_000
  )
}

test "any path is accepted if its samples just fit, and refused if one doesn't" (seed: u64) {
  var rng = random.new(seed)
  (model, tip) = (Model.new(heap(edit rng, rng.below(30))), any_solid(edit rng).tip())
  (waypoints, sampling) = (any_route(edit rng), any_sampling(edit rng))
  samples = model.trace(tip, waypoints, sampling)
  expect model.trace(tip, waypoints, Sampling { ..sampling, max_samples: samples.size }) == samples

  too_few = Sampling { ..sampling, max_samples: samples.size - 1 }
  expect model.trace(tip, waypoints, too_few) fails :too_many_samples(limit)
    and limit == too_few.max_samples
}

test "a path may have very many waypoints, or very many steps" {
  (model, tip) = (Model.new(square(9.0, 2.0)), Tip.round(1.0))
  waypoints = List.filled_by(70_000, i => vec2(F64(i % 2), F64(i) / 10_000.0))
  sampling = Sampling { ..usual, step: 2.0, max_samples: waypoints.size }
  expect positions(model.trace(tip, waypoints, sampling)) == waypoints
  expect along_x(model, tip, 0.0, 1.0, Sampling { ..usual, step: 1.0 / 65_536.0 }).size == 65_537
}

test "bad sampling and bad waypoints are refused" {
  (model, tip) = (Model.new(pyramid()), Tip.round(1.0))
  bad = each(0.0, -1.0, F64.nan())
  sampling = each(
    Sampling { ..usual, step: bad },
    Sampling { ..usual, max_change: bad },
    Sampling { ..usual, min_step: bad },
  )
  expect along_x(model, tip, 0.0, 1.0, sampling) fails :bad_sampling
  expect along_x(model, tip, 0.0, F64.infinity()) fails :bad_position(1)
}

// It goes through the origin, from 1 to -2 times this far along (-1, -3).
fn across_a_square(far: F64, step: F64) -> List<Sample> {
  waypoints = [vec2(-1.0, -3.0) * far, vec2(2.0, 6.0) * far]
  Model.new(square(1.0, 5.0)).trace(Tip.round(1.0), waypoints, Sampling { ..usual, step })
}

fn reaches(samples: [Sample], z: F64) -> Bool { samples.any(sample => height(sample.contact) >= z) }

test "a path from very far away meets the model, or is refused" {
  expect reaches(across_a_square(1e9, 6e8), 4.9)

  expect across_a_square(1e17, each(5e16, 1e17 / 1.7)) fails :waypoint_too_far(0, _)
}

test "a waypoint may be 10^12 radii and 1,000 times the model out, or anywhere with no model" {
  (radius, limit) = each((2.0, 2_000_000_005_000.0), (1e-25, 5000.0))
  (model, tip) = (Model.new(square(1.0, 5.0)), Tip.flat(radius))
  sampling = Sampling { ..usual, step: F64.infinity() }
  (start, end) = (vec2(0.0, 0.0), each(vec2(limit, 0.0), vec2(0.0, -limit)))
  expect model.trace(tip, [start, end], sampling) succeeds
  expect model.trace(tip, [start, end * 1.000001], sampling) fails :waypoint_too_far(1, named)
    and named == limit
  expect Model.new([]).trace(tip, [start, end * 1e12], sampling) succeeds
}

// Whole numbers and powers of two keep the line exactly on the square's middle, however long it is.
test "a path that's aimed at a square meets it from any distance, or is refused for being far" (
  seed: u64,
) {
  var rng = random.new(seed)
  for _ in 0..20 {
    way = vec2(F64(rng.between(1, 10)), F64(rng.between(-9, 10)))
    middle = vec3(way.x, way.y, 0.0) * one_of(edit rng, [0.0, 1e7])
    shift = middle + vec3(0.0, 0.0, one_of(edit rng, [5.0, 1e7]))
    half = one_of(edit rng, [1.0, 0.01])
    frame = Frame { shift, scale: F64(2).powi(rng.between(-20, 1)) }
    model = Model.new(frame.triangles(square(half, 0.0)))
    solid = Solid { ..any_solid(edit rng), radius: one_of(edit rng, [1.0, 1e3, 1e-9]) }

    far = F64(2).powi(rng.below(70))
    waypoints = [-1.0, 1.0].map(side => {
      (middle.xy() + way * side * far * F64(rng.between(2, 99))) * frame.scale
    })

    if waypoints.any(at => at.cross(way) != 0.0) { continue }

    step = far * 200.0 * (0.1 + rng.float())
    sampling = frame.sampling(Sampling { ..usual, step, max_change: F64.infinity() })
    samples = model.trace(
      frame.solid(solid).tip(),
      waypoints,
      sampling,
    ) catch :waypoint_too_far(_, _) {
      expect far > 1e9 * solid.radius
      continue
    }

    expect samples.any(sample => sample.contact is not none)
  }
}
