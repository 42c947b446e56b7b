// Traces the tip's height along a path.

part of model

// How closely to sample a path. Distances are in the model's units.
pub data Sampling {
  // Samples are never further apart than this.
  step: F64,
  // More are added until the height between two neighbors stays within this of them both.
  max_change: F64,
  // None is added between neighbors that are this close. At a cliff, that's what ends the search.
  min_step: F64,
  // A path that needs more is refused, so that a slip in the units can't fill the memory.
  max_samples: Size = 10_000_000,
}

// This is false for a NaN.
pub spec fn Sampling.is_valid(self) -> Bool {
  @step > 0.0 and @max_change > 0.0 and @min_step > 0.0
}

// The contact is none for a miss.
pub data Sample { position: Position, contact: Contact? }

// Follows the straight lines from each waypoint to the next, and returns samples in that order.
// Each waypoint has a sample, but one that's repeated at once doesn't get a second.
pub fn Model.trace(self, tip: Tip, waypoints: [Position], sampling: Sampling) -> List<Sample>
    fails Problem {
  claim never panics except ["deep recursion"]

  // Good input is only ever refused for needing too many samples.
  claim if not sampling.is_valid() {
    fails :bad_sampling
  } else if waypoints.find_where(at => not is_position(at)) is some(index) {
    fails :bad_position(named) and named == index
  } else if waypoints.find_where(at => @is_too_far(tip, at)) is some(index) {
    fails :waypoint_too_far(named, _) and named == index
  } else {
    succeeds or (fails :too_many_samples(limit) and limit == sampling.max_samples)
  }

  claim if succeeds { @is_trace(result, tip, sampling) }
  claim if succeeds { visits_in_order(result, waypoints) }
  claim if succeeds {
    every waypoint in waypoints {
      any sample in result { sample.position == waypoint }
    }
  }

  if not (sampling.step > 0.0 and sampling.max_change > 0.0 and sampling.min_step > 0.0) {
    fail :bad_sampling
  }

  check_positions(waypoints)
  if waypoints.find_where(at => @is_too_far(tip, at)) is some(index) {
    fail :waypoint_too_far(index, @furthest_waypoint(tip))
  }

  var samples = List<Sample>()
  for index, to in waypoints {
    invariant visits_in_order(samples, waypoints[..index])

    spec earlier = samples
    if index == 0 { @advance(tip, sampling, edit samples, to) }
    from = waypoints[max(index - 1, 0)]
    if from == to { continue }

    steps = ((to - from).length() / sampling.step).ceil().to_int(0, sampling.max_samples)
      else fail :too_many_samples(sampling.max_samples)
    for step in 1..steps {
      // A leg only adds to the samples of the legs before it.
      invariant earlier.size <= samples.size and identical(samples[..earlier.size], earlier)
      invariant step <= samples.size

      proof even_step_is_in_range(from.x, to.x, step, steps)
      proof even_step_is_in_range(from.y, to.y, step, steps)
      @advance(tip, sampling, edit samples, from + (to - from) * F64(step) / F64(steps))
    }

    @advance(tip, sampling, edit samples, to)
    prove visits_in_order(samples[..earlier.size], waypoints[..index])
  }

  samples
}

// A model with no triangles has nothing to pass by.
fn Model.is_too_far(self, tip: Tip, at: Position) -> Bool {
  // The claim on what's refused uses this too, so it's held to the README's limit.
  spec limit = 1e12 * tip.radius + 1000.0 * @magnitude
  claim if is_position(at) {
    result == (@triangles.size > 0 and (at.x.abs() > limit or at.y.abs() > limit))
  }

  not @triangles.is_empty() and at.max_abs_component() > @furthest_waypoint(tip)
}

// Samples are rounded as coarsely as their waypoints, which takes them off the path's line. Within
// this limit, that's by about a thousandth of the radius plus the tolerance at most.
fn Model.furthest_waypoint(self, tip: Tip) -> F64 { 1e12 * tip.radius + 1000.0 * @magnitude }

// The samples start at the first waypoint, end at the last, and stop at each of the others in turn.
// A place that the path comes back to needs a new sample, unless it never left.
pub spec fn visits_in_order(samples: [Sample], waypoints: [Position]) -> Bool {
  last = waypoints.last() else return samples.is_empty()
  if not (samples.last() is some(end) and end.position == last) { return false }

  earlier = waypoints[..waypoints.size - 1]
  previous = earlier.last() else return samples.size == 1
  if previous == last { return visits_in_order(samples, earlier) }

  any count in 1..samples.size { visits_in_order(samples[..count], earlier) }
}

// Each sample has the contact for its own position, no two neighbors jump, and nothing hides
// between them.
pub spec fn Model.is_trace(self, samples: [Sample], tip: Tip, sampling: Sampling) -> Bool {
  samples.size <= sampling.max_samples
    and (every sample in samples { @is_contact(sample.contact, tip, sample.position) })
    and every index in 1..samples.size {
      is_small_move(samples[index - 1], samples[index], sampling)
        and @has_no_wall(tip, samples[index - 1], samples[index], sampling)
        and @has_no_slot(tip, samples[index - 1], samples[index], sampling)
    }
}

spec fn is_small_move(from: Sample, to: Sample, sampling: Sampling) -> Bool {
  if is_shortest_move(from.position, to.position, sampling.min_step) { return true }

  match (from.contact, to.contact) {
    (some(one), some(other)) => not (one.height - other.height > sampling.max_change
      or other.height - one.height > sampling.max_change)
    (none, none) => true
    else => false
  }
}

spec fn is_shortest_move(from: Position, to: Position, min_step: F64) -> Bool {
  middle = (from + to) / 2.0
  (to - from).length() <= min_step or middle == from or middle == to
}

// No triangle lifts the tip more than max_change above the lower of two contacts, and none touches
// it between two misses.
spec fn Model.has_no_wall(self, tip: Tip, from: Sample, to: Sample, sampling: Sampling) -> Bool {
  if is_shortest_move(from.position, to.position, sampling.min_step) { return true }

  level = match (from.contact, to.contact) {
    (some(one), some(other)) => min(one.height, other.height) + sampling.max_change
    else => -F64.infinity()
  }

  every triangle in @triangles {
    not sweep.lifts(triangle, tip, from.position, to.position, level)
  }
}

// Between two contacts, the tip doesn't sink more than max_change below the higher of them.
spec fn Model.has_no_slot(self, tip: Tip, from: Sample, to: Sample, sampling: Sampling) -> Bool {
  one = from.contact else return true
  other = to.contact else return true
  (low, high) = (min(one.height, other.height), max(one.height, other.height))

  // Rounding mustn't put the level above the lower one.
  level = if high - sampling.max_change < low { high - sampling.max_change } else { low }
  every halvings: Size {
    @is_held_up(tip, from.position, to.position, level, sampling.min_step, halvings)
  }
}

// However often the stretch is halved, some triangle holds the tip up to `level` at the cut. A
// piece is let off only once it's within `min_step`, or if one triangle holds the tip at both of
// its ends.
spec fn Model.is_held_up(
  self,
  tip: Tip,
  from: Position,
  to: Position,
  level: F64,
  min_step: F64,
  halvings: Int,
) -> Bool {
  if halvings <= 0 or is_shortest_move(from, to, min_step) { return true }
  if @is_bridged(tip, from, to, level) { return true }

  middle = (from + to) / 2.0
  (any triangle in @triangles { @holds(tip, middle, triangle, level) })
    and @is_held_up(tip, from, middle, level, min_step, halvings - 1)
    and @is_held_up(tip, middle, to, level, min_step, halvings - 1)
}

spec fn Model.is_bridged(self, tip: Tip, from: Position, to: Position, level: F64) -> Bool {
  any triangle in @triangles {
    @holds(tip, from, triangle, level) and @holds(tip, to, triangle, level)
  }
}

spec fn Model.holds(self, tip: Tip, at: Position, triangle: Triangle, level: F64) -> Bool {
  height = search.height_on(tip, at, triangle)
  height > -F64.infinity() and height >= level - @tolerance(tip)
}

// Adds a sample at `to`, after any that are needed on the way there from the last one.
fn Model.advance(self, tip: Tip, sampling: Sampling, edit samples: List<Sample>, to: Position)
    fails Problem {
  proved require is_position(to), sampling.is_valid(), @is_trace(samples, tip, sampling)

  claim succeeds or (fails :too_many_samples(limit) and limit == sampling.max_samples)
  claim if succeeds { @is_trace(samples, tip, sampling) }
  claim if succeeds {
    (old samples).size < samples.size and identical(samples[..(old samples).size], old samples)
  }

  claim if succeeds { samples[samples.size - 1].position == to }
  claim if succeeds and (old samples).is_empty() { samples.size == 1 }

  // The samples that lie ahead, with the nearest last.
  var ahead: List<Sample> = [@sample(tip, to)]
  while ahead.last() is some(next) {
    invariant every sample in ahead { @is_contact(sample.contact, tip, sample.position) }
    invariant if ahead.is_empty() {
      (old samples).size < samples.size and samples[samples.size - 1].position == to
    } else {
      ahead[0].position == to
    }

    invariant if (old samples).is_empty() { samples.size + ahead.size == 1 }

    decreases 2 * (sampling.max_samples - samples.size) - ahead.size + 2

    if samples.size + ahead.size > sampling.max_samples {
      fail :too_many_samples(sampling.max_samples)
    }

    if samples.last() is some(last) and @needs_sample_between(tip, sampling, last, next) {
      ahead.push(@sample(tip, halfway(last.position, next.position)))
    } else {
      samples.push(next)
      ahead.truncate(ahead.size - 1)
    }
  }
}

fn Model.sample(self, tip: Tip, position: Position) -> Sample {
  proved require is_position(position)

  claim result.position == position and @is_contact(result.contact, tip, position)

  Sample { position, contact: @contact(tip, position) }
}

fn Model.needs_sample_between(
  self,
  tip: Tip,
  sampling: Sampling,
  from: Sample,
  to: Sample,
) -> Bool {
  proved require @is_contact(from.contact, tip, from.position)
  proved require @is_contact(to.contact, tip, to.position)
  proved require sampling.is_valid()

  claim result or is_small_move(from, to, sampling)
  claim result or @has_no_wall(tip, from, to, sampling)
  claim result or @has_no_slot(tip, from, to, sampling)

  if are_close(from.position, to.position, sampling.min_step) { return false }

  match (from.contact, to.contact) {
    (some(one), some(other)) => {
      (low, high) = (min(one.height, other.height), max(one.height, other.height))
      high - low > sampling.max_change
        or @rises_above(tip, from, to, low + sampling.max_change)
        or @dips_below(tip, from, to, smaller(high - sampling.max_change, low), sampling.min_step)
    }
    (none, none) => @rises_above(tip, from, to, -F64.infinity())
    else => true
  }
}

fn Model.rises_above(self, tip: Tip, from: Sample, to: Sample, level: F64) -> Bool {
  proved require is_position(from.position), is_position(to.position)
  proved require (to.position - from.position).length() > 0.0

  claim result == any triangle in @triangles {
    sweep.lifts(triangle, tip, from.position, to.position, level)
  }

  @tree is some(tree)
    and sweep.rises_above(tree, @triangles, tip, from.position, to.position, level)
}

// Whether the tip would miss, or sink below `level`, between two samples where it doesn't.
//
// Along a line, the height on any one triangle is concave. So a triangle that holds the tip up at
// both ends holds it up all the way, and only the stretches that lack one have to be probed.
fn Model.dips_below(self, tip: Tip, from: Sample, to: Sample, level: F64, min_step: F64) -> Bool {
  proved require @stands_at(tip, from, level), @stands_at(tip, to, level)

  claim result or every halvings: Size {
    @is_held_up(tip, from.position, to.position, level, min_step, halvings)
  }

  if are_close(from.position, to.position, min_step) { return false }
  if @still_holds(tip, from, to.position, level) or @still_holds(tip, to, from.position, level) {
    return false
  }

  middle = @sample(tip, halfway(from.position, to.position))
  contact = middle.contact else return true
  proof named_triangle_holds(self, tip, middle, level)

  // allow(may-not-terminate): each call halves the stretch, and an F64 can only be halved so often.
  contact.height < level
    or @dips_below(tip, from, middle, level, min_step)
    or @dips_below(tip, middle, to, level, min_step)
}

// Whether a sample's triangle also holds the tip up to `level` at another position. The triangle
// may only have tied, so without some slack, ground right at that level would be probed all along.
fn Model.still_holds(self, tip: Tip, sample: Sample, at: Position, level: F64) -> Bool {
  proved require @stands_at(tip, sample, level)

  claim if result {
    @is_bridged(tip, sample.position, at, level) and @is_bridged(tip, at, sample.position, level)
  }

  contact = sample.contact else return false
  proof named_triangle_holds(self, tip, sample, level)
  height = search.height_on(tip, at, @triangles[contact.triangle])
  height.is_finite() and height >= level - @tolerance(tip)
}

// Positions are also close if there's no F64 to put between them.
fn are_close(from: Position, to: Position, min_step: F64) -> Bool {
  middle = halfway(from, to)
  (to - from).length() <= min_step or middle == from or middle == to
}

fn halfway(from: Position, to: Position) -> Position {
  claim if is_position(from) and is_position(to) { is_position(result) }

  (from + to) / 2.0
}
