// The triangle that a sample names holds the tip up, and a trace's even steps stay in range.

part of model

// The sample is a true contact, at `level` or above.
spec fn Model.stands_at(self, tip: Tip, sample: Sample, level: F64) -> Bool {
  @is_contact(sample.contact, tip, sample.position)
    and sample.contact is some(contact)
    and contact.height >= level
}

proof fn named_triangle_holds(model: Model, tip: Tip, sample: Sample, level: F64) {
  claim if model.stands_at(tip, sample, level) and sample.contact is some(contact) {
    model.holds(tip, sample.position, model.triangles[contact.triangle], level)
  }

  if sample.contact is some(contact) and contact.height >= level {
    slack_covers_a_tie(contact.height, level, model.tolerance(tip))
  }
}

proof fn slack_covers_a_tie(height: F64, level: F64, tolerance: F64) {
  require level <= height, 0.0 <= tolerance <= 1e25
  claim level - tolerance <= height - tolerance / 2.0

  prove 0.0 <= tolerance / 2.0 <= tolerance
  prove level - tolerance <= height - tolerance
}

// Rounding can't carry an even step past the limit, as no list has room for steps that fine.
proof fn even_step_is_in_range(from: F64, to: F64, step: Int, steps: Int) {
  require -1e25 <= from <= 1e25, -1e25 <= to <= 1e25, 1 <= step < steps <= 1 << 56, step <= 1 << 48

  claim -1e25 <= from + (to - from) * F64(step) / F64(steps) <= 1e25

  // Even the last step stops short of the end by more than the rounding on the way.
  prove 1.0 <= F64(step) <= 0.999999999999997 * F64(steps)

  part_way_is_in_range(from, to, F64(step), F64(steps))
}

proof fn part_way_is_in_range(from: F64, to: F64, part: F64, whole: F64) {
  require -1e25 <= from <= 1e25, -1e25 <= to <= 1e25
  require 1.0 <= part <= 0.999999999999997 * whole, 1.0 <= whole <= 1e17

  claim -1e25 <= from + (to - from) * part / whole <= 1e25

  spec span = to - from
  spec way = span * part / whole

  stops_short(from, to, way)
}

proof fn stops_short(from: F64, to: F64, way: F64) {
  require -1e25 <= from <= 1e25, -1e25 <= to <= 1e25
  require -2.0 <= way <= 2.0 or 0.0 <= way < to - from or to - from < way <= 0.0

  claim -1e25 <= from + way <= 1e25
}
