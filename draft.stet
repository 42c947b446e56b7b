// Finds the bends of a line that's safe and accurate all along a leg.
//
// The leg is halved until the wanted height is nearly straight on every piece. Above each piece is
// a strip that's both safe and accurate, and the line is threaded through those.
//
// On a machine's steps, the pieces end at stations, and the strips are safe all across the swath
// that those stray in.

import ./geometry { Point, larger, smaller }
import ./setup { Setup }
import ./steps { is_on_steps }
import ./threading { Gate, Strip, Thread }
import ./wanted { Leg, Probe }

pub type TooManyPoints {}

// The share of a strip's leeway that the wanted height may stray from straight by, on either side.
// Less gives a pass fewer points, and takes longer.
const stray_share = 0.125

// How much of the profile's accuracy a pass may use, upward and along the path. A narrow dip can
// take another half along the path, and the rest is left for rounding.
const height_share = 0.95
const uphill_share = 0.45

// The arrival for a line that may start at any height.
pub const anywhere = Gate { fraction: 0.0, low: -F64.infinity(), high: F64.infinity() }

// One leg's line, as far as it has got. It gives up once it's sure to need too many points, so it
// doesn't count a bend that a level could hide, or that rounding could merge with the one before.
pub type Draft {
  thread: Thread,
  step: F64,       // It's 0 if nothing is rounded.
  hidden_to: F64,  // A level could hide a bend that's no higher than this.
  max_size: Int,
  pub readonly size: Size = 0,
  counted: Size = 1,  // How many of the thread's bends have been looked at.
}

// The line is going to be cut at a level that's no higher than `lowest`, before that's rounded.
pub fn Draft.new(setup: Setup, arrival: Gate, lowest: F64, max_size: Int) -> Draft {
  step = setup.steps.size else 0.0
  Draft {
    thread: Thread.new(arrival),
    step,
    hidden_to: lowest + step + setup.tolerance.whole,
    max_size,
  }
}

// Returns the line's points from end to end, and the heights that the last may be moved to.
pub fn Draft.follow(edit self, leg: Leg, start: Probe, end: Probe, peak: F64) -> (List<Point>, Gate)
    fails TooManyPoints {
  claim if succeeds {
    every point in result.0 { is_on_steps(point.xy(), leg.setup.steps.size) }
  }

  // A level that's at the peak hides every bend, however high.
  if peak <= @hidden_to { @hidden_to = F64.infinity() }

  swath = leg.on_steps()
  if swath.half_width == 0.0 {
    @add_strips(swath, start, end)
  } else {
    @add_strips(swath, swath.probe(0.0), swath.probe(1.0))
  }

  ending = @thread.finish()
  @count_bends(@thread.bends.size - 1)
  (@thread.bends.map(bend => swath.bend(bend.fraction, bend.z)), ending)
}

fn Draft.add_strips(edit self, leg: Leg, start: Probe, end: Probe) fails TooManyPoints {
  @count_bends(@thread.bends.size)

  if sloping_strip(leg, start, end) is some(strip) {
    @thread.add(strip)
  } else if leg.split(start, end) is some(middle) {
    // allow(may-not-terminate): each call halves the piece, and stops once it's narrow.
    @add_strips(leg, start, middle)
    @add_strips(leg, middle, end)
  } else {
    @thread.add(level_strip(leg, start, end))
  }
}

fn Draft.count_bends(edit self, up_to: Int) fails TooManyPoints {
  while @counted < up_to {
    (before, bend) = (@thread.bends[@counted - 1], @thread.bends[@counted])
    is_apart = bend.fraction > before.fraction or (bend.z - before.z).abs() > 2.0 * @step
    if is_apart and bend.z > @hidden_to { @size += 1 }
    @counted += 1
  }

  if @size > @max_size { fail TooManyPoints {} }
}

// A strip along the line between two probes, if the wanted height keeps close enough to straight.
fn sloping_strip(leg: Leg, start: Probe, end: Probe) -> Strip? {
  (back, front) = uphill_probes(leg, start, end)
  leeway =
    leg.setup.profile_accuracy + smaller(back.point.z - start.point.z, front.point.z - end.point.z)
  stray = stray_share * leeway
  if not leg.stays_above(back, front, back.point.z - stray, front.point.z - stray) { return none }

  bulge = leg.gouge(start.point, end.point, enough: stray)
  if bulge > stray or larger(start.point.z, end.point.z) + bulge > leg.setup.roof { return none }

  more = height_share * leg.setup.profile_accuracy - stray
  Strip {
    start: gate(leg, start, start.point.z + bulge, back.point.z + more),
    end: gate(leg, end, end.point.z + bulge, front.point.z + more),
  }
}

// The probes that a strip's ceiling goes by. A pass is judged by the highest wanted height nearby,
// so on a steep slope, looking a little way uphill makes the strip much thicker.
fn uphill_probes(leg: Leg, start: Probe, end: Probe) -> (Probe, Probe) {
  climb = end.point.z - start.point.z
  shift = (uphill_share * leg.setup.profile_accuracy / leg.length()).copysign(climb)
  is_steep = climb.abs() > (end.fraction - start.fraction) * leg.length() / 2.0
  if is_steep and start.fraction + shift >= 0.0 and end.fraction + shift <= 1.0 {
    (back, front) = (leg.probe(start.fraction + shift), leg.probe(end.fraction + shift))
    if back.point.z > start.point.z and front.point.z > end.point.z { return (back, front) }
  }

  (start, end)
}

// All of a narrow piece is within the accuracy of its peak, so the pass may be that high
// throughout.
fn level_strip(leg: Leg, start: Probe, end: Probe) -> Strip {
  low = leg.peak(start, end)
  high = low + height_share * leg.setup.profile_accuracy
  Strip { start: gate(leg, start, low, high), end: gate(leg, end, low, high) }
}

fn gate(leg: Leg, probe: Probe, low: F64, high: F64) -> Gate {
  Gate { fraction: probe.fraction, low, high: smaller(high, leg.setup.roof) }
}
