// Threads a line with few bends through a corridor, which is given a strip at a time.
//
// From each bend, the line goes straight through as many gates as it can, as low as it can.

import ./geometry { larger, smaller }

// The heights that are allowed at some fraction of the way.
pub data Gate { fraction: F64, low: F64, high: F64 }

// Its floor and its ceiling run straight from one gate to the other.
pub data Strip { start: Gate, end: Gate }

pub data Bend { fraction: F64, z: F64 }

pub type Thread {
  // The first is where the line starts. Two at one fraction make a step straight up or down.
  pub readonly bends: List<Bend> = [],
  // The end of the last strip. It isn't passed until the next strip has had its say.
  waiting: Gate,
  sight: Sight? = none,
}

// The slopes that lead from a bend through every gate since, up to `gate`.
data Sight { from: Bend, gate: Gate, least: F64, most: F64 }

// The line starts within `arrival`, if the first strip allows that.
pub fn Thread.new(arrival: Gate) -> Thread { Thread { waiting: arrival } }

// The strip has to start where the last one ended.
pub fn Thread.add(edit self, strip: Strip) {
  both = Gate {
    fraction: strip.start.fraction,
    low: larger(@waiting.low, strip.start.low),
    high: smaller(@waiting.high, strip.start.high),
  }

  if both.low > both.high {
    if not @bends.is_empty() { _ = @finish() }
    @bend_in(strip.start)
  } else if @bends.is_empty() {
    @bend_in(both)
  } else {
    @pass(both)
  }

  @waiting = strip.end
}

// Ends the line at the last strip's end. Returns the heights that the last bend may be moved to.
pub fn Thread.finish(edit self) -> Gate {
  @pass(@waiting)
  reached = (@sight else panic("a gate was just passed")).reached()
  @bend_in(reached)
  reached
}

fn Thread.bend_in(edit self, gate: Gate) {
  @bends.push(Bend { fraction: gate.fraction, z: gate.low })
  @sight = none
}

fn Thread.pass(edit self, gate: Gate) {
  if @sight is some(sight) {
    through = Sight.new(sight.from, gate)
    (least, most) = (larger(through.least, sight.least), smaller(through.most, sight.most))
    if least <= most {
      @sight = Sight { ..through, least, most }
      return
    }

    @bend_in(sight.reached())
  }

  // A bend at one end of a strip can see all of its other end.
  @sight = Sight.new(@bends.last() else panic("the line has started"), gate)
}

fn Sight.new(from: Bend, gate: Gate) -> Sight {
  run = gate.fraction - from.fraction
  Sight { from, gate, least: (gate.low - from.z) / run, most: (gate.high - from.z) / run }
}

// The part of its gate that's in sight.
fn Sight.reached(self) -> Gate {
  Gate { fraction: @gate.fraction, low: @height_at_gate(@least), high: @height_at_gate(@most) }
}

// Rounding isn't let out of the gate.
fn Sight.height_at_gate(self, slope: F64) -> F64 {
  z = @from.z + slope * (@gate.fraction - @from.fraction)
  smaller(larger(z, @gate.low), @gate.high)
}
