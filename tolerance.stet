// A cut's tolerance, and the share of it that each kind of rounding gets.

import ./steps as stepping { Steps }

// `whole` is how far a cut may be out because of rounding. It's a distance in space.
pub data Tolerance { whole: Distance }

pub type Distance = F64 where 0.0 <= it <= 1e25

// The extent is the cut's largest coordinate, plus the enlarged radius.
pub fn Tolerance.of(extent: F64) -> Tolerance { Tolerance { whole: 1e-12 * extent } }

// The finest accuracy or resolution that's allowed.
pub fn Tolerance.finest_setting(self) -> F64 { 1000.0 * @whole }

// A machine's steps, with their slack. A cut with no resolution has the slack too.
pub fn Tolerance.steps(self, resolution: F64?) -> Steps {
  Steps { size: resolution, slack: @whole / 4.0 }
}

// A smaller clearance or radius could be lost in the rounding, so it's raised to this.
pub fn Tolerance.least_clearance(self) -> F64 { @whole / 4.0 }
pub fn Tolerance.least_radius(self) -> F64 { @whole / 8.0 }

// How far rounding could put a pass above the first level, or the model's top plus the lift.
pub fn Tolerance.headroom(self) -> F64 { @whole / 8.0 }

// How much wider the tip is taken to be, to ask whether one triangle holds it up. Otherwise
// rounding could say no all along a wall that's at its rim.
pub fn Tolerance.widening(self) -> F64 { @whole / 8.0 }

// The margin for `sweep.gouge`, which has to be less than the least radius.
pub fn Tolerance.gouge_margin(self) -> F64 { @whole / 32.0 }
