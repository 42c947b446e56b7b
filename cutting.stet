// A cut's settings, as the caller gives them, and the checks that need nothing else.

import ./geometry { Position, is_coordinate, is_position, max_length }
import ./problem { Problem }
import ./steps { Steps }

// Heights and distances are in the model's units.
pub data Cutting {
  // The top of the stock.
  top: F64,
  // Nothing is cut below this.
  floor: F64,
  // How far each level is below the one before.
  depth: F64,
  // The least to leave on the model. A cone leaves more on a level face.
  allowance: F64 = 0.0,
  // How much more may be left, to save points.
  accuracy: F64,
  // How far to travel above the stock and the model.
  clearance: F64,
  // A cut that needs more is refused, so that a slip in the units can't fill the memory.
  max_points: Size = 10_000_000,
  // The size of the machine's steps. With one, every coordinate is a whole multiple of it.
  resolution: F64? = none,
}

// This is false for a NaN.
pub spec fn Cutting.is_valid(self) -> Bool {
  -1e25 <= @floor <= @top <= 1e25
    and 0.0 < @depth <= 1e25
    and 0.0 <= @allowance <= 1e25
    and 0.0 < @accuracy <= 1e25
    and 0.0 < @clearance <= 1e25
    and if @resolution is some(step) { 0.0 < step <= 1e25 }
}

pub spec fn Cutting.fits_its_steps(self) -> Bool {
  if @resolution is some(step) { @accuracy >= 4.0 * step and @depth >= step }
}

// The waypoint is within the limits for coordinates, both as it's given and once it's rounded.
pub spec fn Cutting.allows(self, at: Position) -> Bool {
  is_position(at) and is_position(Steps { size: @resolution }.nearest_position(at))
}

internal fn Cutting.check(self) fails Problem {
  claim if @is_valid() { succeeds } else { fails :bad_setting(_) or fails :floor_above_top }

  if not is_coordinate(@top) { fail :bad_setting(:top) }
  if not is_coordinate(@floor) { fail :bad_setting(:floor) }
  if not 0.0 < @depth <= max_length { fail :bad_setting(:depth) }
  if not 0.0 <= @allowance <= max_length { fail :bad_setting(:allowance) }
  if not 0.0 < @accuracy <= max_length { fail :bad_setting(:accuracy) }
  if not 0.0 < @clearance <= max_length { fail :bad_setting(:clearance) }
  if @resolution is some(step) and not 0.0 < step <= max_length { fail :bad_setting(:resolution) }
  if @floor > @top { fail :floor_above_top }
}

internal fn Cutting.check_steps(self) fails Problem {
  proved require @is_valid()

  claim if @fits_its_steps() {
    succeeds
  } else {
    fails :accuracy_under_four_steps or fails :depth_under_one_step
  }

  step = @resolution else return
  if @accuracy < 4.0 * step { fail :accuracy_under_four_steps }
  if @depth < step { fail :depth_under_one_step }
}
