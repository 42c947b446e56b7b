// The shapes of tips.

part proofs/tip

import ./geometry { max_length, min_radius }
import ./problem { Problem }
import ./proofs/arithmetic

// A cone's side climbs by its slope for each unit of distance from the axis.
internal type Shape = flat | round | cone(Slope)

type Radius = F64 where min_radius <= it <= max_length
type Slope = F64 where 0.0 <= it <= 1e26

// Any sharper, and the slope would leave its range.
const min_degrees = 1e-23

// A tip stands upright, and a shaft of the same radius goes up from it without end.
pub type Tip { pub readonly radius: Radius, internal shape: Shape }

// A disc, like the end of a square end mill.
pub fn Tip.flat(radius: F64) -> Tip fails Problem {
  claim if 1e-25 <= radius <= 1e25 {
    succeeds and result.radius == radius and result.shape == :flat
  } else {
    fails :bad_radius
  }

  Tip { radius: checked_radius(radius), shape: :flat }
}

// The lower half of a ball.
pub fn Tip.round(radius: F64) -> Tip fails Problem {
  claim if 1e-25 <= radius <= 1e25 {
    succeeds and result.radius == radius and result.shape == :round
  } else {
    fails :bad_radius
  }

  Tip { radius: checked_radius(radius), shape: :round }
}

// A cone that points down, and widens until it has this radius. `degrees` is the whole angle at its
// point, as V-bits are sold, so at 90 it's as long as its radius.
pub fn Tip.cone(radius: F64, degrees: F64) -> Tip fails Problem {
  claim fails == not (1e-25 <= radius <= 1e25 and 1e-23 <= degrees <= 180.0)
  claim if succeeds { result.radius == radius and result.shape is :cone(_) }

  if not min_degrees <= degrees <= 180.0 { fail :bad_angle }

  slope = 1.0 / (degrees / 2.0).to_radians().tan()
  Tip { radius: checked_radius(radius), shape: :cone(slope) }
}

fn checked_radius(radius: F64) -> Radius fails Problem {
  if not min_radius <= radius <= max_length { fail :bad_radius }

  radius
}

// The same shape, with a radius that's greater by `more`. Returns none if that's out of range.
internal fn Tip.enlarged(self, more: F64) -> Tip? {
  Tip { radius: try Radius.of(@radius + more), shape: @shape }
}

// The same shape, with a radius that's no less than this.
internal fn Tip.at_least(self, radius: F64) -> Tip {
  require radius <= max_length

  if radius > @radius { Tip { radius, shape: @shape } } else { self }
}

// How far the enlarged tip has to be raised for this one to stay `allowance` inside it.
internal fn Tip.lift(self, allowance: F64) -> F64 {
  match @shape {
    :flat | :round => allowance
    :cone(slope) => allowance * (1.0 + slope * slope).sqrt()
  }
}

// How far the tip's surface is above its lowest point, at a squared distance from its axis. Just
// past the rim, where rounding can put a point, it's the same as at the rim.
internal fn Tip.rise(self, distance_squared: F64) -> F64 {
  rim_squared = @radius * @radius
  inside = if distance_squared < rim_squared { distance_squared } else { rim_squared }
  match @shape {
    :flat => 0.0
    :round => @radius - (rim_squared - inside).sqrt()
    :cone(slope) => slope * inside.sqrt()
  }
}
