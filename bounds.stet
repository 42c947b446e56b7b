// Boxes around triangles, and how high anything in one could hold a tip.

part proofs/bounds

import ./geometry {
  Point, Position, Triangle, is_coordinate, is_position, larger, rounding, smaller,
}
import ./meaning
import ./proofs/arithmetic
import ./proofs/lengths { hypotenuse }
import ./tip as tips { Tip }

// It has no bottom, since a tip comes from above.
pub data Bounds { west: F64, east: F64, south: F64, north: F64, top: F64 }

// It's a little wider than the triangle. A tight box could rule out, or hold down, a corner or an
// edge that a neighbor's box lets by, and the two would no longer tie.
pub fn Bounds.of(triangle: Triangle) -> Bounds {
  Triangle { a, b, c } = triangle
  margin = rounding * triangle.horizontal_magnitude()
  Bounds {
    west: smaller(a.x, smaller(b.x, c.x)) - margin,
    east: larger(a.x, larger(b.x, c.x)) + margin,
    south: smaller(a.y, smaller(b.y, c.y)) - margin,
    north: larger(a.y, larger(b.y, c.y)) + margin,
    top: larger(a.z, larger(b.z, c.z)),
  }
}

pub fn Bounds.union(self, other: Bounds) -> Bounds {
  Bounds {
    west: smaller(@west, other.west),
    east: larger(@east, other.east),
    south: smaller(@south, other.south),
    north: larger(@north, other.north),
    top: larger(@top, other.top),
  }
}

pub fn Bounds.widened(self, margin: F64) -> Bounds {
  Bounds {
    west: @west - margin,
    east: @east + margin,
    south: @south - margin,
    north: @north + margin,
    top: @top,
  }
}

pub fn Bounds.girth(self) -> F64 { (@east - @west) + (@north - @south) }

// The height at which the tip would rest on the box itself, or minus infinity if it passes by.
pub fn Bounds.ceiling(self, tip: Tip, at: Position) -> F64 {
  x = gap(@west, @east, at.x)
  y = gap(@south, @north, at.y)
  @ceiling_at(tip, x * x + y * y)
}

// The same, given the squared distance from the tip's axis to the box.
pub fn Bounds.ceiling_at(self, tip: Tip, distance_squared: F64) -> F64 {
  nearest = least_square(distance_squared)
  if nearest > tip.radius * tip.radius { return -F64.infinity() }

  @top - tip.rise(nearest)
}

// The box's margin allows for the rounding of its coordinates, and this for that of the distance.
fn least_square(distance_squared: F64) -> F64 { (1.0 - 2.0 * rounding) * distance_squared }

fn gap(low: F64, high: F64, at: F64) -> F64 { larger(larger(low - at, at - high), 0.0) }

pub spec fn Bounds.is_valid(self) -> Bool {
  is_side(@west) and is_side(@east) and is_side(@south) and is_side(@north) and is_coordinate(@top)
}

// The margin can take a side just past the limit on coordinates.
spec fn is_side(x: F64) -> Bool { -1.1e25 <= x <= 1.1e25 }

pub spec fn Bounds.covers(self, inner: Bounds) -> Bool {
  @west <= inner.west
    and @east >= inner.east
    and @south <= inner.south
    and @north >= inner.north
    and @top >= inner.top
}
