// Bands around long, thin triangles that lie at a slant, and how high anything in one could hold a
// tip. Such triangles fill little of their boxes, so a box rules out few of them.

part proofs/points_under_band

import ./bounds as boxes { Bounds }
import ./features { Feature }
import ./geometry { Point, Position, Triangle, larger, smaller }
import ./meaning
import ./proofs/arithmetic
import ./proofs/lengths { hypotenuse }
import ./tip as tips { Tip }

// Seen from above, it's the strip between two parallel lines. It has no ends.
pub data Band {
  across: Position,  // Its length is 1.
  // How far the two lines are from the origin, that way.
  low: F64,
  high: F64,
  top: F64,
  magnitude: F64,  // The largest coordinate of the triangles in it, ignoring signs.
}

// The band along a triangle's longest edge, if it's worth keeping beside the triangle's box.
pub fn around(triangle: Triangle, box: Bounds) -> Box<Band>? {
  proved require triangle.is_valid()

  claim if result is some(band) { band.is_valid() and band.covers(triangle) }

  Triangle { a, b, c } = triangle
  edge = longer((b - a).xy(), longer((c - b).xy(), (a - c).xy()))

  // A shorter one's direction would be inexact.
  if edge.length_squared() < 1e-56 { return none }

  proof lengths.dividing_by_length(edge.x, edge.y)
  Band.of(triangle, (edge / edge.length()).perpendicular()).kept_for(box)
}

fn longer(one: Position, other: Position) -> Position {
  if one.length_squared() > other.length_squared() { one } else { other }
}

pub fn Band.of(triangle: Triangle, across: Position) -> Band {
  proved require triangle.is_valid(), lengths.is_unit(across.x, across.y)

  claim result.is_valid() and result.covers(triangle) and identical(result.across, across)

  proof corners_are_in_range(triangle, across)
  (a, b, c) =
    (across.dot(triangle.a.xy()), across.dot(triangle.b.xy()), across.dot(triangle.c.xy()))
  Band {
    across,
    low: smaller(a, smaller(b, c)),
    high: larger(a, larger(b, c)),
    top: larger(triangle.a.z, larger(triangle.b.z, triangle.c.z)),
    magnitude: triangle.magnitude(),
  }
}

pub fn Band.union(self, other: Band) -> Band {
  proved require @is_valid(), other.is_valid(), identical(@across, other.across)

  claim result.is_valid() and identical(result.across, @across)
  claim every triangle: Triangle {
    if @covers(triangle) or other.covers(triangle) { result.covers(triangle) }
  }

  Band {
    across: @across,
    low: smaller(@low, other.low),
    high: larger(@high, other.high),
    top: larger(@top, other.top),
    magnitude: larger(@magnitude, other.magnitude),
  }
}

// Returns none unless it rules out enough of the box to be worth a search's time.
pub fn Band.kept_for(self, box: Bounds) -> Box<Band>? {
  if 4.0 * (@high - @low) < smaller(box.east - box.west, box.north - box.south) {
    Box.of(self)
  } else {
    none
  }
}

// Nothing in the band holds the tip higher than this.
pub fn Band.ceiling(self, tip: Tip, at: Position) -> F64 {
  place = @across.dot(at)
  ceiling_at(@top, tip, larger(@low - place, place - @high), @magnitude + tip.radius)
}

// The same for a tip that's `distance` from a band. `size` bounds the coordinates and the radius.
//
// A triangle's height is capped by its box, but it can't be by its bands, which depend on the other
// triangles. So the margin has to cover all of the solvers' rounding, and a band rules nothing out
// at sizes where that isn't proved.
pub fn ceiling_at(top: F64, tip: Tip, distance: F64, size: F64) -> F64 {
  margin = 1e-11 * size
  aside = distance - margin
  if aside <= 0.0 or tip.radius < 1e-12 or size > 3e25 { return F64.infinity() }
  if aside > tip.radius { return -F64.infinity() }

  top + margin - tip.rise(aside * aside)
}

pub spec fn Band.is_valid(self) -> Bool {
  lengths.is_unit(@across.x, @across.y)
    and 0.0 <= @magnitude <= 1e25
    and -@magnitude <= @top <= @magnitude
    and -3.0 * @magnitude - 1e-60 <= @low <= @high <= 3.0 * @magnitude + 1e-60
}

pub spec fn Band.covers(self, triangle: Triangle) -> Bool {
  @has(triangle.a) and @has(triangle.b) and @has(triangle.c)
}

pub spec fn Band.has(self, point: Point) -> Bool {
  @low <= @across.dot(point.xy()) <= @high
    and point.z <= @top
    and meaning.is_within(point, @magnitude)
}
